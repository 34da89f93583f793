Harbor Works

A report to the Port Authority

The north quay was closed in March, after divers found that

1
2                                   Harbor Works 2026

the tide had scoured the sand from under its piles. Repairs
took eleven weeks, during which the grain ships were sent to
The North Quay                                      3

the old ferry berth. No cargo was turned away, though some of
it waited at anchor for as long as four days.
4                                   Harbor W0rks 2026

Dredging began as soon as the quay had reopened. The channel
is now nine meters deep at low water, which lets the largest
Dredging                                            5

of our regular visitors come in on any tide. The spoil was
used to rebuild the salt marsh at the river's mouth, where
6                                   Harbor Works 2026

terns have since nested for the first time in a decade.
