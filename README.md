# runninghead

A Stet package that strips repeated headers, footers and page numbers from the text of a paged document, and records which printed page each line came from. It allows for advancing numbers, left and right pages, chapter changes and small scanning errors.

Add it to your project with `stet add PATH/TO/THIS/FOLDER local/runninghead`, and pass it the pages as lists of lines:

```stet
import local/runninghead

fn main() {
  pages: List<List<Text>> = [
    ["Annual Report", "The north quay was closed", "Page 7"],
    ["Annual Rep0rt", "in March, and reopened", "Page 8"],
    ["Annual Report", "eleven weeks later.", "Page 9"],
  ]

  document = runninghead.strip(pages)
  for stretch in document.stretches {
    Console.print("p. {stretch.label}: {document.text[stretch.start..stretch.end].trim()}")
  }
}
```
```text
p. 7: The north quay was closed
p. 8: in March, and reopened
p. 9: eleven weeks later.
```

demo/main.stet is a whole program to start from. It reads text whose pages end in form feeds, as pdftotext writes it:

    stet build demo/main.stet -o tmp/demo
    tmp/demo < demo/report.txt

## What you get back

| | |
|-|-|
| `document.text` | The continuous body: every kept line, each followed by a newline, except where you have a [broken word](#broken-words) joined. |
| `document.stretches` | For each page, its position (`page`), its `label`, and its `start` and `end` in the text. |
| `document.stretch_at(offset)` | The stretch that holds a byte of the text, as for citing a search hit. |
| `document.pages[n].kept` | A page's body lines, each with its `text` and its `index` on the page. |
| `document.pages[n].removed` | Its removed lines, which also have an `edge`, `:top` or `:bottom`. |
| `document.pages[n].rebuild()` | The page exactly as you passed it in. |
| `document.unmatched_templates` | Your templates that matched no line in any edge zone, and so may be mistyped. They're as you wrote them and in your order, with those to keep always first. |

Positions count from 0, and offsets count bytes. Page numbers may be like 17, 007, xiv, A-3, A.3, A12, VIII-3 or 5.2-14, in any script's digits. A line that is just "A - 3" is page A-3.

| Label | Shown as | Meaning |
|-|-|-|
| `:printed("17")` | 17 | The number was read on the page, perhaps from lookalikes such as "l7". |
| `:inferred("17")` | [17] | It's missing or misread, but follows from the pages around it. |
| `:unknown` | ? | Neither, as on a cover or an inserted plate. |

## Options

Pass any of these, as in `runninghead.strip(pages, runninghead.Options { min_pages: 2 })`.

| Option | Default | Meaning |
|-|-|-|
| `top_lines`, `bottom_lines` | 3 | How many lines each edge zone holds, not counting blank ones. 0 leaves that edge alone. |
| `nearby_pages` | 8 | How many pages on each side of a page are compared with it. The time taken grows with this. |
| `min_pages` | 3 | How many pages a pattern has to be on, counting its own. Use 2, the least, for a very short document. |
| `max_errors` | 2 | How many characters may differ between two copies of a line. A line gets at most one for every five characters. Numbers and lone capitals have stricter rules, in NOTES.md. |
| `keep_always`, `keep_once` | `[]` | Templates for the [lines to keep](#lines-to-keep). |
| `join_broken_words` | `false` | Whether to join [words that a hyphen breaks](#broken-words) at the end of a line. |

The package sees only text. Content that stands in the same place on page after page, such as a form's headings or a repeated slide title, is taken for a header. Give a template to keep it. A body line such as "6 ships were lost." can be removed too, if it stands in the header's place on page 6.

A number alone on its line may be a table's cell. It's outweighed if a different number on its page advances over at least twice as many nearby pages, and then it's never the label. Nor is it removed as a page number, unless it advances in one place on `min_pages` successive pages, as in a letter that's bound into a report. So cells that count up by chance can still go, and can be labels where nothing outweighs them.

A serial stamp such as "ACME000507" is removed. It's the label only of a page whose own number can't be read.

A title on an opening page or a cover stays, though the next pages are headed with it and a number, as in "Introduction   42". But a header whose number is misread is removed, and "3. Introduction" can pass for one.

A line that begins with Chapter, Question, Figure or Table and then a number is a heading or a caption. Its number is never a label, and the line stays unless it repeats with the same number or also holds the page number. ("Chapter 3-7" is a page number.) After Figure, Table or Question, the number is all of the next word if that has a digit, such as S.1, 3a or 3(ii). It includes any digits that a spaced hyphen or short dash joins on, as in "Table 3 - 1". Only these four English words are known, so "Invoice 1001" can still be taken for a header.

## Lines to keep

```stet
import local/runninghead

fn main() {
  pages: List<List<Text>> = [
    ["March 3, 2026", "Vessel   Tons", "Petrel    420", "Harbor Log   50"],
    ["March 4, 2026", "Vessel   Tons", "Osprey    975", "Harbor Log   51"],
    ["March 5, 2026", "Vessel   Tons", "Curlew    310", "Harbor Log   52"],
  ]

  options = runninghead.Options { keep_always: [`* #, 2026`, `Total*`], keep_once: [`Vessel*`] }
  document = runninghead.strip(pages, options)
  for stretch in document.stretches {
    for line in document.pages[stretch.page].kept {
      Console.print("p. {stretch.label}: {line.text}")
    }
  }

  for template in document.unmatched_templates { Console.print("Nothing matched {template}") }
}
```
```text
p. 50: March 3, 2026
p. 50: Vessel   Tons
p. 50: Petrel    420
p. 51: March 4, 2026
p. 51: Osprey    975
p. 52: March 5, 2026
p. 52: Curlew    310
Nothing matched Total*
```

**`keep_always`** makes a line body text. It's never removed, gives no label and helps no other line to recur. It still fills its place in the edge zone, as a line of prose would.

**`keep_once`** is for a table's headings or a slide's title. The line stays unless one of the two pages just before it has the same line, but for white space, in either edge zone. So it's kept again after two pages without it, and a line whose number changes stays on every page. It can still give its page's label. This list changes no label, and no other line that isn't blank.

A line that matches both lists is kept always, and the order of the templates doesn't matter. A template matches a whole line, as you passed it in:
- `#` stands for one or more digits, in any script, and `*` for any characters, or none.
- A backslash before `#`, `*` or a backslash makes that character plain. Every other character stands for itself. Case matters, and no scanning error is forgiven.
- White space at either end is ignored, and any run of it inside counts as one space. A blank line matches nothing.

The time to match grows at worst with the template's length times the line's, however many stars there are.

## Broken words

A search for "harbor" misses "har-" followed by "bor". With `Options { join_broken_words: true }`, a line of `document.text` is joined to the next when both of these are so:
- The first ends with a letter and then a hyphen, white space aside. A hyphen is "-", U+2010 or the soft hyphen U+00AD, and no other dash.
- The second begins with a small letter, white space aside.

A join drops the hyphen and all the white space between the halves, so "The north har-" and "bor was dredged." become the one line "The north harbor was dredged." That line may be joined to the next in turn. Nothing is joined over a blank line in the body. Letters may be of any script, but one without case, such as Hebrew, has no small letter to begin the second line.

**There's no dictionary,** so a hyphen that belongs in the word is dropped too: "well-" followed by "known" becomes "wellknown".

A word is also joined from one page to the next, over the removed lines between them. The first page's stretch then ends with "har", with no newline, and the next begins with "bor". The labels and `document.pages` are the same with the option on or off, so `kept` still has each line as you passed it in.

## Known limits

These are known bugs. REVIEWS.md has an input for each.
- A caption that ends in a year, as in "Table 1. Cargo in 2020", is removed and gives the year as its label, if the years count up with the pages.
- Amounts that differ only in a leading zero, a sign or a character such as ½ or ² read the same, so "Dose: 0.5 mg" and "Dose: 0.05 mg" can be removed as copies.
- In a bundle of short documents, the total in "Page 1 of 2" can become the label.
- Only some pointers are known, so "Please continue on page 41" or "Go on to page 41" gives a label that's one too high.
- If every chapter is short, or each page has its own title as in a dictionary, no header is removed and no page is labeled.
- A spaced page number such as "4 2" or "1 000" is labeled by its last digits.
- A section's I or O beside a digit is read as a digit, so page 2I-1 is labeled 21-1.
- A supplement numbered S1 to S5 after page 50 is labeled 51 to 55.

These follow from the rules, but may surprise you.
- Lines that recur in one place are lost, such as a script's speakers, an index's entries, or a chapter's title where the header is just that title.
- Similar lines can pass for scanning errors, as "Sales in Iran" does beside "Sales in Iraq".
- "Fig. 1" and "Table No. 1" aren't known as captions, so they can be removed and give labels.
- `top_lines: 0` doesn't protect the header of a page so short that it's in the bottom zone too.
- Nothing tells you which labels are stamps, and a stamp labels a page whose number could have been inferred.
- A stamp of five digits, or a date such as 3/1/2026, passes for a page number. It can beat the real one, or outweigh it.
- A short chapter's header stays if its page also has its number at the foot, or if it reads "Tides   Page 5 of 10".
- Some labels lose a part, so pages 1a and 3/1 are both labeled 1.
- A broken word is joined to whatever comes next in the body, even a footnote or a page number that stayed.

## What's proved, and what's tested

Proved, for any pages and any options:
- `strip` ends and never panics, unless memory runs out. `rebuild` and `stretch_at` never panic either.
- Each line is either kept or removed, unchanged, and `rebuild` gives back every page exactly.
- The text is exactly the kept lines in order, but for any joins that you ask for. Each stretch is its own page's part of it, and `stretch_at` finds the stretch for every offset in the text.
- `join_broken_words` joins exactly the lines that the rules above say, on a page or between pages. It drops nothing but their hyphens and the white space after them, and adds nothing.
- No line outside an edge zone is removed.
- Templates match exactly the lines that the rules above say, and `unmatched_templates` is exactly those that match no line in an edge zone, in order.
- A line that you keep always is never removed.
- A line that you keep once is removed only if one of the two pages before it has the same line in an edge zone, and the same line is in the body text of an earlier page.
- An `:inferred` label fits the printed labels nearby. Counting on from it, one for each page, gives the next printed label. Counting back gives the last one, or reaches a page 1 before it meets one.

Checked on every call, with a proof that nothing gets past the check:
- A line is removed only if its pattern is in an edge zone of at least `min_pages` nearby pages. Otherwise it's kept.
- A label is `:printed` only if its number is in an edge zone of its page, and advances with the pages on at least `min_pages` nearby ones. On each of them it may be anywhere in either zone, but a page doesn't count if it has the number's very line, character for character, in the same place. So a line that stands in one place on every page gives no printed label.
- A number is no label if a point, a comma, a hyphen or a short dash joins it to digits that aren't its section, as with the 3 of "3-1" or any part of "1,000". But "12.50" can pass for page 50 of section 12.
- No label is read from the number that comes straight after Chapter, Question, Figure or Table at the start of a line, unless it's a page number like "Chapter 3-7". Nor is one read from any part of a caption's number, such as the 1 of "Table S.1" or "Table 3 - 1". The proof covers no later number in the line.

Both counts of pages include the page itself. Neither includes a line that you keep always, and no label is read from one.

The first check is a loose one. It finds a line's pattern in another line if any of these is so:
- They're within the errors that `max_errors` allows. A different number counts as just one error, unless it's a heading's own, and a small Roman number may count as its letters.
- They differ only in their spaces and in that many lookalikes, such as 1 for l.
- The line begins or ends with a number, or has only punctuation around one, and that number has advanced anywhere in the other line.
- Both are headings that read the same after their own numbers, but for a number that has advanced.

All four checks apply to a line as it's read. Spaces and repeated punctuation are dropped, "A - 3" may be closed up, and a letter may stand for the digit that it looks like, as in "lO" for 10. A run of digits is never split, and counts by its value alone, so "0.5" and "0.05" read the same. A minus sign or a "½" is just another character. The code is proved to keep to separate definitions of reading, comparing and matching, in src/reading.stet, src/numeral.stet, src/resemblance.stet and src/template.stet.

The proofs stop there, and these are only tested:
- That real headers and page numbers are found. A `strip` that removed and labeled nothing would meet every claim.
- That body lines near an edge are kept, such as "Total 120" and "Total 455", which the first check would let go.
- That an outweighed number is no label, and stays unless it repeats or counts up on successive pages.
- Which words are taken for numbers, which letters before a number are its section or a misread digit, and how a Roman label is written out.
- What counts as a letter, a small letter, a digit or a space, and as an accent on the letter before a hyphen. These rely on Stet's Unicode tables.
- That headings and captions stay in the body, and that captions which differ in their numbers are different lines.
- That a title stays before the headers that repeat it with a number.
- That lookalikes are swapped only where they spell the number that nearby pages predict, and stand where those pages have theirs.
- That a repeated line gives no label if it's misread, respaced or pushed out of place on some pages.
- That stamps change no label that a page shows for itself.
- Which number becomes the label when several advance, and that a stray number in a gap stops a label from being inferred.
- That a line which you keep always acts in every other way as prose that's like no other line, so that nothing it says decides a label or another line's removal.
- That `keep_once` changes no label and no other line that isn't blank, that repeats are still removed, and which blank lines stay beside a kept line.
- That `join_broken_words` changes no label, and doesn't change which lines are removed.
- That matching is quick.
- Which edge a line is reported at when it's in both zones of a short page, and that `removed` is in the page's order.
- That a label is the one that the printer meant. It can't always be: a plate after an unnumbered page 1 is taken for page 1, and "Part 4", "Part 5" and "Part 6" on successive pages pass for page numbers.

The tests use written cases, drawn pages that are held to every rule under any options, and generated books whose right answer is known. Those have short chapters with headings, Roman and section numbers, misread titles and numbers, misleading body lines, and blank, missing and inserted pages. With a mishap in every chapter, over 90% of their pages get the right label, and fewer than 1 in 2,000 a wrong one. Pages with a table's figures near an edge can do worse.
