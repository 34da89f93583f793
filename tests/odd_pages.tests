import ./helpers { removed, stripped }

test "a header with a misread number is removed, and the number isn't believed" {
  header = each("Annual Report 18", "Annual Report IB", "Annual Report B")
  document =
    stripped(["Annual Report 11|*", "Annual Report 12|*", "{header}|*", "Annual Report 14|*"])
  expect removed(document)[2] == header
  expect document.stretches[2].label is not :printed(_)
}

test "a bare number that's out of sequence stays" {
  expect removed(stripped(["*|11", "*|12", "*|18", "*|14"])) == ["11", "12", "", "14"]
}

test "a header that a stamp has pushed down is removed" {
  document =
    stripped(["Annual Report|*", "Annual Report|*", "RECEIVED|Annual Report|*", "Annual Report|*"])
  expect removed(document) == List.filled(4, "Annual Report")
}

test "a heading that the headers repeat isn't taken for one of them" {
  header = "Tides and Currents"
  later = List.filled(3, "{header}|*")
  expect removed(stripped(["Chapter 2|{header}|*"] + later))[0] == ""
  expect removed(stripped(later + ["{header}|{header}|*"]))[3] == header
}
