// Tries each side of the limits and preferences in NOTES.md, which no claim covers.
import runninghead { Options }
import ./helpers { cited, footed, is_untouched, removed, stripped }

// Puts a line at the top of each page that's marked with an x.
fn with_line(line: Str, marks: Str) -> List<Text> {
  marks.char_list().map(mark => if mark == 'x' { "{line}|*" } else { "*" })
}

test "a place is set aside if 60% of the nearby pages fill it" {
  line = each("Ports", "---")
  expect removed(stripped(with_line(line, "xx--x")))[0] == line
  expect is_untouched(stripped(with_line(line, "xx--xx-")))
}

test "a line of under ten characters needs a run that's two pages longer" {
  expect removed(stripped(with_line("Ports today", "xxx------")))[0] == "Ports today"
  expect is_untouched(stripped(with_line("Port today", "xxxx-----")))
  expect removed(stripped(with_line("Port today", "xxxxx----")))[0] == "Port today"
}

test "a line of under ten characters stays when it's out of place" {
  (line, gone) = each(("Ports today", "Ports today"), ("Port today", ""))
  expect removed(stripped(with_line(line, "xxx") + ["RECEIVED|{line}|*"]))[3] == gone
}

test "a line with another page's number stays if the page has its own" {
  sketches = [11, 12, 13].map(number => "Annual Report {number}|*") + ["Annual Report 40|*|14"]
  expect removed(stripped(sketches))[3] == "14"
}

test "an opening page's number stands alone at the very edge, and at the foot for choice" {
  (opening, gone) = each(
    ("*|4 / 12", "4 / 12"),
    ("*|4 17 12", ""),
    ("*|4|tons in all", ""),
    ("4|*|4 / 12", "4 / 12"),
  )

  expect removed(stripped(["Ports 1|*", "Ports 2|*", "Ports 3|*", opening]))[3] == gone
}

test "the label is the number that holds over more pages" {
  sketches: List<Text> = [
    "Sheet 1|*|Ports 7", "Sheet 2|*|Ports 8", "Sheet 3|*|Ports 9", "*|Ports 10",
  ]
  expect cited(stripped(sketches)) == "7 8 9 10"
}

test "a section has up to three capitals, and up to sixteen characters" {
  (section, expected) = each(
    ("APP-", "APP-1 APP-2 APP-3"),
    ("PAGE-", "1 2 3"),
    ("100.200.300.400-", "100.200.300.400-1 100.200.300.400-2 100.200.300.400-3"),
    ("1000.200.300.400-", "? ? ?"),
  )

  expect cited(stripped([1, 2, 3].map(number => "*|{section}{number}"))) == expected
}

test "a label is inferred from as far as nearby_pages reaches, and no farther" {
  document = stripped(footed("7 8 _ _ _ 12 13"), Options { nearby_pages: 2, min_pages: 2 })
  expect cited(document) == "7 8 ? [10] ? 12 13"
}

test "a page that was scanned twice isn't taken for the one that it displaced" {
  twice = each(9, 11)
  expect cited(stripped(footed("7 8 9 {twice} 11 12"))) == "7 8 9 ? 11 12"
}

test "left and right headers are counted apart" {
  sketches: List<Text> = ["2 Ports|*", "Tides 3|*", "4 Ports|*", "Tides 5|*"]
  expect is_untouched(stripped(sketches))
  expect cited(stripped(sketches, Options { min_pages: 2 })) == "2 3 4 5"
}
