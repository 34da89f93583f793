import runninghead { Label }
import ./helpers { cited, footed, is_untouched, removed, stripped }

fn labels(sketches: [Text]) -> List<Label> {
  stripped(sketches).stretches.map(stretch => stretch.label)
}

fn printed(texts: Str) -> List<Label> { texts.words().map(text => Label.printed(text)) }

test "a label is the printed number, and not the page's position" {
  form = each("*|#", "*|- # -", "*|Page # of 11", "Report 2026, p.#|*", "*|第#页")
  expect labels([9, 10, 11].map(number => form.replace("#", "{number}"))) == printed("9 10 11")
}

test "front matter, the body and an appendix each have their own numbers" {
  numbers = "iii iv v 1 2 3 A-1 A-2 A-3"
  expect labels(footed(numbers)) == printed(numbers)
}

test "the numbers may jump where pages are missing" {
  numbers = "4 5 6 20 21 22"
  expect labels(footed(numbers)) == printed(numbers)
}

test "numbers that don't advance with the pages are body text" {
  sketches = footed(each("12 7 40 3", "10 20 30 40", "9 8 7 6"))
  expect is_untouched(stripped(sketches))
  expect labels(sketches).all(label => label is :unknown)
}

test "a footer whose numbers stand still is removed, but is no label" {
  footer = each("2026", "2024 2025 2026")
  sketches = List.filled(3, "*|{footer}")
  expect removed(stripped(sketches)).all(text => text == footer)
  expect labels(sketches).all(label => label is :unknown)
}

test "a page number is preferred to a serial stamp, and both are removed" {
  sketches = [1, 2, 3].map(number => "*|Page {number}|ACME0050{number}")
  expect labels(sketches) == printed("1 2 3")
  expect removed(stripped(sketches))[0] == "Page 1|ACME00501"
}

test "a footnote on each page isn't a page number" {
  sketches: List<Text> = ["*|1 See the survey.", "*|2 Ibid.", "*|3 As the pilots report."]
  expect is_untouched(stripped(sketches))
  expect labels(sketches).all(label => label is :unknown)
}

test "a label survives scanning errors" {
  expect labels(["Annual Report 16|*", "Annual Report l7|*", "Annual Rep0rt 18|*"])
    == printed("16 17 18")
}

test "a gap in the numbers is filled if both sides agree" {
  expect cited(stripped(footed("7 8 _ _ 11"))) == "7 8 [9] [10] 11"
  expect cited(stripped(footed("07 08 _ 10"))) == "07 08 [09] 10"
}

test "an inserted plate gets no number" {
  expect cited(stripped(footed("7 8 9 _ 10 11 12"))) == "7 8 9 ? 10 11 12"
}

test "the first pages of a sequence are counted back" {
  expect cited(stripped(footed("_ _ _ iii iv v _ _ 2 3 4"))) == "? [i] [ii] iii iv v ? [1] 2 3 4"
}

test "the covers of an excerpt get no numbers" {
  expect cited(stripped(footed("_ 41 42 43 _"))) == "? 41 42 43 ?"
}

test "a part of a number is never a label" {
  expect cited(stripped(footed(each("3-1 4-1 5-1", "12.50 13.50 14.50", "1,001 1,002 1,003"))))
    == "? ? ?"
}

test "a part of a number doesn't vouch for a label" {
  expect cited(stripped(footed("3 4.5 5"))) == "? ? ?"
}

test "a section's letter is neither dropped nor taken for a digit" {
  expect cited(stripped(footed("A1 A2 _ A4"))) == "A1 A2 [A3] A4"
  expect cited(stripped(footed("S1 S2 S3"))) == "S1 S2 S3"
  expect cited(stripped(footed("B1 B2 B3"))) == "B1 B2 B3"
  expect cited(stripped(footed("49 50 S1 52"))) == "49 50 [51] 52"
}

test "pages aren't counted back over one that shows another number" {
  expect cited(stripped(footed("1 2 _ 3 4 5"))) == "? ? ? 3 4 5"
  expect cited(stripped(footed("1 _ 2 3 4"))) == "? ? 2 3 4"
  expect cited(stripped(footed(each("i ii 3 4 5", "40 41 3 4 5")))) == "? ? 3 4 5"
  expect labels(["*", "Ports 2|*", "*", "Ports 3|*", "Ports 4|*", "Ports 5|*"])[..3]
    .all(label => label is :unknown)
}

test "a year or a chapter's number doesn't stop the count" {
  first = each("*|2026", "1|*", "Chapter 7|*", "Part 7|*", "Annual Report|*")
  later = [2, 3, 4].map(number => "Annual Report {number}|*")
  expect labels([copy first] + later)[0] == :inferred("1")
}

test "a gap isn't filled if a plate and a missing page have shifted its numbers" {
  expect cited(stripped(footed("7 8 9 _ 10 12 13 14"))) == "7 8 9 ? ? 12 13 14"
  headers: List<Text> = ["Ports 7", "Ports 8", "Cargo 10", "A plate", "Ports 11"]
  expect labels(headers.map(header => "{header}|*"))[2..4].all(label => label is :unknown)
}

test "a misread section is mended, and not dropped" {
  expect cited(stripped(footed("1O-2 10-3 l0-4"))) == "10-2 10-3 10-4"
  expect cited(stripped(footed("1O-2 1O-3 1O-4"))) == "10-2 10-3 10-4"
  expect cited(stripped(footed("1OO-2 lO0-3 100-4"))) == "100-2 100-3 100-4"
  expect cited(stripped(footed("I-2 I-3 I-4"))) == "I-2 I-3 I-4"
}

// In the form, # is the page's number and @ is the next page's.
test "another number that advances isn't taken for the page's own" {
  form = each(
    "Statement of account, Page #|*|Continued on page @",
    "Log for March @, 2026   Page #|*",
    "*|ACME00050#   Page #",
    "Question @ goes on to the next page|*|Exam #",
    "Exercise @ goes on to the next page|*|Exam #",
  )

  sketches = [1, 2, 3].map(page => form.replace("#", "{page}").replace("@", "{page + 1}"))
  expect labels(sketches) == printed("1 2 3")
}

test "a label doesn't lose its section" {
  numbers =
    each("VIII-1 VIII-2 VIII-3", "A.1 A.2 A.3", "3\u{2011}1 3\u{2011}2 3\u{2011}3", "e1 e2 e3")
  expect cited(stripped(footed(numbers))) == numbers
}

test "a supplement's letter isn't read as a digit" {
  numbers = each("s1 s2 s3", "I1 I2 I3", "S8 S9 S10 S11")
  expect cited(stripped(footed(numbers))) == numbers
}

test "a page whose only header says 2 isn't counted back to 1" {
  expect labels(["*", "2 Ports|*", "*", "*|3", "*|4", "*|5"])[1] is :unknown
}

test "no page is counted back over its only header, wherever a plate or a lost page falls" {
  (header, start) = (each("# Ports|*", "Tides #|*"), each("_ 2 _ _", "_ _ 3 _", "_ _ _ 4"))
  var gap: List<Text> = start.words().map(word => copy word)
  if each(true, false) { gap.insert(each(0..=4), "_") } else { _ = gap.remove(each(0..4)) }
  found = labels(
    gap.map(number => if number == "_" { "*" } else { header.replace("#", number) })
      + ["*|5", "*|6", "*|7"]
  )
  for at, number in gap {
    if number != "_" and found[at] is :inferred(text) { expect text == number }
  }
}

test "nor is the last page of a preface, if page 1 is lost" {
  last = each("iv Ports|*", "Preface iv|*")
  expect labels(["*|i", "*|ii", "*|iii", last, "*|2", "*|3", "*|4"])[3] is :unknown
  expect labels(["*|i", "*|ii", "*|iii", last, "*", "*|2", "*|3", "*|4"])[4] == :inferred("1")
}
