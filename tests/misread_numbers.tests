// A page number whose digits were scanned as letters is removed, and mended in the label.
import runninghead { Options }
import ./helpers { cited, footed, pages_of, prose, removed, stripped }

test "a number with no digit left is known by the pages around it" {
  form = each("Page #", "#")
  feet = "7 8 9 lO ll 12 13".words().map(number => form.replace("#", number))
  document = stripped(feet.map(foot => "*|{foot}"))
  expect removed(document) == feet
  expect cited(document) == "7 8 9 10 11 12 13"
}

test "lookalikes that spell another number stay" {
  document = stripped(footed("7 8 9 ll 11 12 13"))
  expect removed(document) == ["7", "8", "9", "", "11", "12", "13"]
  expect cited(document) == "7 8 9 [10] 11 12 13"
}

test "a section with no digit left is mended, on one page or on several" {
  numbers = each("1-1 1-2 1-3 l-4 1-5 1-6 1-7", "1-1 1-2 1-3 l-4 l-5 l-6 1-7")
  document = stripped(footed(numbers))
  expect removed(document).join(" ") == numbers
  expect cited(document) == "1-1 1-2 1-3 1-4 1-5 1-6 1-7"
}

// Returns every way to scan a number, with any of its characters swapped for lookalikes.
fn scans(number: Str) -> List<Text> {
  var found: List<Text> = [""]
  for c in number.chars {
    family = ["0Oo", "1lIi|", "5Ss", "8B"].first_where(each => each.contains("{c}"))
    choices = if family is some(alike) { alike.char_list() } else { [c] }
    found = found.flat_map(start => choices.map(choice => "{start}{choice}"))
  }

  found
}

// Prints each label in a form, but for one page's. That has to make no difference to the result.
fn check_mended(labels: [Text], place: Size, forms: [Text], edge: runninghead.Edge) {
  scan = each(scans(labels[place]))
  margins = List.filled_by(labels.size, at => {
    forms[at % forms.size].replace("#", if at == place { scan } else { labels[at] })
  })

  pages = List<List<Text>>.filled_by(labels.size, at => {
    if edge is :top { [margins[at], prose(at)] } else { [prose(at), margins[at]] }
  })

  document = runninghead.strip(pages)
  expect removed(document) == margins
  expect cited(document).replace("[", "").replace("]", "") == labels.join(" ")
}

test "no lookalikes hide a page number, however it's set" {
  (page, edge) = (each(5, 8, 10, 11, 15, 50, 51, 81, 100), each(runninghead.Edge.all))
  form = each("#", "- # -", "Page # of 300", "Ports #", "# | Oil is Ports", "p.#", "第#页")
  check_mended(List.filled_by(5, at => "{page - 2 + at}"), 2, [form], edge)
}

test "nor on the first or the last of three pages, or on left and right pages" {
  page = each(10, 11, 51, 58)
  (size, forms) = each((3, "Page #"), (6, "# Ports,Tides #"))
  place = each(0..size)
  labels = List.filled_by(size, at => "{page - place + at}")
  check_mended(labels, place, forms.split(',').map(form => copy form), :top)
}

test "nor in a section, a padded number or a Roman one" {
  numbers = each(
    "1-3 1-4 1-5 1-6",
    "10-9 10-10 10-11 10-12",
    "5.1-2 5.1-3 5.1-4 5.1-5",
    "A-9 A-10 A-11 A-12",
    "A9 A10 A11 A12",
    "I-9 I-10 I-11 I-12",
    "007 008 009 010",
    "vi vii viii ix",
    "i ii iii iv",
  )

  check_mended(numbers.words().map(label => copy label), 1, [each("#", "Ports #")], :bottom)
}

test "nor beside a title that no other page has" {
  (page, scan) = each((10, "lO"), (11, "ll"), (15, "lS"), (100, "IOO"))
  form = each("@ #", "# @")
  headers = List.filled_by(5, at => if at == 2 {
    form.replace("@", "Cargo").replace("#", scan)
  } else {
    form.replace("@", "Ports").replace("#", "{page - 2 + at}")
  })

  document = stripped(headers.map(header => "{header}|*"))
  expect removed(document) == headers
  expect document.stretches[2].label == :printed("{page}")
}

test "nor in a spaced label, after a heading, or where the page has its number twice" {
  (form, label) = each(
    ("*|A - #", "A-10"),
    ("Chapter 3   #|*", "10"),
    ("*|Chapter 3-#", "3-10"),
    ("Ports #|*|@", "10"),
  )

  sketches = List.filled_by(5, at => {
    form.replace("#", if at == 2 { "lO" } else { "{at + 8}" }).replace("@", "{at + 8}")
  })

  document = stripped(sketches)
  expect document.pages.all(page => page.kept.size == 6)
  expect document.stretches[2].label == :printed(label)
}

test "lookalikes stay if they don't stand where the other pages have their numbers" {
  odd = each("lO|*", "*|lO|{prose(-1)}", "*|the lO ships of the fleet", "*|lO ships")
  document = stripped(["*|Page 8", "*|Page 9", odd, "*|Page 11", "*|Page 12"])
  expect removed(document)[2] == ""
  expect cited(document) == "8 9 [10] 11 12"
}

test "a word, a letter or a heading's number isn't taken for the page number that it looks like" {
  (page, form, line) = each(
    (50, "# Ports", "So it was"),
    (15, "Ports #", "What it is"),
    (8, "Tides #", "Annex B"),
    (11, "Tides #", "Part II"),
    (11, "Tables #", "Table ll"),
  )

  document = stripped(List.filled_by(5, at => {
    "{if at == 2 { copy line } else { form.replace("#", "{page - 2 + at}") }}|*"
  }))

  expect removed(document)[2] == ""
  expect document.stretches[2].label == :inferred("{page}")
}

test "a speck that looks like a 1 doesn't stand in for a page's own number" {
  var pages = pages_of(["*|1", "*|2", "*|3"])
  pages[0].push("|")
  expect removed(runninghead.strip(pages)) == ["1", "2", "3"]
}

test "Roman numbers and sections that advance as they stand aren't mended" {
  numbers = each("i ii iii iv 5 6 7", "I II III 4 5 6", "I-1 I-2 I-3 1-1 1-2 1-3")
  expect cited(stripped(footed(numbers))) == numbers
}

test "a small i is page 1 only if page 2 comes next" {
  (feet, labels) = each(("i 2 3 4", "1 2 3 4"), ("i 1 2 3 5 6 7", "? 1 2 3 5 6 7"))
  expect cited(stripped(footed(feet))) == labels
}

test "an S is mended at either end of a sequence, and inferred within it" {
  (feet, labels) = each(("49 50 S1", "49 50 51"), ("49 50 S1 52", "49 50 [51] 52"))
  expect cited(stripped(footed(feet))) == labels
}

test "a supplement's letter is known before its misread numbers are mended" {
  expect cited(stripped(footed("S6 S7 SB S9 S10"))) == "S6 S7 S8 S9 S10"
}

test "a section isn't taken for the page number, if the rest is misread" {
  feet = each("l-l 2-l 3-l", "2-l 3-l 4-l", "2.I 3.I 4.I", "2-l2 3-l2 4-l2")
  expect cited(stripped(footed(feet))) == "? ? ?"
  expect cited(stripped(["2-Oil|*", "3-Oil|*", "4-Oil|*"])) == "2 3 4"
}

test "a number is mended only if enough nearby pages predict it" {
  pages = pages_of(["*|8", "*|9", "*|lO"])
  expect cited(runninghead.strip(pages, Options { min_pages: 4 })) == "? ? ?"
  expect cited(runninghead.strip(pages, Options { nearby_pages: 1 })) == "? ? ?"
  expect cited(runninghead.strip(pages[1..])) == "? ?"
  expect cited(runninghead.strip(pages[1..], Options { min_pages: 2 })) == "9 10"
}
