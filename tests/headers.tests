import runninghead { Options }
import ./helpers { cited, is_untouched, pages_of, prose, removed, stripped }

test "a title and a page number are removed" {
  document = stripped(["Report|*|Page 1", "Report|*|Page 2", "Report|*|Page 3"])
  expect removed(document) == ["Report|Page 1", "Report|Page 2", "Report|Page 3"]
  expect document.pages[0].removed.map(line => (line.index, line.edge)) == [(0, :top), (7, :bottom)]
}

test "left and right pages may differ" {
  headers: List<Text> = ["2 Ports", "Tides 3", "4 Ports", "Tides 5", "6 Ports", "Tides 7"]
  expect removed(stripped(headers.map(header => "{header}|*"))) == headers
}

test "a header may be on one side only" {
  document = stripped(List.filled_by(6, at => if at % 2 == 0 { "Annual Report|*" } else { "*" }))
  expect removed(document) == ["Annual Report", "", "Annual Report", "", "Annual Report", ""]
}

test "the header changes with the chapter, whose heading stays" {
  document = stripped([
    "Tides|*", "Tides|*", "Tides|*", "Chapter 2|Cargo|*", "Cargo|*", "Cargo|Cargo|*", "Cargo|*",
  ])
  expect removed(document) == ["Tides", "Tides", "Tides", "", "Cargo", "Cargo", "Cargo"]
}

test "scanning errors and specks don't hide a header" {
  document = stripped(["Annual Report|*", ".|Annua1 Report|*", "Annual Rcport|*"])
  expect removed(document) == ["Annual Report", "Annua1 Report", "Annual Rcport"]
}

test "a ruled line goes with its header" {
  expect removed(stripped(["Report|---|*", "Report|----|*", "Report|--|*"]))
    == ["Report|---", "Report|----", "Report|--"]
}

test "a line outside the zones stays, however often it recurs" {
  expect is_untouched(stripped(List.filled(5, "*|Confidential|Confidential|*")))
  document =
    stripped(List.filled(3, "Report|Draft|*|End"), Options { top_lines: 1, bottom_lines: 0 })

  expect removed(document) == ["Report", "Report", "Report"]
}

test "a line on too few pages stays" {
  pages = pages_of(["Annual Report|*", "Annual Report|*"])
  expect is_untouched(runninghead.strip(pages))
  expect removed(runninghead.strip(pages, Options { min_pages: 2 }))
    == ["Annual Report", "Annual Report"]
}

test "copies that aren't nearby don't count" {
  pages = pages_of(List.filled(4, "Annual Report|*"))
  expect removed(runninghead.strip(pages, Options { nearby_pages: 1 }))
    == ["", "Annual Report", "Annual Report", ""]
}

test "body lines that recur by chance stay" {
  expect is_untouched(stripped([
    "HAMLET|*", "*|\}", "*|\}", "HAMLET|*|\}", "*", "*", "*", "HAMLET|*", "*",
  ]))
}

test "totals that differ stay" {
  expect is_untouched(
    stripped([120, 128, 190, 195].map(total => "*|Balance carried forward {total}"))
  )
}

test "there may be no pages, or no lines" {
  expect runninghead.strip([]).pages.is_empty()
  expect runninghead.strip(List.filled(4, List<Text>())).pages.size == 4
}

test "the blank lines around a header go with it" {
  document = stripped(["|Report||*||1|", "|Report||*||2|", "|Report||*||3|", "||Heading||*||4|"])
  expect removed(document) == ["|Report|||1|", "|Report|||2|", "|Report|||3|", "|4|"]
}

test "other blank lines stay" {
  expect is_untouched(stripped(List.filled(3, "|*|")))
  expect removed(stripped(["Report||*", "Report|*", "Report|*"]))[0] == "Report"
  expect removed(stripped(["Report|one||*", "Report|two||*", "Report|six||*"]))[0] == "Report"
}

test "a header and a footer keep their edges on a page with no body" {
  document = stripped(["Report||*||1", "Report||2", "Report||*||3"])
  lines = document.pages[1].removed
  expect lines.size == 3 and lines[0].edge == :top and lines[2].edge == :bottom
}

// Both of these were found by paginating real C headers.
test "a listing's lines stay when they keep step with the pages for a while" {
  (line, times) = each(("*/", 6), ("The nodes must have the same sort.", 4))
  sketches = List.filled_by(20, at => if at % 2 == 0 and 4 <= at < 4 + times * 2 {
    "Listing|{line}|*"
  } else {
    "Listing|*"
  })

  expect removed(stripped(sketches)).all(text => text == "Listing")
}

test "a header may have a second line on one side only" {
  headers = List<Text>.filled_by(10, at => if at % 2 == 0 { "Ports|Tides" } else { "Ports" })
  expect removed(stripped(headers.map(header => "{header}|*"))) == headers
}

test "a listing's punctuation stays when two kinds fill one place between them" {
  expect is_untouched(stripped(List.filled_by(20, at => if at % 2 == 0 {
    "*|/**"
  } else {
    "*|*/"
  })))
}

test "a short page's header is removed from the top" {
  document = stripped(["Report|tides|1", "Report|cargo|2", "Report|pilots|3"])
  expect document.pages[0].removed.map(line => (line.index, line.edge)) == [(0, :top), (2, :bottom)]
}

test "lines above the body are removed from the top, and lines below it from the bottom" {
  heads: List<Text> = ["Annual Report", "Strong Tides", "Second draft"]
  feet: List<Text> = ["Confidential", "Harbor Board", "Do not copy"]
  (above, rows, below, zone) = (each(0..=3), each(1..=4), each(0..=3), each(3, 9))
  gap: List<Text> = if each(false, true) { [""] } else { [] }
  pages = List.filled_by(5, at => {
    heads[..above] + gap + List.filled_by(rows, row => prose(at * 4 + row)) + gap + feet[..below]
  })

  for page in runninghead.strip(pages, Options { top_lines: zone, bottom_lines: zone }).pages {
    expect page.removed.count(line => line.text != "") == above + below
    expect page.removed.all(line => (line.edge is :top) == (line.index < above + gap.size))
  }
}

test "a scanning error that makes a word look like a number doesn't hide a header" {
  headers = List<Text>.filled(3, "What is a Port") + ["What 1s a Port"]
  expect removed(stripped(headers.map(header => "{header}|*"))) == headers
}

// Returns every way to swap one character for one that looks like it, or to put a space before it.
fn misreadings(line: Str) -> List<Text> {
  var found = List<Text>()
  for at in 0..line.size {
    found.push("{line[..at]} {line[at..]}")
    for family in ["0Oo", "1lIi|", "5Ss", "8B"].filter(each => each.has(line[at])) {
      for c in family.chars { found.push("{line[..at]}{c}{line[at + 1..]}") }
    }
  }

  found
}

test "no lookalike and no stray space hides a header" {
  header = each(
    "What is a Port, if so",
    "Ports of Europe, Volume I",
    "Book II | Technical Appendix",
    "B O A R D  O F  P I L O T S",
    "Annual Report 2015",
    "Oil and Soil Review",
  )
  headers: List<Text> = [header, header, each(misreadings(header)), header]
  pages = List<List<Text>>.filled_by(4, at => [headers[at], prose(at)])
  expect removed(runninghead.strip(pages)) == headers
}

test "a line whose number or letter really differs isn't a misread header" {
  (header, other) = each(("I", "II"), ("II", "III"), ("A", "B"), ("15", "18"), ("", "II"))
  sketches = [header, header, header, other].map(mark => "The History of Ports {mark}|*")
  expect removed(stripped(sketches))[3] == ""
}

// Returns what's removed from a chapter whose title is under the book's, and on no other pages.
fn removed_from_chapter(titles: [Text]) -> List<Text> {
  gap = List<Text>.filled(4, "Ports|*")
  pages = removed(stripped(gap + titles.map(title => "Ports|{title}|*") + gap))
  pages[gap.size..gap.size + titles.size].map(lines => copy lines.trim_prefix("Ports|"))
}

test "two misread headers in a short chapter needn't match each other" {
  titles = ["Ful", "Foul", "Foul", "F0ul", "Foul"].map(word => "{word} Weather")
  expect removed_from_chapter(titles) == titles
}

test "a run holds wherever its misread headers fall, if each is close to a clean one" {
  misread: List<Text> = ["Ful Weather", "F0ul Weather", "Fou1 Weather", "Foul Wcathcr"]
  var titles = List<Text>.filled(5, "Foul Weather")
  titles[each(0..5)] = each(misread)
  titles[each(0..5)] = each(misread)
  expect removed_from_chapter(titles) == titles
}

// Returns what's removed from the top of eight numbered pages, of which the fourth has `odd` there.
fn removed_with(header: Str, odd: Str) -> List<Text> {
  sketches = List.filled_by(8, at => "{if at == 3 { odd } else { header }}|*|{at + 1}")
  stripped(sketches).pages
    .map(page => if page.kept[0].index == 0 { "" } else { page.removed[0].text })
}

test "a word that's misread as a small Roman number doesn't hide a header" {
  found = removed_with("Ports in Winter", "Ports m Winter")
  expect found.count(line => line == "Ports in Winter") == 7 and found[3] == "Ports m Winter"
}

test "two different Roman numbers make different lines" {
  found = removed_with("Ports, Part II", "Ports, Part III")
  expect found.count(line => line == "Ports, Part II") == 7 and found[3] == ""
}

// The twin of each Roman word is as far from the printed one, but is no number.
test "a word that spells a small Roman number counts as any other scanning error" {
  form = each("Ports # Winter", "# the Ports", "Ports go #", "Go # it", "Ports # Winter, vol. ii")
  printed = each("in", "a", "of", "fit", "by", "with")
  (roman, twin) =
    each(("m", "q"), ("ix", "iq"), ("mix", "qix"), ("cl", "qq"), ("d", "q"), ("viii", "qiii"))
  (header, max_errors) = (form.replace("#", printed), each(0..=3))
  (size, place) = each((3, 1), (8, 0), (8, 3))
  counts = [roman, twin].map(word => {
    sketches =
      List.filled_by(size, at => "{if at == place { form.replace("#", word) } else { header }}|*")
    stripped(sketches, Options { max_errors }).pages.map(page => page.removed.size)
  })

  expect counts[0] == counts[1]
}

test "so do two such words, one beside a Roman page number, and one that the header has by right" {
  headers = each(
    "What is a Port,What ix c Port,What is a Port",
    "Ports in Winter vi,Ports m Winter vii,Ports in Winter viii",
    "Storia di Roma,Storia dt Roma,Storia di Roma",
  )
  expect removed(stripped(headers.split(',').map(header => "{header}|*"))).join(",") == headers
}

test "a small Roman number still differs from another number, and from none" {
  (first, second) = (each("", "i", "ii", "x", "xx", "3", "IX"), each("x", "xx", "xxx", "lx"))
  (usual, odd) = each((first, second), (second, first))
  found = removed_with("Ports {usual} of the World", "Ports {odd} of the World")
  expect found[3].is_empty() == (usual != odd)
}

test "a heading stays if the headers only add a Roman page number to it" {
  headers = ["v", "vi", "vii", "viii", "ix", "x", "xi"].map(page => "Introduction {page}")
  expect removed(stripped(["Introduction|*|iv"] + headers.map(header => "{header}|*")))
    == ["iv"] + headers
}

test "a letter in the wrong case is a scanning error" {
  headers = List<Text>.filled(3, "Annual Report") + ["Annual report", "ANNUAL REPORT"]
  document = stripped(headers.map(header => "{header}|**"))
  expect removed(document) == headers[..4] + [""]
  expect cited(document) == "? ? ? ? ?"
}
