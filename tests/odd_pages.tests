import ./helpers { removed, stripped }

test "a header with a misread number is removed, and the number isn't believed" {
  header = each("Annual Report 18", "Annual Report IB", "Annual Report B")
  document =
    stripped(["Annual Report 11|*", "Annual Report 12|*", "{header}|*", "Annual Report 14|*"])
  expect removed(document)[2] == header
  expect document.stretches[2].label == :inferred("13")
}

test "a bare number that's out of sequence stays" {
  expect removed(stripped(["*|11", "*|12", "*|18", "*|14"])) == ["11", "12", "", "14"]
}

test "a header that a stamp has pushed down is removed" {
  document =
    stripped(["Annual Report|*", "Annual Report|*", "RECEIVED|Annual Report|*", "Annual Report|*"])
  expect removed(document) == List.filled(4, "Annual Report")
}

test "a heading that the headers repeat isn't taken for one of them" {
  header = "Tides and Currents"
  later = List.filled(3, "{header}|*")
  expect removed(stripped(["Chapter 2|{header}|*"] + later))[0] == ""
  expect removed(stripped(later + ["{header}|{header}|*"]))[3] == header
}

test "a short chapter's header is known by its page number" {
  headers: List<Text> = ["12 Ports", "Tides 13", "14 Ports", "Cargo 15", "16 Ports", "Pilots 17"]
  document = stripped(headers.map(header => "{header}|*"))
  expect removed(document) == headers
  expect document.stretches[3].label == :printed("15")
}

test "a chapter's first page may have its number at the foot" {
  opening = each("Chapter 3|*|3", "Part 3|*|3")
  document = stripped(["Ports 1|*", "Ports 2|*", opening, "Ports 4|*"])
  expect removed(document)[2] == "3"
  expect document.stretches[2].label == :printed("3")
}

test "chapter 1 and footnote 1 stay on page 1" {
  first =
    each("Chapter 1|*", "Part 1|*", "1 Introduction|*", "1|Introduction|*", "*|1 See the survey.")
  expect removed(stripped([first, "Ports 2|*", "Ports 3|*", "Ports 4|*"]))[0] == ""
  expect removed(stripped([first, "*|Ports 2", "*|Ports 3", "*|Ports 4"]))[0] == ""
}

test "a body line that ends in the page's number stays" {
  expect removed(stripped(["*|4", "*|as in Figure 5", "*|6", "*|7"]))[1] == ""
}

test "a heading whose section has the page's number stays" {
  expect removed(stripped(["Ports 1|*", "Ports 2|*", "3.1 Methods|*", "Ports 4|*"]))[2] == ""
}

test "a heading isn't taken for a header on a page that has its own number" {
  first = each("Chapter 2|*|1", "Part 2|*|1")
  document = stripped([first, "Ports 2|*", "Ports 4|*", "Ports 5|*", "Ports 6|*"])
  expect removed(document)[0] == "" and document.stretches[0].label is :unknown
}

test "a total at the foot doesn't hide a short chapter's header" {
  document = stripped(["12 Ports|*", "Tides 13|*|520", "14 Ports|*", "Cargo 15|*", "16 Ports|*"])
  expect removed(document)[1] == "Tides 13"
}

test "a short chapter's header may begin with a section's number" {
  section = each("2-", "A-", "10.3-")
  headers = ["Tides #3", "#4 Ports", "Tides #5", "#6 Ports", "Tides #7"].map(
    header => header.replace("#", section)
  )
  expect removed(stripped(headers.map(header => "{header}|*"))) == headers
}

test "an opening page's number may have dashes, a section or the word Page" {
  (section, foot) = each(("", "- 3 -"), ("A-", "A-3"), ("", "Page 3"))
  document = stripped([1, 2, 3, 4].map(page => if page == 3 {
    "Chapter 3|*|{foot}"
  } else {
    "Ports {section}{page}|*"
  }))

  expect removed(document)[2] == foot
}

test "a cover's year isn't taken for a misread page number" {
  later = [2, 3, 4].map(page => "Annual Report {page}|*")
  expect removed(stripped(["Annual Report 2026|*"] + later))[0] == ""
}

test "a year stays wherever the headers have their number, but a misread number doesn't" {
  form = each("Annual Report #|*", "# Annual Report|*", "*|Harbor Board, #", "Plan for 2030 to #|*")
  (first, odd, is_kept) = each(
    (1, "2026", true),
    (41, "1887", true),
    (301, "2026", true),
    (41, "18", false),
    (1201, "1281", false),
  )
  place = each(0..5)
  sketches =
    List.filled_by(5, at => form.replace("#", if at == place { odd } else { "{first + at}" }))
  expect removed(stripped(sketches))[place].is_empty() == is_kept
}

test "a body line that begins with the number of a page that has no header stays" {
  line = "5 ships were lost in the storm that year, and the"
  expect removed(stripped(["Ports 3|*", "Ports 4|*", "{line}|*", "Ports 6|*"]))[2] == ""
}

test "within a chapter, no page that lacks its header loses a body line with its number" {
  (left, right) = each(("Ports #", "Ports #"), ("# Ports", "# Ports"), ("# Ports", "Tides #"))
  line = each(
    "# ships were lost in the storm that year, and the",
    "the tonnage of the port is shown in Figure #",
    "# Methods and Materials",
  )
  (layout, bare) = (each("@|*", "*|@"), each(2..6))
  tops = List.filled_by(8, at => {
    form = if at == bare { line } else if at % 2 == 0 { left } else { right }
    form.replace("#", "{at + 2}")
  })

  document = stripped(tops.map(top => layout.replace("@", top)))
  for at, gone in removed(document) {
    expect gone == if at == bare { "" } else { tops[at] }
  }

  expect document.stretches[bare].label == :inferred("{bare + 2}")
}

test "a header that's too garbled to match is still known by its number" {
  headers: List<Text> = ["Ports 2", "Ports 3", "Fcrls 4", "Ports 5", "Ports 6"]
  expect removed(stripped(headers.map(header => "{header}|*"))) == headers
}

test "so a body line of a header's length is lost, if it has the page's number in the header's place" {
  headers = List.filled_by(7, at => if at == 3 {
    "6 ships were lost."
  } else {
    "{at + 3} Ports of the World"
  })

  expect removed(stripped(headers.map(header => "{header}|*"))) == headers
}
