// A number that's the same on every page, such as a line number, is removed but never cited.
import runninghead { Edge, Options }
import ./helpers { cited, removed, stripped }

test "a court filing isn't cited by its line numbers" {
  (foot, first, labels) = each(
    ("|Smith v. Jones   #", 40, "40 41 42 43 44 45 46 47"),
    ("", 0, "? ? ? ? ? ? ? ?"),
    ("|#", 1, "1 2 3 4 5 6 7 8"),
  )

  margin = List.filled_by(28, row => "{row + 1}").join("|")
  feet = List.filled_by(8, at => foot.replace("#", "{first + at}"))
  document = stripped(feet.map(line => "{margin}|**{line}"))
  expect removed(document) == feet.map(line => "1|2|3{line}")
  expect cited(document) == labels
}

test "a form isn't cited by its signature lines" {
  lines = "Signature 1|Signature 2|Signature 3"
  document = stripped(List.filled(8, "**|{lines}"))
  expect removed(document) == List.filled(8, copy lines)
  expect cited(document) == "? ? ? ? ? ? ? ?"
}

test "page numbers that start again are still labels" {
  (feet, labels) = each(
    ("1,2,3,1,2,3,1,2,3,1,2,3", "1 2 3 1 2 3 1 2 3 1 2 3"),
    ("Page 1,Page 1,Page 1,Page 2,Page 3", "? ? 1 2 3"),
  )

  document = stripped(feet.split(',').map(foot => "**|{foot}"))
  expect removed(document).join(",") == feet
  expect cited(document) == labels
}

// Sets lines at one edge of a page's prose. They're given from that edge inward.
fn at_edge(lines: [Text], edge: Edge) -> Text {
  if edge is :top { "{lines.join("|")}|**" } else { "**|{lines.reversed().join("|")}" }
}

fn standing_lines() -> List<Text> {
  form = each("#", "(#)", "A-#", "Page #", "Signature #")
  each("1 2 3", "3 2 1", "2024 2025 2026", "i ii iii").words().map(word => form.replace("#", word))
}

test "lines that are on every page are removed, and change no label" {
  (lines, edge, min_pages) = (standing_lines(), each(Edge.all), each(2, 3))
  (own, first) = (each("", "#", "Ports #"), each(1, 40))
  numbers = List.filled_by(6, at => own.replace("#", "{first + at}"))
  document = stripped(
    numbers.map(number => if edge is :top {
      "{at_edge(lines, edge)}|{number}"
    } else {
      "{number}|{at_edge(lines, edge)}"
    }),
    Options { min_pages },
  )

  for at, page in document.pages {
    expect page.kept.count(line => line.text != "") == 7
    expect "{document.stretches[at].label}" == if own == "" { "?" } else { "{first + at}" }
  }
}

test "nor if they share their zone with the page's own number" {
  (lines, edge, place) = (standing_lines()[..2], each(Edge.all), each(0..3))
  document = stripped(List.filled_by(6, at => {
    at_edge(lines[..place] + ["Ports {at + 1}"] + lines[place..], edge)
  }))

  expect cited(document) == "1 2 3 4 5 6"
}

test "nor if one page has them pushed down, or misread" {
  (edge, odd) = (each(Edge.all), each(0..6))
  usual: List<Text> = ["Signature 1", "Signature 2", "Signature 3"]
  unusual = each(
    ["FILED"] + usual,
    ["FILED", "In the High Court"] + usual,
    usual.map(line => line.replace("gn", "gm")),
  )

  document =
    stripped(List.filled_by(6, at => at_edge(if at == odd { unusual } else { usual }, edge)))
  expect cited(document) == "? ? ? ? ? ?"
}

test "a line number isn't the label of the page that happens to have that number" {
  headers =
    List<Text>.filled_by(7, at => if at == 3 { each("", "Tides 28") } else { "Ports {at + 25}" })
  document = stripped(headers.map(header => "{header}|**|28"))
  expect cited(document) == "25 26 27 {if headers[3] == "" { "[28]" } else { "28" }} 29 30 31"
}

test "a page still continues a number that it repeats in another place" {
  expect cited(stripped(["**|1", "**|1|2", "**|2|3"])) == "1 2 3"
  expect cited(stripped(["**|1|", "**|1|2", "1|**|3"])) == "1 2 3"
}
