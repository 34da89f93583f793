// A serial stamp is removed, and is the label only of a page whose own number can't be read.
import runninghead { Options }
import ./helpers { cited, removed, stripped, without_prose }

fn stamp_on(page: Size) -> Text { "ACME000{507 + page}" }

fn stamped(sketches: [Text]) -> List<Text> {
  List.filled_by(sketches.size, at => "{sketches[at]}|{stamp_on(at)}")
}

test "a short chapter is cited by its headers" {
  titles = "Ports Ports Ports Ports Tides Tides Cargo Cargo Cargo Cargo".words().list()
  sketches = stamped(List.filled_by(10, at => "{titles[at]}   {at + 40}|**"))
  document = stripped(sketches)
  expect removed(document) == without_prose(sketches)
  expect cited(document) == "40 41 42 43 44 45 46 47 48 49"
}

test "a page with no header is cited by a number just inside its stamp, or else by the stamp" {
  (opening, label) = each(("**", "000511"), ("**|44", "44"))
  sketches =
    stamped(List.filled_by(10, at => if at == 4 { opening } else { "Ports   {at + 40}|**" }))
  document = stripped(sketches)
  expect removed(document) == without_prose(sketches)
  expect cited(document) == "40 41 42 43 {label} 45 46 47 48 49"
}

// In each form, # is the page's number and @ is its stamp.
test "a page's own number is read wherever the stamp stands, even on the same line" {
  (usual, odd) = each(
    ("**|Ports #   @", "**|Tides #   @"),
    ("**|Ports #   @", "**|#   @"),
    ("Ports #|**|@", "**|- # -   @"),
    ("Ports #|**|@", "**|@   Page #"),
    ("@|Ports #|**", "Tides #|@|**"),
    ("@|**|Ports #", "@|#|**"),
    ("Ports #|**|@|@", "**|#|@|@"),
  )

  sketches = List.filled_by(9, at => {
    (if at == 4 { odd } else { usual }).replace("#", "{at + 40}").replace("@", stamp_on(at))
  })

  document = stripped(sketches)
  expect removed(document) == without_prose(sketches)
  expect cited(document) == "40 41 42 43 44 45 46 47 48"
}

test "a few stamped pages lose their stamps, though those give no label" {
  sketches = List.filled_by(12, at => match at {
    4..=6 => "{["Tides", "Cargo", "Pilots"][at - 4]} {at + 40}|**|{stamp_on(at)}"
    else => "Ports {at + 40}|**"
  })

  document = stripped(sketches)
  expect removed(document) == without_prose(sketches)
  expect cited(document) == "40 41 42 43 44 45 46 47 48 49 50 51"
}

test "a large figure that doesn't advance is no stamp" {
  rows = ["12   583921", "70   102938", "14   998877", "33   240116", "16   771035"]
  document = stripped(rows.map(row => "**|{row}"))
  expect cited(document) == "? ? ? ? ?"
}

test "a misread number is mended, though its stamp stands elsewhere on the other pages" {
  usual = each("**|@|#", "**|#")
  sketches = List.filled_by(10, at => {
    (if at == 3 { "**|lO|@" } else if at > 3 { "**|@|#" } else { usual })
      .replace("#", "{at + 7}")
      .replace("@", stamp_on(at))
  })

  document = stripped(sketches)
  expect removed(document) == without_prose(sketches)
  expect cited(document) == "7 8 9 10 11 12 13 14 15 16"
}

test "stamps don't turn a page's number into another on its line that has the same value" {
  sketches = stamped(List.filled_by(5, at => "**|Git   10/07/2025   {at + 5}"))
  expect cited(stripped(sketches)) == "5 6 7 8 9"
}

test "a number that a stamp pushes out of the zone isn't read" {
  sketches = stamped(List.filled_by(5, at => "**|{at + 40}|Harbor Board|Confidential"))
  document = stripped(sketches)
  expect removed(document) == stamped(List.filled(5, "Harbor Board|Confidential"))
  expect cited(document) == "000507 000508 000509 000510 000511"

  deeper = stripped(sketches, Options { bottom_lines: 4 })
  expect removed(deeper) == without_prose(sketches)
  expect cited(deeper) == "40 41 42 43 44"
}

test "a short chapter's header stays if a stamp comes before its number, but gives the label" {
  headers = List.filled_by(9, at => {
    "{stamp_on(at)}   {at + 40} {if at == 4 { "Tides" } else { "Ports" }}"
  })

  document = stripped(headers.map(header => "{header}|**"))
  expect removed(document) == headers[..4] + [""] + headers[5..]
  expect cited(document) == "40 41 42 43 44 45 46 47 48"
}
