import runninghead { Document, Options }
import ./helpers { cited, invoices, pages_of, removed, stripped, without_prose }

const headings = "Vessel   Tons   Berth"

fn keeping(template: Str, sketches: [Text]) -> Document {
  stripped(sketches, Options { keep_once: [template] })
}

// Makes a page for each mark. An x has the table's headings, a 0 has them misread, and a - has
// none.
fn report(marks: Str) -> List<Text> {
  List.filled_by(marks.size, at => match marks[at] {
    'x' => "Annual Report|{headings}|**|{at + 1}"
    '0' => "Annual Report|Vessel   T0ns   Berth|**|{at + 1}"
    else => "Annual Report|**|{at + 1}"
  })
}

test "a table's headings stay on its first page alone, and a misread copy only if it matches" {
  (template, marks, gone) = each(
    ("Vessel Tons Berth", "xxxxxx", "-xxxxx"),
    ("Vessel Tons Berth", "xxx0xx", "-xx0xx"),
    ("Vessel*", "xxx0xx", "-xx-xx"),
  )
  document = keeping(template, report(marks))
  expect removed(document) == without_prose(report(gone))
  expect cited(document) == "1 2 3 4 5 6"
}

test "headings are kept again after two pages without them, but not after one" {
  (marks, gone) = each(("xxxxx--xxxxx", "-xxxx---xxxx"), ("xxxxx-xxxxxx", "-xxxx-xxxxxx"))
  expect removed(keeping("Vessel*", report(marks))) == without_prose(report(gone))
}

test "the two pages needn't be nearby, and a blank page is one of them" {
  options = Options { nearby_pages: 1, min_pages: 2, keep_once: ["Tides"] }
  run: List<Text> = ["Tides|**", "Tides|**"]
  expect removed(stripped(run + [""] + run, options)) == ["", "Tides", "", "Tides", "Tides"]
  expect removed(stripped(run + ["", ""] + run, options)) == ["", "Tides", "", "", "", "Tides"]
}

test "the earlier copy may be spaced otherwise and at the other edge, but not in the middle" {
  (first, gone) = each(("**| Vessel Tons\u{a0}Berth", headings), ("**|{headings}|**", ""))
  document = keeping("Vessel*", [first, "{headings}|**", "{headings}|**", "{headings}|**"])
  expect removed(document) == ["", gone, headings, headings]
}

test "a line whose number changes stays on every page, and still gives the label" {
  document = keeping("Invoice #", invoices())
  expect removed(document) == List.filled(5, "Acme Corporation|Page 1 of 1")
  expect cited(document) == "1001 1002 1003 1004 1005"
}

test "the body begins at a line that's kept once, so the blank lines beside it stay" {
  document = keeping("Safety*", List.filled_by(5, at => "|Safety at Sea||**||{at + 1}"))
  expect document.pages[0].removed.map(line => line.index) == [10, 11]
  expect document.pages[each(1..5)].removed.map(line => line.index) == [0, 1, 2, 10, 11]
  expect cited(document) == "1 2 3 4 5"
}

test "a blank line between a header and a line that's kept once is margin" {
  document = keeping("Safety*", List.filled(5, "Annual Report||Safety at Sea||**"))
  expect document.pages[0].removed.map(line => line.index) == [0, 1]
}

test "the README's log keeps its dates always, and its headings once" {
  pages = pages_of([
    "March 3, 2026|Vessel   Tons|Petrel    420|Harbor Log   50",
    "March 4, 2026|Vessel   Tons|Osprey    975|Harbor Log   51",
    "March 5, 2026|Vessel   Tons|Curlew    310|Harbor Log   52",
  ])
  options = Options { keep_always: ["* #, 2026", "Total*"], keep_once: ["Vessel*"] }
  document = runninghead.strip(pages, options)
  expect removed(document)
    == ["Harbor Log   50", "Vessel   Tons|Harbor Log   51", "Vessel   Tons|Harbor Log   52"]
  expect cited(document) == "50 51 52" and document.unmatched_templates == ["Total*"]
}
