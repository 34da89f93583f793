// A table's cell that seems to count up with the pages is outweighed by the real page number.
import ./helpers { cited, removed, stripped_with }

fn report_headers(pages: Size) -> List<Text> {
  List.filled_by(pages, at => "Annual Report   {at + 40}")
}

// Ends each page with its cell, or with prose where that's a _.
fn with_cells(headers: [Text], cells: Str) -> List<Text> {
  feet = cells.words().map(cell => if cell == "_" { "" } else { "|{cell}" })
  List.filled_by(headers.size, at => "{headers[at]}|*{feet[at]}")
}

test "a table's cells stay, and the headers give the labels" {
  document = stripped_with(with_cells(report_headers(8), "12 70 33 15 91 17 28 54"))
  expect removed(document) == report_headers(8)
  expect cited(document) == "40 41 42 43 44 45 46 47"
}

test "a letter in a report loses its own numbers, and is cited by the report's" {
  sketches = with_cells(report_headers(9), "_ _ _ 1 2 3 _ _ _")
  document = stripped_with(sketches)
  expect removed(document) == sketches.map(sketch => sketch.replace("|*", ""))
  expect cited(document) == "40 41 42 43 44 45 46 47 48"
}
