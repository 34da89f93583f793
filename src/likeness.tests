fn alike(a: Str, b: Str, distance: Int = 1, max_errors: Size = 2) -> Bool {
  matches(Pattern.of(a), Pattern.of(b), distance, max_errors)
}

test "a number may stay the same, or advance with the pages" {
  expect alike("Page 9 of 12", "Page 10 of 12")
  expect alike("Preface xi", "Preface ix", distance: -2)
  expect alike("Report 2026", "Report 2026")
  expect not alike("Page 9 of 12", "Page 11 of 12")
}

test "small scanning errors are allowed" {
  expect alike(
    "Annual Report 16",
    each(
      "Annual Rep0rt 17",
      "Annua1 Report l7",
      "Anual Repart 17",
      "Annua l R eport 17",
      "Annual Report, 17",
      "Arinual Report 17",
    ),
  )
  expect not alike("Annual Report", "Anual Rcpart")
  expect alike("The Annual Report 9", "The Anual Rcpart 10", max_errors: 3)
  expect not alike("Annual Report", "Annual Repart", max_errors: 0)
}

test "a difference of meaning isn't a scanning error" {
  (a, b) = each(
    ("Total for the northern region 123", "Total for the northern region 128"),
    ("Appendix A: Financial tables", "Appendix B: Financial tables"),
    ("Annual Report", "Annual Report 2"),
    ("Account 12345678901234567890", "Account 12345678901234567895"),
    ("Yes", "Yet"),
  )

  expect not alike(a, b)
}

// The edit distance by its definition, with 100 for an edit that isn't allowed.
fn plain_distance(a: [Symbol], b: [Symbol]) -> Int {
  var table = List.filled(a.size + 1, List.filled(b.size + 1, 0))
  for i in 0..=a.size {
    for j in 0..=b.size {
      var ways = List<Int>()
      if i > 0 { ways.push(table[i - 1][j] + (skip_cost(a[i - 1]) else 100)) }
      if j > 0 { ways.push(table[i][j - 1] + (skip_cost(b[j - 1]) else 100)) }
      if i > 0 and j > 0 {
        ways.push(table[i - 1][j - 1] + (change_cost(a[i - 1], b[j - 1], 1) else 100))
      }

      table[i][j] = ways.min() else 0
    }
  }

  table[a.size][b.size]
}

table Piece | text: Str {
  a         | "a"
  b         | "b"
  o         | "o"
  zero      | "0"
  one       | " 1 "
  capital   | " A "
}

fn joined(pieces: [Piece]) -> Text { pieces.map(piece => piece.text).join("") }

test "the banded search agrees with the whole table" (left: List<Piece>, right: List<Piece>) {
  a = Pattern.of(joined(left)).symbols
  b = Pattern.of(joined(right)).symbols
  distance = plain_distance(a, b)
  for limit in 0..8 {
    expect is_within(a, b, limit, 1, forgives_numbers: false) == (distance <= limit)
  }
}

test "matching is the same from either page" (left: List<Piece>, right: List<Piece>) {
  a = "Annual Report {joined(left)}"
  b = "Annual Report {joined(right)}"
  expect alike(a, a)
  expect alike(a, b, 1) == alike(b, a, -1)
}
