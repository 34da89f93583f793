// A number that's the same on every page, such as a line number, is removed but never cited.
import ./helpers { cited, removed, stripped_with }

test "a court filing isn't cited by its line numbers" {
  (foot, first, labels) = each(
    ("|Smith v. Jones   #", 40, "40 41 42 43 44 45 46 47"),
    ("", 0, "? ? ? ? ? ? ? ?"),
    ("|#", 1, "1 2 3 4 5 6 7 8"),
  )

  margin = List.filled_by(28, row => "{row + 1}").join("|")
  feet = List.filled_by(8, at => foot.replace("#", "{first + at}"))
  document = stripped_with(feet.map(line => "{margin}|*{line}"))
  expect removed(document) == feet.map(line => "1|2|3{line}")
  expect cited(document) == labels
}

test "a form isn't cited by its signature lines" {
  lines = "Signature 1|Signature 2|Signature 3"
  document = stripped_with(List.filled(8, "*|{lines}"))
  expect removed(document) == List.filled(8, copy lines)
  expect cited(document) == "? ? ? ? ? ? ? ?"
}

test "page numbers that start again are still labels" {
  (feet, labels) = each(
    ("1,2,3,1,2,3,1,2,3,1,2,3", "1 2 3 1 2 3 1 2 3 1 2 3"),
    ("Page 1,Page 1,Page 1,Page 2,Page 3", "? ? 1 2 3"),
  )

  document = stripped_with(feet.split(',').map(foot => "*|{foot}"))
  expect removed(document).join(",") == feet
  expect cited(document) == labels
}
