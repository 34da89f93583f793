// A page number whose digits were scanned as letters is removed, and mended in the label.
import ./helpers { cited, removed, stripped }

test "a number with no digit left is known by the pages around it" {
  form = each("Page #", "#")
  feet = "7 8 9 lO ll 12 13".words().map(number => form.replace("#", number))
  document = stripped(feet.map(foot => "*|{foot}"))
  expect removed(document) == feet
  expect cited(document) == "7 8 9 10 11 12 13"
}

test "lookalikes that spell another number stay" {
  document = stripped("7 8 9 ll 11 12 13".words().map(foot => "*|{foot}"))
  expect removed(document) == ["7", "8", "9", "", "11", "12", "13"]
  expect cited(document) == "7 8 9 [10] 11 12 13"
}

test "a section with no digit left is mended, on one page or on several" {
  numbers = each("1-1 1-2 1-3 l-4 1-5 1-6 1-7", "1-1 1-2 1-3 l-4 l-5 l-6 1-7")
  document = stripped(numbers.words().map(foot => "*|{foot}"))
  expect removed(document).join(" ") == numbers
  expect cited(document) == "1-1 1-2 1-3 1-4 1-5 1-6 1-7"
}
