// A title stays on its opening page, though the headers that follow add only a number to it.
import ./helpers { cited, removed, stripped_with }

fn headed(title: Str, pages: [Int]) -> List<Text> { pages.map(page => "{title}   {page}") }

test "a chapter keeps its title" {
  (before, after) = (headed("Anchors", [37, 38, 39, 40]), headed("Introduction", [42, 43, 44, 45]))
  document = stripped_with((before + ["Introduction"] + after).map(top => "{top}|*"))
  expect removed(document) == before + [""] + after
  expect cited(document) == "37 38 39 40 [41] 42 43 44 45"
}

test "a cover keeps its title" {
  headers = headed("Annual Report", [2, 3, 4, 5, 6])
  document = stripped_with(["Annual Report|*"] + headers.map(top => "{top}|*"))
  expect removed(document) == [""] + headers
  expect cited(document) == "[1] 2 3 4 5 6"
}

test "a header that has lost its number is removed, if an earlier page has it with one" {
  var headers = headed("Annual Report", [40, 41, 42, 43, 44, 45, 46, 47, 48])
  headers[4] = "Annual Report"
  document = stripped_with(headers.map(top => "{top}|*"))
  expect removed(document) == headers
  expect cited(document) == "40 41 42 43 [44] 45 46 47 48"
}
