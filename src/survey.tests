test "only lines with words add to the depth" {
  survey = Survey([[".", "", "Title", "Body"]], Options { bottom_lines: 0 })
  expect survey.pages[0].map(line => line.depth) == [0, 0, 0, 1]
}

test "a line that's left with no words moves up those inside it, in its own zone alone" {
  survey = Survey([["Stamp", "Title", "Note", "7"]], Options { top_lines: 2, bottom_lines: 2 })
  other = survey.with_patterns(line => if line.index == 0 { Pattern.of("") } else { line.pattern })
  expect other.pages[0].map(line => line.depth) == [0, 0, 0, 1]
}

test "a page's neighbors stop at the ends of the document" {
  survey = Survey(List<List<Text>>.filled(6, ["a"]), Options { nearby_pages: 2 })
  expect survey.neighbors(0) == [1, 2]
  expect survey.neighbors(2) == [0, 1, 3, 4]
  expect survey.neighbors(5) == [3, 4]
}

test "a blank page is no neighbor" {
  expect Survey([["a"], [], [" "], ["b"]], Options {}).neighbors(0) == [3]
}
