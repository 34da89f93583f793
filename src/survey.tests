test "only lines with words add to the depth" {
  survey = Survey([[".", "", "Title", "Body"]], Options { bottom_lines: 0 })
  expect survey.pages[0].map(line => line.depth) == [0, 0, 0, 1]
}

test "a page's neighbors stop at the ends of the document" {
  survey = Survey(List<List<Text>>.filled(6, ["a"]), Options { nearby_pages: 2 })
  expect survey.neighbors(0) == [1, 2]
  expect survey.neighbors(2) == [0, 1, 3, 4]
  expect survey.neighbors(5) == [3, 4]
}

test "a blank page is no neighbor" {
  expect Survey([["a"], [], [" "], ["b"]], Options {}).neighbors(0) == [3]
}

test "copies are sought at the same edge" {
  pages: List<List<Text>> = [["Page 1", "a"], ["b", "Page 2"], ["Page 3", "c"]]
  survey = Survey(pages, Options { top_lines: 1, bottom_lines: 1 })
  expect survey.neighbors_with(0, line => survey.are_copies(survey.pages[0][0], line)) == [2]
}
