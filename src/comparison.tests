import ./options { Options }

test "copies are sought at the same edge" {
  pages: List<List<Text>> = [["Page 1", "a"], ["b", "Page 2"], ["Page 3", "c"]]
  survey = Survey(pages, Options { top_lines: 1, bottom_lines: 1 })
  expect survey.neighbors_with(0, line => are_copies(survey, survey.pages[0][0], line)) == [2]
}
