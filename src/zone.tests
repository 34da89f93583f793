test "a zone is listed from its edge inward" {
  lines: List<Text> = ["a", "b", "c", "d", "e", "f", "g"]
  expect zone(lines, :top, Options {}) == [0, 1, 2]
  expect zone(lines, :bottom, Options {}) == [6, 5, 4]
}

test "blank lines don't use up a zone" {
  lines: List<Text> = ["", " \u{a0}", "Title", "", "Body", "", "7", "\t"]
  options = Options { top_lines: 2, bottom_lines: 1 }
  expect zone(lines, :top, options) == [0, 1, 2, 3, 4]
  expect zone(lines, :bottom, options) == [7, 6]
}

test "a zone may be empty, or the whole page" {
  expect zone([], each(Edge.all), Options {}) == []
  expect zone(["", "a"], :top, Options { top_lines: 0 }) == []
  expect zone(["a"], each(Edge.all), Options {}) == [0]
}
