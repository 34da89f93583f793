test "each line remembers where it was" {
  page = split(["Title", "Body", "7"], [some(:top), none, some(:bottom)])
  expect page.kept == [KeptLine { index: 1, text: "Body" }]
  expect page.removed == [
    RemovedLine { index: 0, text: "Title", edge: :top },
    RemovedLine { index: 2, text: "7", edge: :bottom },
  ]
}

test "a page is rebuilt whichever lines are removed" (rows: List<(Text, Edge?)>) {
  lines = rows.map(row => row.0)
  expect split(lines, rows.map(row => row.1)).rebuild() == lines
}
