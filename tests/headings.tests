// A heading or a caption, such as "Question 1", is neither lost nor cited as a page.
import ./helpers { cited, is_untouched, removed, stripped }

test "an exam paper keeps its questions" {
  document = stripped(List.filled_by(6, at => "Question {at + 1}|*|{at + 2}"))
  expect removed(document) == ["2", "3", "4", "5", "6", "7"]
  expect cited(document) == "2 3 4 5 6 7"
}

test "a report keeps its captions" {
  document = stripped(List.filled_by(6, at => "*|Figure 3-{at + 1}|{at + 40}"))
  expect removed(document) == ["40", "41", "42", "43", "44", "45"]
  expect cited(document) == "40 41 42 43 44 45"
}

test "one-page chapters keep their headings, and aren't cited by them" {
  document = stripped([2, 3, 4].map(chapter => "Chapter {chapter}|*|{chapter}-1"))
  expect document.pages.all(page => page.kept[0].index == 0)
  expect cited(document) == "? ? ?"
}

test "headings that keep step with the pages aren't page numbers" {
  document = stripped(["Chapter 1|*", "*", "*", "Chapter 4|*", "Chapter 5|*"])
  expect is_untouched(document)
  expect cited(document) == "? ? ? ? ?"
}

test "chapter 5 keeps its heading on page 5" {
  headers = List<Text>.filled_by(11, at => match at + 2 {
    3 => "Tides   3"
    5 => ""
    7 | 9 | 11 => "Pilots   {at + 2}"
    else => "{at + 2}   The Port in 2026"
  })

  document =
    stripped(headers.map(header => if header == "" { "Chapter 5|*" } else { "{header}|*" }))
  expect removed(document) == headers
  expect cited(document) == "2 3 4 [5] 6 7 8 9 10 11 12"
}

test "a header that names its chapter is removed if it holds the page number" {
  chapters = [3, 3, 3, 3, 4, 5, 5, 5, 5]
  headers = List.filled_by(9, at => "Chapter {chapters[at]}   {at + 41}")
  document = stripped(headers.map(header => "{header}|*"))
  expect removed(document) == headers
  expect cited(document) == "41 42 43 44 45 46 47 48 49"
}

test "a title that only ends in such a word is no heading" {
  headers = List.filled_by(5, at => "The Periodic Table   {at + 41}")
  document = stripped(headers.map(header => "{header}|*"))
  expect removed(document) == headers
  expect cited(document) == "41 42 43 44 45"
}

test "a heading that repeats with the same number is a header" {
  document = stripped(List.filled_by(5, at => "Chapter 3|*|{at + 41}"))
  expect removed(document) == List.filled_by(5, at => "Chapter 3|{at + 41}")
  expect cited(document) == "41 42 43 44 45"
}

test "after Chapter, a number with a section is a page number" {
  feet = List.filled_by(5, at => "Chapter 3-{at + 1}")
  document = stripped(feet.map(foot => "*|{foot}"))
  expect removed(document) == feet
  expect cited(document) == "3-1 3-2 3-3 3-4 3-5"
}
