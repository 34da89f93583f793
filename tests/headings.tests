// A heading or a caption, such as "Question 1", is neither lost nor cited as a page.
import ./helpers { cited, is_untouched, removed, stripped, without_prose }

test "an exam paper keeps its questions" {
  document = stripped(List.filled_by(6, at => "Question {at + 1}|*|{at + 2}"))
  expect removed(document) == ["2", "3", "4", "5", "6", "7"]
  expect cited(document) == "2 3 4 5 6 7"
}

test "a report keeps its captions" {
  document = stripped(List.filled_by(6, at => "*|Figure 3-{at + 1}|{at + 40}"))
  expect removed(document) == ["40", "41", "42", "43", "44", "45"]
  expect cited(document) == "40 41 42 43 44 45"
}

test "one-page chapters keep their headings, and aren't cited by them" {
  document = stripped([2, 3, 4].map(chapter => "Chapter {chapter}|*|{chapter}-1"))
  expect document.pages.all(page => page.kept[0].index == 0)
  expect cited(document) == "? ? ?"
}

test "headings that keep step with the pages aren't page numbers" {
  document = stripped(["Chapter 1|*", "*", "*", "Chapter 4|*", "Chapter 5|*"])
  expect is_untouched(document)
  expect cited(document) == "? ? ? ? ?"
}

test "chapter 5 keeps its heading on page 5" {
  headers = List<Text>.filled_by(11, at => match at + 2 {
    3 => "Tides   3"
    5 => ""
    7 | 9 | 11 => "Pilots   {at + 2}"
    else => "{at + 2}   The Port in 2026"
  })

  document =
    stripped(headers.map(header => if header == "" { "Chapter 5|*" } else { "{header}|*" }))
  expect removed(document) == headers
  expect cited(document) == "2 3 4 [5] 6 7 8 9 10 11 12"
}

test "a header that names its chapter is removed if it holds the page number" {
  chapters = [3, 3, 3, 3, 4, 5, 5, 5, 5]
  headers = List.filled_by(9, at => "Chapter {chapters[at]}   {at + 41}")
  document = stripped(headers.map(header => "{header}|*"))
  expect removed(document) == headers
  expect cited(document) == "41 42 43 44 45 46 47 48 49"
}

test "a title that only ends in such a word is no heading" {
  headers = List.filled_by(5, at => "The Periodic Table   {at + 41}")
  document = stripped(headers.map(header => "{header}|*"))
  expect removed(document) == headers
  expect cited(document) == "41 42 43 44 45"
}

test "a heading that repeats with the same number is a header" {
  document = stripped(List.filled_by(5, at => "Chapter 3|*|{at + 41}"))
  expect removed(document) == List.filled_by(5, at => "Chapter 3|{at + 41}")
  expect cited(document) == "41 42 43 44 45"
}

test "after Chapter, a number with a section is a page number" {
  feet = List.filled_by(5, at => "Chapter 3-{at + 1}")
  document = stripped(feet.map(foot => "*|{foot}"))
  expect removed(document) == feet
  expect cited(document) == "3-1 3-2 3-3 3-4 3-5"
}

// In each of these, # is the count that changes from page to page.
const counts: List<Text> = ["#", "0#", "#a", "#: Tides of the North", "# of 6", "#."]
const counts_in_sections: List<Text> = ["3-#", "#-1", "3.#", "#.1", "A-#", "A#", "S#", "IV.#"]

fn check_kept(headings: [Text]) {
  (first, layout) = (each(1, 2, 40), each("@|*", "*|@", "@|*|#", "*|@|- # -", "Ports #|@|*"))
  numbers = List.filled_by(headings.size, at => "{first + at}")
  sketches =
    List.filled_by(headings.size, at => layout.replace("#", numbers[at]).replace("@", headings[at]))
  document = stripped(sketches)
  for at, page in document.pages {
    expect page.kept.any(line => line.text == headings[at])
    expect page.removed.size == layout.count("#")
    expect "{document.stretches[at].label}" == if layout.has('#') { numbers[at] } else { "?" }
  }
}

test "no heading is lost or cited, however it's numbered and wherever it stands" {
  word = each("Chapter", "Question", "Figure", "Table")
  count = each(if word == "Chapter" { counts } else { counts + counts_in_sections })
  check_kept(List.filled_by(6, at => "{word} {count.replace("#", "{at + 1}")}"))
}

test "nor if it's in another case, has marks around its word, or has a Roman number" {
  form = each("CHAPTER #", "question #", "  FiGuRe\u{a0}#", "Table #", "[Table #]", "Question: #")
  numbers = each("1 2 3 4 5", "i ii iii iv v", "I II III IV V", "9 l0 11 12 13")
  check_kept(numbers.words().map(number => form.replace("#", number)))
}

test "nor if its section is all that changes, or its word is misread on one page" {
  headings = each(
    "Table A1,Table C1,Table D1,Table E1",
    "Question 1,Questlon 2,Question 3,Question 4",
    "Figure1,Figure2,Figure3,Figure4",
  )
  check_kept(headings.split(',').map(heading => copy heading))
}

test "nor does a heading pass for a header whose page number is misread" {
  heading = "Table {each(1, 13, 40)} of the Tides"
  later = [14, 15, 16].map(page => "Tables {page} of the Tides|*")
  expect removed(stripped(["{heading}|*"] + later))[0] == ""
}

test "a caption stays if a number in its title advances, or is the page's by chance" {
  form = each("Figure #: Tonnage in 202#", "Question # of 6")
  document = stripped(List.filled_by(6, at => "{form.replace("#", "{at + 1}")}|*|{at + 2}"))
  expect removed(document) == ["2", "3", "4", "5", "6", "7"]
}

// In the form, @ is the heading's number and # is the page's.
test "a heading that also holds the page number is removed, however often it changes" {
  form = each("Chapter @   #", "Question @ (page # of 90)", "Table 2-@, Tides, Page #")
  (numbers, foot) = (each("1 2 3 4 5 6", "3 3 4 4 5 5"), each("", "|#"))
  sketches = List.filled_by(6, at => {
    "{form}|*{foot}".replace("@", numbers.words().list()[at]).replace("#", "{at + 41}")
  })

  document = stripped(sketches)
  expect removed(document) == without_prose(sketches)
  expect cited(document) == "41 42 43 44 45 46"
}

test "a header that names its chapter is removed in spite of a scanning error" {
  misread = each("Chaptcr 10", "Chapter l0", "Chapter 1O", "Chapter10", "Chap ter 10")
  headers: List<Text> = ["Chapter 10", "Chapter 10", misread, "Chapter 10"]
  expect removed(stripped(headers.map(header => "{header}|*"))) == headers
}

test "other words don't make a heading" {
  word = each("Tables", "Tablet", "Table of Tides", "Chapters", "Figured", "Invoice")
  document = stripped([41, 42, 43].map(page => "{word} {page}|*"))
  expect cited(document) == "41 42 43"
}
