// Prints each way of numbering pages in each way of setting the number.
import runninghead { Label }
import ./helpers { cited, removed, roman, stripped }

const sections: List<Text> = ["", "3-", "A-", "C-", "A", "ES-", "5.2-", "10.12.3-"]
const settings: List<Text> = ["#", "- # -", "-#-", "[#]", "— # —", "#.", "Page #", "PAGE #"]

test "an opening page's number is found at its foot, however it's set" {
  (section, setting, first) = (each(sections), each(settings), each(1, 3))
  labels = List.filled_by(4, at => "{section}{first + at}")
  foot = setting.replace("#", labels[0])
  headers = labels[1..].map(label => "Ports {label}")
  document =
    stripped(["{each("Chapter", "Part")} {first}|*|{foot}"] + headers.map(header => "{header}|*"))
  expect removed(document) == [foot] + headers
  expect document.stretches.map(each => each.label) == labels.map(label => Label.printed(label))
}

test "a number that's alone on its line beats a heading's, however it's set" {
  (word, section, setting) = (each("Question", "Exercise"), each(sections), each(settings))
  labels = [1, 2, 3].map(page => "{section}{page}")
  document =
    stripped(List.filled_by(3, at => "{word} {at + 5}|*|{setting.replace("#", labels[at])}"))
  expect document.stretches.map(each => each.label) == labels.map(label => Label.printed(label))
}

const dashes: List<Text> = [
  "-",
  "\u{2010}",
  "\u{2011}",
  "\u{2012}",
  "\u{2013}",
  "\u{2212}",
  "\u{fe63}",
  "\u{ff0d}",
]

fn check_read_back(labels: [Text], setting: Str) {
  feet = labels.map(label => setting.replace("#", label))
  document = stripped(feet.map(foot => "*|{foot}"))
  expect document.stretches.map(each => each.label) == labels.map(label => Label.printed(label))
  expect removed(document) == feet
}

test "a label is reported as it's printed, with any section and any dash" {
  others: List<Text> = ["3", "12", "5.2", "A", "P", "S", "APP", "2A", "4B", "A1", "A.2"]
  name = each(others + roman + roman.map(numeral => numeral.upper_ascii()))
  dash = each(dashes)
  check_read_back([8, 9, 10].map(page => "{name}{dash}{page}"), each("#", "Ports #"))
}

test "a line of one capital, a spaced dash and a number is read without its spaces" {
  (capital, dash) = (each("A", "C", "I", "P", "S", "Б"), each(dashes))
  form = each("@ ~ #", "  @   ~\u{a0}# ", "@~ #", "@ ~#")
  feet =
    [1, 2, 3, 4].map(page => form.replace("@", capital).replace("~", dash).replace("#", "{page}"))
  document = stripped(feet.map(foot => "*|{foot}"))
  expect removed(document) == feet
  expect cited(document) == [1, 2, 3, 4].map(page => "{capital}{dash}{page}").join(" ")
}

test "such a line is in sequence with those that have no spaces" {
  expect cited(stripped(["*|A-1", "*|A - 2", "*|A-3"])) == "A-1 A-2 A-3"
}

test "any other spaced dash, and any em dash, parts a number from what is beside it" {
  check_read_back(["3", "4", "5", "6"], "# - 12")
  check_read_back(
    ["7", "8", "9", "10"],
    each(
      "Report 2026 - #",
      "A — #",
      "A—#",
      "AB - #",
      "a - #",
      "Annex A - #",
      "A - # Ports",
      "- A - # -",
    ),
  )
}

test "a section may end in a point, unless its letter is short for page" {
  letters = "ABCDEFGHIJKLMNOQRTUVWXYZ".char_list().map(c => "{c}")
  name = each(letters + roman.map(numeral => numeral.upper_ascii()))
  check_read_back([8, 9, 10].map(page => "{name}.{page}"), each("#", "Ports #"))
}

test "a word or a year before the number isn't its section" {
  check_read_back(["8", "9", "10"], each("P.#", "p.#", "S.#", "NO.#", "Ports-#", "Report 2026—#"))
}

test "no dash, point or comma lets a part of a number be a label" {
  mark = each(dashes + [".", ",", "\u{66b}", "\u{66c}"])
  document = stripped([8, 9, 10].map(page => "*|{page}{mark}5"))
  expect document.stretches.all(each => each.label is :unknown)
}

test "any capital, or a journal's small letter, may stand before every page's number" {
  (letter, first) = (each("ABCDEFGHIJKLMNOPQRSTUVWXYZeis".char_list()), each(1, 8, 98))
  check_read_back(List.filled_by(4, at => "{letter}{first + at}"), each("#", "Ports #"))
}

test "a first digit that's misread on page after page doesn't become a section" {
  (letter, tens) = each(("I", 1), ("i", 1), ("l", 1), ("S", 5), ("s", 5), ("B", 8))
  clean = each(0..6)
  document =
    stripped(List.filled_by(6, at => if at == clean { "*|{tens}{at}" } else { "*|{letter}{at}" }))
  for at, stretch in document.stretches {
    expect "{stretch.label}" == if letter is "S" | "B" { "?" } else { "{tens}{at}" }
  }
}

test "a label is inferred in the digits of its neighbors' script" {
  document = stripped(["**|٧", "**|٨", "**", "**|١٠", "**|١١"])
  expect removed(document) == ["٧", "٨", "", "١٠", "١١"]
  expect cited(document) == "٧ ٨ [٩] ١٠ ١١"
}
