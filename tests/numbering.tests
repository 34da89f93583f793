// Prints each way of numbering pages in each way of setting the number.
import runninghead { Label }
import ./helpers { removed, stripped }

const sections: List<Text> = ["", "3-", "A-", "C-", "A", "ES-", "5.2-", "10.12.3-"]
const settings: List<Text> = ["#", "- # -", "-#-", "[#]", "— # —", "#.", "Page #", "PAGE #"]

test "an opening page's number is found at its foot, however it's set" {
  (section, setting, first) = (each(sections), each(settings), each(1, 3))
  labels = List.filled_by(4, at => "{section}{first + at}")
  foot = setting.replace("#", labels[0])
  headers = labels[1..].map(label => "Ports {label}")
  document = stripped(["Chapter {first}|*|{foot}"] + headers.map(header => "{header}|*"))
  expect removed(document) == [foot] + headers
  expect document.stretches.map(each => each.label) == labels.map(label => Label.printed(label))
}

test "a number that's alone on its line beats a heading's, however it's set" {
  (section, setting) = (each(sections), each(settings))
  labels = [1, 2, 3].map(page => "{section}{page}")
  document =
    stripped(List.filled_by(3, at => "Question {at + 5}|*|{setting.replace("#", labels[at])}"))
  expect document.stretches.map(each => each.label) == labels.map(label => Label.printed(label))
}
