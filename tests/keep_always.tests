import runninghead { Document, Options }
import ./helpers { cited, invoices, is_untouched, removed, stripped }

fn keeping(template: Str, sketches: [Text]) -> Document {
  stripped(sketches, Options { keep_always: [template] })
}

fn diary() -> List<Text> {
  List.filled_by(5, at => "March {3 + at}, 2026|**|Harbor Log   {50 + at}")
}

fn footnoted() -> List<Text> {
  List.filled_by(5, at => "**|{7 + at} Ibid., p. 12.|{40 + at}")
}

fn numbered() -> List<Text> { List.filled_by(5, at => "**|Page {7 + at}") }

test "invoice numbers stay and give no label, even if one is misread" {
  var sketches = invoices()
  sketches[2] = sketches[2].replace("Invoice", each("Invoice", "Inv0ice"))
  document = keeping("Invoice #", sketches)
  expect removed(document) == List.filled(5, "Acme Corporation|Page 1 of 1")
  expect cited(document) == "? ? ? ? ?"
}

test "a diary keeps its dates, and is cited by its page numbers" {
  expect cited(stripped(diary())) == "3 4 5 6 7"
  document = keeping("* #, 2026", diary())
  expect removed(document) == List.filled_by(5, at => "Harbor Log   {50 + at}")
  expect cited(document) == "50 51 52 53 54"
}

test "footnotes stay above their page numbers" {
  document = keeping("# Ibid.*", footnoted())
  expect removed(document) == ["40", "41", "42", "43", "44"]
  expect cited(document) == "40 41 42 43 44"
}

test "a page whose number is kept has its label inferred" {
  document = keeping("Page 9", numbered())
  expect removed(document) == ["Page 7", "Page 8", "", "Page 10", "Page 11"]
  expect cited(document) == "7 8 [9] 10 11"
}

test "a kept line helps no line to recur, and no number to advance" {
  document = keeping("Page 9", numbered()[..3])
  expect is_untouched(document) and cited(document) == "? ? ?"
}

test "a kept line isn't mended, and doesn't stop a label from being inferred" {
  line = each("Page lO", "Page 11")
  document = keeping(line, ["**|Page 8", "**|Page 9", "**|{line}", "**|page 11", "**|Page 12"])
  expect removed(document)[2] == "" and cited(document) == "8 9 [10] 11 12"
}

test "a kept line fills its place in the zone" {
  sketches = List<Text>.filled(5, "Paid|Acme Corporation|**")
  (top_lines, gone) = each((1, ""), (2, "Acme Corporation"))
  document = stripped(sketches, Options { top_lines, keep_always: ["Paid"] })
  expect removed(document) == List<Text>.filled(5, gone)
}

test "a kept line doesn't pass for a blank one" {
  document = keeping("Paid", ["Paid|**||7", "Paid|**|8", "Paid|**|9"])
  expect removed(document) == ["7", "8", "9"]
}

test "a lone star keeps everything" {
  document = keeping("*", each(invoices(), diary(), footnoted(), numbered()))
  expect is_untouched(document) and document.stretches.all(each => each.label is :unknown)
}

test "a kept rule counts as prose, so the header under it is out of place" {
  sketches: List<Text> = ["Ports|**", "Ports|**", "Ports|**", "-----|Ports|**", "Ports|**"]
  expect removed(stripped(sketches)) == List.filled(5, "Ports")
  expect removed(keeping("-*", sketches)) == ["Ports", "Ports", "Ports", "", "Ports"]
}
