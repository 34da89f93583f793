import runninghead { Document }
import ./helpers { stripped }

fn report() -> Document {
  stripped(["Ports|The café stands|on the|7", "Ports|8", "Ports|northern quay.|9"])
}

test "the body runs on from page to page" {
  document = report()
  expect document.text == "The café stands\non the\nnorthern quay.\n"
  expect document.stretches.map(each => "{each.label}:{document.text[each.start..each.end]}")
    == ["7:The café stands\non the\n", "8:", "9:northern quay.\n"]
}

test "an offset leads to its page, past any that have no body" {
  document = report()
  offset = document.text.find_bytes("northern") else panic("it's in the body")
  expect document.stretch_at(each(0, offset - 1))?.label == :printed("7")
  expect document.stretch_at(each(offset, document.text.size - 1))?.label == :printed("9")
  expect document.stretch_at(each(-1, Int(document.text.size))) is none
}
