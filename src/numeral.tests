fn numeral(word: Str, prefix: Str = "") -> Numeral {
  Numeral.parse(word, prefix) else panic("not a numeral")
}

test "decimal and Roman numbers are read" {
  (word, value) = each(("17", 17), ("007", 7), ("٤٢", 42), ("xiv", 14), ("MCMXCIX", 1999))
  expect numeral(word).value == value
  expect numeral(word).text() == word
}

test "words aren't numbers" {
  expect Numeral.parse(each("", "did", "civil", "iiii", "Xi", "so", "3rd", "Q1")) is none
}

test "a number that's too large to count pages is refused" {
  expect Numeral.parse("9".repeat(30)) is none
}

test "digits that were scanned as letters are mended" {
  expect numeral("l7").text() == "17"
  expect numeral("2O").text() == "20"
}

test "every Roman number reads back" {
  for value in 1..5000 { expect numeral(roman(value)).value == value }
}

test "a number advances in its own style" {
  expect numeral("ix").advanced(2)?.text() == "xi"
  expect numeral("009").advanced(1)?.text() == "010"
  expect numeral("10").advanced(-1)?.text() == "9"
  expect numeral("٩").advanced(1)?.text() == "١٠"
  expect numeral("3", "A-").advanced(1)?.text() == "A-4"
  expect numeral("2").advanced(each(-2, -3, Int.max_value())) is none
}

test "numbers of different systems or sections aren't in sequence" {
  expect numeral("4").advances_to(numeral("6"), 2)
  expect not numeral("4").advances_to(numeral("6"), 1)
  expect not numeral("iv").advances_to(numeral("5"), 1)
  expect not numeral("4", "A-").advances_to(numeral("5", "B-"), 1)
}
