fn parse(word: Str, prefix: Str = "") -> Numeral? {
  Numeral.parse(word.char_list(), prefix.char_list())
}

fn numeral(word: Str, prefix: Str = "") -> Numeral {
  parse(word, prefix) else panic("not a numeral")
}

test "decimal and Roman numbers are read" {
  (word, value) = each(("17", 17), ("007", 7), ("٤٢", 42), ("xiv", 14), ("MCMXCIX", 1999))
  expect numeral(word).value == value
  expect numeral(word).text() == word
}

test "words aren't numbers" {
  expect parse(each("", "did", "civil", "iiii", "Xi", "so", "3rd", "Q1")) is none
}

test "a number that's too large to count pages is refused" { expect parse("9".repeat(30)) is none }

test "digits that were scanned as letters are mended" {
  expect numeral("l7").text() == "17"
  expect numeral("2O").text() == "20"
}

test "every Roman number reads back" {
  for value in 1..5000 { expect numeral(roman(value)).value == value }
}

test "a number advances in its own style" {
  expect numeral("ix").advanced(2)?.text() == "xi"
  expect numeral("009").advanced(1)?.text() == "010"
  expect numeral("10").advanced(-1)?.text() == "9"
  expect numeral("٩").advanced(1)?.text() == "١٠"
  expect numeral("3", "A-").advanced(1)?.text() == "A-4"
  expect numeral("2").advanced(each(-2, -3, Int.max_value())) is none
}

test "numbers of different systems or sections aren't in sequence" {
  expect numeral("4").advances_to(numeral("6"), 2)
  expect not numeral("4").advances_to(numeral("6"), 1)
  expect not numeral("iv").advances_to(numeral("5"), 1)
  expect not numeral("4", "A-").advances_to(numeral("5", "B-"), 1)
}

// Spells a number one decimal place at a time, unlike `roman`.
fn by_places(value: Int) -> Text {
  shapes = ["", "i", "ii", "iii", "iv", "v", "vi", "vii", "viii", "ix"]
  "m".repeat(value / 1000)
    + shapes[value / 100 % 10].replace("i", "c").replace("v", "d").replace("x", "m")
    + shapes[value / 10 % 10].replace("x", "c").replace("v", "l").replace("i", "x")
    + shapes[value % 10]
}

test "a word of Roman letters is a number only in the standard spelling" {
  standard = Map.of(List.filled_by(5000, at => at + 1), value => (by_places(value), value))
  var words: List<Text> = [""]
  for _ in 0..5 {
    words = words.flat_map(word => "ivxlcdm".char_list().map(c => "{word}{c}"))
    for word in words {
      expect (parse(word)?.value else 0) == (standard.get(word) else 0)
    }
  }

  for word, value in standard { expect roman(value) == word }
}

test "the digits of every script are read, and written back" {
  for code in 0..0x110000 {
    zero = Char.of(u32(code)) else continue
    if unicode.digit_value(zero) != 0 { continue }
    word = Text.from_chars(List.filled_by(10, digit => Char(u32(code + digit))))
    expect numeral(word).value == 123456789 and numeral(word).text() == word
  }
}
