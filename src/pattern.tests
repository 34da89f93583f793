fn numbers_in(line: Str) -> List<Text> {
  Pattern.of(line).numbers.map(number => number.numeral.text())
}

test "numbers are found wherever they stand" {
  expect numbers_in("Page 3 of 12") == ["3", "12"]
  expect numbers_in("- xiv -") == ["xiv"]
  expect numbers_in("-7-") == ["7"]
  expect numbers_in("ACME000123") == ["000123"]
  expect numbers_in("第12页") == ["12"]
  expect numbers_in("A mild civil matter") == []
}

test "a number keeps its section" {
  expect numbers_in("ES-4") == ["ES-4"]
  expect numbers_in("ПР-4") == ["ПР-4"]
  expect numbers_in("5.2-14") == ["5", "5.2", "5.2-14"]
  expect numbers_in(each("p.12", "P.12", "PAGE-12", "AB - 12")) == ["12"]
  expect numbers_in("A - 12") == ["A-12"]
}

test "a part of a longer number isn't whole" {
  (line, whole) = each(
    ("5.2-14", "5.2-14"),
    ("1,000", ""),
    ("S1", ""),
    ("7/12", "7 12"),
    ("-7-", "7"),
    ("2026, 7.", "2026 7"),
  )

  numbers = Pattern.of(line).numbers.filter(number => number.is_whole)
  expect numbers.map(number => number.numeral.text()).join(" ") == whole
}

test "a bare number needn't be a lone one" {
  (line, is_lone) = each(("7", true), ("- A-7 -", true), ("Page 7", false), ("7 / 12", false))
  expect Pattern.of(line).is_bare_number()
  expect (Pattern.of(line).lone_number() is not none) == is_lone
}

test "spacing and the length of a rule don't matter" {
  expect Pattern.of("  Annual   Report ..... 7\r") == Pattern.of("Annual\u{a0}Report . . 7")
  expect Pattern.of("-----") == Pattern.of("---")
}

test "blank lines and rules have no words" {
  expect Pattern.of(each("", " \t\u{a0}")).is_blank()
  expect not Pattern.of("----").is_blank() and not Pattern.of("----").has_words()
  expect Pattern.of(each("7", "A", "so")).has_words()
}

test "only a line of spaces is blank" (line: Text) {
  expect Pattern.of(line).is_blank() == line.chars.all(c => c.is_space())
}
