fn accepts(template: Str, line: Str) -> Bool { matches(template, collapse_spaces(line)) }

test "a template matches a whole line, and forgives nothing but white space" {
  expect accepts("Fig. #", each("  Fig.   12 ", "Fig. ١٢", "Fig.\u{a0}\t1٢\r"))
  expect not accepts("Fig. #", each("Fig.12", "fig. 12", "Fig. l2", "Fig. xii", "Fig. 12a"))
}

test accepts {
  `Fig. #*`, "Fig. 12"     => true
  `Fig. #*`, "Fig. 12a"    => true
  `Fig. #*`, "See Fig. 12" => false
  ` Fig.   # `, "Fig. 12"  => true
  `#0`, "100"              => true
  `#0`, "0"                => false
  `#`, "1 2"               => false
  `#`, "²"                 => false
  `Order \##`, "Order #17" => true
  `Order \##`, "Order 17"  => false
  `\* *`, "* See over"     => true
  `\* *`, "a See over"     => false
  `C:\data`, `C:\data`     => true
  `C:\\*`, `C:\data`       => true
  `C:\`, `C:\`             => true
  `[a-z]?.`, "[a-z]?."     => true
  `Total *`, "Total "      => false
  `a * b`, "a   b"         => false
}

test "a blank line matches nothing" {
  expect not accepts(each("", " ", "*", "**"), each("", "  ", "\u{3000}\t"))
}

test "twenty stars are quick against 10,000 characters" {
  (piece, c) = each(("*a", "a"), ("*#", "1"))
  expect not accepts(piece.repeat(20) + "b", c.repeat(10_000))
  expect accepts(piece.repeat(20) + "b", c.repeat(9_999) + "b")
}

// Returns every text of at most `size` characters from an alphabet.
fn texts_of(alphabet: Str, size: Size) -> List<Text> {
  var texts: List<Text> = [""]
  for _ in 0..size {
    texts = texts.flat_map(text => alphabet.char_list().map(c => "{text}{c}"))
    texts.push("")
  }

  texts
}

test "collapsing spaces leaves the words, with one space between them" {
  for text in texts_of("aé \t\u{a0}", 5) {
    expect Text.from_chars(collapse_spaces(text)) == unicode.words(text).list().join(" ")
  }
}
