test first_half {
  "  The har-  "        => "  The har"
  "har\u{2010}\u{a0}\r" => "har"
  "га\u{ad}"            => "га"
  "X-"                  => "X"
  "港-"                 => "港"
  "re\u{301}-"          => "re\u{301}"
  "Vie\u{323}\u{302}-"  => "Vie\u{323}\u{302}"
  "क\u{93e}-"           => "क\u{93e}"
  "a\u{20dd}-"          => "a\u{20dd}"
  "1\u{301}-"           => none
  "\u{301}-"            => none
  "har\u{ad}-"          => none
  "har-."               => none
  " "                   => none
}

test "no other dash is a hyphen" {
  dash = each('\u{2011}', '\u{2012}', '–', '—', '\u{2212}', '\u{58a}', '\u{fe63}', '\u{ff0d}')
  expect first_half("har{dash}") is none
}

test second_half {
  "\t\u{3000}bor " => "bor "
  "λος"            => "λος"
  "ße"             => "ße"
  "𐐨"              => "𐐨"
  "Вань"           => none
  "(bor)"          => none
  "港"             => none
  "ⅷ"              => none
  "ⓐ"              => none
  " "              => none
}

test join {
  "un-", " usu- ", "ally" => "usu"
  "un-", " usu- ", "Ally" => "usu- \n"
  "un", " usu- ", "ally"  => " usu"
  "un-", " Usu- ", "ally" => " Usu"
  "un-", " ", "ally"      => " \n"
}
