// Says what kind of character one is, and which digit a scanner may take it for.
import unicode

pub fn is_in_word(c: Char) -> Bool { unicode.is_letter(c) or unicode.is_digit(c) }

// These are the hyphens, the short dashes and the minus sign. An em dash parts things.
pub fn is_dash(c: Char) -> Bool {
  c is '-' | '\u{2010}'..='\u{2013}' | '\u{2212}' | '\u{fe63}' | '\u{ff0d}'
}

// These can join digits into one number. Arabic has a point and a comma of its own.
pub fn is_joiner(c: Char) -> Bool { is_dash(c) or c is '.' | ',' | '\u{66b}' | '\u{66c}' }

// Returns the digit that scanners confuse with a character.
pub table digit_like(c: Char) -> Int? {
  'O' or 'o'               => 0
  'l' or 'I' or 'i' or '|' => 1
  'S' or 's'               => 5
  'B'                      => 8
  else                     => none
}

// Returns the digit that a character is, or looks like.
pub fn seen_as(c: Char) -> Int? {
  if c is '0'..='9' { Int(c) - Int('0') } else { digit_like(c) }
}

// Returns where the run of characters that pass a test ends.
pub inline fn run_end(line: [Char], start: Size, passes: pure fn(Char) -> Bool) -> Size {
  start + (line[start..].find_where(c => not passes(c)) else line.size - start)
}
