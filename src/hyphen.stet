// Joins a word that a hyphen breaks at the end of a line, as in "har-" and "bor".
import unicode

// Returns a line's part of the body text, given the lines on either side of it. That ends in a
// newline unless the line is joined to the next.
pub fn join(before: Str, line: Str, after: Str) -> Text {
  rest = if first_half(before) is none { line } else { second_half(line) else line }
  if first_half(rest) is some(half) and second_half(after) is not none { half } else { rest + "\n" }
}

// If the line ends with a letter and a hyphen, returns all that's before the hyphen.
fn first_half(line: Str) -> Str? {
  var half = unicode.split_suffix_where(line, c => c.is_space()).0
  if half.next_back() is not some('-' | '\u{2010}' | '\u{ad}') { return none }

  var unmarked = unicode.split_suffix_where(half, is_mark).0
  if unicode.is_letter(try unmarked.next_back()) { half } else { none }
}

// If the line begins with a small letter, returns it from there on.
fn second_half(line: Str) -> Str? {
  half = unicode.split_prefix_where(line, c => c.is_space()).1
  if unicode.category(try half.chars.first()) is :lowercase_letter { half } else { none }
}

// Extracted text often has an accent as a character of its own, after its letter.
fn is_mark(c: Char) -> Bool {
  unicode.category(c) is :nonspacing_mark | :spacing_mark | :enclosing_mark
}
