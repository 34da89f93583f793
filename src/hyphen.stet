// Joins a word that a hyphen breaks at the end of a line, as in "har-" and "bor".
import unicode

// Returns a line's part of the body text, given the lines on either side of it. That ends in a
// newline unless the line is joined to the next.
pub fn join(before: Str, line: Str, after: Str) -> Text {
  claim result.bytes == joined(before, line, after)
  claim loses_only_breaks(chars_of(line) + ['\n'], chars_of(result))

  rest = if first_half(before) is none { line } else { second_half(line) else line }
  proof indent_moves_hyphen(chars_of(line), chars_of(line).size - chars_of(rest).size)
  if first_half(rest) is some(half) and second_half(after) is not none {
    prove chars_of(half) == part_of(chars_of(before), chars_of(line), chars_of(after))
    proof chars_spell(half)
    return half
  }

  ended = rest + "\n"
  prove chars_of(ended) == part_of(chars_of(before), chars_of(line), chars_of(after)) by {
    one_more_char(rest, '\n', ended)
  }

  proof chars_spell(ended)
  ended
}

// If the line ends with a letter and a hyphen, returns all that's before the hyphen.
fn first_half(line: Str) -> Str? {
  claim match hyphen_at(chars_of(line)) {
    some(at) => result is some(half) and chars_of(half) == chars_of(line)[..at]
    none => result is none
  }

  var half = line
  if pop_past(edit half, c => c.is_space()) is not some('-' | '\u{2010}' | '\u{ad}') { return none }

  var rest = half
  if unicode.is_letter(try pop_past(edit rest, is_mark)) { half } else { none }
}

// If the line begins with a small letter, returns it from there on.
fn second_half(line: Str) -> Str? {
  spec chars = chars_of(line)

  claim match small_letter_at(chars) {
    some(at) => result is some(half) and chars_of(half) == chars[at..]
    none => result is none
  }

  var rest = line
  loop {
    decreases rest.size
    invariant chars_of(rest).size <= chars.size
    invariant chars_of(rest) == chars[chars.size - chars_of(rest).size..]
    invariant every at in 0..chars.size - chars_of(rest).size { chars[at].is_space() }

    half = rest
    c = try rest.next_char()
    if c.is_space() { continue }
    return if unicode.category(c) is :lowercase_letter { half } else { none }
  }
}

// Cuts the text just before its last character that isn't skipped, and returns that character.
fn pop_past(edit text: Str, is_skipped: pure fn(Char) -> Bool) -> Char? {
  spec chars = chars_of(old text)

  claim match chars.find_last_where(c => not is_skipped(c)) {
    some(at) => result == chars[at] and chars_of(text) == chars[..at]
    none => result is none
  }

  loop {
    decreases text.size
    invariant chars_of(text).is_prefix_of(chars)
    invariant every at in chars_of(text).size..chars.size { is_skipped(chars[at]) }

    spec longer = text
    c = try text.next_back()
    prove chars_of(longer) == chars_of(text) + [c] by {
      utf8_chars_cut(longer, text.size)
      one_more_char(text, c, longer)
    }

    if not is_skipped(c) { return c }
  }
}

// Extracted text often has an accent as a character of its own, after its letter.
fn is_mark(c: Char) -> Bool {
  unicode.category(c) is :nonspacing_mark | :spacing_mark | :enclosing_mark
}

// The rest are the claims' terms. They share only `is_mark` with the code.
pub spec fn joined(before: Str, line: Str, after: Str) -> [u8] {
  opaque
  part_of(chars_of(before), chars_of(line), chars_of(after)).flat_map(c => utf8_of(Int(c)))
}

spec fn part_of(before: [Char], line: [Char], after: [Char]) -> [Char] {
  claim loses_only_breaks(line + ['\n'], result)

  start = if hyphen_at(before) is not none and small_letter_at(line) is some(at) { at } else { 0 }
  if hyphen_at(line) is some(end) and small_letter_at(after) is not none {
    line[start..end]
  } else {
    line[start..] + ['\n']
  }
}

spec fn hyphen_at(line: [Char]) -> Int? {
  at = try line.find_last_where(c => not c.is_space())
  letter = try line[..at].find_last_where(c => not is_mark(c))
  if line[at] is '-' | '\u{2010}' | '\u{ad}' and unicode.is_letter(line[letter]) {
    at
  } else {
    none
  }
}

spec fn small_letter_at(line: [Char]) -> Int? {
  at = try line.find_where(c => not c.is_space())
  if unicode.category(line[at]) is :lowercase_letter { at } else { none }
}

// Whether `part` is all of `whole`, but for white space before it, and a hyphen and white space
// after.
spec fn loses_only_breaks(whole: [Char], part: [Char]) -> Bool {
  any start in 0..=whole.size - part.size {
    end = start + part.size
    whole[start..end] == part and every at, c in whole {
      start <= at < end or c.is_space() or (at == end and c is '-' | '\u{2010}' | '\u{ad}')
    }
  }
}

spec fn chars_of(text: Str) -> [Char] { text.chars.remaining() }

proof fn chars_spell(text: Str) {
  decreases text.size
  claim chars_of(text).flat_map(c => utf8_of(Int(c))) == text.bytes

  if not text.is_empty() {
    utf8_rest(text)
    width = utf8_width(text[0])
    chars_spell(text[width..])
    prove Int(chars_of(text)[0]) == utf8_point(text, 0)
  }
}

proof fn one_more_char(text: Str, c: Char, longer: Str) {
  require utf8_chars(longer) == utf8_chars(text) + [Int(c)]
  claim chars_of(longer) == chars_of(text) + [c]
}

proof fn indent_moves_hyphen(line: [Char], start: Int) {
  require start == 0 or small_letter_at(line) == start
  claim match hyphen_at(line[start..]) {
    some(at) => hyphen_at(line) == start + at
    none => hyphen_at(line) is none
  }
}
