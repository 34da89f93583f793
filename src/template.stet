// Matches a line against a template, such as `Invoice #` or `* #, 2026`.
import unicode

type Piece = plain(Char) | digits | anything

// Drops the white space at either end, and makes each run of it inside one space.
pub fn collapse_spaces(text: Str) -> List<Char> {
  claim result == single_spaced(text.chars.remaining())

  var collapsed = List<Char>(), follows_space = false
  for c in text.char_list() {
    if not c.is_space() {
      if follows_space and not collapsed.is_empty() { collapsed.push(' ') }
      collapsed.push(c)
    }

    follows_space = c.is_space()
  }

  collapsed
}

// The line's spaces have to be collapsed already. Every way to match is followed at once, since
// trying each in turn would take time that's exponential in the number of stars.
pub fn matches(template: Str, line: [Char]) -> Bool {
  claim result == describes(template, line)

  if line.is_empty() { return false }
  chars = collapse_spaces(template)

  // reached[end] says whether chars[..at] matches line[..end].
  var reached = List.filled(line.size + 1, false), at: Size = 0
  reached[0] = true
  while at < chars.size {
    decreases chars.size - at
    invariant fits(chars, 0, line, 0)
      == any end in 0..=line.size { reached[end] and fits(chars, at, line, end) }

    (piece, next) = piece_at(chars, at)
    reached = piece.ends(line, reached)
    prove fits(chars, 0, line, 0)
      == any end in 0..=line.size { reached[end] and fits(chars, next, line, end) }
    if not reached.has(true) { return false }
    at = next
  }

  reached[line.size]
}

// Returns the piece that begins here, and where the next one does.
fn piece_at(template: [Char], at: Size) -> (Piece, Size) {
  require at < template.size

  match template[at] {
    '\\' if template.get(at + 1) is some('#' | '*' | '\\') => (:plain(template[at + 1]), at + 2)
    '#' => (:digits, at + 1)
    '*' => (:anything, at + 1)
    else => (:plain(template[at]), at + 1)
  }
}

// Says where in the line the piece can end, given where it can start.
fn Piece.ends(self, line: [Char], starts: [Bool]) -> List<Bool> {
  require starts.size == line.size + 1
  claim result.size == starts.size
  claim every end in 0..=line.size {
    result[end] == any start in 0..=end { starts[start] and @covers(line, start, end) }
  }

  var ends = List.filled(starts.size, false)
  ends[0] = starts[0] and self is :anything
  for at, c in line {
    ends[at + 1] = match self {
      :plain(own) => starts[at] and c == own
      :digits => (starts[at] or ends[at]) and unicode.is_digit(c)
      :anything => starts[at + 1] or ends[at]
    }
  }

  ends
}

// The rest are the claims' terms, and they deliberately share no code with the matcher.
pub spec fn describes(template: Str, line: [Char]) -> Bool {
  opaque
  not line.is_empty() and fits(single_spaced(template.chars.remaining()), 0, line, 0)
}

pub spec fn single_spaced(text: [Char]) -> [Char] {
  last = text.last() else return []
  before = text[..text.size - 1]
  earlier = single_spaced(before)
  if last.is_space() { return earlier }
  begins_word = before.last() is some(c) and c.is_space()
  if begins_word and not earlier.is_empty() { earlier + [' ', last] } else { earlier + [last] }
}

// Whether `template[at..]` stands for all of `line[start..]`.
spec fn fits(template: [Char], at: Int, line: [Char], start: Int) -> Bool {
  decreases max(template.size - at, 0)

  if not (0 <= at < template.size and 0 <= start <= line.size) { return start == line.size }
  if template[at] == '*' {
    any end in start..=line.size { fits(template, at + 1, line, end) }
  } else if template[at] == '#' {
    any end in start + 1..=line.size {
      are_digits(line, start, end) and fits(template, at + 1, line, end)
    }
  } else {
    is_escape = template[at] == '\\' and template.get(at + 1) is some('#' | '*' | '\\')
    plain = if is_escape { at + 1 } else { at }
    line.get(start) == template[plain] and fits(template, plain + 1, line, start + 1)
  }
}

spec fn are_digits(line: [Char], start: Int, end: Int) -> Bool {
  0 <= start and end <= line.size and every at in start..end { unicode.is_digit(line[at]) }
}

spec fn Piece.covers(self, line: [Char], start: Int, end: Int) -> Bool {
  0 <= start <= end <= line.size and match self {
    :plain(own) => end == start + 1 and line[start] == own
    :digits => start < end and are_digits(line, start, end)
    :anything => true
  }
}
