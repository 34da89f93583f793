// Matches a line against a template, such as `Invoice #` or `* #, 2026`.
import unicode

type Piece = plain(Char) | digits | anything

// Drops the white space at either end, and makes each run of it inside one space.
pub fn collapse_spaces(text: Str) -> List<Char> {
  var collapsed = List<Char>(), follows_space = false
  for c in text.char_list() {
    if not c.is_space() {
      if follows_space and not collapsed.is_empty() { collapsed.push(' ') }
      collapsed.push(c)
    }

    follows_space = c.is_space()
  }

  collapsed
}

// The line's spaces have to be collapsed already. Every way to match is followed at once, since
// trying each in turn would take time that's exponential in the number of stars.
pub fn matches(template: Str, line: [Char]) -> Bool {
  if line.is_empty() { return false }
  chars = collapse_spaces(template)

  // reached[end] says whether chars[..at] matches line[..end].
  var reached = List.filled(line.size + 1, false), at: Size = 0
  reached[0] = true
  while at < chars.size {
    (piece, next) = piece_at(chars, at)
    reached = piece.ends(line, reached)
    if not reached.has(true) { return false }
    at = next
  }

  reached[line.size]
}

// Returns the piece that begins here, and where the next one does.
fn piece_at(template: [Char], at: Size) -> (Piece, Size) {
  require at < template.size

  match template[at] {
    '\\' if template.get(at + 1) is some('#' | '*' | '\\') => (:plain(template[at + 1]), at + 2)
    '#' => (:digits, at + 1)
    '*' => (:anything, at + 1)
    else => (:plain(template[at]), at + 1)
  }
}

// Says where in the line the piece can end, given where it can start.
fn Piece.ends(self, line: [Char], starts: [Bool]) -> List<Bool> {
  require starts.size == line.size + 1

  var ends = List.filled(starts.size, false)
  ends[0] = starts[0] and self is :anything
  for at, c in line {
    ends[at + 1] = match self {
      :plain(own) => starts[at] and c == own
      :digits => (starts[at] or ends[at]) and unicode.is_digit(c)
      :anything => starts[at + 1] or ends[at]
    }
  }

  ends
}
