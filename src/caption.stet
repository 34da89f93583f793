// Finds the number of a figure, a table or a question. It's a whole word, such as S.1 or 3(a).
import unicode
import ./character { is_dash, run_end }
import ./heading { Lead }
import ./reading

// Some of a line's characters.
pub data Span { start: Size = 0, end: Size = 0 }

pub fn Span.has(self, at: Int) -> Bool { @start <= at < @end }

pub spec fn Span.is_number_in(self, line: [Char]) -> Bool {
  every at in 0..=line.size {
    (@start <= at < @end) == reading.is_in_caption_number(line, at)
  }
}

// The span is empty if the line is no caption.
pub fn number_in(line: [Char]) -> Span {
  claim result.is_number_in(line)

  start = number_start(line) else return Span {}
  for at in start + 1..line.size {
    invariant every done in start..at { not reading.ends_caption_number(line, done) }

    if ends_number(line, at) { return Span { start, end: at } }
  }

  Span { start, end: line.size }
}

fn number_start(line: [Char]) -> Size? {
  claim if result is some(start) { reading.begins_caption_number(line, start) }
  claim every at in 0..line.size {
    if reading.begins_caption_number(line, at) { result == at }
  }

  Lead { kind, word_end, end: start } = try heading.lead_of(line)
  is_longer_word = line.get(word_end) is some(next) and unicode.is_letter(next)
  if kind is not :caption or is_longer_word { return none }
  stop = run_end(line, start, c => not (c.is_space() or unicode.is_digit(c)))
  if stop < line.size and unicode.is_digit(line[stop]) { start } else { none }
}

// A spaced dash joins more digits on, as in "Table 3 - 1". A space on one side of it is enough.
fn ends_number(line: [Char], at: Size) -> Bool {
  require 0 < at < line.size
  claim result == reading.ends_caption_number(line, at)

  if not line[at].is_space() or line[at - 1].is_space() { return false }
  next = run_end(line, at, c => c.is_space())
  if is_dash(line[at - 1]) and begins_digits(line, next) { return false }
  if next == line.size or not is_dash(line[next]) { return true }
  not begins_digits(line, run_end(line, next + 1, c => c.is_space()))
}

fn begins_digits(line: [Char], start: Size) -> Bool {
  require start <= line.size
  claim result == reading.begins_digits(line, start)

  digit = run_end(line, start, c => c is 'l' | 'I' | 'O')
  digit < line.size and unicode.is_digit(line[digit])
}
