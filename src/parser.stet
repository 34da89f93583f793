// Reads a line's text as a pattern. The claims hold it to the definition in reading.stet.
part of pattern

// How to read the first letter of a word such as "S7" or "I7".
pub type Initial = digit | section

// This is room for a section such as "10.12.3-". A longer chain is a serial number or the like.
const max_prefix_size = 16

pub fn Pattern.of(line: Str, initial: Initial = :digit, mend: Mend? = none) -> Pattern {
  claim result.is_of(line)

  chars = close_up(line.char_list())
  found = mend else return read_line(chars, initial)

  // The number's own spelling says whether it begins with a section, as "S10" does.
  read_line(
    found.apply(chars),
    if as_lettered(found.spelling) is none { initial } else { :section },
  )
}

pub spec fn Pattern.is_of(self, line: Str) -> Bool {
  any chars: List<Char> {
    reading.is_tidied_from(chars, line) and @has_read(chars, chars.size)
  }
}

spec fn Pattern.has_read(self, line: [Char], end: Int) -> Bool {
  reading.accounts_for(@symbols, line, end) and every number in @numbers {
    if number.is_whole { reading.shows_whole(line, number.numeral) }
  }
}

// Returns "A-3" for a line that is just "A - 3". Any other spaced dash parts a title from a number.
pub fn close_up(take line: List<Char>) -> List<Char> {
  claim reading.is_closed_up_from(result, old line)

  capital = run_end(line, 0, c => c.is_space())
  if capital == line.size or not unicode.is_upper(line[capital]) { return line }
  dash = run_end(line, capital + 1, c => c.is_space())
  if dash == line.size or not is_dash(line[dash]) { return line }
  start = run_end(line, dash + 1, c => c.is_space())
  end = run_end(line, start, c => not c.is_space())
  word = line[start..end]
  may_be_number = Numeral.parse(word) is not none or word.all(c => seen_as(c) is not none)
  if not may_be_number or line[end..].any(c => not c.is_space()) { return line }
  var closed: List<Char> = [line[capital], line[dash]]
  closed.extend(line[start..])
  closed
}

// A line, what's known of it as a whole, and the pattern of as much as has been read.
type Parser {
  line: [Char],
  initial: Initial,
  lead: Lead?,
  caption_number: Span,
  pattern: Pattern = Pattern {},
}
  claim heading.is_lead_of(@lead, @line) and @caption_number.is_number_in(@line)

spec fn Parser.has_read(self, end: Int) -> Bool { @pattern.has_read(@line, end) }

fn read_line(line: [Char], initial: Initial) -> Pattern {
  claim result.has_read(line, line.size)

  var parser = Parser {
    line,
    initial,
    lead: heading.lead_of(line),
    caption_number: caption.number_in(line),
  }

  // `section` is where the prefix of the word at `start` begins.
  var section: Size = 0, start: Size = 0
  while start < line.size {
    decreases line.size - start
    invariant start == line.size
      or not (has_word_char_at(line, start - 1) or has_word_char_at(line, section - 1))

    // Each helper carries this on from where the last one stopped.
    invariant section <= start <= line.size and parser.has_read(start)

    end = run_end(line, start, c => is_in_word(c))
    next = run_end(line, end, c => not is_in_word(c))
    parser.add_word(section, start, end)
    parser.add_punctuation(end, next)
    if not names_section(line[start..end], line[end..next]) or next - section > max_prefix_size {
      section = next
    }

    start = next
  }

  take parser.pattern
}

fn Parser.add_word(edit self, section: Size, start: Size, end: Size) {
  proved require section <= start <= end <= @line.size and @has_read(start)
  proved require reading.stands_apart(@line, start, end) and not has_digit_at(@line, section - 1)
  proved require every at in start..end { has_word_char_at(@line, at) }
  claim @has_read(end)

  if read_number(@line, section, start, end) is some(number)
      and (@initial is :digit or number.lettered is none) {
    @pattern.add_number(number, @is_heading_number(section, start, end))
  } else if @line[start..end] is [c] and unicode.is_upper(c) {
    @add_char(start, is_exact: true)
    @pattern.has_letters = true
  } else {
    @add_letters_and_digits(start, end)
  }
}

// A number may be joined to letters, as in "ACME000123" or "第12页".
fn Parser.add_letters_and_digits(edit self, word_start: Size, word_end: Size) {
  proved require word_start <= word_end <= @line.size and @has_read(word_start)
  proved require reading.stands_apart(@line, word_start, word_end)
  proved require every each in word_start..word_end { has_word_char_at(@line, each) }
  proved require not (word_end == word_start + 1 and unicode.is_upper(@line[word_start]))
  claim @has_read(word_end)

  var at = word_start
  while at < word_end {
    decreases word_end - at
    invariant word_start <= at <= word_end and @has_read(at)
    invariant not (has_digit_at(@line, at - 1) and has_digit_at(@line, at))

    if unicode.is_digit(@line[at]) {
      end = run_end(@line[..word_end], at, c => unicode.is_digit(c))
      section = if at == word_start + 1 and is_section_letter(@line[word_start]) {
        word_start
      } else {
        at
      }

      match read_number(@line, section, at, end) {
        some(number) => @pattern.add_number(number, @is_heading_number(section, at, end))
        none => @add_digits(at, end)
      }

      at = end
    } else {
      @add_char(at, is_exact: false)
      @pattern.has_letters = true
      at += 1
    }
  }
}

// These are too many to be read as a number.
fn Parser.add_digits(edit self, start: Size, end: Size) {
  proved require start <= end <= @line.size and @has_read(start)
  proved require every at in start..end { has_digit_at(@line, at) }
  claim @has_read(end)

  for at in start..end { @add_char(at, is_exact: true) }
}

fn Parser.add_punctuation(edit self, start: Size, end: Size) {
  proved require start <= end <= @line.size and @has_read(start)
  proved require every at in start..end { not has_word_char_at(@line, at) }
  claim @has_read(end)

  for at in start..end {
    invariant @has_read(at)

    c = @line[at]
    is_repeat = @pattern.symbols.last() is some(:text(last) | :caption(last)) and last == c
    if not (c.is_space() or is_repeat) { @add_char(at, is_exact: false) }
  }
}

inline fn Parser.add_char(edit self, at: Size, is_exact: Bool) {
  require at < @line.size

  c = @line[at]
  @pattern.symbols.push(
    if @caption_number.has(at) { :caption(c) } else if is_exact { :exact(c) } else { :text(c) }
  )
}

// "Chapter 3-7" is how some manuals number their pages, so there the section makes it no heading.
fn Parser.is_heading_number(self, section: Size, start: Size, end: Size) -> Bool {
  proved require section <= start <= end <= @line.size
  claim result == reading.is_heading_number_at(@line, section, start, end)

  if @caption_number.has(start) { return true }
  lead = @lead else return false
  has_section = section < start or (@line[end..] is [mark, digit, ..] and is_joined(digit, mark))
  lead.is_just_before(section) and not (lead.kind is :chapter and has_section)
}

fn Pattern.add_number(edit self, number: Number, is_heading: Bool) {
  if is_heading {
    @symbols.push(:heading(Frozen.of(number.numeral)))
  } else {
    @symbols.push(:number(Frozen.of(number.numeral)))
    @numbers.push(number)
  }
}

// Whether a word and what follows it could begin a label such as 3-12, A.12, VIII-4 or 2A-4.
fn names_section(word: [Char], gap: [Char]) -> Bool {
  [mark] = gap else return false
  if not (is_dash(mark) or mark == '.') { return false }
  if word.is_empty() or word.size > max_prefix_size { return false }
  if mend_section(word).all(c => unicode.is_digit(c)) { return true }
  is_roman = word.all(c => unicode.is_letter(c)) and Numeral.parse(word) is not none
  is_capitals = word.all(c => unicode.is_upper(c) or unicode.is_digit(c))
  if is_dash(mark) { return is_roman or (is_capitals and word.size <= 3) }

  // A point also ends an abbreviation, such as the P or the German S that stands for "page".
  is_capitals and (is_roman or (word is [letter] and letter is not 'P' | 'S'))
}

// Whether a lone letter that touches a number is its section, as in a newspaper's "A12" or a
// journal's "e12".
fn is_section_letter(c: Char) -> Bool { unicode.is_upper(c) or c is 'e' | 'i' | 's' }

// Reads `line[start..end]`, whose prefix begins at `section`.
fn read_number(line: [Char], section: Size, start: Size, end: Size) -> Number? {
  proved require reading.can_hold_number(line, section, start, end)
  claim if result is some(number) {
    reading.is_number_at(number.numeral, line, section, start, end)
  }

  claim if result is some(number) {
    number.is_whole == reading.is_whole_at(number.numeral, line, section, start, end)
  }

  numeral = try Numeral.parse(line[start..end], line[section..start])
  is_part = (line[..section] is [.., digit, mark] and is_joined(digit, mark))
    or (line[end..] is [mark, digit, ..] and is_joined(digit, mark))
    or (line[end..] is [mark, ..]
      and is_joiner(mark)
      and begins_with_misread_digits(line[end + 1..]))

  // "S1" may be a misread 51, but it's as likely to be the first page of a supplement.
  is_whole = not is_part and line[start] is not 'S' | 'B'
  Number {
    numeral,
    is_whole,
    role: Role.of(line[..section], line[section..end], line[end..]),
    lettered: as_lettered(line[start..end]),
  }
}

fn as_lettered(word: [Char]) -> Numeral? {
  if not is_section_letter(try word.first()) { return none }
  if word[1..].all(c => unicode.is_digit(c)) { Numeral.parse(word[1..], word[..1]) } else { none }
}

// Whether a mark and the digit beyond it carry a number on, as in 12.50, 1,000 or 3-1.
fn is_joined(digit: Char, mark: Char) -> Bool { is_joiner(mark) and unicode.is_digit(digit) }

// Such as the l of "2-l". Other lookalikes are left out, since they spell words such as "Oil".
fn begins_with_misread_digits(text: [Char]) -> Bool {
  claim result == reading.begins_with_misread_digits(text)

  end = run_end(text, 0, c => c is 'l' | 'I' | 'O' | '0'..='9')
  end > 0 and not (text.get(end) is some(next) and is_in_word(next))
}
