// Reduces a line to what stays the same when it's printed again on another page.
import unicode
import ./numeral { Numeral }

pub type Symbol =
  // A character that a scanner may have got wrong.
  | text(Char)
  // A character that tells one thing from another, such as the B of "Appendix B".
  | exact(Char)
  | number(Frozen<Numeral>)

// Spaces are left out, and a run of one punctuation mark counts once, because both stretch to fill
// a line. So a blank line has no symbols.
pub data Pattern {
  symbols: List<Symbol> = [],
  numbers: List<Numeral> = [],
  has_letters: Bool = false,  // A Roman number's letters don't count.
  says_page: Bool = false,
}

// This is room for a section such as "10.12.3-". A longer chain is a serial number or the like.
const max_prefix_bytes = 16

pub fn Pattern.of(line: Str) -> Pattern {
  var pattern = Pattern {}, rest = line, prefix = ""
  while not rest.is_empty() {
    decreases rest.size

    (word, after_word) =
      unicode.split_prefix_where(rest, c => unicode.is_letter(c) or unicode.is_digit(c))
    (gap, after_gap) =
      unicode.split_prefix_where(after_word, c => not (unicode.is_letter(c) or unicode.is_digit(c)))
    pattern.add_word(word, prefix)
    pattern.add_punctuation(gap)
    prefix = if names_section(word, gap) { prefix + word + gap } else { "" }
    if prefix.size > max_prefix_bytes { prefix = "" }
    rest = after_gap
  }

  pattern
}

// Whether a word and what follows it could begin a label such as 3-12, 3.12 or ES-4.
fn names_section(word: Str, gap: Str) -> Bool {
  if word.is_empty() { return false }
  is_dash = gap == "-" or gap == "‐" or gap == "–"
  if word.chars.all(c => unicode.is_digit(c)) { return is_dash or gap == "." }
  is_dash and word.size <= 3 and word.chars.all(c => unicode.is_upper(c))
}

fn Pattern.add_word(edit self, word: Str, prefix: Str) {
  if word.equals_no_case_ascii("page") { @says_page = true }
  if Numeral.parse(word, prefix) is some(number) {
    @add_number(number)
  } else if word.char_count() == 1 and word.chars.all(c => unicode.is_upper(c)) {
    @add_exact(word)
    @has_letters = true
  } else {
    @add_letters_and_digits(word)
  }
}

// A number may be joined to letters, as in "ACME000123" or "第12页".
fn Pattern.add_letters_and_digits(edit self, word: Str) {
  var rest = word
  while not rest.is_empty() {
    decreases rest.size

    (letters, after_letters) = unicode.split_prefix_where(rest, c => not unicode.is_digit(c))
    (digits, after_digits) = unicode.split_prefix_where(after_letters, c => unicode.is_digit(c))
    for c in letters.chars { @symbols.push(:text(c)) }
    if not letters.is_empty() { @has_letters = true }
    if Numeral.parse(digits) is some(number) { @add_number(number) } else { @add_exact(digits) }
    rest = after_digits
  }
}

fn Pattern.add_number(edit self, number: Numeral) {
  @symbols.push(:number(Frozen.of(number)))
  @numbers.push(number)
}

fn Pattern.add_exact(edit self, text: Str) {
  for c in text.chars { @symbols.push(:exact(c)) }
}

fn Pattern.add_punctuation(edit self, gap: Str) {
  for c in gap.chars {
    is_repeat = @symbols.last() is some(:text(last)) and last == c
    if not c.is_space() and not is_repeat { @symbols.push(:text(c)) }
  }
}

pub fn Pattern.is_blank(self) -> Bool { @symbols.is_empty() }

// This is false for a blank line, a ruled line or a speck of dirt.
pub fn Pattern.has_words(self) -> Bool { @has_letters or not @numbers.is_empty() }

// Whether the line is like "7", "- vii -" or "7 / 12". One with more numbers is a table's row.
pub fn Pattern.is_bare_number(self) -> Bool { not @has_letters and 1 <= @numbers.size <= 2 }

pub fn Pattern.looks_like_folio(self) -> Bool { @is_bare_number() or @says_page }

// Returns the positions in `numbers` of those that begin or end the line.
pub fn Pattern.outer_numbers(self) -> List<Size> {
  var positions = List<Size>()
  if @symbols.first() is some(:number(_)) { positions.push(0) }
  if @symbols.last() is some(:number(_)) { positions.push(@numbers.size - 1) }
  positions
}
