// Reads and writes the numbers that pages are labeled with, such as 17, 007, xiv and A-3.
import unicode
import ./character { digit_like }

// A script's decimal digits are known by the code point of its zero. Unicode puts the other nine
// right after it, so they can't run into the surrogates or past the last character.
type Zero = Int where 0 <= it < 0xD800 - 9 or 0xE000 <= it <= 0x10FFFF - 9

type System = decimal(Zero) | lower_roman | upper_roman

pub type Numeral {
  // The section that the number counts within, such as the "A-" of A-3.
  pub readonly prefix: List<Char>,
  system: System,
  pub readonly value: Size,
  width: Size,  // The digits are padded with zeros to this many.
}

const ascii_zero = Int('0')

const roman_digits: List<(Text, Int)> = [
  ("m", 1000),
  ("cm", 900),
  ("d", 500),
  ("cd", 400),
  ("c", 100),
  ("xc", 90),
  ("l", 50),
  ("xl", 40),
  ("x", 10),
  ("ix", 9),
  ("v", 5),
  ("iv", 4),
  ("i", 1),
]

// Whether a word, after this prefix, is a way to print the number.
pub spec fn Numeral.is_spelled_by(self, word: [Char], prefix: [Char]) -> Bool {
  is_mended_from(@prefix, prefix) and not word.is_empty() and match @system {
    :decimal(zero) => (any c in word {
      unicode.digit_value(c) is some(digit) and Int(c) == zero + digit
    })
      and (every c in word { digit_worth(c) is not none })
      and @value == decimal_value(word)
      and @width == if digit_worth(word[0]) is some(0) { word.size } else { 1 }
    :lower_roman => (every c in word { c is 'i' | 'v' | 'x' | 'l' | 'c' | 'd' | 'm' })
      and @value == roman_value(word, 0)
    :upper_roman => (every c in word { c is 'I' | 'V' | 'X' | 'L' | 'C' | 'D' | 'M' })
      and @value == roman_value(word, 0)
  }
}

spec fn is_mended_from(section: [Char], scanned: [Char]) -> Bool {
  section.size == scanned.size and every at, c in section {
    c == scanned[at] or (misread_digit(scanned[at]) is some(digit) and Int(c) == ascii_zero + digit)
  }
}

spec fn digit_worth(c: Char) -> Int? {
  if unicode.digit_value(c) is some(digit) { digit } else { misread_digit(c) }
}

pub spec fn misread_digit(c: Char) -> Int? {
  match c {
    'O' | 'o' => 0
    'l' | 'I' | 'i' | '|' => 1
    'S' | 's' => 5
    'B' => 8
    else => none
  }
}

spec fn decimal_value(word: [Char]) -> Int {
  last = word.last() else return 0
  decimal_value(word[..word.size - 1]) * 10 + (digit_worth(last) else 0)
}

// A letter is subtracted if a greater one comes next. `following` is what comes after the word.
spec fn roman_value(word: [Char], following: Int) -> Int {
  last = word.last() else return 0
  worth = letter_worth(last)
  roman_value(word[..word.size - 1], worth) + if worth < following { -worth } else { worth }
}

spec fn letter_worth(c: Char) -> Int {
  match c {
    'i' | 'I' => 1
    'v' | 'V' => 5
    'x' | 'X' => 10
    'l' | 'L' => 50
    'c' | 'C' => 100
    'd' | 'D' => 500
    'm' | 'M' => 1000
    else => 0
  }
}

// Returns none if the word isn't a number, or is too large to count pages.
pub fn Numeral.parse(word: [Char], prefix: [Char] = []) -> Numeral? {
  claim if result is some(number) { number.is_spelled_by(word, prefix) }

  parse_decimal(word, prefix) else parse_roman(word, prefix)
}

// If a word has one real digit, the rest may be letters that a scanner took digits for, as in "l7".
fn parse_decimal(word: [Char], prefix: [Char]) -> Numeral? {
  claim if result is some(number) { number.is_spelled_by(word, prefix) }

  first = try word.first_where(c => unicode.is_digit(c))
  zero = try Zero.of(Int(first) - try unicode.digit_value(first))
  width = if read_digit(word[0]) == 0 { word.size } else { 1 }
  var value: Size = 0
  for at, c in word {
    invariant value == decimal_value(word[..at])
    invariant every done in word[..at] { digit_worth(done) is not none }

    digit = try read_digit(c)
    value = try Size.of(value * 10 + digit)
  }

  Numeral { prefix: mend_section(prefix), system: :decimal(zero), value, width }
}

fn read_digit(c: Char) -> Int? { unicode.digit_value(c) else digit_like(c) }

// Mends the 0s and 1s that were misread beside a real digit, as in the "1O-" of "1O-2".
pub fn mend_section(section: [Char]) -> List<Char> {
  claim is_mended_from(result, section)

  List.filled_by(section.size, at => {
    digit = zero_or_one_like(section[at]) else return section[at]
    before = section[..at].last_where(c => zero_or_one_like(c) is none)
    after = section[at..].first_where(c => zero_or_one_like(c) is none)
    if before is some('0'..='9') or after is some('0'..='9') { digit } else { section[at] }
  })
}

// An S or a B in a section is more likely to be its name than a 5 or an 8.
table zero_or_one_like(c: Char) -> Char? {
  'O' or 'o'        => '0'
  'l' or 'I' or 'i' => '1'
  else              => none
}

// Only the standard spelling counts, so that words such as "did" and "civil" aren't numbers.
fn parse_roman(word: [Char], prefix: [Char]) -> Numeral? {
  claim if result is some(number) { number.is_spelled_by(word, prefix) }

  system: System = if word.all(c => c is 'a'..='z') {
    :lower_roman
  } else if word.all(c => c is 'A'..='Z') {
    :upper_roman
  } else {
    return none
  }

  var total = 0, last = 0
  for at, c in word {
    invariant total == roman_value(word[..at], 0)
    invariant last == if at == 0 { 0 } else { letter_worth(word[at - 1]) }

    worth = try roman_worth(c.lower_ascii())
    total += if last < worth { worth - 2 * last } else { worth }
    last = worth
  }

  value = try Size.of(total)
  if value == 0 or roman(value) != Text.from_chars(word).lower_ascii() { return none }
  Numeral { prefix: mend_section(prefix), system, value, width: 1 }
}

table roman_worth(c: Char) -> Int? {
  'i'  => 1
  'v'  => 5
  'x'  => 10
  'l'  => 50
  'c'  => 100
  'd'  => 500
  'm'  => 1000
  else => none
}

fn roman(value: Size) -> Text {
  var text = "", rest = Int(value)
  for (letters, worth) in roman_digits {
    if rest < worth { continue }
    text.add(letters.repeat(rest / worth))
    rest %= worth
  }

  text
}

pub fn Numeral.text(self) -> Text {
  claim @is_written_as(result)

  digits = match @system {
    :decimal(zero) => in_script(@value, @width, zero)
    :lower_roman => roman(@value).char_list()
    :upper_roman => roman(@value).upper_ascii().char_list()
  }

  Text.from_chars(@prefix + digits)
}

// Whether a text is the number's prefix and then its digits. Roman letters are left to the tests.
pub spec fn Numeral.is_written_as(self, text: [u8]) -> Bool {
  any digits: List<Char> {
    utf8_chars(text) == (@prefix + digits).map(c => Int(u32(c)))
      and if @system is :decimal(zero) { are_digits_of(digits, @value, @width, zero) } else { true }
  }
}

spec fn are_digits_of(digits: [Char], value: Int, width: Int, zero: Int) -> Bool {
  ascii = zero_padded(value, width)
  digits.size == ascii.size and every at, c in digits { Int(c) - zero == ascii[at] - ascii_zero }
}

fn in_script(value: Size, width: Size, zero: Zero) -> List<Char> {
  claim are_digits_of(result, value, width, zero)

  value.zero_pad(width).bytes.map(digit => Char(u32(zero + Int(digit) - ascii_zero)))
}

// Whether the number is just this Roman letter.
pub spec fn Numeral.is_spelled_by_letter(self, c: Char) -> Bool {
  @system is not :decimal(_) and @is_spelled_by([c], [])
}

pub fn Numeral.is_letter(self, c: Char) -> Bool {
  claim result == @is_spelled_by_letter(c)

  system: System = if c is 'a'..='z' { :lower_roman } else { :upper_roman }
  @system == system and @prefix.is_empty() and roman_worth(c.lower_ascii()) == @value
}

// Whether the number may really be a word, such as "di", "mix", or the "m" that was printed "in".
pub fn Numeral.is_small_roman(self) -> Bool { @system is :lower_roman and @prefix.is_empty() }

pub spec fn Numeral.is_spelled_by_word(self, word: [Char]) -> Bool {
  @system is :lower_roman and @is_spelled_by(word, [])
}

// Returns the letters of a small Roman number.
pub fn Numeral.as_word(self) -> List<Char>? {
  claim if result is some(word) { @is_spelled_by_word(word) }

  if not @is_small_roman() { return none }

  // How a Roman number is written out isn't proved, so it's read back.
  word = roman(@value).char_list()
  if parse_roman(word, []) == self { word } else { none }
}

// Whether `other` is the number that belongs `distance` pages after this one.
pub spec fn Numeral.leads_to(self, other: Numeral, distance: Int) -> Bool {
  other.prefix == @prefix and other.system == @system and other.value == @value + distance
}

pub fn Numeral.advances_to(self, other: Numeral, distance: Int) -> Bool {
  claim result == @leads_to(other, distance)

  other.value - @value == distance and other.system == @system and other.prefix == @prefix
}

// Returns the number that belongs `distance` pages after this one, or none if that's before page 1.
pub fn Numeral.advanced(self, distance: Int) -> Numeral? {
  claim if result is some(other) { @leads_to(other, distance) and other.value >= 1 }

  value = try Size.of(try Int(@value).checked_add(distance))
  if value == 0 { return none }
  Numeral { ..self, value }
}
