// Reads and writes the numbers that pages are labeled with, such as 17, 007, xiv and A-3.
import unicode

// A script's decimal digits are known by the code point of its zero.
type System = decimal(Int) | lower_roman | upper_roman

pub type Numeral {
  prefix: List<Char>,  // The section that the number counts within, such as the "A-" of A-3.
  system: System,
  pub readonly value: Size,
  width: Size,  // The digits are padded with zeros to this many.
}

const ascii_zero = Int('0')

const roman_digits: List<(Text, Int)> = [
  ("m", 1000),
  ("cm", 900),
  ("d", 500),
  ("cd", 400),
  ("c", 100),
  ("xc", 90),
  ("l", 50),
  ("xl", 40),
  ("x", 10),
  ("ix", 9),
  ("v", 5),
  ("iv", 4),
  ("i", 1),
]

// Returns none if the word isn't a number, or is too large to count pages.
pub fn Numeral.parse(word: [Char], prefix: [Char] = []) -> Numeral? {
  parse_decimal(word, prefix) else parse_roman(word, prefix)
}

// If a word has one real digit, the rest may be letters that a scanner took digits for, as in "l7".
fn parse_decimal(word: [Char], prefix: [Char]) -> Numeral? {
  first = try word.first_where(c => unicode.is_digit(c))
  zero = Int(first) - try unicode.digit_value(first)
  var value: Size = 0, width: Size = 1
  for c in word {
    digit = try (unicode.digit_value(c) else digit_like(c))
    value = try Size.of(value * 10 + digit)
    if value == 0 and width == 1 { width = word.size }
  }

  Numeral { prefix, system: :decimal(zero), value, width }
}

// Returns the digit that scanners confuse with a character.
pub table digit_like(c: Char) -> Int? {
  'O' or 'o'               => 0
  'l' or 'I' or 'i' or '|' => 1
  'S' or 's'               => 5
  'B'                      => 8
  else                     => none
}

// Only the standard spelling counts, so that words such as "did" and "civil" aren't numbers.
fn parse_roman(word: [Char], prefix: [Char]) -> Numeral? {
  system: System = if word.all(c => c is 'a'..='z') {
    :lower_roman
  } else if word.all(c => c is 'A'..='Z') {
    :upper_roman
  } else {
    return none
  }

  var total = 0, last = 0
  for c in word {
    worth = try roman_worth(c.lower_ascii())
    total += if last < worth { worth - 2 * last } else { worth }
    last = worth
  }

  value = try Size.of(total)
  if value == 0 or roman(value) != Text.from_chars(word).lower_ascii() { return none }
  Numeral { prefix, system, value, width: 1 }
}

table roman_worth(c: Char) -> Int? {
  'i'  => 1
  'v'  => 5
  'x'  => 10
  'l'  => 50
  'c'  => 100
  'd'  => 500
  'm'  => 1000
  else => none
}

fn roman(value: Size) -> Text {
  var text = "", rest = Int(value)
  for (letters, worth) in roman_digits {
    text.add(letters.repeat(rest / worth))
    rest %= worth
  }

  text
}

pub fn Numeral.text(self) -> Text {
  Text.from_chars(@prefix) + match @system {
    :decimal(zero) => in_script(@value.zero_pad(@width), zero)
    :lower_roman => roman(@value)
    :upper_roman => roman(@value).upper_ascii()
  }
}

fn in_script(digits: Str, zero: Int) -> Text {
  var text = ""
  for digit in digits.bytes {
    code = u32(zero + Int(digit) - ascii_zero)
    text.push_char(Char.of(code) else panic("Unicode keeps each script's ten digits together"))
  }

  text
}

// Whether `other` is the number that belongs `distance` pages after this one.
pub spec fn Numeral.leads_to(self, other: Numeral, distance: Int) -> Bool {
  other.prefix == @prefix and other.system == @system and other.value == @value + distance
}

pub fn Numeral.advances_to(self, other: Numeral, distance: Int) -> Bool {
  claim result == @leads_to(other, distance)

  other.value - @value == distance and other.system == @system and other.prefix == @prefix
}

// Returns the number that belongs `distance` pages after this one, or none if that's before page 1.
pub fn Numeral.advanced(self, distance: Int) -> Numeral? {
  claim if result is some(other) { @leads_to(other, distance) and other.value >= 1 }

  value = try Size.of(try Int(@value).checked_add(distance))
  if value == 0 { return none }
  Numeral { ..self, value }
}
