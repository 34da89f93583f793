// Guesses what a number is for, from the words around it.
import unicode
import ./character { is_in_word }

pub type Role =
  | alone    // Its line has no other word.
  | paged    // Its line has just "Page" before it.
  | named    // As in "Ports, page 7" or "7 | Page".
  | pointer  // It's another page's number, as in "Continued on page 8".
  | stamp    // A serial number or a date, as in "ACME000507" or "2026-01-05".
  | plain

// No book has this many digits in its page numbers.
const stamp_digits = 6

// `number` includes its section. `before` and `after` are the rest of the line.
pub fn Role.of(before: [Char], number: [Char], after: [Char]) -> Role {
  if is_stamp(number) { return :stamp }
  if not has_word(after) and not has_word(before) { return :alone }
  if not has_word(after) and is_just_page(before) { return :paged }
  match last_words(before, 3) {
    ["continued" | "continues" | "forward" | "turn" | "go", "on" | "from" | "to", "page"] =>
      :pointer
    [.., "page"] | [.., "page", "no" | "number"] => :named
    else => if is_just_page(after) { :named } else { :plain }
  }
}

fn is_stamp(number: [Char]) -> Bool {
  number.last_items(stamp_digits).count(c => unicode.is_digit(c)) == stamp_digits
    or number is ['1' | '2', '0'..='9', '0'..='9', _, '-', _, _, '-', _, _]
}

// Returns the words that end a text, in lower case, going back no further than its last digit.
fn last_words(text: [Char], count: Size) -> List<Text> {
  var words = List<Text>(), rest = text
  for _ in 0..count {
    last = rest.find_last_where(c => is_in_word(c)) else break
    if unicode.is_digit(rest[last]) { break }
    start = (rest[..last].find_last_where(c => not unicode.is_letter(c)) else -1) + 1
    words.insert(0, Text.from_chars(rest[start..=last]).lower_ascii())
    rest = rest[..start]
  }

  words
}

fn is_just_page(text: [Char]) -> Bool {
  start = text.find_where(c => is_in_word(c)) else return false
  text[start..] is ['p' | 'P', 'a' | 'A', 'g' | 'G', 'e' | 'E', ..]
    and not has_word(text[start + 4..])
}

fn has_word(text: [Char]) -> Bool { text.any(c => is_in_word(c)) }
