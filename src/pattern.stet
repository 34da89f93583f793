// A pattern is what stays the same when a line is printed again on another page. This file answers
// questions about one, and parser.stet makes it.
part parser

import unicode
import ./caption { Span }
import ./character { is_dash, is_in_word, is_joiner, run_end, seen_as }
import ./heading { Lead }
import ./mend { Mend }
import ./numeral { Numeral, mend_section }
import ./reading { has_digit_at, has_word_char_at }
import ./role { Role }

pub type Symbol =
  // A character that a scanner may have got wrong.
  | text(Char)
  // A character that tells one thing from another, such as the B of "Appendix B".
  | exact(Char)
  | number(Frozen<Numeral>)
  // The 3 of "Question 3". It isn't among a pattern's numbers, so it can't be taken for a page's.
  | heading(Frozen<Numeral>)
  // Any other character of a caption's number, such as the a of "Figure 3a". It's exact too.
  | caption(Char)

pub fn Symbol.is_in_heading_number(self) -> Bool { self is :heading(_) | :caption(_) }

// Only a whole number can be a label. The 12 of "12.50" may advance, but no page is called that.
// If its first digit is a guess, as when "S7" is read as 57, `lettered` is the other reading.
pub data Number { numeral: Numeral, is_whole: Bool, role: Role, lettered: Numeral? }

// Whether this is the page number that belongs `distance` pages after `earlier`.
pub fn Number.follows(self, earlier: Numeral, distance: Int) -> Bool {
  @is_whole and @role is not :pointer and earlier.advances_to(@numeral, distance)
}

// Whether the number could be the page's own, and isn't a stamp, a pointer or a part of a number.
pub fn Number.may_be_own(self) -> Bool { @is_whole and @role is not :stamp | :pointer }

// Among small page numbers, one this large is probably a title page's year.
const first_year = 1000

pub fn Number.may_be_year(self) -> Bool { @numeral.value >= first_year }

// Spaces are left out, and a run of one punctuation mark counts once, because both stretch to fill
// a line. So a blank line has no symbols.
pub type Pattern {
  pub readonly symbols: List<Symbol> = [],
  pub readonly numbers: List<Number> = [],
  pub readonly has_letters: Bool = false,  // A Roman number's letters don't count.
}
  claim @numbers.size == @symbols.count(symbol => symbol is :number(_))

// Stands for a line of prose that holds no number, and says nothing of what the line's words are.
pub fn Pattern.unread() -> Pattern { Pattern { has_letters: true } }

pub fn Pattern.is_blank(self) -> Bool { @symbols.is_empty() and not @has_letters }

// Whether the line has the page number that belongs `distance` pages after `earlier`.
pub fn Pattern.shows(self, earlier: Numeral, distance: Int) -> Bool {
  @numbers.any(number => number.follows(earlier, distance))
}

pub fn Pattern.begins_with(self, number: Numeral) -> Bool {
  @symbols.first_items(number.prefix.size + 1).any(symbol => is_symbol_for(symbol, number))
}

pub fn Pattern.ends_with(self, number: Numeral) -> Bool {
  @symbols.last() is some(last) and is_symbol_for(last, number)
}

fn is_symbol_for(symbol: Symbol, number: Numeral) -> Bool {
  symbol is :number(own) and number.advances_to(own, 0)
}

pub fn Pattern.is_heading(self) -> Bool { @symbols.any(symbol => symbol.is_in_heading_number()) }

// This is false for a blank line, a ruled line or a speck of dirt.
pub fn Pattern.has_words(self) -> Bool { @has_letters or not @numbers.is_empty() }

// Returns the number of a line that has nothing else but its section and punctuation, as "- 7 -".
pub fn Pattern.lone_number(self) -> read Numeral? {
  last = try @numbers.last()
  if last.role is :alone { last.numeral } else { none }
}

// Whether the line is a lone number, or has little else, like "Page A-7" or "7 / 12".
// A table's row, with more numbers, isn't.
pub fn Pattern.is_bare_number(self) -> Bool {
  (not @has_letters and 1 <= @numbers.size <= 2) or @numbers.last()?.role is some(:alone | :paged)
}

pub fn Pattern.looks_like_folio(self) -> Bool {
  @is_bare_number() or @numbers.any(number => number.role is :named)
}

// Returns the positions in `numbers` of those that begin or end the line, or stand alone on it.
pub fn Pattern.outer_numbers(self) -> List<Size> {
  claim every position in result { position < @numbers.size }

  var positions = List<Size>()
  for at, symbol in @symbols {
    if symbol is :number(number) and @is_outer(at, number) {
      positions.push(@symbols[..at].count(earlier => earlier is :number(_)))
    }
  }

  positions
}

// Returns the line's symbols without one of its numbers, or that number's section.
pub fn Pattern.without_number(self, position: Size) -> List<Symbol> {
  var passed = 0
  for at, symbol in @symbols {
    :number(number) = symbol else continue
    if passed == position {
      section = Pattern.of(Text.from_chars(number.prefix)).symbols.size
      return @symbols[..max(at - section, 0)] + @symbols[at + 1..]
    }

    passed += 1
  }

  @symbols
}

// A number begins its line if there's only room for its section before it.
pub fn Pattern.is_outer(self, at: Size, number: Numeral) -> Bool {
  require at < @symbols.size

  start = at - number.prefix.size
  start <= 0
    or at == @symbols.size - 1
    or (is_punctuation(@symbols[at + 1..]) and is_punctuation(@symbols[..start]))
}

fn is_punctuation(symbols: [Symbol]) -> Bool {
  symbols.all(symbol => symbol is :text(c) and not is_in_word(c))
}
