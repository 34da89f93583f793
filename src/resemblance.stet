// Says when two lines have the same pattern. These are the claims' terms, and they deliberately
// share no code with the comparison in likeness.stet.
import ./numeral { Numeral, misread_digit }
import ./pattern { Symbol }
import ./reading { is_word_char }

// Whether `a` recurs as `b`, which is `distance` pages after it.
pub spec fn recurs_as(a: [Symbol], b: [Symbol], distance: Int, max_errors: Int) -> Bool {
  reads_the_same(a, b, distance, max_errors, true)
    or (any at in 0..a.size {
      is_outer_number(a, at) and any other in b { has_advanced(a[at], other, distance) }
    })
    or advances_after_heading(a, b, distance, max_errors)
}

// Whether both lines are headings, and what follows their numbers reads the same only because a
// number in it has advanced.
pub spec fn advances_after_heading(
  a: [Symbol],
  b: [Symbol],
  distance: Int,
  max_errors: Int,
) -> Bool {
  i = a.find_last_where(symbol => symbol is :heading(_) | :caption(_)) else return false
  j = b.find_last_where(symbol => symbol is :heading(_) | :caption(_)) else return false
  reads_the_same(a[i + 1..], b[j + 1..], distance, max_errors, false)
    and not reads_the_same(a[i + 1..], b[j + 1..], 0, max_errors, false)
}

// Whether a symbol is a number that, along with its section, begins the line, ends it, or has
// nothing but punctuation around it.
spec fn is_outer_number(line: [Symbol], at: Int) -> Bool {
  line.get(at) is some(:number(number))
    and (at <= number.prefix.size or at == line.size - 1 or every other, symbol in line {
      at - number.prefix.size <= other <= at or (symbol is :text(c) and not is_word_char(c))
    })
}

spec fn has_advanced(a: Symbol, b: Symbol, distance: Int) -> Bool {
  a is :number(earlier) and b is :number(later) and earlier.leads_to(later, distance)
}

// Whether the lines read the same once some small Roman numbers in one are taken as letters.
pub spec fn reads_the_same_in_letters(
  a: [Symbol],
  b: [Symbol],
  distance: Int,
  max_errors: Int,
) -> Bool {
  any words: List<Symbol> {
    (is_spelled_out(words, a) and reads_the_same(words, b, distance, max_errors, false))
      or (is_spelled_out(words, b) and reads_the_same(a, words, distance, max_errors, false))
  }
}

pub spec fn is_spelled_out(words: [Symbol], line: [Symbol]) -> Bool {
  last = line.last() else return words.is_empty()
  any start in 0..words.size {
    is_spelled_out(words[..start], line[..line.size - 1])
      and (words[start..] == [last] or are_letters_of(words[start..], last))
  }
}

pub spec fn are_letters_of(letters: [Symbol], symbol: Symbol) -> Bool {
  symbol is :number(number) and any word: List<Char> {
    number.is_spelled_by_word(word) and letters == word.map(c => Symbol.text(c))
  }
}

// Lines look the same if they differ just in their spaces, and in a few characters that are taken
// for the same digit, such as the i of "is" and the 1 of "1s".
pub spec fn looks_the_same(a: [Char], b: [Char], max_errors: Int) -> Bool {
  a.size == b.size
    and (every at in 0..a.size { shape_of(a[at]) == shape_of(b[at]) })
    and differences(a, b, a.size) <= min(max_errors, a.size / 5)
}

pub spec fn ink_of(line: Str) -> [Char] { line.chars.remaining().filter(c => not c.is_space()) }

pub spec fn shape_of(c: Char) -> Int {
  if misread_digit(c) is some(digit) { Int('0') + digit } else { Int(c) }
}

pub spec fn differences(a: [Char], b: [Char], end: Int) -> Int {
  range_list(0, end).count(at => a.get(at) != b.get(at))
}

// Lines read the same if they differ by at most one error for every five symbols of the shorter.
pub spec fn reads_the_same(
  a: [Symbol],
  b: [Symbol],
  distance: Int,
  max_errors: Int,
  forgives_numbers: Bool,
) -> Bool {
  limit = min(max_errors, min(a.size, b.size) / 5)
  errors(a, b, a.size, b.size, Costs { distance, forgives_numbers, too_many: limit + 1 }) <= limit
}

// A difference of meaning costs `too_many`, and counting stops there.
pub spec data Costs { distance: Int, forgives_numbers: Bool, too_many: Int }

// The fewest errors that turn `a[..i]` into `b[..j]`.
pub spec fn errors(a: [Symbol], b: [Symbol], i: Int, j: Int, costs: Costs) -> Int {
  decreases max(i, 0) + max(j, 0)
  claim if costs.too_many >= 1 {
    min(max(i - j, j - i), costs.too_many) <= result <= costs.too_many
  }

  if not (0 <= i <= a.size and 0 <= j <= b.size) { return costs.too_many }
  if i == 0 and j == 0 { return 0 }
  lost = if i > 0 {
    errors(a, b, i - 1, j, costs) + to_skip(a[i - 1], costs)
  } else {
    costs.too_many
  }

  added = if j > 0 {
    errors(a, b, i, j - 1, costs) + to_skip(b[j - 1], costs)
  } else {
    costs.too_many
  }

  changed = if i > 0 and j > 0 {
    errors(a, b, i - 1, j - 1, costs) + to_change(a[i - 1], b[j - 1], costs)
  } else {
    costs.too_many
  }

  min(min(lost, added), min(changed, costs.too_many))
}

pub spec fn to_skip(symbol: Symbol, costs: Costs) -> Int {
  if symbol is :text(_) { 1 } else { costs.too_many }
}

pub spec fn to_change(a: Symbol, b: Symbol, costs: Costs) -> Int {
  wrong_number = if costs.forgives_numbers { 1 } else { costs.too_many }
  match (a, b) {
    (:text(x) | :exact(x) | :caption(x), :text(y) | :exact(y) | :caption(y)) if x == y => 0
    (:text(_), :text(_)) => 1
    (:number(x), :number(y)) if stays_or_advances(x, y, costs.distance) => 0
    (:number(x) | :heading(x), :number(y) | :heading(y)) if is_same_number(x, y) => 0
    (:number(x) | :heading(x), :text(c)) if x.is_spelled_by_letter(c) => 0
    (:text(c), :number(x) | :heading(x)) if x.is_spelled_by_letter(c) => 0
    (:number(x) | :heading(x), :text(c)) if is_misread_as(x, c) => 1
    (:text(c), :number(x) | :heading(x)) if is_misread_as(x, c) => 1
    (:heading(_), _) | (_, :heading(_)) => costs.too_many
    (:number(_), _) | (_, :number(_)) => wrong_number
    else => costs.too_many
  }
}

spec fn stays_or_advances(a: Numeral, b: Numeral, distance: Int) -> Bool {
  a.value == b.value or a.leads_to(b, distance)
}

spec fn is_same_number(a: Numeral, b: Numeral) -> Bool {
  a.value == b.value and a.prefix == b.prefix
}

spec fn is_misread_as(number: Numeral, c: Char) -> Bool {
  misread_digit(c) is some(digit) and digit == number.value
}
