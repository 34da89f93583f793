// Compares lines in which a small Roman number may really be a word, as in "Ports m Winter".
import ./character { is_in_word }
import ./likeness { read_the_same }
import ./pattern { Pattern, Symbol }
import ./resemblance

// Whether `b`, which is `distance` pages after `a`, is the same line once such numbers in one of
// them are taken as letters.
pub inline fn matches(a: Pattern, b: Pattern, distance: Int, max_errors: Size) -> Bool {
  claim if result {
    resemblance.reads_the_same_in_letters(a.symbols, b.symbols, distance, max_errors)
  }

  if has_spare_word(a, b) {
    spelled_out(a, b, distance, max_errors) is some(words)
      and read_the_same(words, b.symbols, distance, max_errors)
  } else {
    has_spare_word(b, a)
      and spelled_out(b, a, -distance, max_errors) is some(words)
      and read_the_same(a.symbols, words, distance, max_errors)
  }
}

inline fn has_spare_word(line: Pattern, other: Pattern) -> Bool {
  line.numbers.size > other.numbers.size
    and line.numbers.any(number => number.numeral.is_small_roman())
}

// Spells out the small Roman numbers that `other` lacks. Returns none unless it has letters in
// their place, so that "Part ii" is neither "Part iii" nor "Part".
fn spelled_out(line: Pattern, other: Pattern, distance: Int, max_errors: Size) -> List<Symbol>? {
  claim if result is some(words) { resemblance.is_spelled_out(words, line.symbols) }

  are_shared = try shared_numbers(line, other, distance)
  var words = List<Symbol>(), position: Size = 0, sure_errors = 0
  for at, symbol in line.symbols {
    invariant resemblance.is_spelled_out(words, line.symbols[..at])
    invariant position == line.symbols[..at].count(each => each is :number(_))

    // Italian or French prose is full of such words, so lines that are unlike are given up early.
    if not has_near(other.symbols, words.size, max_errors, symbol) { sure_errors += 1 }
    if sure_errors > max_errors { return none }

    spec before = words
    if symbol is :number(number) and not are_shared[position] and number.as_word() is some(word) {
      letters = word.map(c => Symbol.text(c))
      prove resemblance.are_letters_of(letters, symbol)
      words.extend(letters)
      prove words[before.size..] == letters
    } else {
      words.push(symbol)
    }

    if symbol is :number(_) { position += 1 }
  }

  if letter_count(other) > letter_count(line) { words } else { none }
}

// Says which of a line's numbers `other` has too, in order, whether they stay the same or advance.
// Returns none if it has any more.
fn shared_numbers(line: Pattern, other: Pattern, distance: Int) -> List<Bool>? {
  claim if result is some(flags) { flags.size == line.numbers.size }

  var are_shared = List.filled(line.numbers.size, false), count: Size = 0
  for position, number in line.numbers {
    next = other.numbers.get(count) else break
    if number.numeral.advances_to(next.numeral, 0)
        or number.numeral.advances_to(next.numeral, distance) {
      are_shared[position] = true
      count += 1
    }
  }

  if count == other.numbers.size { are_shared } else { none }
}

// Whether a symbol may match one that's within `reach` of this position.
fn has_near(symbols: [Symbol], position: Size, reach: Size, symbol: Symbol) -> Bool {
  if symbol is not :text(_) { return true }
  for at in max(position - reach, 0)..min(position + reach + 1, symbols.size) {
    if symbols[at] == symbol or symbols[at] is not :text(_) { return true }
  }

  false
}

fn letter_count(line: Pattern) -> Int {
  line.symbols.count(symbol => symbol is :text(c) and is_in_word(c))
}
