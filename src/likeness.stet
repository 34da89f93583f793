// Decides whether two lines on different pages are copies of one running line.
import ./numeral { Numeral, digit_like }
import ./pattern { Pattern, Symbol }

// Short lines get fewer errors, or any two short words would match.
const symbols_per_error = 5

// Whether `b`, which is `distance` pages after `a`, is the same line but for advancing numbers and
// small scanning errors.
pub fn matches(a: Pattern, b: Pattern, distance: Int, max_errors: Size) -> Bool {
  is_within(
    a.symbols,
    b.symbols,
    allowance(a, b, max_errors),
    (x, y) => change_cost(x, y, distance),
  )
}

// Like `matches`, but a wrong number counts as one scanning error.
pub fn matches_if_misnumbered(a: Pattern, b: Pattern, distance: Int, max_errors: Size) -> Bool {
  is_within(a.symbols, b.symbols, allowance(a, b, max_errors), (x, y) => {
    cost = change_cost(x, y, distance)
    if cost is none and (x is :number(_) or y is :number(_)) { 1 } else { cost }
  })
}

// The widest sense in which one line's pattern recurs in another. They either read the same, or
// a number at one end of the first has advanced in the second, whatever title stands beside it.
pub fn shares_pattern(a: Pattern, b: Pattern, distance: Int, max_errors: Size) -> Bool {
  matches_if_misnumbered(a, b, distance, max_errors)
    or a.outer_numbers()
      .any(at => b.numbers.any(other => a.numbers[at].numeral.advances_to(other.numeral, distance)))
}

fn allowance(a: Pattern, b: Pattern, max_errors: Size) -> Size {
  min(max_errors, min(a.symbols.size, b.symbols.size) / symbols_per_error)
}

// Returns how many errors it takes to read one symbol as another, or none if the difference is one
// of meaning. So rows of a table don't match just because few of their digits differ.
fn change_cost(a: Symbol, b: Symbol, distance: Int) -> Int? {
  match (a, b) {
    (:text(x), :text(y)) => if x == y { 0 } else { 1 }
    (:text(x) | :exact(x), :text(y) | :exact(y)) => if x == y { 0 } else { none }
    (:number(x), :number(y)) => number_cost(x, y, distance)
    (:number(number), :text(c)) | (:text(c), :number(number)) => letter_cost(c, number)
    (:number(_), :exact(_)) | (:exact(_), :number(_)) => none
  }
}

fn number_cost(a: Numeral, b: Numeral, distance: Int) -> Int? {
  if a.value == b.value or a.advances_to(b, distance) { 0 } else { none }
}

// A letter turns into a number if it's misread, as in "Rep0rt", or split off, as in "Annua l".
fn letter_cost(c: Char, number: Numeral) -> Int? {
  is_roman = c.lower_ascii() is 'i' | 'v' | 'x' | 'l' | 'c' | 'd' | 'm'
  if is_roman and number.text() == "{c}" { return 0 }
  if digit_like(c) == number.value { 1 } else { none }
}

// Returns how many errors it takes for a symbol to be in only one of the lines.
fn skip_cost(symbol: Symbol) -> Int? {
  if symbol is :text(_) { 1 } else { none }
}

// Whether the edit distance is at most `limit`. Only the cells within `limit` of the diagonal can
// be that small, so the others are never worked out, and the time is linear in the lines' length.
fn is_within(a: [Symbol], b: [Symbol], limit: Size, cost: pure fn(Symbol, Symbol) -> Int?) -> Bool {
  if (a.size - b.size).abs() > limit { return false }
  too_many = Int(limit) + 1

  // row[j] is the distance from the part of a that's done to b[..j].
  var row = List.filled(b.size + 1, too_many)
  row[0] = 0
  for j in 0..min(limit, b.size) {
    row[j + 1] = min(row[j] + (skip_cost(b[j]) else too_many), too_many)
  }

  for i, symbol in a {
    skip = skip_cost(symbol) else too_many
    first = max(i - limit, 0)
    var diagonal = row[first]
    row[first] = if first == 0 { min(diagonal + skip, too_many) } else { too_many }
    var best = row[first]
    for j in first..min(i + limit + 1, b.size) {
      changed = diagonal + (cost(symbol, b[j]) else too_many)
      skipped = min(row[j + 1] + skip, row[j] + (skip_cost(b[j]) else too_many))
      diagonal = row[j + 1]
      row[j + 1] = min(min(changed, skipped), too_many)
      best = min(best, row[j + 1])
    }

    if best > limit { return false }
  }

  row[b.size] <= limit
}
