// Decides whether two lines on different pages are copies of one running line.
import ./character { digit_like, seen_as }
import ./numeral { Numeral }
import ./pattern { Pattern, Symbol }
import ./resemblance { Costs, errors }

// Short lines get fewer errors, or any two short words would match.
const symbols_per_error = 5

// Whether `b`, which is `distance` pages after `a`, is the same line but for advancing numbers and
// small scanning errors.
pub fn matches(a: Pattern, b: Pattern, distance: Int, max_errors: Size) -> Bool {
  claim result == resemblance.reads_the_same(a.symbols, b.symbols, distance, max_errors, false)

  read_the_same(a.symbols, b.symbols, distance, max_errors)
}

pub fn read_the_same(a: [Symbol], b: [Symbol], distance: Int, max_errors: Size) -> Bool {
  claim result == resemblance.reads_the_same(a, b, distance, max_errors, false)

  is_within(a, b, allowance(a, b, max_errors), distance, forgives_numbers: false)
}

// Like `matches`, but a wrong number counts as one scanning error.
pub fn matches_if_misnumbered(a: Pattern, b: Pattern, distance: Int, max_errors: Size) -> Bool {
  claim result == resemblance.reads_the_same(a.symbols, b.symbols, distance, max_errors, true)

  is_within(
    a.symbols,
    b.symbols,
    allowance(a.symbols, b.symbols, max_errors),
    distance,
    forgives_numbers: true,
  )
}

// How much closer a line is to `shortened` than to `header`, in which a wrong number is one error.
pub fn errors_saved(
  line: [Symbol],
  header: [Symbol],
  shortened: [Symbol],
  distance: Int,
  max_errors: Size,
) -> Int {
  limit = allowance(line, header, max_errors)
  count_errors(line, header, limit, distance, forgives_numbers: true)
    - count_errors(line, shortened, limit, distance, forgives_numbers: false)
}

// Whether two headings go on in the same way, with a number that has advanced, as in "Chapter 3,
// page 44" and "Chapter 4, page 45". Their own numbers aren't compared.
pub fn matches_after_heading(a: Pattern, b: Pattern, distance: Int, max_errors: Size) -> Bool {
  claim result == resemblance.advances_after_heading(a.symbols, b.symbols, distance, max_errors)

  i = a.symbols.find_last_where(symbol => symbol.is_in_heading_number()) else return false
  j = b.symbols.find_last_where(symbol => symbol.is_in_heading_number()) else return false
  read_the_same(a.symbols[i + 1..], b.symbols[j + 1..], distance, max_errors)
    and not read_the_same(a.symbols[i + 1..], b.symbols[j + 1..], 0, max_errors)
}

// The widest sense in which one line's pattern recurs in another. They either read the same, or a
// number has advanced at one end of the first, whatever title stands beside it, or after a heading.
pub fn shares_pattern(a: Pattern, b: Pattern, distance: Int, max_errors: Size) -> Bool {
  claim result == resemblance.recurs_as(a.symbols, b.symbols, distance, max_errors)

  if matches_if_misnumbered(a, b, distance, max_errors) { return true }
  for at, symbol in a.symbols {
    if symbol is :number(number) and a.is_outer(at, number) and has_successor(b, number, distance) {
      return true
    }
  }

  matches_after_heading(a, b, distance, max_errors)
}

// Compares lines by their characters, since a lookalike or a space can change how a word is read.
pub fn looks_alike(a: [Char], b: [Char], max_errors: Size) -> Bool {
  claim result == resemblance.looks_the_same(a, b, max_errors)

  if a.size != b.size { return false }
  var swapped = 0
  for at, c in a {
    if c == b[at] { continue }
    if seen_as(c) is none or seen_as(c) != seen_as(b[at]) { return false }
    swapped += 1
  }

  swapped <= min(max_errors, a.size / symbols_per_error)
}

fn has_successor(line: Pattern, number: Numeral, distance: Int) -> Bool {
  line.symbols.any(symbol => symbol is :number(other) and number.advances_to(other, distance))
}

fn allowance(a: [Symbol], b: [Symbol], max_errors: Size) -> Size {
  min(max_errors, min(a.size, b.size) / symbols_per_error)
}

// Returns how many errors it takes to read one symbol as another, or none if the difference is one
// of meaning. So rows of a table don't match just because few of their digits differ.
fn change_cost(a: Symbol, b: Symbol, distance: Int) -> Int? {
  match (a, b) {
    (:text(x), :text(y)) => if x == y { 0 } else { 1 }
    (:text(x) | :exact(x) | :caption(x), :text(y) | :exact(y) | :caption(y)) => if x == y {
      0
    } else {
      none
    }
    (:number(x), :number(y)) => number_cost(x, y, distance)
    (:number(x) | :heading(x), :number(y) | :heading(y)) => heading_cost(x, y)
    (:number(number) | :heading(number), :text(c)) => letter_cost(c, number)
    (:text(c), :number(number) | :heading(number)) => letter_cost(c, number)
    (:exact(_) | :caption(_), _) | (_, :exact(_) | :caption(_)) => none
  }
}

fn number_cost(a: Numeral, b: Numeral, distance: Int) -> Int? {
  if a.value == b.value or a.advances_to(b, distance) { 0 } else { none }
}

// The other number may be a plain one, if the heading's word was misread on that page.
fn heading_cost(a: Numeral, b: Numeral) -> Int? {
  if a.value == b.value and a.prefix == b.prefix { 0 } else { none }
}

fn is_wrong_number(a: Symbol, b: Symbol) -> Bool {
  (a is :number(_) or b is :number(_)) and a is not :heading(_) and b is not :heading(_)
}

// A letter turns into a number if it's misread, as in "Rep0rt", or split off, as in "Annua l".
fn letter_cost(c: Char, number: Numeral) -> Int? {
  if number.is_letter(c) { return 0 }
  if digit_like(c) == number.value { 1 } else { none }
}

// Returns how many errors it takes for a symbol to be in only one of the lines.
fn skip_cost(symbol: Symbol) -> Int? {
  if symbol is :text(_) { 1 } else { none }
}

fn is_within(a: [Symbol], b: [Symbol], limit: Size, distance: Int, forgives_numbers: Bool) -> Bool {
  count_errors(a, b, limit, distance, forgives_numbers) <= limit
}

// Returns the edit distance, or one more than `limit` if it's over that. Only the cells within
// `limit` of the diagonal can be that small, so the others are never worked out, and the time is
// linear in the lines' length.
fn count_errors(
  a: [Symbol],
  b: [Symbol],
  limit: Size,
  distance: Int,
  forgives_numbers: Bool,
) -> Int {
  spec costs = Costs { distance, forgives_numbers, too_many: limit + 1 }

  claim result == errors(a, b, a.size, b.size, costs)

  too_many = Int(limit) + 1
  if (a.size - b.size).abs() > limit { return too_many }

  // A table's cells are compared very often, and are too short to be allowed an error.
  if a is [:number(x)] and b is [:number(y)] and limit == 0 {
    return number_cost(x, y, distance) else too_many
  }

  // row[j] is the distance from the part of a that's done to b[..j].
  var row = List.filled(b.size + 1, too_many)
  row[0] = 0
  for j in 0..min(limit, b.size) {
    invariant every k in 0..=j { row[k] == errors(a, b, 0, k, costs) }
    invariant every k in j + 1..=b.size { row[k] == too_many }

    row[j + 1] = min(row[j] + (skip_cost(b[j]) else too_many), too_many)
  }

  for i, symbol in a {
    invariant every k in max(i - limit, 0)..=b.size { row[k] == errors(a, b, i, k, costs) }

    skip = skip_cost(symbol) else too_many
    first = max(i - limit, 0)
    var diagonal = row[first]
    row[first] = if first == 0 { min(diagonal + skip, too_many) } else { too_many }
    var best = row[first]
    for j in first..min(i + limit + 1, b.size) {
      invariant diagonal == errors(a, b, i, j, costs)
      invariant every k in first..=j { row[k] == errors(a, b, i + 1, k, costs) }
      invariant every k in first..=j { best <= errors(a, b, i + 1, k, costs) }
      invariant every k in j + 1..=b.size { row[k] == errors(a, b, i, k, costs) }

      is_forgiven = forgives_numbers and is_wrong_number(symbol, b[j])
      changed =
        diagonal + (change_cost(symbol, b[j], distance) else if is_forgiven { 1 } else { too_many })
      prove changed == diagonal + resemblance.to_change(a[i], b[j], costs)
      skipped = min(row[j + 1] + skip, row[j] + (skip_cost(b[j]) else too_many))
      diagonal = row[j + 1]
      row[j + 1] = min(min(changed, skipped), too_many)
      prove row[j + 1] == errors(a, b, i + 1, j + 1, costs)
      best = min(best, row[j + 1])
    }

    if best > limit {
      proof errors_never_fall(a, b, i + 1, a.size, b.size, costs)
      return too_many
    }
  }

  row[b.size]
}

// Once a whole row has too many errors, so has every cell below it.
proof fn errors_never_fall(a: [Symbol], b: [Symbol], row: Int, i: Int, j: Int, costs: Costs) {
  require costs.too_many >= 1 and 1 <= row <= i <= a.size and 0 <= j <= b.size
  require every k in 0..=b.size { errors(a, b, row, k, costs) == costs.too_many }
  decreases i + j
  claim errors(a, b, i, j, costs) == costs.too_many

  if i > row {
    errors_never_fall(a, b, row, i - 1, j, costs)
    if j > 0 {
      errors_never_fall(a, b, row, i, j - 1, costs)
      errors_never_fall(a, b, row, i - 1, j - 1, costs)
    }
  }
}
