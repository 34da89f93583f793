// Asks which nearby pages continue a number, by having the one that follows from it. Guesses rest
// on these answers, so the check in label.stet asks for itself.
import ./comparison { is_repeated_on }
import ./edge_line { EdgeLine }
import ./numeral { Numeral }
import ./pattern { Number }
import ./survey { Survey }

// Returns the nearby pages that continue a page's number anywhere in a line that passes a test.
pub inline fn pages_continuing(
  survey: Survey,
  page: Size,
  number: Numeral,
  passes: pure fn(EdgeLine) -> Bool,
) -> List<Size> {
  require page < survey.pages.size

  survey.neighbors_with(page, line => line.pattern.shows(number, line.page - page) and passes(line))
}

// Counts, for each of a line's numbers, the nearby pages that continue it in the same position of
// the line's twin. A page's twin is its first line that passes the test.
pub inline fn support_in_twins(
  survey: Survey,
  line: EdgeLine,
  is_twin: pure fn(EdgeLine) -> Bool,
) -> List<Size> {
  require line.page < survey.pages.size

  numbers = line.pattern.numbers
  var support = List<Size>.filled(numbers.size, 0)
  for page in survey.neighbors(line.page) {
    twin = survey.pages[page].first_where(other => is_twin(other)) else continue
    if not line.is_level_with(twin) and is_repeated_on(survey, line, page) { continue }
    for position in 0..numbers.size {
      if has_advanced(numbers, position, twin.pattern.numbers, page - line.page) {
        support[position] += 1
      }
    }
  }

  support
}

// Only the number in the same position counts, so that "2024 2025 2026" above every page's table
// doesn't seem to advance. That's counted from either end, since a misread letter can add a number.
fn has_advanced(numbers: [Number], position: Size, others: [Number], distance: Int) -> Bool {
  require position < numbers.size

  number = numbers[position]
  number.is_whole
    and [position, position + others.size - numbers.size].any(
      at => others.get(at) is some(other) and other.follows(number.numeral, distance)
    )
}

// Counts the steps that can be taken from `start` without leaving `pages`.
pub fn run_length(pages: [Size], start: Size, step: Int) -> Int {
  for taken in 0..pages.size {
    if not pages.any(page => page == start + (taken + 1) * step) { return taken }
  }

  pages.size
}
