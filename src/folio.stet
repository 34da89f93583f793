// Finds each page's folio, which is the printer's word for a page number.
import ./numeral { Numeral }
import ./survey { EdgeLine, Survey }

// `position` says which of the line's numbers it is.
pub data Folio { line: EdgeLine, position: Size } where position < line.pattern.numbers.size

pub fn Folio.number(self) -> read Numeral { @line.pattern.numbers[@position] }

// `support` counts the nearby pages on which the number has advanced.
data Candidate { line: read EdgeLine, position: Size, support: Int }

pub fn find(survey: Survey) -> List<Folio?> { survey.pages.map(lines => best_folio(survey, lines)) }

// Several numbers may advance, such as a page number and a serial stamp. One that's presented as a
// page number wins, and then the one that holds over more pages, or is nearer the edge.
fn best_folio(survey: Survey, lines: [EdgeLine]) -> Folio? {
  candidates = lines.filter_map(line => advancing_number(survey, line))
  best = try candidates.max_by(
    each => (
      each.line.pattern.looks_like_folio(),
      each.support,
      -each.line.depth,
      -each.line.pattern.symbols.size,
    )
  )
  Folio { line: best.line, position: best.position }
}

fn advancing_number(survey: Survey, line: EdgeLine) -> Candidate? {
  numbers = line.pattern.numbers
  if numbers.is_empty() { return none }
  var support = List.filled(numbers.size, 0)
  for page in survey.neighbors(line.page) {
    twin = survey.pages[page].first_where(
      other => survey.are_copies(line, other) and other.pattern.numbers != numbers
    ) else continue
    for position in 0..numbers.size {
      if has_advanced(numbers, position, twin.pattern.numbers, page - line.page) {
        support[position] += 1
      }
    }
  }

  position = try support.find_max_by(count => count)
  if not survey.is_enough(support[position]) { return none }
  Candidate { line, position, support: support[position] }
}

// Only the number in the same position counts, so that "2024 2025 2026" above every page's table
// doesn't seem to advance. That's counted from either end, since a misread letter can add a number.
fn has_advanced(numbers: [Numeral], position: Size, others: [Numeral], distance: Int) -> Bool {
  [position, position + others.size - numbers.size].any(
    at => others.get(at) is some(other) and numbers[position].advances_to(other, distance)
  )
}
