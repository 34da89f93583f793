// Weighs a number that's alone on its line against the others on its page. Text can't always tell
// a table's cell from a page number, but cells seldom keep step with the pages for long.
import ./candidate { Candidate }
import ./comparison { are_copies, is_repeated_on }
import ./edge_line { EdgeLine }
import ./numeral { Numeral }
import ./selection { Selection }
import ./sequence
import ./survey { Survey }

// A rival has to advance over this many times as many pages.
const margin = 2

// Returns the lines whose lone number is outweighed. Each page has its own list of candidates.
pub fn outweighed(survey: Survey, candidates: [List<Candidate>]) -> Selection {
  require candidates.size == survey.pages.size

  survey.select(line => is_outweighed(survey, candidates, line))
}

fn is_outweighed(survey: Survey, candidates: [List<Candidate>], line: EdgeLine) -> Bool {
  require line.page < survey.pages.size and candidates.size == survey.pages.size

  lone = line.pattern.lone_number() else return false
  needed = margin * weight(survey, candidates, line, lone)
  if needed > survey.neighbors(line.page).size + 1 { return false }
  for other in survey.pages[line.page] {
    for rival in rivals_in(other, candidates[line.page]) {
      if not rival.advances_to(lone, 0) and weight(survey, candidates, other, rival) >= needed {
        return true
      }
    }
  }

  false
}

// Returns the numbers that begin or end a line, and its likeliest candidate. Weighing all of a long
// row's numbers would take quadratic time.
fn rivals_in(line: EdgeLine, candidates: [Candidate]) -> List<Numeral> {
  var numbers = line.pattern.outer_numbers().map(at => line.pattern.numbers[at])
  on_line = candidates.filter(each => each.line.index == line.index and each.number().may_be_own())
  if on_line.max_by(each => each.support) is some(best) { numbers.push_unique(best.number()) }
  numbers.filter(number => number.may_be_own()).map(number => number.numeral)
}

// Counts the nearby pages over which a line's number advances, along with its own page.
fn weight(survey: Survey, candidates: [List<Candidate>], line: EdgeLine, number: Numeral) -> Int {
  require line.page < survey.pages.size and candidates.size == survey.pages.size

  others = sequence.pages_continuing(
    survey,
    line.page,
    number,
    other => is_in_series(survey, candidates[other.page], line, number, other)
      and not is_either_repeated(survey, line, other),
  )
  others.size + 1
}

// Lines that take each other's place needn't be sought on each other's pages, which is slow.
fn is_either_repeated(survey: Survey, a: EdgeLine, b: EdgeLine) -> Bool {
  if a.is_level_with(b) and a.pattern.numbers != b.pattern.numbers { return false }
  is_repeated_on(survey, a, b.page) or is_repeated_on(survey, b, a.page)
}

// Whether a line that has the right number is likely to have it as `line` does, and not by chance.
fn is_in_series(
  survey: Survey,
  candidates: [Candidate],
  line: EdgeLine,
  number: Numeral,
  other: EdgeLine,
) -> Bool {
  distance = other.page - line.page
  if candidates.any(each => each.number().follows(number, distance)) { return true }

  // A short chapter has a title of its own, and an opening page may have its number alone.
  may_be_folio = other.is_outermost_bare_number()
    or (other.pattern.has_letters and (other.depth == 0 or line.is_level_with(other)))
  is_outer =
    other.pattern.outer_numbers().any(at => other.pattern.numbers[at].follows(number, distance))
  (may_be_folio and is_outer) or are_copies(survey, line, other)
}
