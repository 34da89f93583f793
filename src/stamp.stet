// Finds serial stamps such as "ACME000507", and reads the pages as they were before they got them.
import ./candidate
import ./edge_line { EdgeLine }
import ./numeral { Numeral }
import ./pattern { Pattern }
import ./selection { Selection }
import ./survey { Survey }

// `unstamped` is the survey as it would be without the stamps that are in `lines`.
pub data Stamps { lines: Selection, unstamped: Survey }

// Returns none if the document has no serial stamps.
pub fn find(pages: [List<Text>], survey: Survey) -> Stamps? {
  proved require survey.is_of(pages)
  claim if result is some(found) { found.unstamped.fits(pages) }

  lines = survey.select(line => has_serial(survey, line))
  if lines.is_empty() { return none }
  unstamped = survey.with_patterns(line => if lines.has(line) {
    without_stamp(survey, line, pages[line.page][line.index])
  } else {
    line.pattern
  })

  Stamps { lines, unstamped }
}

// Whether a line has a stamp that advances, as a large figure in a table doesn't. Only the first
// and the last are tried, or a long row of such figures would take quadratic time.
fn has_serial(survey: Survey, line: EdgeLine) -> Bool {
  require line.page < survey.pages.size

  numbers = line.pattern.numbers
  first = numbers.first_where(number => number.role is :stamp) else return false
  is_serial(survey, line.page, first.numeral)
    or (numbers.last_where(number => number.role is :stamp) is some(last)
      and is_serial(survey, line.page, last.numeral))
}

fn is_serial(survey: Survey, page: Size, number: Numeral) -> Bool {
  require page < survey.pages.size

  continuing = survey.neighbors_with(
    page,
    line => line.pattern.numbers.any(
      other => other.role is :stamp and other.follows(number, line.page - page)
    ),
  )
  survey.is_enough(continuing.size)
}

// If a line recurs and nothing else in it advances, as in "Exhibit 12, ACME000507", it's all stamp.
// Otherwise the stamp is one word of it, and the rest may hold the page number.
fn without_stamp(survey: Survey, line: EdgeLine, text: Str) -> Pattern {
  require line.page < survey.pages.size

  advancing = candidate.find_in(survey, line)
  if not advancing.is_empty() and advancing.all(each => each.number().role is :stamp) {
    return Pattern.of("")
  }

  words = text.words().filter(word => not Pattern.of(word).numbers.any(each => each.role is :stamp))
  Pattern.of(words.join(" "))
}
