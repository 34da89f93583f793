// Tells a supplement's page S7 from a misread 57, by the pages around it.
import ./edge_line { EdgeLine }
import ./pattern { Number }
import ./selection { Selection }
import ./survey { Survey }

// Returns the lines in which a letter that was read as a digit is really a number's section.
pub fn find(survey: Survey) -> Selection {
  survey.select(line => has_lettered_number(survey, line))
}

// Only the first and the last are tried, or a long row of part numbers would take quadratic time.
fn has_lettered_number(survey: Survey, line: EdgeLine) -> Bool {
  require line.page < survey.pages.size

  doubtful = line.pattern.numbers.filter(number => number.lettered is not none)
  (doubtful.first() is some(first) and is_lettered(survey, line.page, first))
    or (doubtful.last() is some(last) and is_lettered(survey, line.page, last))
}

// Whether a number advances behind the same letter, and no nearby page has a digit in its place.
fn is_lettered(survey: Survey, page: Size, number: Number) -> Bool {
  require page < survey.pages.size

  own = number.lettered else return false
  with_letter = survey.neighbors_with(
    page,
    line => line.pattern.numbers.any(
      other => other.lettered is some(next) and own.advances_to(next, line.page - page)
    ),
  )
  with_digit = survey.neighbors_with(
    page,
    line => line.pattern.numbers.any(
      other => other.lettered is none and other.follows(number.numeral, line.page - page)
    ),
  )
  survey.is_enough(with_letter.size) and with_digit.is_empty()
}
