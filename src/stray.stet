// Finds page numbers that are on too few pages to be believed. They give no labels, but they can
// show that a label which would be inferred is wrong.
import ./edge_line { EdgeLine }
import ./folio { Folio }
import ./numeral { Numeral }
import ./stragglers
import ./survey { Survey }

// A line that may hold its page's number. It's likely to if it's worded like a page number or a
// nearby header. Otherwise it may be a heading, such as "Part 3".
pub data Stray { line: read EdgeLine, is_likely: Bool }

pub type Strays { pub readonly pages: List<List<Stray>> }

pub fn Strays.new(survey: Survey, folios: [Folio?]) -> Strays {
  require folios.size == survey.pages.size
  claim result.pages.size == survey.pages.size

  Strays {
    pages: survey.pages.map(lines => lines.filter_map(line => as_stray(survey, folios, line))),
  }
}

fn as_stray(survey: Survey, folios: [Folio?], line: EdgeLine) -> Stray? {
  require line.page < survey.pages.size and folios.size == survey.pages.size

  if folios[line.page] is not none or line.pattern.numbers.is_empty() { return none }
  is_likely = (line.depth == 0 and line.pattern.looks_like_folio())
    or stragglers.has_misread_folio(survey, folios, line)
  is_possible = line.depth == 0 and not line.pattern.outer_numbers().is_empty()
  if is_likely or is_possible { Stray { line, is_likely } } else { none }
}

// Whether a page between these two has another's number in place of its own. That shows a plate or
// a missing page, even if there's one of each and the two ends still agree.
pub fn Strays.has_shifted(self, last_page: Size, next_page: Size, next: Numeral) -> Bool {
  require last_page <= next_page <= @pages.size

  for each in @dissenters(last_page, next_page, next) {
    for page in last_page..=next_page {
      if each.line.pattern.shows(next, page - next_page) { return true }
    }
  }

  false
}

// Whether a page in `start..end` goes on with the sequence that has `last` on `last_page`.
pub fn Strays.has_previous_sequence(
  self,
  last: Numeral,
  last_page: Size,
  start: Size,
  end: Size,
) -> Bool {
  require start <= end <= @pages.size

  @pages[start..end].any(
    strays => strays.any(each => each.line.pattern.shows(last, each.line.page - last_page))
  )
}

// Whether a page from `start` on is likely to have a number that doesn't lead to `next`.
pub fn Strays.has_other_sequence(self, start: Size, next_page: Size, next: Numeral) -> Bool {
  require start <= next_page <= @pages.size

  @dissenters(start, next_page, next).any(
    each => each.is_likely
      and each.line.pattern.numbers.any(number => number.is_whole and not number.may_be_year())
  )
}

fn Strays.dissenters(self, start: Size, next_page: Size, next: Numeral) -> List<Stray> {
  require start <= next_page <= @pages.size

  @pages[start..next_page].flat_map(
    strays => strays.filter(each => not each.line.pattern.shows(next, each.line.page - next_page))
  )
}
