// Finds running lines that are damaged or out of place on one page, by those on the pages around
// it.
import ./folio { Folio }
import ./likeness
import ./running
import ./survey { EdgeLine, Selection, Survey }

// Returns the lines that were already found, and the stragglers too.
pub fn include(survey: Survey, folios: [Folio?], found: Selection) -> Selection {
  survey.select(
    line => found.has(line)
      or has_misread_folio(survey, folios, line)
      or is_heading_with_folio(survey, folios, line)
      or has_lookalikes(survey, found, line)
      or is_displaced(survey, found, line)
  )
}

// Such as "Annual Report 18" between pages 12 and 14, but not "Annual Report 2026".
pub fn has_misread_folio(survey: Survey, folios: [Folio?], line: EdgeLine) -> Bool {
  require line.page < survey.pages.size and folios.size == survey.pages.size

  if folios[line.page] is not none or not line.pattern.has_words() { return false }
  survey.is_enough(survey.neighbors(line.page).count(page => {
    other = folios[page] else return false
    line.is_level_with(other.line)
      and years_in(line) <= years_in(other.line)
      and likeness.matches_if_misnumbered(
        line.pattern,
        other.line.pattern,
        page - line.page,
        survey.options.max_errors,
      )
  }))
}

fn years_in(line: EdgeLine) -> Int { line.pattern.numbers.count(number => number.may_be_year()) }

// Such as "Chapter 4   45" between chapters 3 and 5, on a page that has 45 at its foot too.
fn is_heading_with_folio(survey: Survey, folios: [Folio?], line: EdgeLine) -> Bool {
  require line.page < folios.size

  not line.pattern.numbers.is_empty()
    and line.pattern.is_heading()
    and folios[line.page] is some(own)
    and own.is_repeated_in(survey, line)
}

// Such as "What 1s a Port", whose pattern has a 15 in place of a word.
fn has_lookalikes(survey: Survey, found: Selection, line: EdgeLine) -> Bool {
  if not line.pattern.has_letters { return false }
  alike = survey.neighbors_with(
    line.page,
    other => line.is_level_with(other)
      and likeness.looks_alike(line.ink, other.ink, survey.options.max_errors)
      and found.has(other)
      and not survey.are_copies(line, other),
  )
  survey.is_enough(alike.size)
}

// Such as a header that a stamp has pushed down a line. A chapter's heading can look the same, but
// it either comes before all of the chapter's headers or shares its page with one.
fn is_displaced(survey: Survey, found: Selection, line: EdgeLine) -> Bool {
  if running.is_short(line) { return false }
  if survey.pages[line.page].any(other => found.has(other) and survey.are_copies(line, other)) {
    return false
  }

  copies =
    survey.neighbors_with(line.page, other => found.has(other) and survey.are_copies(line, other))
  survey.is_enough(copies.size) and copies.any(page => page < line.page)
}
