// Finds running lines that are damaged or out of place on one page, by those on the pages around
// it.
import ./comparison { are_copies, errors_saved_without }
import ./edge_line { EdgeLine }
import ./folio { Folio }
import ./likeness
import ./running
import ./selection { Selection }
import ./survey { Survey }

// Returns the lines that were already found, and the stragglers too.
pub fn include(survey: Survey, folios: [Folio?], found: Selection) -> Selection {
  survey.select(
    line => found.has(line)
      or has_misread_folio(survey, folios, line)
      or is_heading_with_folio(survey, folios, line)
      or has_lookalikes(survey, found, line)
      or is_displaced(survey, found, line)
  )
}

// Such as "Annual Report 18" between pages 12 and 14, but not "Annual Report 2026".
pub fn has_misread_folio(survey: Survey, folios: [Folio?], line: EdgeLine) -> Bool {
  require line.page < survey.pages.size and folios.size == survey.pages.size

  if folios[line.page] is not none or not line.pattern.has_words() { return false }
  headers = survey.neighbors(line.page).filter_map(page => {
    other = try folios[page]
    is_alike = line.is_level_with(other.line)
      and years_in(line) <= years_in(other.line)
      and likeness.matches_if_misnumbered(
        line.pattern,
        other.line.pattern,
        page - line.page,
        survey.options.max_errors,
      )
    if is_alike { other } else { none }
  })

  // A line with no number that comes before all of its headers is the title that they repeat.
  has_earlier = headers.any(each => each.line.page < line.page)
  survey.is_enough(headers.count(each => has_earlier or not lacks_number(survey, line, each)))
}

// Whether a line that reads like a header has nothing in the page number's place. Where the errors
// can't tell, the spaces do: "Notes ?" has a misread number, and "Notes:" has none.
fn lacks_number(survey: Survey, line: EdgeLine, header: Folio) -> Bool {
  saved = errors_saved_without(survey, line, header.line, header.position)
  saved > 0 or (saved == 0 and line.words < header.line.words)
}

fn years_in(line: EdgeLine) -> Int { line.pattern.numbers.count(number => number.may_be_year()) }

// Such as "Chapter 4   45" between chapters 3 and 5, on a page that has 45 at its foot too.
fn is_heading_with_folio(survey: Survey, folios: [Folio?], line: EdgeLine) -> Bool {
  require line.page < folios.size

  not line.pattern.numbers.is_empty()
    and line.pattern.is_heading()
    and folios[line.page] is some(own)
    and own.also_advances_in(survey, line)
}

// Such as "What 1s a Port", whose pattern has a 15 in place of a word.
fn has_lookalikes(survey: Survey, found: Selection, line: EdgeLine) -> Bool {
  if not line.pattern.has_letters { return false }
  alike = survey.neighbors_with(
    line.page,
    other => line.is_level_with(other)
      and likeness.looks_alike(line.ink, other.ink, survey.options.max_errors)
      and found.has(other)
      and not are_copies(survey, line, other),
  )
  survey.is_enough(alike.size)
}

// Such as a header that a stamp has pushed down a line. A chapter's heading can look the same, but
// it either comes before all of the chapter's headers or shares its page with one.
fn is_displaced(survey: Survey, found: Selection, line: EdgeLine) -> Bool {
  // A stamp has few symbols, but it seldom recurs by chance and is no heading.
  is_stamp = line.pattern.numbers.any(number => number.role is :stamp)
  if running.is_short(line) and not is_stamp { return false }
  if survey.pages[line.page].any(other => found.has(other) and are_copies(survey, line, other)) {
    return false
  }

  copies =
    survey.neighbors_with(line.page, other => found.has(other) and are_copies(survey, line, other))
  survey.is_enough(copies.size) and (is_stamp or copies.any(page => page < line.page))
}
