// Tells running headers and footers from body lines that happen to recur, such as a speaker's name
// in a play or a closing brace in a listing.
import ./comparison { are_copies, are_repeats, errors_saved_without }
import ./edge_line { EdgeLine }
import ./selection { Selection }
import ./sequence { run_length }
import ./survey { Survey }

// A place on the page is set aside for running lines if this share of the nearby pages have one
// there. That leaves room for the pages that open chapters, which have none.
const reserved_percent = 60

// Lines with fewer symbols than this often recur by chance.
const short_line_symbols = 10

// A run has to be this much longer if its line is short, or isn't at the very edge.
const doubtful_extra_pages = 2

// Whether enough nearby pages have the line in the same place. Its numbers may have advanced.
pub fn has_enough_copies(survey: Survey, line: EdgeLine) -> Bool {
  require line.page < survey.pages.size
  claim never panics

  not line.pattern.is_blank() and survey.is_enough(pages_with_copy(survey, line).size)
}

// Whether enough nearby pages have the line in the same place, with the very same numbers.
pub fn has_enough_repeats(survey: Survey, line: EdgeLine) -> Bool {
  require line.page < survey.pages.size
  claim never panics

  repeating = survey.neighbors_with(
    line.page,
    other => line.is_level_with(other) and are_repeats(survey, line, other),
  )
  survey.is_enough(repeating.size)
}

// Whether one of the recurring lines is too regular to be there by chance.
pub fn is_regular(survey: Survey, line: EdgeLine, recurring: Selection) -> Bool {
  require line.page < survey.pages.size
  claim never panics

  if line.pattern.has_words() {
    is_in_reserved_place(survey, line, recurring) or is_in_unbroken_run(survey, line)
  } else {
    // A ruled line is the same in every chapter. A listing's "/**" and "*/" can keep step with the
    // pages for a while, or fill one place between them.
    is_most(survey, line.page, pages_with_copy(survey, line))
  }
}

// Whether a page and some of its neighbors are enough of the nearby pages to set a place aside.
fn is_most(survey: Survey, page: Size, neighbors: [Size]) -> Bool {
  (neighbors.size + 1) * 100 >= (survey.neighbors(page).size + 1) * reserved_percent
}

// Returns the nearby pages that have the same line in the same place.
fn pages_with_copy(survey: Survey, line: EdgeLine) -> List<Size> {
  survey.neighbors_with(
    line.page,
    other => line.is_level_with(other)
      and are_copies(survey, line, other)
      and not is_title_of(survey, line, other),
  )
}

// "Index" is one error from "Index x", but it's no copy of the headers that come after it.
fn is_title_of(survey: Survey, line: EdgeLine, header: EdgeLine) -> Bool {
  line.page < header.page
    and line.pattern.numbers.size < header.pattern.numbers.size
    and header.pattern.outer_numbers()
      .any(position => errors_saved_without(survey, line, header, position) > 0)
}

fn is_in_reserved_place(survey: Survey, line: EdgeLine, recurring: Selection) -> Bool {
  filled =
    survey.neighbors_with(line.page, other => line.is_level_with(other) and recurring.has(other))
  is_most(survey, line.page, filled)
}

// Whether the line is on every page for a while, or on every left or every right page. Two misread
// copies may not match each other, so the run may be measured from any copy that's close by.
fn is_in_unbroken_run(survey: Survey, line: EdgeLine) -> Bool {
  is_doubtful = is_short(line) or line.depth > 0
  needed = survey.options.min_pages + if is_doubtful { doubtful_extra_pages } else { 0 }
  if has_run_through(survey, line, line.page, needed) { return true }
  for page in survey.neighbors(line.page) {
    if (page - line.page).abs() >= 2 * needed { continue }
    for other in survey.pages[page] {
      if line.is_level_with(other)
          and are_copies(survey, line, other)
          and has_run_through(survey, other, line.page, needed) {
        return true
      }
    }
  }

  false
}

// Whether the line's copies make a run of `needed` pages that includes `page`.
fn has_run_through(survey: Survey, line: EdgeLine, page: Size, needed: Int) -> Bool {
  copies = pages_with_copy(survey, line)
  offset = page - line.page
  [1, 2].any(step => {
    before = run_length(copies, line.page, -step)
    after = run_length(copies, line.page, step)
    before + 1 + after >= needed and offset % step == 0 and -before <= offset / step <= after
  })
}

pub fn is_short(line: EdgeLine) -> Bool { line.pattern.symbols.size < short_line_symbols }
