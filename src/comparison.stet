// Compares a survey's edge lines with each other, allowing as many errors as its options do.
import ./edge_line { EdgeLine }
import ./lettering
import ./likeness
import ./pattern { Pattern }
import ./survey { Survey }

// Whether two lines at the same edge read the same, but for advancing numbers and scanning errors.
pub inline fn are_copies(survey: Survey, a: EdgeLine, b: EdgeLine) -> Bool {
  are_copies_at(survey, a, b, b.page - a.page)
}

inline fn are_copies_at(survey: Survey, a: EdgeLine, b: EdgeLine, distance: Int) -> Bool {
  a.edge == b.edge
    and (likeness.matches(a.pattern, b.pattern, distance, survey.options.max_errors)
      or lettering.matches(a.pattern, b.pattern, distance, survey.options.max_errors))
    and not (a.is_kept_always() or b.is_kept_always())
    and not are_different_captions(a.pattern, b.pattern)
}

// Whether two captions differ in their numbers. Comparing their lines a symbol at a time can miss
// that, since the a of "Figure 3a and" also matches the one in "Figure 3 and".
fn are_different_captions(a: Pattern, b: Pattern) -> Bool {
  if not (a.is_heading() and b.is_heading()) { return false }
  own = a.symbols.filter(symbol => symbol.is_in_heading_number())
  theirs = b.symbols.filter(symbol => symbol.is_in_heading_number())
  own != theirs and (own + theirs).any(symbol => symbol is :caption(_))
}

// Whether a page has this very line at the same edge, and so doesn't continue its numbers. The copy
// may have been pushed out of place, so it counts unless the line's own place has later numbers.
pub fn is_repeated_on(survey: Survey, line: EdgeLine, page: Size) -> Bool {
  require page < survey.pages.size

  lines = survey.pages[page]
  lines.any(other => are_repeats(survey, line, other))
    and not lines.any(
      other => line.is_level_with(other)
        and are_copies(survey, line, other)
        and not are_repeats(survey, line, other)
    )
}

// Whether two lines at the same edge read the same, numbers and all, but for scanning errors.
pub fn are_repeats(survey: Survey, a: EdgeLine, b: EdgeLine) -> Bool {
  are_copies_at(survey, a, b, 0)
}

// How many fewer errors it takes to read a line as a header without one of its numbers, than as the
// header with that number misread.
pub fn errors_saved_without(
  survey: Survey,
  line: EdgeLine,
  header: EdgeLine,
  position: Size,
) -> Int {
  likeness.errors_saved(
    line.pattern.symbols,
    header.pattern.symbols,
    header.pattern.without_number(position),
    header.page - line.page,
    survey.options.max_errors,
  )
}

// Whether two headings at the same edge go on in the same way, with a number that has advanced.
pub fn are_copies_after_heading(survey: Survey, a: EdgeLine, b: EdgeLine) -> Bool {
  a.edge == b.edge
    and likeness.matches_after_heading(
      a.pattern,
      b.pattern,
      b.page - a.page,
      survey.options.max_errors,
    )
}
