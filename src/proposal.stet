// Lists every reason to take a line for a header or a footer. These are guesses, so removal.stet
// still holds each line to the rule.
import ./numbering { Numbering }
import ./overlap
import ./padding
import ./running
import ./selection { Selection }
import ./stragglers
import ./survey { Survey }

pub fn lines_to_remove(survey: Survey, numbers: Numbering) -> Selection {
  require numbers.folios.size == survey.pages.size

  // A table's cells advance only by chance, so one has to be repeated with the same number.
  recurring = survey.select(line => if numbers.cells.has(line) {
    running.has_enough_repeats(survey, line)
  } else {
    running.has_enough_copies(survey, line)
  })

  // A line goes if it numbers the pages in any way, or recurs as steadily as a header does.
  regular = survey.select(
    line => numbers.has_folio_in(line)
      or numbers.bound_in.has(line)
      or numbers.stamps.has(line)
      or (recurring.has(line) and running.is_regular(survey, line, recurring))
  )

  // So do damaged or misplaced copies of those lines, and the blank lines around them all.
  var proposed = stragglers.include(survey, numbers.folios, regular)
  padding.add(survey, edit proposed)
  overlap.settle(survey, proposed)
}
