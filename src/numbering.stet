// Sorts the numbers near the edges into page numbers, and the things that pass for them.
import ./candidate
import ./comparison { are_copies }
import ./edge_line { EdgeLine }
import ./folio { Folio }
import ./selection { Selection }
import ./sequence { run_length }
import ./stamp { Stamps }
import ./survey { Survey }
import ./weight

pub data Numbering {
  // Each page's own number, or its stamp if it has no other.
  folios: List<Folio?>,
  // The page numbers of something like a letter that's bound into a report. Each is outweighed, but
  // counts up in one place and would otherwise be its page's folio.
  bound_in: Selection,
  // Lone numbers that are outweighed and don't count up, and so are taken for a table's cells.
  cells: Selection,
  // The stamped lines that would give their pages' folios, if stamps weren't left out.
  stamps: Selection = Selection(),
}

pub fn Numbering.has_folio_in(self, line: EdgeLine) -> Bool {
  require line.page < @folios.size

  @folios[line.page] is some(found) and found.line.is_same_line(line)
}

// A stamp advances on every page, so it would hide a number that takes more finding, as a short
// chapter's does. So what's found without the stamps comes first.
pub fn find(survey: Survey, stamps: Stamps?) -> Numbering {
  proved require if stamps is some(found) { found.unstamped.pages.size == survey.pages.size }
  claim result.folios.size == survey.pages.size

  as_stamped = sort_out(survey)
  Stamps { lines: stamped, unstamped } = stamps else return as_stamped
  own = sort_out(unstamped)
  Numbering {
    folios: List.filled_by(
      survey.pages.size,
      page => as_printed(survey.pages[page], own.folios[page]) else as_stamped.folios[page],
    ),
    bound_in: own.bound_in,
    cells: survey.select(line => own.cells.has(line) and not stamped.has(line)),
    stamps: survey.select(line => as_stamped.has_folio_in(line) and stamped.has(line)),
  }
}

fn sort_out(survey: Survey) -> Numbering {
  claim result.folios.size == survey.pages.size

  var candidates =
    survey.pages.map(lines => lines.flat_map(line => candidate.find_in(survey, line)))
  outweighed = weight.outweighed(survey, candidates)
  for edit rivals in candidates { candidate.sort_best_first(edit rivals) }

  cells = survey.select(line => outweighed.has(line) and not counts_up(survey, line))
  bound_in = survey.select(
    line => outweighed.has(line)
      and not cells.has(line)
      and candidates[line.page].first() is some(best)
      and best.line.is_same_line(line)
  )
  Numbering { folios: folio.find(survey, candidates, outweighed), bound_in, cells }
}

// Whether a lone number advances in one place on enough successive pages, as cells seldom do.
fn counts_up(survey: Survey, line: EdgeLine) -> Bool {
  require line.page < survey.pages.size

  lone = line.pattern.lone_number() else return false
  advanced = sequence.pages_continuing(
    survey,
    line.page,
    lone,
    other => line.is_level_with(other) and are_copies(survey, line, other),
  )
  survey.is_enough(run_length(advanced, line.page, -1) + run_length(advanced, line.page, 1))
}

// Finds a folio again among a page's lines as they were printed.
fn as_printed(lines: [EdgeLine], found: Folio?) -> Folio? {
  own = try found
  line = try lines.first_where(each => each.is_same_line(own.line))
  position = try line.pattern.numbers.find_where(
    number => number.is_whole and number.numeral == own.number()
  )
  Folio { line, position }
}
