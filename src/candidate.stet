// Finds the numbers that could be a page's own, since they advance in copies of their line.
import ./comparison { are_copies, are_copies_after_heading }
import ./edge_line { EdgeLine }
import ./pattern { Number }
import ./sequence
import ./survey { Survey }

// `support` counts the nearby pages on which the number has advanced.
pub data Candidate { line: read EdgeLine, position: Size, support: Size, is_outer: Bool }
  where position < line.pattern.numbers.size

pub fn Candidate.number(self) -> read Number { @line.pattern.numbers[@position] }

// How much the number is presented as a page number.
fn Candidate.standing(self) -> Int {
  match @number().role {
    :alone | :paged | :named => 2
    :plain => if @line.pattern.is_bare_number() { 2 } else { 1 }
    :stamp | :pointer => 0
  }
}

// Several numbers may advance, such as a page number and a serial stamp. One that's presented as a
// page number wins, and then the one that holds over more pages, or is nearer the edge.
pub fn sort_best_first(edit candidates: [Candidate]) {
  candidates.sort_by(
    each => (
      -each.standing(),
      -each.support,
      each.line.depth,
      each.line.pattern.symbols.size,
      not each.is_outer,
    )
  )
}

pub fn find_in(survey: Survey, line: EdgeLine) -> List<Candidate> {
  require line.page < survey.pages.size

  numbers = line.pattern.numbers
  if numbers.is_empty() { return [] }
  is_heading = line.pattern.is_heading()
  support = sequence.support_in_twins(
    survey,
    line,
    other => (are_copies(survey, line, other) and other.pattern.numbers != numbers)
      or (is_heading and are_copies_after_heading(survey, line, other)),
  )

  outer = line.pattern.outer_numbers()
  var found = List<Candidate>()
  for position, count in support {
    if survey.is_enough(count) {
      found.push(Candidate { line, position, support: count, is_outer: outer.has(position) })
    }
  }

  found
}
