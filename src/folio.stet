// Finds each page's folio, which is the printer's word for a page number.
import ./candidate { Candidate }
import ./comparison { are_copies, is_repeated_on }
import ./edge_line { EdgeLine }
import ./numeral { Numeral }
import ./selection { Selection }
import ./sequence
import ./survey { Survey }

// `position` says which of the line's numbers it is.
pub data Folio { line: EdgeLine, position: Size } where position < line.pattern.numbers.size

pub fn Folio.number(self) -> read Numeral { @line.pattern.numbers[@position].numeral }

fn Folio.ends_line(self) -> Bool {
  @position == @line.pattern.numbers.size - 1 and @line.pattern.symbols.last() is some(:number(_))
}

// Takes each page's candidates, best first. The folio is the first that isn't outweighed, or else
// the number that the other pages' folios predict.
pub fn find(survey: Survey, candidates: [List<Candidate>], outweighed: Selection) -> List<Folio?> {
  require candidates.size == survey.pages.size
  claim result.size == survey.pages.size

  regular = candidates.map(rivals => {
    best = try rivals.first_where(each => not outweighed.has(each.line))
    some(Folio { line: best.line, position: best.position })
  })

  List.filled_by(
    regular.size,
    page => regular[page] else odd_folio(survey, regular, outweighed, page),
  )
}

// Whether a line has the folio's number too, and not by chance, since it advances there as well.
pub fn Folio.also_advances_in(self, survey: Survey, line: EdgeLine) -> Bool {
  candidate.find_in(survey, line).any(each => each.number().follows(@number(), 0))
}

// Looks for the number that a page's neighbors predict, on a line that reads unlike theirs. Only
// regular folios are asked, so numbered footnotes or headings can't vouch for each other.
fn odd_folio(survey: Survey, regular: [Folio?], outweighed: Selection, at: Size) -> Folio? {
  require at < survey.pages.size and regular.size == survey.pages.size

  // If the page has a number of its own at the very edge, "Part 2" is a heading. A number that
  // advances there on enough pages has already been weighed, and has lost.
  has_own_number = survey.pages[at].any(
    line => line.is_outermost_bare_number()
      and is_continued_at_very_edge(survey, line)
      and candidate.find_in(survey, line).is_empty()
  )
  var found = List<Folio>()
  for line in survey.pages[at] {
    if outweighed.has(line) or (has_own_number and not line.is_outermost_bare_number()) { continue }
    for position in line.pattern.outer_numbers() {
      odd = Folio { line, position }
      support = survey.neighbors(at).count(
        page => regular[page] is some(usual)
          and is_vouched_for_by(odd, usual)
          and not is_repeated_on(survey, line, page)
      )
      if survey.is_enough(support)
          and (line.is_outermost_bare_number() or fits_in(survey, regular, odd)) {
        found.push(odd)
      }
    }
  }

  found.max_by(odd => odd.line.edge is :bottom)
}

// Whether even one nearby page continues a line's number at its very edge. A total seldom passes.
fn is_continued_at_very_edge(survey: Survey, line: EdgeLine) -> Bool {
  require line.page < survey.pages.size

  line.pattern.numbers.any(
    number => not sequence
      .pages_continuing(
        survey,
        line.page,
        number.numeral,
        other => other.depth == 0 and not is_repeated_on(survey, line, other.page),
      )
      .is_empty()
  )
}

// Whether a regular folio predicts this one, and there's a reason for their lines to differ.
fn is_vouched_for_by(odd: Folio, usual: Folio) -> Bool {
  odd.line.pattern.numbers[odd.position].follows(usual.number(), odd.line.page - usual.line.page)
    and (may_number_opening_page(odd) or has_new_title(odd, usual))
}

// A chapter's first page often has just its number, at the very edge. But a 1 at the top of page 1
// may be the chapter's own.
fn may_number_opening_page(odd: Folio) -> Bool {
  odd.line.is_outermost_bare_number() and (odd.number().value != 1 or odd.line.edge is :bottom)
}

// A short chapter's title may be in only one header. But page 1 often has no header, and begins
// with "Part 1" or ends with footnote 1.
fn has_new_title(odd: Folio, usual: Folio) -> Bool {
  odd.line.is_level_with(usual.line)
    and odd.line.pattern.has_letters
    and usual.line.pattern.has_letters
    and odd.number().value != 1
}

// A body line may begin or end with its page's number by chance. A header has the number at the
// same end as those two pages away, which are on the same side of the book. If those have one
// title, the chapter hasn't changed, so it has to be about as long as they are.
fn fits_in(survey: Survey, regular: [Folio?], odd: Folio) -> Bool {
  var same_side = List<Folio>()
  for page in [odd.line.page - 2, odd.line.page + 2] {
    if regular.get(page) is some(some(usual)) and is_vouched_for_by(odd, usual) {
      same_side.push(usual)
    }
  }

  if same_side is [before, after]
      and are_copies(survey, before.line, after.line)
      and not is_about_as_long(odd.line, before.line) {
    return false
  }

  same_side.is_empty() or same_side.any(usual => usual.ends_line() == odd.ends_line())
}

fn is_about_as_long(line: EdgeLine, usual: EdgeLine) -> Bool {
  (line.pattern.symbols.size - usual.pattern.symbols.size).abs() <= usual.pattern.symbols.size / 2
}
