// Says what each page is called in print.
import ./edge_line { EdgeLine }
import ./folio { Folio }
import ./keeping
import ./numeral { Numeral }
import ./options { Options }
import ./reading
import ./stray { Strays }
import ./survey { Survey }
import ./zone { Edge, is_in_zone, is_near_edge }

pub type Label =
  // The page has this number on it, such as 17, xiv or A-3.
  | printed(Text)
  // No number could be read on the page, but this one follows from the pages around it.
  | inferred(Text)
  | unknown

// An inferred number goes in brackets, as it does in a citation.
pub Label is Shown {
  fn text(self) -> Text {
    match self {
      :printed(text) => text
      :inferred(text) => "[{text}]"
      :unknown => "?"
    }
  }
}

// Whether some reading of the pages' printed numbers accounts for every label.
pub spec fn are_borne_out(labels: [Label], pages: [List<Text>], options: Options) -> Bool {
  labels.size == pages.size and any printed: List<Numeral?> {
    are_page_numbers(printed, pages, options)
      and every at in 0..pages.size { is_label_for(labels[at], printed, at, options) }
  }
}

spec fn are_page_numbers(printed: [Numeral?], pages: [List<Text>], options: Options) -> Bool {
  printed.size == pages.size and every at in 0..pages.size {
    if printed[at] is some(number) { is_page_number(pages, at, number, options) }
  }
}

spec fn is_label_for(label: Label, printed: [Numeral?], at: Int, options: Options) -> Bool {
  0 <= at < printed.size and match label {
    :printed(text) => printed[at] is some(number) and number.is_written_as(text)
    :inferred(text) => printed[at] is none and any number: Numeral {
      is_implied(printed, at, number, options) and number.is_written_as(text)
    }
    :unknown => printed[at] is none
  }
}

// An inferred number leads to the next printed one, which is nearby. It also either leads back to
// the last printed one, or counts from a nearby page 1 that lies in the same gap.
spec fn is_implied(printed: [Numeral?], at: Int, number: Numeral, options: Options) -> Bool {
  number.value >= 1
    and (any next in at + 1..printed.size {
      is_gap(printed, at, next) and fits(printed, at, number, next, options)
    })
    and ((any last in 0..at {
      is_gap(printed, last + 1, at) and fits(printed, at, number, last, options)
    }) or (number.value - 1 <= options.nearby_pages and is_gap(printed, at - number.value + 1, at)))
}

spec fn is_gap(printed: [Numeral?], start: Int, end: Int) -> Bool {
  0 <= start <= end <= printed.size and every page in start..end { printed[page] is none }
}

spec fn fits(printed: [Numeral?], at: Int, number: Numeral, other: Int, options: Options) -> Bool {
  0 <= other < printed.size
    and options.are_nearby(at, other)
    and printed[other] is some(shown)
    and number.leads_to(shown, other - at)
}

// A page number stands whole in one of the page's edge zones, and advances on enough nearby pages.
// A page that repeats the number's line in the same place isn't one of those.
spec fn is_page_number(pages: [List<Text>], at: Int, number: Numeral, options: Options) -> Bool {
  0 <= at < pages.size and any row in 0..pages[at].size {
    any edge: Edge {
      is_in_zone(pages[at], row, edge, options)
        and shows(pages[at][row], number, 0, options)
        and 1 + range_list(0, pages.size)
            .count(other => continues(pages, at, row, edge, number, other, options))
          >= options.min_pages
    }
  }
}

// Whether page `other` shows the number that it should, if this line of page `at` has this one.
spec fn continues(
  pages: [List<Text>],
  at: Int,
  row: Int,
  edge: Edge,
  number: Numeral,
  other: Int,
  options: Options,
) -> Bool {
  0 <= at < pages.size
    and 0 <= other < pages.size
    and options.are_nearby(at, other)
    and not zone.has_in_same_place(pages[other], pages[at], row, edge, options)
    and any index in 0..pages[other].size {
      is_near_edge(pages[other], index, options)
        and shows(pages[other][index], number, other - at, options)
    }
}

// Whether a line has the number that belongs `distance` pages after this one.
spec fn shows(line: Text, number: Numeral, distance: Int, options: Options) -> Bool {
  not keeping.is_named(options.keep_always, line) and any shown: Numeral {
    number.leads_to(shown, distance) and any chars: List<Char> {
      reading.is_tidied_from(chars, line) and reading.shows_whole(chars, shown)
    }
  }
}

// Returns each page's label.
pub fn find(pages: [List<Text>], survey: Survey, folios: [Folio?]) -> List<Label> {
  proved require survey.is_of(pages)
  claim are_borne_out(result, pages, survey.options)

  printed = printed_numbers(pages, survey, folios)
  strays = Strays(survey, folios)
  List.filled_by(pages.size, at => label_of(printed, strays, at, survey.options))
}

fn printed_numbers(pages: [List<Text>], survey: Survey, folios: [Folio?]) -> List<Numeral?> {
  proved require survey.is_of(pages)
  claim are_page_numbers(result, pages, survey.options)

  var printed = List<Numeral?>.filled(pages.size, none)
  for at in 0..pages.size {
    if folios[at] is some(found) and advances(pages, at, survey, found.number()) {
      printed[at] = found.number()
    }
  }

  printed
}

fn label_of(printed: [Numeral?], strays: Strays, at: Size, options: Options) -> Label {
  require at < printed.size and strays.pages.size == printed.size
  claim is_label_for(result, printed, at, options)

  if printed[at] is some(number) { return :printed(number.text()) }
  if infer(printed, strays, at, options) is some(number) {
    :inferred(number.text())
  } else {
    :unknown
  }
}

// Fills a gap in the numbers if its two sides agree. If they don't, a page is missing or extra.
fn infer(printed: [Numeral?], strays: Strays, at: Size, options: Options) -> Numeral? {
  require at < printed.size and printed[at] is none and strays.pages.size == printed.size
  claim if result is some(number) { is_implied(printed, at, number, options) }

  var gap_start = max(at - options.nearby_pages, 0)
  end = min(at + options.nearby_pages + 1, printed.size)
  next_page = at + try printed[at..end].find_where(number => number is not none)
  next = try printed[next_page]
  page_one = next_page - next.value + 1
  if printed[gap_start..at].find_last_where(number => number is not none) is some(offset) {
    last_page = gap_start + offset
    last = try printed[last_page]
    if last.advances_to(next, next_page - last_page) {
      if strays.has_shifted(last_page, next_page, next) { return none }
      return last.advanced(at - last_page)
    }

    if not (last_page < page_one <= at) { return none }
    if strays.has_previous_sequence(last, last_page, page_one, next_page) { return none }
    gap_start = last_page + 1
  }

  // A sequence may also begin in the gap, since a title page is counted but has no number.
  if not (gap_start <= page_one <= at) { return none }
  if strays.has_other_sequence(gap_start, next_page, next) { return none }
  if strays.has_shifted(page_one, next_page, next) { return none }
  next.advanced(at - next_page)
}

// Holds a folio to the rule, however it was found.
fn advances(pages: [List<Text>], at: Size, survey: Survey, number: Numeral) -> Bool {
  proved require at < pages.size and survey.is_of(pages)
  claim if result { is_page_number(pages, at, number, survey.options) }

  for line in survey.pages[at] {
    if line.pattern.shows(number, 0) and has_enough_witnesses(pages, survey, line, number) {
      return true
    }
  }

  false
}

fn has_enough_witnesses(
  pages: [List<Text>],
  survey: Survey,
  line: EdgeLine,
  number: Numeral,
) -> Bool {
  proved require survey.is_of(pages) and line.is_from(pages, survey.options)
  claim if result {
    1 + range_list(0, pages.size).count(
      other => continues(pages, line.page, line.index, line.edge, number, other, survey.options)
    ) >= survey.options.min_pages
  }

  prove every page in 0..pages.size {
    if survey.options.are_nearby(line.page, page)
        and survey.pages[page].any(
          other => is_witness(pages, line, number, other, survey.options)
        ) {
      continues(pages, line.page, line.index, line.edge, number, page, survey.options)
    }
  }

  agreeing = survey.neighbors_with(
    line.page,
    other => is_witness(pages, line, number, other, survey.options),
  )
  survey.is_enough(agreeing.size)
}

// Whether `other` has the number that it should, on a page that doesn't just repeat `line`.
fn is_witness(
  pages: [List<Text>],
  line: EdgeLine,
  number: Numeral,
  other: EdgeLine,
  options: Options,
) -> Bool {
  require line.page < pages.size and other.page < pages.size and line.index < pages[line.page].size

  other.pattern.shows(number, other.page - line.page)
    and not zone.repeats(pages[other.page], pages[line.page], line.index, line.edge, options)
}
