// Says what each page is called in print.
import ./folio { Folio }
import ./numeral { Numeral }
import ./options { Options }
import ./pattern { Pattern }
import ./survey { Survey }
import ./zone { is_near_edge }

pub type Label =
  // The page has this number on it, such as 17, xiv or A-3.
  | printed(Text)
  // No number could be read on the page, but this one follows from the pages around it.
  | inferred(Text)
  | unknown

// An inferred number goes in brackets, as it does in a citation.
pub Label is Shown {
  fn text(self) -> Text {
    match self {
      :printed(text) => text
      :inferred(text) => "[{text}]"
      :unknown => "?"
    }
  }
}

pub spec fn is_borne_out(label: Label, pages: [List<Text>], at: Size, options: Options) -> Bool {
  if label is :printed(text) {
    any number: Numeral {
      is_page_number(pages, at, number, options) and number.text() == text
    }
  } else {
    true
  }
}

// A page number is in one of the page's edge zones, and advances on enough nearby pages.
spec fn is_page_number(pages: [List<Text>], at: Size, number: Numeral, options: Options) -> Bool {
  agrees(pages, at, number, at, options)
    and 1 + range_list(0, pages.size)
        .count(other => options.are_nearby(at, other) and agrees(pages, at, number, other, options))
      >= options.min_pages
}

// Whether page `other` shows the number that it should, if page `at` has this one.
spec fn agrees(
  pages: [List<Text>],
  at: Size,
  number: Numeral,
  other: Int,
  options: Options,
) -> Bool {
  0 <= other < pages.size and any row in 0..pages[other].size {
    is_near_edge(pages[other], row, options)
      and Pattern.of(pages[other][row]).numbers.any(shown => shown.follows(number, other - at))
  }
}

pub fn label_of(pages: [List<Text>], at: Size, survey: Survey, folios: [Folio?]) -> Label {
  proved require at < pages.size and survey.is_of(pages)
  claim is_borne_out(result, pages, at, survey.options)

  if folios[at] is some(found) and advances(pages, at, survey, found.number()) {
    return :printed(found.number().text())
  }

  if infer(survey, folios, at) is some(number) { :inferred(number.text()) } else { :unknown }
}

// Fills a gap in the numbers if its two sides agree. If they don't, a page is missing or extra.
fn infer(survey: Survey, folios: [Folio?], at: Size) -> Numeral? {
  numbered =
    survey.neighbors(at).filter_map(page => folios[page].map(found => (page, copy found.number())))
  (next_page, next) = try numbered.first_where(((page, _)) => page > at)
  var gap_start = max(at - survey.options.nearby_pages, 0)
  if numbered.last_where(((page, _)) => page < at) is some((last_page, last)) {
    if last.advances_to(next, next_page - last_page) { return last.advanced(at - last_page) }
    gap_start = last_page + 1
  }

  // A sequence may also begin in the gap, since a title page is counted but has no number.
  page_one = next_page - next.value + 1
  if page_one >= gap_start { next.advanced(at - next_page) } else { none }
}

// Holds a folio to the rule, however it was found.
fn advances(pages: [List<Text>], at: Size, survey: Survey, number: Numeral) -> Bool {
  proved require at < pages.size and survey.is_of(pages)
  claim if result { is_page_number(pages, at, number, survey.options) }

  prove every other in 0..pages.size {
    if survey.pages[other].any(
      line => line.pattern.numbers.any(shown => shown.follows(number, line.page - at))
    ) {
      agrees(pages, at, number, other, survey.options)
    }
  }

  agreeing = survey.neighbors_with(
    at,
    line => line.pattern.numbers.any(shown => shown.follows(number, line.page - at)),
  )
  survey.is_enough(agreeing.size)
    and survey.pages[at].any(line => line.pattern.numbers.any(shown => shown.follows(number, 0)))
}
