// Collects the lines in every page's edge zones, and searches those of nearby pages.
import ./edge_line { EdgeLine }
import ./keeping
import ./mend { Mend }
import ./misread
import ./options { Options }
import ./pattern { Initial, Number, Pattern }
import ./selection { Selection }
import ./stamp
import ./zone { Edge }

// A page has its top zone and then its bottom zone, each from the edge inward.
pub type Survey { pub readonly pages: List<List<EdgeLine>>, pub readonly options: Options }
  claim every at, lines in @pages {
    every line in lines { line.page == at }
  }

pub fn Survey.new(pages: [List<Text>], options: Options) -> Survey {
  claim never panics
  claim result.options == options and result.is_of(pages)

  // Only the pages around it can tell page S7 from a misread 57, so such a line is read again.
  draft = read_pages(pages, options, Selection())
  lettered = draft.select(line => draft.has_lettered_number(line))
  var survey = if lettered.is_empty() { draft } else { read_pages(pages, options, lettered) }

  // So is a page whose number only they can make out, even if a stamp has moved it from their
  // place.
  var mends = misread.find(pages, survey)
  if stamp.leave_out(pages, survey, stamp.find(survey)) is some(unstamped) {
    for line, found in misread.find(pages, unstamped) { mends[line] = found }
  }

  for page in 0..pages.size {
    if survey.pages[page].any(line => mends.has((page, line.index))) {
      survey.pages[page] = read_page(pages, page, options, lettered, mends)
    }
  }

  survey
}

// Only the first and the last are tried, or a long row of part numbers would take quadratic time.
fn Survey.has_lettered_number(self, line: EdgeLine) -> Bool {
  require line.page < @pages.size

  doubtful = line.pattern.numbers.filter(number => number.lettered is not none)
  (doubtful.first() is some(first) and @is_lettered(line.page, first))
    or (doubtful.last() is some(last) and @is_lettered(line.page, last))
}

// Whether a number advances behind the same letter, and no nearby page has a digit in its place.
fn Survey.is_lettered(self, page: Size, number: Number) -> Bool {
  require page < @pages.size

  own = number.lettered else return false
  with_letter = @neighbors_with(
    page,
    line => line.pattern.numbers.any(
      other => other.lettered is some(next) and own.advances_to(next, line.page - page)
    ),
  )
  with_digit = @neighbors_with(
    page,
    line => line.pattern.numbers.any(
      other => other.lettered is none and other.follows(number.numeral, line.page - page)
    ),
  )
  @is_enough(with_letter.size) and with_digit.is_empty()
}

fn read_pages(pages: [List<Text>], options: Options, lettered: Selection) -> Survey {
  claim result.options == options and result.is_of(pages)

  var surveyed = List<List<EdgeLine>>()
  for page in 0..pages.size {
    surveyed.push(read_page(pages, page, options, lettered, Map()))
  }

  Survey { pages: surveyed, options }
}

fn read_page(
  pages: [List<Text>],
  page: Size,
  options: Options,
  lettered: Selection,
  mends: Map<(Size, Size), Mend>,
) -> List<EdgeLine> {
  require page < pages.size
  claim every line in result { line.page == page and line.is_from(pages, options) }

  edge_lines(pages, page, :top, options, lettered, mends)
    + edge_lines(pages, page, :bottom, options, lettered, mends)
}

fn edge_lines(
  pages: [List<Text>],
  page: Size,
  edge: Edge,
  options: Options,
  lettered: Selection,
  mends: Map<(Size, Size), Mend>,
) -> List<EdgeLine> {
  require page < pages.size
  claim every line in result { line.page == page and line.is_from(pages, options) }

  lines = pages[page]
  var found = List<EdgeLine>(), depth: Size = 0
  for index in zone.zone(lines, edge, options) {
    kept = keeping.reason(pages, page, index, options)
    var line = EdgeLine {
      page,
      index,
      edge,
      depth,
      pattern: Pattern.unread(),
      ink: [],
      words: 0,
      kept,
    }

    if not line.is_kept_always() {
      line.ink = lines[index].char_list()
      line.words = count_words(line.ink)
      line.ink.retain(c => not c.is_space())
      initial: Initial = if lettered.has(line) { :section } else { :digit }
      line.pattern = Pattern.of(lines[index], initial, mends.get((page, index)))
    }

    if line.pattern.has_words() { depth += 1 }
    found.push(line)
  }

  found
}

fn count_words(line: [Char]) -> Int {
  var words = 0
  for at, c in line {
    if not c.is_space() and (at == 0 or line[at - 1].is_space()) { words += 1 }
  }

  words
}

// Returns the same lines with other patterns. One that's left with no words adds nothing to depth.
pub fn Survey.reread(self, pattern_of: pure fn(EdgeLine) -> Pattern) -> Survey {
  claim every pages: List<List<Text>> {
    if @fits(pages) { result.fits(pages) }
  }

  var surveyed = List<List<EdgeLine>>()
  for at, lines in @pages {
    var found = List<EdgeLine>(), depth: Size = 0
    for line in lines {
      invariant every each in found {
        each.page == at and any original in lines { original.index == each.index }
      }

      if found.last()?.edge != line.edge { depth = 0 }
      pattern = pattern_of(line)
      has_words = pattern.has_words()
      found.push(EdgeLine { ..line, depth, pattern })
      if has_words { depth += 1 }
    }

    surveyed.push(found)
  }

  Survey { pages: surveyed, options: @options }
}

// Returns the nearby pages that have an edge line which passes a test. They're in order, and don't
// include the page itself.
pub fn Survey.neighbors_with(self, page: Size, passes: pure fn(EdgeLine) -> Bool) -> List<Size> {
  require page < @pages.size
  claim every other in result { other < @pages.size }
  claim result.size == range_list(0, @pages.size)
    .count(other => @options.are_nearby(page, other) and @pages[other].any(line => passes(line)))

  first = max(page - @options.nearby_pages, 0)
  end = min(page + @options.nearby_pages + 1, @pages.size)
  var found = List<Size>()
  for other in first..end {
    invariant found.size == range_list(0, other)
      .count(each => @options.are_nearby(page, each) and @pages[each].any(line => passes(line)))

    if other != page and @pages[other].any(line => passes(line)) { found.push(other) }
  }

  // The pages after `end` aren't nearby, so they add nothing to the count.
  spec rest = range_list(end, @pages.size)
  prove range_list(0, @pages.size) == range_list(0, end) + rest
  proof count_join(
    range_list(0, end),
    rest,
    each => @options.are_nearby(page, each) and @pages[each].any(line => passes(line)),
  )
  proof count_range(
    rest,
    each => @options.are_nearby(page, each) and @pages[each].any(line => passes(line)),
  )
  found
}

// Returns the nearby pages that aren't blank.
pub fn Survey.neighbors(self, page: Size) -> List<Size> {
  require page < @pages.size
  claim every other in result { other < @pages.size }

  @neighbors_with(page, line => not line.pattern.is_blank())
}

// Whether a page and this many of its neighbors are enough for a pattern to recur.
pub fn Survey.is_enough(self, neighbors: Int) -> Bool { neighbors >= @options.min_pages - 1 }

pub fn Survey.select(self, passes: pure fn(EdgeLine) -> Bool) -> Selection {
  var selection = Selection()
  for lines in @pages {
    for line in lines {
      if passes(line) { selection.add(line) }
    }
  }

  selection
}

// Whether every line in the survey is really in an edge zone of these pages.
pub spec fn Survey.is_of(self, pages: [List<Text>]) -> Bool {
  @pages.size == pages.size and every at in 0..pages.size {
    every line in @pages[at] { line.page == at and line.is_from(pages, @options) }
  }
}

// Whether every line in the survey has a place on these pages, however it was read.
pub spec fn Survey.fits(self, pages: [List<Text>]) -> Bool {
  @pages.size == pages.size and every at in 0..pages.size {
    every line in @pages[at] { line.index < pages[at].size }
  }
}
