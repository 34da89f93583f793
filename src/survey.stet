// Collects the lines in every page's edge zones, and searches those of nearby pages.
import ./edge_line { EdgeLine }
import ./mend { Mends }
import ./options { Options }
import ./pattern { Initial, Pattern }
import ./selection { Selection }
import ./zone { Edge }

// A page has its top zone and then its bottom zone, each from the edge inward.
pub type Survey { pub readonly pages: List<List<EdgeLine>>, pub readonly options: Options }
  claim every at, lines in @pages {
    every line in lines { line.page == at }
  }

// Reads each line by itself. What only the nearby pages can show is left to passes.stet.
pub fn Survey.new(pages: [List<Text>], options: Options) -> Survey {
  claim never panics
  claim result.options == options and result.is_of(pages)

  var surveyed = List<List<EdgeLine>>()
  for page in 0..pages.size { surveyed.push(read_page(pages, page, options)) }
  Survey { pages: surveyed, options }
}

fn read_page(pages: [List<Text>], page: Size, options: Options) -> List<EdgeLine> {
  require page < pages.size
  claim every line in result { line.page == page and line.is_from(pages, options) }

  top = zone.zone(pages[page], :top, options)
  bottom = zone.zone(pages[page], :bottom, options)
  var lines = List<EdgeLine>()
  lines.reserve(top.size + bottom.size)
  for index in top { lines.push(EdgeLine(pages, page, index, :top, options)) }
  for index in bottom { lines.push(EdgeLine(pages, page, index, :bottom, options)) }
  edge_line.set_depths(edit lines)
  lines
}

// Reads again each line that has a mend, or whose number begins with a section's letter.
pub fn Survey.correct(edit self, pages: [List<Text>], lettered: Selection, mends: Mends = Map()) {
  proved require @is_of(pages)
  claim @options == old @options and @is_of(pages)

  if lettered.is_empty() and mends.is_empty() { return }
  for edit lines in @pages {
    for edit line in lines {
      initial: Initial = if lettered.has(line) { :section } else { :digit }
      mend = mends.get((line.page, line.index))
      if (initial is :section or mend is not none) and not line.is_kept_always() {
        line.pattern = Pattern.of(pages[line.page][line.index], initial, mend)
      }
    }

    edge_line.set_depths(edit lines)
  }
}

// Returns the same lines with other patterns, which needn't be true to the pages.
pub fn Survey.with_patterns(self, pattern_of: pure fn(EdgeLine) -> Pattern) -> Survey {
  claim every pages: List<List<Text>> {
    if @fits(pages) { result.fits(pages) }
  }

  var surveyed =
    @pages.map(lines => lines.map(line => EdgeLine { ..line, pattern: pattern_of(line) }))
  for edit lines in surveyed { edge_line.set_depths(edit lines) }
  Survey { pages: surveyed, options: @options }
}

// Returns the nearby pages that have an edge line which passes a test. They're in order, and don't
// include the page itself.
pub fn Survey.neighbors_with(self, page: Size, passes: pure fn(EdgeLine) -> Bool) -> List<Size> {
  require page < @pages.size
  claim every other in result { other < @pages.size }
  claim result.size == range_list(0, @pages.size)
    .count(other => @options.are_nearby(page, other) and @pages[other].any(line => passes(line)))

  first = max(page - @options.nearby_pages, 0)
  end = min(page + @options.nearby_pages + 1, @pages.size)
  var found = List<Size>()
  for other in first..end {
    invariant found.size == range_list(0, other)
      .count(each => @options.are_nearby(page, each) and @pages[each].any(line => passes(line)))

    if other != page and @pages[other].any(line => passes(line)) { found.push(other) }
  }

  // The pages after `end` aren't nearby, so they add nothing to the count.
  spec rest = range_list(end, @pages.size)
  prove range_list(0, @pages.size) == range_list(0, end) + rest
  proof count_join(
    range_list(0, end),
    rest,
    each => @options.are_nearby(page, each) and @pages[each].any(line => passes(line)),
  )
  proof count_range(
    rest,
    each => @options.are_nearby(page, each) and @pages[each].any(line => passes(line)),
  )
  found
}

// Returns the nearby pages that aren't blank.
pub fn Survey.neighbors(self, page: Size) -> List<Size> {
  require page < @pages.size
  claim every other in result { other < @pages.size }

  @neighbors_with(page, line => not line.pattern.is_blank())
}

// Whether a page and this many of its neighbors are enough for a pattern to recur.
pub fn Survey.is_enough(self, neighbors: Int) -> Bool { neighbors >= @options.min_pages - 1 }

pub fn Survey.select(self, passes: pure fn(EdgeLine) -> Bool) -> Selection {
  var selection = Selection()
  for lines in @pages {
    for line in lines {
      if passes(line) { selection.add(line) }
    }
  }

  selection
}

// Whether every line in the survey is really in an edge zone of these pages.
pub spec fn Survey.is_of(self, pages: [List<Text>]) -> Bool {
  @pages.size == pages.size and every at in 0..pages.size {
    every line in @pages[at] { line.page == at and line.is_from(pages, @options) }
  }
}

// Whether every line in the survey has a place on these pages, however it was read.
pub spec fn Survey.fits(self, pages: [List<Text>]) -> Bool {
  @pages.size == pages.size and every at in 0..pages.size {
    every line in @pages[at] { line.index < pages[at].size }
  }
}
