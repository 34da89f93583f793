// Says where a line in an edge zone stands, and how it reads.
import ./keeping
import ./options { Options }
import ./pattern { Pattern }
import ./resemblance
import ./zone { Edge }

// A line that's in both zones of a short page has an EdgeLine for each.
pub data EdgeLine {
  page: Size,
  index: Size,
  edge: Edge,
  // How many lines with words lie between it and the edge. So a speck doesn't shift a header.
  depth: Size = 0,
  pattern: Pattern,
  ink: List<Char> = [],  // The line without its spaces.
  words: Int = 0,        // How many runs of characters its spaces divide it into.
  kept: keeping.Reason?,
}

// The depth depends on the zone's other lines, so it's left for `set_depths`.
pub fn EdgeLine.new(
  pages: [List<Text>],
  page: Size,
  index: Size,
  edge: Edge,
  options: Options,
) -> EdgeLine {
  proved require page < pages.size and zone.is_in_zone(pages[page], index, edge, options)
  claim result.page == page and result.is_from(pages, options)

  text = pages[page][index]
  kept = keeping.reason(pages, page, index, options)
  var line = EdgeLine { page, index, edge, pattern: Pattern.unread(), kept }
  if not line.is_kept_always() {
    line.ink = text.char_list()
    line.words = count_words(line.ink)
    line.ink.retain(c => not c.is_space())
    line.pattern = Pattern.of(text)
  }

  line
}

fn count_words(line: [Char]) -> Int {
  var words = 0
  for at, c in line {
    if not c.is_space() and (at == 0 or line[at - 1].is_space()) { words += 1 }
  }

  words
}

// Takes a page's edge lines, a zone at a time and from the edge inward.
pub fn set_depths(edit lines: [EdgeLine]) {
  claim every at, line in lines {
    identical(line, EdgeLine { ..(old lines)[at], depth: line.depth })
  }

  var edge = Edge.top, depth: Size = 0
  for edit line in lines {
    if line.edge != edge { depth = 0 }
    edge = line.edge
    line.depth = depth
    if line.pattern.has_words() { depth += 1 }
  }
}

// Such a line is never read, so its pattern and its ink are empty. It's like no other line.
pub fn EdgeLine.is_kept_always(self) -> Bool { @kept is some(:always) }

// Whether both stand for one line in one zone, though they may be different readings of it.
pub fn EdgeLine.is_same_line(self, other: EdgeLine) -> Bool {
  @page == other.page and @index == other.index and @edge == other.edge
}

pub fn EdgeLine.is_level_with(self, other: EdgeLine) -> Bool {
  @edge == other.edge
    and @depth == other.depth
    and @pattern.has_words() == other.pattern.has_words()
}

// Whether the line is at the very edge, and is like "7", "Page 7" or "7 / 12".
pub fn EdgeLine.is_outermost_bare_number(self) -> Bool { @depth == 0 and @pattern.is_bare_number() }

pub spec fn EdgeLine.is_from(self, pages: [List<Text>], options: Options) -> Bool {
  @page < pages.size
    and zone.is_in_zone(pages[@page], @index, @edge, options)
    and (@kept is not none) == keeping.must_stay(pages, @page, @index, options)
    and if keeping.is_named(options.keep_always, pages[@page][@index]) {
      @is_kept_always() and @pattern.symbols.is_empty() and @ink.is_empty()
    } else {
      @pattern.is_of(pages[@page][@index]) and @ink == resemblance.ink_of(pages[@page][@index])
    }
}
