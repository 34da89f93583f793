// Says where a line in an edge zone stands, and how it reads.
import ./keeping
import ./options { Options }
import ./pattern { Pattern }
import ./resemblance
import ./zone { Edge }

// A line that's in both zones of a short page has an EdgeLine for each.
pub data EdgeLine {
  page: Size,
  index: Size,
  edge: Edge,
  // How many lines with words lie between it and the edge. So a speck doesn't shift a header.
  depth: Size,
  pattern: Pattern,
  ink: List<Char>,  // The line without its spaces.
  words: Int,       // How many runs of characters its spaces divide it into.
  kept: keeping.Reason?,
}

// Such a line is never read, so its pattern and its ink are empty. It's like no other line.
pub fn EdgeLine.is_kept_always(self) -> Bool { @kept is some(:always) }

pub fn EdgeLine.is_level_with(self, other: EdgeLine) -> Bool {
  @edge == other.edge
    and @depth == other.depth
    and @pattern.has_words() == other.pattern.has_words()
}

pub fn EdgeLine.is_lone_number(self) -> Bool { @depth == 0 and @pattern.is_bare_number() }

pub spec fn EdgeLine.is_from(self, pages: [List<Text>], options: Options) -> Bool {
  @page < pages.size
    and zone.is_in_zone(pages[@page], @index, @edge, options)
    and (@kept is not none) == keeping.must_stay(pages, @page, @index, options)
    and if keeping.is_named(options.keep_always, pages[@page][@index]) {
      @is_kept_always() and @pattern.symbols.is_empty() and @ink.is_empty()
    } else {
      @pattern.is_of(pages[@page][@index]) and @ink == resemblance.ink_of(pages[@page][@index])
    }
}
