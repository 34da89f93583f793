// Finds the lines that the user's templates keep.
import ./options { Options }
import ./page { Page }
import ./template { collapse_spaces }
import ./zone

// Why a line has to stay. A line that's kept once has no reason to if it has just been seen.
pub type Reason = always | once

pub fn reason(pages: [List<Text>], page: Size, index: Size, options: Options) -> Reason? {
  require page < pages.size and index < pages[page].size
  claim (result is some(:always)) == is_named(options.keep_always, pages[page][index])
  claim (result is not none) == must_stay(pages, page, index, options)

  if options.keep_always.is_empty() and options.keep_once.is_empty() { return none }
  line = collapse_spaces(pages[page][index])
  if options.keep_always.any(each => template.matches(each, line)) { return :always }
  if not options.keep_once.any(each => template.matches(each, line)) { return none }
  if is_repeat(pages, page, line, options) { none } else { :once }
}

// This reaches a heading that's only on left pages, or only on right ones.
const look_back_pages = 2

fn is_repeat(pages: [List<Text>], page: Size, line: [Char], options: Options) -> Bool {
  require page < pages.size
  claim result
    == (has_near_edge(pages, page - 1, line, options)
      or has_near_edge(pages, page - 2, line, options))

  for earlier in max(page - look_back_pages, 0)..page {
    if edge_lines(pages[earlier], options).any(other => other == line) { return true }
  }

  false
}

// Returns the templates that match no line in any edge zone, with those to keep always first.
pub fn unmatched_templates(pages: [List<Text>], options: Options) -> List<Text> {
  claim result == (options.keep_always + options.keep_once).filter(
    each => not matches_near_edge(each, pages, options)
  )

  templates = options.keep_always + options.keep_once
  if templates.is_empty() { return [] }
  edges = pages.map(lines => edge_lines(lines, options))
  templates.filter(each => not edges.any(lines => lines.any(line => template.matches(each, line))))
}

// Returns the lines in a page's edge zones, with their spaces collapsed.
fn edge_lines(lines: [Text], options: Options) -> List<List<Char>> {
  claim every line in result {
    any row in 0..lines.size {
      zone.is_near_edge(lines, row, options) and line == words_of(lines[row])
    }
  }

  claim every row in 0..lines.size {
    if zone.is_near_edge(lines, row, options) {
      any line in result { line == words_of(lines[row]) }
    }
  }

  indexes = zone.zone(lines, :top, options) + zone.zone(lines, :bottom, options)
  indexes.map(index => collapse_spaces(lines[index]))
}

pub spec fn is_named(templates: [Text], line: Str) -> Bool {
  any each in templates { template.describes(each, words_of(line)) }
}

pub spec fn words_of(line: Str) -> [Char] { template.single_spaced(line.chars.remaining()) }

pub spec fn must_stay(pages: [List<Text>], at: Int, index: Int, options: Options) -> Bool {
  if not (0 <= at < pages.size and 0 <= index < pages[at].size) { return false }
  line = pages[at][index]
  is_named(options.keep_always, line)
    or (is_named(options.keep_once, line)
      and not (has_near_edge(pages, at - 1, words_of(line), options)
        or has_near_edge(pages, at - 2, words_of(line), options)))
}

spec fn has_near_edge(pages: [List<Text>], at: Int, line: [Char], options: Options) -> Bool {
  0 <= at < pages.size and any row in 0..pages[at].size {
    zone.is_near_edge(pages[at], row, options) and words_of(pages[at][row]) == line
  }
}

// Whether each line to keep once that the pages before `end` lose is in an earlier page's body.
pub spec fn loses_only_repeats(stripped: [Page], end: Int, options: Options) -> Bool {
  end <= stripped.size and every at in 0..end {
    every line in stripped[at].removed {
      if is_named(options.keep_once, line.text) {
        is_kept_before(stripped, at, words_of(line.text))
      }
    }
  }
}

spec fn is_kept_before(stripped: [Page], end: Int, line: [Char]) -> Bool {
  end <= stripped.size and any at in 0..end {
    any kept in stripped[at].kept { words_of(kept.text) == line }
  }
}

// A removed line has a copy just before it, which either stays or has such a copy in its turn.
pub proof fn first_copies_stay(pages: [List<Text>], stripped: [Page], end: Int, options: Options) {
  require 0 <= end <= pages.size and stripped.size == pages.size
  require every at in 0..pages.size { stripped[at].is_split_of(pages[at]) }
  require every at in 0..pages.size {
    every line in stripped[at].removed { not must_stay(pages, at, line.index, options) }
  }

  decreases end
  claim loses_only_repeats(stripped, end, options)

  if end > 0 {
    first_copies_stay(pages, stripped, end - 1, options)
    prove every at in 0..end - 1 {
      every row in 0..pages[at].size {
        if is_named(options.keep_once, pages[at][row]) {
          is_kept_before(stripped, end - 1, words_of(pages[at][row]))
        }
      }
    }
  }
}

pub spec fn matches_near_edge(each: Str, pages: [List<Text>], options: Options) -> Bool {
  any lines in pages {
    any row in 0..lines.size {
      zone.is_near_edge(lines, row, options) and template.describes(each, words_of(lines[row]))
    }
  }
}
