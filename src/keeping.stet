// Finds the lines that the user's templates keep.
import ./options { Options }
import ./template { collapse_spaces }
import ./zone

// Why a line has to stay. A line that's kept once has no reason to if it has just been seen.
pub type Reason = always | once

pub fn reason(pages: [List<Text>], page: Size, index: Size, options: Options) -> Reason? {
  require page < pages.size and index < pages[page].size

  if options.keep_always.is_empty() and options.keep_once.is_empty() { return none }
  line = collapse_spaces(pages[page][index])
  if options.keep_always.any(each => template.matches(each, line)) { return :always }
  if not options.keep_once.any(each => template.matches(each, line)) { return none }
  if is_repeat(pages, page, line, options) { none } else { :once }
}

// This reaches a heading that's only on left pages, or only on right ones.
const look_back_pages = 2

fn is_repeat(pages: [List<Text>], page: Size, line: [Char], options: Options) -> Bool {
  require page < pages.size

  pages[..page].last_items(look_back_pages).any(
    lines => zone.near_edges(lines, options).any(index => collapse_spaces(lines[index]) == line)
  )
}

// Returns the templates that match no line in any edge zone, with those to keep always first.
pub fn unmatched_templates(pages: [List<Text>], options: Options) -> List<Text> {
  var unmatched = options.keep_always + options.keep_once
  for lines in pages {
    if unmatched.is_empty() { break }
    for index in zone.near_edges(lines, options) {
      line = collapse_spaces(lines[index])
      unmatched.retain(each => not template.matches(each, line))
    }
  }

  unmatched
}
