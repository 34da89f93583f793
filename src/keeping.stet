// Finds the lines that the user's templates keep.
import ./options { Options }
import ./template { collapse_spaces }

// Why a line has to stay.
pub type Reason = always

pub fn reason(pages: [List<Text>], page: Size, index: Size, options: Options) -> Reason? {
  require page < pages.size and index < pages[page].size

  if options.keep_always.is_empty() { return none }
  line = collapse_spaces(pages[page][index])
  if options.keep_always.any(each => template.matches(each, line)) { return :always }
  none
}
