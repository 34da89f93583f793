// A pattern that is on one page alone doesn't recur.
pub type PageCount = Size where it >= 2

pub data Options {
  // How many lines each edge zone holds, not counting blank ones. 0 leaves that edge alone.
  top_lines: Size = 3,
  bottom_lines: Size = 3,
  // How many pages before a page, and how many after it, are near it.
  nearby_pages: Size = 8,
  // How many nearby pages a pattern has to be on, counting the line's own page.
  min_pages: PageCount = 3,
  // How many characters may be wrong, missing or extra between two copies of a line.
  max_errors: Size = 2,
  // Templates for lines that are body text, such as `Invoice #`. A # stands for one or more digits
  // and a * for any characters, unless a backslash comes before it.
  keep_always: List<Text> = [],
  // Templates for lines that belong in the text once, such as a table's headings. Such a line stays
  // unless one of the two pages before it has the same line in an edge zone.
  keep_once: List<Text> = [],
  // Whether the body text joins a line that ends with a letter and a hyphen to a next line that
  // begins with a small letter, so that "har-" and "bor" become "harbor".
  join_broken_words: Bool = false,
}

pub spec fn Options.are_nearby(self, page: Int, other: Int) -> Bool {
  other != page and page - @nearby_pages <= other <= page + @nearby_pages
}
