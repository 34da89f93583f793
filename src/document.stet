// Joins the kept lines into one text, and remembers which page each stretch of it came from.
import ./hyphen
import ./label { Label }
import ./page { KeptLine, Page }

// One page's part of the body text, which is `text[start..end]`, counting bytes. `page` is the
// page's position in the input, from 0.
pub data Stretch { page: Size, label: Label, start: Size, end: Size }

pub type Document {
  // Every kept line in order, each followed by a newline, except where a broken word is joined.
  pub readonly text: Text,
  // These both have one item for each page that was passed in, even if it has no body.
  pub readonly stretches: List<Stretch>,
  pub readonly pages: List<Page>,
  // The templates that matched no line in any edge zone, and so may be mistyped. They're as they
  // were given, and in that order, with those to keep always first.
  pub readonly unmatched_templates: List<Text>,
}
  claim @stretches.size == @pages.size
    and (@has_body(joins_words: false) or @has_body(joins_words: true))

// Whether the stretches cover the text from end to end, and each is exactly its page's kept lines.
pub spec fn Document.has_body(self, joins_words: Bool) -> Bool {
  covers(@stretches, @text.bytes, @pages, joins_words)
}

spec fn covers(stretches: [Stretch], text: [u8], pages: [Page], joins_words: Bool) -> Bool {
  stretches.size <= pages.size
    and text.size == end_before(stretches, stretches.size)
    and every at, stretch in stretches {
      stretch.page == at
        and stretch.start == end_before(stretches, at)
        and stretch.start <= stretch.end <= text.size
        and text[stretch.start..stretch.end]
          == if joins_words {
            joined_body_of(pages, at, pages[at].kept.size)
          } else {
            body_of(pages[at].kept)
          }
    }
}

spec fn end_before(stretches: [Stretch], at: Int) -> Int {
  if 0 < at <= stretches.size { stretches[at - 1].end } else { 0 }
}

spec fn body_of(lines: [KeptLine]) -> [u8] {
  last = lines.last() else return []
  body_of(lines[..lines.size - 1]) + last.text.bytes + ['\n']
}

// The text of a page's first `count` kept lines, each joined to the kept lines on either side of
// it.
spec fn joined_body_of(pages: [Page], at: Int, count: Int) -> [u8] {
  if not (0 <= at < pages.size and 0 < count <= pages[at].kept.size) { return [] }
  lines = pages[at].kept
  before = (lines_of(pages[..at]) + lines[..count - 1]).last()
  after = (lines[count..] + lines_of(pages[at + 1..])).first()
  joined_body_of(pages, at, count - 1)
    + hyphen.joined(before?.text else "", lines[count - 1].text, after?.text else "")
}

spec fn lines_of(pages: [Page]) -> [KeptLine] { pages.flat_map(each => each.kept) }

pub fn join(
  take pages: List<Page>,
  labels: [Label],
  take unmatched_templates: List<Text>,
  joins_words: Bool,
) -> Document {
  require labels.size == pages.size
  claim result.pages == old pages and result.unmatched_templates == old unmatched_templates
  claim result.stretches.map(stretch => stretch.label) == labels
  claim result.has_body(joins_words)

  var text = "", stretches = List<Stretch>()
  for at, each in pages {
    start = text.size
    text.add(if joins_words { joined_body(pages, at) } else { body(each.kept) })
    stretches.push(Stretch { page: at, label: labels[at], start, end: text.size })
  }

  Document { text, stretches, pages, unmatched_templates }
}

fn body(lines: [KeptLine]) -> Text {
  claim result.bytes == body_of(lines)

  var text = ""
  for line in lines {
    text.add(line.text)
    text.push('\n')
  }

  text
}

// A word can be broken between two pages, and then each page has its own half.
fn joined_body(pages: [Page], at: Size) -> Text {
  require at < pages.size
  claim result.bytes == joined_body_of(pages, at, pages[at].kept.size)

  lines = pages[at].kept
  var text = ""
  for row, line in lines {
    before: Str = if row > 0 { lines[row - 1].text } else { last_line(pages[..at]) }
    after: Str = if row + 1 < lines.size {
      lines[row + 1].text
    } else {
      first_line(pages[at + 1..])
    }

    text.add(hyphen.join(before, line.text, after))
  }

  text
}

// Where the pages keep no line, these two return an empty one, to which nothing is joined.
fn first_line(pages: [Page]) -> Str {
  claim result == (lines_of(pages).first()?.text else "")

  at = pages.find_where(each => not each.kept.is_empty()) else return ""
  pages[at].kept[0].text
}

fn last_line(pages: [Page]) -> Str {
  claim result == (lines_of(pages).last()?.text else "")

  at = pages.find_last_where(each => not each.kept.is_empty()) else return ""
  pages[at].kept[pages[at].kept.size - 1].text
}

// Returns the stretch that has the byte at this offset in `text`, or none if there's no such byte.
pub fn Document.stretch_at(self, offset: Int) -> read Stretch? {
  claim never panics
  claim (result is not none) == (0 <= offset < @text.size)
  claim if result is some(found) { found.start <= offset < found.end and @stretches.has(found) }

  if offset < 0 { return none }
  @stretches.get(@stretches.partition_point(stretch => stretch.end <= offset))
}
