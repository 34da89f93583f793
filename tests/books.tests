// Typesets whole books, so the right answer is known without asking the package.
import random
import runninghead
import ./helpers { prose }

type Layout = number_at_foot | mirrored | two_line_header

data Book {
  layout: Layout,
  first_number: u16,
  // Each chapter has four pages, and this many more.
  chapters: List<ExtraPages>,
  is_padded: Bool,
  seed: u16,
}

type ExtraPages = Int where 0 <= it <= 8

const titles: List<Text> = ["Tides and Currents", "Handling the Cargo", "Pilots at Work"]

// Swaps one lower-case letter of the title for another, on about one page in three.
fn scanned(title: Str, edit rng: random.Rng) -> Text {
  at = rng.below(title.size)
  if rng.below(3) > 0 or title[at] is not 'a'..='z' { return title }
  "{title[..at]}e{title[at + 1..]}"
}

fn margins(
  layout: Layout,
  title: Str,
  number: Int,
  opens_chapter: Bool,
) -> (List<Text>, List<Text>) {
  match layout {
    :number_at_foot if opens_chapter => ([], ["- {number} -"])
    :number_at_foot => ([title], ["- {number} -"])
    :mirrored if opens_chapter and number % 2 == 1 => ([], ["{number}"])
    :mirrored if number % 2 == 0 => (["{number}    The Port in 2026"], [])
    :mirrored => (["{title}    {number}"], [])
    :two_line_header => (["The Port in 2026", title], ["Confidential", "Page {number}"])
  }
}

// Returns the pages, and the body of each.
fn typeset(book: Book) -> (List<List<Text>>, List<List<Text>>) {
  var pages = List<List<Text>>(), bodies = List<List<Text>>(), rng = random.new(book.seed)
  gap: List<Text> = if book.is_padded { ["", ""] } else { [] }
  chapters: List<ExtraPages> = [4]
  for chapter, extra in chapters + book.chapters {
    for within in 0..4 + extra {
      number = Int(book.first_number) + 1 + pages.size
      title = scanned(titles[chapter % titles.size], edit rng)
      (head, foot) = margins(book.layout, title, number, within == 0)
      body = List.filled_by(8, row => prose(pages.size * 8 + row))
      above = if head.is_empty() { head } else { head + gap }
      below = if foot.is_empty() { foot } else { gap + foot }
      pages.push(above + body + below)
      bodies.push(body)
    }
  }

  (pages, bodies)
}

fn check(book: Book) {
  (pages, bodies) = typeset(book)
  document = runninghead.strip(pages)
  for at, body in bodies {
    expect document.pages[at].kept.map(line => line.text) == body
    expect document.stretches[at].label == :printed("{Int(book.first_number) + 1 + at}")
  }
}

test "a book's body and page numbers are recovered exactly" (book: Book) { check(book) }

test "so are a long book's" {
  chapters = List<ExtraPages>.filled(100, 7)
  check(Book { layout: each(Layout.all), first_number: 0, chapters, is_padded: true, seed: 1 })
}
