// Typesets whole books, so the right answer is known without asking the package.
import random
import runninghead
import ./helpers { prose }
import ./typesetting { Layout, margins, scanned }

data Book {
  layout: Layout,
  first_number: u16,
  // Each chapter has four pages, and this many more.
  chapters: List<ExtraPages>,
  is_padded: Bool,
  seed: u16,
}

type ExtraPages = Int where 0 <= it <= 8

const titles: List<Text> = ["Tides and Currents", "Handling the Cargo", "Pilots at Work"]

// Whether a chapter's first page goes without its header.
table drops_header(layout: Layout, is_left: Bool) -> Bool {
  :number_at_foot  | _     => true
  :mirrored        | false => true
  :mirrored        | true  => false
  :two_line_header | _     => false
}

// Returns the pages, and the body of each.
fn typeset(book: Book) -> (List<List<Text>>, List<List<Text>>) {
  var pages = List<List<Text>>(), bodies = List<List<Text>>(), rng = random.new(book.seed)
  gap: List<Text> = if book.is_padded { ["", ""] } else { [] }
  chapters: List<ExtraPages> = [4]
  for chapter, extra in chapters + book.chapters {
    for within in 0..4 + extra {
      number = Int(book.first_number) + 1 + pages.size
      title = scanned(titles[chapter % titles.size], [:changed], edit rng)
      is_left = number % 2 == 0
      is_bare = within == 0 and drops_header(book.layout, is_left)
      (head, foot) = margins(book.layout, title, "{number}", is_left, is_bare)
      body = List.filled_by(8, row => prose(pages.size * 8 + row))
      above = if head.is_empty() { head } else { head + gap }
      below = if foot.is_empty() { foot } else { gap + foot }
      pages.push(above + body + below)
      bodies.push(body)
    }
  }

  (pages, bodies)
}

fn check(book: Book) {
  (pages, bodies) = typeset(book)
  document = runninghead.strip(pages)
  for at, body in bodies {
    expect document.pages[at].kept.map(line => line.text) == body
    expect document.stretches[at].label == :printed("{Int(book.first_number) + 1 + at}")
  }
}

test "a book's body and page numbers are recovered exactly" (book: Book) { check(book) }

test "so are a long book's" {
  chapters = List<ExtraPages>.filled(100, 7)
  check(Book { layout: each(Layout.all), first_number: 0, chapters, is_padded: true, seed: 1 })
}
