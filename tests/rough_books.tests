// Typesets books with short chapters, headings and misleading body lines, and then damages them as
// a binder and a scanner might. The right answer is known without asking the package.
import random
import runninghead { Document, Edge, Label }
import ./helpers { prose, roman }
import ./typesetting { Layout, Slip, margins, scanned }

// With a preface, the first chapter has Roman numbers. By chapter, pages are numbered like 3-12.
type Numbering = plain | with_preface | by_chapter

type Mishap =
  | blank  // The page is counted, but has nothing on it.
  | missing
  | plate    // A page that isn't counted is inserted before it.
  | cropped  // Its header and footer are cut off.
  | smudged  // A digit of its number is read as a letter.
  | blurred  // So is every 0 and 1 in it.
  | misnumbered
  | quotes_title
  | ends_in_total
  | cites_own_number

type Length = Int where 1 <= it <= 12

// The mishap strikes page `place` of the chapter, counting round if it's shorter than that.
data Chapter { length: Length, mishap: Mishap?, place: Length }
data Book { layout: Layout, numbering: Numbering, chapters: List<Chapter>, seed: u16 }

// A page as it was scanned, and the truth about it. A plate has no label.
data Sheet {
  head: List<Text> = [],
  body: List<Text> = [],
  foot: List<Text> = [],
  label: Text? = none,
  shows_label: Bool = false,
  is_blurred: Bool = false,  // Its number can only be read if other pages predict it.
  opens_chapter: Bool = false,
  chapter: Int,
  run: Int,  // This changes where the numbers start again or skip a page, and after a plate.
}

const subjects: List<Text> = [
  "Strong Tides", "Heavy Cargo", "Night Pilots", "Urgent Repairs", "Foul Weather", "Unpaid Dues",
  "Better Years",
]

const places: List<Text> = [
  "in the Estuary", "at the Quay", "off the Point", "up the River", "by the Docks",
]

fn title_of(chapter: Int) -> Text {
  "{subjects[chapter % subjects.size]} {places[chapter % places.size]}"
}

fn as_scanned(label: Str, mishap: Mishap?, chapter: Int) -> Text {
  match mishap {
    some(:smudged) if label.size == 2 and label[0] == '1' => "l{label[1..]}"
    some(:smudged) => label.replace("0", "O")
    some(:blurred) => label.replace("0", "O").replace("1", "l")
    some(:misnumbered) => "{500 + chapter * 40}"
    else => label
  }
}

fn Sheet.suffer(edit self, mishap: Mishap, title: Str, number: Int) {
  match mishap {
    :blank => self = Sheet { label: @label, chapter: @chapter, run: @run }
    :cropped => self = Sheet { ..self, head: [], foot: [], shows_label: false }
    :blurred => @is_blurred = true
    :misnumbered => @shows_label = false
    :quotes_title => @body.insert(1, title)
    :ends_in_total => @body.push("{520 + @chapter * 40}")
    :cites_own_number => @body.push("{prose(-1 - @chapter)} in Figure {number}")
    :missing | :plate | :smudged => {}
  }
}

fn typeset(book: Book) -> List<Sheet> {
  var sheets = List<Sheet>(), rng = random.new(book.seed), number = 0, run = 0
  for at, chapter in book.chapters {
    if book.numbering is :by_chapter or (book.numbering is :with_preface and at == 1) {
      number = 0
      run += 1
    }

    title = title_of(at)
    for within in 0..chapter.length {
      number += 1
      mishap = if within == chapter.place % chapter.length { chapter.mishap } else { none }
      if mishap is some(:plate) {
        sheets.push(Sheet { body: [prose(sheets.size * 8)], chapter: at, run })
      }

      if mishap is some(:missing | :plate) { run += 1 }
      if mishap is some(:missing) { continue }

      label = label_for(book.numbering, at, number)
      opens_chapter = within == 0
      (head, foot) = margins(
        book.layout,
        scanned(title, Slip.all, edit rng),
        as_scanned(label, mishap, at),
        number % 2 == 0,
        opens_chapter,
      )
      heading: List<Text> = if opens_chapter {
        ["Chapter {at + 1}", title.upper_ascii()]
      } else {
        []
      }

      body = heading + List.filled_by(8, row => prose(sheets.size * 8 + row))
      var sheet = Sheet {
        head,
        body,
        foot,
        label,
        shows_label: true,
        opens_chapter,
        chapter: at,
        run,
      }

      if mishap is some(kind) { sheet.suffer(kind, title, number) }
      sheets.push(sheet)
    }
  }

  sheets
}

fn label_for(numbering: Numbering, chapter: Int, number: Int) -> Text {
  match numbering {
    :with_preface if chapter == 0 => roman[number - 1]
    :by_chapter => "{chapter + 1}-{number}"
    else => "{number}"
  }
}

// A body line may be lost only if it's the chapter's title, and stands where the headers have it.
fn check_body(layout: Layout, sheets: [Sheet], at: Size, document: Document) {
  sheet = sheets[at]
  for row, text in sheet.body {
    index = sheet.head.size + row
    expect document.pages[at].kept.any(line => line.index == index)
      or (layout is :two_line_header and index == 1 and text == title_of(sheet.chapter))
  }
}

// A label may be wrong only if it's inferred, and the numbers have a break that no page in the gap
// shows.
fn check_label(sheets: [Sheet], at: Size, labels: [Label]) {
  :printed(text) | :inferred(text) = labels[at] else return
  if sheets[at].label == text { return }

  // If the pages between them are lost, nothing tells the i before page 2 from a misread 1.
  if sheets[at].label == "i" and text == "1" and sheets.get(at + 1)?.label == "2" { return }
  expect labels[at] is :inferred(_)

  next = at + (labels[at..].find_where(label => label is :printed(_)) else panic("none follows"))
  last = labels[..at].find_last_where(label => label is :printed(_)) else -1
  gap = sheets[max(last + 1, at - 8)..next]
  expect sheets[at].run != sheets[next].run
  expect not gap.any(
    sheet => sheet.run == sheets[at].run and sheet.shows_label and not sheet.is_blurred
  )
}

// Whether a page is one of five in a row with readable headers, in one chapter and one run.
fn is_in_clean_run(sheets: [Sheet], at: Size) -> Bool {
  for first in max(at - 4, 0)..min(at + 1, sheets.size - 4) {
    if sheets[first..first + 5].all(
      other => other.shows_label and not other.opens_chapter and other.run == sheets[at].run
    ) {
      return true
    }
  }

  false
}

fn check(book: Book) -> Document {
  sheets = typeset(book)
  document = runninghead.strip(sheets.map(sheet => sheet.head + sheet.body + sheet.foot))
  labels = document.stretches.map(stretch => stretch.label)
  for at, sheet in sheets {
    check_body(book.layout, sheets, at, document)
    check_label(sheets, at, labels)
    if is_in_clean_run(sheets, at) {
      expect document.pages[at].kept.map(line => line.text) == sheet.body
      expect labels[at] is :printed(text) and sheet.label == text
    }
  }

  document
}

test "a rough book keeps its body, and gets the right labels" (book: Book) { _ = check(book) }

test "a mishap in a long chapter costs no page its label or its body" {
  whole = Chapter { length: 9, mishap: none, place: 1 }
  damaged = Chapter { length: 12, mishap: each(Mishap.all), place: 6 }
  book = Book {
    layout: each(Layout.all),
    numbering: each(Numbering.all),
    chapters: [damaged, whole, damaged],
    seed: 1,
  }

  document = check(book)
  for at, sheet in typeset(book) {
    expect document.stretches[at].label == match sheet.label {
      some(text) if sheet.shows_label => Label.printed(text)
      some(text) => :inferred(text)
      none => :unknown
    }

    // A wrong number may be left if it's at the foot, or has lost its section too.
    if sheet.shows_label or (sheet.foot.is_empty() and book.numbering is not :by_chapter) {
      expect document.pages[at].kept.map(line => line.text) == sheet.body
    }
  }
}

test "one-page chapters are neither lost nor cited, even if no page shows its number" {
  // With two blank pages, this leaves just "Chapter 1", "Chapter 4" and "Chapter 5".
  between: Mishap = each(:blank, :cropped)
  mishaps: List<Mishap> = [:cropped, between, between, :cropped, :cropped]
  chapters = mishaps.map(mishap => Chapter { length: 1, mishap, place: 1 })
  document =
    check(Book { layout: each(Layout.all), numbering: each(Numbering.all), chapters, seed: 1 })
  expect document.stretches.all(each => each.label is :unknown)
}

fn draw_book(seed: u16) -> Book {
  var rng = random.new(seed)
  chapters = List.filled_by(6, _ => Chapter {
    length: 1 + rng.below(12),
    mishap: Mishap.all[rng.below(Mishap.all.size)],
    place: 1 + rng.below(12),
  })

  Book { layout: Layout.all[seed % 3], numbering: Numbering.all[seed / 3 % 3], chapters, seed }
}

test "with a mishap in every chapter, most pages get the right label, and very few a wrong one" {
  set_time_limit(120s)
  var pages = 0, right = 0, wrong = 0
  for seed in 0..300 {
    book = draw_book(u16(seed))
    document = check(book)
    for at, sheet in typeset(book) {
      pages += 1
      if document.stretches[at].label is :printed(text) | :inferred(text) {
        if sheet.label == text { right += 1 } else { wrong += 1 }
      }
    }
  }

  expect right * 10 > pages * 9 and wrong * 2000 < pages
}

type Stamp = serial | bare | dated | with_legend

fn stamp_line(stamp: Stamp, page: Size) -> Text {
  match stamp {
    :serial => "ACME{(page + 507).zero_pad(6)}"
    :bare => (page + 507).zero_pad(8)
    :dated => "2026-01-{(page + 1).zero_pad(2)}"
    :with_legend => "Exhibit 12, DC {(page + 507).zero_pad(6)}"
  }
}

fn check_stamped(seed: u16, stamp: Stamp, edge: Edge) {
  pages = typeset(draw_book(seed)).map(sheet => sheet.head + sheet.body + sheet.foot)
  stamps = List.filled_by(pages.size, at => stamp_line(stamp, at))
  plain = runninghead.strip(pages)
  stamped = runninghead.strip(List.filled_by(pages.size, at => {
    if edge is :top { [stamps[at]] + pages[at] } else { pages[at] + [stamps[at]] }
  }))

  for at, page in stamped.pages {
    expect page.removed.any(line => line.text == stamps[at])
    if plain.stretches[at].label is :printed(_) {
      expect stamped.stretches[at].label == plain.stretches[at].label
      expect plain.pages[at].removed
        .filter(line => line.text.words().has("{plain.stretches[at].label}"))
        .all(own => page.removed.any(line => line.text == own.text))
    } else {
      expect stamped.stretches[at].label is :printed(text) and stamps[at].ends_with(text)
    }
  }
}

test "stamps change no label that's read on a page, and are all removed" (
  seed: u16,
  stamp: Stamp,
  edge: Edge,
) {
  set_time_limit(120s)
  check_stamped(seed, stamp, edge)
}

test "so it is where a stamp pushes down a title that has the page's digit in its year" {
  check_stamped(61265, :serial, :top)
}
