// Holds drawn pages and options to each of the rules. A line is printed from its meaning, so these
// checks know what it says without the package's reading or its test of likeness.
import random
import runninghead { Document, Edge, Label, Options }
import ./helpers { bodies_of, roman }

// Some of these are one, two or three errors from each other.
const titles: List<Text> = [
  "", "", "Annual Report", "Annual Repart", "Anual Repart", "Anual Rcpart", "Tides", "Tiles", "Yes",
  "Yet",
]

table Series | prefix: Str {
  decimal    | ""
  front      | ""
  appendix   | "A-"
}

data Number { series: Series, value: Int }

fn Number.text(self) -> Text {
  if @series is :front { roman[@value - 1] } else { "{@series.prefix}{@value}" }
}

fn Number.plus(self, pages: Int) -> Number { Number { ..self, value: @value + pages } }

data Line { title: Text, number: Number? }

fn Line.text(self) -> Text { "{@title} {@number?.text() else ""}" }

// Where other pages predict it, an i may be read as a 1, or a 1 as an i.
fn Line.readings(self) -> List<Line> {
  twin = match @number?.text() else "" {
    "1" => Number { series: :front, value: 1 }
    "11" => Number { series: :front, value: 2 }
    "i" => Number { series: :decimal, value: 1 }
    "ii" => Number { series: :decimal, value: 11 }
    else => return [self]
  }

  [self, Line { ..self, number: twin }]
}

// What lines are compared by: each letter, and the number as a whole.
fn Line.tokens(self) -> List<Text> {
  var tokens = @title.char_list().filter(c => c != ' ').map(c => "{c}")
  if @number is some(number) {
    tokens.append(number.series.prefix.char_list().map(c => "{c}"))
    tokens.push("#{number.value}")
  }

  tokens
}

fn edit_distance(a: [Text], b: [Text]) -> Int {
  var above = List.filled_by(b.size + 1, j => j)
  for i, x in a {
    var row: List<Int> = [i + 1]
    for j, y in b {
      row.push(min(above[j] + if x == y { 0 } else { 1 }, min(above[j + 1], row[j]) + 1))
    }

    above = row
  }

  above[b.size]
}

fn share_a_pattern(a: Line, b: Line, distance: Int, options: Options) -> Bool {
  if a.number is some(number) and b.number == number.plus(distance) { return true }
  x = a.tokens()
  y = b.tokens()
  edit_distance(x, y) <= min(options.max_errors, min(x.size, y.size) / 5)
}

fn has_ink(line: Str) -> Bool { line.chars.any(c => not c.is_space()) }

fn is_in_zone(page: [Text], index: Size, edge: Edge, options: Options) -> Bool {
  match edge {
    :top => page[..index].count(line => has_ink(line)) < options.top_lines
    :bottom => page[index + 1..].count(line => has_ink(line)) < options.bottom_lines
  }
}

fn edge_lines(page: [Line], options: Options) -> List<Line> {
  texts = page.map(line => line.text())
  var lines = List<Line>()
  for index, line in page {
    if Edge.all.any(edge => is_in_zone(texts, index, edge, options)) {
      lines.append(line.readings())
    }
  }

  lines
}

// Whether a page, and enough near it, have an edge line that passes a test at its distance.
fn recurs(pages: [List<Line>], at: Size, options: Options, passes: fn(Line, Int) -> Bool) -> Bool {
  var distances = List<Int>()
  for other, page in pages {
    distance = other - at
    if distance.abs() <= options.nearby_pages
        and edge_lines(page, options).any(line => passes(line, distance)) {
      distances.push(distance)
    }
  }

  distances.has(0) and distances.size >= options.min_pages
}

fn check_recurrence(pages: [List<Line>], document: Document, options: Options) {
  for at, page in pages {
    for gone in document.pages[at].removed {
      expect recurs(
        pages,
        at,
        options,
        (other, distance) => page[gone.index].readings()
          .any(own => share_a_pattern(own, other, distance, options)),
      )
    }
  }
}

// Returns each page's printed number, having checked that it's there and advances.
fn check_printed(pages: [List<Line>], labels: [Label], options: Options) -> List<Number?> {
  List.filled_by(pages.size, at => {
    :printed(text) = labels[at] else return none
    number = pages[at]
        .flat_map(line => line.readings())
        .filter_map(line => line.number)
        .first_where(each => each.text() == text)
      else panic("page {at} doesn't show {text}")
    expect recurs(pages, at, options, (other, distance) => other.number == number.plus(distance))
    some(number)
  })
}

fn check_inferred(printed: [Number?], labels: [Label], options: Options) {
  for at, label in labels {
    :inferred(text) = label else continue
    next_page = at + (printed[at..].find_where(each => each is not none) else panic("none follows"))
    number = (printed[next_page] else panic("it was just found")).plus(at - next_page)
    expect next_page - at <= options.nearby_pages
    expect number.value >= 1 and text == number.text()

    last_page = printed[..at].find_last_where(each => each is not none) else -1
    sides_agree = last_page >= 0 and printed[last_page] == number.plus(last_page - at)
    page_one = at - number.value + 1
    expect sides_agree or (page_one > last_page and at - page_one <= options.nearby_pages)
  }
}

// These rules can be checked without knowing what the lines mean.
fn check_lines(pages: [List<Text>], document: Document, options: Options) {
  expect document.pages.map(page => page.rebuild()) == pages
  for at, page in document.pages {
    expect page.removed.all(gone => is_in_zone(pages[at], gone.index, gone.edge, options))
  }

  bodies = bodies_of(document, options)
  expect document.text == bodies.join("")
  expect document.stretches.map(each => copy document.text[each.start..each.end]) == bodies
}

fn draw_line(at: Int, edit rng: random.Rng) -> Line {
  number = Number { series: Series.all[rng.below(Series.all.size)], value: at + 1 + rng.below(4) }
  Line {
    title: titles[rng.below(titles.size)],
    number: if rng.below(2) == 0 { number } else { none },
  }
}

// Each page is much like the one before it, since lines that were drawn apart would seldom recur.
fn draw_pages(edit rng: random.Rng) -> List<List<Line>> {
  var pages = List<List<Line>>(), usual = List.filled_by(rng.below(7), _ => draw_line(0, edit rng))
  for at in 0..rng.below(16) {
    var page = List<Line>()
    for edit line in usual {
      match rng.below(12) {
        0 => line = draw_line(at, edit rng)
        1 => line.title = titles[rng.below(titles.size)]
        else => {}
      }

      if rng.below(8) == 0 { page.push(draw_line(at, edit rng)) }
      if rng.below(6) > 0 { page.push(line) }
      if rng.below(10) > 0 { line.number = line.number?.plus(1) }
    }

    pages.push(page)
  }

  pages
}

fn check_rules(pages: [List<Line>], options: Options) -> Document {
  texts = pages.map(page => page.map(line => line.text()))
  document = runninghead.strip(texts, options)
  labels = document.stretches.map(stretch => stretch.label)
  check_lines(texts, document, options)
  check_recurrence(pages, document, options)
  check_inferred(check_printed(pages, labels, options), labels, options)
  document
}

test "drawn pages keep every rule, with any options" (seed: u32, options: Options) {
  var rng = random.new(seed)
  _ = check_rules(draw_pages(edit rng), options)
}

test "so do pages with a 1 where the next page predicts an i" {
  numbers = [Number { series: :decimal, value: 1 }, Number { series: :front, value: 2 }]
  pages = numbers.map(number => List.filled(1, Line { title: "", number }))
  expect check_rules(pages, Options { min_pages: 2 }).stretches[0].label == :printed("i")
}

test "they do with small options too, and each rule is put to use" {
  var removed = 0, printed = 0, inferred = 0
  for seed in 0..400 {
    var rng = random.new(seed)
    options = Options {
      top_lines: rng.below(4),
      bottom_lines: rng.below(4),
      nearby_pages: rng.below(9),
      min_pages: 2 + rng.below(3),
      max_errors: rng.below(4),
    }

    document = check_rules(draw_pages(edit rng), options)
    removed += document.pages.sum(page => page.removed.size)
    printed += document.stretches.count(stretch => stretch.label is :printed(_))
    inferred += document.stretches.count(stretch => stretch.label is :inferred(_))
  }

  expect removed > 1000 and printed > 300 and inferred > 50
}

type Sketch = title | folio | blank | other(Text)

fn check_any_text(sketches: [List<Sketch>], options: Options) {
  pages = List.filled_by(sketches.size, at => sketches[at].map(line => match line {
    :title => "Annual Report"
    :folio => "Page {at + 1}"
    :blank => ""
    :other(text) => text
  }))

  document = runninghead.strip(pages, options)
  check_lines(pages, document, options)
  for at, page in document.pages {
    pages_near = min(at + options.nearby_pages + 1, pages.size) - max(at - options.nearby_pages, 0)
    if pages_near < options.min_pages {
      expect page.removed.is_empty() and document.stretches[at].label is not :printed(_)
    }
  }
}

test "so do pages of any text, with any options" (sketches: List<List<Sketch>>, options: Options) {
  check_any_text(sketches, Options {})
  check_any_text(sketches, options)
}

test "the largest options overflow nothing" {
  most: Size = 1 << 56
  options = Options { top_lines: most, bottom_lines: most, nearby_pages: most, max_errors: most }
  pages: List<List<Text>> = [["Page 1"], ["Page 2"], ["Text"], ["Page 4"]]
  expect runninghead.strip(pages, options).text == "Text\n"
  expect runninghead.strip(pages, Options { ..options, min_pages: most }).text.lines().size == 4
}
