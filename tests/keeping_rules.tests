// Holds drawn pages to the rules for kept lines, by comparing them with pages that keep none. Each
// template is one of the lines, so these checks know what matches without the package's matcher.
import random
import runninghead { Document, Edge, Options }
import ./helpers { cited, prose }

const forms: List<Text> = [
  "", "", " ", "---", "Annual Report", "Vessel Tons Berth", "#", "Page #", "Ports #", "# Tides",
  "S#", "A - #", "Chapter 4   #", "Invoice 10#",
]

fn scanned(line: Str, edit rng: random.Rng) -> Text {
  match rng.below(8) {
    0 => line.replace("o", "0")
    1 => line.replace("1", "l").replace("0", "O")
    2 => " {line.replace(" ", "\t ")} "
    else => line
  }
}

fn draw_pages(edit rng: random.Rng) -> List<List<Text>> {
  usual = List.filled_by(1 + rng.below(8), _ => forms[rng.below(forms.size)])
  List.filled_by(rng.below(12), at => usual.flat_map(form => {
    drawn: List<Text> = match rng.below(10) {
      0 => []
      1 => [forms[rng.below(forms.size)], form]
      else => [form]
    }

    number = at + if rng.below(10) == 0 { 7 } else { 8 }
    drawn.map(line => scanned(line.replace("#", "{number}"), edit rng))
  }))
}

fn draw_options(edit rng: random.Rng) -> Options {
  Options {
    top_lines: rng.below(5),
    bottom_lines: rng.below(5),
    nearby_pages: 1 + rng.below(8),
    min_pages: 2 + rng.below(2),
    max_errors: rng.below(3),
  }
}

fn draw_templates(pages: [List<Text>], edit rng: random.Rng) -> List<Text> {
  pages.flat_map(page => page.filter(_ => rng.below(12) == 0))
}

fn is_among(line: Str, others: [Text]) -> Bool {
  not line.is_blank() and others.any(other => other.words().list() == line.words().list())
}

fn places_removed(document: Document) -> List<List<(Size, Edge)>> {
  document.pages.map(page => page.removed.map(line => (line.index, line.edge)))
}

test "a line that's kept always counts as prose that's like no other line" {
  set_time_limit(120s)
  var changed = 0
  for seed in 0..400 {
    var rng = random.new(seed)
    pages = draw_pages(edit rng)
    options = draw_options(edit rng)
    keep_always = draw_templates(pages, edit rng)
    as_prose = pages.map(page => page.map(line => if is_among(line, keep_always) {
      prose(rng.below(1 << 30))
    } else {
      line
    }))

    document = runninghead.strip(pages, Options { ..options, keep_always })
    expected = runninghead.strip(as_prose, options)
    expect places_removed(document) == places_removed(expected)
    expect cited(document) == cited(expected)
    expect document.pages.map(page => page.rebuild()) == pages
    if cited(document) != cited(runninghead.strip(pages, options)) { changed += 1 }
  }

  expect changed > 50
}

fn edge_lines(page: [Text], options: Options) -> List<Text> {
  inked = page.filter(line => not line.is_blank())
  inked.first_items(options.top_lines) + inked.last_items(options.bottom_lines)
}

test "keeping a line once saves its first copies, and changes no label and no other line with ink" {
  set_time_limit(120s)
  var saved = 0, repeats = 0
  for seed in 0..400 {
    var rng = random.new(seed)
    pages = draw_pages(edit rng)
    options = Options {
      ..draw_options(edit rng),
      keep_always: draw_templates(pages, edit rng).first_items(1),
    }

    keep_once = draw_templates(pages, edit rng)
    document = runninghead.strip(pages, Options { ..options, keep_once })
    otherwise = runninghead.strip(pages, options)
    expect cited(document) == cited(otherwise)

    for at, page in document.pages {
      seen = pages[max(at - 2, 0)..at].flat_map(earlier => edge_lines(earlier, options))
      body = document.text[..document.stretches[at].start].lines().map(line => copy line)
      expect page.removed.all(
        line => otherwise.pages[at].removed.any(gone => gone.index == line.index)
      )
      for line in otherwise.pages[at].removed {
        if not is_among(line.text, keep_once) {
          expect line.text.is_blank() or page.removed.has(line)
        } else if is_among(line.text, seen) {
          expect page.removed.has(line) and is_among(line.text, body)
          repeats += 1
        } else {
          expect page.kept.any(kept => kept.index == line.index)
          saved += 1
        }
      }
    }
  }

  expect saved > 100 and repeats > 100
}
