import random
import runninghead { Document, Options }
import unicode

const words: List<Text> = [
  "harbor", "tide", "vessel", "cargo", "pilot", "dredging", "berth", "crane",
]

pub const roman: List<Text> = [
  "i", "ii", "iii", "iv", "v", "vi", "vii", "viii", "ix", "x", "xi", "xii", "xiii", "xiv", "xv",
  "xvi", "xvii", "xviii", "xix", "xx",
]

// Returns a line of prose that's different for each seed.
pub fn prose(seed: Int) -> Text {
  var rng = random.new(seed)
  List.filled_by(9, _ => words[rng.below(words.size)]).join(" ")
}

// Makes a page from each sketch. A | ends a line. A * stands for six lines of prose, which just
// fill both edge zones, and a ** for seven, so that the middle one is in neither.
pub fn pages_of(sketches: [Text]) -> List<List<Text>> {
  var pages = List<List<Text>>()
  for at, sketch in sketches {
    var lines = List<Text>()
    for part in sketch.split('|') {
      if part is "*" | "**" {
        lines.append(List.filled_by(6, row => prose(at * 6 + row)))
        if part == "**" { lines.push(prose(-1 - at)) }
      } else {
        lines.push(part)
      }
    }

    pages.push(lines)
  }

  pages
}

pub fn stripped(sketches: [Text], options: Options = Options {}) -> Document {
  runninghead.strip(pages_of(sketches), options)
}

// Makes a sketch for each word, of a page that has it at its foot. A _ is a page with no footer.
pub fn footed(feet: Str) -> List<Text> {
  feet.words().map(foot => if foot == "_" { "*" } else { "*|{foot}" })
}

// Returns each sketch's other lines, joined by | as `removed` joins them.
pub fn without_prose(sketches: [Text]) -> List<Text> {
  sketches.map(sketch => sketch.split('|').filter(part => part is not "*" | "**").join("|"))
}

pub fn invoices() -> List<Text> {
  List.filled_by(5, at => "Invoice {1001 + at}|Acme Corporation|**|Page 1 of 1")
}

// Returns each page's removed lines, joined by |.
pub fn removed(document: Document) -> List<Text> {
  document.pages.map(page => page.removed.map(line => line.text).join("|"))
}

pub fn is_untouched(document: Document) -> Bool {
  document.pages.all(page => page.removed.is_empty())
}

// Returns the labels as they're shown, joined by spaces.
pub fn cited(document: Document) -> Text {
  document.stretches.map(each => "{each.label}").join(" ")
}

// A slow model of each page's part of the body text. It writes out the kept lines one by one, and
// takes back the end of the text wherever a line is joined to it.
pub fn bodies_of(document: Document, options: Options) -> List<Text> {
  var bodies = List<Text>.filled(document.pages.size, ""), last_page = 0, last_line = ""
  for at, page in document.pages {
    for line in page.kept {
      var text = "{line.text}\n"
      if options.join_broken_words and are_halves(last_line, text) {
        while bodies[last_page].pop() is some(c) and c.is_space() {}
        while last_line.pop() is some(c) and c.is_space() {}
        text = unicode.trim("{text}.").trim_suffix(".")
      } else {
        last_line.clear()
      }

      bodies[at].add(text)
      last_line.add(text)
      last_page = at
    }
  }

  bodies
}

fn are_halves(first: Str, second: Str) -> Bool {
  var ending = unicode.trim(first).char_list()
  if ending.pop() is not some('-' | '\u{2010}' | '\u{ad}') { return false }
  ending.map(c => unicode.category(c).label[0]).last_where(kind => kind != 'M') == 'L'
    and unicode.trim(second).chars.first() is some(c)
    and unicode.category(c).label == "Ll"
}
