# runninghead

A Stet package that strips repeated headers, footers and page numbers from the text of a paged document, and records which printed page each line came from. It allows for advancing numbers, left and right pages, chapter changes and small scanning errors.

Add it to your project with `stet add PATH/TO/THIS/FOLDER local/runninghead`, and pass it the pages as lists of lines:

```stet
import local/runninghead

fn main() {
  pages: List<List<Text>> = [
    ["Annual Report", "The north quay was closed", "Page 7"],
    ["Annual Rep0rt", "in March, and reopened", "Page 8"],
    ["Annual Report", "eleven weeks later.", "Page 9"],
  ]

  document = runninghead.strip(pages)
  for stretch in document.stretches {
    Console.print("p. {stretch.label}: {document.text[stretch.start..stretch.end].trim()}")
  }
}
```
```text
p. 7: The north quay was closed
p. 8: in March, and reopened
p. 9: eleven weeks later.
```

demo/main.stet is a whole program to start from. It reads text whose pages end in form feeds, as pdftotext writes it:

    stet build demo/main.stet -o tmp/demo
    tmp/demo < demo/report.txt

## What you get back

| | |
|-|-|
| `document.text` | The continuous body: every kept line, each followed by a newline. |
| `document.stretches` | For each page, its position (`page`), its `label`, and its `start` and `end` in the text. |
| `document.stretch_at(offset)` | The stretch that holds a byte of the text, as for citing a search hit. |
| `document.pages[n].kept` | A page's body lines, each with its `text` and its `index` on the page. |
| `document.pages[n].removed` | Its removed lines, which also have an `edge`, `:top` or `:bottom`. |
| `document.pages[n].rebuild()` | The page exactly as you passed it in. |

Positions count from 0, and offsets count bytes. Page numbers may be like 17, 007, xiv, A-3 or 5.2-14, in any script's digits.

| Label | Shown as | Meaning |
|-|-|-|
| `:printed("17")` | 17 | The number was read on the page. |
| `:inferred("17")` | [17] | It's missing or misread, but follows from the pages around it. |
| `:unknown` | ? | Neither, as on a cover or an inserted plate. |

## Options

Pass any of these, as in `runninghead.strip(pages, runninghead.Options { min_pages: 2 })`.

| Option | Default | Meaning |
|-|-|-|
| `top_lines`, `bottom_lines` | 3 | How many lines each edge zone holds, not counting blank ones. 0 leaves that edge alone. |
| `nearby_pages` | 8 | How many pages on each side of a page are compared with it. |
| `min_pages` | 3 | How many pages a pattern has to be on, counting its own. Use 2, the least, for a very short document. |
| `max_errors` | 2 | How many characters may differ between two copies of a line. A line gets at most one for every five characters. |

The package sees only text. Content that stands in the same place on page after page, such as a form's headings or a repeated slide title, is taken for a header. Make the zones smaller to keep it.

## What's proved, and what's tested

Proved, for every call that returns:
- Each line is either kept or removed, unchanged, and `rebuild` gives back every page exactly.
- The text is exactly the kept lines in order, each stretch is its own page's part of it, and `stretch_at` finds the stretch for every offset in the text.
- No line outside an edge zone is removed.

Checked on every call, with a proof that nothing gets past the check:
- A line is removed only if its pattern is in an edge zone of at least `min_pages` nearby pages. Otherwise it's kept.
- A label is `:printed` only if its number is in an edge zone of its page, and at least `min_pages` nearby pages show that number advanced by their distance from it.

Both counts include the page itself, and an advancing number at one end of a line is a pattern whatever title stands beside it. The checks rely on the code that reads numbers and decides whether two lines share a pattern, which is only tested.

Also only tested: that real headers and page numbers are found, that body lines which recur by chance are kept, that inferred labels are right, and that `strip` doesn't panic. The tests use written cases, generated books whose right answer is known, and a plain version of the edit distance.
