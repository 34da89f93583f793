# runninghead

Text that's extracted from a report or a book is interrupted on every page by its title and its page number. This Stet package removes those headers and footers, and gives you the continuous body text, the lines that it removed, and the printed page that each part came from. It allows for advancing numbers, left and right pages, chapter changes and small scanning errors.

## Getting started

Add the package to your project with `stet add PATH/TO/THIS/FOLDER local/runninghead`, and pass it the pages as lists of lines:

```stet
import local/runninghead

fn main() {
  pages: List<List<Text>> = [
    ["Annual Report", "The north quay was closed", "Page 7"],
    ["Annual Rep0rt", "in March, and reopened", "Page 8"],
    ["Annual Report", "eleven weeks later.", "Page 9"],
  ]

  document = runninghead.strip(pages)
  for stretch in document.stretches {
    Console.print("p. {stretch.label}: {document.text[stretch.start..stretch.end].trim()}")
  }
}
```
```text
p. 7: The north quay was closed
p. 8: in March, and reopened
p. 9: eleven weeks later.
```

demo/main.stet is a whole program to start from. It reads text whose pages end in form feeds, as pdftotext writes it:

    stet build demo/main.stet -o tmp/demo
    tmp/demo < demo/report.txt

## What you get back

| | |
|-|-|
| `document.text` | The continuous body: every kept line, each followed by a newline, except where you have a [broken word](#broken-words) joined. |
| `document.stretches` | For each page, its position (`page`), its `label`, and its `start` and `end` in the text. |
| `document.stretch_at(offset)` | The stretch that holds a byte of the text, as for citing a search hit. |
| `document.pages[n].kept` | A page's body lines, each with its `text` and its `index` on the page. |
| `document.pages[n].removed` | Its removed lines, which also have an `edge`, `:top` or `:bottom`. |
| `document.pages[n].rebuild()` | The page exactly as you passed it in. |
| `document.unmatched_templates` | Your templates that matched no line in any edge zone, and so may be mistyped. They're as you wrote them and in your order, with those to keep always first. |

Positions count from 0, and offsets count bytes. Page numbers may be like 17, 007, xiv, A-3, A.3, A12, VIII-3 or 5.2-14, in any script's digits. A line that is just "A - 3" is page A-3.

| Label | Shown as | Meaning |
|-|-|-|
| `:printed("17")` | 17 | The number was read on the page, perhaps from lookalikes such as "l7". |
| `:inferred("17")` | [17] | It's missing or misread, but follows from the pages around it. |
| `:unknown` | ? | Neither, as on a cover or an inserted plate. |

## How it decides

The package looks only at the first and last few lines of each page, which are its *edge zones*. It removes a line there if the line's pattern recurs on enough nearby pages. Spacing doesn't matter to a pattern, and nor does the length of a run of one punctuation mark. A number counts as a page number only if it advances by one with each page. The [options](#options) set how deep a zone is, and what "enough" and "nearby" mean.

Some lines look like headers or page numbers, and have rules of their own:

- **Headings and captions.** A line that begins with Chapter, Question, Figure or Table and then a number is a heading or a caption. Its number is never a label, and the line stays unless it repeats with the same number or also holds the page number, as "Chapter 4   45" does. But "Chapter 3-7" is a page number. After Figure, Table or Question, the number is all of the next word if that has a digit, such as S.1, 3a or 3(ii). It includes any digits that a spaced hyphen or short dash joins on, as in "Table 3 - 1".
- **Titles.** A title on an opening page or a cover stays, though the next pages are headed with it and a number, as in "Introduction   42". Such a line is removed as their header only if an earlier nearby page has that header, with its number, in the same place. A header whose number is just misread is removed.
- **A table's cells.** A number alone on its line may be a cell. It's *outweighed* if a different number on its page advances over at least twice as many nearby pages, and then it's never the label. Nor is it removed as a page number, unless it advances in one place on `min_pages` successive pages, as in a letter that's bound into a report.
- **Stamps.** A number of six digits or more, as in "ACME000507", or a date such as 2026-01-05, is taken for a stamp. A stamp that advances with the pages is removed, and is the label only of a page whose own number can't be read.

NOTES.md has the finer rules, and the [limits](#limits) below say where they go wrong.

## Options

Pass any of these, as in `runninghead.strip(pages, runninghead.Options { min_pages: 2 })`.

| Option | Default | Meaning |
|-|-|-|
| `top_lines`, `bottom_lines` | 3 | How many lines each edge zone holds, not counting blank ones. 0 leaves that edge alone. |
| `nearby_pages` | 8 | How many pages on each side of a page are compared with it. |
| `min_pages` | 3 | How many pages a pattern has to be on, counting its own. Use 2, the least, for a very short document. |
| `max_errors` | 2 | How many characters may differ between two copies of a line. A line gets at most one for every five characters. Numbers and lone capitals have stricter rules, in NOTES.md. |
| `keep_always`, `keep_once` | `[]` | Templates for the [lines to keep](#lines-to-keep). |
| `join_broken_words` | `false` | Whether to join [words that a hyphen breaks](#broken-words) at the end of a line. |

## Lines to keep

```stet
import local/runninghead

fn main() {
  pages: List<List<Text>> = [
    ["March 3, 2026", "Vessel   Tons", "Petrel    420", "Harbor Log   50"],
    ["March 4, 2026", "Vessel   Tons", "Osprey    975", "Harbor Log   51"],
    ["March 5, 2026", "Vessel   Tons", "Curlew    310", "Harbor Log   52"],
  ]

  options = runninghead.Options { keep_always: [`* #, 2026`, `Total*`], keep_once: [`Vessel*`] }
  document = runninghead.strip(pages, options)
  for stretch in document.stretches {
    for line in document.pages[stretch.page].kept {
      Console.print("p. {stretch.label}: {line.text}")
    }
  }

  for template in document.unmatched_templates { Console.print("Nothing matched {template}") }
}
```
```text
p. 50: March 3, 2026
p. 50: Vessel   Tons
p. 50: Petrel    420
p. 51: March 4, 2026
p. 51: Osprey    975
p. 52: March 5, 2026
p. 52: Curlew    310
Nothing matched Total*
```

**`keep_always`** makes a line body text. It's never removed, gives no label and helps no other line to recur. It still fills its place in the edge zone, as a line of prose would.

**`keep_once`** is for a table's headings or a slide's title. The line stays unless one of the two pages just before it has the same line, but for white space, in either edge zone. So it's kept again after two pages without it, and a line whose number changes stays on every page. It can still give its page's label. This list changes no label, and no other line that isn't blank.

A line that matches both lists is kept always, and the order of the templates doesn't matter. A template matches a whole line, as you passed it in:
- `#` stands for one or more digits, in any script, and `*` for any characters, or none.
- A backslash before `#`, `*` or a backslash makes that character plain. Every other character stands for itself. Case matters, and no scanning error is forgiven.
- White space at either end is ignored, and any run of it inside counts as one space. A blank line matches nothing.

## Broken words

A search for "harbor" misses "har-" followed by "bor". With `Options { join_broken_words: true }`, a line of `document.text` is joined to the next when both of these are so:
- The first ends with a letter and then a hyphen, white space aside. A hyphen is "-", U+2010 or the soft hyphen U+00AD, and no other dash.
- The second begins with a small letter, white space aside.

A join drops the hyphen and all the white space between the halves, so "The north har-" and "bor was dredged." become the one line "The north harbor was dredged." That line may be joined to the next in turn. Nothing is joined over a blank line in the body. Letters may be of any script.

A word is also joined from one page to the next, over any removed lines and any pages that keep no line. The first page's stretch then ends with "har", with no newline, and the next begins with "bor". The labels and `document.pages` are the same with the option on or off, so `kept` still has each line as you passed it in.

## Limits

To try an example, use the default options, and give each page seven lines of prose that no other page has. If you lose a line that you need, a [template](#lines-to-keep) can keep it.

### Known bugs

- **A caption's year can become the label.** Three pages that begin with "Table 1. Cargo in 2020", "Table 2. Cargo in 2021" and "Table 3. Cargo in 2022" lose their captions, and are labeled 2020 to 2022.
- **Different amounts can be removed as copies,** if they differ only in a leading zero, a sign or a character such as ½, ² or Ⅲ. Three pages that end with "Dose: 0.5 mg", "Dose: 0.05 mg" and "Dose: 0.005 mg" lose those lines.
- **A total can become the label** in a bundle of short documents. If seven pages end with "Page 1 of 1", "Page 1 of 2", "Page 2 of 2", and "Page 1 of 4" to "Page 4 of 4", the second is labeled 2.
- **Only some pointers to other pages are known.** Five pages that are headed "Annual Report   40" to "Annual Report   44", and end with "Please continue on page 41" to "Please continue on page 45", are labeled 41 to 45. "Go on to page 41" does the same.
- **Nothing is found if every chapter is short,** or if each page has its own title, as in a dictionary. Six pages headed "Anchors   10", "Anchors   11", "Buoys   12", "Buoys   13", "Cargo   14" and "Cargo   15" keep their headers, and get no labels.
- **A spaced page number is labeled by its last digits.** Three pages that end with "4 2", "4 3" and "4 4" are labeled 2 to 4, and "1 000" to "1 002" are labeled 000 to 002.
- **A section's I or O beside a digit is read as a digit.** Three pages that end with "2I-1" to "2I-3" are labeled 21-1 to 21-3.
- **A supplement's S can be read as a 5.** Eight pages that end with "48" to "50" and then "S1" to "S5" are labeled 48 to 55. Five that end with "S1", "S2", "S3", "54" and "S5" get no labels.

The other limits follow from the rules, but may surprise you.

### Body text that can be lost

- The package sees only text, so whatever stands in one place on page after page is taken for a header. That can be a form's headings, a slide's title, a script's speakers, an index's entries, or a chapter's title where the header is just that title.
- A line in the header's place can go if it has its page's number, as "6 ships were lost." does on page 6, or "Part 3" on a page 3 with no header or number.
- Similar lines can pass for scanning errors. So "Sales in Iran" can pass for "Sales in Iraq", "Chapter 3b" for "Chapter 3a", "Table S.1" for a repeated "Table 5.1", and the title "3. Introduction" for the header "42   Introduction".
- A table's cells can go if they count up by chance, and can be labels where nothing outweighs them. So can years that head successive pages.
- Only four English words make a heading or a caption. So "Fig. 1", "Table No. 1", "Part 4" and "Invoice 1001" can be removed and give labels, if they count up with the pages.
- A paragraph break at the end of a page can go with the blank lines around the footer.
- `top_lines: 0` doesn't protect the header of a page so short that it's in the bottom zone too.

### Headers that can stay

- A document of one or two pages comes back whole. So do four pages headed "2 Ports", "Tides 3", "4 Ports" and "Tides 5", since left and right headers are counted apart. A `min_pages` of 2 helps with all but a single page.
- Numbers have to advance by one for each page that you pass in, so split scans of two-page spreads first.
- A short chapter's header stays if its page also has its number at the foot, or if it reads "Tides   Page 5 of 10". It stays too if a stamp stands between its number and the start of its line, as in "ACME000511   44 Tides", though it gives the label.
- A stamp fills a place in its edge zone, so a page number that it pushes out of the zone is neither read nor removed.

### Labels that can be wrong

- An inferred label can be wrong if its gap has a plate or a missing page, and no number in the gap shows that. A plate after an unnumbered page 1 is taken for page 1.
- Nothing tells you which labels are stamps, and a stamp labels a page whose number could have been inferred.
- A stamp of five digits, as in "ACME00507", or a date such as 3/1/2026, passes for a page number. It can beat the real one, or outweigh it.
- Some labels lose a part, so pages 1a and 3/1 are both labeled 1. An amount such as "12.50" can pass for page 50 of section 12.
- Pointers such as "Continued on page 8" are known only in English.

### Words that can be joined wrongly, or not at all

- There's no dictionary, so a hyphen that belongs in a word or a URL is dropped too. "well-" followed by "known" becomes "wellknown".
- A broken word is joined to whatever comes next in the body, even a footnote or a page number that stayed.
- A blank line that stays between two pages stops a join, even if it's only the gap under a header that fills its zone.
- A script without case, such as Hebrew, has no small letter to begin the second line, so its words aren't joined.

### Time

The time taken grows with the number of pages, and with `nearby_pages`. It can reach tens of seconds if thousands of pages are all nearby, if `min_pages` is in the hundreds, or if edge lines hold tens of thousands of numbers. The time to match a template grows at worst with its length times the line's, however many stars it has.

## What's proved, and what's tested

The proofs show that the package keeps to its rules. They don't show that it finds anything, since a `strip` that removed and labeled nothing would meet them all. Finding the real headers and page numbers is only tested.

### Proved, for any pages and any options

- `strip` ends and never panics, unless memory runs out. `rebuild` and `stretch_at` never panic either.
- Each line is either kept or removed, unchanged, and `rebuild` gives back every page exactly.
- No line outside an edge zone is removed.
- The text is exactly the kept lines in order, but for any joins that you ask for. Each stretch is its own page's part of it, and `stretch_at` finds the stretch for every offset in the text.
- An `:inferred` label fits the printed labels nearby. Counting on from it, one for each page, gives the next printed label. Counting back gives the last one, or reaches a page 1 before it meets one.
- Templates match exactly the lines that the rules above say, and `unmatched_templates` is exactly those that match no line in an edge zone, in order.
- A line that you keep always is never removed.
- A line that you keep once is removed only if one of the two pages before it has the same line in an edge zone, and the same line is in the body text of an earlier page.
- `join_broken_words` joins exactly the lines that the rules above say, on a page or between pages. It drops nothing but their hyphens and the white space after them, and adds nothing.

### Checked on every call

The package guesses which lines are headers and which numbers are page numbers, and then checks each guess. A line that fails is kept, and a number that fails gives no printed label. It's proved that nothing gets past these checks:

1. A line is removed only if its pattern is in an edge zone of at least `min_pages` nearby pages.
2. A label is `:printed` only if its number is in an edge zone of its page, and advances with the pages on at least `min_pages` nearby ones. On those it may be anywhere in either zone. But a page doesn't count if it has the number's very line, character for character, in the same place.
3. A printed label is a whole number. No point, comma, hyphen or short dash joins it to digits that aren't its section, so it isn't the 3 of "3-1" or any part of "1,000".
4. No label is read from the number straight after a Chapter, Question, Figure or Table that begins a line, unless it's a page number like "Chapter 3-7". Nor is one read from any part of a caption's number, such as the 1 of "Table S.1". This covers no later number in the line.

Both counts of pages include the page itself. Neither includes a line that you keep always, and no label is read from one.

### Only tested

These rules about which lines are removed are only tested:
- Real headers and page numbers are found.
- Body lines near an edge are kept, such as "Total 120" and "Total 455", which the first check would let go.
- Headings, captions and titles stay in the body, and captions that differ in their numbers are different lines.
- An outweighed number stays unless it repeats or counts up on successive pages.
- `removed` is in the page's order, and a line in both zones of a short page is reported at the right edge.

So are these, about labels:
- A label is the one that the printer meant, even when several numbers advance.
- An outweighed number is no label, and stamps change no label that a page shows for itself.
- A repeated line gives no label even if it's misread, respaced or pushed out of place on some pages.
- Lookalikes, such as "lO" for 10, are swapped only where they spell the number that nearby pages predict, and stand where those pages have theirs.
- A stray number in a gap stops a label from being inferred.

So are these, about the options:
- A line that you keep always acts in every other way as prose that's like no other line, so nothing that it says decides a label or another line's removal.
- `keep_once` changes no label and no other line that isn't blank. Repeats are still removed, and the right blank lines stay beside a kept line.
- `join_broken_words` changes no label, and doesn't change which lines are removed.
- Matching a template is quick.

Only tests cover which words are taken for numbers, which letters before a number are its section or a misread digit, and how a Roman label is written out. The same goes for what counts as a letter, a small letter, an accent, a digit or a space, which relies on Stet's Unicode tables.

The tests use written cases, random pages that are held to every rule under any options, and generated books whose right answer is known. The books have short chapters, Roman and section numbers, scanning errors, misleading body lines, and blank, missing and inserted pages. With a mishap in every chapter, over 90% of their pages get the right label, and fewer than 1 in 2,000 a wrong one. Pages with a table's figures near an edge can do worse.

### The checks in detail

You need this only if you rely on the exact guarantee. The first check is a loose one, which finds a line's pattern in another line if any of these is so:
- They're within the errors that `max_errors` allows. A different number counts as just one error, unless it's a heading's own, and a small Roman number may count as its letters.
- They differ only in their spaces and in that many lookalikes, such as 1 for l.
- The line begins or ends with a number, or has only punctuation around one, and that number has advanced anywhere in the other line.
- Both are headings that read the same after their own numbers, but for a number that has advanced.

All four checks apply to a line as it's read. Spaces and repeated punctuation are dropped, "A - 3" may be closed up, and a letter may stand for the digit that it looks like, as in "lO" for 10. A run of digits is never split, and counts by its value alone. A minus sign or a "½" is just another character.

## Working on the package

To check a change, run `stet prove --thorough` and then `stet test --thorough --scripts`. `strip`, in runninghead.stet, takes these steps, and each has a file in src to start from:

1. passes.stet reads the lines in the edge zones, and corrects that reading from the nearby pages.
2. numbering.stet sorts their numbers into page numbers, cells, stamps and a bound-in letter's numbers.
3. proposal.stet lists every reason to remove a line.
4. removal.stet and label.stet check those guesses, and label.stet infers the missing labels.
5. document.stet joins the kept lines into the body text.

Keep the checks apart from the guesses, however alike they look. The same goes for the definitions of reading, comparing and matching that the code is proved to keep to, which are the spec functions in reading.stet, numeral.stet, resemblance.stet and template.stet.
