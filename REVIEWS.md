# Reviews

Each review describes the code as it was then. Bugs 1, 2, 6, 7 and 8 have since been fixed, and README.md gives the rest as known limits.

## 2027-01-08, at 1471e3e
Five bugs, all in which lines are removed and how pages are labeled. None was found in joining, the templates or `rebuild`.

Tried through a caller that isn't committed:
- About 100 written documents: captions, tables, footnotes, repeated pages, one document inside another, and joins between pages.
- 58 styles of page number at each edge, and 1,548 bundles of short documents numbered "Page 1 of 3".
- 166 licenses and source files paged by `pr`. All 2,539 pages lost their header and got the right label.
- 6,000 drawn documents with drawn options. Joining matched a separate model, and changed no label or removal. `keep_once` changed no label, and a line that's kept always acted as prose.
- Size. 20,000 pages took under 1 s, 1,000 pages that are all nearby 1.4 s, lines of 20,000 numbers up to 4 s, and 500 pages of 1,000 blank lines 7 s.

### Bugs, worst first
The options are the defaults. Each page also has seven lines of prose that no other page has. Every wrong label here is `:printed`.

**1. A table's figures are removed, and become labels in place of the real page numbers.**
- Input: eight pages headed "Annual Report   40" to "Annual Report   47". Their last lines are a table's cells: "12", "70", "33", "15", "91", "17", "28" and "54".
- Right: the labels are 40 to 47, and the cells stay. Every page shows its number in a clean header, and SPEC.md asks which printed page each line came from.
- Got: the labels are 12, 41, 42, 15, 44, 17, 46 and 47, and "12", "15" and "17" are removed. That follows NOTES.md's order for rival numbers, but no owner would want it.
- It needs no rare luck. In 200 pages headed that way from page 1, each ending in three lines of one random number from 1 to 99, 42 pages got a wrong label and 42 cells were lost. With numbers from 1 to 20, it was 174 pages and 203 cells. Headed "Page 1" and so on, those pages had the right labels, but still lost 49 cells.

**2. Some numbered captions are removed, and their numbers become labels.**
- Input: three pages begin with "Table S.1", "Table S.2" and "Table S.3", and end with "Annual Report   40" to "Annual Report   42".
- Right: the captions stay, and the labels are 40 to 42, as they are with "Table A.1". NOTES.md's rule 8 says that no label is read from a caption's number, and README.md that the line stays.
- Got: the captions are removed, and the labels are 1, 2 and 3.
- Runs that begin with "Figure ES.1", "Figure ES1", "Table 2A.1", "Table 3 - 1" and "Question 3(i)" are removed too. "Figure ES.1" to "Figure ES.3" go even from the middle of nine pages that end with "Page 40" to "Page 48". "Question 3(i)" to "Question 3(v)", over "Mathematics Paper One 40" to "Mathematics Paper One 44", give the labels i to v.

**3. A caption that ends in a year is removed, and the year becomes the label.**
- Input: ten pages. The first four end with "Page 40" to "Page 43", and the last three with "Page 47" to "Page 49". The three between have no number, and begin with "Table 1. Cargo in 2020", "Table 2. Cargo in 2021" and "Table 3. Cargo in 2022".
- Right: the captions stay, since README.md lets one go only if it repeats or holds the page number. Their pages are [44], [45] and [46].
- Got: the captions are removed, and the labels run 43, 2020, 2021, 2022, 47. Those three pages alone do the same, even when they end with "Annual Report of the Harbor Board   40" to "…   42".

**4. Lines with different amounts are removed as copies of one line.**
- Input: three pages end with "Dose: 0.5 mg", "Dose: 0.05 mg" and "Dose: 0.005 mg", each followed by "Page 1" to "Page 3".
- Right: the doses stay, as 0.5, 0.25 and 0.125 do. NOTES.md says that other numbers in a line have to stay the same or advance.
- Got: all three are removed. So are the first lines "Results at -20 °C", "Results at 20 °C" and "Results at +20 °C"; "Pipe size ¼ inch" with ½ and ¾; "Dilution 10²" with 10⁶ and 10⁹; and "Chapter Ⅰ" to "Chapter Ⅲ" (U+2160 to U+2162).

**5. The total in "Page 1 of 2" can become the label.**
- Input: three letters in one file, whose pages end with "Page 1 of 1", "Page 1 of 2", "Page 2 of 2", and "Page 1 of 4" to "Page 4 of 4".
- Right: the second page is 1, as it says, or else unknown.
- Got: the labels are 1, 2, ?, 1, 2, 3 and 4. Of the 1,548 bundles, 15 had a wrong label.

### For the owner to decide
The written rules allow each of these, but each could hurt a user. All were seen.
- **A word is joined to whatever is left at the foot of its page.** In a preface of two pages, "v" and "vi" stay, so "the har-", "v" and "bor" give "the harv". A footnote gives "hara Figures are in tons."
- **A blank line that stays stops a join between pages.** With a header of three lines and a blank line under it, no word is joined across any page. A page that's passed in as one empty line stops a join too.
- **A hyphen that's meant is dropped.** "both pre-" and "and post-war" give "both preand post-war", and a URL that's broken at a hyphen becomes another URL.
- **Headings with a letter are lost.** "Figure 3a" to "Figure 3c" are removed, as are "Question 3(a)" to "Question 3(c)".
- **Only four heading words are known.** "Fig. 1", "Table No. 1" and "Invoice 1001", counting up over three pages, are removed and give labels.
- **A lone number beats a header's.** Pages headed "Annual Report   43" to "Annual Report   45", in a run from 40 to 48, lose the headings "2024" to "2026" and are labeled by them. A letter that's bound into a report is cited by its own numbers in the same way.
- **Similar lines pass for scanning errors.** Among slides titled "Sales in Iran", "Sales in Iraq" and "Sales in Oman", the first loses its title. One listing lost "write(delim)", "write(delimnl)" and "write(delim)".
- **`top_lines: 0` doesn't protect a short page's header.** Three pages of three lines lose theirs through the bottom zone.
- **Three limits that are already named do happen.** "6 ships were lost." goes from page 6, a plate after an unnumbered page 1 is labeled [1], and S1 to S4 after page 50 are labeled 51 to 54.

## 2027-01-08, at b12ea69
Seven more bugs, again all in which lines are removed and how pages are labeled. The code hasn't changed since the review above, so its five are still open, and these are numbered after them.

Tried through a caller that isn't committed:
- About 120 written documents: line numbers, stamps, chapter openings, short chapters, pointers to other pages, scripts, dates, spaced digits, Arabic, Chinese and Hindi, and pages that are doubled or reversed.
- 500 manual pages set by `groff`, with 4,368 pages in all, both as one bundle and alone where they had three pages or more. No label was wrong.
- README.md's two examples, through `stet add`, and the demo on empty input, bad UTF-8, a NUL and CR LF. All were right.
- Time, with one option raised at a time. Zones of 60 lines on 500 pages took 1.5 s, 500 templates on 2,000 pages 3 s, `max_errors: 1000` on 300 pages of paragraphs 9 s, and 4,000 pages that are all nearby 22 s. Only unlikely input was slower: 37 s for `min_pages: 200` with `nearby_pages: 400` on 2,000 pages, and 43 s for nine lines of 50,000 spaces and 20,000 numbers.

### Bugs, worst first
The options are the defaults. Each page also has seven lines of prose that no other page has. Every wrong label here is `:printed`.

**6. Numbers that are the same on every page become the labels.**
- Input: eight pages of a court filing. Each begins with its margin's line numbers, "1" to "28", one to a line. They end with "Smith v. Jones   40" to "Smith v. Jones   47".
- Right: the labels are 40 to 47. SPEC.md says that numbers count as page numbers only when they advance with the pages, and the line numbers never change.
- Got: the labels are 1, 1, 1, 1, 1, 1, 2 and 3. Of 30 such pages, 28 are labeled 1. Pages with no footer get the same labels.
- Three column headings on lines of their own, "2024", "2025" and "2026", give 2024 six times and then 2025 and 2026. Unnumbered forms that each end with "Signature 1", "Signature 2" and "Signature 3" give 1, 2, 3, 3, 3, 3, 3 and 3.
- Unlike bug 1, this needs no luck. The proved check on labels allows it, since the number may be anywhere in a zone.

**7. A chapter's title is removed from its opening page.**
- Input: four pages headed "Anchors   37" to "Anchors   40", then one that has no header or number and begins with "Introduction", and then four headed "Introduction   42" to "Introduction   45".
- Right: the title stays. No other page has that line, and it holds no page number, misread or not. It does stay if it's "Index", or if its page has a number at the foot.
- Got: it's removed, so the title is nowhere in the body text.
- So are "References", "Conclusion", "Ports of Call" and "Ports in Winter II" before headers with those words, and "3. Introduction" before "42   Introduction". It happens with left and right headers too. A cover loses "Annual Report" if the next pages are headed "Annual Report   2" and so on.

**8. A serial stamp beats a page's own number, whose line then stays in the body.**
- Input: ten pages that end with "ACME000507" to "ACME000516". They're headed "Ports   40" to "Ports   43", "Tides   44", "Tides   45", and "Cargo   46" to "Cargo   49".
- Right: the labels are 40 to 49 and every header goes, as happens without the stamps. NOTES.md says that a stamp comes last.
- Got: the labels run 43, 000511, 000512, 46, and both "Tides" headers stay.
- In a book whose right pages each name their own section, every right page is labeled by its stamp and keeps its header. An opening page with a lone "44" at its foot is labeled 000511, and keeps the 44.

**9. A pointer to the next page becomes the label, so every page is cited one too high.**
- Input: five pages headed "Annual Report   40" to "Annual Report   44", which end with "Please continue on page 41" to "Please continue on page 45".
- Right: the labels are 40 to 44, as they are with "Continued on page". NOTES.md says that a number after such English words is never a label.
- Got: the labels are 41 to 45.
- "Go on to page", "Turn over to page", "Cont'd on page", "Carried to page" and "Continued on page no." do the same. "Go on to page 3" even beats the header "Mathematics Paper One, page 2". "Continued on p. 2" gives the label on pages that have no number.

**10. If every chapter is short, no header is removed and no page is labeled.**
- Input: 16 pages with a new title on every second one: "Anchors   10", "Anchors   11", "Buoys   12", "Buoys   13", and so on to "Hawsers   25".
- Right: the headers go, and the labels are 10 to 25. SPEC.md allows for chapter changes, and NOTES.md says that an advancing number is a pattern, whatever title stands beside it.
- Got: nothing is removed, and every label is unknown.
- The same happens to 32 pages in chapters of four, with left and right headers, and to a dictionary of 200 pages that's headed by a guide word and the number. Three pages that end with "1", "Harbor Handbook   2" and "Harbor Handbook   3" come back whole too, as did 91 of the 92 manuals that had three pages.

**11. The last digits of a spaced page number become the label.**
- Input: 20 pages that end with "6" to "9", and then with "1 0", "1 1" and so on to "2 5", as letter-spaced type can be extracted.
- Right: from the fifth page on, the labels are 10 to 25, or else unknown. NOTES.md's rule 4 says that only a whole number is reported.
- Got: the labels are 6 to 9, 0 to 9, and 0 to 5.
- A scan that splits just "4 2", "4 3" and "4 4" in its headers gives 41, 2, 3, 4, 45. After page 999, "1 000" to "1 003" are labeled 000 to 003, as are "1'000" to "1'003".

**12. A section's letter I or O is turned into a digit.**
- Input: nine pages that end with "2H-1" to "2H-3", "2I-1" to "2I-3", and "2J-1" to "2J-3".
- Right: the labels are as printed. NOTES.md lets a section be a word of capitals and digits, and no page has a 21.
- Got: the middle three are 21-1, 21-2 and 21-3. "2O-1" to "2O-4" become 20-1 to 20-4.

### For the owner to decide
The written rules allow each of these, but each could hurt a user. All were seen.
- **A script loses its speakers.** In 20 pages that each begin with "ANNA" or "BERNARD", drawn at random, all 20 names are removed. Each speech then seems to belong to the speaker before it.
- **An index loses its entries.** The manual systemd.directives(7) lost 146 body lines in 323 pages, such as "systemd.unit(5)" and "systemd.exec(5)".
- **A chapter's title goes if the header is just that title,** even on an opening page that has its own number at the foot.
- **A stamp labels a page that has no number, or a misread one.** The labels run 43, 000511, 45, where they'd be 43, [44], 45 without stamps. Nothing tells the caller which labels are stamps.
- **Only some stamps and dates come last.** "ACME00507", with five digits, beats left and right headers on every page. "3/1/2026" and "2026.01.13", counting up at the foot, beat "Harbor Log   40", though "2026-01-13" doesn't.
- **A short chapter's header stays** if its page also has its number at the foot, or if it reads "Tides and Currents   Page 5 of 10".
- **Some labels lose a part.** An appendix's "1a" to "5a" are labeled 1 to 5, as are "3/1" to "3/5".
