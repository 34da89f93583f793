# Reviews

## 2027-01-08, at 1471e3e
Five bugs, all in which lines are removed and how pages are labeled. None was found in joining, the templates or `rebuild`.

Tried through a caller that isn't committed:
- About 100 written documents: captions, tables, footnotes, repeated pages, one document inside another, and joins between pages.
- 58 styles of page number at each edge, and 1,548 bundles of short documents numbered "Page 1 of 3".
- 166 licenses and source files paged by `pr`. All 2,539 pages lost their header and got the right label.
- 6,000 drawn documents with drawn options. Joining matched a separate model, and changed no label or removal. `keep_once` changed no label, and a line that's kept always acted as prose.
- Size. 20,000 pages took under 1 s, 1,000 pages that are all nearby 1.4 s, lines of 20,000 numbers up to 4 s, and 500 pages of 1,000 blank lines 7 s.

### Bugs, worst first
The options are the defaults. Each page also has seven lines of prose that no other page has. Every wrong label here is `:printed`.

**1. A table's figures are removed, and become labels in place of the real page numbers.**
- Input: eight pages headed "Annual Report   40" to "Annual Report   47". Their last lines are a table's cells: "12", "70", "33", "15", "91", "17", "28" and "54".
- Right: the labels are 40 to 47, and the cells stay. Every page shows its number in a clean header, and SPEC.md asks which printed page each line came from.
- Got: the labels are 12, 41, 42, 15, 44, 17, 46 and 47, and "12", "15" and "17" are removed. That follows NOTES.md's order for rival numbers, but no owner would want it.
- It needs no rare luck. In 200 pages headed that way from page 1, each ending in three lines of one random number from 1 to 99, 42 pages got a wrong label and 42 cells were lost. With numbers from 1 to 20, it was 174 pages and 203 cells. Headed "Page 1" and so on, those pages had the right labels, but still lost 49 cells.

**2. Some numbered captions are removed, and their numbers become labels.**
- Input: three pages begin with "Table S.1", "Table S.2" and "Table S.3", and end with "Annual Report   40" to "Annual Report   42".
- Right: the captions stay, and the labels are 40 to 42, as they are with "Table A.1". NOTES.md's rule 8 says that no label is read from a caption's number, and README.md that the line stays.
- Got: the captions are removed, and the labels are 1, 2 and 3.
- Runs that begin with "Figure ES.1", "Figure ES1", "Table 2A.1", "Table 3 - 1" and "Question 3(i)" are removed too. "Figure ES.1" to "Figure ES.3" go even from the middle of nine pages that end with "Page 40" to "Page 48". "Question 3(i)" to "Question 3(v)", over "Mathematics Paper One 40" to "Mathematics Paper One 44", give the labels i to v.

**3. A caption that ends in a year is removed, and the year becomes the label.**
- Input: ten pages. The first four end with "Page 40" to "Page 43", and the last three with "Page 47" to "Page 49". The three between have no number, and begin with "Table 1. Cargo in 2020", "Table 2. Cargo in 2021" and "Table 3. Cargo in 2022".
- Right: the captions stay, since README.md lets one go only if it repeats or holds the page number. Their pages are [44], [45] and [46].
- Got: the captions are removed, and the labels run 43, 2020, 2021, 2022, 47. Those three pages alone do the same, even when they end with "Annual Report of the Harbor Board   40" to "…   42".

**4. Lines with different amounts are removed as copies of one line.**
- Input: three pages end with "Dose: 0.5 mg", "Dose: 0.05 mg" and "Dose: 0.005 mg", each followed by "Page 1" to "Page 3".
- Right: the doses stay, as 0.5, 0.25 and 0.125 do. NOTES.md says that other numbers in a line have to stay the same or advance.
- Got: all three are removed. So are the first lines "Results at -20 °C", "Results at 20 °C" and "Results at +20 °C"; "Pipe size ¼ inch" with ½ and ¾; "Dilution 10²" with 10⁶ and 10⁹; and "Chapter Ⅰ" to "Chapter Ⅲ" (U+2160 to U+2162).

**5. The total in "Page 1 of 2" can become the label.**
- Input: three letters in one file, whose pages end with "Page 1 of 1", "Page 1 of 2", "Page 2 of 2", and "Page 1 of 4" to "Page 4 of 4".
- Right: the second page is 1, as it says, or else unknown.
- Got: the labels are 1, 2, ?, 1, 2, 3 and 4. Of the 1,548 bundles, 15 had a wrong label.

### For the owner to decide
The written rules allow each of these, but each could hurt a user. All were seen.
- **A word is joined to whatever is left at the foot of its page.** In a preface of two pages, "v" and "vi" stay, so "the har-", "v" and "bor" give "the harv". A footnote gives "hara Figures are in tons."
- **A blank line that stays stops a join between pages.** With a header of three lines and a blank line under it, no word is joined across any page. A page that's passed in as one empty line stops a join too.
- **A hyphen that's meant is dropped.** "both pre-" and "and post-war" give "both preand post-war", and a URL that's broken at a hyphen becomes another URL.
- **Headings with a letter are lost.** "Figure 3a" to "Figure 3c" are removed, as are "Question 3(a)" to "Question 3(c)".
- **Only four heading words are known.** "Fig. 1", "Table No. 1" and "Invoice 1001", counting up over three pages, are removed and give labels.
- **A lone number beats a header's.** Pages headed "Annual Report   43" to "Annual Report   45", in a run from 40 to 48, lose the headings "2024" to "2026" and are labeled by them. A letter that's bound into a report is cited by its own numbers in the same way.
- **Similar lines pass for scanning errors.** Among slides titled "Sales in Iran", "Sales in Iraq" and "Sales in Oman", the first loses its title. One listing lost "write(delim)", "write(delimnl)" and "write(delim)".
- **`top_lines: 0` doesn't protect a short page's header.** Three pages of three lines lose theirs through the bottom zone.
- **Three limits that are already named do happen.** "6 ships were lost." goes from page 6, a plate after an unnumbered page 1 is labeled [1], and S1 to S4 after page 50 are labeled 51 to 54.
