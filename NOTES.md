# Notes

## Open questions
None.

## Rules that must always hold
1. I can rebuild every page exactly from its kept and removed lines.
2. A line outside the edge zones is never removed.
3. A line is never removed unless its pattern recurs on enough nearby pages.
4. A number is never reported as a page's printed number unless it's whole, and advances with the pages. A number that only repeats from page to page is never a label.
5. An inferred label always leads to the next printed number. It also leads back to the last one, or to a page 1 in the same gap.
6. The body text has every kept line, in order, and each part of it is credited to the page that it came from. Joining broken words drops nothing from it but the joined hyphens and the white space after them, and adds nothing.
7. No pages and no options make `strip` panic, or run forever.
8. No label is read from a heading's number, or from any part of a caption's.
9. A line that I keep always is never removed, and nothing that it says decides a label or another line's removal.
10. A line that I keep once is removed only if the same line is in the body text, from an earlier page.
11. Joining broken words changes no label, and doesn't change which lines are removed. Nothing is joined unless I ask for it.
12. A stamp is never the label of a page whose own number can be read.

## Other rules
These add to what SPEC.md and README.md say.

### Comparing lines
- A letter in the wrong case is a scanning error.
- A word of small letters that spells a Roman number counts as its letters, if the other line has letters in its place and no number that this one lacks. So "Ports m Winter" is "Ports in Winter" with two errors, but "Part ii" is neither "Part iii" nor "Part". A heading's number is never taken for a word, so "Table d Contents" stays.
- Any other misreading that makes or unmakes a number or a lone capital is forgiven only if the line differs in nothing but spaces and lookalikes of digits, or holds the page number. So "What 1s a Port" is removed.
- A line's numbers have to stay the same or advance, and a heading's or a caption's has to stay the same. A different total, or a different lone capital as in "Appendix B", makes it a different line.

### Removing lines
- A recurring line that doesn't hold the page number is removed if 60% of the nearby pages have a recurring line in that place, or if it's on an unbroken run of `min_pages` successive or alternate pages. The run has to be two pages longer for a line of under ten characters or one that isn't at the very edge. A line of punctuation has to be on 60% of them itself.
- A header whose title is on too few pages is still removed if it begins or ends with the number that its neighbors predict, unless the page has a lone number at its very edge that a nearby page continues. The number has to be at the same end as in a header two pages away, if there is one. Between two such headers that read the same, the line's length has to be within a half of theirs. The predicted number alone at either edge is removed too, as in "- 7 -" or "Page A-7". On page 1, only a lone number at the foot is.
- A line isn't taken for a header whose page number is misread if it's a bare number, or has a year in place of a smaller page number. A year is any number of 1000 or more. A mark that stands apart from the title can be a misread number, but one that touches it, as in "References:", can't.
- A header of ten characters or more that's pushed out of place on one page is removed, unless it's the first of its kind or the page already has one. So is a stamp, even if it's short or the first.
- An outweighed number is removed if it repeats as any line may. One that counts up is removed only if it would otherwise have been the label or a recurring line.
- Blank lines between the edge and the body are removed if that margin has a removed line, and enough nearby pages have a blank line in a zone. Other blank lines stay. The body begins at a line that either list of templates keeps.
- A line that's in both zones of a short page is removed from the edge on its side of the body, or the nearer one if there's no body. A line that stays only by `keep_once` isn't body for this, since that list changes no other line that isn't blank.

### Reading numbers
- A section is made of numbers, which may be Roman, and words of up to three capitals or digits. It has at most 16 characters with its marks, and no spaces or em dashes. Before a point, its letters have to be a capital Roman number or one capital, but not the P or S that means "page".
- A line of only one capital, a hyphen or short dash, and a number, is read without its spaces, even if just one side of the dash has any. Any other spaced dash, and any em dash, parts a title from a number, so "Report 2026 - 7" is page 7.
- A lone capital, e, i or s before a number is part of the label, as in "A12". Other letters that touch it aren't, as in "ACME000123".
- Where that letter could be a misread digit, as in "S1" or "I1", it's part of the label only if `min_pages` nearby pages have it, and none has the digit. Otherwise it's read as the digit, but an S or a B then gives a label only if nearby pages predict it. So "S1" is inferred to be 51 among 49, 50 and 52, and is reported as printed where it can't be inferred.
- A number isn't whole even if the digits that are joined on after it are misread as l, I or O, as in "3-l".
- Lookalikes are O and o for 0, l, I, i and | for 1, S and s for 5, and B for 8. Where they spell the very number that nearby pages predict, and stand where those pages have theirs, the line is read as if it had that number. So "Page lO", "l-4" and "vll" are removed, and labeled 10, 1-4 and vii. With the page itself, `min_pages` pages have to agree, and the others have to be readable on their own.
- To stand there, the line has to be as far from the edge as theirs, and either read like them or have the number at the same end. The same end isn't enough for one letter, a Roman number, "is" or "so", which keeps "Annex B" on page 8.
- A number that a nearby page continues as it stands isn't mended, as in "i ii 3 4", unless that turns its section into digits. A lone i is read as 1 only if the next page is 2.

### Headings and captions
- The word that begins one may be in any case, and spaces and punctuation around it don't matter. The number includes its section, except after Chapter, where any number with a section is a page number.
- A caption's number runs up to a space, so "Table 3." and "Table 3:" differ in it. A space on either side of a hyphen or short dash is enough to join on the next digits, which may begin with an l, I or O.
- If the word after Figure, Table or Question has no digit, only a Roman number counts, so the 1 of "Table IV - 1" or "Table A - 1" can be a page number. A letter after a chapter's number is ordinary text.

### Choosing a label
- Another page doesn't continue a number if it repeats that very line in the same place, scanning errors aside. A repeat elsewhere in the same zone counts too, unless the line's own place has a later number. Such lines, like a court filing's "1", "2" and "3", are removed as any repeated line is.
- A number can be outweighed only if its line has nothing else but punctuation and its section, so "Page 3" can't be. Stamps, pointers and captions' numbers outweigh nothing. Each number's count includes its own page, and a page counts whatever its title, so left and right pages are counted together here.
- If several numbers advance and aren't outweighed, the label is one that stands alone or beside the word "page", and then the one that holds over more pages, is nearer the edge, is on a shorter line, or is at an end of it. A stamp comes last.
- A page's own number is read as if the stamps that advance weren't there, so it may be just inside one, or share its line.
- A number after words such as "continued on page" or "brought forward from page" is a pointer, and is never a label.
- A label is inferred only from nearby pages, and never after the last numbered page. A gap isn't filled if one of its pages shows the number of another. Pages aren't counted back to page 1 if one in the gap seems to show another page number, or if one of them carries on the sequence before the gap. A year doesn't count as another page number there, and a heading's or a caption's number never stops a label from being inferred.

### Templates
- A template's white space is any that Unicode calls so, and one `#` may match decimal digits of mixed scripts. A space beside a star still has to be in the line, so `Total *` doesn't match "Total", nor `a * b` "a b".
- A line that's kept always counts as prose even if it's only punctuation. So a header under a kept rule is one line from the edge, and isn't level with one at the very edge.
- The two pages that `keep_once` looks back over are the two that were passed in, even if they're blank or aren't "nearby".
- A template that matched nothing is listed as often as it was given. One that matched an edge line isn't listed, even if that line would have stayed anyway.

### Broken words
- For joining, white space is any that Unicode calls so, and a small letter is one in its category Ll. A letter before the hyphen may have combining marks, so "ré-" is joined however its é is encoded.
- A line is joined as it was passed in. A newline inside it is only white space, so the one line "har-\nbor" stays as it is.
