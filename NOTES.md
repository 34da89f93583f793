# Notes

## Open questions
- The spec gives no numbers. Until the owner says otherwise, an edge zone is 3 lines that aren't blank, "nearby" is within 8 pages, and "enough" is 3 pages, counting the line's own. A caller can change each.

## Rules that must always hold
1. I can rebuild every page exactly from its kept and removed lines.
2. A line outside the edge zones is never removed.
3. A line is never removed unless its pattern recurs on enough nearby pages.
4. A number is never reported as a page's printed number unless it advances with the pages.
5. The body text has every kept line, in order, and each part of it is credited to the page that it came from.
