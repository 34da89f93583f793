// Takes the lines that were found to be running out of their pages.
import ./page { Page }
import ./survey { Selection, Survey }
import ./zone { Edge }

pub fn remove(pages: [List<Text>], at: Size, survey: Survey, proposed: Selection) -> Page {
  var removals = List<Edge?>.filled(pages[at].size, none)
  for line in survey.pages[at] {
    if proposed.has(line) { removals[line.index] = line.edge }
  }

  page.split(pages[at], removals)
}
