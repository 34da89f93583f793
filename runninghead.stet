// Strips repeated headers, footers and page numbers from the text of a paged document, and records
// which printed page each line came from.

pub module

import ./src/document
import ./src/keeping
import ./src/label
import ./src/numbering
import ./src/options as settings
import ./src/page
import ./src/passes
import ./src/proposal
import ./src/removal
import ./src/zone

pub type Options = settings.Options
pub type PageCount = settings.PageCount
pub type Document = document.Document
pub type Stretch = document.Stretch
pub type Label = label.Label
pub type Page = page.Page
pub type KeptLine = page.KeptLine
pub type RemovedLine = page.RemovedLine
pub type Edge = zone.Edge

// Takes a document's pages in order, each as a list of its lines.
pub fn strip(pages: [List<Text>], options: Options = Options {}) -> Document {
  claim never panics
  claim terminates
  claim result.pages.size == pages.size
  claim every at in 0..pages.size { result.pages[at].is_split_of(pages[at]) }
  claim every at in 0..pages.size { result.pages[at].rebuild() == pages[at] }
  claim every at in 0..pages.size {
    every line in result.pages[at].removed {
      removal.is_removable(pages, at, line.index, line.edge, options)
    }
  }

  claim result.has_body(options.join_broken_words)
  claim label.are_borne_out(result.stretches.map(stretch => stretch.label), pages, options)
  claim every at in 0..pages.size {
    every line in result.pages[at].removed { not keeping.is_named(options.keep_always, line.text) }
  }

  claim keeping.loses_only_repeats(result.pages, pages.size, options)
  claim result.unmatched_templates == (options.keep_always + options.keep_once).filter(
    template => not keeping.matches_near_edge(template, pages, options)
  )

  (edges, stamps) = passes.read_edges(pages, options)
  numbers = numbering.find(edges, stamps)
  proposed = proposal.lines_to_remove(edges, numbers)
  var stripped = List<Page>()
  for at in 0..pages.size { stripped.push(removal.remove(pages, at, edges, proposed)) }
  proof keeping.first_copies_stay(pages, stripped, pages.size, options)

  document.join(
    stripped,
    label.find(pages, edges, numbers.folios),
    keeping.unmatched_templates(pages, options),
    options.join_broken_words,
  )
}
