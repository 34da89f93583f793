// Strips repeated headers, footers and page numbers from the text of a paged document, and records
// which printed page each line came from.

pub module

import ./src/options as settings
import ./src/page
import ./src/removal
import ./src/running
import ./src/survey { Survey }
import ./src/zone

pub type PageCount = settings.PageCount

pub type Options = settings.Options
pub type Edge = zone.Edge
pub type Page = page.Page
pub type KeptLine = page.KeptLine
pub type RemovedLine = page.RemovedLine

pub type Document { pub readonly pages: List<Page> }

// Takes a document's pages in order, each as a list of its lines.
pub fn strip(pages: [List<Text>], options: Options = Options {}) -> Document {
  edges = Survey(pages, options)
  proposed = running.find(edges)
  var stripped = List<Page>()
  for at in 0..pages.size { stripped.push(removal.remove(pages, at, edges, proposed)) }
  Document { pages: stripped }
}
