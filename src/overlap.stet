// Tells a header from a footer on a page so short that the line is in both zones.
import ./edge_line { EdgeLine }
import ./selection { Selection }
import ./survey { Survey }

// `hidden_by` counts the body lines between a line and its edge.
data Sighting { line: read EdgeLine, hidden_by: Int }

// Keeps each line at just one edge: the one on its side of the body, or else the nearer one.
pub fn settle(survey: Survey, found: Selection) -> Selection {
  var settled = Selection()
  for lines in survey.pages {
    sightings = sightings_in(lines, found)
      .sorted_by(each => (each.line.index, each.hidden_by, each.line.depth, each.line.edge is :top))
    for same_line in sightings.chunks_by(each => each.line.index) { settled.add(same_line[0].line) }
  }

  settled
}

fn sightings_in(lines: [EdgeLine], found: Selection) -> List<Sighting> {
  var sightings = List<Sighting>()
  for zone in lines.chunks_by(line => line.edge) {
    var hidden_by = 0
    for line in zone {
      if found.has(line) {
        sightings.push(Sighting { line, hidden_by })
      } else if line.pattern.has_words() {
        hidden_by += 1
      }
    }
  }

  sightings
}
