// Finds the blank lines around headers and footers, which would leave a hole in a sentence that
// runs from one page to the next.
import ./edge_line { EdgeLine }
import ./selection { Selection }
import ./survey { Survey }

pub fn add(survey: Survey, edit found: Selection) {
  for lines in survey.pages {
    for zone in lines.chunks_by(line => line.edge) { add_margin(zone, edit found) }
  }
}

// The margin is all that lies between the edge and the body. If it has no running line, it stays.
fn add_margin(zone: [EdgeLine], edit found: Selection) {
  body = zone.find_where(
    line => not line.pattern.is_blank() and (line.kept is not none or not found.has(line))
  )
  margin = zone[..body else zone.size]
  if not margin.any(line => found.has(line)) { return }
  for line in margin { found.add(line) }
}
