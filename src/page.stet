// Divides a page into kept and removed lines, and puts it back together.
import ./zone { Edge }

// An index is a line's position on its page, from 0. The text is exactly what was passed in.
pub data KeptLine { index: Size, text: Text }
pub data RemovedLine { index: Size, text: Text, edge: Edge }

pub type Page { pub readonly kept: List<KeptLine>, pub readonly removed: List<RemovedLine> }
  claim every line in @kept { line.index < @kept.size + @removed.size }
  claim every line in @removed { line.index < @kept.size + @removed.size }

// For each line, `removals` has the edge that it's removed from, or none if it's kept.
pub fn split(lines: [Text], removals: [Edge?]) -> Page {
  require removals.size == lines.size
  claim result.is_split_of(lines)
  claim every line in result.removed { removals[line.index] == line.edge }
  claim every line in result.kept { removals[line.index] is none }

  var kept = List<KeptLine>(), removed = List<RemovedLine>()
  for index, text in lines {
    match removals[index] {
      some(edge) => removed.push(RemovedLine { index, text, edge })
      none => kept.push(KeptLine { index, text })
    }
  }

  Page { kept, removed }
}

// Returns the page's lines as they were passed in.
pub fn Page.rebuild(self) -> List<Text> {
  claim never panics
  claim every original: List<Text> {
    if @is_split_of(original) { result == original }
  }

  var lines = List<Text>.filled(@kept.size + @removed.size, "")
  for done, line in @kept {
    invariant every original: List<Text> {
      if @is_split_of(original) {
        every at in 0..done { lines[@kept[at].index] == original[@kept[at].index] }
      }
    }

    lines[line.index] = line.text
  }

  for done, line in @removed {
    invariant every original: List<Text> {
      if @is_split_of(original) {
        every kept in @kept { lines[kept.index] == original[kept.index] }
      }
    }

    invariant every original: List<Text> {
      if @is_split_of(original) {
        every at in 0..done { lines[@removed[at].index] == original[@removed[at].index] }
      }
    }

    lines[line.index] = line.text
  }

  lines
}

// Whether each of the lines is either kept or removed, unchanged, with the kept ones in order.
pub spec fn Page.is_split_of(self, lines: [Text]) -> Bool {
  @kept.size + @removed.size == lines.size
    and (every line in @kept { line.index < lines.size and line.text == lines[line.index] })
    and (every line in @removed { line.index < lines.size and line.text == lines[line.index] })
    and (every at in 0..lines.size {
      @kept.any(line => line.index == at) or @removed.any(line => line.index == at)
    })
    and every at in 1..@kept.size { @kept[at - 1].index < @kept[at].index }
}
