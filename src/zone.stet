// Finds the lines that lie near the top or the bottom of a page.
import ./options { Options }

pub type Edge = top | bottom

// Whether a line is in an edge zone: fewer lines than the zone holds lie between it and the edge.
// Blank lines aren't counted, since extractors differ in how many they write for a margin.
pub spec fn is_in_zone(lines: [Text], index: Int, edge: Edge, options: Options) -> Bool {
  0 <= index < lines.size and match edge {
    :top => lines[..index].count(line => has_ink(line)) < options.top_lines
    :bottom => lines[index + 1..].count(line => has_ink(line)) < options.bottom_lines
  }
}

pub spec fn is_near_edge(lines: [Text], index: Int, options: Options) -> Bool {
  is_in_zone(lines, index, :top, options) or is_in_zone(lines, index, :bottom, options)
}

// Whether `other` has a page's very line in the same zone, with as many lines between it and the
// edge.
pub spec fn has_in_same_place(
  other: [Text],
  lines: [Text],
  index: Int,
  edge: Edge,
  options: Options,
) -> Bool {
  0 <= index < lines.size and any row in 0..other.size {
    is_in_zone(other, row, edge, options)
      and other[row] == lines[index]
      and place_of(other, row, edge) == place_of(lines, index, edge)
  }
}

spec fn place_of(lines: [Text], index: Int, edge: Edge) -> Int {
  if not (0 <= index < lines.size) { return 0 }
  match edge {
    :top => lines[..index].count(line => has_ink(line))
    :bottom => lines[index + 1..].count(line => has_ink(line))
  }
}

spec fn has_ink(line: Str) -> Bool {
  any c in line.chars.remaining() { not c.is_space() }
}

fn is_blank(line: Str) -> Bool {
  claim result == not has_ink(line)

  line.chars.all(c => c.is_space())
}

// Returns the indexes of a zone's lines, from the edge inward. On a short page, the zones overlap.
pub fn zone(lines: [Text], edge: Edge, options: Options) -> List<Size> {
  claim every index in result { is_in_zone(lines, index, edge, options) }
  claim every index in 0..lines.size {
    if is_in_zone(lines, index, edge, options) { result.has(index) }
  }

  match edge {
    :top => top_zone(lines, options.top_lines)
    :bottom => bottom_zone(lines, options.bottom_lines)
  }
}

// Whether `other` has line `index` of this page in the same place.
pub fn repeats(other: [Text], lines: [Text], index: Size, edge: Edge, options: Options) -> Bool {
  require index < lines.size
  claim result == has_in_same_place(other, lines, index, edge, options)

  zone(other, edge, options)
    .any(row => other[row] == lines[index] and place(other, row, edge) == place(lines, index, edge))
}

fn place(lines: [Text], index: Size, edge: Edge) -> Int {
  require index < lines.size
  claim result == place_of(lines, index, edge)

  match edge {
    :top => lines[..index].count(line => not is_blank(line))
    :bottom => lines[index + 1..].count(line => not is_blank(line))
  }
}

fn top_zone(lines: [Text], capacity: Size) -> List<Size> {
  claim every at in 0..lines.size {
    result.has(at) == (lines[..at].count(each => has_ink(each)) < capacity)
  }

  claim every at in result { at < lines.size }

  var indexes = List<Size>(), filled = 0
  for index, line in lines {
    invariant filled == lines[..index].count(each => has_ink(each))

    if filled >= capacity { break }
    indexes.push(index)
    if not is_blank(line) { filled += 1 }
  }

  indexes
}

fn bottom_zone(lines: [Text], capacity: Size) -> List<Size> {
  claim every at in 0..lines.size {
    result.has(at) == (lines[at + 1..].count(each => has_ink(each)) < capacity)
  }

  claim every at in result { at < lines.size }

  var indexes = List<Size>(), filled = 0
  for index, line in reverse lines {
    invariant filled == lines[index..].count(each => has_ink(each))

    if filled >= capacity { break }
    indexes.push(index)
    if not is_blank(line) { filled += 1 }
  }

  indexes
}
