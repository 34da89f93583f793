// A set of edge lines. A line is known by its place, so it's still a member once it's read again.
import ./edge_line { EdgeLine }
import ./zone { Edge }

pub type Selection { members: Set<(Size, Size, Edge)> }

pub fn Selection.new() -> Selection { Selection { members: Set() } }

pub fn Selection.add(edit self, line: EdgeLine) { @members.add((line.page, line.index, line.edge)) }

pub fn Selection.is_empty(self) -> Bool { @members.is_empty() }

pub fn Selection.has(self, line: EdgeLine) -> Bool {
  @members.has((line.page, line.index, line.edge))
}
