// An outline that's prepared for searching. A node is known by its position, and its descendants
// are the nodes after it, up to its end.
import ./outline { Mark }

pub type Tree {
  pub readonly marks: List<Mark>,
  // For each node, the position just after its last descendant.
  pub readonly ends: List<Size>,
  pub readonly by_word: Index,
  pub readonly by_symbol: Index,
}

pub fn Tree.new(take marks: List<Mark>) -> Tree {
  Tree {
    ends: find_ends(marks),
    by_word: Index(marks.map(mark => mark.word)),
    by_symbol: Index(marks.map(mark => mark.symbol)),
    marks,
  }
}

// This takes linear time, since each node is only jumped over by its parent.
fn find_ends(marks: [Mark]) -> List<Size> {
  var ends = List.filled(marks.size, Size(0))
  for node in reverse 0..marks.size {
    var end = node + 1
    while end < marks.size and marks[end].depth > marks[node].depth { end = ends[end] }
    ends[node] = end
  }

  ends
}

// Counts a node and its descendants.
pub fn Tree.size_of(self, node: Size) -> Size { @ends[node] - node }

// Returns whether two nodes are the same variable or identical expressions.
pub fn Tree.are_identical(self, a: Size, b: Size) -> Bool {
  if @size_of(a) != @size_of(b) { return false }

  extra_depth = @marks[b].depth - @marks[a].depth
  for offset in 0..@size_of(a) {
    (left, right) = (@marks[a + offset], @marks[b + offset])
    if left.symbol != right.symbol or left.depth + extra_depth != right.depth { return false }
  }

  true
}

// The positions at which each key occurs in a list, in ascending order.
pub type Index { size: Size, positions: List<List<Size>> }

fn Index.new(keys: [Size]) -> Index {
  var positions = List<List<Size>>()
  for at, key in keys {
    positions.grow_to(key + 1, [])
    positions[key].push(at)
  }

  Index { size: keys.size, positions }
}

// Returns the key's first position from `start` on, or the list's size if there's none.
pub fn Index.next(self, key: Size, start: Size) -> Size {
  positions = @positions.get(key) else return @size
  positions.get(positions.partition_point(at => at < start)) else @size
}
