// An outline that's prepared for searching. A node is known by its position, and its descendants
// are the nodes after it, up to its end.
import ./outline { Mark }

pub type Tree {
  pub readonly marks: List<Mark>,
  // For each node, the position just after its last descendant.
  pub readonly ends: List<Size>,
  pub readonly by_word: Index,
  pub readonly by_symbol: Index,
}
  claim @ends.size == @marks.size and every node, end in @ends { is_end(@marks, node, end) }
  claim @by_word.size == @marks.size and @by_symbol.size == @marks.size
  claim every node, mark in @marks { @by_word.lists(mark.word, node) }
  claim every node, mark in @marks { @by_symbol.lists(mark.symbol, node) }

spec fn is_end(marks: [Mark], node: Int, end: Int) -> Bool {
  0 <= node < end <= marks.size
    and every inner in node + 1..end { marks[inner].depth > marks[node].depth }
    and (end == marks.size or marks[end].depth <= marks[node].depth)
}

pub fn Tree.new(take marks: List<Mark>) -> Tree {
  claim result.marks == old marks

  Tree {
    ends: find_ends(marks),
    by_word: Index(marks.map(mark => mark.word)),
    by_symbol: Index(marks.map(mark => mark.symbol)),
    marks,
  }
}

// This takes linear time, since each node is only jumped over by its parent.
fn find_ends(marks: [Mark]) -> List<Size> {
  claim result.size == marks.size and every node, end in result { is_end(marks, node, end) }

  var ends = List.filled(marks.size, Size(0))
  for node in reverse 0..marks.size {
    invariant every later in node..marks.size { is_end(marks, later, ends[later]) }

    var end = node + 1
    while end < marks.size and marks[end].depth > marks[node].depth {
      invariant node < end <= marks.size
      invariant every inner in node + 1..end { marks[inner].depth > marks[node].depth }

      end = ends[end]
    }

    ends[node] = end
  }

  ends
}

// Counts a node and its descendants.
pub fn Tree.size_of(self, node: Size) -> Size { @ends[node] - node }

// Two nodes are the same variable or identical expressions if their subtrees have the same labels
// in the same shape.
pub spec fn Tree.are_same(self, a: Int, b: Int) -> Bool {
  0 <= a < @marks.size
    and 0 <= b < @marks.size
    and @ends[a] - a == @ends[b] - b
    and every offset in 0..@ends[a] - a { @correspond(a, b, offset) }
}

spec fn Tree.correspond(self, a: Int, b: Int, offset: Int) -> Bool {
  0 <= a <= a + offset < @marks.size
    and 0 <= b <= b + offset < @marks.size
    and @marks[a + offset].symbol == @marks[b + offset].symbol
    and @marks[a + offset].depth - @marks[a].depth == @marks[b + offset].depth - @marks[b].depth
}

pub fn Tree.are_identical(self, a: Size, b: Size) -> Bool {
  claim result == @are_same(a, b)

  if @size_of(a) != @size_of(b) { return false }

  extra_depth = @marks[b].depth - @marks[a].depth
  for offset in 0..@size_of(a) {
    (left, right) = (@marks[a + offset], @marks[b + offset])
    if left.symbol != right.symbol or left.depth + extra_depth != right.depth { return false }
  }

  true
}

// The positions at which each key occurs in a list, in ascending order.
pub type Index { pub readonly size: Size, positions: List<List<Size>> }
  claim every row in @positions { ascends_below(row, @size) }

spec fn ascends_below(row: [Size], limit: Int) -> Bool {
  every j, at in row {
    at < limit and every i in 0..j { row[i] < at }
  }
}

pub spec fn Index.lists(self, key: Size, at: Size) -> Bool {
  key < @positions.size and @positions[key].has(at)
}

fn Index.new(keys: [Size]) -> Index {
  claim result.size == keys.size and every at, key in keys { result.lists(key, at) }

  var positions = List<List<Size>>()
  for at, key in keys {
    invariant every row in positions { ascends_below(row, at) }

    positions.grow_to(key + 1, [])
    positions[key].push(at)
  }

  Index { size: keys.size, positions }
}

// Returns the key's first position from `start` on, or the list's size if there's none.
pub fn Index.next(self, key: Size, start: Size) -> Size {
  claim min(start, @size) <= result <= @size
  claim every at in start..result { not @lists(key, at) }

  positions = @positions.get(key) else return @size
  positions.get(positions.partition_point(at => at < start)) else @size
}
