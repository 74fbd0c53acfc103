import /tests/trees { nodes_of }

fn blocks_at(depths: [Size]) -> List<Node> {
  depths.map(depth => Node { depth, label: :kind("block"), span: Span { start: 0, end: 0 } })
}

test "a tree is accepted, even an empty one" {
  source = each("", "x", `(block (assign größe@1 (number "0")) (pass))`)
  check(source, nodes_of(source))
}

test "depths that don't make one tree are refused" {
  expect check("", blocks_at([1])) fails InvalidTree { node: 0, fault: :no_parent }
  expect check("", blocks_at([0, 1, 3])) fails InvalidTree { node: 2, fault: :no_parent }
  expect check("", blocks_at([0, 1, 0])) fails InvalidTree { node: 2, fault: :second_root }
}

test "tokens and variables have no children" {
  var nodes = blocks_at([0, 1, 2])
  nodes[1].label = each(Label.token("+"), Label.variable(Variable { name: "x", scope: 0 }))
  expect check("", nodes) fails InvalidTree { node: 2, fault: :parent_is_leaf }
}

test "a span can't run backward, leave the source or split a character" {
  var nodes = blocks_at([0, 1])
  (start, end) = each((2, 0), (0, 4), (0, 1), (1, 3))
  nodes[1].span = Span { start, end }
  expect check("éa", nodes) fails InvalidTree { node: 1, fault: :bad_span }
}
