// A student's syntax tree, in the form that the server hands over: a flat list in which each node
// comes just before its descendants. It can be of any depth, since nothing recurses over it.

// A range of bytes in the student's source, from `start` up to but not including `end`.
pub data Span { start: Size, end: Size }

// Two variables are the same if they have the same name and the same scope. The server numbers the
// scopes however it likes, and gives each use of a variable the scope that declares it.
pub data Variable { name: Text, scope: Int }

pub type Label =
  // A construct such as "for" or "assign". No other node can have children.
  | kind(Text)
  // Text whose spelling matters, such as an operator, a literal or a built-in function's name.
  | token(Text)
  // A name that the student chose. No pattern can see how it's spelled.
  | variable(Variable)

// The root has depth 0, and any other node is one deeper than its parent.
pub data Node { depth: Size, label: Label, span: Span }

pub table TreeFault | explanation: Str {
  second_root       | "is a second root"
  no_parent         | "is too deep to have a parent"
  parent_is_leaf    | "is the child of a token or a variable"
  bad_span          | "has a span that isn't a piece of the source"
}

// Says why a list of nodes isn't a syntax tree. `node` is the position of the first one at fault.
pub data InvalidTree { node: Size, fault: TreeFault }

InvalidTree is Shown {
  fn text(self) -> Text { "node {@node} {@fault.explanation}" }
}

// Says that a node's span is a piece of the source, and that it's the root or has a parent.
pub spec fn is_sound(source: Str, nodes: [Node], at: Int) -> Bool {
  node = nodes.get(at) else return false
  source.slice(node.span.start, node.span.end) is not none
    and if at == 0 {
      node.depth == 0
    } else {
      any parent in 0..at { is_parent(nodes, parent, at) }
    }
}

// A node's parent is the nearest one before it that's less deep, which has to be a construct.
spec fn is_parent(nodes: [Node], parent: Int, child: Int) -> Bool {
  0 <= parent < child < nodes.size
    and nodes[parent].label is :kind(_)
    and nodes[child].depth == nodes[parent].depth + 1
    and every between in parent + 1..child { nodes[between].depth > nodes[parent].depth }
}

pub spec fn is_tree(source: Str, nodes: [Node]) -> Bool {
  every at in 0..nodes.size { is_sound(source, nodes, at) }
}

pub fn check(source: Str, nodes: [Node]) fails InvalidTree {
  claim succeeds == is_tree(source, nodes)
  claim if fails error {
    not is_sound(source, nodes, error.node)
      and every at in 0..error.node { is_sound(source, nodes, at) }
  }

  for node in 0..nodes.size {
    if find_fault(source, nodes, node) is some(fault) { fail InvalidTree { node, fault } }
  }
}

// Each depth that's less than a sound node's has a construct that's still open there.
proof fn has_ancestors(source: Str, nodes: [Node], at: Int, depth: Int) {
  require 0 <= at < nodes.size, 0 <= depth < nodes[at].depth
  require every earlier in 0..=at { is_sound(source, nodes, earlier) }
  claim any ancestor in 0..at {
    nodes[ancestor].label is :kind(_)
      and nodes[ancestor].depth == depth
      and every between in ancestor + 1..=at { nodes[between].depth > depth }
  }

  decreases at

  if at > 0 and depth < nodes[at - 1].depth { has_ancestors(source, nodes, at - 1, depth) }
}

fn find_fault(source: Str, nodes: [Node], at: Size) -> TreeFault? {
  proved require every earlier in 0..at { is_sound(source, nodes, earlier) }
  claim (result is none) == is_sound(source, nodes, at)

  node = nodes[at]
  if source.slice(node.span.start, node.span.end) is none { return :bad_span }
  if at == 0 {
    return if node.depth == 0 { none } else { :no_parent }
  }

  previous = nodes[at - 1]
  if node.depth == 0 { return :second_root }
  if node.depth > previous.depth + 1 { return :no_parent }
  if node.depth > previous.depth and previous.label is not :kind(_) { return :parent_is_leaf }
  proof if node.depth <= previous.depth { has_ancestors(source, nodes, at - 1, node.depth - 1) }
  none
}
