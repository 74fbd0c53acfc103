// A student's syntax tree, in the form that the server hands over: a flat list in which each node
// comes just before its descendants. It can be of any depth, since nothing recurses over it.

// A range of bytes in the student's source, from `start` up to but not including `end`.
pub data Span { start: Size, end: Size }

// Two variables are the same if they have the same name and the same scope. The server numbers the
// scopes however it likes, and gives each use of a variable the scope that declares it.
pub data Variable { name: Text, scope: Int }

pub type Label =
  // A construct such as "for" or "assign". No other node can have children.
  | kind(Text)
  // Text whose spelling matters, such as an operator, a literal or a built-in function's name.
  | token(Text)
  // A name that the student chose. No pattern can see how it's spelled.
  | variable(Variable)

// The root has depth 0, and any other node is one deeper than its parent.
pub data Node { depth: Size, label: Label, span: Span }

pub table TreeFault | explanation: Str {
  second_root       | "is a second root"
  no_parent         | "is too deep to have a parent"
  parent_is_leaf    | "is the child of a token or a variable"
  bad_span          | "has a span that isn't a piece of the source"
}

// Says why a list of nodes isn't a syntax tree. `node` is the position of the first one at fault.
pub data InvalidTree { node: Size, fault: TreeFault }

InvalidTree is Shown {
  fn text(self) -> Text { "node {@node} {@fault.explanation}" }
}

pub fn check(source: Str, nodes: [Node]) fails InvalidTree {
  for node in 0..nodes.size {
    if find_fault(source, nodes, node) is some(fault) { fail InvalidTree { node, fault } }
  }
}

fn find_fault(source: Str, nodes: [Node], at: Size) -> TreeFault? {
  node = nodes[at]
  if source.slice(node.span.start, node.span.end) is none { return :bad_span }
  if at == 0 {
    return if node.depth == 0 { none } else { :no_parent }
  }

  previous = nodes[at - 1]
  if node.depth == 0 { return :second_root }
  if node.depth > previous.depth + 1 { return :no_parent }
  if node.depth > previous.depth and previous.label is not :kind(_) { return :parent_is_leaf }
  none
}
