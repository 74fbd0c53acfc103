// Lets a test write a student's tree as text, as in `(assign total (number "0"))`. A bare word is a
// variable in scope 0, and `total@2` is one in scope 2. The text also serves as the source.
import scan
import /src/submission { Label, Node, Span, Variable }

const word_end = ascii_set(" \n()")

pub fn nodes_of(source: Str) -> List<Node> {
  var input = scan.new(source), nodes = List<Node>(), open = List<Size>()
  while input.skip_to_token() is not none {
    if input.eat(")") {
      closed = open.pop() else fail input.error("nothing is open")
      nodes[closed].span.end = input.offset()
      continue
    }

    start = input.offset()
    label = read_label(edit input)
    nodes.push(Node { depth: open.size, label, span: Span { start, end: input.offset() } })
    if label is :kind(_) { open.push(nodes.size - 1) }
  }

  if not open.is_empty() { fail input.error("something is still open") }
  nodes
}

fn read_label(edit input: scan.Scanner) -> Label {
  if input.eat("(") { return :kind(input.eat_until_one_of(word_end)) }
  if input.eat(`"`) {
    text = input.eat_until('"')
    input.expect_token(`"`)
    return :token(text)
  }

  (name, scope_text) = input.eat_until_one_of(word_end).cut('@')
  scope = (scope_text else "0").to_int() else fail input.error("expected a scope")
  :variable(Variable { name, scope })
}
