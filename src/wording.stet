// Words a hint's message and related places, with quotes from the student's own code.
import ./compile { CompiledRelatedPlace, Piece }
import ./submission { Node, Span }

// Another node of a hint's match, from one of its rule's `see` lines. The text is plain and quotes
// the student's code, so escape it before it goes in a page.
pub data RelatedPlace { text: Text, node: Size, span: Span }

// Nested expressions overlap, so without a limit their quotes could add up to the square of the
// source's size.
const max_quote_bytes = 200

// What a message says for a node: a variable's own name, or else the node's text in the source.
pub spec fn quotation(node: Node, source: Str) -> [u8] {
  if node.label is :variable(variable) { return shortened(variable.name) }
  shortened(source.slice(node.span.start, node.span.end) else "")
}

spec fn shortened(text: Str) -> [u8] {
  if text.size <= 200 { text } else { text.first_bytes(200) + "…" }
}

pub spec fn piece_text(piece: Piece, chosen: [Size], source: Str, nodes: [Node]) -> [u8] {
  match piece {
    :words(words) => words
    :quote(slot) => {
      node = nodes.get(chosen.get(slot) else 0) else return []
      quotation(node, source)
    }
  }
}

pub spec fn message_text(pieces: [Piece], chosen: [Size], source: Str, nodes: [Node]) -> [u8] {
  pieces.flat_map(piece => piece_text(piece, chosen, source, nodes))
}

pub fn fill_in(pieces: [Piece], chosen: [Size], source: Str, nodes: [Node]) -> Text {
  claim result == message_text(pieces, chosen, source, nodes)

  var message = ""
  for piece in pieces {
    match piece {
      :words(words) => message.add(words)
      :quote(slot) => message.add(quote(nodes[chosen[slot]], source))
    }
  }

  message
}

pub spec fn shows(
  place: RelatedPlace,
  compiled: CompiledRelatedPlace,
  chosen: [Size],
  source: Str,
  nodes: [Node],
) -> Bool {
  chosen.get(compiled.slot) == place.node
    and nodes.get(place.node)?.span == place.span
    and place.text == message_text(compiled.text, chosen, source, nodes)
}

pub fn related_place_for(
  compiled: CompiledRelatedPlace,
  chosen: [Size],
  source: Str,
  nodes: [Node],
) -> RelatedPlace {
  claim shows(result, compiled, chosen, source, nodes)

  node = chosen[compiled.slot]
  RelatedPlace { text: fill_in(compiled.text, chosen, source, nodes), node, span: nodes[node].span }
}

fn quote(node: Node, source: Str) -> Text {
  claim result == quotation(node, source)

  text = match node.label {
    :variable(variable) => variable.name[..]
    :kind(_) | :token(_) => source[node.span.start..node.span.end]
  }

  if text.size <= max_quote_bytes { text } else { "{text.first_bytes(max_quote_bytes)}…" }
}
