// What a student is owed, in terms of only the written rules and the submitted nodes. hints.stet
// claims this of each search.
import ./notation { Binding, Way, is_first_match_at, node_named, points_at, trace_rule }
import ./refinement { refines }
import ./rule { Phrase, Rule, WrittenRelatedPlace }
import ./submission { Node }
import ./wording { RelatedPlace, quotation }

// A hint is due at each of its rule's candidates, or at just the first N if it has `limit N`.
pub spec fn is_due(rules: [Rule], nodes: [Node], rule: Int, place: Size) -> Bool {
  is_candidate(rules, nodes, rule, place)
    and if rules[rule].limit is some(limit) { candidates_before(rules, nodes, rule, place) < limit }
}

pub spec fn candidates_before(rules: [Rule], nodes: [Node], rule: Int, place: Size) -> Int {
  decreases place

  if place == 0 { return 0 }
  candidates_before(rules, nodes, rule, place - 1)
    + Int(is_candidate(rules, nodes, rule, place - 1))
}

// A candidate is a place where a rule points, unless a rule that refines it points there too.
pub spec fn is_candidate(rules: [Rule], nodes: [Node], rule: Int, place: Size) -> Bool {
  0 <= rule < rules.size
    and points_at(nodes, rules[rule], place)
    and not any at, other in rules { refines(rules, at, rule) and points_at(nodes, other, place) }
}

// Says that a message and its related places are a rule's own, and that all of their nodes and
// quotes are from one match, which is its first at a place.
pub spec fn is_wording_for(
  message: Str,
  related: [RelatedPlace],
  rule: Rule,
  source: Str,
  nodes: [Node],
  place: Size,
) -> Bool {
  related.size == rule.related.size and any way: Way {
    bound = trace_rule(nodes, way, rule).bound
    is_first_match_at(nodes, way, rule, place)
      and message == worded(rule.message, bound, source, nodes)
      and every at, line in rule.related {
        is_related_place_for(related[at], line, bound, source, nodes)
      }
  }
}

pub spec fn is_related_place_for(
  place: RelatedPlace,
  line: WrittenRelatedPlace,
  bound: [Binding],
  source: Str,
  nodes: [Node],
) -> Bool {
  node_named(bound, line.anchor.text) == place.node
    and nodes.get(place.node)?.span == place.span
    and place.text == worded(line.text, bound, source, nodes)
}

pub spec fn worded(phrases: [Phrase], bound: [Binding], source: Str, nodes: [Node]) -> [u8] {
  phrases.flat_map(phrase => phrase_text(phrase, bound, source, nodes))
}

pub spec fn phrase_text(phrase: Phrase, bound: [Binding], source: Str, nodes: [Node]) -> [u8] {
  match phrase {
    :words(words) => words
    :placeholder(name) => {
      at = node_named(bound, name.text) else return []
      node = nodes.get(at) else return []
      quotation(node, source)
    }
  }
}
