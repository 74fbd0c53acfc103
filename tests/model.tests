// A slow and plain reading of README.md. It lists every way in which a pattern matches, with no
// plans, indexes or budget. It shares the library's types, but none of its functions.
import hints { RelatedPlace }
import /src/pattern { Child, Gap, Pattern }
import /src/rule { Phrase, Region, Rule }
import /src/submission { Node }

// A hint that has to be given, with the message of each match at its place, from first to last.
// Its related places are those of the first.
pub data Expected {
  rule: Text,
  priority: Int,
  node: Size,
  messages: List<Text>,
  related: List<RelatedPlace>,
}

// One way to match: the node for each name, and the patterns that mustn't match at certain nodes.
// It also has the alternatives and the nodes that it took, as the pattern is read from the left.
type Way {
  bound: Map<Text, Size>,
  forbidden: List<(Pattern, List<Size>)> = [],
  alternatives: List<Size> = [],
  nodes: List<Size> = [],
}

fn Way.with_alternative(self, option: Size) -> Way {
  Way { ..self, alternatives: @alternatives + [option] }
}

fn Way.with_node(self, node: Size) -> Way { Way { ..self, nodes: @nodes + [node] } }

pub data Model { source: Str, nodes: [Node] }

pub fn Model.hints(self, rules: [Rule]) -> List<Expected> {
  found = rules.flat_map(rule => @hints_of(rule))
  unsuppressed = found.filter(hint => {
    not found.any(other => other.node == hint.node and refines(rules, other.rule, hint.rule))
  })

  shown = rules.flat_map(rule => {
    var own = unsuppressed.filter(hint => hint.rule == rule.name.text).sorted_by(hint => hint.node)
    if rule.limit is some(limit) and own.size > limit { own.truncate(limit) }
    own
  })

  shown.sorted_by(hint => (-hint.priority, hint.node))
}

pub fn refines(rules: [Rule], specific: Str, general: Str) -> Bool {
  rule = rules.first_where(rule => rule.name.text == specific) else panic("an unknown rule")
  rule.refines.any(name => name.text == general or refines(rules, name.text, general))
}

fn Model.hints_of(self, rule: Rule) -> List<Expected> {
  var all =
    @subtree(0).flat_map(root => @ways(rule.pattern, root, Way { bound: Map(), nodes: [root] }))
  for edit way in all { _ = way.bound.get_or_insert("here", way.nodes[0]) }

  for line in rule.evidence {
    all = all.flat_map(way => {
      @region(line.region, way).flat_map(node => @ways(line.pattern, node, way.with_node(node)))
    })
  }

  var matches = Map<Size, List<Way>>()
  for found in all.sorted_by(way => (way.alternatives[..], way.nodes[..])) {
    var way = copy found
    place = found.node("here")
    for absence in rule.absences {
      way.forbidden.push((absence.pattern, @region(absence.region, way)))
    }

    if @is_allowed(way) { matches.get_or_insert(place, []).push(way) }
  }

  matches.map((node, ways) => Expected {
    rule: rule.name.text,
    priority: rule.priority,
    node,
    messages: ways.map(way => @message(rule.message, way)),
    related: rule.related.map(line => {
      shown = ways[0].node(line.anchor.text)
      RelatedPlace { text: @message(line.text, ways[0]), node: shown, span: @nodes[shown].span }
    }),
  })
}

fn Way.node(self, name: Str) -> Size { @bound.get(name) else panic("an unbound name") }

fn Model.message(self, written: [Phrase], way: Way) -> Text {
  phrases = written.map(phrase => match phrase {
    :words(words) => words
    :placeholder(name) => @text(@nodes[way.node(name.text)])
  })

  phrases.join("")
}

fn Model.text(self, node: Node) -> Text {
  if node.label is :variable(variable) { return variable.name }
  @source[node.span.start..node.span.end]
}

fn Model.is_allowed(self, way: Way) -> Bool {
  not way.forbidden.any(((pattern, nodes)) => nodes.any(node => {
    @ways(pattern, node, Way { bound: way.bound }).any(inner => @is_allowed(inner))
  }))
}

fn Model.ways(self, pattern: Pattern, node: Size, way: Way) -> List<Way> {
  label = @nodes[node].label
  match pattern {
    :anything => [way]
    :variable => if label is :variable(_) { [way] } else { [] }
    :token(text) => if label == :token(text) { [way] } else { [] }
    :either(options) => List
      .filled_by(options.size, at => Size(at))
      .flat_map(at => @ways(options[at], node, way.with_alternative(at)))
    :contains(inner) => @subtree(node).flat_map(part => @ways(inner, part, way.with_node(part)))
    :named(name, inner) => {
      var named = copy way
      first = copy named.bound.get_or_insert(name.text, node)
      if @are_same(first, node) { @ways(inner, node, named) } else { [] }
    }
    :construct(construct) => {
      :kind(kind) = label else return []
      if not construct.kinds.is_empty() and not construct.kinds.has(kind) { return [] }
      @row_ways(construct.children, construct.final_gap, @children(node), way)
    }
  }
}

fn Model.row_ways(self, wanted: [Child], final_gap: Gap?, row: [Size], way: Way) -> List<Way> {
  [child, ..] = wanted else return @gap_ways(final_gap, row, way)
  var all = List<Way>()
  for at, node in row {
    for after_gap in @gap_ways(child.gap_before, row[..at], way) {
      for after_child in @ways(child.pattern, node, after_gap.with_node(node)) {
        all.append(@row_ways(wanted[1..], final_gap, row[at + 1..], after_child))
      }
    }
  }

  all
}

fn Model.gap_ways(self, gap: Gap?, skipped: [Size], way: Way) -> List<Way> {
  if gap is none and not skipped.is_empty() { return [] }
  var next = copy way
  if gap?.without is some(pattern) {
    next.forbidden.push((pattern, skipped.flat_map(node => @subtree(node))))
  }

  [next]
}

fn Model.region(self, region: Region, way: Way) -> List<Size> {
  if region is :between(first, last) {
    earlier = @region(:relative(:before, last), way)
    return @region(:relative(:after, first), way).filter(node => earlier.has(node))
  }

  :relative(relation, name) = region else return @subtree(0)
  anchor = way.node(name.text)
  @subtree(0).filter(node => match relation {
    :at => node == anchor
    :at_or_below => node == anchor or @is_above(anchor, node)
    :below => @is_above(anchor, node)
    :around => @is_above(node, anchor)
    :before => node < anchor and not @is_above(node, anchor)
    :after => node > anchor and not @is_above(anchor, node)
  })
}

fn Model.is_above(self, upper: Size, lower: Size) -> Bool {
  upper < lower and @nodes[upper + 1..lower + 1].all(node => node.depth > @nodes[upper].depth)
}

fn Model.subtree(self, root: Size) -> List<Size> {
  List.filled_by(@nodes.size, at => Size(at)).filter(node => node == root or @is_above(root, node))
}

fn Model.children(self, parent: Size) -> List<Size> {
  @subtree(parent).filter(node => @nodes[node].depth == @nodes[parent].depth + 1)
}

fn Model.are_same(self, a: Size, b: Size) -> Bool {
  if a == b { return true }
  if @nodes[a].label != @nodes[b].label { return false }
  (left, right) = (@children(a), @children(b))
  if left.size != right.size { return false }
  for at in 0..left.size {
    if not @are_same(left[at], right[at]) { return false }
  }

  true
}
