// What a rule means as the teacher wrote it, in terms of the student's own nodes. It knows nothing
// of plans, outlines or indexes. The compiler is proved to agree with this, so keep the two apart.
import ./pattern { Construct, Gap, Name, Pattern, here }
import ./rule { Lookup, Region, Relation, Rule }
import ./submission { Node }

// One way in which a pattern might match, as it's read from the left. It picks an alternative for
// each `|` that it meets. It has a node for the whole pattern, and then one for each child and each
// `contains`. A rule's way goes on through its `provided` lines, which each begin with a node too.
pub data Way { picks: List<Size>, nodes: List<Size> }

// A pick that's past the last alternative means the last one.
pub spec fn Way.option(self, at: Int, count: Int) -> Int { min(@pick(at), count - 1) }
pub spec fn Way.pick(self, at: Int) -> Size { @picks.get(at) else 0 }
pub spec fn Way.node(self, at: Int) -> Size { @nodes.get(at) else 0 }

// Ways are in order of their alternatives, and then of their nodes.
pub spec fn Way.precedes(self, other: Way) -> Bool {
  longest = max(@picks.size, other.picks.size)
  if every at in 0..longest { @pick(at) == other.pick(at) } {
    any at in 0..min(@nodes.size, other.nodes.size) {
      @nodes[at] < other.nodes[at] and @nodes[..at] == other.nodes[..at]
    }
  } else {
    any at in 0..longest {
      @pick(at) < other.pick(at)
        and every earlier in 0..at { @pick(earlier) == other.pick(earlier) }
    }
  }
}

// What's known after following a way through some of a pattern.
pub spec data Progress {
  fits: Bool,
  picks_used: Int,
  nodes_used: Int,
  bound: List<Binding>,
  bans: List<Ban>,
}

// The first node that a placeholder, or `here`, stands for.
pub spec data Binding { name: Text, node: Size }

// What a `without` forbids, and the positions that its gap covers.
pub spec data Ban { pattern: Pattern, start: Int, end: Int }

pub spec fn node_named(bound: [Binding], name: [u8]) -> Size? {
  at = bound.find_where(binding => binding.name == name) else return none
  bound[at].node
}

pub spec fn Progress.given(self, requirement: Bool) -> Progress {
  Progress { ..self, fits: @fits and requirement }
}

// Moves on to the way's next node, which has to meet a requirement.
pub spec fn Progress.with_node(self, requirement: Bool) -> Progress {
  Progress { ..self, fits: @fits and requirement, nodes_used: @nodes_used + 1 }
}

pub spec fn Progress.with_pick(self) -> Progress {
  Progress { ..self, picks_used: @picks_used + 1 }
}

pub spec fn Progress.with_binding(self, name: Text, node: Size) -> Progress {
  Progress { ..self, bound: @bound + [Binding { name, node }] }
}

// A placeholder's first use binds it, and each later one has to be identical.
pub spec fn Progress.with_use(self, nodes: [Node], name: Text, node: Size) -> Progress {
  first = node_named(@bound, name) else return @with_binding(name, node)
  @given(are_identical(nodes, first, node))
}

pub spec fn Progress.with_gap(self, gap: Gap?, start: Int, end: Int) -> Progress {
  pattern = gap?.without else return self
  Progress { ..self, bans: @bans + [Ban { pattern, start, end }] }
}

// A child is the parent's `next` one, or a later one if there's a gap before it.
pub spec fn Progress.with_child(
  self,
  nodes: [Node],
  parent: Size,
  next: Int,
  gap: Gap?,
  child: Size,
) -> Progress {
  is_placed = if gap is none { child == next } else { is_sibling(nodes, next, child) }
  @with_node(is_placed and next <= child < end_of(nodes, parent)).with_gap(gap, next, child)
}

// Only a gap can take the children that are left over.
pub spec fn Progress.with_rest(
  self,
  nodes: [Node],
  parent: Size,
  next: Int,
  gap: Gap?,
) -> Progress {
  end = end_of(nodes, parent)
  if gap is none { @given(next == end) } else { @with_gap(gap, next, end) }
}

// Matches a pattern against a node. Its claims only say that a misfit is never made good, and that
// what a gap forbids is a smaller pattern.
pub spec fn follow(
  nodes: [Node],
  way: Way,
  pattern: Pattern,
  node: Size,
  so_far: Progress,
) -> Progress {
  claim if result.fits { so_far.fits }
  claim every ban in result.bans {
    so_far.bans.has(ban) or count_parts(ban.pattern) < count_parts(pattern)
  }

  decreases (count_parts(pattern), 0)

  label = nodes.get(node)?.label
  match pattern {
    :anything => so_far
    :variable => so_far.given(label is some(:variable(_)))
    :token(text) => so_far.given(label is some(:token(found)) and found == text)
    :named(name, inner) => follow(nodes, way, inner, node, so_far.with_use(nodes, name.text, node))
    :contains(inner) => {
      part = way.node(so_far.nodes_used)
      follow(nodes, way, inner, part, so_far.with_node(node <= part < end_of(nodes, node)))
    }
    :either(options) => {
      option =
        options.get(way.option(so_far.picks_used, options.size)) else return so_far.given(false)
      follow(nodes, way, option, node, so_far.with_pick())
    }
    :construct(construct) => follow_construct(nodes, way, construct, node, so_far)
  }
}

pub spec fn follow_construct(
  nodes: [Node],
  way: Way,
  construct: Construct,
  node: Size,
  so_far: Progress,
) -> Progress {
  claim if result.fits { so_far.fits }
  claim every ban in result.bans {
    so_far.bans.has(ban) or count_parts(ban.pattern) < count_children(construct)
  }

  decreases (count_children(construct), construct.children.size + 1)

  row = follow_children(nodes, way, construct, construct.children.size, node, so_far)
  row.progress.with_rest(nodes, node, row.next, construct.final_gap)
}

// `next` is the position just after the children that have been matched.
pub spec data Row { progress: Progress, next: Int }

// Matches a construct's kind, and the first `count` of its children.
pub spec fn follow_children(
  nodes: [Node],
  way: Way,
  construct: Construct,
  count: Int,
  parent: Size,
  so_far: Progress,
) -> Row {
  claim if result.progress.fits { so_far.fits }
  claim every ban in result.progress.bans {
    so_far.bans.has(ban) or count_parts(ban.pattern) < count_children(construct)
  }

  decreases (count_children(construct), count)

  child = construct.children.get(count - 1) else return Row {
    progress: so_far.given(has_kind(nodes, parent, construct.kinds)),
    next: parent + 1,
  }

  row = follow_children(nodes, way, construct, count - 1, parent, so_far)
  node = way.node(row.progress.nodes_used)
  placed = row.progress.with_child(nodes, parent, row.next, child.gap_before, node)
  Row { progress: follow(nodes, way, child.pattern, node, placed), next: end_of(nodes, node) }
}

pub spec fn has_kind(nodes: [Node], node: Size, kinds: [Text]) -> Bool {
  nodes.get(node)?.label is some(:kind(kind)) and (kinds.is_empty() or kinds.has(kind))
}

// Follows a way through a whole pattern, with some placeholders already bound.
pub spec fn trace(nodes: [Node], way: Way, pattern: Pattern, bound: [Binding]) -> Progress {
  begun = Progress { fits: way.node(0) < nodes.size, picks_used: 0, nodes_used: 1, bound, bans: [] }
  follow(nodes, way, pattern, way.node(0), begun)
}

pub spec fn trace_rule(nodes: [Node], way: Way, rule: Rule) -> Progress {
  trace_lines(nodes, way, rule, rule.evidence.size)
}

// Follows a way through a rule's match, and the first `count` of its `provided` lines.
pub spec fn trace_lines(nodes: [Node], way: Way, rule: Rule, count: Int) -> Progress {
  decreases count

  line = rule.evidence.get(count - 1)
    else return trace(nodes, way, rule.pattern, []).with_place(way.node(0))
  follow_line(nodes, way, line, trace_lines(nodes, way, rule, count - 1))
}

// The way's next node has to be in the line's region, and match its pattern.
pub spec fn follow_line(nodes: [Node], way: Way, line: Lookup, so_far: Progress) -> Progress {
  node = way.node(so_far.nodes_used)
  is_placed = node < nodes.size and is_in(nodes, line.region, so_far.bound, node)
  follow(nodes, way, line.pattern, node, so_far.with_node(is_placed))
}

// If a pattern has no `here`, that stands for the whole match.
pub spec fn Progress.with_place(self, whole: Size) -> Progress {
  if node_named(@bound, here) is none { @with_binding(here, whole) } else { self }
}

// Says that a rule's pattern and evidence fit in this way, with nothing forbidden present.
pub spec fn is_rule_match(nodes: [Node], way: Way, rule: Rule) -> Bool {
  opaque
  found = trace_rule(nodes, way, rule)
  found.is_all_of(way)
    and every ban in found.bans { is_kept(nodes, ban, found.bound) }
    and every absence in rule.absences { is_absent(nodes, absence, found.bound) }
}

// Returns the node that a placeholder, or `here`, stands for in a match.
pub spec fn node_for(nodes: [Node], way: Way, rule: Rule, name: [u8]) -> Size? {
  node_named(trace_rule(nodes, way, rule).bound, name)
}

pub spec fn is_match_at(nodes: [Node], way: Way, rule: Rule, place: Size) -> Bool {
  is_rule_match(nodes, way, rule) and node_for(nodes, way, rule, here) == place
}

pub spec fn is_first_match_at(nodes: [Node], way: Way, rule: Rule, place: Size) -> Bool {
  is_match_at(nodes, way, rule, place) and every other: Way {
    not (is_match_at(nodes, other, rule, place) and other.precedes(way))
  }
}

pub spec fn points_at(nodes: [Node], rule: Rule, place: Size) -> Bool {
  any way: Way { is_match_at(nodes, way, rule, place) }
}

pub spec fn is_absent(nodes: [Node], absence: Lookup, bound: [Binding]) -> Bool {
  every node in 0..nodes.size {
    not (is_in(nodes, absence.region, bound, node) and occurs(nodes, absence.pattern, node, bound))
  }
}

pub spec fn is_in(nodes: [Node], region: Region, bound: [Binding], node: Int) -> Bool {
  match region {
    :anywhere => true
    :relative(relation, name) => has_relation(nodes, relation, name, bound, node)
    :between(first, last) => has_relation(nodes, :after, first, bound, node)
      and has_relation(nodes, :before, last, bound, node)
  }
}

spec fn has_relation(
  nodes: [Node],
  relation: Relation,
  name: Name,
  bound: [Binding],
  node: Int,
) -> Bool {
  anchor = node_named(bound, name.text) else return false
  match relation {
    :at => node == anchor
    :at_or_below => node == anchor or is_above(nodes, anchor, node)
    :below => is_above(nodes, anchor, node)
    :around => is_above(nodes, node, anchor)
    :before => node < anchor and not is_above(nodes, node, anchor)
    :after => node > anchor and not is_above(nodes, anchor, node)
  }
}

spec fn is_above(nodes: [Node], upper: Int, lower: Int) -> Bool {
  upper < lower < end_of(nodes, upper)
}

// Says that a pattern matches a node in some way. Placeholders that aren't bound yet are its own.
pub spec fn occurs(nodes: [Node], pattern: Pattern, node: Int, bound: [Binding]) -> Bool {
  opaque

  decreases (count_parts(pattern), 0)

  any way: Way {
    found = trace(nodes, way, pattern, bound)
    way.node(0) == node
      and found.is_all_of(way)
      and every ban in found.bans { is_kept(nodes, ban, found.bound) }
  }
}

pub spec fn Progress.is_all_of(self, way: Way) -> Bool { @fits and @nodes_used == way.nodes.size }

// A ban is judged once the whole pattern has matched, so it sees all of the placeholders.
pub spec fn is_kept(nodes: [Node], ban: Ban, bound: [Binding]) -> Bool {
  decreases (count_parts(ban.pattern), 1)

  every node in 0..nodes.size {
    not (ban.start <= node < ban.end and occurs(nodes, ban.pattern, node, bound))
  }
}

// A node's descendants are the nodes after it that are deeper, up to the first that isn't. This is
// the position just after them, or 0 if there's no such node.
pub spec fn end_of(nodes: [Node], node: Int) -> Int {
  claim if 0 <= node < nodes.size { node < result <= nodes.size }

  top = nodes.get(node) else return 0
  rest = nodes[node + 1..]
  node + 1 + (rest.find_where(other => other.depth <= top.depth) else rest.size)
}

// Says that a node is reached from `first` by passing over whole subtrees.
pub spec fn is_sibling(nodes: [Node], first: Int, node: Int) -> Bool {
  every earlier in first..node { end_of(nodes, earlier) <= node }
}

// Two nodes are the same variable, or identical expressions, if their subtrees have the same labels
// in the same shape. A variable's label is its name and its scope.
pub spec fn are_identical(nodes: [Node], a: Int, b: Int) -> Bool {
  0 <= a < nodes.size
    and 0 <= b < nodes.size
    and end_of(nodes, a) - a == end_of(nodes, b) - b
    and every offset in 0..end_of(nodes, a) - a {
      nodes[a + offset].label == nodes[b + offset].label
        and nodes[a + offset].depth - nodes[a].depth == nodes[b + offset].depth - nodes[b].depth
    }
}

// This only serves to show that the recursions above end.
pub spec fn count_parts(pattern: Pattern) -> Int {
  claim result >= 1

  match pattern {
    :anything | :variable | :token(_) => 1
    :named(_, inner) | :contains(inner) => 1 + count_parts(inner)
    :either(options) => 1 + options.sum(option => count_parts(option))
    :construct(construct) => 1 + count_children(construct)
  }
}

pub spec fn count_children(construct: Construct) -> Int {
  claim result >= 1

  1
    + count_forbidden(construct.final_gap)
    + construct.children.sum(
      child => count_forbidden(child.gap_before) + count_parts(child.pattern)
    )
}

spec fn count_forbidden(gap: Gap?) -> Int {
  claim result >= 0

  if gap is some(given) and given.without is some(pattern) { count_parts(pattern) } else { 0 }
}
