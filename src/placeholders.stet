// Finds a placeholder that ties its condition to nothing, because it's misspelled or only some
// alternatives bind it, and a `here` that's out of place.
import ./pattern { Gap, Name, Pattern, here }
import ./rule { Condition, Phrase, Region, Rule }

// Returns a placeholder that the match doesn't name, and that's lone in one of the match's
// `without`s or in an `unless` line. The evidence counts as part of the match.
pub fn find_lone_placeholder(
  pattern: Pattern,
  evidence: [Condition],
  absences: [Condition],
) -> Name? {
  var uses = Uses(pattern)
  for line in evidence { uses.add(line.pattern) }

  // A region's placeholders count as uses. If the match doesn't name one, the compiler says so.
  in_lines = absences.flat_map(line => excluding(Uses(line.pattern).lone, anchors_of(line.region)))
  excluding(uses.lone_in_gaps + in_lines, uses.named).first()
}

// Returns a placeholder of a `provided` pattern that's lone in its whole rule.
pub fn find_lone_in_evidence(rule: Rule) -> Name? {
  if rule.evidence.is_empty() { return none }

  var elsewhere = Uses(rule.pattern).written + quoted_in(rule.message)
  for line in rule.absences { elsewhere.append(Uses(line.pattern).written) }
  for line in rule.evidence + rule.absences { elsewhere.append(anchors_of(line.region)) }
  for line in rule.references { elsewhere.append([line.anchor] + quoted_in(line.text)) }

  var sought = Uses {}
  for line in rule.evidence { sought.add(line.pattern) }
  excluding(sought.lone, elsewhere).first()
}

// Counts a placeholder's uses in some lines' patterns, whatever alternatives they're in.
pub fn count_uses(name: Name, lines: [Condition]) -> Int {
  lines.sum(line => Uses(line.pattern).written.count(other => other.text == name.text))
}

// Returns a condition's use of one of the match's placeholders, if some choice of alternatives
// includes the condition and doesn't bind it. The compiler refuses a region that names one.
pub fn find_unbound_placeholder(rule: Rule) -> Name? {
  var uses = Uses(rule.pattern)
  for line in rule.evidence { uses.add(line.pattern) }
  for line in rule.absences { uses.needed.append(Uses(line.pattern).written) }
  uses.unbound().first_where(name => is_among(name, uses.named))
}

// Returns a `here` in some lines' patterns. The compiler refuses one that's in a `without`.
pub fn find_mark(lines: [Condition]) -> Name? {
  lines.filter_map(line => Uses(line.pattern).mark).first()
}

fn quoted_in(message: [Phrase]) -> List<Name> {
  message.filter_map(phrase => if phrase is :placeholder(name) { name } else { none })
}

fn anchors_of(region: Region) -> List<Name> {
  match region {
    :anywhere => []
    :relative(_, anchor) => [anchor]
    :between(first, last) => [first, last]
  }
}

fn is_among(name: Name, others: [Name]) -> Bool { others.any(other => other.text == name.text) }

fn excluding(names: [Name], others: [Name]) -> List<Name> {
  names.filter(name => not is_among(name, others))
}

// The uses of placeholders in a pattern. Each list is in the order that they're written.
type Uses {
  // All of them, at any depth.
  written: List<Name> = [],
  // Those outside its `without`s.
  named: List<Name> = [],
  // Those with no other use of the same placeholder, except in different alternatives of a `|`.
  lone: List<Name> = [],
  // Those that are lone within one of its outermost `without`s.
  lone_in_gaps: List<Name> = [],
  // What every choice of alternatives binds.
  bound: List<Name> = [],
  // The uses in its conditions, except those that an alternative around them always binds.
  needed: List<Name> = [],
  // Its first `here` outside its `without`s.
  mark: Name? = none,
}

fn Uses.new(pattern: Pattern) -> Uses {
  var uses = Uses {}
  uses.add(pattern)
  uses
}

fn Uses.unbound(self) -> List<Name> { excluding(@needed, @bound) }

fn Uses.add(edit self, pattern: Pattern) {
  match pattern {
    :anything | :variable | :token(_) => {}
    :contains(inner) => @add(inner)
    :either(options) => @add_alternatives(options.map(option => Uses(option)))
    :named(name, inner) => {
      if name.text != here { @add_placeholder(name) } else if @mark is none { @mark = name }
      @add(inner)
    }
    :construct(construct) => {
      for child in construct.children {
        @add_gap(child.gap_before)
        @add(child.pattern)
      }

      @add_gap(construct.final_gap)
    }
  }
}

fn Uses.add_placeholder(edit self, name: Name) {
  @add_written([name], [name])
  @named.push(name)
  @bound.push(name)
}

fn Uses.add_alternatives(edit self, options: [Uses]) {
  @add_written(options.flat_map(option => option.written), options.flat_map(option => option.lone))
  @bound.append(options[0].bound.filter(name => options.all(other => is_among(name, other.bound))))
  for option in options {
    @named.extend(option.named)
    @lone_in_gaps.extend(option.lone_in_gaps)
    @needed.append(option.unbound())
    if @mark is none { @mark = option.mark }
  }
}

fn Uses.add_gap(edit self, gap: Gap?) {
  pattern = gap?.without else return
  forbidden = Uses(pattern)
  @add_written(forbidden.written, forbidden.lone)
  @lone_in_gaps.extend(forbidden.lone)
  @needed.extend(forbidden.written)
}

// Adds the uses in the pattern's next part. They and the earlier ones count for each other.
fn Uses.add_written(edit self, written: [Name], lone: [Name]) {
  @lone.retain(name => not is_among(name, written))
  @lone.append(excluding(lone, @written))
  @written.extend(written)
}
