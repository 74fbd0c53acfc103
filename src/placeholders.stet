// Finds a placeholder that ties its condition to nothing, because it's misspelled or only some
// alternatives bind it, and a `here` that's out of place.
import ./pattern { Gap, Name, Pattern, here }
import ./rule { Condition, Phrase, Region, Rule }

// Returns a placeholder that the match doesn't name, and that's written only once in one of the
// match's `without`s or in an `unless` line. The evidence counts as part of the match.
pub fn find_lone_placeholder(
  pattern: Pattern,
  evidence: [Condition],
  absences: [Condition],
) -> Name? {
  var uses = Uses(pattern)
  for line in evidence { uses.add(line.pattern) }

  for written in uses.by_gap {
    if written.first_where(name => is_lone(name, uses.named, written)) is some(name) { return name }
  }

  for absence in absences {
    written = Uses(absence.pattern).all()

    // A region's placeholders count as uses. If the match doesn't name one, the compiler says so.
    line = written + anchors_of(absence.region)
    if written.first_where(name => is_lone(name, uses.named, line)) is some(name) { return name }
  }

  none
}

// Returns a placeholder of a `provided` pattern that's written nowhere else in its rule.
pub fn find_lone_in_evidence(rule: Rule) -> Name? {
  if rule.evidence.is_empty() { return none }

  var written = Uses(rule.pattern).all() + quoted_in(rule.message)
  for line in rule.evidence + rule.absences {
    written.append(Uses(line.pattern).all() + anchors_of(line.region))
  }

  for line in rule.references { written.append([line.anchor] + quoted_in(line.text)) }

  sought = rule.evidence.flat_map(line => Uses(line.pattern).all())
  sought.first_where(name => written.count(other => other.text == name.text) == 1)
}

// Returns a condition's use of one of the match's placeholders, if some choice of alternatives
// includes the condition and doesn't bind it. The compiler refuses a region that names one.
pub fn find_unbound_placeholder(rule: Rule) -> Name? {
  var uses = Uses(rule.pattern)
  for line in rule.evidence { uses.add(line.pattern) }
  for line in rule.absences { uses.needed.append(Uses(line.pattern).all()) }
  uses.unbound().filter(name => is_among(name, uses.named)).min_by(name => name.offset)
}

// Returns a `here` in some lines' patterns. The compiler refuses one that's in a `without`.
pub fn find_mark(lines: [Condition]) -> Name? {
  lines.filter_map(line => Uses(line.pattern).mark).first()
}

fn quoted_in(message: [Phrase]) -> List<Name> {
  message.filter_map(phrase => if phrase is :placeholder(name) { name } else { none })
}

fn anchors_of(region: Region) -> List<Name> {
  match region {
    :anywhere => []
    :relative(_, anchor) => [anchor]
    :between(first, last) => [first, last]
  }
}

fn is_lone(name: Name, in_match: [Name], in_condition: [Name]) -> Bool {
  not is_among(name, in_match) and in_condition.count(other => other.text == name.text) == 1
}

fn is_among(name: Name, others: [Name]) -> Bool { others.any(other => other.text == name.text) }

// A pattern's placeholders: those outside its `without`s, and those in each one, at any depth.
// `mark` is its first `here` outside those.
type Uses {
  named: List<Name> = [],
  by_gap: List<List<Name>> = [],
  mark: Name? = none,
  // What every choice of alternatives binds.
  bound: List<Name> = [],
  // The uses in its conditions, except those that an alternative around them always binds.
  needed: List<Name> = [],
}

fn Uses.new(pattern: Pattern) -> Uses {
  var uses = Uses {}
  uses.add(pattern)
  uses
}

fn Uses.all(self) -> List<Name> { @named + @by_gap.join([]) }

fn Uses.unbound(self) -> List<Name> { @needed.filter(name => not is_among(name, @bound)) }

fn Uses.add(edit self, pattern: Pattern) {
  match pattern {
    :anything | :variable | :token(_) => {}
    :contains(inner) => @add(inner)
    :either(options) => @add_alternatives(options.map(option => Uses(option)))
    :named(name, inner) => {
      if name.text != here { @add_placeholder(name) } else if @mark is none { @mark = name }
      @add(inner)
    }
    :construct(construct) => {
      for child in construct.children {
        @add_gap(child.gap_before)
        @add(child.pattern)
      }

      @add_gap(construct.final_gap)
    }
  }
}

fn Uses.add_placeholder(edit self, name: Name) {
  @named.push(name)
  @bound.push(name)
}

fn Uses.add_alternatives(edit self, options: [Uses]) {
  @bound.append(options[0].bound.filter(name => options.all(other => is_among(name, other.bound))))
  for option in options {
    @named.extend(option.named)
    @by_gap.extend(option.by_gap)
    @needed.append(option.unbound())
    if @mark is none { @mark = option.mark }
  }
}

fn Uses.add_gap(edit self, gap: Gap?) {
  pattern = gap?.without else return
  written = Uses(pattern).all()
  @needed.extend(written)
  @by_gap.push(written)
}
