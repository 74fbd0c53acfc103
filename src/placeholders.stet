// Finds a placeholder that's probably misspelled, since it ties its condition to nothing, and a
// `here` that's out of place.
import ./pattern { Gap, Name, Pattern, here }
import ./rule { Condition, Phrase, Region, Rule }

// Returns a placeholder that the match doesn't name, and that's written only once in one of the
// match's `without`s or in an `unless` line. The evidence counts as part of the match.
pub fn find_lone_placeholder(
  pattern: Pattern,
  evidence: [Condition],
  absences: [Condition],
) -> Name? {
  var uses = Uses(pattern)
  for line in evidence { uses.add(line.pattern) }

  for written in uses.by_gap {
    if written.first_where(name => is_lone(name, uses.named, written)) is some(name) { return name }
  }

  for absence in absences {
    written = Uses(absence.pattern).all()

    // A region's placeholders count as uses. If the match doesn't name one, the compiler says so.
    line = written + anchors_of(absence.region)
    if written.first_where(name => is_lone(name, uses.named, line)) is some(name) { return name }
  }

  none
}

// Returns a placeholder of a `provided` pattern that's written nowhere else in its rule.
pub fn find_lone_in_evidence(rule: Rule) -> Name? {
  if rule.evidence.is_empty() { return none }

  var written = Uses(rule.pattern).all() + quoted_in(rule.message)
  for line in rule.evidence + rule.absences {
    written.append(Uses(line.pattern).all() + anchors_of(line.region))
  }

  for line in rule.references { written.append([line.anchor] + quoted_in(line.text)) }

  sought = rule.evidence.flat_map(line => Uses(line.pattern).all())
  sought.first_where(name => written.count(other => other.text == name.text) == 1)
}

// Returns a `here` in some lines' patterns. The compiler refuses one that's in a `without`.
pub fn find_mark(lines: [Condition]) -> Name? {
  lines.filter_map(line => Uses(line.pattern).mark).first()
}

fn quoted_in(message: [Phrase]) -> List<Name> {
  message.filter_map(phrase => if phrase is :placeholder(name) { name } else { none })
}

fn anchors_of(region: Region) -> List<Name> {
  match region {
    :anywhere => []
    :relative(_, anchor) => [anchor]
    :between(first, last) => [first, last]
  }
}

fn is_lone(name: Name, in_match: [Name], in_condition: [Name]) -> Bool {
  not in_match.any(other => other.text == name.text)
    and in_condition.count(other => other.text == name.text) == 1
}

// A pattern's placeholders: those outside its `without`s, and those in each one, at any depth.
// `mark` is its first `here` outside those.
type Uses { named: List<Name> = [], by_gap: List<List<Name>> = [], mark: Name? = none }

fn Uses.new(pattern: Pattern) -> Uses {
  var uses = Uses {}
  uses.add(pattern)
  uses
}

fn Uses.all(self) -> List<Name> { @named + @by_gap.join([]) }

fn Uses.add(edit self, pattern: Pattern) {
  match pattern {
    :anything | :variable | :token(_) => {}
    :contains(inner) => @add(inner)
    :either(options) => for option in options { @add(option) }
    :named(name, inner) => {
      if name.text != here { @named.push(name) } else if @mark is none { @mark = name }
      @add(inner)
    }
    :construct(construct) => {
      for child in construct.children {
        @add_gap(child.gap_before)
        @add(child.pattern)
      }

      @add_gap(construct.final_gap)
    }
  }
}

fn Uses.add_gap(edit self, gap: Gap?) {
  if gap?.without is some(pattern) { @by_gap.push(Uses(pattern).all()) }
}
