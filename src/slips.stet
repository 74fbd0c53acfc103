// Finds a teacher's slips: what can be read as a rule, but is unlikely to mean what was intended.
// Each has one function here, which finds it and words its advice. The slips in how a `|` is
// written leave no trace in a Pattern, so src/pattern.stet refuses those as it reads.
import ./pattern { Name, Pattern, here }
import ./placeholders { Uses, uses_in }
import ./rule { Phrase, Region, Rule }

// `offset` is in the text of the rules.
pub data Slip { offset: Size, advice: Text }

// A rule is refused at the first slip that's found, so the order of the checks decides which one a
// teacher sees. This one comes first, and is for a rule that has been read only as far as `say`.
pub fn find_slip_before_message(rule: Rule) -> Slip? { lone_in_condition(rule) }

// These come next, in this order, once all of the rule has been read.
pub fn find_slip_after_message(rule: Rule) -> Slip? {
  here_in_evidence(rule) else lone_in_evidence(rule) else unbound_in_condition(rule)
}

// A placeholder that the match can't bind is lone in a `without` or an `unless` line, as in
// `match (set $x) unless (use $y) anywhere`.
fn lone_in_condition(rule: Rule) -> Slip? {
  in_match = uses_in_match(rule)
  var lone = in_match.lone_in_conditions()
  for line in rule.absences {
    // A use in the region counts. If the match doesn't bind that name, the compiler says so.
    lone.append(excluding(uses_in(line.pattern).lone(), anchors_of(line.region)))
  }

  name = try lone.first_where(name => not in_match.can_bind(name))
  advice = "{name.text} isn't in the match, so check its spelling, or write `_` for anything"
  Slip { offset: name.offset, advice }
}

// The pattern of a `provided` has a `here`, as in `match (f) provided here (g) anywhere`.
fn here_in_evidence(rule: Rule) -> Slip? {
  name = try rule.evidence.filter_map(line => first_here(line.pattern)).first()
  Slip { offset: name.offset, advice: "evidence can't move a hint, so put `here` in the match" }
}

// This doesn't look in a `without`, where the compiler refuses a `here`.
fn first_here(pattern: Pattern) -> Name? {
  match pattern {
    :anything | :variable | :token(_) => none
    :named(name, inner) => if name.text == here { name } else { first_here(inner) }
    :contains(inner) => first_here(inner)
    :either(options) => options.filter_map(first_here).first()
    :construct(construct) =>
      construct.children.filter_map(child => first_here(child.pattern)).first()
  }
}

// A placeholder in the pattern of a `provided` is lone in its whole rule, as in
// `match (set $x) provided (use $y) anywhere`.
fn lone_in_evidence(rule: Rule) -> Slip? {
  var in_evidence = Uses()
  for line in rule.evidence { in_evidence.add(line.pattern) }
  lone = in_evidence.lone()
  if lone.is_empty() { return none }

  name = try excluding(lone, names_outside_evidence(rule)).first()
  is_repeated = in_evidence.all().count(other => other.text == name.text) > 1
  once = if is_repeated { "once in this alternative" } else { "once" }
  advice = "{name.text} is used only {once}, so check its spelling, or write `_` for anything"
  Slip { offset: name.offset, advice }
}

// Returns the names that a rule uses anywhere but in the patterns of its `provided` lines.
fn names_outside_evidence(rule: Rule) -> List<Name> {
  var names = uses_in(rule.pattern).all() + quoted_in(rule.message)
  for line in rule.evidence { names.append(anchors_of(line.region)) }
  for line in rule.absences {
    names.append(uses_in(line.pattern).all() + anchors_of(line.region))
  }

  for line in rule.related { names.append([line.anchor] + quoted_in(line.text)) }
  names
}

// A condition uses one of the match's placeholders, which some choice of alternatives leaves
// unbound, as in `match (set $x) | (add $y) unless (use $x) anywhere`. If it's a region that does,
// the compiler says so.
fn unbound_in_condition(rule: Rule) -> Slip? {
  var uses = uses_in_match(rule)
  for line in rule.absences { uses.add_condition(line.pattern) }

  name = try uses.unbound().first_where(name => uses.can_bind(name))
  advice = "only some alternatives bind {name.text}, so write it in each, or split the rule"
  Slip { offset: name.offset, advice }
}

// The evidence counts as part of the match.
fn uses_in_match(rule: Rule) -> Uses {
  var uses = uses_in(rule.pattern)
  for line in rule.evidence { uses.add(line.pattern) }
  uses
}

fn quoted_in(message: [Phrase]) -> List<Name> {
  message.filter_map(phrase => if phrase is :placeholder(name) { name } else { none })
}

fn anchors_of(region: Region) -> List<Name> {
  match region {
    :anywhere => []
    :relative(_, anchor) => [anchor]
    :between(first, last) => [first, last]
  }
}

fn excluding(names: [Name], others: [Name]) -> List<Name> {
  names.filter(name => not others.any(other => other.text == name.text))
}
