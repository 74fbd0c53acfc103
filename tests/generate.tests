// Makes random submissions and rules, from so few words that they often match.
import random { Rng }
import /src/pattern { Child, Construct, Gap, Name, Pattern }
import /src/rule { Limit, Lookup, Phrase, Region, Relation, Rule, WrittenRelatedPlace }
import ./proofread { lone_in_evidence, lone_placeholders, unbound_placeholders, words_in }

pub fn pick<T: Copy>(edit rng: Rng, items: [T]) -> T { items[rng.below(items.size)] }

// A kind, a token and a variable are all spelled `f`, to catch any mix-up among them.
pub fn random_source(edit rng: Rng, depth: Int = 3) -> Text {
  if depth == 0 or (depth < 3 and rng.chance(0.4)) {
    return pick(edit rng, ["a", "a", "a@1", "f", `"f"`, `"1"`])
  }

  var source = "({pick(edit rng, ["f", "g"])}"
  for _ in 0..rng.between(depth - 1, depth + 1) {
    source.add(" {random_source(edit rng, depth - 1)}")
  }

  source + ")"
}

pub fn random_rules(edit rng: Rng, count: Size = 4) -> List<Rule> {
  var rules = List<Rule>()
  for number in 0..count {
    refines = rules.filter(_ => rng.chance(0.35)).map(rule => rule.name)
    rules.push(random_bound_rule(edit rng, name("r{number}"), refines))
  }

  rng.shuffle(edit rules)
  rules
}

pub fn name(text: Str) -> Name { Name { text, offset: 0 } }

const placeholders: List<Text> = ["$x", "$y"]

// A rule is refused if a condition names a placeholder that only some alternatives bind. Unlike a
// lone placeholder, that slip has no simple mend, so such a rule is drawn again.
fn random_bound_rule(edit rng: Rng, rule_name: Name, refines: [Name]) -> Rule {
  loop {
    rule = random_rule(edit rng, rule_name, refines)
    if unbound_placeholders(words_in(rule_text(rule))).is_empty() { return rule }
  }
}

fn random_rule(edit rng: Rng, rule_name: Name, refines: [Name]) -> Rule {
  var may_mark = true
  pattern = random_pattern(edit rng, 3, edit may_mark)
  var bound = [name("here")] + always_bound(pattern), evidence = List<Lookup>()
  while evidence.size < 2 and rng.chance(0.3) {
    var sought = random_unmarked(edit rng, rng.between(1, 2))
    if rng.chance(0.3) { sought = :named(name("$found"), sought) }
    evidence.push(Lookup { pattern: sought, region: random_region(edit rng, bound) })
    for placeholder in always_bound(sought) { _ = bound.push_unique(placeholder) }
  }

  var absences = List<Lookup>()
  while rng.chance(0.4) {
    absences.push(Lookup {
      pattern: random_unmarked(edit rng, 2),
      region: random_region(edit rng, bound),
    })
  }

  message = bound[1..].flat_map(placeholder => quoted(placeholder))
  var related = List<WrittenRelatedPlace>()
  while rng.chance(0.5) {
    text = bound[1..].filter(_ => rng.chance(0.5)).flat_map(placeholder => quoted(placeholder))
    related.push(WrittenRelatedPlace { anchor: pick(edit rng, bound), text })
  }

  priority = rng.below(3)
  limit = if rng.chance(0.3) { Limit.of(rng.between(1, 4)) } else { none }
  Rule { name: rule_name, priority, refines, limit, pattern, evidence, absences, message, related }
}

fn random_region(edit rng: Rng, bound: [Name]) -> Region {
  match rng.below(10) {
    0 => :anywhere
    1 | 2 => :between(pick(edit rng, bound), pick(edit rng, bound))
    else => :relative(pick(edit rng, Relation.all), pick(edit rng, bound))
  }
}

fn quoted(placeholder: Name) -> List<Phrase> {
  [:words("<"), :placeholder(placeholder), :words(">")]
}

fn always_bound(pattern: Pattern) -> List<Name> {
  (placeholders + ["$found"]).filter(text => always_binds(pattern, text)).map(text => name(text))
}

pub fn always_binds(pattern: Pattern, text: Str) -> Bool {
  match pattern {
    :anything | :variable | :token(_) => false
    :construct(construct) => construct.children.any(child => always_binds(child.pattern, text))
    :named(given, inner) => given.text == text or always_binds(inner, text)
    :contains(inner) => always_binds(inner, text)
    :either(options) => options.all(option => always_binds(option, text))
  }
}

fn random_unmarked(edit rng: Rng, depth: Int) -> Pattern {
  var may_mark = false
  random_pattern(edit rng, depth, edit may_mark)
}

fn random_pattern(edit rng: Rng, depth: Int, edit may_mark: Bool) -> Pattern {
  if may_mark and rng.chance(0.2) {
    may_mark = false
    return :named(name("here"), random_pattern(edit rng, depth, edit may_mark))
  }

  match rng.below(if depth <= 0 { 6 } else { 6 + 4 * depth * depth }) {
    0 => :anything
    1 => :variable
    2 => :token(pick(edit rng, ["f", "1"]))
    3..=5 => :named(name(pick(edit rng, placeholders)), :anything)
    6 => :named(name(pick(edit rng, placeholders)), random_pattern(edit rng, depth, edit may_mark))
    7 | 10 | 11 => :contains(random_pattern(edit rng, depth - 1, edit may_mark))
    8 | 12 => :either(random_alternatives(edit rng, depth - 1, edit may_mark))
    else => :construct(random_construct(edit rng, depth - 1, edit may_mark))
  }
}

// A match takes only one of the alternatives, so each can have its own `here`.
fn random_alternatives(edit rng: Rng, depth: Int, edit may_mark: Bool) -> List<Pattern> {
  each_may_mark = may_mark
  List.filled_by(if rng.chance(0.2) { 3 } else { 2 }, _ => {
    var is_unmarked = each_may_mark
    option = random_pattern(edit rng, depth, edit is_unmarked)
    may_mark = may_mark and is_unmarked
    option
  })
}

fn random_construct(edit rng: Rng, depth: Int, edit may_mark: Bool) -> Construct {
  kinds: List<Text> = ["f", "g"]
  Construct {
    kinds: kinds.filter(_ => rng.chance(0.5)),
    children: List.filled_by(rng.below(3), _ => Child {
      gap_before: random_gap(edit rng, depth),
      pattern: random_pattern(edit rng, depth, edit may_mark),
    }),
    final_gap: random_gap(edit rng, depth),
  }
}

fn random_gap(edit rng: Rng, depth: Int) -> Gap? {
  if rng.chance(0.3) { return none }
  Gap { without: if rng.chance(0.2) { random_unmarked(edit rng, min(depth, 1)) } else { none } }
}

// Returns a text that means the same as some rules, and isn't refused for a lone placeholder.
pub fn mended_text(rules: [Rule]) -> Text {
  rules.map(rule => repeat_lone_placeholders(rule_text(rule))).join("\n")
}

// Writes each `$x` that would be refused as lone, in a condition or in evidence, as `$x:$x`.
fn repeat_lone_placeholders(rule: Str) -> Text {
  var words = words_in(rule)
  lone = Set.of(lone_placeholders(words) + lone_in_evidence(words))
  if lone.is_empty() { return rule }

  for at in lone {
    twice = "{words[at]}:{words[at]}"
    words[at] = if words[at + 1] == ":" { twice } else { "[{twice}]" }
  }

  words.join(" ")
}

// Prints a rule just as it is, with any slips in its placeholders.
fn rule_text(rule: Rule) -> Text {
  var text = "rule {rule.name.text} priority {rule.priority}"
  if not rule.refines.is_empty() {
    text.add(" refines {rule.refines.map(general => general.text).join(", ")}")
  }

  if rule.limit is some(limit) { text.add(" limit {limit}") }
  text.add(" match {pattern_text(rule.pattern)}")
  for line in rule.evidence { text.add(" provided {lookup_text(line)}") }
  for line in rule.absences { text.add(" unless {lookup_text(line)}") }
  text.add(" say {message_text(rule.message)}")
  for line in rule.related {
    text.add(" see {line.anchor.text} {message_text(line.text)}")
  }

  text
}

fn message_text(message: [Phrase]) -> Text {
  phrases = message.map(phrase => match phrase {
    :words(words) => words
    :placeholder(placeholder) => placeholder.text
  })

  "\"{phrases.join("")}\""
}

fn lookup_text(line: Lookup) -> Text { "{pattern_text(line.pattern)} {region_text(line.region)}" }

fn region_text(region: Region) -> Text {
  match region {
    :anywhere => "anywhere"
    :relative(relation, anchor) => "{relation.keyword} {anchor.text}"
    :between(first, last) => "between {first.text} and {last.text}"
  }
}

fn pattern_text(pattern: Pattern) -> Text {
  match pattern {
    :anything => "_"
    :variable => "variable"
    :token(text) => "\"{text}\""
    :named(Name { text: "here", .. }, inner) => "here {pattern_text(inner)}"
    :named(given, :anything) => given.text
    :named(given, inner) => "{given.text}:{pattern_text(inner)}"
    :contains(inner) => "contains {pattern_text(inner)}"
    :either(options) => "[{alternatives_text(options)}]"
    :construct(construct) => {
      var text = if construct.kinds.is_empty() { "(_" } else { "({construct.kinds.join("|")}" }
      for child in construct.children {
        text.add("{gap_text(child.gap_before)} {pattern_text(child.pattern)}")
      }

      "{text}{gap_text(construct.final_gap)})"
    }
  }
}

// An alternative gets brackets of its own only where the `|` after it would be unclear.
fn alternatives_text(options: [Pattern]) -> Text {
  texts = options.map(pattern_text)
  var text = texts[texts.size - 1]
  for option in reverse texts[..texts.size - 1] {
    is_unclear = has_prefix(option) and not has_prefix(text)
    text = if is_unclear { "[{option}] | {text}" } else { "{option} | {text}" }
  }

  text
}

fn has_prefix(text: Str) -> Bool {
  text.starts_with("here ")
    or text.starts_with("contains ")
    or placeholders.any(placeholder => text.starts_with("{placeholder}:"))
}

fn gap_text(gap: Gap?) -> Text {
  if gap?.without is some(pattern) { return " ... without {pattern_text(pattern)}" }
  if gap is none { "" } else { " ..." }
}
