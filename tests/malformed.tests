// Damages random rule books and trees. Each has to be refused for the right reason, or else still
// give the model's hints.
import hints { InvalidRules, InvalidTree, Label, Node, RuleBook, TreeFault, Variable, max_budget }
import random { Rng }
import /src/pattern { Pattern }
import /src/rule { Lookup, Region, Rule, WrittenRelatedPlace, read_rules }
import ./calls { refusal_of }
import ./generate { always_binds, mended_text, name, pick, random_rules, random_source }
import ./properties { compare_with_model }
import ./trees { nodes_of }

fn words_of(rules: [Rule]) -> List<Text> { mended_text(rules).words().map(word => "{word}") }

const stray_words =
  `( ) (f [ ] | ... without contains here _ $ $x $z : " \ # , é rule refines r0 unless in say -1`
    + " provided between and see limit"

fn damaged_text(edit rng: Rng) -> Text {
  var words = words_of(random_rules(edit rng))
  (at, other) = (rng.below(words.size), rng.below(words.size))
  stray = pick(edit rng, stray_words.words().map(word => "{word}") + ["\n", "\u{0}"])
  match rng.below(6) {
    0 => _ = words.remove(at)
    1 => words.swap(at, other)
    2 => words.insert(at, words[other])
    3 => words.insert(at, stray)
    4 => words[at] = stray
    else => {
      whole = words.join(" ")
      return whole.first_bytes(rng.below(whole.size))
    }
  }

  words.join(" ")
}

// Returns true if the text was accepted.
fn try_damaged_text(seed: Int) -> Bool {
  var rng = random.new(seed)
  text = damaged_text(edit rng)
  book = RuleBook.compile(text) catch InvalidRules(error) {
    line = text.split('\n').get(error.line - 1) else panic("there's no such line")
    expect 1 <= error.column <= line.char_count() + 1 and not error.message.is_empty()
    return false
  }

  source = random_source(edit rng)
  _ = compare_with_model(book, read_rules(text), source, nodes_of(source))
  true
}

test "a damaged text is refused at a place in it, or means what it now says" (seed: Int) {
  _ = try_damaged_text(seed)
}

test "thousands of damaged texts have plenty of each outcome" {
  var accepted = 0
  for seed in 0..5000 { accepted += Int(try_damaged_text(seed)) }
  expect 200 < accepted < 4800
}

test "a text is refused in the same way, however an editor begins it and ends its lines" {
  (mark, line_end) = (each("", "\u{feff}"), each("\n", "\r\n", "\r"))
  var rng = random.new(each(0..300))
  text = damaged_text(edit rng) + "\n"
  expect refusal_of(mark + text.replace("\n", line_end)) == refusal_of(text)
}

// Breaks a book into lines, with comments and empty ones. A few breaks fall in a word or in quotes.
fn random_lines(edit rng: Rng) -> List<Text> {
  var text = if rng.chance(0.5) { "# mistakes\n" } else { "" }
  for word in words_of(random_rules(edit rng)) {
    text.add(word + pick(edit rng, [" ", " ", "\n", "\n\n", " # say \"so\n"]))
  }

  if rng.chance(0.5) { text.insert(rng.below(text.size), "\n") }
  text.lines().map(line => "{line}")
}

// Ends each line in any of the three ways, except that an LF never makes a CR LF of the CR before.
fn with_mixed_ends(edit rng: Rng, lines: [Text]) -> Text {
  var text = ""
  for line in lines {
    text.add(line)
    end = pick(edit rng, ["\n", "\r\n", "\r"])
    text.add(if end == "\n" and text.ends_with("\r") { "\r\n" } else { end })
  }

  text
}

test "a book gives the same hints in the same steps, or the same refusal, however its lines end" {
  var refused = 0, accepted = 0
  for seed in 0..500 {
    var rng = random.new(seed)
    (lines, source) = (random_lines(edit rng), random_source(edit rng))
    plain = lines.join("\n") + "\n"
    refusal = refusal_of(plain)
    if refusal is none { accepted += 1 } else { refused += 1 }

    for text in [
      plain.replace("\n", "\r\n"),
      plain.replace("\n", "\r"),
      with_mixed_ends(edit rng, lines),
    ] {
      expect refusal_of(text) == refusal
      if refusal is none {
        expect RuleBook.compile(text).search(source, nodes_of(source), max_budget)
          == RuleBook.compile(plain).search(source, nodes_of(source), max_budget)
      }
    }
  }

  expect refused > 100 and accepted > 100
}

test "a stray character is reported just where it is" {
  var rng = random.new(each(0..300))
  var words = words_of(random_rules(edit rng))
  at = rng.below(words.size + 1)
  words.insert(at, " ?")
  expect RuleBook.compile(words.join("\n")) fails InvalidRules(error)
    and (error.line, error.column) == (at + 1, 2)
}

test "a text that has lost a bracket or a quote is refused" {
  var rng = random.new(each(0..100))
  text = mended_text(random_rules(edit rng))
  for at, byte in text.bytes {
    if byte is '(' | ')' | '[' | ']' | '"' {
      expect RuleBook.compile("{text[..at]} {text[at + 1..]}") fails InvalidRules { .. }
    }
  }
}

// Returns the message of a book's refusal, or "accepted".
fn verdict_on(rules: [Rule]) -> Text { refusal_of(mended_text(rules))?.message else "accepted" }

test "a message, a `see` or a region can name a placeholder just if every match binds it" {
  var rng = random.new(each(0..300))
  var rules = random_rules(edit rng)
  placeholder = name(pick(edit rng, ["$x", "$y"]))
  match each(0..4) {
    0 => rules[0].message.push(:placeholder(placeholder))
    1 => rules[0].related.push(WrittenRelatedPlace { anchor: placeholder, text: [] })
    2 => rules[0].related.push(WrittenRelatedPlace {
      anchor: name("here"),
      text: [:placeholder(placeholder)],
    })
    else =>
      rules[0].absences.push(Lookup { pattern: :anything, region: :relative(:below, placeholder) })
  }

  expect verdict_on(rules)
    == verdict_on_naming(placeholder.text, rules[0].pattern, rules[0].evidence)
}

fn verdict_on_naming(placeholder: Str, pattern: Pattern, evidence: [Lookup]) -> Text {
  is_bound = always_binds(pattern, placeholder)
    or evidence.any(line => always_binds(line.pattern, placeholder))
  if is_bound { "accepted" } else { "the match doesn't always say what {placeholder} is" }
}

test "the region of a `provided` can name a placeholder just if it's always bound by then" {
  var rng = random.new(each(0..500))
  var rule = random_rules(edit rng, count: 1)[0]
  placeholder = name(pick(edit rng, ["$x", "$y", "$found"]))
  at = rng.below(rule.evidence.size + 1)
  region = Region.between(name("here"), placeholder)
  rule.evidence.insert(at, Lookup { pattern: :named(placeholder, :anything), region })
  expect verdict_on([rule])
    == verdict_on_naming(placeholder.text, rule.pattern, rule.evidence[..at])
}

test "a second `here` is refused" {
  var rng = random.new(each(0..200))
  var rules = random_rules(edit rng)
  was_marked =
    mended_text([Rule { ..rules[0], evidence: [], absences: [], related: [] }]).contains("here")
  rules[0].pattern = Pattern.named(name("here"), rules[0].pattern)
  expect verdict_on(rules)
    .starts_with(if was_marked { "a match can have only" } else { "accepted" })
}

fn leads_to(rules: [Rule], from: Str, to: Str) -> Bool {
  rule = rules.first_where(rule => rule.name.text == from) else panic("an unknown rule")
  from == to or rule.refines.any(general => leads_to(rules, general.text, to))
}

test "one more `refines` is refused just if it closes a circle" {
  var rng = random.new(each(0..300))
  var rules = random_rules(edit rng)
  general = pick(edit rng, rules).name
  is_circle = leads_to(rules, general.text, rules[0].name.text)
  rules[0].refines.push(general)
  expect verdict_on(rules).ends_with(if is_circle { "ends up refining itself" } else { "accepted" })
}

fn damage_node(edit rng: Rng, edit nodes: List<Node>, source: Str) {
  (at, other) = (rng.below(nodes.size), rng.below(nodes.size))
  offset = if rng.chance(0.1) { Size.largest() } else { Size(rng.below(source.size + 3)) }
  match rng.below(7) {
    0 => _ = nodes.remove(at)
    1 => nodes.swap(at, other)
    2 => nodes[at].depth = if rng.chance(0.1) { Size.largest() } else { rng.below(5) }
    3 => nodes[at].label = Label.token("f")
    4 => nodes[at].label = Label.variable(Variable { name: "", scope: -1 })
    5 => nodes[at].span.start = offset
    else => nodes[at].span.end = offset
  }
}

// Builds the tree with a stack of ancestors, and stops at the first node that has no place in it.
fn first_fault(source: Str, nodes: [Node]) -> InvalidTree? {
  var boundaries: List<Size> = [0], ancestors = List<Node>()
  for char in source.chars {
    boundaries.push(boundaries[boundaries.size - 1] + char.utf8_size())
  }

  for at, node in nodes {
    (start, end) = (node.span.start, node.span.end)
    ancestors.truncate(node.depth)
    fault: TreeFault? = if start > end or not boundaries.has(start) or not boundaries.has(end) {
      :bad_span
    } else if ancestors.size < node.depth {
      :no_parent
    } else if ancestors.is_empty() and at > 0 {
      :second_root
    } else if ancestors.any(ancestor => ancestor.label is not :kind(_)) {
      :parent_is_leaf
    } else {
      none
    }

    if fault is some(found) { return InvalidTree { node: at, fault: found } }
    ancestors.push(node)
  }

  none
}

fn try_damaged_tree(seed: Int) -> TreeFault? {
  var rng = random.new(seed)
  rules = random_rules(edit rng)
  book = RuleBook.compile(mended_text(rules))
  source = random_source(edit rng).replace("a", "é")
  var nodes = nodes_of(source)
  for _ in 0..rng.between(1, 2) { damage_node(edit rng, edit nodes, source) }

  expected = first_fault(source, nodes) else {
    _ = compare_with_model(book, rules, source, nodes)
    return none
  }

  expect book.search(source, nodes, 0) fails InvalidTree(error) and error == expected
  expected.fault
}

test "a damaged tree is refused at its first fault, or gets the model's hints" (seed: Int) {
  _ = try_damaged_tree(seed)
}

test "thousands of damaged trees have plenty of each outcome" {
  outcomes = List.filled_by(2000, seed => try_damaged_tree(seed))
  expect outcomes.count(outcome => outcome is none) > 200
  for fault in TreeFault.all { expect outcomes.count(outcome => outcome == fault) > 20 }
}
