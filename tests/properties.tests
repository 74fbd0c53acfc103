// Tries the rules of NOTES.md on random rule books and submissions.
import hints { Hint, Node, RelatedPlace, Report, RuleBook, Span }
import random
import /src/pattern { Pattern }
import /src/rule { Rule }
import ./generate { mended_text, random_rules, random_source }
import ./model { Expected, Model, refines }
import ./trees { nodes_of }

const plenty = 10_000_000

fn search(book: RuleBook, source: Str, budget: Size) -> Report {
  book.search(source, nodes_of(source), budget)
}

fn search_fully(book: RuleBook, source: Str) -> (List<Hint>, Size) {
  :finished(found, steps) = search(book, source, plenty) else panic("the search should finish")
  (found, steps)
}

// Returns the hints that were expected.
pub fn compare_with_model(
  book: RuleBook,
  rules: [Rule],
  source: Str,
  nodes: [Node],
) -> List<Expected> {
  expected = Model { source, nodes }.hints(rules)
  :finished(found, _) = book.search(source, nodes, plenty) else panic("the search should finish")

  expect found == expected.map(hint => Hint {
    rule: hint.rule,
    priority: hint.priority,
    message: hint.messages[0],
    node: hint.node,
    span: nodes[hint.node].span,
    related: hint.related,
  })

  expected
}

test "the hints are the model's" (seed: Int) {
  var rng = random.new(seed)
  (rules, source) = (random_rules(edit rng), random_source(edit rng))
  _ = compare_with_model(RuleBook.compile(mended_text(rules)), rules, source, nodes_of(source))
}

fn count_marks(pattern: Pattern) -> Int {
  match pattern {
    :anything | :variable | :token(_) => 0
    :construct(construct) => construct.children.sum(child => count_marks(child.pattern))
    :named(name, inner) => Int(name.text == "here") + count_marks(inner)
    :contains(inner) => count_marks(inner)
    :either(options) => options.sum(option => count_marks(option))
  }
}

test "the hints are the model's in thousands of cases, which have plenty of each sort" {
  var total = 0, with_several_messages = 0, with_several_marks = 0, with_evidence = 0, shown = 0
  for seed in 0..3000 {
    var rng = random.new(seed)
    (rules, source) = (random_rules(edit rng), random_source(edit rng))
    book = RuleBook.compile(mended_text(rules))
    for hint in compare_with_model(book, rules, source, nodes_of(source)) {
      total += 1
      with_several_messages += Int(Set.of(hint.messages).size > 1)
      rule = rules.first_where(rule => rule.name.text == hint.rule) else panic("an unknown rule")
      with_several_marks += Int(count_marks(rule.pattern) > 1)
      with_evidence += Int(not rule.evidence.is_empty())
      shown += hint.related.count(place => place.node != hint.node)
    }
  }

  expect total > 10_000 and with_several_messages > 500 and with_several_marks > 100
  expect with_evidence > 1000 and shown > 1000
}

// The new names swap with the old ones, differ in length, and are spelled like kinds and tokens.
table renamed(variable: Str) -> Str {
  "a"   => "f"
  "a@1" => "a_much_longer_name"
  else  => "1"
}

fn renamed_source(source: Str) -> Text {
  var text: Text = source
  for node in reverse nodes_of(source) {
    if node.label is not :variable(_) { continue }
    Span { start, end } = node.span
    text = "{text[..start]}{renamed(text[start..end])}{text[end..]}"
  }

  text
}

// With each variable's scope in its name, a message says just which variables it quotes.
fn search_with_full_names(book: RuleBook, source: Str, budget: Size) -> Report {
  var nodes = nodes_of(source)
  for edit node in nodes {
    spelling = source[node.span.start..node.span.end]
    if edit node.label is :variable(variable) { variable.name = spelling }
  }

  book.search(source, nodes, budget)
}

// A random rule's message has each of its quotes in angle brackets.
fn renamed_message(message: Str) -> Text {
  quotes = message.split('>').filter_map(part => part.strip_prefix("<"))
  quotes.map(quote => "<{renamed_source(quote)}>").join("")
}

fn renamed_hint(hint: Hint, nodes: [Node]) -> Hint {
  related = hint.related.map(place => {
    RelatedPlace { ..place, text: renamed_message(place.text), span: nodes[place.node].span }
  })

  Hint { ..hint, message: renamed_message(hint.message), span: nodes[hint.node].span, related }
}

test "renaming variables renames them in the messages and changes no hint, whatever the budget" {
  var rng = random.new(each(0..500))
  book = RuleBook.compile(mended_text(random_rules(edit rng)))
  source = random_source(edit rng)
  new_source = renamed_source(source)
  nodes = nodes_of(new_source)

  for budget in [rng.below(200), plenty] {
    expected: Report = match search_with_full_names(book, source, budget) {
      :finished(found, steps) => :finished(found.map(hint => renamed_hint(hint, nodes)), steps)
      :unfinished(found, rules) => :unfinished(found.map(hint => renamed_hint(hint, nodes)), rules)
    }

    expect search(book, new_source, budget) == expected
  }
}

test "a search is unfinished just when it lacks steps, and then gives only hints that apply" {
  var rng = random.new(each(0..500))
  book = RuleBook.compile(mended_text(random_rules(edit rng)))
  source = random_source(edit rng)
  (all, needed) = search_fully(book, source)
  expect search(book, source, needed) == :finished(all, needed)

  for budget in [0, rng.below(needed), rng.below(needed), needed - 1] {
    :unfinished(found, rules) = search(book, source, budget) else panic("it had too few steps")
    expect found == all.filter(hint => found.has(hint) or not rules.has(hint.rule))
  }
}

test "`see` lines add related places to a report and change nothing else, whatever the budget" {
  var rng = random.new(each(0..500))
  (rules, source) = (random_rules(edit rng), random_source(edit rng))
  book = RuleBook.compile(mended_text(rules))
  plain_book = RuleBook.compile(mended_text(rules.map(rule => Rule { ..rule, related: [] })))

  for budget in [rng.below(200), plenty] {
    expected: Report = match search(book, source, budget) {
      :finished(found, steps) => :finished(found.map(hint => Hint { ..hint, related: [] }), steps)
      :unfinished(found, names) =>
        :unfinished(found.map(hint => Hint { ..hint, related: [] }), names)
    }

    expect search(plain_book, source, budget) == expected
  }
}

fn without_limits(rules: [Rule]) -> RuleBook {
  RuleBook.compile(mended_text(rules.map(rule => Rule { ..rule, limit: none })))
}

fn within_limits(found: [Hint], rules: [Rule]) -> List<Hint> {
  limits = Map.of(rules, rule => (rule.name.text, rule.limit))
  found.filter(hint => {
    limit = limits[hint.rule] else return true
    found.count(other => other.rule == hint.rule and other.node < hint.node) < limit
  })
}

test "`limit` lines drop their own rules' later hints and change nothing else, whatever the budget" {
  var shortened = 0
  for seed in 0..1000 {
    var rng = random.new(seed)
    (rules, source) = (random_rules(edit rng), random_source(edit rng))
    (book, plain_book) = (RuleBook.compile(mended_text(rules)), without_limits(rules))
    (all, needed) = search_fully(plain_book, source)
    kept = within_limits(all, rules)
    expect search(book, source, needed) == :finished(kept, needed)
    shortened += Int(kept.size < all.size)

    budget = rng.below(needed)
    :unfinished(plain, names) =
      search(plain_book, source, budget) else panic("it had too few steps")
    :unfinished(found, waiting) = search(book, source, budget) else panic("it had too few steps")
    expect waiting == names

    // Only the rule that ran out can be unsure of a hint.
    expect found
      == plain.filter(hint => kept.has(hint) and (hint.rule != names[0] or found.has(hint)))
  }

  expect shortened > 200
}

// Names the rules that a search doesn't finish, in the order in which they'd get its steps.
fn waiting_rules(book: RuleBook, source: Str, budget: Size) -> List<Text> {
  if search(book, source, budget) is :unfinished(_, names) { names } else { [] }
}

test "a rule only waits for a less important one that clears the way for one as important" {
  var rng = random.new(each(0..500))
  rules = random_rules(edit rng, count: rng.between(2, 8))
  book = RuleBook.compile(mended_text(rules))
  source = random_source(edit rng)
  turns = waiting_rules(book, source, 0)
  expect turns.sorted() == rules.map(rule => rule.name.text).sorted()
  expect turns.ends_with(waiting_rules(book, source, rng.below(200)))

  priorities = Map.of(rules, rule => (rule.name.text, rule.priority))
  for turn, waiting in turns {
    for earlier in turns[..turn] {
      expect priorities[earlier] >= priorities[waiting] or turns[..turn + 1].any(general => {
        refines(rules, earlier, general) and priorities[general] >= priorities[waiting]
      })
    }
  }
}

test "unrelated statements neither hide a mistake nor make one" {
  book = RuleBook.compile("""
    rule overwritten
      match (block ... here (assign $x _) ... without $x (assign $x _) ...)
      say "$x"
    """)

  var rng = random.new(each(0..100))
  noise =
    List.filled_by(3, _ => List.filled_by(rng.below(4), _ => random_source(edit rng)).join(" "))
  second = each("sum", "count")
  source = "(block {noise[0]} (assign sum a) {noise[1]} (assign {second} f) {noise[2]})"
  (found, _) = search_fully(book, source)
  expect found.map(hint => hint.message).join(",") == if second == "sum" { "sum" } else { "" }
}
