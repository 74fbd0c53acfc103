// Tries the rules of NOTES.md on random rule books and submissions.
import hints { Hint, Report, RuleBook }
import random
import ./generate { random_rules, random_source, rules_text }
import ./model { Model }
import ./samples { nodes_of }

const plenty = 10_000_000

fn search(book: RuleBook, source: Str, budget: Size) -> Report {
  book.search(source, nodes_of(source), budget)
}

fn search_fully(book: RuleBook, source: Str) -> (List<Hint>, Size) {
  :finished(found, steps) = search(book, source, plenty) else panic("the search should finish")
  (found, steps)
}

fn places(found: [Hint]) -> List<(Text, Size)> { found.map(hint => (hint.rule, hint.node)) }

// Returns the number of hints.
fn compare_with_model(seed: Int) -> Size {
  var rng = random.new(seed)
  (rules, source) = (random_rules(edit rng), random_source(edit rng))
  nodes = nodes_of(source)
  expected = Model { source, nodes }.hints(rules)
  (found, _) = search_fully(RuleBook.compile(rules_text(rules)), source)

  expect places(found) == expected.map(hint => (hint.rule, hint.node))
  for at, hint in found { expect expected[at].messages.has(hint.message) }
  found.size
}

test "the hints are the model's" (seed: Int) { _ = compare_with_model(seed) }

test "the hints are the model's in thousands of cases, which have plenty of them" {
  var total = 0
  for seed in 0..3000 { total += compare_with_model(seed) }
  expect total > 10_000
}

// The new names swap with the old ones, differ in length, and are spelled like kinds and tokens.
table renamed(name: Str, scope: Int) -> Str {
  "a" | 0 => "f"
  "a" | _ => "a_much_longer_name"
  _   | _ => "1"
}

fn without_messages(report: Report) -> Report {
  match report {
    :finished(found, steps) => :finished(found.map(hint => Hint { ..hint, message: "" }), steps)
    :unfinished(found, rules) => :unfinished(found.map(hint => Hint { ..hint, message: "" }), rules)
  }
}

test "renaming variables changes nothing but the messages, whatever the budget" {
  var rng = random.new(each(0..500))
  book = RuleBook.compile(rules_text(random_rules(edit rng)))
  source = random_source(edit rng)
  var nodes = nodes_of(source)
  for edit node in nodes {
    if edit node.label is :variable(variable) {
      variable.name = renamed(variable.name, variable.scope)
    }
  }

  for budget in [rng.below(200), plenty] {
    expect without_messages(book.search(source, nodes, budget))
      == without_messages(search(book, source, budget))
  }
}

test "a search is unfinished just when it lacks steps, and then gives only hints that apply" {
  var rng = random.new(each(0..500))
  book = RuleBook.compile(rules_text(random_rules(edit rng)))
  source = random_source(edit rng)
  (all, needed) = search_fully(book, source)
  expect search(book, source, needed) == :finished(all, needed)

  for budget in [0, rng.below(needed), rng.below(needed), needed - 1] {
    :unfinished(found, rules) = search(book, source, budget) else panic("it had too few steps")
    expect found == all.filter(hint => found.has(hint) or not rules.has(hint.rule))
  }
}

test "unrelated statements neither hide a mistake nor make one" {
  book = RuleBook.compile("""
    rule overwritten
      match (block ... here (assign $x _) ... without $x (assign $x _) ...)
      say "$x"
    """)

  var rng = random.new(each(0..100))
  noise =
    List.filled_by(3, _ => List.filled_by(rng.below(4), _ => random_source(edit rng)).join(" "))
  second = each("sum", "count")
  source = "(block {noise[0]} (assign sum a) {noise[1]} (assign {second} f) {noise[2]})"
  (found, _) = search_fully(book, source)
  expect found.map(hint => hint.message).join(",") == if second == "sum" { "sum" } else { "" }
}
