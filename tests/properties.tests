// Tries the rules of NOTES.md on random rule books and submissions.
import hints { Hint, Report, RuleBook }
import random
import ./generate { random_rules, random_source, rules_text }
import ./model { Model }
import ./samples { nodes_of }

const plenty = 10_000_000

fn search(book: RuleBook, source: Str, budget: Size) -> Report {
  book.search(source, nodes_of(source), budget)
}

fn search_fully(book: RuleBook, source: Str) -> (List<Hint>, Size) {
  :finished(found, steps) = search(book, source, plenty) else panic("the search should finish")
  (found, steps)
}

fn places(found: [Hint]) -> List<(Text, Size)> { found.map(hint => (hint.rule, hint.node)) }

// Returns the number of hints.
fn compare_with_model(seed: Int) -> Size {
  var rng = random.new(seed)
  (rules, source) = (random_rules(edit rng), random_source(edit rng))
  nodes = nodes_of(source)
  expected = Model { source, nodes }.hints(rules)
  (found, _) = search_fully(RuleBook.compile(rules_text(rules)), source)

  expect places(found) == expected.map(hint => (hint.rule, hint.node))
  for at, hint in found { expect expected[at].messages.has(hint.message) }
  found.size
}

test "the hints are the model's" (seed: Int) { _ = compare_with_model(seed) }

test "the hints are the model's in thousands of cases, which have plenty of them" {
  var total = 0
  for seed in 0..3000 { total += compare_with_model(seed) }
  expect total > 10_000
}
