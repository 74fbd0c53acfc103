// Tests `limit` lines.
import hints { Hint, RuleBook, max_budget }
import /tests/calls { placed_messages, refused_at, report_on }
import /tests/trees { nodes_of }

const three_sets = "(block (set a) (set b) (set c))"

fn sets_within(limit: Int) -> List<Text> {
  placed_messages(three_sets, "rule r limit {limit} match (set $x) say \"$x\"")
}

test sets_within {
  1                 => ["a at 1"]
  2                 => ["a at 1", "b at 3"]
  3                 => ["a at 1", "b at 3", "c at 5"]
  1_000_000_000_000 => ["a at 1", "b at 3", "c at 5"]
  Int.max_value()   => ["a at 1", "b at 3", "c at 5"]
}

test "each search counts toward a limit afresh" {
  book = RuleBook.compile(`rule r limit 2 match (set $x) say "$x"`)
  for _ in 0..2 {
    expect book.search(three_sets, nodes_of(three_sets), max_budget)
      is :finished([Hint { message: "a", .. }, Hint { message: "b", .. }], _)
  }
}

test "each rule has its own count, and the hints that remain keep their order" {
  rules = """
    rule low limit 2 match (set $x) say "low $x"
    rule all match (set $x) say "all $x"
    rule high priority 5 limit 1 match (set $x) say "high $x"
    """

  expect placed_messages(three_sets, rules)
    == ["high a at 1", "low a at 1", "all a at 1", "low b at 3", "all b at 3", "all c at 5"]
}

test "a limit keeps the hints at the earliest nodes, and not those that were found first" {
  expect placed_messages(
    "(block (h p) (g q) (h s))",
    `rule r limit 2 match (g $y) | (h $y) say "$y"`,
  ) == ["p at 1", "q at 3"]
  expect placed_messages("(f (f a b) c)", `rule r limit 1 match (f _ here $x) say "$x"`)
    == ["b at 3"]
}

test "a limit counts only the matches that have their evidence, and keeps their related places" {
  rules = """
    rule r
      limit 1
      match (set $x)
      provided $u:(use $x) after here
      say "$x"
      see $u "$x is used"
    """

  expect placed_messages("(block (set a) (set b) (set c) (use c) (use b))", rules)
    == ["b at 3, see b is used at 9"]
}

test "a rule still suppresses past its limit, and a suppressed match doesn't count toward one" {
  rules = """
    rule general limit 1 match (set $x) say "general $x"
    rule special refines general limit 1 match (set $x) provided (set _) after here say "special $x"
    """

  expect placed_messages(three_sets, rules) == ["special a at 1", "general c at 5"]
}

test "running out of steps never lets a hint past the limit through" {
  (source, pattern) =
    each(("(block (h a) (g b))", "(g $x) | (h $x)"), ("(f (f x a) b)", "(f _ here $x)"))
  match report_on(source, "rule r limit 1 match {pattern} say \"$x\"", budget: each(0..20)) {
    :finished(hints, _) => expect hints.map(hint => hint.message) == ["a"]
    :unfinished(hints, _) => expect hints.all(hint => hint.message == "a")
  }
}

test "a rule that runs out of steps keeps the hints that are sure to be within its limit" {
  source = "(block (f a a) (f b b) (f c c) (f" + " x".repeat(2000) + "))"
  (limit, expected) = each((2, "ab"), (3, "abc"), (4, "abc"))
  rules = "rule r limit {limit} match (f ... {each("", "here ")}$x $x) say \"$x\""
  expect report_on(source, rules, budget: 1000) is :unfinished(hints, ["r"])
    and hints.map(hint => hint.message).join("") == expected
}

test "a rule with a limit is sure of a hint once its last alternative has passed that node" {
  (source, rule) = ("(block (g a) (h b))", `rule r limit 1 match (g $x) | (h $x) say "$x"`)
  expect report_on(source, rule, budget: 4) == :unfinished([], ["r"])
  expect report_on(source, rule, budget: 5)
    is :unfinished([Hint { message: "a", node: 1, .. }], ["r"])
  expect report_on(source, rule, budget: 6) is :finished([Hint { message: "a", node: 1, .. }], 6)
}

test "a second `limit`, or one that's out of order, is refused" {
  expect refused_at(`rule r limit 1 limit 2 match (f) say "x"`) == (1, 16)
  expect refused_at(`rule r limit 1 priority 2 match (f) say "x"`) == (1, 16)
  expect refused_at(`rule r limit 1 refines s match (f) say "x" rule s match _ say ""`) == (1, 16)
  expect refused_at(`rule r match (f) limit 1 say "x"`) == (1, 18)
}
