// Tests what each export returns. tests/cases has a file for each part of the notation.
import /tests/calls { hints_on, messages_on, placed_messages, places_on, refused_at, report_on }
import /tests/trees { nodes_of }

const total_reset = """
  rule total-reset
    priority 80
    match (for|while ... (block ... here (assign $total $start:(number _)) ...
                                contains (add_assign $total $amount) ...))
    say "$total goes back to $start before you add $amount."
  """

test "a hint points at the mistake, and quotes the student" {
  source =
    `(while go (block (pass) (assign süm@1 (number "0")) (if ok (add_assign süm@1 (neg n)))))`
  expect hints_on(source, total_reset) == [
    Hint {
      rule: "total-reset",
      priority: 80,
      message: `süm goes back to (number "0") before you add (neg n).`,
      node: 4,
      span: Span { start: 24, end: 52 },
      related: [],
    },
  ]
}

test "correct code gets no hint" {
  source = each(
    "",
    `(block (assign sum (number "0")) (while go (block (add_assign sum n))))`,
    `(while go (block (assign other (number "0")) (add_assign sum n)))`,
  )

  expect hints_on(source, total_reset).is_empty()
}

test "hints are in order of priority, and then of place" {
  rules = """
    rule low priority -9223372036854775808 match (f $x) say "low $x"
    rule late match (g $x) say "late $x"
    rule early match (f $x) say "early $x"
    rule high priority 9223372036854775807 match (g $x) say "high $x"
    """

  expect messages_on("(all (f a) (g b) (f c))", rules)
    == ["high b", "early a", "late b", "early c", "low a", "low c"]
}

test "a rule gives one hint at a place, about its first match" {
  expect messages_on("(f a b)", `rule r match (f ... $x ...) | (f _ $x) say "$x"`) == ["a"]
}

test "an earlier alternative comes before an earlier node" {
  expect messages_on("(f a b)", `rule r match (f _ $x) | (f $x _) say "$x"`) == ["b"]
  expect messages_on(`(f a "1" b "2")`, `rule r match (f ... $x "2"|"1" ...) say "$x"`) == ["b"]
}

test "each alternative can have its own place, or none" {
  rules = `rule r match (f here $x _) | (g _ here $x) | (h $x) say "$x"`
  expect hints_on("(all (f a b) (g c d) (h e))", rules).map(hint => (hint.node, hint.message))
    == [(2, "a"), (6, "d"), (7, "e")]
}

test "a long quote is shortened between characters" {
  rules = `rule r match $x say "$x"`
  expect messages_on("é".repeat(100), rules) == ["é".repeat(100)]
  expect messages_on("a" + "é".repeat(100), rules) == ["a" + "é".repeat(99) + "…"]
}

test "a search that runs out of steps keeps its hints, and names the rules that it didn't finish" {
  rules = """
    rule last priority 1 match variable say ""
    rule costly priority 2 match (f ... _ ... _ ... _ ... _ ... "never") say ""
    rule first priority 3 match (f ...) say ""
    """

  report = report_on("(f" + " x".repeat(200) + ")", rules, budget: 1000)
  expect report is :unfinished([Hint { rule: "first", .. }], ["costly", "last"])
}

test "with no steps, only an empty book is finished" {
  expect report_on("x", "", budget: 0) == :finished([], 0)
  expect report_on("x", total_reset, budget: 0) == :unfinished([], ["total-reset"])
}

test "a mistake in the rules is reported with its line and column" {
  expect RuleBook.compile("rule a\n  match (f total)") fails InvalidRules {
    line: 2,
    column: 12,
    message: "expected a pattern",
  }

  expect RuleBook.compile("rule a\n  match $total\n  say \"é $totl\"") fails InvalidRules {
    line: 3,
    column: 10,
    message: "the match doesn't always say what $totl is",
  }
}

test "a tree that doesn't fit its source is refused" {
  expect RuleBook.compile("").search("", nodes_of("x"), 1) fails InvalidTree {
    node: 0,
    fault: :bad_span,
  }
}

// The general rules have the higher priorities, which mustn't save them.
const assignments = """
  rule any priority 3 match (assign $x _) say "any $x"
  rule number priority 2 refines any match (assign $x (number _)) unless (skip) anywhere
    say "number $x"
  rule zero priority 1 refines number match (assign $x (number "0")) say "zero $x"
  """

test "a specific hint suppresses its general version at its own place only" {
  source = `(block (assign a b) (assign c (number "1")) (assign d (number "0")))`
  expect messages_on(source, assignments) == ["any a", "number c", "zero d"]
  expect messages_on(`(assign a (assign b (number "0")))`, assignments) == ["any a", "zero b"]
}

test "suppression passes through a rule that doesn't match" {
  expect messages_on(`(block (skip) (assign d (number "0")))`, assignments) == ["zero d"]
}

test "a rule can refine several, and leaves unrelated ones alone" {
  rules = """
    rule both refines left, right match _ say "both"
    rule left match _ say "left"
    rule right match _ say "right"
    rule unrelated match _ say "unrelated"
    rule sibling refines left match _ say "sibling"
    """

  expect messages_on("x", rules) == ["both", "unrelated", "sibling"]
}

test "running out of steps never lets a general hint through" {
  report = report_on(`(assign d (number "0"))`, assignments, budget: each(0..25))
  match report {
    :finished(hints, _) => expect hints.map(hint => hint.rule) == ["zero"]
    :unfinished(hints, _) => expect hints.all(hint => hint.rule == "zero")
  }
}

test "a minor rule doesn't take the budget from a major one that refines the same rule" {
  rules = """
    rule general priority 90 match (f ...) say "general"
    rule minor priority 1 refines general match (f ... _ ... _ ... "never") say "minor"
    rule major priority 90 refines general match (f $x $x ...) say "major"
    """

  report = report_on("(f" + " x".repeat(200) + ")", rules, budget: 1000)
  expect report is :unfinished([Hint { rule: "major", .. }], ["minor", "general"])
}

test "rules of the same priority get the budget in the file's order, each after its specific ones" {
  rules = """
    rule a priority 5 match _ say ""
    rule b priority 5 match _ say ""
    rule c priority 5 match _ say ""
    rule d priority 1 refines b match _ say ""
    rule e priority 1 refines c, b match _ say ""
    """

  expect report_on("x", rules, budget: 0) == :unfinished([], ["a", "d", "e", "b", "c"])
}

test "a hint that's given costs a step for each rule that it suppresses" {
  rules = """
    rule a match variable say "a"
    rule b refines a match variable say "b"
    rule c refines b match variable say "c"
    """

  // Each rule tries the three nodes, and finds that there are no more.
  matching = 3 * 4
  expect report_on("(f x y)", rules) is :finished([_, _], steps) and steps == matching + 2 * 2
  expect report_on("(f x y)", rules, budget: 7) is :unfinished([_, _], ["c", "b", "a"])
  expect report_on("(f x y)", rules, budget: 8) is :unfinished([_, _], ["b", "a"])
}

test "a rule can't refine itself, or one that doesn't exist" {
  expect RuleBook.compile(`rule a refines b match _ say ""`) fails InvalidRules {
    line: 1,
    column: 16,
    message: "there's no rule named b",
  }

  expect RuleBook.compile(
    `rule a refines b match _ say "" rule b refines a match _ say ""`
  ) fails InvalidRules { line: 1, column: 6, message: "a ends up refining itself" }
}

test "a book lists the kinds that it mentions, even in conditions" {
  book = RuleBook.compile(`rule a match (while|for "0" (for)) unless (brake) in here say ""`)
  expect book.kinds() == ["brake", "for", "while"]
}

fn hints_and_steps(clauses: Str) -> (Size, Size) {
  source = "(all (f a) (g (f (f a)) b (f b)) (f a b) (g (f a) (f a)))"
  report = report_on(source, "rule r match {clauses} say \"\"")
  :finished(hints, steps) = report else panic("the search should finish")
  (hints.size, steps)
}

// A server's budget is chosen for its book, so no change to the library may alter these.
test hints_and_steps {
  "(f $x)"                                => (6, 16)
  "(g ... here (f $x) ... contains $x)"   => (1, 27)
  "(_ ... without $x (f $x) ...) | (f _)" => (9, 59)
  "(f $x) unless variable at $x"          => (1, 28)
  "(f $x) unless (f _) in $x"             => (5, 24)
  "(f $x) unless (f _) below here"        => (5, 24)
  "(f $x) unless (g ...) around here"     => (1, 29)
  "(f $x) unless $x before here"          => (1, 28)
  "(f $x) unless $x after here"           => (1, 31)
  "(f $x) unless (f _ $x) anywhere"       => (5, 186)
  "(f $x) provided $x after here"         => (5, 27)
  "(f $x) provided $u:(f $x) after here unless $x between here and $u" => (2, 68)
}

fn printed_assignments(region: Str) -> Text {
  source = `(block (print a) (assign a "1") (assign b "2") (print b) (print b))`
  rules = "rule r match (assign $x _) provided (print $x) {region} say \"$x\""
  placed_messages(source, rules).join(", ")
}

test printed_assignments {
  "after here"  => "b at 6"
  "before here" => "a at 3"
  "anywhere"    => "a at 3, b at 6"
  "in here"     => ""
}

test "if one piece of evidence fails a condition, the others are still tried" {
  rules = """
    rule r
      match (set $x)
      provided $use:(use $x $y) after here
      unless (skip $y) anywhere
      say "$x with $y"
      see $use "$y is here"
      see $x "set"
    """

  expect placed_messages("(block (set a) (use a p) (use a q) (use a s) (skip p))", rules)
    == ["a with q at 1, see q is here at 6, see set at 2"]
  expect placed_messages("(block (set a) (use a p) (skip p))", rules).is_empty()
}

fn unflushed_writes(source: Str) -> List<Text> {
  placed_messages(source, """
    rule r
      match (open $f)
      provided $end:(close $f) after here
      provided (write $f $v) between here and $end
      unless (flush ...) between here and $end
      say "$v"
    """)
}

test unflushed_writes {
  "(block (open a) (if (write a p)) (close a))"      => ["p at 1"]
  "(block (open a) (write a p) (flush (close a)))"   => ["p at 1"]
  "(block (open a) (close a) (write a p))"           => []
  "(block (open a) (write a p) (flush) (close a))"   => []
  "(block (open a) (close a) (write a p) (close a))" => ["p at 1"]
}

test "the first match is read through the match, and then the evidence" {
  expect placed_messages(
    "(block (h p) (f) (g q) (g s))",
    `rule r match (f) provided (g $y) | (h $y) anywhere say "$y"`,
  ) == ["q at 3"]

  expect placed_messages(
    "(block (g q) (g p) (f s p q))",
    `rule r match (f ... $y ...) provided (g $y) anywhere say "$y"`,
  ) == ["p at 5"]

  // An alternative of the evidence still counts for more than a node of the match.
  expect placed_messages(
    "(block (g q) (h p) (f p q))",
    `rule r match (f ... $y ...) provided (g $y) | (h $y) anywhere say "$y"`,
  ) == ["q at 5"]
}

test "a `without` sees the placeholders of later evidence" {
  pattern = "(f ... without $y) provided (g $y) anywhere"
  expect places_on("(all (f a) (g a))", pattern).is_empty()
  expect places_on("(all (f a) (g a) (g b))", pattern) == [1]
}

test "a rule suppresses its general version only where it has its evidence" {
  rules = """
    rule general match (set $x) say "g"
    rule special refines general match (set $x) provided $u:(use $x) after here say "s" see $u "u"
    """

  source = "(block (set a) (set b) (use b))"
  expect placed_messages(source, rules) == ["g at 1", "s at 3, see u at 5"]
  if report_on(source, rules, budget: each(0..20)) is :unfinished(hints, _) {
    expect hints.all(hint => (hint.message[..], hint.node) is ("g", 1) | ("s", 3))
  }
}

test "looking for evidence costs steps" {
  rules = `rule r match (f) provided (g "never") anywhere say ""`
  expect report_on("(all (f)" + " (g x)".repeat(100) + ")", rules, budget: 100)
    == :unfinished([], ["r"])
}

test "evidence comes before `unless`, and its region can't name what's found later" {
  expect refused_at(`rule r match (f) provided (g) after $y provided (h $y) anywhere say "x"`)
    == (1, 37)
  expect refused_at(`rule r match (f) unless (g) anywhere provided (h) anywhere say "x"`) == (1, 38)
}

test "related places come as they're written, even at one node, and are worded as messages are" {
  rules = `rule r match (f $x $x) say "" see $x "it's " "$x, for \$5" see here "all" see $x "again"`
  long = "é".repeat(101)
  first_use = Span { start: 3, end: 205 }
  expect hints_on("(f {long} {long})", rules)[0].related == [
    RelatedPlace { text: "it's {"é".repeat(100)}…, for $5", node: 1, span: first_use },
    RelatedPlace { text: "all", node: 0, span: Span { start: 0, end: 409 } },
    RelatedPlace { text: "again", node: 1, span: first_use },
  ]
}

test "a `see` can only name what's always bound" {
  expect refused_at(`rule r match (f) provided (g $y) | (h) anywhere say "x" see $y "y"`) == (1, 61)
}

const three_sets = "(block (set a) (set b) (set c))"

fn sets_within(limit: Int) -> List<Text> {
  placed_messages(three_sets, "rule r limit {limit} match (set $x) say \"$x\"")
}

test sets_within {
  1                 => ["a at 1"]
  2                 => ["a at 1", "b at 3"]
  3                 => ["a at 1", "b at 3", "c at 5"]
  1_000_000_000_000 => ["a at 1", "b at 3", "c at 5"]
  Int.max_value()   => ["a at 1", "b at 3", "c at 5"]
}

test "each search counts toward a limit afresh" {
  book = RuleBook.compile(`rule r limit 2 match (set $x) say "$x"`)
  for _ in 0..2 {
    expect book.search(three_sets, nodes_of(three_sets), max_budget)
      is :finished([Hint { message: "a", .. }, Hint { message: "b", .. }], _)
  }
}

test "each rule has its own count, and the hints that remain keep their order" {
  rules = """
    rule low limit 2 match (set $x) say "low $x"
    rule all match (set $x) say "all $x"
    rule high priority 5 limit 1 match (set $x) say "high $x"
    """

  expect placed_messages(three_sets, rules)
    == ["high a at 1", "low a at 1", "all a at 1", "low b at 3", "all b at 3", "all c at 5"]
}

test "a limit keeps the hints at the earliest nodes, and not those that were found first" {
  expect placed_messages(
    "(block (h p) (g q) (h s))",
    `rule r limit 2 match (g $y) | (h $y) say "$y"`,
  ) == ["p at 1", "q at 3"]
  expect placed_messages("(f (f a b) c)", `rule r limit 1 match (f _ here $x) say "$x"`)
    == ["b at 3"]
}

test "a limit counts only the matches that have their evidence, and keeps their related places" {
  rules = """
    rule r
      limit 1
      match (set $x)
      provided $u:(use $x) after here
      say "$x"
      see $u "$x is used"
    """

  expect placed_messages("(block (set a) (set b) (set c) (use c) (use b))", rules)
    == ["b at 3, see b is used at 9"]
}

test "a rule still suppresses past its limit, and a suppressed match doesn't count toward one" {
  rules = """
    rule general limit 1 match (set $x) say "general $x"
    rule special refines general limit 1 match (set $x) provided (set _) after here say "special $x"
    """

  expect placed_messages(three_sets, rules) == ["special a at 1", "general c at 5"]
}

test "running out of steps never lets a hint past the limit through" {
  (source, pattern) =
    each(("(block (h a) (g b))", "(g $x) | (h $x)"), ("(f (f x a) b)", "(f _ here $x)"))
  match report_on(source, "rule r limit 1 match {pattern} say \"$x\"", budget: each(0..20)) {
    :finished(hints, _) => expect hints.map(hint => hint.message) == ["a"]
    :unfinished(hints, _) => expect hints.all(hint => hint.message == "a")
  }
}

test "a rule that runs out of steps keeps the hints that are sure to be within its limit" {
  source = "(block (f a a) (f b b) (f c c) (f" + " x".repeat(2000) + "))"
  (limit, expected) = each((2, "ab"), (3, "abc"), (4, "abc"))
  rules = "rule r limit {limit} match (f ... {each("", "here ")}$x $x) say \"$x\""
  expect report_on(source, rules, budget: 1000) is :unfinished(hints, ["r"])
    and hints.map(hint => hint.message).join("") == expected
}

test "a second `limit`, or one that's out of order, is refused" {
  expect refused_at(`rule r limit 1 limit 2 match (f) say "x"`) == (1, 16)
  expect refused_at(`rule r limit 1 priority 2 match (f) say "x"`) == (1, 16)
  expect refused_at(`rule r limit 1 refines s match (f) say "x" rule s match _ say ""`) == (1, 16)
  expect refused_at(`rule r match (f) limit 1 say "x"`) == (1, 18)
}

test "a rule with a limit is sure of a hint once its last alternative has passed that node" {
  (source, rule) = ("(block (g a) (h b))", `rule r limit 1 match (g $x) | (h $x) say "$x"`)
  expect report_on(source, rule, budget: 4) == :unfinished([], ["r"])
  expect report_on(source, rule, budget: 5)
    is :unfinished([Hint { message: "a", node: 1, .. }], ["r"])
  expect report_on(source, rule, budget: 6) is :finished([Hint { message: "a", node: 1, .. }], 6)
}

test "evidence can be the node that the match chose" {
  rule = `rule r match (f) provided $u:(f) at here say "x" see $u "same"`
  expect placed_messages("(block (f))", rule) == ["x at 1, see same at 1"]
}

test "naming a general rule twice changes nothing" {
  rules = `rule g match (f _) say "g" rule s refines ` + each("g", "g, g") + ` match (f _) say "s"`
  expect report_on("(f a)", rules) is :finished([Hint { message: "s", .. }], 7)
}
