// Tests what costs steps, and which rules get them first.
import hints { Hint }
import /tests/calls { report_on }

fn hints_and_steps(clauses: Str) -> (Size, Size) {
  source = "(all (f a) (g (f (f a)) b (f b)) (f a b) (g (f a) (f a)))"
  report = report_on(source, "rule r match {clauses} say \"\"")
  :finished(hints, steps) = report else panic("the search should finish")
  (hints.size, steps)
}

// A server's budget is chosen for its book, so additions to the notation mustn't change these.
test hints_and_steps {
  "(f $x)"                                => (6, 16)
  "(g ... here (f $x) ... contains $x)"   => (1, 27)
  "(_ ... without $x (f $x) ...) | (f _)" => (9, 59)
  "(f $x) unless variable at $x"          => (1, 28)
  "(f $x) unless (f _) in $x"             => (5, 24)
  "(f $x) unless (f _) below here"        => (5, 24)
  "(f $x) unless (g ...) around here"     => (1, 29)
  "(f $x) unless $x before here"          => (1, 28)
  "(f $x) unless $x after here"           => (1, 31)
  "(f $x) unless (f _ $x) anywhere"       => (5, 186)
  "(f $x) provided $x after here"         => (5, 27)
  "(f $x) provided $u:(f $x) after here unless $x between here and $u" => (2, 68)
}

test "looking for evidence costs steps" {
  rules = `rule r match (f) provided (g "never") anywhere say ""`
  expect report_on("(all (f)" + " (g x)".repeat(100) + ")", rules, budget: 100)
    == :unfinished([], ["r"])
}

test "a hint that's given costs a step for each rule that it suppresses" {
  rules = """
    rule a match variable say "a"
    rule b refines a match variable say "b"
    rule c refines b match variable say "c"
    """

  // Each rule tries the three nodes, and finds that there are no more.
  matching = 3 * 4
  expect report_on("(f x y)", rules) is :finished([_, _], steps) and steps == matching + 2 * 2
  expect report_on("(f x y)", rules, budget: 7) is :unfinished([_, _], ["c", "b", "a"])
  expect report_on("(f x y)", rules, budget: 8) is :unfinished([_, _], ["b", "a"])
}

test "a search that runs out of steps keeps its hints, and names the rules that it didn't finish" {
  rules = """
    rule last priority 1 match variable say ""
    rule costly priority 2 match (f ... _ ... _ ... _ ... _ ... "never") say ""
    rule first priority 3 match (f ...) say ""
    """

  report = report_on("(f" + " x".repeat(200) + ")", rules, budget: 1000)
  expect report is :unfinished([Hint { rule: "first", .. }], ["costly", "last"])
}

test "rules of the same priority get the budget in the file's order, each after its specific ones" {
  rules = """
    rule a priority 5 match _ say ""
    rule b priority 5 match _ say ""
    rule c priority 5 match _ say ""
    rule d priority 1 refines b match _ say ""
    rule e priority 1 refines c, b match _ say ""
    """

  expect report_on("x", rules, budget: 0) == :unfinished([], ["a", "d", "e", "b", "c"])
}

test "a minor rule doesn't take the budget from a major one that refines the same rule" {
  rules = """
    rule general priority 90 match (f ...) say "general"
    rule minor priority 1 refines general match (f ... _ ... _ ... "never") say "minor"
    rule major priority 90 refines general match (f $x $x ...) say "major"
    """

  report = report_on("(f" + " x".repeat(200) + ")", rules, budget: 1000)
  expect report is :unfinished([Hint { rule: "major", .. }], ["minor", "general"])
}
