// Tests how a specific rule suppresses those that it `refines`.
import hints { Hint, InvalidRules, RuleBook }
import /tests/calls { messages_on, placed_messages, report_on }

// The general rules have the higher priorities, which mustn't save them.
const assignments = """
  rule any priority 3 match (assign $x _) say "any $x"
  rule number priority 2 refines any match (assign $x (number _)) unless (skip) anywhere
    say "number $x"
  rule zero priority 1 refines number match (assign $x (number "0")) say "zero $x"
  """

test "a specific hint suppresses its general version at its own place only" {
  source = `(block (assign a b) (assign c (number "1")) (assign d (number "0")))`
  expect messages_on(source, assignments) == ["any a", "number c", "zero d"]
  expect messages_on(`(assign a (assign b (number "0")))`, assignments) == ["any a", "zero b"]
}

test "suppression passes through a rule that doesn't match" {
  expect messages_on(`(block (skip) (assign d (number "0")))`, assignments) == ["zero d"]
}

test "a rule can refine several, and leaves unrelated ones alone" {
  rules = """
    rule both refines left, right match _ say "both"
    rule left match _ say "left"
    rule right match _ say "right"
    rule unrelated match _ say "unrelated"
    rule sibling refines left match _ say "sibling"
    """

  expect messages_on("x", rules) == ["both", "unrelated", "sibling"]
}

test "naming a general rule twice changes nothing" {
  rules = `rule g match (f _) say "g" rule s refines ` + each("g", "g, g") + ` match (f _) say "s"`
  expect report_on("(f a)", rules) is :finished([Hint { message: "s", .. }], 7)
}

test "a rule suppresses its general version only where it has its evidence" {
  rules = """
    rule general match (set $x) say "g"
    rule special refines general match (set $x) provided $u:(use $x) after here say "s" see $u "u"
    """

  source = "(block (set a) (set b) (use b))"
  expect placed_messages(source, rules) == ["g at 1", "s at 3, see u at 5"]
  if report_on(source, rules, budget: each(0..20)) is :unfinished(hints, _) {
    expect hints.all(hint => (hint.message[..], hint.node) is ("g", 1) | ("s", 3))
  }
}

test "running out of steps never lets a general hint through" {
  report = report_on(`(assign d (number "0"))`, assignments, budget: each(0..25))
  match report {
    :finished(hints, _) => expect hints.map(hint => hint.rule) == ["zero"]
    :unfinished(hints, _) => expect hints.all(hint => hint.rule == "zero")
  }
}

test "a rule can't refine itself, or one that doesn't exist" {
  expect RuleBook.compile(`rule a refines b match _ say ""`) fails InvalidRules {
    line: 1,
    column: 16,
    message: "there's no rule named b",
  }

  expect RuleBook.compile(
    `rule a refines b match _ say "" rule b refines a match _ say ""`
  ) fails InvalidRules { line: 1, column: 6, message: "a ends up refining itself" }
}
