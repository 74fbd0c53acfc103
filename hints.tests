// Tests what each export returns. tests/cases has a file for each part of the notation.
import /tests/calls { hints_on, messages_on, report_on }
import /tests/trees { nodes_of }

const total_reset = """
  rule total-reset
    priority 80
    match (for|while ... (block ... here (assign $total $start:(number _)) ...
                                contains (add_assign $total $amount) ...))
    say "$total goes back to $start before you add $amount."
  """

test "a hint points at the mistake, and quotes the student" {
  source =
    `(while go (block (pass) (assign süm@1 (number "0")) (if ok (add_assign süm@1 (neg n)))))`
  expect hints_on(source, total_reset) == [
    Hint {
      rule: "total-reset",
      priority: 80,
      message: `süm goes back to (number "0") before you add (neg n).`,
      node: 4,
      span: Span { start: 24, end: 52 },
      related: [],
    },
  ]
}

test "correct code gets no hint" {
  source = each(
    "",
    `(block (assign sum (number "0")) (while go (block (add_assign sum n))))`,
    `(while go (block (assign other (number "0")) (add_assign sum n)))`,
  )

  expect hints_on(source, total_reset).is_empty()
}

test "hints are in order of priority, and then of place" {
  rules = """
    rule low priority -9223372036854775808 match (f $x) say "low $x"
    rule late match (g $x) say "late $x"
    rule early match (f $x) say "early $x"
    rule high priority 9223372036854775807 match (g $x) say "high $x"
    """

  expect messages_on("(all (f a) (g b) (f c))", rules)
    == ["high b", "early a", "late b", "early c", "low a", "low c"]
}

test "with no steps, only an empty book is finished" {
  expect report_on("x", "", budget: 0) == :finished([], 0)
  expect report_on("x", total_reset, budget: 0) == :unfinished([], ["total-reset"])
}

test "a mistake in the rules is reported with its line and column" {
  expect RuleBook.compile("rule a\n  match (f total)") fails InvalidRules {
    line: 2,
    column: 12,
    message: "expected a pattern",
  }

  expect RuleBook.compile("rule a\n  match $total\n  say \"é $totl\"") fails InvalidRules {
    line: 3,
    column: 10,
    message: "the match doesn't always say what $totl is",
  }
}

test "a tree that doesn't fit its source is refused" {
  expect RuleBook.compile("").search("", nodes_of("x"), 1) fails InvalidTree {
    node: 0,
    fault: :bad_span,
  }
}

test "a book lists the kinds that it mentions, even in conditions" {
  book = RuleBook.compile(`rule a match (while|for "0" (for)) unless (brake) in here say ""`)
  expect book.kinds() == ["brake", "for", "while"]
}
