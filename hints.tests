// Tests what each export returns. tests/cases has a file for each part of the notation.
import /tests/calls { hints_on, messages_on, placed_messages, places_on, refused_at, report_on }
import /tests/trees { nodes_of }

const total_reset = """
  rule total-reset
    priority 80
    match (for|while ... (block ... here (assign $total $start:(number _)) ...
                                contains (add_assign $total $amount) ...))
    say "$total goes back to $start before you add $amount."
  """

test "a hint points at the mistake, and quotes the student" {
  source =
    `(while go (block (pass) (assign süm@1 (number "0")) (if ok (add_assign süm@1 (neg n)))))`
  expect hints_on(source, total_reset) == [
    Hint {
      rule: "total-reset",
      priority: 80,
      message: `süm goes back to (number "0") before you add (neg n).`,
      node: 4,
      span: Span { start: 24, end: 52 },
      related: [],
    },
  ]
}

test "correct code gets no hint" {
  source = each(
    "",
    `(block (assign sum (number "0")) (while go (block (add_assign sum n))))`,
    `(while go (block (assign other (number "0")) (add_assign sum n)))`,
  )

  expect hints_on(source, total_reset).is_empty()
}

test "hints are in order of priority, and then of place" {
  rules = """
    rule low priority -9223372036854775808 match (f $x) say "low $x"
    rule late match (g $x) say "late $x"
    rule early match (f $x) say "early $x"
    rule high priority 9223372036854775807 match (g $x) say "high $x"
    """

  expect messages_on("(all (f a) (g b) (f c))", rules)
    == ["high b", "early a", "late b", "early c", "low a", "low c"]
}

test "a rule gives one hint at a place, about its first match" {
  expect messages_on("(f a b)", `rule r match (f ... $x ...) | (f _ $x) say "$x"`) == ["a"]
}

test "an earlier alternative comes before an earlier node" {
  expect messages_on("(f a b)", `rule r match (f _ $x) | (f $x _) say "$x"`) == ["b"]
  expect messages_on(`(f a "1" b "2")`, `rule r match (f ... $x "2"|"1" ...) say "$x"`) == ["b"]
}

test "each alternative can have its own place, or none" {
  rules = `rule r match (f here $x _) | (g _ here $x) | (h $x) say "$x"`
  expect hints_on("(all (f a b) (g c d) (h e))", rules).map(hint => (hint.node, hint.message))
    == [(2, "a"), (6, "d"), (7, "e")]
}

test "a long quote is shortened between characters" {
  rules = `rule r match $x say "$x"`
  expect messages_on("é".repeat(100), rules) == ["é".repeat(100)]
  expect messages_on("a" + "é".repeat(100), rules) == ["a" + "é".repeat(99) + "…"]
}

test "with no steps, only an empty book is finished" {
  expect report_on("x", "", budget: 0) == :finished([], 0)
  expect report_on("x", total_reset, budget: 0) == :unfinished([], ["total-reset"])
}

test "a mistake in the rules is reported with its line and column" {
  expect RuleBook.compile("rule a\n  match (f total)") fails InvalidRules {
    line: 2,
    column: 12,
    message: "expected a pattern",
  }

  expect RuleBook.compile("rule a\n  match $total\n  say \"é $totl\"") fails InvalidRules {
    line: 3,
    column: 10,
    message: "the match doesn't always say what $totl is",
  }
}

test "a tree that doesn't fit its source is refused" {
  expect RuleBook.compile("").search("", nodes_of("x"), 1) fails InvalidTree {
    node: 0,
    fault: :bad_span,
  }
}

test "a book lists the kinds that it mentions, even in conditions" {
  book = RuleBook.compile(`rule a match (while|for "0" (for)) unless (brake) in here say ""`)
  expect book.kinds() == ["brake", "for", "while"]
}

fn printed_assignments(region: Str) -> Text {
  source = `(block (print a) (assign a "1") (assign b "2") (print b) (print b))`
  rules = "rule r match (assign $x _) provided (print $x) {region} say \"$x\""
  placed_messages(source, rules).join(", ")
}

test printed_assignments {
  "after here"  => "b at 6"
  "before here" => "a at 3"
  "anywhere"    => "a at 3, b at 6"
  "in here"     => ""
}

test "if one piece of evidence fails a condition, the others are still tried" {
  rules = """
    rule r
      match (set $x)
      provided $use:(use $x $y) after here
      unless (skip $y) anywhere
      say "$x with $y"
      see $use "$y is here"
      see $x "set"
    """

  expect placed_messages("(block (set a) (use a p) (use a q) (use a s) (skip p))", rules)
    == ["a with q at 1, see q is here at 6, see set at 2"]
  expect placed_messages("(block (set a) (use a p) (skip p))", rules).is_empty()
}

fn unflushed_writes(source: Str) -> List<Text> {
  placed_messages(source, """
    rule r
      match (open $f)
      provided $end:(close $f) after here
      provided (write $f $v) between here and $end
      unless (flush ...) between here and $end
      say "$v"
    """)
}

test unflushed_writes {
  "(block (open a) (if (write a p)) (close a))"      => ["p at 1"]
  "(block (open a) (write a p) (flush (close a)))"   => ["p at 1"]
  "(block (open a) (close a) (write a p))"           => []
  "(block (open a) (write a p) (flush) (close a))"   => []
  "(block (open a) (close a) (write a p) (close a))" => ["p at 1"]
}

test "the first match is read through the match, and then the evidence" {
  expect placed_messages(
    "(block (h p) (f) (g q) (g s))",
    `rule r match (f) provided (g $y) | (h $y) anywhere say "$y"`,
  ) == ["q at 3"]

  expect placed_messages(
    "(block (g q) (g p) (f s p q))",
    `rule r match (f ... $y ...) provided (g $y) anywhere say "$y"`,
  ) == ["p at 5"]

  // An alternative of the evidence still counts for more than a node of the match.
  expect placed_messages(
    "(block (g q) (h p) (f p q))",
    `rule r match (f ... $y ...) provided (g $y) | (h $y) anywhere say "$y"`,
  ) == ["q at 5"]
}

test "a `without` sees the placeholders of later evidence" {
  pattern = "(f ... without $y) provided (g $y) anywhere"
  expect places_on("(all (f a) (g a))", pattern).is_empty()
  expect places_on("(all (f a) (g a) (g b))", pattern) == [1]
}

test "evidence comes before `unless`, and its region can't name what's found later" {
  expect refused_at(`rule r match (f) provided (g) after $y provided (h $y) anywhere say "x"`)
    == (1, 37)
  expect refused_at(`rule r match (f) unless (g) anywhere provided (h) anywhere say "x"`) == (1, 38)
}

test "related places come as they're written, even at one node, and are worded as messages are" {
  rules = `rule r match (f $x $x) say "" see $x "it's " "$x, for \$5" see here "all" see $x "again"`
  long = "é".repeat(101)
  first_use = Span { start: 3, end: 205 }
  expect hints_on("(f {long} {long})", rules)[0].related == [
    RelatedPlace { text: "it's {"é".repeat(100)}…, for $5", node: 1, span: first_use },
    RelatedPlace { text: "all", node: 0, span: Span { start: 0, end: 409 } },
    RelatedPlace { text: "again", node: 1, span: first_use },
  ]
}

test "a `see` can only name what's always bound" {
  expect refused_at(`rule r match (f) provided (g $y) | (h) anywhere say "x" see $y "y"`) == (1, 61)
}

test "evidence can be the node that the match chose" {
  rule = `rule r match (f) provided $u:(f) at here say "x" see $u "same"`
  expect placed_messages("(block (f))", rule) == ["x at 1, see same at 1"]
}
