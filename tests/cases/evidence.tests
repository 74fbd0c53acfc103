// Tests `provided` lines.
import /tests/calls { placed_messages, places_on, refused_at }

fn printed_assignments(region: Str) -> Text {
  source = `(block (print a) (assign a "1") (assign b "2") (print b) (print b))`
  rules = "rule r match (assign $x _) provided (print $x) {region} say \"$x\""
  placed_messages(source, rules).join(", ")
}

test printed_assignments {
  "after here"  => "b at 6"
  "before here" => "a at 3"
  "anywhere"    => "a at 3, b at 6"
  "in here"     => ""
}

fn unflushed_writes(source: Str) -> List<Text> {
  placed_messages(source, """
    rule r
      match (open $f)
      provided $end:(close $f) after here
      provided (write $f $v) between here and $end
      unless (flush ...) between here and $end
      say "$v"
    """)
}

test unflushed_writes {
  "(block (open a) (if (write a p)) (close a))"      => ["p at 1"]
  "(block (open a) (write a p) (flush (close a)))"   => ["p at 1"]
  "(block (open a) (close a) (write a p))"           => []
  "(block (open a) (write a p) (flush) (close a))"   => []
  "(block (open a) (close a) (write a p) (close a))" => ["p at 1"]
}

test "evidence can be the node that the match chose" {
  rule = `rule r match (f) provided $u:(f) at here say "x" see $u "same"`
  expect placed_messages("(block (f))", rule) == ["x at 1, see same at 1"]
}

test "if one piece of evidence fails a condition, the others are still tried" {
  rules = """
    rule r
      match (set $x)
      provided $use:(use $x $y) after here
      unless (skip $y) anywhere
      say "$x with $y"
      see $use "$y is here"
      see $x "set"
    """

  expect placed_messages("(block (set a) (use a p) (use a q) (use a s) (skip p))", rules)
    == ["a with q at 1, see q is here at 6, see set at 2"]
  expect placed_messages("(block (set a) (use a p) (skip p))", rules).is_empty()
}

test "a `without` sees the placeholders of later evidence" {
  pattern = "(f ... without $y) provided (g $y) anywhere"
  expect places_on("(all (f a) (g a))", pattern).is_empty()
  expect places_on("(all (f a) (g a) (g b))", pattern) == [1]
}

test "evidence comes before `unless`, and its region can't name what's found later" {
  expect refused_at(`rule r match (f) provided (g) after $y provided (h $y) anywhere say "x"`)
    == (1, 37)
  expect refused_at(`rule r match (f) unless (g) anywhere provided (h) anywhere say "x"`) == (1, 38)
}
