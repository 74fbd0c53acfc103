// Tests which match a hint comes from, and where it points.
import /tests/calls { hints_on, messages_on, placed_messages }

test "a rule gives one hint at a place, about its first match" {
  expect messages_on("(f a b)", `rule r match (f ... $x ...) | (f _ $x) say "$x"`) == ["a"]
}

test "an earlier alternative comes before an earlier node" {
  expect messages_on("(f a b)", `rule r match (f _ $x) | (f $x _) say "$x"`) == ["b"]
  expect messages_on(`(f a "1" b "2")`, `rule r match (f ... $x "2"|"1" ...) say "$x"`) == ["b"]
}

test "the first match is read through the match, and then the evidence" {
  expect placed_messages(
    "(block (h p) (f) (g q) (g s))",
    `rule r match (f) provided (g $y) | (h $y) anywhere say "$y"`,
  ) == ["q at 3"]

  expect placed_messages(
    "(block (g q) (g p) (f s p q))",
    `rule r match (f ... $y ...) provided (g $y) anywhere say "$y"`,
  ) == ["p at 5"]

  // An alternative of the evidence still counts for more than a node of the match.
  expect placed_messages(
    "(block (g q) (h p) (f p q))",
    `rule r match (f ... $y ...) provided (g $y) | (h $y) anywhere say "$y"`,
  ) == ["q at 5"]
}

test "each alternative can have its own place, or none" {
  rules = `rule r match (f here $x _) | (g _ here $x) | (h $x) say "$x"`
  expect hints_on("(all (f a b) (g c d) (h e))", rules).map(hint => (hint.node, hint.message))
    == [(2, "a"), (6, "d"), (7, "e")]
}
