// Tests messages and related places.
import hints { RelatedPlace, Span }
import /tests/calls { hints_on, messages_on, refused_at }

test "a long quote is shortened between characters" {
  rules = `rule r match $x say "$x"`
  expect messages_on("é".repeat(100), rules) == ["é".repeat(100)]
  expect messages_on("a" + "é".repeat(100), rules) == ["a" + "é".repeat(99) + "…"]
}

test "related places come as they're written, even at one node, and are worded as messages are" {
  rules = `rule r match (f $x $x) say "" see $x "it's " "$x, for \$5" see here "all" see $x "again"`
  long = "é".repeat(101)
  first_use = Span { start: 3, end: 205 }
  expect hints_on("(f {long} {long})", rules)[0].related == [
    RelatedPlace { text: "it's {"é".repeat(100)}…, for $5", node: 1, span: first_use },
    RelatedPlace { text: "all", node: 0, span: Span { start: 0, end: 409 } },
    RelatedPlace { text: "again", node: 1, span: first_use },
  ]
}

test "a `see` can only name what's always bound" {
  expect refused_at(`rule r match (f) provided (g $y) | (h) anywhere say "x" see $y "y"`) == (1, 61)
}
