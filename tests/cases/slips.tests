// Tests each slip, and then the rules that come close to it and are accepted.
import hints { InvalidRules, RuleBook }
import /tests/calls { placed_messages, places_on, refused_at }

test "`$name:`, `here` or `contains` on just the first of two alternatives is refused" {
  expect refused_at(`rule r match (binary (binary _ $op:"+"|"-" _) $op _) say "x"`) == (1, 39)
  expect refused_at(`rule r match (block here (a)|(b)) say "x"`) == (1, 29)
  expect refused_at(`rule r match (block contains (a)|(b)) say "x"`) == (1, 33)
  expect refused_at(`rule r match (f (a)|$x:(b)|(c)) say "x"`) == (1, 27)
}

test "alternatives are accepted where it's clear what covers them" {
  same_operator = `(binary (binary _ $op:["+"|"-"] _) $op _)`
  expect places_on(`(binary (binary a "-" b) "+" c)`, same_operator).is_empty()
  expect places_on(`(binary (binary a "-" b) "-" c)`, same_operator) == [0]

  expect places_on("(block (b))", "(block here (a)|here (b))") == [1]
  expect places_on("(block (b))", "(block [contains (a)]|(b))") == [0]
  expect places_on("(block (b))", "(block (a)|contains (b))") == [0]
  expect places_on("(block (b))", "(block $x|(b))") == [0]
}

test "`_` in a list of kinds is refused, unless it's in quotes or part of a name" {
  expect refused_at(`rule r match (for|_ ...) say "x"`) == (1, 19)
  expect places_on("(all (_) (while) (_loop))", `(for|"_" ...)`) == [1]
  expect places_on("(all (_) (while) (_loop))", "(for|_loop ...)") == [3]
}

test "a placeholder that's written once, and only in a condition, is refused" {
  expect refused_at(
    `rule r match (while $counter $body) unless (assign $countr _) in $body say "x"`
  ) == (1, 52)
  expect refused_at(
    `rule r match (block (assign $name _) ... without $nmae (assign $name _)) say "x"`
  ) == (1, 50)
}

test "a condition can repeat a placeholder of its own, or use one that the match names later" {
  no_self_assignment = "(while _ $body) unless (assign $y $y) in $body"
  expect places_on("(while i (block (assign j k)))", no_self_assignment) == [0]
  expect places_on("(while i (block (assign j j)))", no_self_assignment).is_empty()
  expect places_on("(block (pass) (assign j k))", "(block ... without $name (assign $name _))")
    == [0]
}

test "a misspelling in the `match` line is accepted" {
  expect placed_messages("(assign a b)", `rule r match (assign $total $totl) say "$total"`)
    == ["a at 0"]
}

test "a placeholder that's written once, and in the evidence, is refused" {
  expect refused_at(`rule r match (set $total) provided (use $totl) after here say "x"`) == (1, 41)
}

test "uses of a placeholder in different alternatives don't count for each other" {
  expect refused_at(`rule r match (set $x) unless (use $y) | (return $y) after here say "$x"`)
    == (1, 35)
  expect refused_at(`rule r match (f ... without [(g $y) | (h $y)]) say "x"`) == (1, 33)
  expect refused_at(`rule r match (f) provided (g $y) | (h $y) anywhere say "x"`) == (1, 30)
  expect refused_at(`rule r match (f) unless (g $y $y) | (h $y) anywhere say "x"`) == (1, 40)
}

test "a use outside some alternatives counts for those in each of them" {
  expect placed_messages(
    "(block (f) (h a))",
    `rule r match (f) provided (g $y) | (h $y) anywhere say "$y"`,
  ) == ["a at 1"]

  pattern = "(f) unless (g $y [$y | (h)]) anywhere"
  expect places_on("(block (f) (g a b))", pattern) == [1]
  expect places_on("(block (f) (g a a))", pattern).is_empty()
  expect places_on("(block (f) (g a (h)))", pattern).is_empty()
}

test "a condition can't name a placeholder that only some alternatives bind" {
  expect refused_at(`rule r match (set $x) | (add $y) unless (use $x) after here say "x"`)
    == (1, 46)
  expect refused_at(`rule r match (f (set $x) | (add $y) ... without $x) say "x"`) == (1, 49)
  expect refused_at(`rule r match (f $x) | (g ... without $x) say "x"`) == (1, 38)
}

test "a condition can name what its own alternative binds, or every one, or the evidence" {
  expect places_on("(block (add a) (use b))", "(set $x) | (add $x) unless (use $x) after here")
    == [1]
  expect places_on("(block (f a b) (f a a) (g))", "(f $x ... without $x) | (g)") == [1, 7]
  expect placed_messages(
    "(block (g) (h a) (h b) (k a))",
    `rule r match (f $x) | (g) provided (h $x) anywhere unless (k $x) anywhere say "$x"`,
  ) == ["b at 1"]
}

test "`here` is refused anywhere in the pattern of a `provided`" {
  expect RuleBook.compile(
    `rule r match (f) provided here (g) anywhere say "x"`
  ) fails InvalidRules {
    line: 1,
    column: 27,
    message: "evidence can't move a hint, so put `here` in the match",
  }

  start = "rule r match {each("(f)", "(f here _)")} provided {each("(g _|", "(g ... without ")}"
  expect refused_at(start + `here _) anywhere say "x"`) == (1, start.size + 1)
}

test "a slip is refused at the bottom of the deepest patterns" {
  (before, after) = each(
    ("contains _", "|_"),
    ("(f ... without ", "$x)"),
    ("(f ... without [", "$x|$x])"),
    ("(f|", "_)"),
  )

  (open, close) = each(("(f ", ")"), ("[", "]"))
  start = "rule r match " + each("", "_ unless ") + open.repeat(250) + before
  end = after + close.repeat(250) + if start.contains("unless") { " anywhere" } else { "" }
  expect refused_at(start + end + ` say ""`) == (1, start.size + 1)
}

test "a placeholder that isn't always bound is refused at the bottom of the deepest patterns" {
  (open, close) = each(("(f _ ", ")"), ("[_|", "]"), ("(f _ ... without ", ")"))
  start = "rule r match $x|" + open.repeat(126) + "(f ... without "
  expect refused_at(start + "$x)" + close.repeat(126) + ` say ""`) == (1, start.size + 1)
}
