import ./compile { Compiler }
import ./outline { outline_of }
import ./rule { read_rules }
import /tests/trees { nodes_of }

// Returns the positions of the nodes at which a pattern matches.
fn places(pattern: Str, source: Str, steps: Size = 10_000) -> List<Size> {
  var compiler = Compiler(), budget = Budget(steps)
  rule = compiler.compile(read_rules("rule a match {pattern} say \"\"")[0], generals: [])
  tree = Tree(outline_of(nodes_of(source), compiler.vocabulary))
  known = find_matches(tree, rule.forms, edit budget)
  if not known.is_finished { fail OutOfSteps {} }
  known.matches.keys().sorted()
}

test "kinds, tokens and variables are told apart" {
  source = `(f f "f" (g) (f))`
  expect places("_", source) == [0, 1, 2, 3, 4]
  expect places("variable", source) == [1]
  expect places(`"f"`, source) == [2]
  expect places("(f ...)", source) == [0, 4]
  expect places("(_)", source) == [3, 4]
  expect places("(f|g)", source) == [3, 4]
  expect places("variable | (g)", source) == [1, 3]
  expect places("_", "").is_empty()
}

test "without a gap, every child has to be matched in order" {
  source = `(all (f "a" "b") (f "b" "a") (f "a") (f "a" "b" "c") (f "c" "a" "b"))`
  expect places(`(f "a" "b")`, source) == [1]
  expect places(`(f "a" ...)`, source) == [1, 7, 9]
  expect places(`(f ... "b")`, source) == [1, 13]
  expect places(`(f ... "a" ... "b" ...)`, source) == [1, 9, 13]
}

test "a gap only skips siblings, and `contains` looks inside one" {
  source = `(all (f (g "a")) (f "a") (f) "a")`
  expect places(`(f ... "a" ...)`, source) == [4]
  expect places(`(f contains "a")`, source) == [1, 4]
}

test "a placeholder used twice matches the same variable or an identical expression" {
  source = "(all (eq x x) (eq x y) (eq x x@1) (eq (f x) (f x)) (eq (f x) (f y)))"
  expect places("(eq $a $a)", source) == [1, 10]
  expect places("(eq $a:variable $a)", source) == [1]
  expect places("(eq $a $b) unless $a at $b", source) == [4, 7, 15]
}

test "a choice that leads nowhere is taken back" {
  expect places("(block ... (set $x) ... here (use $x) ...)", "(block (set a) (set b) (use b))")
    == [5]
  expect places("(f ... $x ...) unless (g $x) anywhere", "(all (f a b) (g a))") == [1]
}

test "a gap's condition covers all of that gap and nothing else" {
  pattern = "(block ... here (set $x) ... without $x (set $x) ...)"
  expect places(pattern, "(block (use a) (set a) (use b) (set a) (use a))") == [3]
  expect places(pattern, "(block (set a) (if (use a)) (set a))").is_empty()
}

test "each region is where its word says" {
  source = "(all (f) (g (f (f))) (f))"
  expect places("_ unless (g ...) at here", source) == [0, 1, 3, 4, 5]
  expect places("_ unless (g ...) in here", source) == [1, 3, 4, 5]
  expect places("_ unless (g ...) below here", source) == [1, 2, 3, 4, 5]
  expect places("_ unless (g ...) around here", source) == [0, 1, 2, 5]
  expect places("_ unless (g ...) before here", source) == [0, 1, 2, 3, 4]
  expect places("_ unless (g ...) after here", source) == [0, 2, 3, 4, 5]
  expect places("_ unless (g ...) anywhere", source).is_empty()
}

test "`between` has what's wholly after one node and wholly before another" {
  pattern =
    "(all ... contains $a:(a ...) ... contains $b:(b ...) ...) unless (g ...) between $a and $b"
  expect places(pattern, "(all (a) (g) (b))").is_empty()
  expect places(pattern, "(all (f (a) (g)) (b))").is_empty()
  expect places(pattern, "(all (a) (f (g) (b)))").is_empty()
  expect places(pattern, "(all (g) (g (a (g))) (g (b (g))) (g))") == [0]
}

test "`between` is empty if its ends are the same, nested or the wrong way around" {
  ends = each("here and here", "here and $b", "$a and here", "$b and $a")
  expect places("(all $a _ $b) unless _ between {ends}", "(all x y z)") == [0]
  expect places("(all $a here _ $b _) unless _ between here and $b", "(all w x y z)") == [2]
  expect places("(all $a _ here _) unless _ between $a and here", "(all x y z)").is_empty()
}

test "each condition has its own new placeholders" {
  pattern = "(f) unless (g $x $x) anywhere unless (h $x $x) anywhere"
  expect places(pattern, "(all (f) (g a b))") == [1]
  expect places(pattern, "(all (f) (g a a))").is_empty()
  expect places(pattern, "(all (f) (g a b) (h c c))").is_empty()
}

test "nodes that a pattern can't start at cost nothing" {
  expect places("(f)", "(all " + "(g) ".repeat(100) + "(f))", steps: 2) == [101]
}

test "comparing large expressions is paid for" {
  large = "(f" + " x".repeat(100) + ")"
  expect places("(eq $a $a)", "(eq {large} {large})", steps: 100) fails OutOfSteps {}
  expect places("(eq $a $a)", "(eq {large} {large})", steps: 104) == [0]
}
