import ./outline { Vocabulary, outline_of }
import /tests/trees { nodes_of }

fn tree_of(source: Str) -> Tree { Tree(outline_of(nodes_of(source), Vocabulary())) }

test "a node ends after its last descendant" {
  expect tree_of("(a (b x (c y)) (d) z)").ends == [7, 5, 3, 5, 5, 6, 7]
  expect tree_of("").ends.is_empty()
}

data MissingExpression {}

fn are_twins(a: Str, b: Str) -> Bool {
  tree = tree_of("(pair {a} (deeper {b}))")
  second = tree.ends[1] + 1
  if second >= tree.marks.size { fail MissingExpression {} }
  tree.are_identical(1, second)
}

test are_twins {
  "x", "x"                         => true
  "x", "y"                         => false
  "x", "x@1"                       => false
  "x", `"x"`                       => false
  `(f (g x) "1")`, `(f (g x) "1")` => true
  `(f (g x) "1")`, `(f (g x) "2")` => false
  "(f (g x) y)", "(f (g x y))"     => false
  "(f x)", "(f x x)"               => false
}

test "an index finds what a scan would" (bits: List<Bool>) {
  keys = bits.map(bit => Size(2 * Int(bit)))
  index = Index(keys)
  for key in 0..4 {
    for start in 0..=keys.size {
      expect index.next(key, start) == start + (keys[start..].find(key) else (keys.size - start))
    }
  }
}
