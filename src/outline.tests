import /tests/trees { nodes_of }

fn outline(source: Str) -> List<Mark> { outline_of(nodes_of(source), Vocabulary()) }

test "a symbol tells apart variables, scopes, tokens and kinds that are spelled alike" {
  expect outline(`(x x "x" x@1 y (x x "x"))`).map(mark => mark.symbol) == [0, 1, 2, 3, 4, 0, 1, 2]
}

test "renaming keeps the outline, unless it merges two variables" {
  expect outline("(f a b a)") == outline("(f b a b)")
  expect outline("(f a b a)") != outline("(f a a a)")
}

test "a variable is never taken for a word that a rule spells out" {
  var vocabulary = Vocabulary()
  word = vocabulary.add(:token("sum"))
  expect vocabulary.add(:token("sum")) == word
  marks = outline_of(nodes_of(`(sum sum "sum")`), vocabulary)
  expect marks.map(mark => mark.word == word) == [false, false, true]
}
