// Tests how the text of a book is read, and where a fault in it is reported.
import hints { InvalidRules, RuleBook }
import /tests/calls { messages_on, placed_messages, refused_at }

test "a book with two faults is always refused at the same one" {
  (clauses, column, message) = each(
    (`(f) provided (g $y) anywhere unless (h $z) anywhere say "x"`, 53, "$z isn't in the match"),
    ("(f) unless (g $y) anywhere say", 28, "$y isn't in the match"),
    ("(f) unless (g $y) anywhere", 40, "expected `say`"),
    (`(f) provided here (g $y) anywhere say "x"`, 27, "evidence can't move a hint"),
    (`(f $x) | (g) unless $x anywhere say "$q"`, 34, "only some alternatives bind $x"),
    (
      `(f $x) | (g) provided (h $y) anywhere unless $x anywhere say "x"`,
      39,
      "$y is used only once",
    ),
  )

  expect RuleBook.compile("rule r match {clauses}") fails InvalidRules(error)
    and (error.line, error.column) == (1, column)
    and error.message.starts_with(message)
}

test "a byte order mark is accepted, and doesn't count as a column" {
  expect RuleBook.compile("\u{feff}rule a match ?") fails InvalidRules { line: 1, column: 14, .. }
  expect messages_on("x", "\u{feff}# A comment.\r\nrule a match _\r\nsay \"hi\"\r\n") == ["hi"]
}

test "a lone CR ends a line" {
  expect messages_on("a", "# mistakes\rrule r\r  match _\r  say \"x\"\r") == ["x"]
  expect refused_at("rule r\r  match ]") == (2, 9)
  expect refused_at("rule r match _ say \"a\rb\"") == (1, 22)
}

test "keywords can also name rules, kinds and placeholders" {
  rules = """
    rule see match (provided|between $and) say "$and"
    rule provided refines see match (see) say ""
    """

  expect placed_messages("(between a)", rules) == ["a at 0"]
}

test "`limit` can also name a rule or a kind" {
  (source, rule) = ("(block (limit) (limit))", `rule limit limit 1 match (limit) say "x"`)
  expect placed_messages(source, rule) == ["x at 1"]
  expect placed_messages(source, rule + ` rule r refines limit limit 1 match (limit) say "y"`)
    == ["y at 1"]
}

test "`$here` is an ordinary placeholder, and a placeholder's name ends at a `-`" {
  expect placed_messages("(f a)", `rule r match (f $here) say "$here-b"`) == ["a-b at 0"]
}
