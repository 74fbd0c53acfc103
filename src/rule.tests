test "each clause of a rule is read" {
  rules = read_rules("""
    # The first rule.
    rule unused-value
      priority -5
      limit 03# A comment.
      match (assign $x _)
      unless $x after here
      unless "eval" anywhere
      say "Is $x's price "
          "\\$5 or 5$?"

    rule other match _ say ""
    """)

  expect rules.map(rule => rule.name.text) == ["unused-value", "other"]
  expect rules.map(rule => rule.priority) == [-5, 0]
  expect rules[0].limit == 3 and rules[1].limit is none
  expect rules[0].absences[0].region is :relative(:after, Name { text: "here", .. })
  expect rules[0].absences[1] == Lookup { pattern: :token("eval"), region: :anywhere }
  expect rules[0].message
    is [:words("Is "), :placeholder(Name { text: "$x", .. }), :words("'s price $5 or 5$?")]
}

fn complaint(text: Str) -> Text {
  _ = read_rules(text) catch error { return "{error.column}: {error.message}" }
  "accepted"
}

test complaint {
  ""                                         => "accepted"
  "match _"                                  => "1: expected `rule`"
  "rule a priority high"                     => "17: expected a whole number"
  "rule a priority 99999999999999999999"     => "17: expected a whole number"
  "rule a limit match _"                     => "14: expected a whole number that's at least 1"
  "rule a match _"                           => "15: expected `say`"
  "rule a match _ say"                       => "19: expected a message in quotes"
  "rule a match _ unless _ say"              => "25: expected at, in, below, around, before, after, between or anywhere"
  "rule a match _ unless _ in x"             => "28: expected a placeholder or `here`"
  "rule a match _ unless _ between here here" => "38: expected `and`"
  "rule a match _ unless _ between here and" => "41: expected a placeholder or `here`"
  `rule a match _ say "" see "x"`            => "27: expected a placeholder or `here`"
  `rule a match _ say "" see here`           => "31: expected a message in quotes"
  `rule a match _ see here "" say ""`        => "16: expected `say`"
  `rule a match _ say "" rule a match _ say ""` => "28: there's already a rule named a"
}

test "a limit that isn't a whole number from 1 up is refused at its first character" {
  limit = each("0", "-1", "two", "+1", "1.5", "1,000", "2x", "1_0", `"1"`, "9223372036854775808")
  expect complaint("rule r limit {limit} match (f) say \"x\"")
    == "14: expected a whole number that's at least 1"
}

fn complaint_about(clauses: Str) -> Text { complaint("rule a match {clauses} say \"\"") }

test "a lone placeholder is refused with what to write instead" {
  expect complaint_about("_ unless $y:variable anywhere")
    == "23: $y isn't in the match, so check its spelling, or write `_` for anything"
}

test "a placeholder is counted in one whole condition, with all that's nested there" {
  expect complaint_about("(f ... without (g $y ... without $y))") == "accepted"
  expect complaint_about("_ unless (g ... without $y _ ... without $y) anywhere") == "accepted"
  expect complaint_about("(f ... without $y _ ... without $y)").starts_with("29: $y")
  expect complaint_about("_ unless $y anywhere unless $y anywhere").starts_with("23: $y")
  expect complaint_about("(f ... without (g $y $y)) unless $y anywhere").starts_with("47: $y")
}

test "a placeholder that isn't always bound is refused at its first use in the condition" {
  expect complaint_about("(f $y) | (g) unless $y anywhere")
    == "34: only some alternatives bind $y, so write it in each, or split the rule"
  expect complaint_about("(f $y) | (g) unless (h ... without $y $y) after $y")
    .starts_with("49: only")
  expect complaint_about("(f ... without $y) provided (g $y) | (h) anywhere")
    .starts_with("29: only")
}

test "a condition's own placeholder needn't be bound in every alternative" {
  expect complaint_about("_ unless (g $y|(h) ... without $y) anywhere") == "accepted"
}

test "the limit on parts is for each rule, and not for the file" {
  text = List.filled_by(300, n => "rule r{n} match _ say \"\"").join("\n")
  expect read_rules(text).size == 300
}

test "a rule's evidence counts toward its parts" {
  expect complaint_about("_" + " provided _ anywhere".repeat(255)) == "accepted"
  expect complaint_about("_" + " provided _ anywhere".repeat(256)).ends_with("at most 256 parts")
}

test "a placeholder of the evidence has to be used again, anywhere in its rule" {
  evidence = "rule a match (f) provided (g $y) anywhere"
  expect complaint(evidence + ` say ""`)
    == "30: $y is used only once, so check its spelling, or write `_` for anything"

  rest = each(
    `say "$y"`,
    `say "" see $y ""`,
    `say "" see here "$y"`,
    `provided $y anywhere say ""`,
    `provided _ after $y say ""`,
    `provided (h ... without $y) anywhere say ""`,
    `unless $y anywhere say ""`,
    `unless _ between $y and here say ""`,
    `unless _ between here and $y say ""`,
  )

  expect complaint("{evidence} {rest}") == "accepted"
  expect complaint("{evidence} provided $z anywhere {rest}").starts_with("52: $z")
}

test "a use that's lone in its alternative is refused with what to write instead" {
  expect complaint_about("_ provided (g $y $y) | (h $y) anywhere")
    == "40: $y is used only once in this alternative, so check its spelling, or write `_` for anything"
  expect complaint_about("_ unless (g ... without $y) | (h $y) anywhere")
    == "38: $y isn't in the match, so check its spelling, or write `_` for anything"
}

test "a `without` in the evidence is judged as one in the match is" {
  expect complaint_about("_ provided (g ... without $y) anywhere unless (h $y $y) anywhere")
    .starts_with("40: $y isn't in the match")
}
