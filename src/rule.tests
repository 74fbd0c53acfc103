test "each clause of a rule is read" {
  rules = read_rules("""
    # The first rule.
    rule unused-value
      priority -5
      match (assign $x _)
      unless $x after here
      unless "eval" anywhere
      say "Is $x's price "
          "\\$5 or 5$?"

    rule other match _ say ""
    """)

  expect rules.map(rule => rule.name.text) == ["unused-value", "other"]
  expect rules.map(rule => rule.priority) == [-5, 0]
  expect rules[0].absences[0].region is :relative(:after, Name { text: "here", .. })
  expect rules[0].absences[1] == Absence { pattern: :token("eval"), region: :anywhere }
  expect rules[0].message
    is [:words("Is "), :placeholder(Name { text: "$x", .. }), :words("'s price $5 or 5$?")]
}

fn complaint(text: Str) -> Text {
  _ = read_rules(text) catch error { return "{error.column}: {error.message}" }
  "accepted"
}

test complaint {
  ""                                     => "accepted"
  "match _"                              => "1: expected `rule`"
  "rule a priority high"                 => "17: expected a whole number"
  "rule a priority 99999999999999999999" => "17: expected a whole number"
  "rule a match _"                       => "15: expected `say`"
  "rule a match _ say"                   => "19: expected a message in quotes"
  "rule a match _ unless _ say"          => "25: expected at, in, below, around, before, after or anywhere"
  "rule a match _ unless _ in x"         => "28: expected a placeholder or `here`"
  `rule a match _ say "" rule a match _ say ""` => "28: there's already a rule named a"
}

test "the limit on parts is for each rule, and not for the file" {
  text = List.filled_by(300, n => "rule r{n} match _ say \"\"").join("\n")
  expect read_rules(text).size == 300
}
