fn parse(text: Str) -> Pattern {
  var reader = Reader(text)
  pattern = reader.read_pattern()
  reader.input.expect_end()
  pattern
}

test parse {
  "_"                       => :anything
  " variable # a comment"   => :variable
  `"é#\"\\\n\$"`            => :token("é#\"\\\n$")
  " $x"                     => :named(Name { text: "$x", offset: 1 }, :anything)
  "$x:variable"             => :named(Name { text: "$x", offset: 0 }, :variable)
  "here _"                  => :named(Name { text: "here", offset: 0 }, :anything)
  "[contains _] | variable" => :either([:contains(:anything), :variable])
  "contains [_ | variable]" => :contains(:either([:anything, :variable]))
  "[here _] | variable"     => :either([:named(Name { text: "here", offset: 1 }, :anything), :variable])
  "$x | variable"           => :either([:named(Name { text: "$x", offset: 0 }, :anything), :variable])
  "(_)"                     => :construct(Construct { kinds: [], children: [], final_gap: none })
}

test "a gap belongs to the child after it" {
  expect parse(`(for|"ast.While" _ ... without variable "1" ...)`) == :construct(Construct {
    kinds: ["for", "ast.While"],
    children: [
      Child { gap_before: none, pattern: :anything },
      Child { gap_before: Gap { without: :variable }, pattern: :token("1") },
    ],
    final_gap: Gap { without: none },
  })
}

fn complaint(text: Str) -> Text {
  _ = parse(text) catch error { return "{error.column}: {error.message}" }
  "accepted"
}

test complaint {
  ""            => "1: expected a pattern"
  "(f total)"   => "4: expected a pattern"
  "(f ... ...)" => "8: expected a pattern"
  "()"          => "2: expected a kind of node"
  "$ x"         => "2: expected a name after $"
  `"abc`        => "5: expected a closing quote"
  `"a\q"`       => `3: expected n, ", \ or $ after a backslash`
}

test "an unclear `|` is refused with what to write instead" {
  expect complaint("$op:_|_")
    == "6: write `$op:[A | B]` to cover both alternatives, or `[$op:A] | B` for just one"
  expect complaint("here _ | $x")
    == "8: write `here [A | B]` to cover both alternatives, or `[here A] | B` for just one"
  expect complaint("contains _ | [contains _]").starts_with("12: write `contains [A | B]`")
  expect complaint("(f ... without contains _ | _)")
    == "27: write `[A | B]` for alternatives after `without`"
}

test "a pattern's size is limited" {
  expect complaint("(f ".repeat(256) + ")".repeat(256)) == "accepted"
  expect complaint("[".repeat(100_000)) == "257: a rule's patterns can have at most 256 parts"
}
