import ./rule { read_rules }

fn forms_of(clauses: Str) -> List<Form> {
  var compiler = Compiler()
  compiler.compile(read_rules("rule a match {clauses}")[0], generals: []).forms
}

test "a placeholder's second use is compared with its first" {
  [form] = forms_of(`(f $x ... here $x) say "$x"`) else panic("expected one form")
  expect form.plan.steps == [
    Step { start: :tree_start, end: :tree_end, tests: [:one_of([1])] },
    Step { start: :children_of(0), end: :end_of(0), reach: :first },
    Step {
      start: :end_of(1),
      end: :end_of(0),
      reach: :siblings,
      tests: [:same_as(1), :ends_with(0)],
    },
  ]

  expect form.place == 2 and form.message.has(:quote(1))
}

test "a gap's condition sees a placeholder that's bound after it" {
  expect forms_of(`(f ... without $x $x) say ""`)[0].plan.absent[0].steps
    == [Step { start: :children_of(0), end: :start_of(1), tests: [:same_as(1)] }]
}

test "each combination of alternatives is a form" {
  expect forms_of(`(f "a"|(g "b"|"c") "d"|"e") | _ say ""`).size == 7
}

fn complaint(clauses: Str) -> Text {
  _ = forms_of(clauses) catch Mistake(mistake) { return mistake.message }
  "accepted"
}

test "a message or a region can only name what's always bound" {
  clauses = each(
    `_ say "$x"`,
    `(f $x) | (g) say "$x"`,
    `(f ... without (g $x $x)) say "$x"`,
    `_ unless (g $x $x) anywhere say "$x"`,
    `_ unless $x in $x say ""`,
    `_ unless $x between $x and here say ""`,
    `_ unless $x between here and $x say ""`,
  )

  expect complaint(clauses) == "the match doesn't always say what $x is"
}

test "a hint has one place" {
  clauses = each("(f here _ here _)", "(f ... without here _)", "_ unless here _ anywhere")
  expect complaint(clauses + ` say ""`).starts_with("a match can have only one `here`")
  expect complaint(`(f here _) | (g here _) say ""`) == "accepted"
}

test "alternatives can't multiply without limit, even through conditions" {
  too_many = "this rule's alternatives combine in more than 1000 ways"
  ten = "_|_|_|_|_|_|_|_|_|_"
  expect complaint("(f {ten} {ten} {ten}) say \"\"") == "accepted"
  expect complaint("(f {ten} {ten} {ten}) | _ say \"\"") == too_many
  expect complaint("(f {ten} {ten}) unless {ten} anywhere say \"\"") == too_many
  expect complaint("(f {ten} {ten}) provided {ten} anywhere say \"\"") == "accepted"
  expect complaint("(f {ten} {ten}) provided {ten}|_ anywhere say \"\"") == too_many
}
