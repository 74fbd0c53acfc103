// Compiles a rule into plans: one for each way of choosing among its patterns' alternatives. So
// within a plan it's known which use of a placeholder is the first, and a search never has to
// bind or unbind anything.
import ./outline { Vocabulary }
import ./pattern { Construct, Gap, Name, Pattern, here }
import ./plan { Edge, Plan, Slot, Step, Test }
import ./rule { Phrase, Region, Rule }

// Alternatives multiply, so without a limit a few lines could fill the server's memory.
const max_plans = 1000

// `generals` has the position of each rule that this one is a more specific version of.
pub data CompiledRule { name: Text, priority: Int, generals: List<Size>, forms: List<Form> }

// One form that a mistake can take. `place` chooses the node that the hint points at.
pub data Form { plan: Plan, place: Slot, message: List<Piece> }
pub type Piece = words(Text) | quote(Slot)

// Something that's wrong with a rule that could be read. `offset` is in the text of the rules.
pub data Mistake { offset: Size, message: Text }

pub type Compiler {
  // The kinds and tokens of all the rules so far.
  pub readonly vocabulary: Vocabulary,
  // Where the current rule is written, and how many plans it has needed.
  rule_offset: Size = 0,
  plan_count: Size = 0,
}

// A plan that's being built. `slots` has the placeholders that it and the plans around it bind.
type Draft {
  choices: Choices,
  first_slot: Slot,
  slots: Map<Text, Slot>,
  steps: List<Step> = [],
  forbidden: List<Search> = [],
}

// A pattern, and the step that says where to look for it.
type Search { pattern: Pattern, step: Step }

const anywhere = Step { start: :tree_start, end: :tree_end }

pub fn Compiler.new() -> Compiler { Compiler { vocabulary: Vocabulary() } }

pub fn Compiler.compile(edit self, rule: Rule, generals: [Size]) -> CompiledRule fails Mistake {
  claim if succeeds { result.generals == generals }

  (@rule_offset, @plan_count) = (rule.name.offset, 0)
  var forms = List<Form>()
  drafts = @drafts_for(Search { pattern: rule.pattern, step: anywhere }, 0, Map())
  for draft in take drafts { forms.push(@finish_form(rule, draft)) }

  CompiledRule { name: rule.name.text, priority: rule.priority, generals, forms }
}

fn Compiler.drafts_for(
  edit self,
  search: Search,
  first_slot: Slot,
  slots: Map<Text, Slot>,
) -> List<Draft> {
  var drafts = List<Draft>(), next: Choices? = Choices {}
  while next is some(choices) {
    @count_plan()
    var draft = Draft { choices, first_slot, slots }
    _ = draft.add_step(search.step, search.pattern, edit @vocabulary)
    next = draft.choices.next()
    drafts.push(draft)
  }

  drafts
}

fn Compiler.count_plan(edit self) {
  if @plan_count >= max_plans {
    message = "this rule's alternatives combine in more than {max_plans} ways"
    fail Mistake { offset: @rule_offset, message }
  }

  @plan_count += 1
}

fn Compiler.finish_form(edit self, rule: Rule, take draft: Draft) -> Form {
  place = copy draft.slots.get_or_insert(here, 0)
  for absence in rule.absences {
    draft.forbidden.push(Search { pattern: absence.pattern, step: draft.step_for(absence.region) })
  }

  message = rule.message.map(phrase => draft.piece_for(phrase))
  Form { plan: @finish_plan(draft), place, message }
}

// What's forbidden is compiled last, so that it sees every placeholder of the draft, even one
// that's written after it.
fn Compiler.finish_plan(edit self, take draft: Draft) -> Plan fails Mistake {
  var absent = List<Plan>()
  for search in draft.forbidden {
    inner_drafts = @drafts_for(search, draft.next_slot(), draft.slots)

    // allow(may-not-terminate): each call is for a smaller part of the rule, which has few parts.
    for inner in take inner_drafts { absent.push(@finish_plan(inner)) }
  }

  Plan { steps: draft.steps, absent }
}

fn Draft.next_slot(self) -> Slot { @first_slot + @steps.size }

fn Draft.add_test(edit self, slot: Slot, take test: Test) {
  @steps[slot - @first_slot].tests.push(test)
}

fn Draft.add_step(edit self, take step: Step, pattern: Pattern, edit vocabulary: Vocabulary) -> Slot
    fails Mistake {
  slot = @next_slot()
  @steps.push(step)
  @add_pattern(slot, pattern, edit vocabulary)
  slot
}

// Adds the tests and steps that make the node in `slot` match a pattern.
fn Draft.add_pattern(edit self, slot: Slot, pattern: Pattern, edit vocabulary: Vocabulary)
    fails Mistake {
  match pattern {
    :anything => {}
    :variable => @add_test(slot, :category(:variable))
    :token(text) => @add_test(slot, :one_of([vocabulary.add(:token(text))]))
    :construct(construct) => @add_construct(slot, construct, edit vocabulary)
    :either(options) => @add_pattern(slot, options[@choices.pick(options.size)], edit vocabulary)
    :contains(inner) => {
      _ = @add_step(Step { start: :start_of(slot), end: :end_of(slot) }, inner, edit vocabulary)
    }
    :named(name, inner) => {
      @add_name(slot, name)
      @add_pattern(slot, inner, edit vocabulary)
    }
  }
}

fn Draft.add_name(edit self, slot: Slot, name: Name) fails Mistake {
  first_use = @slots.get(name.text) else {
    @slots[name.text] = slot
    return
  }

  if name.text == here {
    message = "a match can have only one `here`, and it can't mark what must be absent"
    fail Mistake { offset: name.offset, message }
  }

  // In `$x:$x`, both uses are the same node.
  if first_use != slot { @add_test(slot, :same_as(first_use)) }
}

fn Draft.add_construct(edit self, slot: Slot, construct: Construct, edit vocabulary: Vocabulary)
    fails Mistake {
  words = construct.kinds.map(kind => vocabulary.add(:kind(kind)))
  @add_test(slot, if words.is_empty() { :category(:kind) } else { :one_of(words) })

  var start = Edge.children_of(slot)
  for child in construct.children {
    @add_gap(child.gap_before, start, :start_of(@next_slot()))
    step = Step {
      start,
      end: :end_of(slot),
      reach: if child.gap_before is none { :first } else { :siblings },
    }

    start = :end_of(@add_step(step, child.pattern, edit vocabulary))
  }

  if construct.final_gap is not none {
    @add_gap(construct.final_gap, start, :end_of(slot))
  } else if start is :end_of(last_child) {
    @add_test(last_child, :ends_with(slot))
  } else {
    @add_test(slot, :childless)
  }
}

fn Draft.add_gap(edit self, gap: Gap?, start: Edge, end: Edge) {
  if gap?.without is some(pattern) {
    @forbidden.push(Search { pattern, step: Step { start, end } })
  }
}

fn Draft.step_for(self, region: Region) -> Step {
  :relative(relation, name) = region else return anywhere
  anchor = @slot_of(name)
  match relation {
    :at => Step { start: :start_of(anchor), end: :end_of(anchor), reach: :first }
    :at_or_below => Step { start: :start_of(anchor), end: :end_of(anchor) }
    :below => Step { start: :children_of(anchor), end: :end_of(anchor) }
    :around => Step {
      start: :tree_start,
      end: :start_of(anchor),
      tests: [:ends_after_start(anchor)],
    }
    :before => Step { start: :tree_start, end: :start_of(anchor), tests: [:ends_before(anchor)] }
    :after => Step { start: :end_of(anchor), end: :tree_end }
  }
}

fn Draft.piece_for(self, phrase: Phrase) -> Piece {
  match phrase {
    :words(words) => :words(words)
    :placeholder(name) => :quote(@slot_of(name))
  }
}

fn Draft.slot_of(self, name: Name) -> Slot {
  @slots.get(name.text) else fail Mistake {
    offset: name.offset,
    message: "the match doesn't always say what {name.text} is",
  }
}

// Counts through the combinations of a pattern's alternatives, like an odometer.
type Choices { dials: List<Dial> = [], used: Size = 0 }
type Dial { option: Size, count: Size }

// Returns which of `count` options to take, at the next set of alternatives in the pattern.
fn Choices.pick(edit self, count: Size) -> Size {
  if @used == @dials.size { @dials.push(Dial { option: 0, count }) }
  @used += 1
  @dials[@used - 1].option
}

// The dials after the one that turns are dropped, since its new option may lead to other ones.
fn Choices.next(self) -> Choices? {
  turning = try @dials.find_last_where(dial => dial.option + 1 < dial.count)
  var dials = copy @dials[..turning + 1]
  dials[turning].option += 1
  Choices { dials }
}
