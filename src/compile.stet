// Compiles a rule into plans: one for each way of choosing among its patterns' alternatives. So
// within a plan it's known which use of a placeholder is the first, and a search never has to
// bind or unbind anything.
part proofs/compile, proofs/plans, proofs/forms

import ./choices {
  Choices, agrees, comes_before, extending_keeps_order, extends, is_after, is_at_or_after, way_for,
}
import ./matcher { Match }
import ./meaning {
  Selection, can_complete, can_reach, completion_is_match, edge_at, fits, holds, is_inner_match,
  match_completes, match_reaches, matches_at, reached_place_has_match,
}
import ./notation {
  Ban, Binding, Progress, Row, Way, end_of, follow, follow_children, follow_construct, follow_line,
  has_kind, is_absent, is_first_match_at, is_in, is_kept, is_match_at, is_rule_match, node_for,
  node_named, occurs, points_at, trace, trace_lines, trace_rule,
}
import ./outline { Vocabulary, Word }
import ./pattern { Construct, Gap, Name, Pattern, here }
import ./plan { Edge, Plan, Reach, Slot, Step, Test, goes_forward }
import ./rule { Limit, Lookup, Phrase, Region, Relation, Rule, WrittenRelatedPlace }
import ./subject { Subject, comparisons_agree, ends_agree, words_agree }
import ./submission { Node }
import ./tree { Tree }

// Alternatives multiply, so without a limit a few lines could fill the server's memory.
const max_plans = 1000

// `generals` has the position of each rule that this one is a more specific version of.
pub data CompiledRule {
  name: Text,
  priority: Int,
  limit: Limit?,
  generals: List<Size>,
  forms: List<Form>,
}

// One form that a mistake can take. `place` chooses the node that the hint points at, and `choices`
// has the alternatives that it took.
pub type Form {
  pub readonly plan: Plan,
  pub readonly place: Slot,
  pub readonly message: List<Piece>,
  pub readonly related: List<CompiledRelatedPlace>,
  pub readonly choices: ProofOnly<Choices>,
}
  claim goes_forward(@plan.steps, @place)

pub type Piece = words(Text) | quote(Slot)

// What a `see` line is compiled to. It isn't in the plan, so it can't affect the search.
pub data CompiledRelatedPlace { slot: Slot, text: List<Piece> }

// Something that's wrong with a rule that could be read. `offset` is in the text of the rules.
pub data Mistake { offset: Size, message: Text }

pub type Compiler {
  // The kinds and tokens of all the rules so far.
  pub readonly vocabulary: Vocabulary,
  // Where the current rule is written, and how many plans it has needed.
  rule_offset: Size = 0,
  plan_count: Size = 0,
}

// A plan that's being built. `slots` has the placeholders that it and the plans around it bind.
type Draft {
  choices: Choices,
  first_slot: Slot,
  slots: Map<Text, Slot>,
  steps: List<Step> = [],
  // What its gaps mustn't have.
  gaps: List<Search> = [],
}
  claim every at, step in @steps { is_scoped(step, @first_slot + at) }
  claim every _, slot in @slots { slot < @first_slot + @steps.size }
  claim if @first_slot == 0 { goes_forward(@steps, @slots.get(here) else @steps.size) }
  claim every gap in @gaps {
    is_scoped(gap.step, @first_slot + @steps.size)
      and gap.step.reach is :all
      and gap.step.tests.is_empty()
  }

// A pattern, and the step that says where to look for it.
type Search { pattern: Pattern, step: Step }

// What's drafted: a rule's match with its evidence, or something that's forbidden. The second
// begins at a slot, and sees the placeholders of the plans around it.
type Goal = rule(Rule) | forbidden(Search, Slot, Map<Text, Slot>)

const anywhere = Step { start: :tree_start, end: :tree_end }

pub fn Compiler.new() -> Compiler { Compiler { vocabulary: Vocabulary() } }

pub fn Compiler.compile(edit self, rule: Rule, generals: [Size]) -> CompiledRule fails Mistake {
  claim if succeeds {
    result.generals == generals and keeps_words(@vocabulary, old @vocabulary)
  }

  claim if succeeds { is_compiled_from(result, rule, @vocabulary) }

  (@rule_offset, @plan_count) = (rule.name.offset, 0)
  drafts = @drafts_for(:rule(rule))
  var forms = List<Form>()
  for done, draft in drafts {
    invariant keeps_words(@vocabulary, old @vocabulary), forms.size == done
    invariant every at, form in forms {
      form.choices.dials == drafts[at].choices.dials and is_form_of(form, rule, @vocabulary)
    }

    forms.push(@finish_form(rule, draft))
  }

  CompiledRule { name: rule.name.text, priority: rule.priority, limit: rule.limit, generals, forms }
}

fn Compiler.drafts_for(edit self, goal: Goal) -> List<Draft> {
  proved require if goal is :forbidden(search, first_slot, slots) {
    can_begin(search, first_slot, slots)
  }

  claim if succeeds {
    keeps_words(@vocabulary, old @vocabulary)
      and every draft in result { is_draft_for(draft, goal, @vocabulary) }
  }

  // No combination of alternatives is left out, and they're in order.
  claim if succeeds {
    every j, later in result {
      every i in 0..j { comes_before(result[i].choices, later.choices) }
    }
  }

  claim if succeeds {
    every way: Way { covers(result, way) }
  }

  var drafts = List<Draft>(), next: Choices? = Choices()
  while next is some(choices) {
    invariant every way: Way {
      covers(drafts, way) or (next is some(turned) and is_at_or_after(way, turned.dials))
    }

    invariant every draft in drafts {
      if next is some(turned) { comes_before(draft.choices, turned) }
    }

    @count_plan()
    draft = match goal {
      :rule(rule) => draft_rule(rule, choices, edit @vocabulary)
      :forbidden(search, first_slot, slots) =>
        draft_for(search, choices, first_slot, slots, edit @vocabulary)
    }

    next = draft.choices.next()
    drafts.push(draft)
  }

  drafts
}

// Drafts the alternatives that `choices` picks, and the first of each set after those.
fn draft_for(
  search: Search,
  choices: Choices,
  first_slot: Slot,
  slots: Map<Text, Slot>,
  edit vocabulary: Vocabulary,
) -> Draft {
  proved require can_begin(search, first_slot, slots), choices.used == 0
  claim if succeeds {
    keeps_words(vocabulary, old vocabulary)
      and result.first_slot == first_slot
      and result.steps.size > 0
      and is_draft_of(result, search, slots, vocabulary)
  }

  claim if succeeds {
    every way: Way {
      is_at_or_after(way, result.choices.dials) == is_at_or_after(way, choices.dials)
    }
  } by {
    extending_keeps_order(way, result.choices.dials, choices.dials)
  }

  var draft = Draft { choices, first_slot, slots, steps: [search.step] }
  spec begun = draft
  draft.add_pattern(first_slot, search.pattern, edit vocabulary)
  prove every scene: Scene {
    if scene.subject.uses(vocabulary) { scene.traces(draft, search, slots) }
  } by {
    whole_pattern_is_traced(scene, begun, draft, search, slots)
  }

  draft
}

// The place is settled before the evidence, which can refer to it but never moves it.
fn draft_rule(rule: Rule, choices: Choices, edit vocabulary: Vocabulary) -> Draft {
  proved require choices.used == 0
  claim if succeeds {
    keeps_words(vocabulary, old vocabulary) and is_placed_draft_of(result, rule, vocabulary)
  }

  claim if succeeds {
    every way: Way {
      is_at_or_after(way, result.choices.dials) == is_at_or_after(way, choices.dials)
    }
  }

  search = Search { pattern: rule.pattern, step: anywhere }
  var draft = draft_for(search, choices, 0, Map(), edit vocabulary)
  spec unplaced = draft
  draft.add_place()
  prove every scene: Scene {
    if scene.suits(draft, vocabulary) { scene.traces_rule(draft, rule, 0) }
  } by {
    rule_is_traced(scene, unplaced, rule, vocabulary)
  }

  for done, line in rule.evidence {
    invariant every scene: Scene {
      if scene.suits(draft, vocabulary) { scene.traces_rule(draft, rule, done) }
    }

    draft.add_evidence(line, edit vocabulary)
  }

  prove every way: Way {
    is_at_or_after(way, draft.choices.dials) == is_at_or_after(way, unplaced.choices.dials)
  } by {
    extending_keeps_order(way, draft.choices.dials, unplaced.choices.dials)
  }

  draft
}

fn Compiler.count_plan(edit self) {
  if @plan_count >= max_plans {
    message = "this rule's alternatives combine in more than {max_plans} ways"
    fail Mistake { offset: @rule_offset, message }
  }

  @plan_count += 1
}

fn Compiler.finish_form(edit self, rule: Rule, draft: Draft) -> Form {
  proved require is_placed_draft_of(draft, rule, @vocabulary)
  claim if succeeds { keeps_words(@vocabulary, old @vocabulary) }
  claim if succeeds {
    result.choices.dials == draft.choices.dials and is_form_of(result, rule, @vocabulary)
  }

  absences = draft.searches_for(rule.absences)
  message = draft.pieces_for(rule.message)
  related = draft.related_places_for(rule.related)
  form = Form {
    plan: @finish_plan(draft, absences),
    place: draft.slots[here],
    message,
    related,
    choices: proof_only(draft.choices),
  }

  prove every scene: Scene {
    if scene.subject.uses(@vocabulary) { scene.reads_alike(form, rule) }
  } by {
    form_reads_alike(scene, form, rule, draft, absences, @vocabulary)
  }

  form
}

// What's forbidden is compiled last, so that it sees every placeholder of the draft, even one
// that's written after it. `absences` has the searches for the rule's `unless` lines.
fn Compiler.finish_plan(edit self, draft: Draft, absences: [Search]) -> Plan fails Mistake {
  proved require every search in absences { is_scoped(search.step, draft.slot_count()) }

  claim if succeeds {
    keeps_words(@vocabulary, old @vocabulary) and is_finished(result, draft, absences, @vocabulary)
  }

  var absent = @plans_within(draft, draft.gaps)
  absent.append(@plans_within(draft, absences))
  Plan { steps: draft.steps, absent }
}

// Returns the plans for some searches that run once a draft has all of its nodes.
fn Compiler.plans_within(edit self, draft: Draft, searches: [Search]) -> List<Plan> fails Mistake {
  proved require every search in searches { is_scoped(search.step, draft.slot_count()) }
  claim if succeeds { keeps_words(@vocabulary, old @vocabulary) }
  claim if succeeds {
    every site: Site {
      if site.subject.uses(@vocabulary) and site.chosen.size == draft.slot_count() {
        site.can_match(result) == not site.lacks(searches, draft.slots)
      }
    }
  }

  var plans = List<Plan>()
  for search in searches {
    plans.append(@plans_for(search, draft.next_slot(), draft.slots))
  }

  plans
}

fn Compiler.plans_for(
  edit self,
  search: Search,
  first_slot: Slot,
  slots: Map<Text, Slot>,
) -> List<Plan> fails Mistake {
  proved require can_begin(search, first_slot, slots)
  claim if succeeds { keeps_words(@vocabulary, old @vocabulary) }
  claim if succeeds {
    every site: Site {
      if site.subject.uses(@vocabulary) and site.chosen.size == first_slot {
        site.can_match(result) == site.has(search, slots)
      }
    }
  }

  drafts = @drafts_for(:forbidden(search, first_slot, slots))
  var plans = List<Plan>()
  for done, draft in drafts {
    invariant keeps_words(@vocabulary, old @vocabulary), plans.size == done
    invariant every other in drafts { is_draft_of(other, search, slots, @vocabulary) }
    invariant every at in 0..done { is_finished(plans[at], drafts[at], [], @vocabulary) }

    // allow(may-not-terminate): each call is for a smaller part of the rule, which has few parts.
    plans.push(@finish_plan(draft, absences: []))
  }

  prove every site: Site {
    if site.subject.uses(@vocabulary) and site.chosen.size == first_slot {
      site.can_match(plans) == site.has(search, slots)
    }
  } by {
    plans_find_pattern(site, plans, drafts, search, slots, @vocabulary)
  }

  plans
}

fn Draft.next_slot(self) -> Slot { @first_slot + @steps.size }

fn Draft.add_test(edit self, slot: Slot, take test: Test) {
  proved require @first_slot <= slot < @slot_count(), is_test_scoped(test, slot)
  claim @continues(old self), @steps.size == old @steps.size
  claim every scene: Scene {
    @progress(scene) == (old self).progress(scene).given(scene.holds(test, slot))
  }

  @steps[slot - @first_slot].tests.push(test)
}

fn Draft.add_step(edit self, take step: Step) -> Slot {
  proved require is_scoped(step, @slot_count())
  proved require @slots.has(here) or step.start is not :tree_start | :tree_end
  claim @continues(old self), @steps.size == old @steps.size + 1
  claim result == (old self).slot_count()
  claim every scene: Scene {
    @progress(scene) == (old self).progress(scene).with_node(scene.fits(step, result))
  }

  slot = @next_slot()
  @steps.push(step)
  slot
}

// Adds the tests and steps that make the node in `slot` match a pattern.
fn Draft.add_pattern(edit self, slot: Slot, pattern: Pattern, edit vocabulary: Vocabulary)
    fails Mistake {
  proved require @first_slot <= slot == @slot_count() - 1
  claim if succeeds {
    @continues(old self) and keeps_words(vocabulary, old vocabulary)
  }

  claim if succeeds {
    every scene: Scene {
      if scene.suits(self, vocabulary) {
        @progress(scene) == follow(
          scene.subject.nodes,
          scene.way,
          pattern,
          scene.node(slot),
          (old self).progress(scene),
        )
      }
    }
  }

  match pattern {
    :anything => {}
    :variable => @add_test(slot, variable_test())
    :token(text) => @add_test(slot, token_test(text, edit vocabulary))
    :construct(construct) => @add_construct(slot, construct, edit vocabulary)
    :either(options) => @add_pattern(slot, options[@choices.pick(options.size)], edit vocabulary)
    :contains(inner) => @add_pattern(@add_part(slot), inner, edit vocabulary)
    :named(name, inner) => {
      @add_name(slot, name)
      @add_pattern(slot, inner, edit vocabulary)
    }
  }
}

fn variable_test() -> Test {
  claim result is :category(_)
  claim every scene: Scene {
    every slot: Slot {
      if scene.subject.is_sound() {
        scene.holds(result, slot)
          == (scene.subject.nodes.get(scene.node(slot))?.label is some(:variable(_)))
      }
    }
  }

  :category(:variable)
}

fn token_test(text: Text, edit vocabulary: Vocabulary) -> Test {
  claim result is :one_of(_), keeps_words(vocabulary, old vocabulary)
  claim every scene: Scene {
    every slot: Slot {
      if scene.subject.uses(vocabulary) {
        scene.holds(result, slot)
          == (scene.subject.nodes.get(scene.node(slot))?.label is some(:token(found))
            and found == text)
      }
    }
  }

  :one_of([vocabulary.add(:token(text))])
}

fn kind_test(kinds: [Text], edit vocabulary: Vocabulary) -> Test {
  claim result is :category(_) | :one_of(_), keeps_words(vocabulary, old vocabulary)
  claim every scene: Scene {
    every slot: Slot {
      if scene.subject.uses(vocabulary) {
        scene.holds(result, slot) == has_kind(scene.subject.nodes, scene.node(slot), kinds)
      }
    }
  } by {
    if result is :one_of(words) and scene.node(slot) < scene.subject.nodes.size {
      prove every at, kind in kinds {
        (scene.subject.tree.marks[scene.node(slot)].word == words[at])
          == (scene.subject.nodes[scene.node(slot)].label == :kind(kind))
      } by {
        words_agree(scene.subject, :kind(kind), words[at], scene.node(slot))
      }
    }
  }

  if kinds.is_empty() { return :category(:kind) }

  var words = List<Word>()
  for done, kind in kinds {
    invariant words.size == done, keeps_words(vocabulary, old vocabulary)

    words.push(vocabulary.add(:kind(kind)))
  }

  :one_of(words)
}

// Adds a step that chooses the node in `whole`, or one of its descendants.
fn Draft.add_part(edit self, whole: Slot) -> Slot {
  proved require whole < @slot_count()
  claim @continues(old self), @steps.size == old @steps.size + 1
  claim result == (old self).slot_count()
  claim every scene: Scene {
    if scene.subject.is_sound() {
      @progress(scene) == (old self).progress(scene).with_node(
        scene.node(whole) <= scene.node(result) < end_of(scene.subject.nodes, scene.node(whole))
      )
    }
  } by {
    ends_agree(scene.subject, scene.node(whole))
  }

  @add_step(Step { start: :start_of(whole), end: :end_of(whole) })
}

fn Draft.add_name(edit self, slot: Slot, name: Name) fails Mistake {
  proved require @first_slot <= slot == @slot_count() - 1
  claim @continues(old self), @steps.size == old @steps.size
  claim if succeeds {
    every scene: Scene {
      if scene.subject.is_sound() {
        @progress(scene)
          == (old self).progress(scene).with_use(scene.subject.nodes, name.text, scene.node(slot))
      }
    }
  } by {
    binding_is_found(old @slots, scene.chosen(), name.text)
    fitting_node_exists(scene, @first_slot, old @steps, slot)
    comparisons_agree(
      scene.subject,
      scene.node((old @slots).get(name.text) else 0),
      scene.node(slot),
    )
  }

  first_use = @slots.get(name.text) else {
    @slots[name.text] = slot
    return
  }

  if name.text == here {
    message = "a match can have only one `here`, and it can't mark what must be absent"
    fail Mistake { offset: name.offset, message }
  }

  // In `$x:$x`, both uses are the same node.
  if first_use != slot { @add_test(slot, :same_as(first_use)) }
}

fn Draft.add_construct(edit self, slot: Slot, construct: Construct, edit vocabulary: Vocabulary)
    fails Mistake {
  proved require @first_slot <= slot == @slot_count() - 1
  claim if succeeds {
    @continues(old self) and keeps_words(vocabulary, old vocabulary)
  }

  claim if succeeds {
    every scene: Scene {
      if scene.suits(self, vocabulary) {
        @progress(scene) == follow_construct(
          scene.subject.nodes,
          scene.way,
          construct,
          scene.node(slot),
          (old self).progress(scene),
        )
      }
    }
  }

  @add_test(slot, kind_test(construct.kinds, edit vocabulary))

  var start = Edge.children_of(slot)
  for done, child in construct.children {
    invariant @continues(old self), keeps_words(vocabulary, old vocabulary), @is_in_row(slot, start)
    invariant every scene: Scene {
      if scene.suits(self, vocabulary) {
        Row { progress: @progress(scene), next: scene.edge(start) } == follow_children(
          scene.subject.nodes,
          scene.way,
          construct,
          done,
          scene.node(slot),
          (old self).progress(scene),
        )
      }
    }

    child_slot = @add_child(slot, start, child.gap_before)
    @add_pattern(child_slot, child.pattern, edit vocabulary)
    start = :end_of(child_slot)
  }

  @end_row(slot, start, construct.final_gap)
}

// Adds a step that chooses a child of `parent` at `start`, or after a gap that begins there.
fn Draft.add_child(edit self, parent: Slot, start: Edge, gap: Gap?) -> Slot {
  proved require @is_in_row(parent, start)
  claim @continues(old self), @steps.size == old @steps.size + 1
  claim result == (old self).slot_count()
  claim every scene: Scene {
    if scene.subject.is_sound() {
      @progress(scene) == (old self).progress(scene).with_child(
        scene.subject.nodes,
        scene.node(parent),
        scene.edge(start),
        gap,
        scene.node(result),
      )
    }
  } by {
    ends_agree(scene.subject, scene.node(parent))
  }

  reach: Reach = if gap is none { :first } else { :siblings }
  slot = @add_step(Step { start, end: :end_of(parent), reach })
  @add_gap(gap, start, :start_of(slot))
  slot
}

// Says that `parent` has no children from `start` on, except in a gap.
fn Draft.end_row(edit self, parent: Slot, start: Edge, gap: Gap?) {
  proved require @is_in_row(parent, start)
  claim @continues(old self)
  claim every scene: Scene {
    if scene.subject.is_sound() {
      @progress(scene) == (old self).progress(scene)
        .with_rest(scene.subject.nodes, scene.node(parent), scene.edge(start), gap)
    }
  } by {
    ends_agree(scene.subject, scene.node(parent))
  }

  if gap is not none {
    @add_gap(gap, start, :end_of(parent))
  } else if start is :end_of(last_child) {
    @add_test(last_child, :ends_with(parent))
  } else {
    @add_test(parent, :childless)
  }
}

fn Draft.add_gap(edit self, gap: Gap?, start: Edge, end: Edge) {
  proved require is_edge_scoped(start, @slot_count()), is_edge_scoped(end, @slot_count())
  claim @continues(old self), @steps.size == old @steps.size
  claim every scene: Scene {
    @progress(scene) == (old self).progress(scene).with_gap(gap, scene.edge(start), scene.edge(end))
  }

  if gap?.without is some(pattern) { @gaps.push(Search { pattern, step: Step { start, end } }) }
}

// If `here` hasn't marked a slot, it marks the whole match.
fn Draft.add_place(edit self) {
  proved require @first_slot == 0, @steps.size > 0
  claim @continues(old self), @choices.dials == old @choices.dials
  claim every scene: Scene {
    @progress(scene) == (old self).progress(scene).with_place(scene.node(0))
  }

  if not @slots.has(here) { @slots[here] = 0 }
}

// Adds the steps that find a node for a `provided` line.
fn Draft.add_evidence(edit self, line: Lookup, edit vocabulary: Vocabulary) fails Mistake {
  proved require @slots.has(here)
  proved require @first_slot == 0
  claim if succeeds {
    @continues(old self) and keeps_words(vocabulary, old vocabulary)
  }

  claim if succeeds {
    every scene: Scene {
      if scene.suits(self, vocabulary) {
        scene.keeps_up(
          self,
          follow_line(scene.subject.nodes, scene.way, line, (old self).progress(scene)),
        )
      }
    }
  }

  step = @step_for(line.region)
  @add_pattern(@add_step(step), line.pattern, edit vocabulary)
}

fn Draft.searches_for(self, absences: [Lookup]) -> List<Search> {
  claim if succeeds { are_searches_for(result, absences, self) }

  var searches = List<Search>()
  for absence in absences {
    searches.push(Search { pattern: absence.pattern, step: @step_for(absence.region) })
  }

  searches
}

fn Draft.step_for(self, region: Region) -> Step {
  claim if succeeds { is_scoped(result, @slot_count()) }
  claim if succeeds {
    every scene: Scene {
      every node: Size { scene.chooses_region(result, region, self, node) }
    }
  } by {
    if scene.subject.is_sound() { ends_agree(scene.subject, node) }
    if region is :relative(_, name) { anchor_is_found(scene, self, name) }
    if region is :between(first, last) {
      anchor_is_found(scene, self, first)
      anchor_is_found(scene, self, last)
    }
  }

  match region {
    :anywhere => anywhere
    :relative(relation, name) => step_relative_to(@slot_of(name), relation)
    :between(first, last) => step_between(@slot_of(first), @slot_of(last))
  }
}

fn step_between(first: Slot, last: Slot) -> Step {
  Step { start: :end_of(first), end: :start_of(last), tests: [:ends_before(last)] }
}

fn step_relative_to(anchor: Slot, relation: Relation) -> Step {
  match relation {
    :at => Step { start: :start_of(anchor), end: :end_of(anchor), reach: :first }
    :at_or_below => Step { start: :start_of(anchor), end: :end_of(anchor) }
    :below => Step { start: :children_of(anchor), end: :end_of(anchor) }
    :around => Step {
      start: :tree_start,
      end: :start_of(anchor),
      tests: [:ends_after_start(anchor)],
    }
    :before => Step { start: :tree_start, end: :start_of(anchor), tests: [:ends_before(anchor)] }
    :after => Step { start: :end_of(anchor), end: :tree_end }
  }
}

fn Draft.pieces_for(self, phrases: [Phrase]) -> List<Piece> {
  claim if succeeds { are_pieces_for(result, phrases, @slots) }

  var pieces = List<Piece>()
  for phrase in phrases {
    pieces.push(match phrase {
      :words(words) => :words(words)
      :placeholder(name) => :quote(@slot_of(name))
    })
  }

  pieces
}

fn Draft.related_places_for(self, written: [WrittenRelatedPlace]) -> List<CompiledRelatedPlace> {
  claim if succeeds { are_related_places_for(result, written, @slots) }

  var compiled = List<CompiledRelatedPlace>()
  for line in written {
    compiled.push(CompiledRelatedPlace {
      slot: @slot_of(line.anchor),
      text: @pieces_for(line.text),
    })
  }

  compiled
}

fn Draft.slot_of(self, name: Name) -> Slot {
  @slots.get(name.text) else fail Mistake {
    offset: name.offset,
    message: "the match doesn't always say what {name.text} is",
  }
}
