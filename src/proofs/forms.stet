// Shows that a compiled rule's forms match just where the written rule does.
part of compile

// Says that a form has the same matches as a rule, among the ways that take its alternatives.
spec fn is_form_of(form: Form, rule: Rule, vocabulary: Vocabulary) -> Bool {
  every scene: Scene {
    if scene.subject.uses(vocabulary) { scene.reads_alike(form, rule) }
  }
}

spec fn Scene.reads_alike(self, form: Form, rule: Rule) -> Bool {
  opaque
  nodes = @subject.nodes
  if not @outer.is_empty() or not agrees(@way, form.choices.dials) { return true }
  if not is_inner_match(@subject.tree, form.plan, [], @way.nodes) {
    return not is_rule_match(nodes, @way, rule)
  }

  is_rule_match(nodes, @way, rule)
    and form.place < @way.nodes.size
    and node_for(nodes, @way, rule, here) == @way.nodes[form.place]
    and quotes_alike(form.message, rule.message, @way.nodes, trace_rule(nodes, @way, rule).bound)
    and related_places_alike(
      form.related,
      rule.related,
      @way.nodes,
      trace_rule(nodes, @way, rule).bound,
    )
}

// Says that some compiled related places have the nodes and the texts of a rule's `see` lines.
pub spec fn related_places_alike(
  compiled: [CompiledRelatedPlace],
  written: [WrittenRelatedPlace],
  chosen: [Size],
  bound: [Binding],
) -> Bool {
  compiled.size == written.size and every at, line in written {
    node_named(bound, line.anchor.text) == (chosen.get(compiled[at].slot) else 0)
      and quotes_alike(compiled[at].text, line.text, chosen, bound)
  }
}

// Says that a message's pieces have its words, and quote the nodes that its placeholders stand for.
pub spec fn quotes_alike(
  pieces: [Piece],
  phrases: [Phrase],
  chosen: [Size],
  bound: [Binding],
) -> Bool {
  pieces.size == phrases.size and every at, phrase in phrases {
    match phrase {
      :words(words) => pieces[at] == :words(words)
      :placeholder(name) =>
        pieces[at] is :quote(slot) and node_named(bound, name.text) == (chosen.get(slot) else 0)
    }
  }
}

spec fn are_related_places_for(
  compiled: [CompiledRelatedPlace],
  written: [WrittenRelatedPlace],
  slots: Map<Text, Slot>,
) -> Bool {
  compiled.size == written.size and every at, related in compiled {
    slots.get(written[at].anchor.text) == related.slot
      and are_pieces_for(related.text, written[at].text, slots)
  }
}

spec fn are_pieces_for(pieces: [Piece], phrases: [Phrase], slots: Map<Text, Slot>) -> Bool {
  pieces.size == phrases.size
    and every at, piece in pieces { is_piece_for(piece, phrases[at], slots) }
}

spec fn is_piece_for(piece: Piece, phrase: Phrase, slots: Map<Text, Slot>) -> Bool {
  match phrase {
    :words(words) => piece == :words(words)
    :placeholder(name) => piece is :quote(slot) and slots.get(name.text) == slot
  }
}

// Says that a step chooses among just the nodes of a region, once a draft's steps have theirs.
spec fn is_step_for(step: Step, region: Region, draft: Draft) -> Bool {
  is_scoped(step, draft.slot_count()) and every scene: Scene {
    every node: Size { scene.chooses_region(step, region, draft, node) }
  }
}

spec fn Scene.chooses_region(self, step: Step, region: Region, draft: Draft, node: Size) -> Bool {
  found = draft.progress(self)
  if not (@subject.is_sound() and draft.first_slot == 0 and found.fits) { return true }
  fits(@subject.tree, step, @chosen(), node)
    == (node < @subject.nodes.size and is_in(@subject.nodes, region, found.bound, node))
}

proof fn anchor_is_found(scene: Scene, draft: Draft, name: Name) {
  spec found = draft.progress(scene)
  claim if scene.subject.is_sound()
      and draft.first_slot == 0
      and found.fits
      and draft.slots.get(name.text) is some(slot) {
    node_named(found.bound, name.text) == scene.node(slot)
      and scene.node(slot) < scene.subject.nodes.size
      and scene.edge(:end_of(slot)) == end_of(scene.subject.nodes, scene.node(slot))
  }
}

spec fn are_searches_for(searches: [Search], absences: [Lookup], draft: Draft) -> Bool {
  searches.size == absences.size and every at, search in searches {
    search.pattern == absences[at].pattern and is_step_for(search.step, absences[at].region, draft)
  }
}

spec fn is_draft_for(draft: Draft, goal: Goal, vocabulary: Vocabulary) -> Bool {
  match goal {
    :rule(rule) => is_placed_draft_of(draft, rule, vocabulary)
    :forbidden(search, first_slot, slots) =>
      draft.first_slot == first_slot and is_draft_of(draft, search, slots, vocabulary)
  }
}

// Says that a draft has followed all of a rule's pattern and evidence, and `here` has its node.
spec fn is_placed_draft_of(draft: Draft, rule: Rule, vocabulary: Vocabulary) -> Bool {
  draft.first_slot == 0 and every scene: Scene {
    if scene.suits(draft, vocabulary) { scene.traces_rule(draft, rule, rule.evidence.size) }
  }
}

// Says that a draft has followed a rule's pattern, and the first `count` lines of its evidence.
spec fn Scene.traces_rule(self, draft: Draft, rule: Rule, count: Int) -> Bool {
  @keeps_up(draft, trace_lines(@subject.nodes, @way, rule, count))
}

// Once a way has failed to fit, the rest of its progress doesn't matter.
spec fn Scene.keeps_up(self, draft: Draft, found: Progress) -> Bool {
  if found.fits { draft.progress(self) == found } else { not draft.progress(self).fits }
}

proof fn rule_is_traced(scene: Scene, draft: Draft, rule: Rule, vocabulary: Vocabulary) {
  require draft.first_slot == 0, scene.suits(draft, vocabulary)
  require is_draft_of(draft, Search { pattern: rule.pattern, step: anywhere }, Map(), vocabulary)

  spec found = trace(scene.subject.nodes, scene.way, rule.pattern, [])
  claim draft.progress(scene).fits == found.fits, if found.fits { draft.progress(scene) == found }
}

proof fn search_judges_absence(scene: Scene, search: Search, absence: Lookup, draft: Draft) {
  require scene.subject.is_sound(), draft.first_slot == 0, draft.progress(scene).fits
  require search.pattern == absence.pattern, is_step_for(search.step, absence.region, draft)
  claim is_absent(scene.subject.nodes, absence, draft.progress(scene).bound)
    == not scene.site().has(search, draft.slots)
}

proof fn pieces_quote_alike(
  pieces: [Piece],
  phrases: [Phrase],
  slots: Map<Text, Slot>,
  chosen: [Size],
) {
  require are_pieces_for(pieces, phrases, slots)
  claim quotes_alike(pieces, phrases, chosen, bindings(slots, chosen))
}

proof fn related_places_are_alike(
  compiled: [CompiledRelatedPlace],
  written: [WrittenRelatedPlace],
  slots: Map<Text, Slot>,
  chosen: [Size],
) {
  require are_related_places_for(compiled, written, slots)
  claim related_places_alike(compiled, written, chosen, bindings(slots, chosen))
}

proof fn form_reads_alike(
  scene: Scene,
  form: Form,
  rule: Rule,
  draft: Draft,
  absences: [Search],
  vocabulary: Vocabulary,
) {
  require scene.subject.uses(vocabulary), is_placed_draft_of(draft, rule, vocabulary)
  require are_searches_for(absences, rule.absences, draft),
    is_finished(form.plan, draft, absences, vocabulary)
  require form.choices.dials == draft.choices.dials, draft.slots.get(here) == form.place
  require are_pieces_for(form.message, rule.message, draft.slots)
  require are_related_places_for(form.related, rule.related, draft.slots)
  claim scene.reads_alike(form, rule)

  nodes = scene.subject.nodes
  found = trace_rule(nodes, scene.way, rule)
  if scene.outer.is_empty() and agrees(scene.way, form.choices.dials) {
    plan_matches_as_draft(scene, form.plan, draft, absences)
    if found.fits {
      prove every at, search in absences {
        is_absent(nodes, rule.absences[at], found.bound)
          == not scene.site().has(search, draft.slots)
      } by {
        search_judges_absence(scene, search, rule.absences[at], draft)
      }

      pieces_quote_alike(form.message, rule.message, draft.slots, scene.way.nodes)
      related_places_are_alike(form.related, rule.related, draft.slots, scene.way.nodes)
    }
  }
}

// Says that a rule was compiled faithfully, for any vocabulary that grows from this one.
pub spec fn is_compiled_from(compiled: CompiledRule, rule: Rule, vocabulary: Vocabulary) -> Bool {
  compiled.name == rule.name.text
    and compiled.priority == rule.priority
    and compiled.limit == rule.limit
    and every j, later in compiled.forms {
      every i in 0..j { comes_before(compiled.forms[i].choices, later.choices) }
    }
    and every form in compiled.forms { is_form_of(form, rule, vocabulary) }
    and every way: Way {
      any form in compiled.forms { agrees(way, form.choices.dials) }
    }
}

// A form's match is one of the written rule's, with the same place and the same quotes.
pub proof fn form_match_is_rule_match(
  subject: Subject,
  compiled: CompiledRule,
  rule: Rule,
  at: Int,
  chosen: [Size],
) {
  require subject.is_sound(),
    is_compiled_from(compiled, rule, subject.vocabulary),
    0 <= at < compiled.forms.size
  require is_inner_match(subject.tree, compiled.forms[at].plan, [], chosen)

  spec form = compiled.forms[at]
  spec way = way_for(form.choices.dials, chosen)
  claim form.place < chosen.size and is_match_at(subject.nodes, way, rule, chosen[form.place])
  claim quotes_alike(form.message, rule.message, chosen, trace_rule(subject.nodes, way, rule).bound)
  claim related_places_alike(
    form.related,
    rule.related,
    chosen,
    trace_rule(subject.nodes, way, rule).bound,
  )

  scene = Scene { subject, outer: [], way }
  prove scene.subject.uses(subject.vocabulary)
}

pub proof fn rule_match_is_form_match(
  subject: Subject,
  compiled: CompiledRule,
  rule: Rule,
  at: Int,
  way: Way,
  place: Size,
) {
  require subject.is_sound(),
    is_compiled_from(compiled, rule, subject.vocabulary),
    0 <= at < compiled.forms.size
  require is_match_at(subject.nodes, way, rule, place),
    agrees(way, compiled.forms[at].choices.dials)

  spec form = compiled.forms[at]
  claim is_inner_match(subject.tree, form.plan, [], way.nodes)
    and way.nodes.get(form.place) == place

  scene = Scene { subject, outer: [], way }
  prove scene.subject.uses(subject.vocabulary)
  prove scene.reads_alike(form, rule)
  unfold scene.reads_alike(form, rule)
}

pub proof fn places_agree(subject: Subject, compiled: CompiledRule, rule: Rule, place: Size) {
  require subject.is_sound(), is_compiled_from(compiled, rule, subject.vocabulary)
  claim matches_at(subject.tree, compiled.forms, place) == points_at(subject.nodes, rule, place)

  prove every at, form in compiled.forms {
    if can_reach(subject.tree, form, [], place) { points_at(subject.nodes, rule, place) }
  } by {
    reached_place_has_match(subject.tree, form, [], place)
    prove every whole: Selection {
      if is_inner_match(subject.tree, form.plan, [], whole.nodes)
          and whole.nodes.get(form.place) == place {
        points_at(subject.nodes, rule, place)
      }
    } by {
      form_match_is_rule_match(subject, compiled, rule, at, whole.nodes)
    }
  }

  prove every way: Way {
    if is_match_at(subject.nodes, way, rule, place) {
      matches_at(subject.tree, compiled.forms, place)
    }
  } by {
    prove every at, form in compiled.forms {
      if agrees(way, form.choices.dials) { can_reach(subject.tree, form, [], place) }
    } by {
      rule_match_is_form_match(subject, compiled, rule, at, way, place)
      match_reaches(subject.tree, form, way.nodes, 0)
    }
  }
}

pub proof fn first_match_is_first_way(
  subject: Subject,
  compiled: CompiledRule,
  rule: Rule,
  found: Match,
  place: Size,
) {
  require subject.is_sound(), is_compiled_from(compiled, rule, subject.vocabulary)
  require found.is_real(subject.tree, compiled.forms, place),
    found.is_first(subject.tree, compiled.forms, place)

  spec way = way_for(compiled.forms[found.form].choices.dials, found.chosen)
  claim is_first_match_at(subject.nodes, way, rule, place)

  form_match_is_rule_match(subject, compiled, rule, found.form, found.chosen)
  prove every other: Way {
    if is_match_at(subject.nodes, other, rule, place) { not other.precedes(way) }
  } by {
    prove every at, form in compiled.forms {
      if agrees(other, form.choices.dials) { not other.precedes(way) }
    } by {
      rule_match_is_form_match(subject, compiled, rule, at, other, place)
      if at < found.form {
        match_reaches(subject.tree, form, other.nodes, 0)
        prove matches_at(subject.tree, compiled.forms[..found.form], place)
      } else if at == found.form {
        prove every slot in 0..other.nodes.size {
          can_reach(subject.tree, form, other.nodes[..slot] + [other.nodes[slot]], place)
        } by {
          match_reaches(subject.tree, form, other.nodes, slot + 1)
        }

        // Within one form, the other way can't come first by its alternatives either.
        prove every dial in 0..max(other.picks.size, way.picks.size) {
          other.pick(dial) >= way.pick(dial)
        }
      } else {
        prove is_after(other, compiled.forms[found.form].choices.dials)
      }
    }
  }
}
