// Shows that a draft keeps up with its pattern. Each change to a draft is claimed to do just what
// src/notation.stet does at that point of the pattern, for any submission and any way to match.
part of compile

// A way to try a draft on a submission. `outer` has the nodes that the plans around it chose.
spec data Scene { subject: Subject, outer: List<Size>, way: Way }

spec fn Scene.chosen(self) -> [Size] { @outer + @way.nodes }

spec fn Scene.node(self, slot: Int) -> Size { @chosen().get(slot) else 0 }

spec fn Scene.holds(self, test: Test, slot: Slot) -> Bool {
  holds(@subject.tree, test, @chosen(), @node(slot))
}

spec fn Scene.fits(self, step: Step, slot: Int) -> Bool {
  opaque
  fits(@subject.tree, step, @chosen(), @node(slot))
}

spec fn Scene.edge(self, edge: Edge) -> Int { edge_at(@subject.tree, edge, @chosen()) }

spec fn Scene.suits(self, draft: Draft, vocabulary: Vocabulary) -> Bool {
  @subject.uses(vocabulary)
    and @outer.size == draft.first_slot
    and agrees(@way, draft.choices.dials)
}

// Reads a draft back as the progress of a way through the pattern.
spec fn Draft.progress(self, scene: Scene) -> Progress {
  Progress {
    fits: all_fit(scene, @first_slot, @steps),
    picks_used: @choices.used,
    nodes_used: @steps.size,
    bound: bindings(@slots, scene.chosen()),
    bans: bans(@gaps, scene),
  }
}

spec fn all_fit(scene: Scene, first_slot: Slot, steps: [Step]) -> Bool {
  opaque
  every at, step in steps { scene.fits(step, first_slot + at) }
}

spec fn bindings(slots: Map<Text, Slot>, chosen: [Size]) -> [Binding] {
  opaque
  slots.entry_list().map(entry => Binding { name: entry.key, node: chosen.get(entry.value) else 0 })
}

spec fn bans(gaps: [Search], scene: Scene) -> [Ban] {
  opaque
  gaps.map(gap => Ban {
    pattern: gap.pattern,
    start: scene.edge(gap.step.start),
    end: scene.edge(gap.step.end),
  })
}

spec fn Draft.slot_count(self) -> Int { @first_slot + @steps.size }

spec fn Draft.continues(self, earlier: Draft) -> Bool {
  @first_slot == earlier.first_slot
    and @steps.size >= earlier.steps.size
    and (@slots.has(here) or not earlier.slots.has(here))
    and extends(@choices.dials, earlier.choices.dials)
}

// Says that `start` is just before a parent's first child, or just after one of its children.
spec fn Draft.is_in_row(self, parent: Slot, start: Edge) -> Bool {
  @first_slot <= parent < @slot_count()
    and (start == :children_of(parent)
      or (start is :end_of(child) and parent < child < @slot_count()))
}

spec fn keeps_words(later: Vocabulary, earlier: Vocabulary) -> Bool {
  every last: Vocabulary {
    if later.is_part_of(last) { earlier.is_part_of(last) }
  }
}

// Says that a step refers only to the slots before a limit.
spec fn is_scoped(step: Step, limit: Int) -> Bool {
  is_edge_scoped(step.start, limit)
    and is_edge_scoped(step.end, limit)
    and every test in step.tests { is_test_scoped(test, limit) }
}

spec fn is_edge_scoped(edge: Edge, limit: Int) -> Bool {
  match edge {
    :tree_start | :tree_end => true
    :start_of(slot) | :children_of(slot) | :end_of(slot) => slot < limit
  }
}

spec fn is_test_scoped(test: Test, limit: Int) -> Bool {
  match test {
    :category(_) | :one_of(_) | :childless => true
    :same_as(slot) | :ends_with(slot) | :ends_before(slot) | :ends_after_start(slot) => slot < limit
  }
}

proof fn binding_is_found(slots: Map<Text, Slot>, chosen: [Size], name: Text) {
  claim if slots.get(name) is some(slot) {
    node_named(bindings(slots, chosen), name) == (chosen.get(slot) else 0)
  } else {
    node_named(bindings(slots, chosen), name) is none
  }
}

proof fn fitting_node_exists(scene: Scene, first_slot: Slot, steps: [Step], slot: Slot) {
  require first_slot <= slot < first_slot + steps.size
  claim if all_fit(scene, first_slot, steps) { scene.node(slot) < scene.subject.tree.marks.size }
}
