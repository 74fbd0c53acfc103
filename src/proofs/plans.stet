// Shows that the plans for a pattern find just what it matches, among all of its alternatives.
part of compile

// A submission, with nodes for all the slots so far.
spec data Site { subject: Subject, chosen: List<Size> }

spec fn Scene.site(self) -> Site { Site { subject: @subject, chosen: @chosen() } }

// Says that a search's pattern matches at one of the nodes that its step can choose.
spec fn Site.has(self, search: Search, slots: Map<Text, Slot>) -> Bool {
  opaque
  any node: Size {
    fits(@subject.tree, search.step, @chosen, node)
      and occurs(@subject.nodes, search.pattern, node, bindings(slots, @chosen))
  }
}

spec fn can_begin(search: Search, first_slot: Int, slots: Map<Text, Slot>) -> Bool {
  is_scoped(search.step, first_slot) and every _, slot in slots { slot < first_slot }
}

// Says that a draft has followed all of a search's pattern.
spec fn Scene.traces(self, draft: Draft, search: Search, slots: Map<Text, Slot>) -> Bool {
  opaque
  if @outer.size != draft.first_slot or not agrees(@way, draft.choices.dials) { return true }
  if not fits(@subject.tree, search.step, @outer, @way.node(0)) {
    return not draft.progress(self).fits
  }

  draft.progress(self) == trace(@subject.nodes, @way, search.pattern, bindings(slots, @outer))
}

// Says that a plan forbids just what a draft's gaps and some absences do.
spec fn Site.judges(self, plan: Plan, draft: Draft, absences: [Search]) -> Bool {
  opaque
  @chosen.size != draft.slot_count()
    or can_complete(@subject.tree, plan, plan.steps.size, @chosen)
      == (@lacks(draft.gaps, draft.slots) and @lacks(absences, draft.slots))
}

spec fn Site.lacks(self, searches: [Search], slots: Map<Text, Slot>) -> Bool {
  every search in searches { not @has(search, slots) }
}

spec fn Site.can_match(self, plans: [Plan]) -> Bool {
  any plan in plans { can_complete(@subject.tree, plan, 0, @chosen) }
}

spec fn covers(drafts: [Draft], way: Way) -> Bool {
  any draft in drafts { agrees(way, draft.choices.dials) }
}

proof fn later_nodes_are_unseen(
  tree: Tree,
  step: Step,
  chosen: [Size],
  longer: [Size],
  node: Size,
) {
  require is_scoped(step, chosen.size), chosen.is_prefix_of(longer)
  claim fits(tree, step, longer, node) == fits(tree, step, chosen, node)
}

// `begun` is a new draft with just the search's step, and `draft` has gone on through its pattern.
proof fn whole_pattern_is_traced(
  scene: Scene,
  begun: Draft,
  draft: Draft,
  search: Search,
  slots: Map<Text, Slot>,
) {
  require scene.subject.is_sound(), can_begin(search, draft.first_slot, slots)
  require begun.first_slot == draft.first_slot, begun.steps == [search.step], begun.gaps.is_empty()
  require identical(begun.slots, slots), begun.choices.used == 0
  require if scene.outer.size == draft.first_slot and agrees(scene.way, draft.choices.dials) {
    draft.progress(scene) == follow(
      scene.subject.nodes,
      scene.way,
      search.pattern,
      scene.node(draft.first_slot),
      begun.progress(scene),
    )
  }

  claim scene.traces(draft, search, slots)

  if scene.outer.size == draft.first_slot {
    later_nodes_are_unseen(
      scene.subject.tree,
      search.step,
      scene.outer,
      scene.chosen(),
      scene.way.node(0),
    )
    prove bindings(slots, scene.chosen()) == bindings(slots, scene.outer)
  }
}

// Says that a way fits all of a draft, and that nothing forbidden is present.
spec fn Scene.matches(self, draft: Draft, absences: [Search]) -> Bool {
  found = draft.progress(self)
  found.is_all_of(@way)
    and every ban in found.bans { is_kept(@subject.nodes, ban, found.bound) }
    and @site().lacks(absences, draft.slots)
}

proof fn plan_matches_as_draft(scene: Scene, plan: Plan, draft: Draft, absences: [Search]) {
  require scene.subject.is_sound(), scene.outer.size == draft.first_slot
  require plan.steps == draft.steps, scene.site().judges(plan, draft, absences)
  claim is_inner_match(scene.subject.tree, plan, scene.outer, scene.way.nodes)
    == scene.matches(draft, absences)

  if scene.way.nodes.size == draft.steps.size {
    prove every at, step in draft.steps {
      scene.fits(step, draft.first_slot + at)
        == fits(scene.subject.tree, step, scene.outer + scene.way.nodes[..at], scene.way.nodes[at])
    }

    prove every at, gap in draft.gaps {
      is_kept(
        scene.subject.nodes,
        bans(draft.gaps, scene)[at],
        bindings(draft.slots, scene.chosen()),
      ) == not scene.site().has(gap, draft.slots)
    }
  }
}

spec fn is_draft_of(
  draft: Draft,
  search: Search,
  slots: Map<Text, Slot>,
  vocabulary: Vocabulary,
) -> Bool {
  every scene: Scene {
    if scene.subject.uses(vocabulary) { scene.traces(draft, search, slots) }
  }
}

spec fn is_finished(plan: Plan, draft: Draft, absences: [Search], vocabulary: Vocabulary) -> Bool {
  plan.steps == draft.steps and every site: Site {
    if site.subject.uses(vocabulary) { site.judges(plan, draft, absences) }
  }
}

spec fn is_occurrence(nodes: [Node], way: Way, pattern: Pattern, bound: [Binding]) -> Bool {
  found = trace(nodes, way, pattern, bound)
  found.is_all_of(way) and every ban in found.bans { is_kept(nodes, ban, found.bound) }
}

proof fn plan_matches_as_pattern(
  site: Site,
  way: Way,
  plan: Plan,
  draft: Draft,
  search: Search,
  slots: Map<Text, Slot>,
  vocabulary: Vocabulary,
) {
  require site.subject.uses(vocabulary),
    site.chosen.size == draft.first_slot,
    agrees(way, draft.choices.dials)
  require is_finished(plan, draft, [], vocabulary), is_draft_of(draft, search, slots, vocabulary)
  claim is_inner_match(site.subject.tree, plan, site.chosen, way.nodes)
    == (fits(site.subject.tree, search.step, site.chosen, way.node(0))
      and is_occurrence(site.subject.nodes, way, search.pattern, bindings(slots, site.chosen)))

  scene = Scene { subject: site.subject, outer: site.chosen, way }
  plan_matches_as_draft(scene, plan, draft, [])
}

proof fn plans_find_pattern(
  site: Site,
  plans: [Plan],
  drafts: [Draft],
  search: Search,
  slots: Map<Text, Slot>,
  vocabulary: Vocabulary,
) {
  require site.subject.uses(vocabulary), plans.size == drafts.size
  require every way: Way { covers(drafts, way) }
  require every at, draft in drafts {
    draft.first_slot == site.chosen.size
      and is_draft_of(draft, search, slots, vocabulary)
      and is_finished(plans[at], draft, [], vocabulary)
  }

  claim site.can_match(plans) == site.has(search, slots)

  tree = site.subject.tree
  bound = bindings(slots, site.chosen)

  // What a plan finds is a match of the pattern.
  prove every at, plan in plans {
    if can_complete(tree, plan, 0, site.chosen) { site.has(search, slots) }
  } by {
    completion_is_match(tree, plan, site.chosen, [])
    prove every own: Selection {
      if is_inner_match(tree, plan, site.chosen, own.nodes) { site.has(search, slots) }
    } by {
      way = way_for(drafts[at].choices.dials, own.nodes)
      plan_matches_as_pattern(site, way, plan, drafts[at], search, slots, vocabulary)
    }
  }

  // Any match of the pattern is found by the plan for its alternatives.
  prove every way: Way {
    if fits(tree, search.step, site.chosen, way.node(0))
        and is_occurrence(site.subject.nodes, way, search.pattern, bound) {
      site.can_match(plans)
    }
  } by {
    prove every at, draft in drafts {
      if agrees(way, draft.choices.dials) { can_complete(tree, plans[at], 0, site.chosen) }
    } by {
      plan_matches_as_pattern(site, way, plans[at], draft, search, slots, vocabulary)
      match_completes(tree, plans[at], site.chosen, way.nodes, 0)
    }
  }
}
