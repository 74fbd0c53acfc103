// Runs plans over a tree by backtracking. Throughout, `chosen` has a node for each slot so far.
import ./budget { Budget, OutOfSteps }
import ./compile { Form }
import ./meaning {
  can_complete, can_reach, count_plans, edge_at, fits, has_earliest_nodes, holds, is_match,
  is_outermost, matches_at, place_follows_root,
}
import ./plan { Edge, Plan, Step, Test }
import ./tree { Tree }

// One match of a rule: which of its forms matched, and the node in each slot.
pub data Match { form: Size, chosen: List<Size> }

// A rule's first match at each place.
pub type Matches = Map<Size, Match>

// What's known of a rule's places. If the steps ran out, some matches may be missing, but none at a
// place before `settled`.
pub data KnownPlaces { matches: Matches, settled: Size, is_finished: Bool }

pub spec fn Match.is_real(self, tree: Tree, forms: [Form], place: Size) -> Bool {
  form = forms.get(@form) else return false
  is_match(tree, form.plan, @chosen) and @chosen.get(form.place) == place
}

// Says that no earlier form matches at the place, and that this one can't with earlier nodes.
pub spec fn Match.is_first(self, tree: Tree, forms: [Form], place: Size) -> Bool {
  opaque
  form = forms.get(@form) else return false
  not matches_at(tree, forms[..@form], place) and has_earliest_nodes(tree, form, @chosen, 0, place)
}

// Says that a match is the earliest of those that begin with some nodes.
spec fn Match.is_first_after(
  self,
  tree: Tree,
  forms: [Form],
  form: Size,
  begun: [Size],
  place: Size,
) -> Bool {
  @form == form < forms.size
    and begun.is_prefix_of(@chosen)
    and has_earliest_nodes(tree, forms[form], @chosen, begun.size, place)
}

// Says that the matches are all real, that the `earlier` ones are kept, and that each new one is a
// form's first of those that begin with some nodes.
spec fn has_grown(
  tree: Tree,
  forms: [Form],
  form: Size,
  begun: [Size],
  matches: Matches,
  earlier: Matches,
) -> Bool {
  form < forms.size
    and every place, found in earlier { matches.get(place) == found }
    and every place, found in matches { found.is_real(tree, forms, place) }
    and every place, found in matches {
      earlier.has(place)
        or (can_reach(tree, forms[form], begun, place)
          and found.is_first_after(tree, forms, form, begun, place))
    }
}

// Says that none of a form's matches that begin with some nodes is missing.
spec fn has_all_beginning(tree: Tree, form: Form, begun: [Size], matches: Matches) -> Bool {
  every place: Size {
    if can_reach(tree, form, begun, place) { matches.has(place) }
  }
}

// Says that none of a form's matches is missing at a place before `end`.
spec fn has_all_before(tree: Tree, form: Form, matches: Matches, end: Size) -> Bool {
  every place in 0..end {
    if can_reach(tree, form, [], place) { matches.has(place) }
  }
}

// Looks for all of a rule's matches, until the steps run out.
pub fn find_matches(tree: Tree, forms: [Form], edit budget: Budget) -> KnownPlaces {
  claim terminates
  claim every place, found in result.matches {
    matches_at(tree, forms, place) and found.is_real(tree, forms, place)
  }

  claim every place, found in result.matches { found.is_first(tree, forms, place) }

  claim if result.is_finished {
    every place: Size {
      if matches_at(tree, forms, place) { result.matches.has(place) }
    }
  }

  claim every place in 0..result.settled {
    if matches_at(tree, forms, place) { result.matches.has(place) }
  }

  claim if result.is_finished { result.settled == tree.marks.size }
  claim budget.left <= old budget.left, result.is_finished or budget.left == 0

  var known = KnownPlaces { matches: Map(), settled: 0, is_finished: false }
  for form in 0..forms.size {
    invariant form == forms.size or known.settled == 0, not known.is_finished
    invariant every place, found in known.matches {
      matches_at(tree, forms, place) and found.is_real(tree, forms, place)
    }

    invariant every place, found in known.matches { found.is_first(tree, forms, place) }
    invariant every place: Size {
      if matches_at(tree, forms[..form], place) { known.matches.has(place) }
    }

    try_form(tree, forms, form, edit known, edit budget) catch OutOfSteps(_) { return known }
  }

  KnownPlaces { ..known, settled: tree.marks.size, is_finished: true }
}

// Tries one form at each node where a match of it could begin, in order.
fn try_form(tree: Tree, forms: [Form], form: Size, edit known: KnownPlaces, edit budget: Budget)
    fails OutOfSteps {
  proved require form < forms.size
  proved require every place, found in known.matches { found.is_real(tree, forms, place) }
  claim has_grown(tree, forms, form, [], known.matches, old known.matches)
  claim if succeeds { has_all_beginning(tree, forms[form], [], known.matches) }
  claim known.settled == old known.settled
    or (form == forms.size - 1 and has_all_before(tree, forms[form], known.matches, known.settled))
  claim known.is_finished == old known.is_finished
  claim budget.left <= old budget.left, if fails { budget.left == 0 }
  claim terminates

  // Until the last form, one that hasn't been tried yet could still match at any place.
  can_settle = form == forms.size - 1

  step = forms[form].plan.steps[0]
  var chosen = List<Size>(), from = position_of(tree, step.start, chosen)
  while next_fit(tree, step, chosen, from, edit budget) is some(root) {
    invariant chosen.is_empty(), budget.left <= old budget.left
    invariant has_grown(tree, forms, form, [], known.matches, old known.matches)
    invariant known.settled == old known.settled
      or (can_settle and has_all_before(tree, forms[form], known.matches, known.settled))
    invariant every tried: Size {
      if tried < from and fits(tree, step, [], tried) {
        has_all_beginning(tree, forms[form], [tried], known.matches)
      }
    }

    decreases tree.marks.size - from

    chosen.push(root)
    find_places(tree, forms, form, edit chosen, edit known.matches, edit budget)
    chosen.clear()
    from = position_after(tree, step, root)

    // A hint points inside its match, so matches that begin later can't point before `from`.
    prove every later in 0..tree.marks.size {
      every place: Size {
        if can_reach(tree, forms[form], [later], place) { later <= place }
      }
    } by {
      place_follows_root(tree, forms[form], [later], place)
    }

    if can_settle { known.settled = from }
  }
}

// Tries every choice for the steps up to the one that chooses the hint's place. The later steps
// only have to succeed once for each place.
fn find_places(
  tree: Tree,
  forms: [Form],
  form: Size,
  edit chosen: List<Size>,
  edit matches: Matches,
  edit budget: Budget,
) fails OutOfSteps {
  proved require form < forms.size and chosen.size <= forms[form].plan.steps.size
  proved require every at, node in chosen {
    fits(tree, forms[form].plan.steps[at], chosen[..at], node)
  }

  proved require every node in chosen { node < tree.marks.size }
  proved require every place, found in matches { found.is_real(tree, forms, place) }
  claim has_grown(tree, forms, form, old chosen, matches, old matches)
  claim if succeeds { has_all_beginning(tree, forms[form], old chosen, matches) }
  claim if succeeds { chosen == old chosen }
  claim budget.left <= old budget.left, if fails { budget.left == 0 }
  claim terminates
  decreases forms[form].plan.steps.size - chosen.size

  plan = forms[form].plan
  slot = chosen.size
  if chosen.get(forms[form].place) is some(place) {
    if matches.has(place) { return }
    if complete(tree, plan, slot, edit chosen, edit budget) {
      matches[place] = Match { form, chosen }
      chosen.truncate(slot)
    }

    return
  }

  step = plan.steps[slot]
  var from = position_of(tree, step.start, chosen)
  while next_fit(tree, step, chosen, from, edit budget) is some(node) {
    invariant chosen == old chosen, budget.left <= old budget.left
    invariant has_grown(tree, forms, form, old chosen, matches, old matches)
    invariant every tried: Size {
      if tried < from and fits(tree, step, old chosen, tried) {
        has_all_beginning(tree, forms[form], old chosen + [tried], matches)
      }
    }

    decreases tree.marks.size - from

    chosen.push(node)

    // allow(deep-input): it goes one call deeper for a part of the rule, whatever the tree's size.
    find_places(tree, forms, form, edit chosen, edit matches, edit budget)
    chosen.truncate(slot)
    from = position_after(tree, step, node)
  }
}

// Looks for one way to finish a plan of which `done` steps have their nodes. If there is one, its
// nodes are added to `chosen`.
fn complete(
  tree: Tree,
  plan: Plan,
  done: Size,
  edit chosen: List<Size>,
  edit budget: Budget,
) -> Bool fails OutOfSteps {
  proved require done <= plan.steps.size, every node in chosen { node < tree.marks.size }
  claim if succeeds { result == can_complete(tree, plan, done, old chosen) }
  claim if succeeds and not result { chosen == old chosen }
  claim if succeeds and result { is_completion(tree, plan, done, old chosen, chosen) }
  claim if succeeds and result { is_earliest_completion(tree, plan, done, old chosen, chosen) }
  claim budget.left <= old budget.left, if fails { budget.left == 0 }
  claim terminates
  decreases (count_plans(plan), plan.steps.size - done)

  slot = chosen.size
  step = plan.steps.get(done) else {
    for forbidden in plan.absent {
      // allow(deep-input): the rule's parts limit its depth, whatever the tree's size.
      if complete(tree, forbidden, 0, edit chosen, edit budget) {
        chosen.truncate(slot)
        return false
      }
    }

    return true
  }

  var from = position_of(tree, step.start, chosen)
  while next_fit(tree, step, chosen, from, edit budget) is some(node) {
    invariant chosen == old chosen, budget.left <= old budget.left
    invariant every tried: Size {
      if tried < from and fits(tree, step, old chosen, tried) {
        not can_complete(tree, plan, done + 1, old chosen + [tried])
      }
    }

    chosen.push(node)
    if complete(tree, plan, done + 1, edit chosen, edit budget) { return true }
    chosen.truncate(slot)
    from = position_after(tree, step, node)
  }

  false
}

spec fn is_completion(tree: Tree, plan: Plan, done: Size, begun: [Size], whole: [Size]) -> Bool {
  begun.is_prefix_of(whole)
    and whole.size - begun.size == plan.steps.size - done
    and every slot in begun.size..whole.size {
      fits(tree, plan.steps[done + slot - begun.size], whole[..slot], whole[slot])
    }
    and can_complete(tree, plan, plan.steps.size, whole)
}

spec fn is_earliest_completion(
  tree: Tree,
  plan: Plan,
  done: Size,
  begun: [Size],
  whole: [Size],
) -> Bool {
  every slot in begun.size..min(whole.size, begun.size + plan.steps.size - done) {
    at = done + slot - begun.size
    every node: Size {
      not (node < whole[slot]
        and fits(tree, plan.steps[at], whole[..slot], node)
        and can_complete(tree, plan, at + 1, whole[..slot] + [node]))
    }
  }
}

spec fn can_resume(tree: Tree, step: Step, chosen: [Size], from: Size) -> Bool {
  start = edge_at(tree, step.start, chosen)
  start <= from <= tree.marks.size
    and (step.reach is not :siblings or is_outermost(tree, start, from))
}

// Returns the first node that a step can choose, from a position on. Each node that's tried costs a
// step of the budget, and so does finding that there are no more.
fn next_fit(tree: Tree, step: Step, chosen: [Size], from: Size, edit budget: Budget) -> Size? {
  proved require can_resume(tree, step, chosen, from),
    every node in chosen { node < tree.marks.size }
  claim if succeeds and result is some(found) {
    from <= found < tree.marks.size and fits(tree, step, chosen, found)
  }

  claim if succeeds {
    every other: Size {
      if from <= other and fits(tree, step, chosen, other) {
        result is some(found) and found <= other
      }
    }
  }

  claim budget.left <= old budget.left, if fails { budget.left == 0 }

  var end = position_of(tree, step.end, chosen), node = from
  if step.reach is :first { end = min(end, position_of(tree, step.start, chosen) + 1) }

  loop {
    invariant from <= node, can_resume(tree, step, chosen, node)
    invariant every other: Size {
      if from <= other < node { not fits(tree, step, chosen, other) }
    }

    budget.spend(1)
    if step.reach is :all { node = skip_misfits(tree, step.tests, chosen, node) }
    if node >= end { return none }
    if passes_all(tree, step.tests, chosen, node, edit budget) { return node }
    node = position_after(tree, step, node)
  }
}

fn position_of(tree: Tree, edge: Edge, chosen: [Size]) -> Size {
  claim result == edge_at(tree, edge, chosen)

  match edge {
    :tree_start => 0
    :tree_end => tree.marks.size
    :start_of(slot) => chosen[slot]
    :children_of(slot) => chosen[slot] + 1
    :end_of(slot) => tree.ends[chosen[slot]]
  }
}

fn position_after(tree: Tree, step: Step, node: Size) -> Size {
  if step.reach is :siblings { tree.ends[node] } else { node + 1 }
}

// Uses the tree's indexes to pass over nodes whose labels rule them out.
fn skip_misfits(tree: Tree, tests: [Test], chosen: [Size], from: Size) -> Size {
  proved require from <= tree.marks.size
  claim from <= result
  claim every other: Size {
    if from <= other < result {
      any test in tests { not holds(tree, test, chosen, other) }
    }
  }

  var node = from
  for test in tests {
    if test is :one_of(words) { node = next_word(tree, words, node) }
    if test is :same_as(slot) {
      node = tree.by_symbol.next(tree.marks[chosen[slot]].symbol, node)
    }
  }

  node
}

fn next_word(tree: Tree, words: [Size], from: Size) -> Size {
  claim min(from, tree.marks.size) <= result <= tree.marks.size
  claim every node in from..result { not words.has(tree.marks[node].word) }

  var nearest = tree.marks.size
  for word in words { nearest = min(nearest, tree.by_word.next(word, from)) }

  nearest
}

fn passes_all(tree: Tree, tests: [Test], chosen: [Size], node: Size, edit budget: Budget) -> Bool {
  proved require node < tree.marks.size
  claim if succeeds {
    result == every test in tests { holds(tree, test, chosen, node) }
  }

  claim budget.left <= old budget.left, if fails { budget.left == 0 }

  for test in tests {
    if test is :same_as(slot) { budget.spend(comparison_cost(tree, chosen[slot], node)) }
    if not passes(tree, test, chosen, node) { return false }
  }

  true
}

// Only expressions of the same size have their descendants compared.
fn comparison_cost(tree: Tree, a: Size, b: Size) -> Size {
  if tree.size_of(a) == tree.size_of(b) { tree.size_of(a) - 1 } else { 0 }
}

fn passes(tree: Tree, test: Test, chosen: [Size], node: Size) -> Bool {
  proved require node < tree.marks.size
  claim result == holds(tree, test, chosen, node)

  match test {
    :category(category) => tree.marks[node].category == category
    :one_of(words) => words.has(tree.marks[node].word)
    :same_as(slot) => tree.are_identical(chosen[slot], node)
    :childless => tree.size_of(node) == 1
    :ends_with(slot) => tree.ends[node] == tree.ends[chosen[slot]]
    :ends_before(slot) => tree.ends[node] <= chosen[slot]
    :ends_after_start(slot) => tree.ends[node] > chosen[slot]
  }
}
