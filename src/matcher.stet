// Runs plans over a tree by backtracking. Throughout, `chosen` has a node for each slot so far.
import ./budget { Budget, OutOfSteps }
import ./compile { Form }
import ./plan { Edge, Plan, Slot, Step, Test }
import ./tree { Tree }

// One match of a rule: which of its forms matched, and the node in each slot.
pub data Match { form: Size, chosen: List<Size> }

// A rule's first match at each place.
pub type Matches = Map<Size, Match>

// If the budget runs out, `matches` keeps those that were found by then.
pub fn find_matches(tree: Tree, forms: [Form], edit matches: Matches, edit budget: Budget)
    fails OutOfSteps {
  for form in 0..forms.size {
    var chosen = List<Size>()
    find_places(tree, forms, form, edit chosen, edit matches, edit budget)
  }
}

// Tries every choice for the steps up to the one that chooses the hint's place. The later steps
// only have to succeed once for each place.
fn find_places(
  tree: Tree,
  forms: [Form],
  form: Size,
  edit chosen: List<Size>,
  edit matches: Matches,
  edit budget: Budget,
) fails OutOfSteps {
  plan = forms[form].plan
  slot = chosen.size
  if chosen.get(forms[form].place) is some(place) {
    if matches.has(place) { return }
    if complete(tree, plan, slot, edit chosen, edit budget) {
      matches[place] = Match { form, chosen }
      chosen.truncate(slot)
    }

    return
  }

  step = plan.steps[slot]
  var from = position_of(tree, step.start, chosen)
  while next_fit(tree, step, chosen, from, edit budget) is some(node) {
    chosen.push(node)
    find_places(tree, forms, form, edit chosen, edit matches, edit budget)
    chosen.truncate(slot)
    from = position_after(tree, step, node)
  }
}

// Looks for one way to finish a plan of which `done` steps have their nodes. If there is one, its
// nodes are added to `chosen`.
fn complete(
  tree: Tree,
  plan: Plan,
  done: Size,
  edit chosen: List<Size>,
  edit budget: Budget,
) -> Bool fails OutOfSteps {
  slot = chosen.size
  step = plan.steps.get(done) else {
    for forbidden in plan.absent {
      if complete(tree, forbidden, 0, edit chosen, edit budget) {
        chosen.truncate(slot)
        return false
      }
    }

    return true
  }

  var from = position_of(tree, step.start, chosen)
  while next_fit(tree, step, chosen, from, edit budget) is some(node) {
    chosen.push(node)
    if complete(tree, plan, done + 1, edit chosen, edit budget) { return true }
    chosen.truncate(slot)
    from = position_after(tree, step, node)
  }

  false
}

// Returns the first node that a step can choose, from a position on. Each node that's tried costs a
// step of the budget, and so does finding that there are no more.
fn next_fit(tree: Tree, step: Step, chosen: [Size], from: Size, edit budget: Budget) -> Size? {
  var end = position_of(tree, step.end, chosen), node = from
  if step.reach is :first { end = min(end, position_of(tree, step.start, chosen) + 1) }

  loop {
    budget.spend(1)
    if step.reach is :all { node = skip_misfits(tree, step.tests, chosen, node) }
    if node >= end { return none }
    if passes_all(tree, step.tests, chosen, node, edit budget) { return node }
    node = position_after(tree, step, node)
  }
}

fn position_of(tree: Tree, edge: Edge, chosen: [Size]) -> Size {
  match edge {
    :tree_start => 0
    :tree_end => tree.marks.size
    :start_of(slot) => chosen[slot]
    :children_of(slot) => chosen[slot] + 1
    :end_of(slot) => tree.ends[chosen[slot]]
  }
}

fn position_after(tree: Tree, step: Step, node: Size) -> Size {
  if step.reach is :siblings { tree.ends[node] } else { node + 1 }
}

// Uses the tree's indexes to pass over nodes whose labels rule them out.
fn skip_misfits(tree: Tree, tests: [Test], chosen: [Size], from: Size) -> Size {
  var node = from
  for test in tests {
    if test is :one_of(words) { node = next_word(tree, words, node) }
    if test is :same_as(slot) {
      node = tree.by_symbol.next(tree.marks[chosen[slot]].symbol, node)
    }
  }

  node
}

fn next_word(tree: Tree, words: [Size], from: Size) -> Size {
  var nearest = tree.marks.size
  for word in words { nearest = min(nearest, tree.by_word.next(word, from)) }
  nearest
}

fn passes_all(tree: Tree, tests: [Test], chosen: [Size], node: Size, edit budget: Budget) -> Bool {
  for test in tests {
    if test is :same_as(slot) { budget.spend(comparison_cost(tree, chosen[slot], node)) }
    if not passes(tree, test, chosen, node) { return false }
  }

  true
}

// Only expressions of the same size have their descendants compared.
fn comparison_cost(tree: Tree, a: Size, b: Size) -> Size {
  if tree.size_of(a) == tree.size_of(b) { tree.size_of(a) - 1 } else { 0 }
}

fn passes(tree: Tree, test: Test, chosen: [Size], node: Size) -> Bool {
  match test {
    :category(category) => tree.marks[node].category == category
    :one_of(words) => words.has(tree.marks[node].word)
    :same_as(slot) => tree.are_identical(chosen[slot], node)
    :childless => tree.size_of(node) == 1
    :ends_with(slot) => tree.ends[node] == tree.ends[chosen[slot]]
    :ends_before(slot) => tree.ends[node] <= chosen[slot]
    :ends_after_start(slot) => tree.ends[node] > chosen[slot]
  }
}
