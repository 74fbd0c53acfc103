// What it means for a plan to match, with no indexes, backtracking or budget. The matcher is proved
// to agree with this, so keep the two apart.
part proofs/meaning

import ./compile { Form }
import ./plan { Edge, Plan, Slot, Step, Test }
import ./tree { Tree }

// Says that `chosen` has a node that fits each of a plan's steps, and nothing forbidden is present.
pub spec fn is_match(tree: Tree, plan: Plan, chosen: [Size]) -> Bool {
  chosen.size == plan.steps.size
    and every slot, node in chosen { fits(tree, plan.steps[slot], chosen[..slot], node) }
    and can_complete(tree, plan, plan.steps.size, chosen)
}

// The same for a plan inside others, which have chosen the `outer` nodes.
pub spec fn is_inner_match(tree: Tree, plan: Plan, outer: [Size], own: [Size]) -> Bool {
  own.size == plan.steps.size
    and every at, node in own { fits(tree, plan.steps[at], outer + own[..at], node) }
    and can_complete(tree, plan, plan.steps.size, outer + own)
}

// Says that a plan can still match, when `done` of its steps have their nodes.
pub spec fn can_complete(tree: Tree, plan: Plan, done: Int, chosen: [Size]) -> Bool {
  decreases (count_plans(plan), plan.steps.size - done)

  step = plan.steps.get(done)
    else return every forbidden in plan.absent { not can_complete(tree, forbidden, 0, chosen) }

  any node: Size {
    fits(tree, step, chosen, node) and can_complete(tree, plan, done + 1, chosen + [node])
  }
}

pub spec fn count_plans(plan: Plan) -> Int {
  claim result >= 1

  1 + plan.absent.sum(inner => count_plans(inner))
}

// Says that a form has a match that begins with `chosen`, and whose hint points at `place`.
pub spec fn can_reach(tree: Tree, form: Form, chosen: [Size], place: Size) -> Bool {
  decreases form.plan.steps.size - chosen.size

  if form.place < chosen.size {
    return chosen[form.place] == place and can_complete(tree, form.plan, chosen.size, chosen)
  }

  step = form.plan.steps.get(chosen.size) else return false
  any node: Size {
    fits(tree, step, chosen, node) and can_reach(tree, form, chosen + [node], place)
  }
}

// Says that from slot `from` on, no earlier node would also have led to a match at the place.
pub spec fn has_earliest_nodes(
  tree: Tree,
  form: Form,
  chosen: [Size],
  from: Size,
  place: Size,
) -> Bool {
  every slot in from..min(chosen.size, form.plan.steps.size) {
    every node: Size {
      not (node < chosen[slot]
        and fits(tree, form.plan.steps[slot], chosen[..slot], node)
        and can_reach(tree, form, chosen[..slot] + [node], place))
    }
  }
}

pub spec fn matches_at(tree: Tree, forms: [Form], place: Size) -> Bool {
  any form in forms { can_reach(tree, form, [], place) }
}

pub spec fn fits(tree: Tree, step: Step, chosen: [Size], node: Size) -> Bool {
  start = edge_at(tree, step.start, chosen)
  is_reached = match step.reach {
    :first => node == start
    :siblings => is_outermost(tree, start, node)
    :all => true
  }

  start <= node < edge_at(tree, step.end, chosen)
    and node < tree.marks.size
    and is_reached
    and every test in step.tests { holds(tree, test, chosen, node) }
}

// Says that a node isn't inside any other one from `start` on.
pub spec fn is_outermost(tree: Tree, start: Int, node: Int) -> Bool {
  every earlier in start..node { end_of(tree, earlier) <= node }
}

pub spec fn holds(tree: Tree, test: Test, chosen: [Size], node: Size) -> Bool {
  mark = tree.marks.get(node) else return false
  match test {
    :category(category) => mark.category == category
    :one_of(words) => words.has(mark.word)
    :same_as(slot) => tree.are_same(node_in(chosen, slot), node)
    :childless => end_of(tree, node) == node + 1
    :ends_with(slot) => end_of(tree, node) == end_of(tree, node_in(chosen, slot))
    :ends_before(slot) => end_of(tree, node) <= node_in(chosen, slot)
    :ends_after_start(slot) => end_of(tree, node) > node_in(chosen, slot)
  }
}

pub spec fn edge_at(tree: Tree, edge: Edge, chosen: [Size]) -> Int {
  match edge {
    :tree_start => 0
    :tree_end => tree.marks.size
    :start_of(slot) => node_in(chosen, slot)
    :children_of(slot) => node_in(chosen, slot) + 1
    :end_of(slot) => end_of(tree, node_in(chosen, slot))
  }
}

// A spec needs a value for every input. The matcher would panic where these two give their
// defaults.
pub spec fn node_in(chosen: [Size], slot: Slot) -> Int { chosen.get(slot) else 0 }
pub spec fn end_of(tree: Tree, node: Int) -> Int { tree.ends.get(node) else 0 }
