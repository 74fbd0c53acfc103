// Shows that choosing a plan's nodes one at a time is the same as choosing them all at once.
part of meaning

pub spec data Selection { nodes: List<Size> }

pub proof fn match_completes(tree: Tree, plan: Plan, outer: [Size], own: [Size], done: Int) {
  require is_inner_match(tree, plan, outer, own), 0 <= done <= own.size
  claim can_complete(tree, plan, done, outer + own[..done])
  decreases own.size - done

  if done < own.size { match_completes(tree, plan, outer, own, done + 1) }
}

pub proof fn completion_is_match(tree: Tree, plan: Plan, outer: [Size], begun: [Size]) {
  require begun.size <= plan.steps.size, can_complete(tree, plan, begun.size, outer + begun)
  require every at, node in begun { fits(tree, plan.steps[at], outer + begun[..at], node) }
  claim any whole: Selection {
    begun.is_prefix_of(whole.nodes) and is_inner_match(tree, plan, outer, whole.nodes)
  }

  decreases plan.steps.size - begun.size

  if begun.size == plan.steps.size {
    selects(tree, plan, outer, Selection { nodes: begun })
  } else {
    prove every node: Size {
      if fits(tree, plan.steps[begun.size], outer + begun, node)
          and can_complete(tree, plan, begun.size + 1, outer + begun + [node]) {
        any whole: Selection {
          begun.is_prefix_of(whole.nodes) and is_inner_match(tree, plan, outer, whole.nodes)
        }
      }
    } by {
      prove outer + begun + [node] == outer + (begun + [node])
      completion_is_match(tree, plan, outer, begun + [node])
    }
  }
}

proof fn selects(tree: Tree, plan: Plan, outer: [Size], own: Selection) {
  require is_inner_match(tree, plan, outer, own.nodes)
  claim any whole: Selection {
    own.nodes.is_prefix_of(whole.nodes) and is_inner_match(tree, plan, outer, whole.nodes)
  }
}

pub proof fn match_reaches(tree: Tree, form: Form, chosen: [Size], done: Int) {
  require is_inner_match(tree, form.plan, [], chosen),
    form.place < chosen.size,
    0 <= done <= chosen.size
  claim can_reach(tree, form, chosen[..done], chosen[form.place])
  decreases chosen.size - done

  if form.place < done {
    match_completes(tree, form.plan, [], chosen, done)
  } else {
    match_reaches(tree, form, chosen, done + 1)
  }
}

pub proof fn reached_place_has_match(tree: Tree, form: Form, begun: [Size], place: Size) {
  require begun.size <= form.plan.steps.size, can_reach(tree, form, begun, place)
  require every at, node in begun { fits(tree, form.plan.steps[at], begun[..at], node) }
  claim any whole: Selection {
    is_inner_match(tree, form.plan, [], whole.nodes) and whole.nodes.get(form.place) == place
  }

  decreases form.plan.steps.size - begun.size

  if form.place < begun.size {
    completion_is_match(tree, form.plan, [], begun)
  } else if begun.size < form.plan.steps.size {
    prove every node: Size {
      if fits(tree, form.plan.steps[begun.size], begun, node)
          and can_reach(tree, form, begun + [node], place) {
        any whole: Selection {
          is_inner_match(tree, form.plan, [], whole.nodes) and whole.nodes.get(form.place) == place
        }
      }
    } by {
      reached_place_has_match(tree, form, begun + [node], place)
    }
  }
}

// A hint never points before the node at which its match begins.
pub proof fn place_follows_root(tree: Tree, form: Form, begun: [Size], place: Size) {
  require begun.size > 0, every node in begun { begun[0] <= node < tree.marks.size }
  claim if can_reach(tree, form, begun, place) { begun[0] <= place }
  decreases form.plan.steps.size - begun.size

  if begun.size <= form.place and begun.size < form.plan.steps.size {
    prove every node: Size {
      if fits(tree, form.plan.steps[begun.size], begun, node)
          and can_reach(tree, form, begun + [node], place) {
        begun[0] <= place
      }
    } by {
      place_follows_root(tree, form, begun + [node], place)
    }
  }
}
