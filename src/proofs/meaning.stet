// Shows that choosing a plan's nodes one at a time is the same as choosing them all at once.
part of meaning

pub spec data Selection { nodes: List<Size> }

pub proof fn match_completes(tree: Tree, plan: Plan, outer: [Size], own: [Size], done: Int) {
  require is_inner_match(tree, plan, outer, own), 0 <= done <= own.size
  claim can_complete(tree, plan, done, outer + own[..done])
  decreases own.size - done

  if done < own.size {
    match_completes(tree, plan, outer, own, done + 1)
    prove outer + own[..done] + [own[done]] == outer + own[..done + 1]
  }
}

pub proof fn completion_is_match(tree: Tree, plan: Plan, outer: [Size], begun: [Size]) {
  require begun.size <= plan.steps.size, can_complete(tree, plan, begun.size, outer + begun)
  require every at, node in begun { fits(tree, plan.steps[at], outer + begun[..at], node) }
  claim any whole: Selection {
    begun.is_prefix_of(whole.nodes) and is_inner_match(tree, plan, outer, whole.nodes)
  }

  decreases plan.steps.size - begun.size

  if begun.size == plan.steps.size {
    selects(tree, plan, outer, Selection { nodes: begun })
  } else {
    prove every node: Size {
      if fits(tree, plan.steps[begun.size], outer + begun, node)
          and can_complete(tree, plan, begun.size + 1, outer + begun + [node]) {
        any whole: Selection {
          begun.is_prefix_of(whole.nodes) and is_inner_match(tree, plan, outer, whole.nodes)
        }
      }
    } by {
      prove outer + begun + [node] == outer + (begun + [node])
      completion_is_match(tree, plan, outer, begun + [node])
    }
  }
}

proof fn selects(tree: Tree, plan: Plan, outer: [Size], own: Selection) {
  require is_inner_match(tree, plan, outer, own.nodes)
  claim any whole: Selection {
    own.nodes.is_prefix_of(whole.nodes) and is_inner_match(tree, plan, outer, whole.nodes)
  }
}
