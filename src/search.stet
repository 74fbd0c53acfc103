// Searches a tree for all of the rules, and decides which hints apply. It never sees a name.
import ./budget { Budget, OutOfSteps }
import ./compile { CompiledRule }
import ./matcher { Match, Matches, find_matches }
import ./tree { Tree }

// A rule, given by its position, that matched at a place.
pub data Finding { rule: Size, priority: Int, place: Size, matched: Match }

// The first `finished_rules` rules were searched for in full.
pub data Outcome { findings: List<Finding>, finished_rules: Size, steps_used: Size }

// Searches for each rule in turn, until the steps run out.
pub fn search(rules: [CompiledRule], tree: Tree, steps: Size) -> Outcome {
  var budget = Budget(steps), findings = List<Finding>(), finished_rules = 0
  for at, rule in rules {
    var matches: Matches = Map(), is_finished = true
    find_matches(tree, rule.forms, edit matches, edit budget) catch OutOfSteps(_) {
      is_finished = false
    }

    for place, matched in matches {
      findings.push(Finding { rule: at, priority: rule.priority, place, matched })
    }

    if not is_finished { break }
    finished_rules += 1
  }

  Outcome { findings: ranked(findings), finished_rules, steps_used: steps - budget.left }
}

fn ranked(take findings: List<Finding>) -> List<Finding> {
  findings.sort_with((a, b) => (b.priority, a.place) < (a.priority, b.place))
  findings
}
