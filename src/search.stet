// Searches a tree for all of the rules, and decides which hints apply. It never sees a name.
import ./budget { Budget, OutOfSteps }
import ./compile { CompiledRule }
import ./matcher { Match, Matches, find_matches }
import ./tree { Tree }

// A rule, given by its position, that matched at a place.
pub data Finding { rule: Size, priority: Int, place: Size, matched: Match }

pub data Outcome { findings: List<Finding>, unfinished_rules: List<Size>, steps_used: Size }

// Searches for each rule in `order`, until the steps run out.
pub fn search(rules: [CompiledRule], order: [Size], tree: Tree, steps: Size) -> Outcome {
  var budget = Budget(steps), findings = List<Finding>(), unfinished_rules = List<Size>()
  for turn, rule in order {
    var matches: Matches = Map()
    find_matches(tree, rules[rule].forms, edit matches, edit budget) catch OutOfSteps(_) {
      unfinished_rules = order[turn..]
    }

    for place, matched in matches {
      findings.push(Finding { rule, priority: rules[rule].priority, place, matched })
    }

    if not unfinished_rules.is_empty() { break }
  }

  Outcome {
    findings: ranked(without_suppressed(findings, rules)),
    unfinished_rules,
    steps_used: steps - budget.left,
  }
}

fn without_suppressed(findings: [Finding], rules: [CompiledRule]) -> List<Finding> {
  var suppressed = Set<(Size, Size)>()
  for finding in findings {
    for general in rules[finding.rule].generals { suppressed.add((general, finding.place)) }
  }

  findings.filter(finding => not suppressed.has((finding.rule, finding.place)))
}

fn ranked(take findings: List<Finding>) -> List<Finding> {
  findings.sort_with((a, b) => (b.priority, a.place, a.rule) < (a.priority, b.place, b.rule))
  findings
}
