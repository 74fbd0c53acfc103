// Searches a tree for all of the rules, and decides which hints apply. It never sees a name.
import ./budget { Budget, OutOfSteps }
import ./compile { CompiledRule }
import ./matcher { Match, Matches, find_matches }
import ./meaning { matches_at }
import ./refinement { is_safe_order }
import ./tree { Tree }

// A rule, given by its position, that matched at a place.
pub data Finding { rule: Size, priority: Int, place: Size, matched: Match }

pub data Outcome { findings: List<Finding>, unfinished_rules: List<Size>, steps_used: Size }

// A hint applies where its rule matches and no more specific one does.
pub spec fn applies(rules: [CompiledRule], tree: Tree, rule: Size, place: Size) -> Bool {
  rule < rules.size and matches_at(tree, rules[rule].forms, place) and not any other in rules {
    other.generals.has(rule) and matches_at(tree, other.forms, place)
  }
}

pub spec fn Finding.is_real(self, rules: [CompiledRule], tree: Tree) -> Bool {
  rule = rules.get(@rule) else return false
  @priority == rule.priority
    and matches_at(tree, rule.forms, @place)
    and @matched.is_real(tree, rule.forms, @place)
}

pub spec fn includes(findings: [Finding], rule: Size, place: Size) -> Bool {
  any finding in findings { finding.rule == rule and finding.place == place }
}

pub spec fn is_ranked(findings: [Finding]) -> Bool {
  every j, later in findings {
    every earlier in findings[..j] {
      earlier.priority > later.priority
        or (earlier.priority == later.priority and earlier.place <= later.place)
    }
  }
}

pub fn search(rules: [CompiledRule], order: [Size], tree: Tree, steps: Size) -> Outcome {
  proved require is_safe_order(rules, order)

  // Every hint applies, even if the search didn't finish.
  claim every finding in result.findings {
    finding.is_real(rules, tree) and applies(rules, tree, finding.rule, finding.place)
  }

  // A hint that applies is given, unless its rule is reported as unfinished.
  claim every rule: Size {
    every place: Size {
      if applies(rules, tree, rule, place) {
        includes(result.findings, rule, place) or result.unfinished_rules.has(rule)
      }
    }
  }

  // It keeps to its budget, and doesn't give up while it has steps left.
  claim result.steps_used <= steps
  claim result.unfinished_rules.is_empty() or result.steps_used == steps
  claim is_ranked(result.findings)

  all = find_all(rules, order, tree, steps)
  Outcome { ..all, findings: ranked(without_suppressed(all.findings, rules)) }
}

// Searches for each rule in `order`, until the steps run out.
fn find_all(rules: [CompiledRule], order: [Size], tree: Tree, steps: Size) -> Outcome {
  proved require is_safe_order(rules, order)
  claim every finding in result.findings { finding.is_real(rules, tree) }
  claim every rule in order {
    result.unfinished_rules.has(rule) or has_all(result.findings, rules, tree, rule)
  }

  claim every finding in result.findings {
    every rule in result.unfinished_rules {
      rule < rules.size and not rules[rule].generals.has(finding.rule)
    }
  }

  claim result.steps_used <= steps
  claim result.unfinished_rules.is_empty() or result.steps_used == steps

  var budget = Budget(steps), findings = List<Finding>()
  for turn, rule in order {
    invariant every finding in findings {
      finding.is_real(rules, tree) and order[..turn].has(finding.rule)
    }

    invariant every past in order[..turn] { has_all(findings, rules, tree, past) }

    var matches: Matches = Map(), is_finished = true
    find_matches(tree, rules[rule].forms, edit matches, edit budget) catch OutOfSteps(_) {
      is_finished = false
    }

    priority = rules[rule].priority
    findings.append(matches.map((place, matched) => Finding { rule, priority, place, matched }))
    if not is_finished {
      return Outcome { findings, unfinished_rules: order[turn..], steps_used: steps - budget.left }
    }
  }

  Outcome { findings, unfinished_rules: [], steps_used: steps - budget.left }
}

spec fn has_all(findings: [Finding], rules: [CompiledRule], tree: Tree, rule: Size) -> Bool {
  rule < rules.size and every place: Size {
    if matches_at(tree, rules[rule].forms, place) { includes(findings, rule, place) }
  }
}

spec fn is_suppressed(findings: [Finding], rules: [CompiledRule], rule: Size, place: Size) -> Bool {
  any other in findings {
    other.place == place and other.rule < rules.size and rules[other.rule].generals.has(rule)
  }
}

fn without_suppressed(findings: [Finding], rules: [CompiledRule]) -> List<Finding> {
  claim every finding in result {
    findings.has(finding) and not is_suppressed(findings, rules, finding.rule, finding.place)
  }

  claim every finding in findings {
    result.has(finding) or is_suppressed(findings, rules, finding.rule, finding.place)
  }

  var suppressed = Set<(Size, Size)>()
  for at, finding in findings {
    invariant every rule: Size {
      every place: Size {
        suppressed.has((rule, place)) == is_suppressed(findings[..at], rules, rule, place)
      }
    }

    suppressed.extend(rules[finding.rule].generals.map(general => (general, finding.place)))
  }

  findings.filter(finding => not suppressed.has((finding.rule, finding.place)))
}

fn ranked(take findings: List<Finding>) -> List<Finding> {
  claim is_ranked(result), is_permutation(result, old findings)

  findings.sort_with((a, b) => (b.priority, a.place, a.rule) < (a.priority, b.place, b.rule))
  findings
}
