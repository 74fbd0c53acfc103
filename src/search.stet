// Searches a tree for all of the rules, and decides which hints apply. It never sees a name.
part proofs/search

import ./budget { Budget, OutOfSteps }
import ./compile { CompiledRule }
import ./matcher { KnownPlaces, Match, Matches, find_matches }
import ./meaning { matches_at }
import ./refinement { is_safe_order, is_transitive }
import ./tree { Tree }

// A rule, given by its position, that matched at a place.
pub data Finding { rule: Size, priority: Int, place: Size, matched: Match }

pub data Outcome { findings: List<Finding>, unfinished_rules: List<Size>, steps_used: Size }

// A hint applies where its rule matches and no more specific one does.
pub spec fn applies(rules: [CompiledRule], tree: Tree, rule: Size, place: Size) -> Bool {
  rule < rules.size and matches_at(tree, rules[rule].forms, place) and not any other in rules {
    other.generals.has(rule) and matches_at(tree, other.forms, place)
  }
}

// A hint is wanted if it applies, and its rule's earlier ones haven't used up its limit.
pub spec fn is_wanted(rules: [CompiledRule], tree: Tree, rule: Size, place: Size) -> Bool {
  applies(rules, tree, rule, place) and has_room(rules, tree, rule, place)
}

spec fn has_room(rules: [CompiledRule], tree: Tree, rule: Size, place: Size) -> Bool {
  limit = rules.get(rule)?.limit else return true
  count_before(rules, tree, rule, place) < limit
}

// Counts the earlier places at which a rule applies.
pub spec fn count_before(rules: [CompiledRule], tree: Tree, rule: Size, place: Size) -> Int {
  claim result >= 0
  decreases place

  if place == 0 { return 0 }
  count_before(rules, tree, rule, place - 1) + Int(applies(rules, tree, rule, place - 1))
}

pub spec fn Finding.is_real(self, rules: [CompiledRule], tree: Tree) -> Bool {
  opaque
  rule = rules.get(@rule) else return false
  @priority == rule.priority
    and matches_at(tree, rule.forms, @place)
    and @matched.is_real(tree, rule.forms, @place)
    and @matched.is_first(tree, rule.forms, @place)
}

pub spec fn includes(findings: [Finding], rule: Size, place: Size) -> Bool {
  any finding in findings { finding.rule == rule and finding.place == place }
}

// Ties go by place, and then by the rules' order in their file.
pub spec fn is_ranked(findings: [Finding]) -> Bool {
  every j, later in findings {
    every i in 0..j { findings[i].outranks(later) }
  }
}

spec fn Finding.outranks(self, other: Finding) -> Bool {
  if @priority != other.priority { return @priority > other.priority }
  @place < other.place or (@place == other.place and @rule < other.rule)
}

pub spec fn has_no_repeats(findings: [Finding]) -> Bool {
  every j, later in findings {
    every i in 0..j {
      findings[i].rule != later.rule or findings[i].place != later.place
    }
  }
}

pub fn search(rules: [CompiledRule], order: [Size], tree: Tree, steps: Size) -> Outcome {
  proved require is_safe_order(rules, order), is_transitive(rules)

  // Every hint is wanted, even if the search didn't finish.
  claim every finding in result.findings {
    finding.is_real(rules, tree) and is_wanted(rules, tree, finding.rule, finding.place)
  }

  // A hint that's wanted is given, unless its rule is reported as unfinished.
  claim every rule: Size {
    every place: Size {
      if is_wanted(rules, tree, rule, place) {
        includes(result.findings, rule, place) or result.unfinished_rules.has(rule)
      }
    }
  }

  // It keeps to its budget, and doesn't give up while it has steps left.
  claim result.steps_used <= steps
  claim result.unfinished_rules.is_empty() or result.steps_used == steps
  claim is_ranked(result.findings), has_no_repeats(result.findings)

  all = find_all(rules, order, tree, steps)
  Outcome { ..all, findings: ranked(all.findings) }
}

// Pairs of a rule and a place at which a more specific rule has matched.
type Suppressed = Set<(Size, Size)>

// Searches for each rule in `order`, until the steps run out.
fn find_all(rules: [CompiledRule], order: [Size], tree: Tree, steps: Size) -> Outcome {
  proved require is_safe_order(rules, order), is_transitive(rules)
  claim every finding in result.findings {
    finding.is_real(rules, tree) and is_wanted(rules, tree, finding.rule, finding.place)
  }

  claim every rule in order {
    result.unfinished_rules.has(rule) or has_all(result.findings, rules, tree, rule)
  }

  claim result.steps_used <= steps
  claim result.unfinished_rules.is_empty() or result.steps_used == steps
  claim has_no_repeats(result.findings)

  var budget = Budget(steps), findings = List<Finding>(), suppressed: Suppressed = Set()
  for turn, rule in order {
    invariant every finding in findings {
      finding.is_real(rules, tree) and is_wanted(rules, tree, finding.rule, finding.place)
    }

    invariant has_no_repeats(findings),
      every finding in findings { order[..turn].has(finding.rule) }
    invariant every past in order[..turn] { has_all(findings, rules, tree, past) }
    invariant every general: Size {
      every place: Size {
        suppressed.has((general, place))
          == is_suppressed_by(order[..turn], rules, tree, general, place)
      }
    }

    prove every place: Size {
      applies(rules, tree, rule, place)
        == (matches_at(tree, rules[rule].forms, place) and not suppressed.has((rule, place)))
    } by {
      specifics_come_first(rules, order, tree, turn, place)
    }

    known = find_unsuppressed(rules, tree, rule, suppressed, edit budget)
    findings.append(findings_within_limit(rules, tree, rule, known))

    // Matches past the limit still suppress, or general hints would take their places.
    if not known.is_finished
        or not suppress(rules[rule].generals, known.matches, edit suppressed, edit budget) {
      return Outcome { findings, unfinished_rules: order[turn..], steps_used: steps - budget.left }
    }
  }

  Outcome { findings, unfinished_rules: [], steps_used: steps - budget.left }
}

// Finds the places where a rule applies. A suppressed match is just dropped. It has nothing left to
// suppress, since the rule that refines this one also refines all of its generals.
fn find_unsuppressed(
  rules: [CompiledRule],
  tree: Tree,
  rule: Size,
  suppressed: Suppressed,
  edit budget: Budget,
) -> KnownPlaces {
  proved require rule < rules.size
  proved require every place: Size {
    applies(rules, tree, rule, place)
      == (matches_at(tree, rules[rule].forms, place) and not suppressed.has((rule, place)))
  }

  claim is_where_rule_applies(result, rules, tree, rule)
  claim budget.left <= old budget.left, result.is_finished or budget.left == 0

  var known = find_matches(tree, rules[rule].forms, edit budget)
  known.matches.retain((place, _) => not suppressed.has((rule, place)))
  known
}

// Says that a rule applies at each known place, and at no other that's settled.
spec fn is_where_rule_applies(
  known: KnownPlaces,
  rules: [CompiledRule],
  tree: Tree,
  rule: Size,
) -> Bool {
  rule < rules.size
    and every place, found in known.matches {
      applies(rules, tree, rule, place)
        and found.is_real(tree, rules[rule].forms, place)
        and found.is_first(tree, rules[rule].forms, place)
    }
    and every place: Size {
      if (place < known.settled or known.is_finished) and applies(rules, tree, rule, place) {
        known.matches.has(place)
      }
    }
    and if known.is_finished { known.settled == tree.marks.size }
}

fn findings_within_limit(
  rules: [CompiledRule],
  tree: Tree,
  rule: Size,
  known: KnownPlaces,
) -> List<Finding> {
  proved require is_where_rule_applies(known, rules, tree, rule)
  claim every finding in result {
    finding.rule == rule
      and finding.is_real(rules, tree)
      and is_wanted(rules, tree, rule, finding.place)
  }

  claim has_no_repeats(result), if known.is_finished { has_all(result, rules, tree, rule) }
  claim every place, _ in known.matches {
    if place < cutoff_for(rules, tree, rule, known) { includes(result, rule, place) }
  }

  cutoff = cutoff_for(rules, tree, rule, known)
  priority = rules[rule].priority
  known.matches.filter_map((place, matched) => {
    if place < cutoff { Finding { rule, priority, place, matched } } else { none }
  })
}

// Returns the place before which a rule's hints are sure to be within its limit. From `settled` on,
// a search that ran out of steps may have missed matches, so each of those nodes counts as one.
fn cutoff_for(rules: [CompiledRule], tree: Tree, rule: Size, known: KnownPlaces) -> Size {
  proved require is_where_rule_applies(known, rules, tree, rule)
  claim every place in 0..result { has_room(rules, tree, rule, place) } by {
    counts_grow(rules, tree, rule, known.settled, place)
  }

  claim every place in result..tree.marks.size {
    if known.settled == tree.marks.size { not has_room(rules, tree, rule, place) }
  }

  limit = rules[rule].limit else return tree.marks.size
  settled = known.settled
  sure = known.matches.keys().filter(place => place < settled).sorted()
  prove every place in 0..=settled {
    is_count_below(count_before(rules, tree, rule, place), sure, place)
  } by {
    places_are_counted(rules, tree, rule, sure, place)
  }

  if sure.get(limit - 1) is some(last) { return last + 1 }
  settled + min(limit - sure.size, tree.marks.size - settled)
}

spec fn has_all(findings: [Finding], rules: [CompiledRule], tree: Tree, rule: Size) -> Bool {
  every place: Size {
    if is_wanted(rules, tree, rule, place) { includes(findings, rule, place) }
  }
}

spec fn is_suppressed_by(
  searched: [Size],
  rules: [CompiledRule],
  tree: Tree,
  general: Size,
  place: Size,
) -> Bool {
  any rule in searched {
    rule < rules.size
      and rules[rule].generals.has(general)
      and matches_at(tree, rules[rule].forms, place)
  }
}

// Suppresses each general rule at each place, for a step each. Returns false if the steps ran out.
fn suppress(
  generals: [Size],
  matches: Matches,
  edit suppressed: Suppressed,
  edit budget: Budget,
) -> Bool {
  claim if result {
    every general: Size {
      every place: Size {
        suppressed.has((general, place))
          == ((old suppressed).has((general, place))
            or (generals.has(general) and matches.has(place)))
      }
    }
  }

  claim if result {
    budget.left == old budget.left - generals.size * matches.size
  }

  claim budget.left <= old budget.left, result or budget.left == 0

  for place, _ in matches {
    budget.spend(generals.size) catch OutOfSteps(_) { return false }
    suppressed.extend(generals.map(general => (general, place)))
  }

  true
}

fn ranked(take findings: List<Finding>) -> List<Finding> {
  proved require has_no_repeats(findings)
  claim is_ranked(result), has_no_repeats(result), is_permutation(result, old findings)

  findings.sort_with((a, b) => (b.priority, a.place, a.rule) < (a.priority, b.place, b.rule))
  findings
}
