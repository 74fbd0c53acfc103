// Lemmas about suppressing rules in their order of search, and about their limits.
part of search

proof fn specifics_come_first(
  rules: [CompiledRule],
  order: [Size],
  tree: Tree,
  turn: Size,
  place: Size,
) {
  require is_safe_order(rules, order), turn < order.size
  claim applies(rules, tree, order[turn], place)
    == (matches_at(tree, rules[order[turn]].forms, place)
      and not is_suppressed_by(order[..turn], rules, tree, order[turn], place))
}

proof fn counts_grow(rules: [CompiledRule], tree: Tree, rule: Size, earlier: Size, later: Size) {
  claim if earlier < later {
    count_before(rules, tree, rule, earlier) + Int(applies(rules, tree, rule, earlier))
      <= count_before(rules, tree, rule, later)
      <= count_before(rules, tree, rule, earlier) + later - earlier
  }

  decreases later

  if earlier < later { counts_grow(rules, tree, rule, earlier, later - 1) }
}

// Says that just the first `count` of some places are before `end`.
spec fn is_count_below(count: Int, places: [Size], end: Size) -> Bool {
  count <= places.size and every at, place in places { (place < end) == (at < count) }
}

proof fn places_are_counted(
  rules: [CompiledRule],
  tree: Tree,
  rule: Size,
  places: [Size],
  end: Size,
) {
  require every j, later in places {
    every i in 0..j { places[i] < later }
  }

  require every place in 0..end { places.has(place) == applies(rules, tree, rule, place) }
  claim is_count_below(count_before(rules, tree, rule, end), places, end)
  decreases end

  if end > 0 { places_are_counted(rules, tree, rule, places, end - 1) }
}

// Each of a rule's findings has a different count before it, and all of those are under the limit.
pub proof fn findings_keep_limit(
  rules: [CompiledRule],
  tree: Tree,
  findings: [Finding],
  rule: Size,
) {
  require rule < rules.size, has_no_repeats(findings)
  require every finding in findings { is_wanted(rules, tree, finding.rule, finding.place) }
  claim if rules[rule].limit is some(limit) {
    findings.count(finding => finding.rule == rule) <= limit
  }

  if rules[rule].limit is some(limit) {
    own = findings.filter(finding => finding.rule == rule)
    prove every j, later in own {
      every i in 0..j {
        count_before(rules, tree, rule, own[i].place)
          != count_before(rules, tree, rule, later.place)
      }
    } by {
      counts_grow(rules, tree, rule, own[i].place, later.place)
      counts_grow(rules, tree, rule, later.place, own[i].place)
    }

    pigeonhole_in_range(own, finding => count_before(rules, tree, rule, finding.place), 0, limit)
  }
}
