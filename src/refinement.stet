// Works out which rules are more general versions of which. A rule is known by its position.
part proofs/refinement

import ./compile { CompiledRule, Mistake }
import ./pattern { Name }
import ./rule { Rule, has_distinct_names }

// Says that one rule's `refines` line names another.
spec fn refines_directly(rules: [Rule], specific: Int, general: Int) -> Bool {
  0 <= specific < rules.size
    and 0 <= general < rules.size
    and any name in rules[specific].refines { name.text == rules[general].name.text }
}

// Says that a chain of `refines` lines, of any length, leads from one rule to another.
pub spec fn refines(rules: [Rule], specific: Int, general: Int) -> Bool {
  any length: Length { refines_through(rules, specific, general, length.links) }
}

spec data Length { links: Int } where links >= 1

spec fn refines_through(rules: [Rule], specific: Int, general: Int, links: Int) -> Bool {
  decreases links

  if links <= 1 { return refines_directly(rules, specific, general) }
  any middle in 0..rules.size {
    refines_through(rules, specific, middle, links - 1) and refines_directly(rules, middle, general)
  }
}

// Returns, for each rule, all the rules that it refines, directly or through others.
pub fn find_generals(rules: [Rule]) -> List<List<Size>> fails Mistake {
  proved require has_distinct_names(rules)
  claim if succeeds {
    result.size == rules.size and every at, row in result { lists_generals(row, rules, at) }
  }

  // It refuses just a name that's unknown, and a circle.
  claim succeeds
    == every at, rule in rules { knows_names(rules, rule) and not refines(rules, at, at) }

  direct = find_direct_generals(rules)
  var generals = List<List<Size>>()
  for at, rule in rules {
    invariant generals.size == at

    reached = reachable_from(at, direct, proof_only(rules))
    if reached.has(at) {
      fail Mistake { offset: rule.name.offset, message: "{rule.name.text} ends up refining itself" }
    }

    generals.push(reached.keys())
  }

  generals
}

pub spec fn lists_generals(generals: [Size], rules: [Rule], specific: Int) -> Bool {
  every general: Size { generals.has(general) == refines(rules, specific, general) }
}

spec fn knows_names(rules: [Rule], rule: Rule) -> Bool {
  every name in rule.refines {
    any other in rules { other.name.text == name.text }
  }
}

spec fn lists_direct_generals(generals: [Size], rules: [Rule], specific: Int) -> Bool {
  every general: Size {
    generals.has(general) == refines_directly(rules, specific, general)
  }
}

fn find_direct_generals(rules: [Rule]) -> List<List<Size>> fails Mistake {
  proved require has_distinct_names(rules)
  claim if succeeds {
    result.size == rules.size and every at, row in result { lists_direct_generals(row, rules, at) }
  }

  claim succeeds == every rule in rules { knows_names(rules, rule) }

  var positions = Map<Text, Size>()
  for at, rule in rules {
    invariant every name, position in positions {
      position < at and rules[position].name.text == name
    }

    invariant every past in 0..at { positions.get(rules[past].name.text) == past }

    positions[rule.name.text] = at
  }

  var direct = List<List<Size>>()
  for at, rule in rules {
    invariant direct.size == at
      and every past in 0..at { lists_direct_generals(direct[past], rules, past) }

    var row = List<Size>()
    for done, name in rule.refines {
      invariant row.size == done and every i in 0..done {
        row[i] < rules.size and rules[row[i]].name.text == rule.refines[i].text
      }

      row.push(position_of(name, positions))
    }

    direct.push(row)
  }

  direct
}

fn position_of(name: Name, positions: Map<Text, Size>) -> Size {
  positions.get(name.text)
    else fail Mistake { offset: name.offset, message: "there's no rule named {name.text}" }
}

// Says that no `refines` line leads out of what has been reached or is pending.
spec fn is_closed(rules: [Rule], start: Size, reached: Set<Size>, pending: [Size]) -> Bool {
  every middle in 0..rules.size {
    every general in 0..rules.size {
      if (middle == start or reached.has(middle)) and refines_directly(rules, middle, general) {
        reached.has(general) or pending.has(general)
      }
    }
  }
}

fn reachable_from(start: Size, direct: [List<Size>], rules: ProofOnly<List<Rule>>) -> Set<Size> {
  proved require start < direct.size == rules.size
  proved require every at, row in direct { lists_direct_generals(row, rules, at) }
  claim every general: Size { result.has(general) == refines(rules, start, general) }

  var reached = Set<Size>(), pending = copy direct[start]
  while pending.pop() is some(rule) {
    invariant every general in pending { refines(rules, start, general) }
    invariant every general in reached { refines(rules, start, general) }
    invariant is_closed(rules, start, reached, pending)

    if reached.has(rule) { continue }
    reached.add(rule)
    prove every general in direct[rule] { refines(rules, start, general) } by {
      one_link(rules, rule, general)
      refining_is_transitive(rules, start, rule, general)
    }

    pending.extend(direct[rule])
  }

  prove every length: Length {
    every general: Size {
      if refines_through(rules, start, general, length.links) { reached.has(general) }
    }
  } by {
    chains_stay_in(reached, rules, start, length.links)
  }

  reached
}

// Says that a rule's generals include their own generals.
pub spec fn is_transitive(rules: [CompiledRule]) -> Bool {
  every rule in rules {
    every middle in 0..rules.size {
      if rule.generals.has(middle) {
        every general in rules[middle].generals { rule.generals.has(general) }
      }
    }
  }
}

// The budget goes to the most important rules first. But a rule always comes before those that it
// refines, so a search that stops early can't give a hint that it would have gone on to suppress.
// The turns are given out from the last, each to the least important rule whose generals all have
// theirs.
pub fn search_order(rules: [CompiledRule]) -> List<Size> {
  claim is_safe_order(rules, result)

  specifics = find_specifics(rules)
  var generals_left = rules.map(rule => rule.generals.size), ready = Heap<Rank>()
  for at, rule in rules {
    if rule.generals.is_empty() {
      ready.push(Rank { priority: rule.priority, rule: at }, is_lower)
    }
  }

  var order = List<Size>()
  while ready.pop(is_lower) is some(lowest) {
    order.push(lowest.rule)
    for rule in specifics[lowest.rule] {
      generals_left[rule] -= 1
      if generals_left[rule] == 0 {
        ready.push(Rank { priority: rules[rule].priority, rule }, is_lower)
      }
    }
  }

  order.reverse()
  if not check_order(rules, order) { panic("a rule has no turn before those that it refines") }
  order
}

data Rank { priority: Int, rule: Size }

// Of two rules with the same priority, the later one in the file is the less important.
fn is_lower(a: Rank, b: Rank) -> Bool { (a.priority, b.rule) < (b.priority, a.rule) }

// Returns, for each rule, all the rules that refine it.
fn find_specifics(rules: [CompiledRule]) -> List<List<Size>> {
  var specifics = List.filled(rules.size, List<Size>())
  for at, rule in rules {
    for general in rule.generals { specifics[general].push(at) }
  }

  specifics
}

// Says that every rule has one turn, and that none comes at or after a turn of one of its generals.
pub spec fn is_safe_order(rules: [CompiledRule], order: [Size]) -> Bool {
  every rule in 0..rules.size { order.has(rule) } and every turn, rule in order {
    rule < rules.size
      and every earlier in 0..turn { order[earlier] != rule }
      and every earlier in 0..=turn { not rules[rule].generals.has(order[earlier]) }
  }
}

fn check_order(rules: [CompiledRule], order: [Size]) -> Bool {
  claim if result { is_safe_order(rules, order) }

  var started = Set<Size>()
  for turn, rule in order {
    invariant every other: Size { started.has(other) == order[..turn].has(other) }
    invariant every past in 0..turn {
      order[past] < rules.size
        and every earlier in 0..past { order[earlier] != order[past] }
        and every earlier in 0..=past { not rules[order[past]].generals.has(order[earlier]) }
    }

    if not started.add(rule) { return false }
    if rules[rule].generals.any(general => started.has(general)) { return false }
  }

  for rule in 0..rules.size {
    if not started.has(rule) { return false }
  }

  true
}
