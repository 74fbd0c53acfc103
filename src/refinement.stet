// Works out which rules are more general versions of which. A rule is known by its position.
import ./compile { CompiledRule, Mistake }
import ./pattern { Name }
import ./rule { Rule }

// Returns, for each rule, all the rules that it refines, directly or through others.
pub fn find_generals(rules: [Rule]) -> List<List<Size>> fails Mistake {
  var positions = Map<Text, Size>()
  for at, rule in rules { positions[rule.name.text] = at }
  direct = rules.map(rule => rule.refines.map(name => position_of(name, positions)))

  var generals = List<List<Size>>()
  for at, rule in rules {
    reached = reachable_from(at, direct)
    if reached.has(at) {
      fail Mistake { offset: rule.name.offset, message: "{rule.name.text} ends up refining itself" }
    }

    generals.push(reached.keys())
  }

  generals
}

fn position_of(name: Name, positions: Map<Text, Size>) -> Size {
  positions.get(name.text)
    else fail Mistake { offset: name.offset, message: "there's no rule named {name.text}" }
}

fn reachable_from(start: Size, direct: [List<Size>]) -> Set<Size> {
  var reached = Set<Size>(), pending = copy direct[start]
  while pending.pop() is some(rule) {
    if reached.has(rule) { continue }
    reached.add(rule)
    pending.extend(direct[rule])
  }

  reached
}

// The budget goes to the most important rules first. But a rule always comes before those that it
// refines, so a search that stops early can't give a hint that it would have gone on to suppress.
// The sort ensures that, since a rule is as urgent as any of its generals, and has more generals.
pub fn search_order(rules: [CompiledRule]) -> List<Size> {
  claim is_safe_order(rules, result)

  keys = rules.map(rule => (urgency(rule, rules), rule.generals.size))
  var order = List.filled_by(rules.size, at => Size(at))
  order.sort_with((a, b) => keys[a] > keys[b])
  if not check_order(rules, order) { panic("a rule is sorted before those that it refines") }
  order
}

// Says that every rule has a turn, and that none comes at or after a turn of one of its generals.
pub spec fn is_safe_order(rules: [CompiledRule], order: [Size]) -> Bool {
  every rule in 0..rules.size { order.has(rule) } and every turn, rule in order {
    rule < rules.size and every earlier in 0..=turn { not rules[rule].generals.has(order[earlier]) }
  }
}

fn check_order(rules: [CompiledRule], order: [Size]) -> Bool {
  claim if result { is_safe_order(rules, order) }

  var started = Set<Size>()
  for turn, rule in order {
    invariant every other: Size { started.has(other) == order[..turn].has(other) }
    invariant every past in 0..turn {
      order[past] < rules.size
        and every earlier in 0..=past { not rules[order[past]].generals.has(order[earlier]) }
    }

    started.add(rule)
    if rules[rule].generals.any(general => started.has(general)) { return false }
  }

  for rule in 0..rules.size {
    if not started.has(rule) { return false }
  }

  true
}

fn urgency(rule: CompiledRule, rules: [CompiledRule]) -> Int {
  var highest = rule.priority
  for general in rule.generals { highest = max(highest, rules[general].priority) }
  highest
}
