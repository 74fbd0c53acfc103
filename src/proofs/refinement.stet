// Lemmas about chains of `refines` lines.
part of refinement

proof fn one_link(rules: [Rule], specific: Int, general: Int) {
  require refines_directly(rules, specific, general)
  claim refines(rules, specific, general)

  chain_refines(rules, specific, general, Length { links: 1 })
}

proof fn chain_refines(rules: [Rule], specific: Int, general: Int, length: Length) {
  claim if refines_through(rules, specific, general, length.links) {
    refines(rules, specific, general)
  }
}

proof fn chains_join(rules: [Rule], a: Int, b: Int, c: Int, first: Int, second: Int) {
  require first >= 1,
    second >= 1,
    refines_through(rules, a, b, first),
    refines_through(rules, b, c, second)
  claim refines_through(rules, a, c, first + second)
  decreases second

  if second > 1 {
    prove every middle in 0..rules.size {
      if refines_through(rules, b, middle, second - 1) {
        refines_through(rules, a, middle, first + second - 1)
      }
    } by {
      chains_join(rules, a, b, middle, first, second - 1)
    }
  }
}

proof fn refining_is_transitive(rules: [Rule], a: Int, b: Int, c: Int) {
  require refines(rules, a, b), refines(rules, b, c)
  claim refines(rules, a, c)

  prove every first: Length {
    every second: Length {
      if refines_through(rules, a, b, first.links) and refines_through(rules, b, c, second.links) {
        refines(rules, a, c)
      }
    }
  } by {
    chains_join(rules, a, b, c, first.links, second.links)
  }
}

proof fn chains_stay_in(reached: Set<Size>, rules: [Rule], start: Size, links: Int) {
  require is_closed(rules, start, reached, [])
  claim every general: Size {
    if refines_through(rules, start, general, links) { reached.has(general) }
  }

  decreases links

  if links > 1 { chains_stay_in(reached, rules, start, links - 1) }
}

pub proof fn generals_are_transitive(compiled: [CompiledRule], rules: [Rule]) {
  require compiled.size == rules.size
  require every at, rule in compiled { lists_generals(rule.generals, rules, at) }
  claim is_transitive(compiled)

  prove every at in 0..compiled.size {
    every middle in 0..compiled.size {
      every general in compiled[middle].generals {
        if compiled[at].generals.has(middle) { compiled[at].generals.has(general) }
      }
    }
  } by {
    refining_is_transitive(rules, at, middle, general)
  }
}
