// Counts through the combinations of a pattern's alternatives, like an odometer.
import ./notation { Way }

pub type Choices { pub readonly dials: List<Dial> = [], pub readonly used: Size = 0 }
  claim @used <= @dials.size

pub data Dial { option: Size, count: Size } where option < count

pub fn Choices.new() -> Choices { Choices {} }

// Says that a way picks just the alternatives that the dials show.
pub spec fn agrees(way: Way, dials: [Dial]) -> Bool {
  every at, dial in dials { way.option(at, dial.count) == dial.option }
}

// Says that a way picks a later alternative, at the first dial where they differ.
pub spec fn is_after(way: Way, dials: [Dial]) -> Bool {
  any at, dial in dials {
    way.option(at, dial.count) > dial.option and every earlier in 0..at {
      way.option(earlier, dials[earlier].count) == dials[earlier].option
    }
  }
}

pub spec fn is_at_or_after(way: Way, dials: [Dial]) -> Bool {
  agrees(way, dials) or is_after(way, dials)
}

pub spec fn comes_before(earlier: Choices, later: Choices) -> Bool {
  every way: Way {
    if is_at_or_after(way, later.dials) { is_after(way, earlier.dials) }
  }
}

// Says that dials were only added, each at its first option.
pub spec fn extends(longer: [Dial], dials: [Dial]) -> Bool {
  dials.size <= longer.size and every at, dial in longer {
    if at < dials.size { dial == dials[at] } else { dial.option == 0 }
  }
}

// Returns which of `count` options to take, at the next set of alternatives in the pattern.
pub fn Choices.pick(edit self, count: Size) -> Size {
  require count > 0
  claim extends(@dials, old @dials), @used == old @used + 1
  claim @dials[old @used].option == result and @dials[old @used].count == count

  if @used == @dials.size { @dials.push(Dial { option: 0, count }) }
  dial = @dials[@used]
  if dial.count != count { panic("the same choices led to other alternatives") }
  @used += 1
  dial.option
}

// The dials after the one that turns are dropped, since its new option may lead to other ones.
pub fn Choices.next(self) -> Choices? {
  // No combination is skipped, and none comes around again.
  claim every way: Way {
    is_after(way, @dials) == (result is some(turned) and is_at_or_after(way, turned.dials))
  }

  claim if result is some(turned) { turned.used == 0 }

  turning = try @dials.find_last_where(dial => dial.option + 1 < dial.count)
  var dials = copy @dials[..turning + 1]
  dials[turning].option += 1
  Choices { dials }
}

pub proof fn extending_keeps_order(way: Way, longer: [Dial], dials: [Dial]) {
  require extends(longer, dials)
  claim is_at_or_after(way, longer) == is_at_or_after(way, dials)
}

// Returns a way that takes the dials' alternatives.
pub spec fn way_for(dials: [Dial], nodes: [Size]) -> Way {
  claim agrees(result, dials), result.nodes == nodes

  Way { picks: dials.map(dial => dial.option), nodes }
}
