// The steps that a search has left.

pub type Budget { pub readonly left: Size }
pub data OutOfSteps {}

pub fn Budget.new(steps: Size) -> Budget { Budget { left: steps } }

// Work that can't be afforded uses up the rest, so that nothing cheaper runs in its place.
pub fn Budget.spend(edit self, steps: Size) fails OutOfSteps {
  if steps > @left {
    @left = 0
    fail OutOfSteps {}
  }

  @left -= steps
}
