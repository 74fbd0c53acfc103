// Answers questions about where patterns use their placeholders, for src/slips.stet. Each list of
// uses is in the order that they're written.
import ./pattern { Gap, Name, Pattern, here }

// What's left of some patterns without their kinds, tokens and nesting of children.
pub type Uses { parts: List<Part> = [] }

// A condition is a `without` or an `unless`, which binds nothing for the parts around it.
type Part = placeholder(Name) | alternatives(List<Uses>) | condition(Uses)

pub fn Uses.new() -> Uses { Uses {} }

pub fn uses_in(pattern: Pattern) -> Uses {
  var uses = Uses()
  uses.add(pattern)
  uses
}

// Adds a pattern that has to match along with those so far.
pub fn Uses.add(edit self, pattern: Pattern) {
  match pattern {
    :anything | :variable | :token(_) => {}
    :contains(inner) => @add(inner)
    :either(options) => @parts.push(:alternatives(options.map(option => uses_in(option))))
    :named(name, inner) => {
      if name.text != here { @parts.push(:placeholder(name)) }
      @add(inner)
    }
    :construct(construct) => {
      for child in construct.children {
        @add_gap(child.gap_before)
        @add(child.pattern)
      }

      @add_gap(construct.final_gap)
    }
  }
}

fn Uses.add_gap(edit self, gap: Gap?) {
  if gap?.without is some(pattern) { @add_condition(pattern) }
}

pub fn Uses.add_condition(edit self, forbidden: Pattern) {
  @parts.push(:condition(uses_in(forbidden)))
}

// Returns every use, at any depth.
pub fn Uses.all(self) -> List<Name> {
  @parts.flat_map(part => match part {
    :placeholder(name) => [name]
    :alternatives(options) => options.flat_map(option => option.all())
    :condition(forbidden) => forbidden.all()
  })
}

// Returns each use that has no other of the same placeholder, except in different alternatives of
// a `|`.
pub fn Uses.lone(self) -> List<Name> {
  var lone = List<Name>()
  for at, part in @parts {
    var within: List<Name> = match part {
      :placeholder(name) => [name]
      :alternatives(options) => options.flat_map(option => option.lone())
      :condition(forbidden) => forbidden.lone()
    }

    within.retain(name => not mentions(@parts[..at], name) and not mentions(@parts[at + 1..], name))
    lone.append(within)
  }

  lone
}

fn mentions(parts: [Part], name: Name) -> Bool {
  parts.any(part => match part {
    :placeholder(other) => other.text == name.text
    :alternatives(options) => options.any(option => mentions(option.parts, name))
    :condition(forbidden) => mentions(forbidden.parts, name)
  })
}

// Returns the uses that are lone in a condition, taken by itself with all that's nested there.
pub fn Uses.lone_in_conditions(self) -> List<Name> {
  @parts.flat_map(part => match part {
    :placeholder(_) => []
    :alternatives(options) => options.flat_map(option => option.lone_in_conditions())
    :condition(forbidden) => forbidden.lone()
  })
}

// Returns each use in a condition that some choice of alternatives includes, and doesn't bind.
pub fn Uses.unbound(self) -> List<Name> {
  needed = @parts.flat_map(part => match part {
    :placeholder(_) => []
    :alternatives(options) => options.flat_map(option => option.unbound())
    :condition(forbidden) => forbidden.all()
  })

  needed.filter(name => not @always_binds(name))
}

// Says that every choice of alternatives binds a placeholder.
fn Uses.always_binds(self, name: Name) -> Bool {
  @parts.any(part => match part {
    :placeholder(other) => other.text == name.text
    :alternatives(options) => options.all(option => option.always_binds(name))
    :condition(_) => false
  })
}

// Says that some choice of alternatives binds a placeholder.
pub fn Uses.can_bind(self, name: Name) -> Bool {
  @parts.any(part => match part {
    :placeholder(other) => other.text == name.text
    :alternatives(options) => options.any(option => option.can_bind(name))
    :condition(_) => false
  })
}
