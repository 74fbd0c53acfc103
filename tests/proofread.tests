// Finds a teacher's slips in one rule, by a plain reading of NOTES.md. It works on the rule's
// words, and shares nothing with the library's reader. Each function returns the positions of some
// words.

// Brackets, `|` and `:` are words of their own. No quotes in a random rule have those, or spaces.
pub fn words_in(rule: Str) -> List<Text> {
  var spaced: Text = rule
  for mark in ["(", ")", "[", "]", "|", ":"] { spaced = spaced.replace(mark, " {mark} ") }
  spaced.words().map(word => "{word}")
}

pub fn positions_where(words: [Text], is_wanted: fn(Text) -> Bool) -> List<Size> {
  List.filled_by(words.size, at => Size(at)).filter(at => is_wanted(words[at]))
}

// Returns the position just after the `$name:`, `here` or `contains` that begins at a word.
fn after_prefix(words: [Text], at: Size) -> Size? {
  match words[at..] {
    ["here" | "contains", ..] => at + 1
    [_, ":", ..] => at + 2
    else => none
  }
}

// Returns the position just after the one alternative that begins at a word.
pub fn after_part(words: [Text], start: Size) -> Size {
  var at = start, depth = 0
  while after_prefix(words, at) is some(next) { at = next }
  loop {
    depth += Int(words[at] is "(" | "[") - Int(words[at] is ")" | "]")
    at += 1
    if depth == 0 { return at }
  }
}

// Finds each `|` that ends what `$name:`, `here`, `contains` or `without` covers, unless the next
// alternative begins with one of the first three. A `without` can't be repeated like that.
pub fn unclear_bars(words: [Text]) -> List<Size> {
  var bars = List<Size>()
  for at, word in words {
    start = if word == "without" { at + 1 } else { after_prefix(words, at) else continue }
    end = after_part(words, start)
    if words[end] == "|" and (word == "without" or after_prefix(words, end + 1) is none) {
      bars.push(end)
    }
  }

  bars
}

// Gives each word the position of the outermost `without` or `unless` that it's in, or else 0. It
// stops at `say`, since what follows isn't part of the match.
fn conditions_of(words: [Text]) -> List<Size> {
  var conditions = List<Size>()
  while words.get(conditions.size) is some(word) and word != "say" {
    at = conditions.size
    match word {
      "without" => conditions.grow_to(after_part(words, at + 1), at)
      "unless" => {
        conditions.push(at)
        while words[conditions.size] is not "unless" | "say" { conditions.push(at) }
      }
      else => conditions.push(0)
    }
  }

  conditions
}

// Tries every choice of alternatives, and returns which of some words each one includes.
fn choices_among(words: [Text], positions: [Size]) -> List<List<Size>> {
  var choices: List<List<Size>> = [positions]
  for start in 1..words.size {
    is_within_part = words[start - 1] is "(" | "|" | ":" | "here" | "contains"
    if is_within_part or words[start] is ")" | "]" { continue }

    var end = after_part(words, start), options: List<(Size, Size)> = [(start, end)]
    while end < words.size and words[end] == "|" {
      bar = end
      end = after_part(words, bar + 1)
      options.push((bar, end))
    }

    if options.size == 1 { continue }
    narrowed = choices.flat_map(choice => {
      options.map(((from, to)) => choice.filter(at => at < start or from <= at < to or end <= at))
    })

    choices = Set.of(narrowed).keys()
  }

  choices
}

// Finds a placeholder's first use in each condition's pattern, if the match names it, but some
// choice of alternatives includes the condition and none of the match's uses.
pub fn unbound_placeholders(words: [Text]) -> List<Size> {
  conditions = conditions_of(words)
  uses = positions_where(words[..conditions.size], word => word.starts_with("$"))
  uses.filter(at => {
    alike = uses.filter(other => words[other] == words[at])
    in_match = alike.filter(other => conditions[other] == 0)
    conditions[at] != 0
      and words[at + 1] is not "and" | "unless" | "say"
      and not alike.any(other => other < at and conditions[other] == conditions[at])
      and not in_match.is_empty()
      and choices_among(words, in_match + [conditions[at]]).has([conditions[at]])
  })
}

// Says that no choice of alternatives includes a word along with another of these.
fn is_alone(words: [Text], at: Size, others: [Size]) -> Bool {
  others.all(other => other == at or not choices_among(words, [at, other]).has([at, other]))
}

// Finds each placeholder in a condition's pattern that isn't in the match, and is alone in that
// condition. One that ends an `unless` line, or comes before `and`, is its region's.
pub fn lone_placeholders(words: [Text]) -> List<Size> {
  conditions = conditions_of(words)
  uses = positions_where(words[..conditions.size], word => word.starts_with("$"))
  uses.filter(at => {
    alike = uses.filter(other => words[other] == words[at])
    conditions[at] != 0
      and words[at + 1] is not "and" | "unless" | "say"
      and not alike.any(other => conditions[other] == 0)
      and is_alone(words, at, alike.filter(other => conditions[other] == conditions[at]))
  })
}

// Finds each placeholder in a `provided` pattern that's alone in the whole rule. One that follows a
// region's word isn't in a pattern, and a random message has its own in angle brackets.
pub fn lone_in_evidence(words: [Text]) -> List<Size> {
  var lone = List<Size>(), is_in_pattern = false
  for at, word in words {
    if word == "provided" { is_in_pattern = true }
    if word is "at" | "in" | "below" | "around" | "before" | "after" | "between" | "anywhere" {
      is_in_pattern = false
    }

    if not is_in_pattern or not word.starts_with("$") { continue }
    uses = positions_where(words, other => other == word or other.contains("<{word}>"))
    if is_alone(words, at, uses) { lone.push(at) }
  }

  lone
}

// Finds each `_` that's joined by `|` to the kind that follows a `(`.
pub fn wildcards_among_kinds(words: [Text]) -> List<Size> {
  var wildcards = List<Size>()
  for open, word in words {
    if word != "(" { continue }
    var at = open + 1
    while words[at + 1] == "|" {
      at += 2
      if words[at] == "_" { wildcards.push(at) }
    }
  }

  wildcards
}
