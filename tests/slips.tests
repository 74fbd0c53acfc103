// Makes a teacher's slips all over random rules. A book has to be refused just if it has one.
import random { Rng }
import /src/rule { Lookup, Rule }
import ./calls { refusal_of }
import ./generate { mended_text, pick, random_rules }
import ./proofread {
  after_part, lone_in_evidence, lone_placeholders, positions_where, unbound_placeholders,
  unclear_bars, wildcards_among_kinds, words_in,
}

// Only its patterns name placeholders, so a slip can't spoil a region, a message or a `see`.
fn random_words(edit rng: Rng) -> List<Text> {
  rule = random_rules(edit rng, count: 1)[0]
  (evidence, absences) = (rule.evidence.map(unanchored), rule.absences.map(unanchored))
  words_in(mended_text([Rule { ..rule, evidence, absences, message: [], related: [] }]))
}

fn unanchored(line: Lookup) -> Lookup { Lookup { ..line, region: :anywhere } }

// A word that a book may be refused at, and some of what the refusal then has to say.
data Slip { at: Size, advice: Text }

fn advised(positions: [Size], advice: Str) -> List<Slip> {
  positions.map(at => Slip { at, advice })
}

// Returns the first slip of each kind.
fn placeholder_slips(words: [Text]) -> List<Slip> {
  advised(lone_placeholders(words).first_items(1), "write `_`")
    + advised(lone_in_evidence(words).first_items(1), "write `_`")
    + advised(unbound_placeholders(words).first_items(1), "write it in each")
}

// Returns true if the book was refused. Each word gets a line, so that a refusal says which it was.
fn is_refused_for(words: [Text], slips: [Slip]) -> Bool {
  refusal = refusal_of(words.join("\n")) else {
    expect slips.is_empty()
    return false
  }

  expect refusal.column == 1
  expect slips.any(slip => slip.at == refusal.line - 1 and refusal.message.contains(slip.advice))
  true
}

test "a rule that has lost some square brackets is refused just if a `|` is now unclear" {
  var refused = 0, accepted = 0
  for seed in 0..5000 {
    var rng = random.new(seed), words = random_words(edit rng)
    whole_size = words.size
    for at in reverse 0..words.size {
      if words[at] == "[" and rng.chance(0.5) {
        _ = words.remove(after_part(words, at) - 1)
        _ = words.remove(at)
      }
    }

    // A name that covered a set of alternatives may now be in just the first.
    bars = advised(unclear_bars(words), "[A | B]")
    if is_refused_for(words, if bars.is_empty() { placeholder_slips(words) } else { bars }) {
      refused += Int(not bars.is_empty())
    } else if words.size < whole_size {
      accepted += 1
    }
  }

  expect refused > 300 and accepted > 300
}

test "a rule with some other placeholders is refused just if one is now lone or unbound" {
  var refused = 0, accepted = 0
  for seed in 0..5000 {
    var rng = random.new(seed), words = random_words(edit rng)
    for edit word in words {
      if word.starts_with("$") and rng.chance(0.4) { word = pick(edit rng, ["$x", "$xx", "$X"]) }
    }

    if is_refused_for(words, placeholder_slips(words)) {
      refused += 1
    } else if words.has("unless") or words.has("without") {
      accepted += 1
    }
  }

  expect refused > 300 and accepted > 300
}

const clauses: List<Text> = [
  "P",
  "P unless P anywhere",
  "_ unless P anywhere unless P anywhere",
  "P provided P anywhere unless P anywhere",
  "_ provided P anywhere",
  "_ provided P anywhere provided P anywhere",
]

const nests: List<Text> = [
  "[[P] | P]",
  "[[P] | [P] | P]",
  "(f [P] | P P)",
  "(f ... without P P)",
  "(f P ... without P)",
  "$x:P",
  "contains P",
]

// Grows a rule that's mostly alternatives and conditions, by replacing one P at a time.
fn nested_words(edit rng: Rng) -> List<Text> {
  var words = words_in("rule r match {pick(edit rng, clauses)} say \"\"")
  for _ in 0..rng.between(1, 8) {
    hole = pick(edit rng, positions_where(words, word => word == "P"))
    words = words[..hole] + words_in(pick(edit rng, nests)) + words[hole + 1..]
  }

  for edit word in words {
    if word == "P" { word = pick(edit rng, ["$x", "$x", "$x", "$y", "_", "_"]) }
  }

  words
}

test "a nest of alternatives and conditions is refused just if a placeholder is lone or unbound" {
  var unbound = 0, lone = 0, accepted = 0
  for seed in 0..10_000 {
    var rng = random.new(seed)
    words = nested_words(edit rng)
    slips = placeholder_slips(words)
    if not is_refused_for(words, slips) {
      accepted += 1
    } else if slips is [slip] and words.count(word => word == words[slip.at]) > 1 {
      if unbound_placeholders(words).is_empty() { lone += 1 } else { unbound += 1 }
    }
  }

  expect unbound > 500 and lone > 500 and accepted > 1000
}

test "a rule with one more `provided` is refused just if its placeholder is nowhere else" {
  var refused = 0, accepted = 0
  for seed in 0..2000 {
    var rng = random.new(seed), words = words_in(mended_text(random_rules(edit rng, count: 1)))
    at = words.find_where(word => word is "unless" | "say") else panic("a rule has a message")
    line = words_in("provided (f ... contains {pick(edit rng, ["$x", "$y", "$found"])}) anywhere")
    words = words[..at] + line + words[at..]
    if is_refused_for(words, advised(lone_in_evidence(words), "write `_`")) {
      refused += 1
    } else {
      accepted += 1
    }
  }

  expect refused > 300 and accepted > 300
}

test "a rule with more kinds is refused just if one of them is a bare `_`" {
  var refused = 0, accepted = 0
  for seed in 0..5000 {
    var rng = random.new(seed), words = random_words(edit rng)
    whole_size = words.size
    for at in reverse 0..words.size {
      while words[at] is "f" | "g" and rng.chance(0.3) {
        words.insert(at + 1, pick(edit rng, ["_", `"_"`, "_f", "f_", "__", "_-"]))
        words.insert(at + 1, "|")
      }
    }

    if is_refused_for(words, advised(wildcards_among_kinds(words), "write `(_ ...)`")) {
      refused += 1
    } else if words.size > whole_size {
      accepted += 1
    }
  }

  expect refused > 300 and accepted > 300
}
