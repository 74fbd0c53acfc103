// The ways in which tests call the library. A source is a tree, written as ./trees reads it.
import hints { Hint, InvalidRules, Report, RuleBook }
import ./trees { nodes_of }

pub fn report_on(source: Str, rules: Str, budget: Size = 1_000_000) -> Report {
  RuleBook.compile(rules).search(source, nodes_of(source), budget)
}

pub fn hints_on(source: Str, rules: Str) -> List<Hint> {
  :finished(hints, _) = report_on(source, rules) else panic("the search should finish")
  hints
}

pub fn messages_on(source: Str, rules: Str) -> List<Text> {
  hints_on(source, rules).map(hint => hint.message)
}

// Returns each hint's message and node, and then those of its related places.
pub fn placed_messages(source: Str, rules: Str) -> List<Text> {
  hints_on(source, rules).map(hint => {
    related = hint.related.map(place => ", see {place.text} at {place.node}")
    "{hint.message} at {hint.node}{related.join("")}"
  })
}

// Returns the nodes that a rule with this pattern, and any lines after it, gives hints at.
pub fn places_on(source: Str, pattern: Str) -> List<Size> {
  hints_on(source, "rule r match {pattern} say \"x\"").map(hint => hint.node)
}

// Returns none if the book is accepted.
pub fn refusal_of(rules: Str) -> InvalidRules? {
  _ = RuleBook.compile(rules) catch InvalidRules(error) { return error }
  none
}

// Returns the line and column of a book's refusal.
pub fn refused_at(rules: Str) -> (Int, Int)? {
  refusal_of(rules).map(refusal => (refusal.line, refusal.column))
}
