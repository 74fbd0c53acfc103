// A teacher's rule as it was written, and how a file of them is read.
import ./pattern { Name, Pattern, Reader, name_bytes }
import ./slips { Slip, find_slip_after_message, find_slip_before_message }

pub data Rule {
  name: Name,
  priority: Int,
  refines: List<Name>,
  limit: Limit?,
  pattern: Pattern,
  evidence: List<Lookup>,
  absences: List<Lookup>,
  message: List<Phrase>,
  related: List<WrittenRelatedPlace>,
}

// The most hints that a rule gives on one submission.
pub type Limit = Int where it >= 1

// What a `provided` or an `unless` line looks for, and where. Evidence has to be found, and an
// absence mustn't be.
pub data Lookup { pattern: Pattern, region: Region }
pub type Region = anywhere | relative(Relation, Name) | between(Name, Name)

pub table Relation | keyword: Str {
  at               | "at"
  at_or_below      | "in"
  below            | "below"
  around           | "around"
  before           | "before"
  after            | "after"
}

pub type Phrase = words(Text) | placeholder(Name)

// A `see` line, which gives a hint a related place: another node of the match, with a text.
pub data WrittenRelatedPlace { anchor: Name, text: List<Phrase> }

pub spec fn has_distinct_names(rules: [Rule]) -> Bool {
  every j, later in rules {
    every i in 0..j { rules[i].name.text != later.name.text }
  }
}

pub fn read_rules(text: Str) -> List<Rule> {
  claim if succeeds { has_distinct_names(result) }

  var reader = Reader(text), rules = List<Rule>(), names = Set<Text>()
  while reader.input.skip_to_token() is not none {
    invariant has_distinct_names(rules), every earlier in rules { names.has(earlier.name.text) }

    rule = read_checked_rule(edit reader)
    if names.has(rule.name.text) {
      fail reader.input.error_at(rule.name.offset, "there's already a rule named {rule.name.text}")
    }

    names.add(rule.name.text)
    rules.push(rule)
  }

  rules
}

// A book is refused at the first fault that's met. A misspelling in a condition is written before
// the message, so it's looked for then, and is refused even if the message can't be read.
fn read_checked_rule(edit reader: Reader) -> Rule {
  var rule = read_up_to_message(edit reader)
  refuse_if_found(reader, find_slip_before_message(rule))
  read_from_message(edit reader, edit rule)
  refuse_if_found(reader, find_slip_after_message(rule))
  rule
}

fn refuse_if_found(reader: Reader, found: Slip?) {
  if found is some(slip) { fail reader.input.error_at(slip.offset, slip.advice) }
}

// Returns a rule that has no message or `see` lines yet.
fn read_up_to_message(edit reader: Reader) -> Rule {
  reader.parts = 0
  expect_keyword(edit reader, "rule")
  name = read_rule_name(edit reader)
  priority = if reader.eat_keyword("priority") { read_priority(edit reader) } else { 0 }
  refines = if reader.eat_keyword("refines") { read_rule_names(edit reader) } else { [] }
  limit = if reader.eat_keyword("limit") { read_limit(edit reader) } else { none }
  expect_keyword(edit reader, "match")
  pattern = reader.read_pattern()
  evidence = read_lookups(edit reader, "provided")
  absences = read_lookups(edit reader, "unless")
  expect_keyword(edit reader, "say")
  Rule { name, priority, refines, limit, pattern, evidence, absences, message: [], related: [] }
}

fn read_from_message(edit reader: Reader, edit rule: Rule) {
  rule.message = read_message(edit reader)
  while reader.eat_keyword("see") {
    anchor = read_anchor(edit reader)
    rule.related.push(WrittenRelatedPlace { anchor, text: read_message(edit reader) })
  }
}

fn expect_keyword(edit reader: Reader, keyword: Str) {
  if not reader.eat_keyword(keyword) { fail reader.input.error("expected `{keyword}`") }
}

fn read_rule_name(edit reader: Reader) -> Name {
  offset = reader.next_offset()
  Name { text: reader.read_word("a rule's name"), offset }
}

fn read_rule_names(edit reader: Reader) -> List<Name> {
  var names: List<Name> = [read_rule_name(edit reader)]
  while reader.input.eat_token(",") { names.push(read_rule_name(edit reader)) }
  names
}

fn read_priority(edit reader: Reader) -> Int {
  offset = reader.next_offset()
  digits = reader.read_word("a whole number")
  digits.to_int() else fail reader.input.error_at(offset, "expected a whole number")
}

const limit_end = ascii_set_where(c => c.is_space() or c == '#')

// This reads past a word's end, so that `1.5` or `1,000` is refused at its first character.
fn read_limit(edit reader: Reader) -> Limit {
  offset = reader.next_offset()
  digits = reader.input.eat_until_one_of(limit_end)
  if not digits.starts_with("+") and digits.to_int() is some(limit) and limit >= 1 { return limit }
  fail reader.input.error_at(offset, "expected a whole number that's at least 1")
}

fn read_lookups(edit reader: Reader, keyword: Str) -> List<Lookup> {
  var lookups = List<Lookup>()
  while reader.eat_keyword(keyword) {
    lookups.push(Lookup { pattern: reader.read_pattern(), region: read_region(edit reader) })
  }

  lookups
}

fn read_region(edit reader: Reader) -> Region {
  if reader.eat_keyword("anywhere") { return :anywhere }
  if reader.eat_keyword("between") {
    first = read_anchor(edit reader)
    expect_keyword(edit reader, "and")
    return :between(first, read_anchor(edit reader))
  }

  for relation in Relation.all {
    if reader.eat_keyword(relation.keyword) { return :relative(relation, read_anchor(edit reader)) }
  }

  keywords = Relation.all.map(relation => relation.keyword).join(", ")
  fail reader.input.error("expected {keywords}, between or anywhere")
}

fn read_anchor(edit reader: Reader) -> Name {
  reader.read_name() else fail reader.input.error("expected a placeholder or `here`")
}

// Reads one or more texts in quotes, and joins them.
fn read_message(edit reader: Reader) -> List<Phrase> {
  if reader.input.skip_to_token() != '"' { fail reader.input.error("expected a message in quotes") }

  var phrases = List<Phrase>(), words = ""
  while reader.input.eat_token(`"`) {
    loop {
      if starts_placeholder(reader.input.rest) and reader.read_name() is some(name) {
        phrases.push(:words(replace(edit words, "")))
        phrases.push(:placeholder(name))
      } else {
        words.push_char(reader.read_quoted_char() else break)
      }
    }
  }

  phrases.push(:words(words))
  phrases
}

fn starts_placeholder(text: [u8]) -> Bool { text is ['$', next, ..] and name_bytes.has(next) }
