// Finds beginners' mistakes in a syntax tree by teachers' patterns, and words hints about them with
// the student's own names. Compile a RuleBook once, and search each submission with it.

pub module

part src/proofs/hints

import scan
import ./src/choices { way_for }
import ./src/compile {
  CompiledRule, Compiler, Mistake, Piece, first_match_is_first_way, form_match_is_rule_match,
  is_compiled_from, places_agree, quotes_alike, related_places_alike,
}
import ./src/meaning { matches_at }
import ./src/notation { Binding, points_at, trace_rule }
import ./src/outline { Vocabulary, is_outline_of, is_renaming, outline_of, renaming_keeps_outline }
import ./src/promise {
  candidates_before, is_candidate, is_due, is_related_place_for, is_wording_for, worded,
}
import ./src/refinement {
  find_generals, generals_are_transitive, is_safe_order, lists_generals, search_order,
}
import ./src/rule { Phrase, Rule, has_distinct_names, read_rules }
import ./src/search {
  Finding, Outcome, applies, count_before, findings_keep_limit, has_no_repeats, includes, is_wanted,
}
import ./src/subject { Subject }
import ./src/submission
import ./src/tree { Tree }
import ./src/wording { fill_in, message_text, related_place_for, shows }

pub type Node = submission.Node
pub type Label = submission.Label
pub type Variable = submission.Variable
pub type Span = submission.Span
pub type InvalidTree = submission.InvalidTree
pub type TreeFault = submission.TreeFault
pub type RelatedPlace = wording.RelatedPlace

// Advice about one place in a submission. `node` is that place's position in the list of nodes. The
// message is plain text that quotes the student's code, so escape it before it goes in a page.
pub data Hint {
  rule: Text,
  priority: Int,
  message: Text,
  node: Size,
  span: Span,
  related: List<RelatedPlace>,
}

// The hints are in order of priority, highest first, and then in the order of their nodes.
pub type Report =
  | finished(hints: List<Hint>, steps_used: Size)
  // The budget ran out. These hints all apply, but the rules that are named may have had more.
  | unfinished(hints: List<Hint>, rules: List<Text>)

// One mistake in a text of rules, which may have earlier ones. Lines and columns count from 1.
pub data InvalidRules { line: Int, column: Int, message: Text }

InvalidRules is Shown {
  fn text(self) -> Text { "line {@line}, column {@column}: {@message}" }
}

// Compiled rules. A search doesn't change them, so any number of threads can share one book.
pub type RuleBook {
  rules: List<CompiledRule>,
  order: List<Size>,
  vocabulary: Vocabulary,
  // The rules as they were read, for claims to refer to.
  written: ProofOnly<List<Rule>>,
}
  claim is_safe_order(@rules, @order)
  claim has_distinct_names(@written)
  claim @rules.size == @written.size and every at, rule in @rules {
    is_compiled_from(rule, @written[at], @vocabulary)
      and lists_generals(rule.generals, @written, at)
  }

// Some editors begin a file with this, and don't show it.
const byte_order_mark = "\u{feff}"

// Returns a text as an editor shows it. Every line then ends with LF, which is the only line end
// that the reader knows.
fn as_shown(text: Str) -> Text {
  text.trim_prefix(byte_order_mark).replace("\r\n", "\n").replace("\r", "\n")
}

// Compiles a text of rules, in the notation that README.md describes.
export fn RuleBook.compile(text: Str) -> RuleBook fails InvalidRules {
  claim if succeeds { result.written == read_rules(as_shown(text)) }

  shown = as_shown(text)
  compile_book(shown) catch error {
    (offset, message) = match error {
      scan.ParseError(unreadable) => (unreadable.offset, unreadable.message)
      Mistake(mistake) => (mistake.offset, mistake.message)
    }

    position = scan.position(shown, offset)
    fail InvalidRules { line: position.line, column: position.column, message }
  }
}

fn compile_book(text: Str) -> RuleBook {
  claim if succeeds { result.written == read_rules(text) }

  written = read_rules(text)
  generals = find_generals(written)
  var compiler = Compiler(), rules = List<CompiledRule>()
  for at, rule in written {
    invariant rules.size == at and every past in 0..at {
      rules[past].generals == generals[past]
        and is_compiled_from(rules[past], written[past], compiler.vocabulary)
    }

    rules.push(compiler.compile(rule, generals[at]))
  }

  RuleBook {
    order: search_order(rules),
    rules,
    vocabulary: compiler.vocabulary,
    written: proof_only(written),
  }
}

// Returns each kind of node that the rules mention, sorted. A misspelled kind never matches, so
// check these against the kinds that your parser makes.
export fn RuleBook.kinds(self) -> List<Text> { @vocabulary.kinds().sorted() }

// The largest budget, which no search could use up. A larger one, such as Rust's `usize::MAX`, is
// refused before the call reaches this library.
export const max_budget: Size = Size.largest()

// Searches a submission in at most `budget` steps. A step tries one part of a pattern at one node,
// or suppresses one rule there. `nodes` has each node just before its descendants, and their spans
// are in `source`.
export fn RuleBook.search(self, source: Str, nodes: [Node], budget: Size) -> Report
    fails InvalidTree {
  claim succeeds == submission.is_tree(source, nodes)
  claim if succeeds { @is_report_of(result, @find(nodes, budget), source, nodes) }
  claim if succeeds and result is :finished(_, steps_used) { steps_used <= budget }

  // Every hint is due, and quotes and shows its match, even if the search didn't finish.
  claim if succeeds {
    every hint in hints_of(result) {
      any rule in 0..@written.size { @is_owed(hint, rule, source, nodes) }
    }
  }

  // A hint that's due is given, unless its rule is reported as unfinished.
  claim if succeeds {
    every at, rule in @written {
      every place: Size {
        if is_due(@written, nodes, at, place) { accounts_for(result, rule.name.text, place) }
      }
    }
  }

  // A student never gets more hints from a rule than its limit.
  claim if succeeds {
    every rule in @written { keeps_limit(result, rule) }
  }

  // The hints are in order, and none is repeated.
  claim if succeeds {
    every j, later in hints_of(result) {
      every earlier in hints_of(result)[..j] {
        (earlier.priority > later.priority
            or (earlier.priority == later.priority and earlier.node <= later.node))
          and (earlier.rule != later.rule or earlier.node != later.node)
      }
    }
  }

  submission.check(source, nodes)
  outcome = @find(nodes, budget)
  hints = outcome.findings.map(finding => @hint_for(finding, source, nodes))
  unfinished = outcome.unfinished_rules.map(rule => @rules[rule].name)
  report: Report = if unfinished.is_empty() {
    :finished(hints, outcome.steps_used)
  } else {
    :unfinished(hints, unfinished)
  }

  spec tree = Tree(outline_of(nodes, @vocabulary))
  proof report_is_owed(self, source, nodes, tree, outcome, report)
  proof report_keeps_limits(self, source, nodes, tree, outcome, report)
  report
}

spec fn RuleBook.is_owed(self, hint: Hint, at: Int, source: Str, nodes: [Node]) -> Bool {
  opaque
  rule = @written.get(at) else return false
  is_due(@written, nodes, at, hint.node)
    and hint.rule == rule.name.text
    and hint.priority == rule.priority
    and nodes.get(hint.node)?.span == hint.span
    and is_wording_for(hint.message, hint.related, rule, source, nodes, hint.node)
}

spec fn accounts_for(report: Report, rule: Str, place: Size) -> Bool {
  (report is :unfinished(_, rules) and rules.has(rule))
    or any hint in hints_of(report) { hint.rule == rule and hint.node == place }
}

spec fn keeps_limit(report: Report, rule: Rule) -> Bool {
  limit = rule.limit else return true
  hints_of(report).count(hint => hint.rule == rule.name.text) <= limit
}

fn RuleBook.find(self, nodes: [Node], budget: Size) -> Outcome {
  // The search gets the caller's whole budget, and no more.
  claim result.steps_used <= budget,
    result.unfinished_rules.is_empty() or result.steps_used == budget

  proof generals_are_transitive(@rules, @written)
  search.search(@rules, @order, Tree(outline_of(nodes, @vocabulary)), budget)
}

// Says that a report passes on just what was found, so the claims in src/search.stet hold of it.
spec fn RuleBook.is_report_of(
  self,
  report: Report,
  outcome: Outcome,
  source: Str,
  nodes: [Node],
) -> Bool {
  ends_alike = match report {
    :finished(_, steps) => outcome.unfinished_rules.is_empty() and steps == outcome.steps_used
    :unfinished(_, names) => 0 < names.size == outcome.unfinished_rules.size
      and every at, rule in outcome.unfinished_rules { @is_named(rule, names[at]) }
  }

  hints = hints_of(report)
  ends_alike
    and hints.size == outcome.findings.size
    and every at, finding in outcome.findings { @is_hint_for(hints[at], finding, source, nodes) }
}

spec fn RuleBook.is_hint_for(
  self,
  hint: Hint,
  finding: Finding,
  source: Str,
  nodes: [Node],
) -> Bool {
  rule = @rules.get(finding.rule) else return false
  form = rule.forms.get(finding.matched.form) else return false
  node = nodes.get(finding.place) else return false
  hint.rule == rule.name
    and hint.priority == finding.priority
    and hint.node == finding.place
    and hint.span == node.span
    and hint.message == message_text(form.message, finding.matched.chosen, source, nodes)
    and hint.related.size == form.related.size
    and every at, place in hint.related {
      shows(place, form.related[at], finding.matched.chosen, source, nodes)
    }
}

spec fn RuleBook.is_named(self, rule: Size, name: Str) -> Bool {
  rule < @rules.size and @rules[rule].name == name
}

spec fn hints_of(report: Report) -> [Hint] {
  match report {
    :finished(hints, _) | :unfinished(hints, _) => hints
  }
}

fn RuleBook.hint_for(self, finding: Finding, source: Str, nodes: [Node]) -> Hint {
  claim @is_hint_for(result, finding, source, nodes)

  rule = @rules[finding.rule]
  form = rule.forms[finding.matched.form]
  chosen = finding.matched.chosen
  Hint {
    rule: rule.name,
    priority: finding.priority,
    message: fill_in(form.message, chosen, source, nodes),
    node: finding.place,
    span: nodes[finding.place].span,
    related: form.related.map(compiled => related_place_for(compiled, chosen, source, nodes)),
  }
}

// Renaming variables changes neither the hints and their related places, nor their order, nor
// whether the search finishes.
pub proof fn renaming_keeps_hints(
  book: RuleBook,
  source: Str,
  nodes: [Node],
  renamed_source: Str,
  renamed_nodes: [Node],
  budget: Size,
) {
  require is_renaming(nodes, renamed_nodes)
  claim if book.search(source, nodes, budget) returns before
      and book.search(renamed_source, renamed_nodes, budget) returns after {
    (before is :finished(_, _)) == (after is :finished(_, _))
      and hints_of(before).size == hints_of(after).size
      and every at, hint in hints_of(before) {
        hint.rule == hints_of(after)[at].rule
          and hint.node == hints_of(after)[at].node
          and hint.related.size == hints_of(after)[at].related.size
          and every i, place in hint.related { place.node == hints_of(after)[at].related[i].node }
      }
  }

  renaming_keeps_outline(nodes, renamed_nodes, book.vocabulary)
}
