// Finds beginners' mistakes in a syntax tree by teachers' patterns, and words hints about them with
// the student's own names. Compile a RuleBook once, and search each submission with it.

pub module

part src/book, src/proofs/hints

import scan
import ./src/compile { CompiledRule, Mistake, is_compiled_from }
import ./src/outline { Vocabulary, is_renaming, outline_of, renaming_keeps_outline }
import ./src/promise { is_due, is_wording_for }
import ./src/refinement { is_safe_order, lists_generals }
import ./src/rule { Rule, has_distinct_names, read_rules }
import ./src/submission
import ./src/tree { Tree }
import ./src/wording

pub type Node = submission.Node
pub type Label = submission.Label
pub type Variable = submission.Variable
pub type Span = submission.Span
pub type InvalidTree = submission.InvalidTree
pub type TreeFault = submission.TreeFault
pub type RelatedPlace = wording.RelatedPlace

// Advice about one place in a submission. `node` is that place's position in the list of nodes. The
// message is plain text that quotes the student's code, so escape it before it goes in a page.
pub data Hint {
  rule: Text,
  priority: Int,
  message: Text,
  node: Size,
  span: Span,
  related: List<RelatedPlace>,
}

// The hints are in order of priority, highest first, and then in the order of their nodes.
pub type Report =
  | finished(hints: List<Hint>, steps_used: Size)
  // The budget ran out. These hints all apply, but the rules that are named may have had more.
  | unfinished(hints: List<Hint>, rules: List<Text>)

// One mistake in a text of rules, which may have earlier ones. Lines and columns count from 1.
pub data InvalidRules { line: Int, column: Int, message: Text }

InvalidRules is Shown {
  fn text(self) -> Text { "line {@line}, column {@column}: {@message}" }
}

// Compiled rules. A search doesn't change them, so any number of threads can share one book.
pub type RuleBook {
  rules: List<CompiledRule>,
  order: List<Size>,
  vocabulary: Vocabulary,
  // The rules as they were read, for claims to refer to.
  written: ProofOnly<List<Rule>>,
}
  claim is_safe_order(@rules, @order)
  claim has_distinct_names(@written)
  claim @rules.size == @written.size and every at, rule in @rules {
    is_compiled_from(rule, @written[at], @vocabulary)
      and lists_generals(rule.generals, @written, at)
  }

// Compiles a text of rules, in the notation that README.md describes.
export fn RuleBook.compile(text: Str) -> RuleBook fails InvalidRules {
  // What `search` promises is about the rules that were read from this text.
  claim if succeeds { result.written == read_rules(as_shown(text)) }

  shown = as_shown(text)
  compile_book(shown) catch error {
    (offset, message) = match error {
      scan.ParseError(unreadable) => (unreadable.offset, unreadable.message)
      Mistake(mistake) => (mistake.offset, mistake.message)
    }

    position = scan.position(shown, offset)
    fail InvalidRules { line: position.line, column: position.column, message }
  }
}

// Returns each kind of node that the rules mention, sorted. A misspelled kind never matches, so
// check these against the kinds that your parser makes.
export fn RuleBook.kinds(self) -> List<Text> { @vocabulary.kinds().sorted() }

// The largest budget, which no search could use up. A larger one, such as Rust's `usize::MAX`, is
// refused before the call reaches this library.
export const max_budget: Size = Size.largest()

// Searches a submission in at most `budget` steps. A step tries one part of a pattern at one node,
// or suppresses one rule there. `nodes` has each node just before its descendants, and their spans
// are in `source`.
export fn RuleBook.search(self, source: Str, nodes: [Node], budget: Size) -> Report
    fails InvalidTree {
  // It refuses just what isn't one tree whose spans are in the source.
  claim succeeds == submission.is_tree(source, nodes)

  // It keeps to its budget.
  claim if succeeds and result is :finished(_, steps_used) { steps_used <= budget }

  // Every hint is due, and quotes and shows its match, even if the search didn't finish.
  claim if succeeds {
    every hint in hints_of(result) {
      any rule in 0..@written.size { @is_owed(hint, rule, source, nodes) }
    }
  }

  // A hint that's due is given, unless its rule is reported as unfinished.
  claim if succeeds {
    every at, rule in @written {
      every place: Size {
        if is_due(@written, nodes, at, place) { accounts_for(result, rule.name.text, place) }
      }
    }
  }

  // A student never gets more hints from a rule than its limit.
  claim if succeeds {
    every rule in @written { keeps_limit(result, rule) }
  }

  // The hints are in order, and none is repeated.
  claim if succeeds {
    every j, later in hints_of(result) {
      every earlier in hints_of(result)[..j] {
        (earlier.priority > later.priority
            or (earlier.priority == later.priority and earlier.node <= later.node))
          and (earlier.rule != later.rule or earlier.node != later.node)
      }
    }
  }

  // The report has just what was found, so the claims in src/search.stet hold of it too.
  claim if succeeds { @is_report_of(result, @find(nodes, budget), source, nodes) }

  submission.check(source, nodes)
  outcome = @find(nodes, budget)
  report = @report_for(outcome, source, nodes)

  spec tree = Tree(outline_of(nodes, @vocabulary))
  proof report_is_owed(self, source, nodes, tree, outcome, report)
  proof report_keeps_limits(self, source, nodes, tree, outcome, report)
  report
}

// Renaming variables changes neither the hints and their related places, nor their order, nor
// whether the search finishes.
pub proof fn renaming_keeps_hints(
  book: RuleBook,
  source: Str,
  nodes: [Node],
  renamed_source: Str,
  renamed_nodes: [Node],
  budget: Size,
) {
  require is_renaming(nodes, renamed_nodes)
  claim if book.search(source, nodes, budget) returns before
      and book.search(renamed_source, renamed_nodes, budget) returns after {
    (before is :finished(_, _)) == (after is :finished(_, _))
      and hints_of(before).size == hints_of(after).size
      and every at, hint in hints_of(before) {
        hint.rule == hints_of(after)[at].rule
          and hint.node == hints_of(after)[at].node
          and hint.related.size == hints_of(after)[at].related.size
          and every i, place in hint.related { place.node == hints_of(after)[at].related[i].node }
      }
  }

  renaming_keeps_outline(nodes, renamed_nodes, book.vocabulary)
}

// The promises above are made in these terms, and those of src/promise.stet.

// Says that a hint is due from the rule at a position, and is worded as that rule says.
spec fn RuleBook.is_owed(self, hint: Hint, at: Int, source: Str, nodes: [Node]) -> Bool {
  opaque
  rule = @written.get(at) else return false
  is_due(@written, nodes, at, hint.node)
    and hint.rule == rule.name.text
    and hint.priority == rule.priority
    and nodes.get(hint.node)?.span == hint.span
    and is_wording_for(hint.message, hint.related, rule, source, nodes, hint.node)
}

// Says that a report has a rule's hint at a place, or else names that rule as unfinished.
spec fn accounts_for(report: Report, rule: Str, place: Size) -> Bool {
  (report is :unfinished(_, rules) and rules.has(rule))
    or any hint in hints_of(report) { hint.rule == rule and hint.node == place }
}

spec fn keeps_limit(report: Report, rule: Rule) -> Bool {
  limit = rule.limit else return true
  hints_of(report).count(hint => hint.rule == rule.name.text) <= limit
}

spec fn hints_of(report: Report) -> [Hint] {
  match report {
    :finished(hints, _) | :unfinished(hints, _) => hints
  }
}
