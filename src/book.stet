// The work behind the exports. It puts a book together, and makes a report of a search.
part of hints

import ./compile { Compiler }
import ./refinement { find_generals, generals_are_transitive, search_order }
import ./search { Finding, Outcome }
import ./wording { fill_in, related_place_for }

// Some editors begin a file with this, and don't show it.
const byte_order_mark = "\u{feff}"

// Returns a text as an editor shows it. Every line then ends with LF, which is the only line end
// that the reader knows.
fn as_shown(text: Str) -> Text {
  text.trim_prefix(byte_order_mark).replace("\r\n", "\n").replace("\r", "\n")
}

fn compile_book(text: Str) -> RuleBook {
  claim if succeeds { result.written == read_rules(text) }

  written = read_rules(text)
  generals = find_generals(written)
  var compiler = Compiler(), rules = List<CompiledRule>()
  for at, rule in written {
    invariant rules.size == at and every past in 0..at {
      rules[past].generals == generals[past]
        and is_compiled_from(rules[past], written[past], compiler.vocabulary)
    }

    rules.push(compiler.compile(rule, generals[at]))
  }

  RuleBook {
    order: search_order(rules),
    rules,
    vocabulary: compiler.vocabulary,
    written: proof_only(written),
  }
}

fn RuleBook.find(self, nodes: [Node], budget: Size) -> Outcome {
  // The search gets the caller's whole budget, and no more.
  claim result.steps_used <= budget,
    result.unfinished_rules.is_empty() or result.steps_used == budget

  proof generals_are_transitive(@rules, @written)
  search.search(@rules, @order, Tree(outline_of(nodes, @vocabulary)), budget)
}

fn RuleBook.report_for(self, outcome: Outcome, source: Str, nodes: [Node]) -> Report {
  claim @is_report_of(result, outcome, source, nodes)

  hints = outcome.findings.map(finding => @hint_for(finding, source, nodes))
  if outcome.unfinished_rules.is_empty() { return :finished(hints, outcome.steps_used) }
  :unfinished(hints, outcome.unfinished_rules.map(rule => @rules[rule].name))
}

fn RuleBook.hint_for(self, finding: Finding, source: Str, nodes: [Node]) -> Hint {
  claim @is_hint_for(result, finding, source, nodes)

  rule = @rules[finding.rule]
  form = rule.forms[finding.matched.form]
  chosen = finding.matched.chosen
  Hint {
    rule: rule.name,
    priority: finding.priority,
    message: fill_in(form.message, chosen, source, nodes),
    node: finding.place,
    span: nodes[finding.place].span,
    related: form.related.map(compiled => related_place_for(compiled, chosen, source, nodes)),
  }
}
