// Carries the search's claims, which are about compiled rules and an outline, over to the rules as
// they were written and the nodes as they were submitted.
part of hints

import ../choices { way_for }
import ../compile {
  Piece, first_match_is_first_way, form_match_is_rule_match, places_agree, quotes_alike,
  related_places_alike,
}
import ../meaning { matches_at }
import ../notation { Binding, points_at, trace_rule }
import ../outline { is_outline_of }
import ../promise { candidates_before, is_candidate, is_related_place_for, worded }
import ../rule { Phrase }
import ../search { applies, count_before, findings_keep_limit, has_no_repeats, includes, is_wanted }
import ../subject { Subject }
import ../wording { message_text, shows }

// Says that a report passes on just what was found, so the claims in src/search.stet hold of it.
spec fn RuleBook.is_report_of(
  self,
  report: Report,
  outcome: Outcome,
  source: Str,
  nodes: [Node],
) -> Bool {
  ends_alike = match report {
    :finished(_, steps) => outcome.unfinished_rules.is_empty() and steps == outcome.steps_used
    :unfinished(_, names) => 0 < names.size == outcome.unfinished_rules.size
      and every at, rule in outcome.unfinished_rules { @is_named(rule, names[at]) }
  }

  hints = hints_of(report)
  ends_alike
    and hints.size == outcome.findings.size
    and every at, finding in outcome.findings { @is_hint_for(hints[at], finding, source, nodes) }
}

spec fn RuleBook.is_hint_for(
  self,
  hint: Hint,
  finding: Finding,
  source: Str,
  nodes: [Node],
) -> Bool {
  rule = @rules.get(finding.rule) else return false
  form = rule.forms.get(finding.matched.form) else return false
  node = nodes.get(finding.place) else return false
  hint.rule == rule.name
    and hint.priority == finding.priority
    and hint.node == finding.place
    and hint.span == node.span
    and hint.message == message_text(form.message, finding.matched.chosen, source, nodes)
    and hint.related.size == form.related.size
    and every at, place in hint.related {
      shows(place, form.related[at], finding.matched.chosen, source, nodes)
    }
}

spec fn RuleBook.is_named(self, rule: Size, name: Str) -> Bool {
  rule < @rules.size and @rules[rule].name == name
}

spec fn RuleBook.subject(self, nodes: [Node], tree: Tree) -> Subject {
  Subject { nodes, vocabulary: @vocabulary, tree }
}

proof fn candidates_apply(book: RuleBook, nodes: [Node], tree: Tree, rule: Size, place: Size) {
  require book.subject(nodes, tree).is_sound()
  claim applies(book.rules, tree, rule, place) == is_candidate(book.written, nodes, rule, place)

  prove every at, compiled in book.rules {
    matches_at(tree, compiled.forms, place) == points_at(nodes, book.written[at], place)
  } by {
    places_agree(book.subject(nodes, tree), compiled, book.written[at], place)
  }
}

proof fn counts_agree(book: RuleBook, nodes: [Node], tree: Tree, rule: Size, place: Size) {
  require book.subject(nodes, tree).is_sound()
  claim count_before(book.rules, tree, rule, place)
    == candidates_before(book.written, nodes, rule, place)
  decreases place

  if place > 0 {
    counts_agree(book, nodes, tree, rule, place - 1)
    candidates_apply(book, nodes, tree, rule, place - 1)
  }
}

proof fn due_hints_are_wanted(book: RuleBook, nodes: [Node], tree: Tree, rule: Size, place: Size) {
  require book.subject(nodes, tree).is_sound()
  claim is_wanted(book.rules, tree, rule, place) == is_due(book.written, nodes, rule, place)

  candidates_apply(book, nodes, tree, rule, place)
  counts_agree(book, nodes, tree, rule, place)
}

proof fn messages_agree(
  pieces: [Piece],
  phrases: [Phrase],
  chosen: [Size],
  bound: [Binding],
  source: Str,
  nodes: [Node],
) {
  require quotes_alike(pieces, phrases, chosen, bound)
  claim message_text(pieces, chosen, source, nodes) == worded(phrases, bound, source, nodes)
  decreases pieces.size

  last = pieces.size - 1
  if last >= 0 {
    messages_agree(pieces[..last], phrases[..last], chosen, bound, source, nodes)
  }
}

proof fn finding_is_owed(
  book: RuleBook,
  source: Str,
  nodes: [Node],
  tree: Tree,
  finding: Finding,
  hint: Hint,
) {
  require book.subject(nodes, tree).is_sound(), book.is_hint_for(hint, finding, source, nodes)
  require finding.is_real(book.rules, tree),
    is_wanted(book.rules, tree, finding.rule, finding.place)
  claim book.is_owed(hint, finding.rule, source, nodes)

  (compiled, rule) = (book.rules[finding.rule], book.written[finding.rule])
  form = compiled.forms[finding.matched.form]
  chosen = finding.matched.chosen
  way = way_for(form.choices.dials, chosen)
  due_hints_are_wanted(book, nodes, tree, finding.rule, finding.place)
  form_match_is_rule_match(book.subject(nodes, tree), compiled, rule, finding.matched.form, chosen)
  bound = trace_rule(nodes, way, rule).bound
  messages_agree(form.message, rule.message, chosen, bound, source, nodes)
  prove every at, line in rule.related {
    is_related_place_for(hint.related[at], line, bound, source, nodes)
  } by {
    messages_agree(form.related[at].text, line.text, chosen, bound, source, nodes)
  }

  first_match_is_first_way(
    book.subject(nodes, tree),
    compiled,
    rule,
    finding.matched,
    finding.place,
  )
}

proof fn report_is_owed(
  book: RuleBook,
  source: Str,
  nodes: [Node],
  tree: Tree,
  outcome: Outcome,
  report: Report,
) {
  require is_outline_of(tree.marks, nodes, book.vocabulary),
    book.is_report_of(report, outcome, source, nodes)
  require every finding in outcome.findings {
    finding.is_real(book.rules, tree) and is_wanted(book.rules, tree, finding.rule, finding.place)
  }

  require every rule: Size {
    every place: Size {
      if is_wanted(book.rules, tree, rule, place) {
        includes(outcome.findings, rule, place) or outcome.unfinished_rules.has(rule)
      }
    }
  }

  claim every hint in hints_of(report) {
    any rule in 0..book.written.size { book.is_owed(hint, rule, source, nodes) }
  }

  claim every at, rule in book.written {
    every place: Size {
      if is_due(book.written, nodes, at, place) { accounts_for(report, rule.name.text, place) }
    }
  }

  prove every at, hint in hints_of(report) {
    book.is_owed(hint, outcome.findings[at].rule, source, nodes)
  } by {
    finding_is_owed(book, source, nodes, tree, outcome.findings[at], hint)
  }

  prove every at, rule in book.written {
    every place: Size {
      if is_due(book.written, nodes, at, place) { accounts_for(report, rule.name.text, place) }
    }
  } by {
    due_hints_are_wanted(book, nodes, tree, at, place)
  }
}

proof fn report_keeps_limits(
  book: RuleBook,
  source: Str,
  nodes: [Node],
  tree: Tree,
  outcome: Outcome,
  report: Report,
) {
  require book.is_report_of(report, outcome, source, nodes), has_no_repeats(outcome.findings)
  require every finding in outcome.findings {
    is_wanted(book.rules, tree, finding.rule, finding.place)
  }

  claim every at, rule in book.written { keeps_limit(report, rule) } by {
    findings_keep_limit(book.rules, tree, outcome.findings, at)
    tallies_agree(hints_of(report), rule.name.text, outcome.findings, at)
  }
}

proof fn tallies_agree(hints: [Hint], name: Text, findings: [Finding], rule: Size) {
  require hints.size == findings.size
  require every at, hint in hints { (hint.rule == name) == (findings[at].rule == rule) }
  claim hints.count(hint => hint.rule == name) == findings.count(finding => finding.rule == rule)
}
