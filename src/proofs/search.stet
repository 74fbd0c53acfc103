// Lemmas about suppressing rules in their order of search.
part of search

proof fn specifics_come_first(
  rules: [CompiledRule],
  order: [Size],
  tree: Tree,
  turn: Size,
  place: Size,
) {
  require is_safe_order(rules, order), turn < order.size
  claim applies(rules, tree, order[turn], place)
    == (matches_at(tree, rules[order[turn]].forms, place)
      and not is_suppressed_by(order[..turn], rules, tree, order[turn], place))
}

proof fn one_more_turn(
  rules: [CompiledRule],
  order: [Size],
  tree: Tree,
  turn: Size,
  general: Size,
  place: Size,
) {
  require is_safe_order(rules, order), is_transitive(rules), turn < order.size
  claim is_suppressed_by(order[..turn + 1], rules, tree, general, place)
    == (is_suppressed_by(order[..turn], rules, tree, general, place)
      or (rules[order[turn]].generals.has(general) and applies(rules, tree, order[turn], place)))
}
