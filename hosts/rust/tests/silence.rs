//! Tests where the example rules keep silent, because the program may well be correct.
use stet_hints::{Hint, Report, RuleBook};

fn hints_for(source: &str) -> Vec<Hint> {
    let book = RuleBook::compile(include_str!("../../../examples/python.rules")).unwrap();
    match tutor::review(&book, source, 1_000_000).unwrap() {
        Report::Finished { hints, .. } => hints,
        unfinished => panic!("{unfinished:?}"),
    }
}

fn line_of(hint: &Hint, source: &str) -> usize {
    1 + source[..hint.span.start].matches('\n').count()
}

/// Returns each hint's line and rule.
fn rules_for(source: &str) -> Vec<String> {
    let show = |hint: &Hint| format!("{}: {}", line_of(hint, source), hint.rule);
    hints_for(source).iter().map(show).collect()
}

#[test]
fn a_loop_can_continue_until_it_returns() {
    let source = "def first_even(numbers):
    for n in numbers:
        if n % 2 == 1:
            continue
        return n";
    assert_eq!(rules_for(source), [""; 0]);

    let mistaken = source.replace("if n % 2 == 1:\n            continue", "print(n)");
    assert_eq!(rules_for(&mistaken), ["4: return-in-loop"]);
}
