//! Tests the library's interface as Rust sees it: budgets, errors and threads.
mod common;

use common::{AVERAGE, PLENTY, SAMPLE_BOOK};
use stet_hints::{stet::Error, InvalidTree, Report, RuleBook, TreeFault, MAX_BUDGET};

#[test]
fn an_unfinished_search_is_reported() {
    let report = tutor::review(&SAMPLE_BOOK, AVERAGE, 5).unwrap();
    assert!(matches!(report, Report::Unfinished { rules, .. } if rules.len() == 7));
}

#[test]
fn the_largest_budget_is_accepted_and_a_larger_one_is_refused() {
    let nodes = tutor::nodes_of(AVERAGE).unwrap();
    let search = |budget| SAMPLE_BOOK.search(AVERAGE, &nodes, budget);
    assert_eq!(MAX_BUDGET, 1 << 56);
    for budget in [MAX_BUDGET + 1, usize::MAX] {
        assert!(matches!(search(budget), Err(Error::Call(_))));
    }
    assert_eq!(search(MAX_BUDGET).unwrap(), search(PLENTY).unwrap());
}

#[test]
fn bad_rules_and_bad_trees_fail_with_their_own_types() {
    let Err(Error::Failed(error)) = RuleBook::compile("rule a\nmatch ?") else { panic!() };
    assert_eq!(error.to_string(), "line 2, column 7: expected a pattern");

    let nodes = tutor::nodes_of(AVERAGE).unwrap();
    let Err(Error::Failed(error)) = SAMPLE_BOOK.search(AVERAGE, &nodes[1..], PLENTY) else {
        panic!()
    };
    assert_eq!(error, InvalidTree { node: 0, fault: TreeFault::NoParent });
}

#[test]
fn threads_share_a_book() {
    let review_all = || -> Vec<Report> {
        (0..200).map(|budget| tutor::review(&SAMPLE_BOOK, AVERAGE, budget).unwrap()).collect()
    };
    let expected = review_all();
    std::thread::scope(|scope| {
        for _ in 0..8 {
            scope.spawn(|| assert_eq!(review_all(), expected));
        }
    });
}
