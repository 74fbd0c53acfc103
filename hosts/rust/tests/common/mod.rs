//! What the test files share. Each is a crate of its own, and uses only some of this.
#![allow(dead_code)]
use std::sync::LazyLock;
use stet_hints::{Hint, Report, RuleBook};

pub const SAMPLE_RULES: &str = include_str!("../../../../examples/python.rules");
pub const AVERAGE: &str = include_str!("../../../../examples/average.py");
pub const PLENTY: usize = 1_000_000;

pub static SAMPLE_BOOK: LazyLock<RuleBook> =
    LazyLock::new(|| RuleBook::compile(SAMPLE_RULES).unwrap());

pub fn finished_hints(report: Report) -> Vec<Hint> {
    match report {
        Report::Finished { hints, .. } => hints,
        Report::Unfinished { rules, .. } => panic!("the search didn't finish {rules:?}"),
    }
}

/// Returns the hints that the sample rules give on a program.
pub fn hints_for(source: &str) -> Vec<Hint> {
    finished_hints(tutor::review(&SAMPLE_BOOK, source, PLENTY).unwrap())
}

/// Lines count from 1.
pub fn line_of(hint: &Hint, source: &str) -> usize {
    1 + source[..hint.span.start].matches('\n').count()
}

/// Returns each hint's line and rule.
pub fn rules_for(source: &str) -> Vec<String> {
    let show = |hint: &Hint| format!("{}: {}", line_of(hint, source), hint.rule);
    hints_for(source).iter().map(show).collect()
}

/// Returns each hint's line and message.
pub fn messages_for(source: &str) -> Vec<String> {
    let show = |hint: &Hint| format!("{}: {}", line_of(hint, source), hint.message);
    hints_for(source).iter().map(show).collect()
}
