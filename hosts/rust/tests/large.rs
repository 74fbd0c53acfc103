//! Runs very large input through the built library, on a small stack like a server thread's.
//! `cargo test --release --test large -- --nocapture` shows the times.
mod common;

use common::{finished_hints, AVERAGE, SAMPLE_RULES};
use std::{thread, time::Instant};
use stet_hints::{Label, Node, Report, RuleBook, Span};

const BUDGET: usize = 50_000_000;

fn search(rules: &str, source: &str, nodes: &[Node]) -> Report {
    let test = thread::current();
    let work = || {
        let start = Instant::now();
        let book = RuleBook::compile(rules).unwrap();
        let compiling = start.elapsed();
        let report = book.search(source, nodes, BUDGET).unwrap();
        let searching = start.elapsed() - compiling;
        println!("{}: {compiling:?} to compile, {searching:?} to search", test.name().unwrap());
        report
    };
    let small_stack = thread::Builder::new().stack_size(512 * 1024);
    thread::scope(|scope| small_stack.spawn_scoped(scope, work).unwrap().join().unwrap())
}

fn hint_count(report: Report) -> usize {
    finished_hints(report).len()
}

fn nodes_at(depths: impl Iterator<Item = usize>, source: &str) -> Vec<Node> {
    let span = Span { start: 0, end: source.len() };
    depths.map(|depth| Node { depth, label: Label::Kind("f".into()), span }).collect()
}

fn one_parent_of(children: usize) -> Vec<Node> {
    nodes_at((0..=children).map(|at| at.min(1)), "")
}

#[test]
fn a_program_of_140_000_lines() {
    let source = AVERAGE.repeat(20_000);
    let nodes = tutor::nodes_of(&source).unwrap();
    assert_eq!(hint_count(search(SAMPLE_RULES, &source, &nodes)), 20_000 + 3);
}

#[test]
fn a_program_with_5_000_totals_that_are_used_after_their_loops() {
    let function = AVERAGE.to_owned() + "    print(points)\n";
    let source = function.repeat(5_000);
    let nodes = tutor::nodes_of(&source).unwrap();
    assert_eq!(hint_count(search(SAMPLE_RULES, &source, &nodes)), 10_000 + 3);
}

#[test]
fn a_tree_200_000_deep_with_a_long_quote_at_each_level() {
    let source = "x".repeat(1_000_000);
    let nodes = nodes_at(0..=200_000, &source);
    assert_eq!(hint_count(search(r#"rule a match (f $x) say "$x""#, &source, &nodes)), 200_000);
}

#[test]
fn a_limit_of_half_a_million_among_a_million_hints() {
    let rules = r#"rule a limit 500000 match (f) say """#;
    assert_eq!(hint_count(search(rules, "", &one_parent_of(1_000_000))), 500_000);
}

// Each rule takes a few steps, so its limit mustn't cost a visit to every node.
#[test]
fn limits_on_20_000_rules_that_each_match_one_of_a_million_nodes() {
    let rule = |number| format!(r#"rule r{number} limit 2 match (g) say "" "#);
    let rules: String = (0..20_000).map(rule).collect();
    let mut nodes = one_parent_of(1_000_000);
    nodes[1].label = Label::Kind("g".into());
    assert_eq!(hint_count(search(&rules, "", &nodes)), 20_000);
}

#[test]
fn a_pattern_that_would_take_years() {
    let rules = r#"rule a match (f ... _ ... _ ... _ ... _ ... "never") say """#;
    assert!(matches!(search(rules, "", &one_parent_of(10_000)), Report::Unfinished { .. }));
}

#[test]
fn the_largest_patterns() {
    let deep = "(f ".repeat(256) + &")".repeat(256);
    let wide = format!("(f {})", "_ ".repeat(255));
    let nested_absences = "(f ... without ".repeat(255) + "_" + &")".repeat(255);
    let nested_alternatives =
        "[$x|".repeat(127) + "$x" + &"]".repeat(127) + " unless $x after here";
    let count = |pattern: &str, nodes: &[Node]| {
        hint_count(search(&format!(r#"rule a match {pattern} say """#), "", nodes))
    };
    assert_eq!(count(&deep, &nodes_at(0..256, "")), 1);
    assert_eq!(count(&wide, &one_parent_of(255)), 1);
    assert_eq!(count(&nested_absences, &one_parent_of(3)), 3);
    assert_eq!(count(&nested_alternatives, &one_parent_of(3)), 2);
    assert_eq!(count(&format!("_{}", " provided _ after here".repeat(255)), &one_parent_of(3)), 2);

    let rules = format!(r#"rule a match {nested_absences} say """#);
    assert!(matches!(search(&rules, "", &nodes_at(0..300, "")), Report::Unfinished { .. }));
}

#[test]
fn evidence_that_would_take_years() {
    let evidence = "provided _ anywhere ".repeat(4);
    let rules = format!(r#"rule a match _ {evidence} provided "never" anywhere say """#);
    assert!(matches!(search(&rules, "", &one_parent_of(10_000)), Report::Unfinished { .. }));
}

#[test]
fn a_rule_with_100_000_related_places() {
    let references = r#" see $x "$x""#.repeat(100_000);
    let rules = format!(r#"rule a match (f _ _) provided $x below here say ""{references}"#);
    let report = search(&rules, "", &one_parent_of(2));
    assert!(matches!(report, Report::Finished { hints, .. } if hints[0].related.len() == 100_000));
}

fn chain_of(length: usize, pattern: &str) -> String {
    let mut rules = format!(r#"rule r0 match {pattern} say """#);
    for number in 1..length {
        rules += &format!(r#" rule r{number} refines r{} match {pattern} say """#, number - 1);
    }
    rules
}

#[test]
fn a_chain_of_3_000_refinements() {
    assert_eq!(hint_count(search(&chain_of(3_000, "_"), "", &one_parent_of(99))), 100);
}

#[test]
fn suppressing_a_billion_times_runs_out_of_steps() {
    let mut rules = chain_of(1_000, "(never)");
    for number in 0..1_000 {
        rules += &format!(r#" rule s{number} refines r999 match _ say """#);
    }
    assert!(matches!(search(&rules, "", &one_parent_of(999)), Report::Unfinished { .. }));
}
