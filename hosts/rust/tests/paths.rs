//! Follows every path through every small loop, to test that a value which the program can print is
//! never called overwritten. It knows nothing of how the rule is written.
mod common;

use common::{hints_for, line_of};

const SET: &str = "x = 1";
const PRINT: &str = "print(x)";
const IF: &str = "if input():";
const LOOP: &str = "while input():";

#[derive(Clone)]
struct Statement {
    line: &'static str,
    body: Vec<Statement>,
}

/// Returns every block with this many lines.
fn blocks(lines: usize) -> Vec<Vec<Statement>> {
    let mut all = if lines == 0 { vec![vec![]] } else { vec![] };
    for inner in 0..lines {
        let heads = if inner == 0 { &[SET, PRINT, "break", "continue"][..] } else { &[IF, LOOP] };
        for body in blocks(inner) {
            for rest in blocks(lines - 1 - inner) {
                let firsts = heads.iter().map(|line| Statement { line, body: body.clone() });
                all.extend(firsts.map(|first| [&[first], &rest[..]].concat()));
            }
        }
    }
    all
}

fn source_of(block: &[Statement], depth: usize) -> String {
    let show = |Statement { line, body }: &Statement| {
        format!("{}{line}\n{}", " ".repeat(depth), source_of(body, depth + 1))
    };
    block.iter().map(show).collect()
}

/// Says whether x's value can still be printed, after each way out of a block.
#[derive(Clone, Copy, Default)]
struct Exits {
    by_end: bool,
    by_break: bool,
    by_continue: bool,
}

/// Returns whether the value that x has on entering a block can be printed, and for each of the
/// block's lines, whether it sets a value that can't be.
fn follow(block: &[Statement], exits: Exits) -> (bool, Vec<bool>) {
    let [Statement { line, body }, rest @ ..] = block else { return (exits.by_end, vec![]) };
    let (later, wasted_later) = follow(rest, exits);
    let (inside, wasted_inside) = if *line == LOOP {
        let pass = |top| follow(body, Exits { by_end: top, by_break: later, by_continue: top });
        pass(later || pass(later).0)
    } else {
        follow(body, Exits { by_end: later, ..exits })
    };
    let can_print = match *line {
        SET => false,
        PRINT => true,
        "break" => exits.by_break,
        "continue" => exits.by_continue,
        _ => inside || later,
    };
    (can_print, [vec![*line == SET && !later], wasted_inside, wasted_later].concat())
}

#[test]
fn a_value_that_can_be_printed_is_never_called_overwritten() {
    let mut count = 0;
    for body in (1..=5).flat_map(blocks) {
        let program = [Statement { line: LOOP, body }, Statement { line: PRINT, body: vec![] }];
        let (source, (_, wasted)) = (source_of(&program, 0), follow(&program, Exits::default()));
        for hint in hints_for(&source).iter().filter(|hint| hint.rule == "overwritten-value") {
            let line = line_of(hint, &source);
            assert!(wasted[line - 1], "line {line}'s value can be printed in\n{source}");
            count += 1;
        }
    }
    assert!(count > 1000, "only {count} hints were given");
}
