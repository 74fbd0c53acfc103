//! Runs the example rules on students' programs, through the built library.
mod common;

use common::{hints_for, line_of, rules_for, AVERAGE, PLENTY, SAMPLE_BOOK};
use std::process::{Command, Output};
use stet_hints::{stet::Error, InvalidTree, Report, RuleBook, TreeFault, MAX_BUDGET};

fn run(args: &[&str]) -> Output {
    Command::new(env!("CARGO_BIN_EXE_tutor")).current_dir("../..").args(args).output().unwrap()
}

fn printed_for(args: &[&str]) -> String {
    let output = run(args);
    assert!(output.status.success() && output.stderr.is_empty(), "{output:?}");
    String::from_utf8(output.stdout).unwrap()
}

#[test]
fn the_command_prints_hints_by_priority() {
    assert_eq!(
        printed_for(&["examples/python.rules", "examples/average.py"]),
        "line 7: This returns on the first mark, so the rest of marks is skipped. \
         Check its indentation.\n\
         line 5: You can write just is_valid(mark), without == True.\n"
    );
}

#[test]
fn the_command_prints_a_related_place_under_its_hint() {
    assert_eq!(
        printed_for(&["examples/python.rules", "examples/subtotal.py"]),
        "line 2: s goes back to 0 each time around the loop. Set it once, before the loop.\n  \
         line 6: s is used here, after the loop.\n"
    );
}

#[test]
fn the_command_names_the_rules_that_its_budget_did_not_finish() {
    assert_eq!(
        printed_for(&["examples/python.rules", "examples/average.py", "5"]),
        "The search ran out of steps before it finished: total-reset-in-loop, endless-loop, \
         return-in-loop, compared-with-itself, overwritten-value, constant-set-in-loop, \
         compared-with-true\n"
    );
}

#[test]
fn the_command_prints_its_usage_if_it_has_no_arguments() {
    let Output { status, stdout, stderr } = run(&[]);
    assert_eq!((status.code(), stdout.len()), (Some(1), 0));
    assert_eq!(String::from_utf8(stderr).unwrap(), "usage: tutor RULES PROGRAM [BUDGET]\n");
}

#[test]
fn each_rule_finds_its_mistake() {
    for (source, rule) in [
        ("for n in ns:\n t = 0\n t = t + n\nprint(t)", "2: total-reset-in-loop"),
        ("for n in ns:\n rate = 2\n print(n * rate)", "2: constant-set-in-loop"),
        ("while i < 10:\n j += 1", "1: endless-loop"),
        ("for n in ns:\n return n", "2: return-in-loop"),
        ("print(int(a + 1) == int( a+1 ))", "1: compared-with-itself"),
        ("x = 1\ny = 2\nx = 3", "1: overwritten-value"),
        ("if done == True:\n pass", "1: compared-with-true"),
    ] {
        assert_eq!(rules_for(source), [rule], "{source}");
    }
}

#[test]
fn only_the_first_three_comparisons_with_true_get_hints() {
    let source = "if a == True:\n    print(1)\nif b == True:\n    print(2)\n\
                  if c == True:\n    print(3)\nif d == True:\n    print(4)\n";
    let lines: Vec<usize> = hints_for(source).iter().map(|hint| line_of(hint, source)).collect();
    assert_eq!(lines, [1, 3, 5]);
}

#[test]
fn correct_programs_get_no_hints() {
    for source in [
        "",
        "t = 0\nfor n in ns:\n t += n",
        "for row in rows:\n t = 0\n for n in row:\n  t += n\n t += 1\n print(t)",
        "while i < 10:\n if ok:\n  i += 1",
        "while i < 10:\n if ok:\n  break",
        "for n in ns:\n if n > 0:\n  return n",
        "print(f(a + 1) == f(b + 1))",
        "print(int(a + 1) == int(b + 1))",
        "x = 1\nprint(x)\nx = 3\nx = x + 1",
    ] {
        assert_eq!(rules_for(source), [""; 0], "{source}");
    }
}

#[test]
fn a_variable_in_another_scope_is_unrelated() {
    assert_eq!(rules_for("x = 1\ndef f(x):\n return x\nx = 2"), ["1: overwritten-value"]);
    assert!(rules_for("x = 1\ndef f(y):\n return x\nx = 2").is_empty());
}

#[test]
fn renaming_keeps_the_hints() {
    let source = format!("{AVERAGE}    print(points)");
    assert_eq!(rules_for(&source)[0], "3: total-reset-in-loop");
    for name in ["größe", "sum", "number"] {
        assert_eq!(rules_for(&source.replace("points", name)), rules_for(&source));
    }
}

#[test]
fn an_unfinished_search_is_reported() {
    let report = tutor::review(&SAMPLE_BOOK, AVERAGE, 5).unwrap();
    assert!(matches!(report, Report::Unfinished { rules, .. } if rules.len() == 7));
}

#[test]
fn the_largest_budget_is_accepted_and_a_larger_one_is_refused() {
    let nodes = tutor::nodes_of(AVERAGE).unwrap();
    let search = |budget| SAMPLE_BOOK.search(AVERAGE, &nodes, budget);
    assert_eq!(MAX_BUDGET, 1 << 56);
    for budget in [MAX_BUDGET + 1, usize::MAX] {
        assert!(matches!(search(budget), Err(Error::Call(_))));
    }
    assert_eq!(search(MAX_BUDGET).unwrap(), search(PLENTY).unwrap());
}

#[test]
fn bad_rules_and_bad_trees_fail_with_their_own_types() {
    let Err(Error::Failed(error)) = RuleBook::compile("rule a\nmatch ?") else { panic!() };
    assert_eq!(error.to_string(), "line 2, column 7: expected a pattern");

    let nodes = tutor::nodes_of(AVERAGE).unwrap();
    let Err(Error::Failed(error)) = SAMPLE_BOOK.search(AVERAGE, &nodes[1..], PLENTY) else {
        panic!()
    };
    assert_eq!(error, InvalidTree { node: 0, fault: TreeFault::NoParent });
}

#[test]
fn threads_share_a_book() {
    let review_all = || -> Vec<Report> {
        (0..200).map(|budget| tutor::review(&SAMPLE_BOOK, AVERAGE, budget).unwrap()).collect()
    };
    let expected = review_all();
    std::thread::scope(|scope| {
        for _ in 0..8 {
            scope.spawn(|| assert_eq!(review_all(), expected));
        }
    });
}
