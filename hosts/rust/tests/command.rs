//! Runs the sample command, as README.md does.
use std::process::{Command, Output};

fn run(args: &[&str]) -> Output {
    Command::new(env!("CARGO_BIN_EXE_tutor")).current_dir("../..").args(args).output().unwrap()
}

fn printed_for(args: &[&str]) -> String {
    let output = run(args);
    assert!(output.status.success() && output.stderr.is_empty(), "{output:?}");
    String::from_utf8(output.stdout).unwrap()
}

#[test]
fn the_command_prints_hints_by_priority() {
    assert_eq!(
        printed_for(&["examples/python.rules", "examples/average.py"]),
        "line 7: This returns on the first mark, so the rest of marks is skipped. \
         Check its indentation.\n\
         line 5: You can write just is_valid(mark), without == True.\n"
    );
}

#[test]
fn the_command_prints_a_related_place_under_its_hint() {
    assert_eq!(
        printed_for(&["examples/python.rules", "examples/subtotal.py"]),
        "line 2: s goes back to 0 each time around the loop. Set it once, before the loop.\n  \
         line 6: s is used here, after the loop.\n"
    );
}

#[test]
fn the_command_names_the_rules_that_its_budget_did_not_finish() {
    assert_eq!(
        printed_for(&["examples/python.rules", "examples/average.py", "5"]),
        "The search ran out of steps before it finished: total-reset-in-loop, endless-loop, \
         return-in-loop, compared-with-itself, overwritten-value, constant-set-in-loop, \
         compared-with-true\n"
    );
}

#[test]
fn the_command_prints_its_usage_if_it_has_no_arguments() {
    let Output { status, stdout, stderr } = run(&[]);
    assert_eq!((status.code(), stdout.len()), (Some(1), 0));
    assert_eq!(String::from_utf8(stderr).unwrap(), "usage: tutor RULES PROGRAM [BUDGET]\n");
}
