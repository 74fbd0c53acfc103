//! Tests that the sample rules find their mistakes. silence.rs tests where each one stops.
mod common;

use common::{hints_for, line_of, rules_for, AVERAGE};

#[test]
fn each_rule_finds_its_mistake() {
    for (source, rule) in [
        ("for n in ns:\n t = 0\n t = t + n\nprint(t)", "2: total-reset-in-loop"),
        ("for n in ns:\n rate = 2\n print(n * rate)", "2: constant-set-in-loop"),
        ("while i < 10:\n j += 1", "1: endless-loop"),
        ("for n in ns:\n return n", "2: return-in-loop"),
        ("print(int(a + 1) == int( a+1 ))", "1: compared-with-itself"),
        ("x = 1\ny = 2\nx = 3", "1: overwritten-value"),
        ("if done == True:\n pass", "1: compared-with-true"),
    ] {
        assert_eq!(rules_for(source), [rule], "{source}");
    }
}

#[test]
fn only_the_first_three_comparisons_with_true_get_hints() {
    let source = "if a == True:\n    print(1)\nif b == True:\n    print(2)\n\
                  if c == True:\n    print(3)\nif d == True:\n    print(4)\n";
    let lines: Vec<usize> = hints_for(source).iter().map(|hint| line_of(hint, source)).collect();
    assert_eq!(lines, [1, 3, 5]);
}

#[test]
fn correct_programs_get_no_hints() {
    for source in [
        "",
        "t = 0\nfor n in ns:\n t += n",
        "for row in rows:\n t = 0\n for n in row:\n  t += n\n t += 1\n print(t)",
        "while i < 10:\n if ok:\n  i += 1",
        "while i < 10:\n if ok:\n  break",
        "for n in ns:\n if n > 0:\n  return n",
        "print(f(a + 1) == f(b + 1))",
        "print(int(a + 1) == int(b + 1))",
        "x = 1\nprint(x)\nx = 3\nx = x + 1",
    ] {
        assert_eq!(rules_for(source), [""; 0], "{source}");
    }
}

#[test]
fn a_variable_in_another_scope_is_unrelated() {
    assert_eq!(rules_for("x = 1\ndef f(x):\n return x\nx = 2"), ["1: overwritten-value"]);
    assert!(rules_for("x = 1\ndef f(y):\n return x\nx = 2").is_empty());
}

#[test]
fn renaming_keeps_the_hints() {
    let source = format!("{AVERAGE}    print(points)");
    assert_eq!(rules_for(&source)[0], "3: total-reset-in-loop");
    for name in ["größe", "sum", "number"] {
        assert_eq!(rules_for(&source.replace("points", name)), rules_for(&source));
    }
}
