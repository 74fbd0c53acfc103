//! Tests where the sample rules keep silent, because the program may well be correct.
mod common;

use common::{hints_for, messages_for, rules_for};

const COMPARISONS: [&str; 6] = ["==", "!=", "<", "<=", ">", ">="];
const BUILT_INS: [&str; 9] =
    ["True", "False", "None", "input", "int", "len", "print", "range", "sum"];
const SUBTOTAL: &str =
    "for row in rows:\n    s = 0\n    s += a(row)\n    s += b(row)\n    print(s)\n";

fn indented(block: &str) -> String {
    block.lines().map(|line| format!(" {line}\n")).collect()
}

/// Returns a statement by itself, and inside each nest of up to three other statements.
fn nestings(statement: &str) -> Vec<String> {
    let heads = ["if p:", "if p:\n pass\nelse:", "while p:", "for q in qs:"];
    let (mut all, mut deepest) = (Vec::new(), vec![format!("{statement}\n")]);
    for _ in 0..=3 {
        all.extend(deepest.clone());
        let nest = |block: &String| heads.map(|head| format!("{head}\n{}", indented(block)));
        deepest = deepest.iter().flat_map(nest).collect();
    }
    all
}

fn expect_hint(source: &str, rule: &str, is_due: bool) {
    let count = hints_for(source).iter().filter(|hint| hint.rule == rule).count();
    assert_eq!(count, usize::from(is_due), "{rule} on\n{source}");
}

/// Returns expressions with a call somewhere in them, each with what it calls.
fn calls() -> Vec<(String, &'static str)> {
    let others = ["roll", "inputs", "(a or b)", "(len(a))", "3"];
    let settings = ["@()", "@(a, 2)", "1 + @(a)", "len(@())", "sum(a, int(2 * @(a)) - 1)"];
    let calls_of = |callee| settings.map(|setting| (setting.replace('@', callee), callee));
    BUILT_INS.into_iter().chain(others).flat_map(calls_of).collect()
}

#[test]
fn a_loop_can_continue_until_it_returns() {
    let source = "def first_even(numbers):
    for n in numbers:
        if n % 2 == 1:
            continue
        return n";
    assert_eq!(rules_for(source), [""; 0]);

    let mistaken = source.replace("if n % 2 == 1:\n            continue", "print(n)");
    assert_eq!(rules_for(&mistaken), ["4: return-in-loop"]);
}

#[test]
fn just_an_earlier_continue_in_the_loop_excuses_a_return() {
    for statement in ["continue", "break", "pass", "continued", "print('continue')"] {
        for block in nestings(statement) {
            let inner = indented(&block);
            let earlier = format!("for n in ns:\n print(n)\n{inner} print(n)\n return n");
            expect_hint(&earlier, "return-in-loop", statement != "continue");

            let later = format!("for n in ns:\n return n\n{inner}");
            expect_hint(&later, "return-in-loop", true);
            let outside = format!("for m in ms:\n{inner} for n in ns:\n  return n");
            expect_hint(&outside, "return-in-loop", true);
        }
    }
}

#[test]
fn two_inputs_can_be_compared() {
    let source = "if input() == input():\n    print(\"same\")";
    assert_eq!(rules_for(source), [""; 0]);

    let mistaken = source.replace("input()", "len(a)");
    assert_eq!(messages_for(&mistaken), ["1: You're comparing len(a) with itself."]);
}

#[test]
fn a_value_can_differ_from_itself_just_if_it_calls_input_or_no_built_in() {
    let rule = "compared-with-itself";
    for (value, callee) in calls() {
        for operator in COMPARISONS {
            let comparison = format!("{value} {operator} {value}");
            expect_hint(&comparison, rule, callee != "input" && BUILT_INS.contains(&callee));
        }

        // A call outside the value excuses nothing, and nor does a function that isn't called.
        expect_hint(&format!("check({value}, len({callee}) == len({callee}))"), rule, true);
        if BUILT_INS.contains(&callee) {
            expect_hint(&format!("def {callee}():\n pass\n{value} == {value}"), rule, false);
        }
    }
}

#[test]
fn comparisons_can_be_chained() {
    let testing = |test| format!("a = False\nb = False\nif {test}:\n    print(\"both\")");
    for chain in ["a == b == True", "a == a == b", "0 <= a < 10"] {
        assert_eq!(messages_for(&testing(chain)), [""; 0]);
    }
    assert_eq!(
        messages_for(&testing("(a == b) == True")),
        ["3: You can write just a == b, without == True."]
    );
    assert_eq!(
        messages_for("n = 1\nn = 0 < n < 9\nm = 1\nm = 0 < n < 9"),
        ["3: m is set to 1, but changes to 0 < n < 9 before it's used."]
    );
}

/// Returns each way to add one more comparison to the end of a text.
fn with_one_more_comparison(text: &str) -> Vec<String> {
    let compare_with = |operand| COMPARISONS.map(|operator| format!("{text} {operator} {operand}"));
    ["a", "True"].into_iter().flat_map(compare_with).collect()
}

#[test]
fn comparisons_in_a_row_get_advice_only_where_brackets_part_them() {
    let mut rows = with_one_more_comparison("a");
    for _ in 2..=3 {
        for row in &rows {
            expect_hint(&format!("if ({row}) == True:\n pass"), "compared-with-true", true);
        }

        rows = rows.iter().flat_map(|row| with_one_more_comparison(row)).collect();
        for chain in &rows {
            let source = format!("while {chain}:\n if ({chain}):\n  print(p and {chain} or q)");
            assert_eq!(rules_for(&source), [""; 0], "{source}");
            expect_hint(&format!("({chain}) == ({chain})"), "compared-with-itself", true);
        }
    }
}

#[test]
fn each_operand_of_a_chain_is_searched_and_counts_as_a_use() {
    for chain in ["@ < b < c", "a < @ < c", "a < b < @", "a == b != c >= @"] {
        expect_hint(&chain.replace('@', "(x == x)"), "compared-with-itself", true);
        for (operand, is_use) in [("s", true), ("1 + s", true), ("t", false)] {
            let value = chain.replace('@', operand);
            expect_hint(&format!("s = 1\ns = {value}"), "overwritten-value", !is_use);
            expect_hint(&format!("{SUBTOTAL}print({value})"), "total-reset-in-loop", is_use);
        }
    }
}

#[test]
fn a_function_can_use_a_value_before_it_changes() {
    let source = "def show():\n    print(level)\nlevel = 1\nshow()\nlevel = 2\nshow()";
    assert_eq!(rules_for(source), [""; 0]);

    let mistaken = source.replace("1\nshow()", "1\nprint(\"hi\")");
    assert_eq!(
        messages_for(&mistaken),
        ["3: level is set to 1, but changes to 2 before it's used."]
    );
}

#[test]
fn a_value_may_be_used_just_if_no_built_in_is_called_before_it_changes() {
    let rule = "overwritten-value";
    for (call, callee) in calls() {
        let is_built_in = BUILT_INS.contains(&callee);
        expect_hint(&format!("x = 1\nx = {call}"), rule, is_built_in);
        expect_hint(&format!("x = 1\npass\ny = {call}\npass\nx = 2"), rule, is_built_in);

        // A call before the first value is set, or after the second is, can't use the first.
        expect_hint(&format!("{call}\nx = {call}\nx = 2\n{call}"), rule, true);
        if is_built_in {
            expect_hint(&format!("def {callee}():\n pass\nx = 1\n{call}\nx = 2"), rule, false);
        }
    }

    for (call, is_built_in) in [("show()", false), ("print()", true)] {
        for block in nestings(call) {
            expect_hint(&format!("x = 1\n{block}x = 2"), rule, is_built_in);
        }
    }
}

#[test]
fn a_break_or_a_continue_can_carry_a_flag_on() {
    let source = "for n in range(3):
    won = True
    if n == 1:
        break
    won = False
print(won)";
    assert_eq!(rules_for(source), [""; 0]);
    assert_eq!(rules_for(&source.replace("break", "continue")), [""; 0]);

    let hint = "2: won is set to True, but changes to False before it's used.";
    assert_eq!(messages_for(&source.replace("break", "pass")), [hint]);
    let too_late = "for n in range(3):\n    won = True\n    won = False\n    break\nprint(won)";
    assert_eq!(messages_for(too_late), [hint]);
}

#[test]
fn just_a_jump_between_the_assignments_excuses_overwriting() {
    let expect_in_loop = |body: String, is_due| {
        expect_hint(&format!("for n in ns:\n{}", indented(&body)), "overwritten-value", is_due);
    };

    for statement in ["break", "continue", "pass", "breaks", "print('break')"] {
        let is_jump = matches!(statement, "break" | "continue");
        for block in nestings(statement) {
            expect_in_loop(format!("x = 1\npass\n{block}pass\nx = 2"), !is_jump);
            expect_in_loop(format!("{block}x = 1\nx = 2\n{block}"), true);
        }
    }
}

#[test]
fn just_a_change_and_then_a_mention_excuse_setting_a_constant() {
    let rule = "constant-set-in-loop";
    let expect_in_loop = |body: String, is_due| {
        expect_hint(&format!("for n in ns:\n{}", indented(&body)), rule, is_due);
    };

    for change in ["x *= n\n", "x = n\n", "if p:\n if q:\n  x -= 1\n"] {
        for mention in ["print(x)\n", "x *= 2\n", "if p:\n if q:\n  y = 1 + x\n"] {
            expect_in_loop(format!("x = 1\npass\n{change}pass\n{mention}pass"), false);
            expect_in_loop(format!("{mention}x = 1\n{change}"), true);
        }

        expect_in_loop(format!("x = 1\nprint(x)\n{change}"), true);
        expect_in_loop(format!("x = 1\n{change}print(y)"), true);
        expect_in_loop(format!("x = 1\nif p:\n{}", indented(&format!("{change}print(x)"))), true);
    }

    expect_in_loop("x = 1\ny *= n\nprint(x)\nprint(x)".into(), true);

    // The three statements needn't include the one that sets the constant.
    expect_in_loop("x = n\nx *= 2\nprint(x)\nx = 1".into(), false);
    expect_in_loop("x = n\nfor x in xs:\n pass\nprint(x)\nx = 1".into(), false);
}

#[test]
fn each_row_can_have_a_subtotal() {
    assert_eq!(rules_for(SUBTOTAL), [""; 0]);
    assert_eq!(rules_for(&SUBTOTAL.repeat(2)), [""; 0]);
    assert_eq!(rules_for(&(SUBTOTAL.repeat(2) + "print(s)")), ["7: total-reset-in-loop"]);
}

#[test]
fn a_total_over_a_grid_is_missed() {
    let source = "for n in range(4):
    t = 0
    for m in range(3):
        t += m
print(t)";
    assert_eq!(rules_for(source), [""; 0]);
}

#[test]
fn a_counter_that_is_only_set_and_changed_gets_the_general_hint() {
    let source = "while i < 10:\n    i = 0\n    i += 1";
    assert_eq!(rules_for(source), ["2: constant-set-in-loop"]);
}

#[test]
fn a_total_is_reset_just_if_its_first_later_mention_is_not_in_an_assignment_to_it() {
    let statements = [
        ("print(s)", true),
        ("t = s", true),
        ("s += 1", true),
        ("s = t", false),
        ("s = s + 1", false),
    ];
    for (statement, is_use) in statements {
        for block in nestings(statement) {
            let source = format!("print(s)\n{SUBTOTAL}t = 1\n{block}print(s)");
            let hints = hints_for(&source);
            let shown: Vec<usize> =
                hints.iter().flat_map(|hint| &hint.related).map(|place| place.span.start).collect();

            let start = source.rfind(&block).unwrap() + block.find(statement).unwrap();
            let mention = start + statement.find('s').unwrap();
            assert_eq!(shown, Vec::from_iter(is_use.then_some(mention)), "{source}");
            expect_hint(&source, "total-reset-in-loop", is_use);
        }
    }

    // Another function's `s` is another variable.
    assert_eq!(rules_for(&format!("{SUBTOTAL}def f(s):\n return s")), [""; 0]);
}
