//! Prints the hints that a file of rules gives about a Python program.
use std::{env, error::Error, fs, process::ExitCode};
use stet_hints::{Report, RuleBook, Span};

const DEFAULT_BUDGET: usize = 1_000_000;

fn read(path: &str) -> Result<String, String> {
    fs::read_to_string(path).map_err(|error| format!("{path}: {error}"))
}

fn run(args: &[String]) -> Result<(), Box<dyn Error>> {
    let (rules, program, budget) = match args {
        [rules, program] => (rules, program, DEFAULT_BUDGET),
        [rules, program, budget] => (rules, program, budget.parse()?),
        _ => return Err("usage: tutor RULES PROGRAM [BUDGET]".into()),
    };
    let book = RuleBook::compile(&read(rules)?).map_err(|error| format!("{rules}: {error}"))?;
    let source = read(program)?;
    let report =
        tutor::review(&book, &source, budget).map_err(|error| format!("{program}: {error}"))?;

    let (Report::Finished { hints, .. } | Report::Unfinished { hints, .. }) = &report;
    let line_of = |span: Span| 1 + source[..span.start].matches('\n').count();
    for hint in hints {
        println!("line {}: {}", line_of(hint.span), hint.message);
        for place in &hint.related {
            println!("  line {}: {}", line_of(place.span), place.text);
        }
    }
    if let Report::Unfinished { rules, .. } = &report {
        println!("The search ran out of steps before it finished: {}", rules.join(", "));
    }
    Ok(())
}

fn main() -> ExitCode {
    let Err(error) = run(&env::args().skip(1).collect::<Vec<_>>()) else {
        return ExitCode::SUCCESS;
    };
    eprintln!("{error}");
    ExitCode::FAILURE
}
