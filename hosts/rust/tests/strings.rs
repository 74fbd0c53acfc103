//! Tests that the sample caller never takes part of a string for code or a comment.
mod common;

use common::messages_for;
use stet_hints::Label;

/// Returns each text of up to four pieces that can stand between two of these quotes.
fn contents(quote: &str) -> Vec<String> {
    let pieces = ["t", " + ", "#", "é", "\"", "'", r#"\""#, r"\'", r"\\", r"\#", r"\é"];
    let (mut all, mut longest) = (vec![String::new()], vec![String::new()]);
    for _ in 0..4 {
        let firsts = pieces.iter().filter(|&&piece| piece != quote);
        longest = firsts.flat_map(|a| longest.iter().map(move |b| format!("{a}{b}"))).collect();
        all.extend(longest.clone());
    }
    all
}

/// Returns the program's tokens and variables, as they're written.
fn leaves_of(source: &str) -> Result<Vec<&str>, String> {
    let nodes = tutor::nodes_of(source)?;
    let leaves = nodes.iter().filter(|node| !matches!(node.label, Label::Kind(_)));
    Ok(leaves.map(|node| &source[node.span.start..node.span.end]).collect())
}

#[test]
fn an_escaped_quote_does_not_end_a_string() {
    let source = r##"color = "ff0000"
color = "<font color=\"#" + color + "\">"
print(color)"##;
    assert_eq!(messages_for(source), [""; 0]);

    let mistaken = [r#"s = "a\\""#, r"s = 'it\'s #1'", "print(s)"].join("\n");
    assert_eq!(
        messages_for(&mistaken),
        [r#"1: s is set to "a\\", but changes to 'it\'s #1' before it's used."#]
    );

    let unclosed = mistaken.replace(r"'it\'s #1'", r#""b\""#);
    assert!(tutor::nodes_of(&unclosed).unwrap_err().starts_with("line 2: "));
}

#[test]
fn a_string_is_read_whole_and_so_is_the_code_around_it() {
    for quote in ["\"", "'"] {
        for text in contents(quote) {
            let string = format!("{quote}{text}{quote}");
            let source = format!("s = {string} + t + {string} # {quote}{text}\nu");
            let expected = vec!["s", &string, "+", "t", "+", &string, "u"];
            assert_eq!(leaves_of(&source), Ok(expected), "{source}");
        }
    }
}

#[test]
fn a_string_that_is_not_closed_on_its_line_is_refused_there() {
    for quote in ["\"", "'"] {
        for text in contents(quote) {
            for end in ["", "\\", "\n@", "\r\n@", "\\\n@", "\\\r\n@"] {
                let source = format!("s = 1\n\ns = {quote}{text}{}", end.replace('@', quote));
                let refusal = leaves_of(&source).expect_err(&source);
                assert!(refusal.starts_with("line 3: "), "{refusal} for\n{source}");
            }
        }
    }
}

#[test]
fn a_string_with_a_prefix_or_triple_quotes_is_refused() {
    for quote in ["\"", "'"] {
        for text in contents(quote) {
            for form in ["f@_@", "r@_@", "@@@_@@@", "@@@\n_\n@@@"] {
                let source = format!("s = {}", form.replace('@', quote).replace('_', &text));
                leaves_of(&source).expect_err(&source);
            }
        }
    }
}
