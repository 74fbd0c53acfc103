//! Stands in for the school's parser. It reads a small part of Python: assignments, `if`, `else`,
//! `for`, `while`, `def`, `return`, `break`, `continue`, `pass`, calls and binary operators.
use stet_hints::Span;

/// A construct with its children, or a "name" or "text" whose spelling is at its span.
pub struct Syntax {
    pub kind: &'static str,
    pub span: Span,
    pub children: Vec<Syntax>,
}

struct Token<'a> {
    text: &'a str,
    start: usize,
    line: usize,
    /// Only the first token of a line has one.
    indent: Option<usize>,
}

const COMPARISONS: &[&str] = &["==", "!=", "<", "<=", ">", ">="];

pub fn parse(source: &str) -> Result<Syntax, String> {
    let mut parser = Parser { tokens: tokenize(source)?, at: 0 };
    let program = parser.block(0)?;
    match parser.peek() {
        None => Ok(program),
        Some(token) => Err(format!("line {}: unexpected `{}`", token.line, token.text)),
    }
}

fn is_word_char(c: char) -> bool {
    c.is_alphanumeric() || c == '_'
}

/// Returns the size of the string that begins a text, with its quotes, if it's closed there.
fn string_size(text: &str) -> Option<usize> {
    let mut chars = text.char_indices();
    let (_, quote) = chars.next()?;
    loop {
        match chars.next()? {
            (_, '\\') => _ = chars.next(),
            (at, c) if c == quote => return Some(at + 1),
            _ => {}
        }
    }
}

fn tokenize(source: &str) -> Result<Vec<Token<'_>>, String> {
    let (mut tokens, mut line_start) = (Vec::new(), 0);
    for (index, line) in source.split_inclusive('\n').enumerate() {
        let mut rest = line.trim_start();
        let mut indent = Some(line.len() - rest.len());
        while let Some(first) = rest.chars().next().filter(|&c| c != '#') {
            let size = match first {
                '"' | '\'' => string_size(rest)
                    .ok_or_else(|| format!("line {}: expected a closing quote", index + 1))?,
                _ if is_word_char(first) => rest.find(|c| !is_word_char(c)).unwrap_or(rest.len()),
                _ if "=!<>+-*".contains(first) && rest[1..].starts_with('=') => 2,
                _ => first.len_utf8(),
            };
            let start = line_start + line.len() - rest.len();
            tokens.push(Token { text: &rest[..size], start, line: index + 1, indent });
            (rest, indent) = (rest[size..].trim_start(), None);
        }
        line_start += line.len();
    }
    Ok(tokens)
}

struct Parser<'a> {
    tokens: Vec<Token<'a>>,
    at: usize,
}

impl<'a> Parser<'a> {
    fn peek(&self) -> Option<&Token<'a>> {
        self.tokens.get(self.at)
    }

    fn next_indent(&self) -> Option<usize> {
        self.peek()?.indent
    }

    fn next_on_line(&self) -> Option<&'a str> {
        self.peek().filter(|token| token.indent.is_none()).map(|token| token.text)
    }

    fn is_at_one_of(&self, operators: &[&str]) -> bool {
        self.next_on_line().is_some_and(|text| operators.contains(&text))
    }

    fn eat(&mut self, text: &str) -> bool {
        let is_next = self.peek().is_some_and(|token| token.text == text);
        self.at += usize::from(is_next);
        is_next
    }

    fn expect(&mut self, text: &str) -> Result<(), String> {
        self.eat(text).then_some(()).ok_or_else(|| self.expected(&format!("`{text}`")))
    }

    fn expected(&self, what: &str) -> String {
        match self.peek() {
            Some(token) => format!("line {}: expected {what}", token.line),
            None => format!("expected {what} at the end"),
        }
    }

    /// Makes a node of the tokens that have been read since `first`.
    fn node(&self, kind: &'static str, first: usize, children: Vec<Syntax>) -> Syntax {
        let tokens = &self.tokens[first..self.at];
        let start = tokens.first().map_or(0, |token| token.start);
        let end = tokens.last().map_or(0, |token| token.start + token.text.len());
        Syntax { kind, span: Span { start, end }, children }
    }

    fn leaf(&mut self, kind: &'static str) -> Syntax {
        self.at += 1;
        self.node(kind, self.at - 1, vec![])
    }

    fn block(&mut self, indent: usize) -> Result<Syntax, String> {
        let (first, mut statements) = (self.at, Vec::new());
        while self.next_indent() == Some(indent) {
            statements.push(self.statement(indent)?);
        }
        Ok(self.node("block", first, statements))
    }

    fn body(&mut self, outer_indent: usize) -> Result<Syntax, String> {
        self.expect(":")?;
        match self.next_indent() {
            Some(indent) if indent > outer_indent => self.block(indent),
            _ => Err(self.expected("an indented block")),
        }
    }

    fn statement(&mut self, indent: usize) -> Result<Syntax, String> {
        let first = self.at;
        let keywords = ["if", "while", "for", "def", "return", "break", "continue", "pass"];
        let Some(keyword) = keywords.into_iter().find(|keyword| self.eat(keyword)) else {
            return self.simple_statement();
        };

        let mut children = match keyword {
            "if" | "while" => vec![self.expression()?, self.body(indent)?],
            "for" => {
                let target = self.atom()?;
                self.expect("in")?;
                vec![target, self.expression()?, self.body(indent)?]
            }
            "def" => vec![self.atom()?, self.list("parameters")?, self.body(indent)?],
            "return" if self.next_on_line().is_some() => vec![self.expression()?],
            _ => vec![],
        };
        if keyword == "if" && self.next_indent() == Some(indent) && self.eat("else") {
            children.push(self.body(indent)?);
        }
        Ok(self.node(keyword, first, children))
    }

    fn simple_statement(&mut self) -> Result<Syntax, String> {
        let (first, target) = (self.at, self.expression()?);
        let (kind, children) = match self.next_on_line() {
            Some("+=" | "-=" | "*=") => {
                ("update", vec![target, self.leaf("text"), self.expression()?])
            }
            Some(_) if self.eat("=") => ("assign", vec![target, self.expression()?]),
            _ => return Ok(target),
        };
        Ok(self.node(kind, first, children))
    }

    // From here to `call`, each function's operators bind more tightly than the last one's.
    fn expression(&mut self) -> Result<Syntax, String> {
        self.grouped_from_left(&["or"], Self::conjunction)
    }

    fn conjunction(&mut self) -> Result<Syntax, String> {
        self.grouped_from_left(&["and"], Self::comparison)
    }

    /// `a < b < c` means `a < b and b < c`, so comparisons don't group from the left. Two or more
    /// in a row are one "chain" of their operands and operators.
    fn comparison(&mut self) -> Result<Syntax, String> {
        let (first, left) = (self.at, self.sum()?);
        if !self.is_at_one_of(COMPARISONS) {
            return Ok(left);
        }
        let (mut kind, mut children) = ("binary", vec![left, self.leaf("text"), self.sum()?]);
        while self.is_at_one_of(COMPARISONS) {
            kind = "chain";
            children.extend([self.leaf("text"), self.sum()?]);
        }
        Ok(self.node(kind, first, children))
    }

    fn sum(&mut self) -> Result<Syntax, String> {
        self.grouped_from_left(&["+", "-"], Self::product)
    }

    fn product(&mut self) -> Result<Syntax, String> {
        self.grouped_from_left(&["*", "/", "%"], Self::call)
    }

    fn call(&mut self) -> Result<Syntax, String> {
        let (first, callee) = (self.at, self.atom()?);
        if self.next_on_line() != Some("(") {
            return Ok(callee);
        }
        let children = vec![callee, self.list("arguments")?];
        Ok(self.node("call", first, children))
    }

    fn grouped_from_left(
        &mut self,
        operators: &[&str],
        operand: impl Fn(&mut Self) -> Result<Syntax, String>,
    ) -> Result<Syntax, String> {
        let (first, mut left) = (self.at, operand(self)?);
        while self.is_at_one_of(operators) {
            let children = vec![left, self.leaf("text"), operand(self)?];
            left = self.node("binary", first, children);
        }
        Ok(left)
    }

    fn list(&mut self, kind: &'static str) -> Result<Syntax, String> {
        let (first, mut items) = (self.at, Vec::new());
        self.expect("(")?;
        while !self.eat(")") {
            if !items.is_empty() {
                self.expect(",")?;
            }
            items.push(self.expression()?);
        }
        Ok(self.node(kind, first, items))
    }

    fn atom(&mut self) -> Result<Syntax, String> {
        if self.eat("(") {
            let inner = self.expression()?;
            return self.expect(")").map(|()| inner);
        }
        let text = self.peek().map_or("", |token| token.text);
        let kind = match text.chars().next() {
            Some('0'..='9') => "number",
            Some('"' | '\'') => "string",
            Some(first) if is_word_char(first) => return Ok(self.leaf("name")),
            _ => return Err(self.expected("an expression")),
        };
        let literal = self.leaf("text");
        Ok(self.node(kind, self.at - 1, vec![literal]))
    }
}

#[cfg(test)]
mod tests {
    use super::*;

    fn show(syntax: &Syntax, source: &str) -> String {
        if let "name" | "text" = syntax.kind {
            return source[syntax.span.start..syntax.span.end].to_string();
        }
        let children = syntax.children.iter().map(|child| format!(" {}", show(child, source)));
        format!("({}{})", syntax.kind, children.collect::<String>())
    }

    #[test]
    fn indentation_and_precedence_shape_the_tree() {
        let source = "for n in f(a, 'b'):  # a loop\n    t += n + 2 * n\n\nreturn";
        assert_eq!(
            show(&parse(source).unwrap(), source),
            "(block (for n (call f (arguments a (string 'b'))) \
             (block (update t += (binary n + (binary (number 2) * n))))) (return))"
        );
    }

    #[test]
    fn comparisons_in_a_row_are_one_chain_and_other_operators_group_from_the_left() {
        let source = "a < b - c - d <= e and f == g or h";
        assert_eq!(
            show(&parse(source).unwrap(), source),
            "(block (binary (binary (chain a < (binary (binary b - c) - d) <= e) \
             and (binary f == g)) or h))"
        );
    }

    #[test]
    fn what_it_cannot_read_is_an_error() {
        assert_eq!(parse("x = 1\n  y = 2").err().unwrap(), "line 2: unexpected `y`");
        assert_eq!(parse("while x:").err().unwrap(), "expected an indented block at the end");
    }
}
