//! A small caller of the library, which does what the school's server would: it parses a
//! submission, works out its variables' scopes, and passes the tree on as a list of nodes.
mod python;

use python::Syntax;
use std::{collections::HashSet, error::Error};
use stet_hints::{Label, Node, Report, RuleBook, Variable};

/// Patterns can spell these out, unless the student has a variable of the same name.
const BUILT_INS: [&str; 9] =
    ["True", "False", "None", "input", "int", "len", "print", "range", "sum"];

pub fn review(book: &RuleBook, source: &str, budget: usize) -> Result<Report, Box<dyn Error>> {
    Ok(book.search(source, &nodes_of(source)?, budget)?)
}

pub fn nodes_of(source: &str) -> Result<Vec<Node>, String> {
    let program = python::parse(source)?;
    let mut walk = Walk { source, nodes: Vec::new(), scopes: Vec::new() };
    walk.add_in_new_scope(&[program], 0);
    Ok(walk.nodes)
}

struct Scope<'a> {
    number: i64,
    names: HashSet<&'a str>,
}

struct Walk<'a> {
    source: &'a str,
    nodes: Vec<Node>,
    scopes: Vec<Scope<'a>>,
}

impl<'a> Walk<'a> {
    fn text(&self, syntax: &Syntax) -> &'a str {
        &self.source[syntax.span.start..syntax.span.end]
    }

    fn add(&mut self, syntax: &Syntax, depth: usize) {
        let label = match syntax.kind {
            "name" => self.resolve(self.text(syntax)),
            "text" => Label::Token(self.text(syntax).into()),
            kind => Label::Kind(kind.into()),
        };
        self.nodes.push(Node { depth, label, span: syntax.span });

        match (syntax.kind, &syntax.children[..]) {
            ("def", [name, rest @ ..]) => {
                self.add(name, depth + 1);
                self.add_in_new_scope(rest, depth + 1);
            }
            (_, children) => children.iter().for_each(|child| self.add(child, depth + 1)),
        }
    }

    fn add_in_new_scope(&mut self, parts: &[Syntax], depth: usize) {
        let mut names = HashSet::new();
        parts.iter().for_each(|part| self.find_declared(part, &mut names));
        self.scopes.push(Scope { number: self.nodes.len() as i64, names });
        parts.iter().for_each(|part| self.add(part, depth));
        self.scopes.pop();
    }

    fn find_declared(&self, syntax: &Syntax, names: &mut HashSet<&'a str>) {
        let declared = match syntax.kind {
            "assign" | "update" | "for" | "def" => &syntax.children[..1],
            "parameters" => &syntax.children[..],
            _ => &[],
        };
        names.extend(declared.iter().map(|name| self.text(name)));
        if syntax.kind != "def" {
            syntax.children.iter().for_each(|child| self.find_declared(child, names));
        }
    }

    fn resolve(&self, name: &str) -> Label {
        let scope = match self.scopes.iter().rfind(|scope| scope.names.contains(name)) {
            Some(scope) => scope.number,
            None if BUILT_INS.contains(&name) => return Label::Token(name.into()),
            None => self.scopes[0].number,
        };
        Label::Variable(Variable { name: name.into(), scope })
    }
}

/// Runs README.md's example as a test.
#[cfg(doctest)]
#[doc = include_str!("../../../README.md")]
struct Readme;
