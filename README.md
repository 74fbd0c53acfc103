# hints

This library finds beginners' mistakes in their programs, and words a hint about each one. It's
written in Stet and called from Rust.

Teachers describe each mistake as a *rule*, with a pattern over syntax trees, and a text of rules is
a *book*. The library compiles a book, searches each student's tree within a budget of steps, and
returns hints that use the student's own names, most important first. Your server does the parsing,
so it works for any language.

## Try it

examples/python.rules is a sample book for Python. Here is one of its rules. It matches a `for` loop
whose body has a `return` of its own, with no `continue` before that.

```text
rule return-in-loop
  priority 70
  match (for $item $items (block ... without (continue) here (return ...) ...))
  say "This returns on the first $item, so the rest of $items is skipped. Check its indentation."
```

The student who wrote examples/average.py made that mistake on its last line.

```python
def average(marks):
    for mark in marks:
        points = 0
        print("adding", mark)
        if is_valid(mark) == True:
            points += mark
        return points / len(marks)
```

From the top of this project, build the library, and run the sample caller in hosts/rust on them.

```sh
stet release hints.stet --lib rust -o dist/rust
cargo run --quiet --manifest-path hosts/rust/Cargo.toml examples/python.rules examples/average.py
```
```text
line 7: This returns on the first mark, so the rest of marks is skipped. Check its indentation.
line 5: You can write just is_valid(mark), without == True.
```

A hint can also show related places. With examples/subtotal.py, the same command prints:

```text
line 2: s goes back to 0 each time around the loop. Set it once, before the loop.
  line 6: s is used here, after the loop.
```

The caller's arguments are `RULES PROGRAM [BUDGET]`. The budget is a million steps unless you give
another. If it runs out, the caller prints the hints that it has, and names the unfinished rules.

It reads only a little Python, which is enough to try rules on:

- The statements are `if`, `else`, `for`, `while`, `def`, `return`, `break`, `continue`, `pass`, an
  expression, and assignments by `=`, `+=`, `-=` and `*=`.
- The expressions are names, whole numbers, strings on one line, calls, brackets, comparisons,
  `and`, `or`, `+`, `-`, `*`, `/` and `%`.

## Call it from Rust

Add `stet_hints = { path = "dist/rust" }` to your dependencies. Compile a book once, share it among
threads, and pass each tree as a list in which a node comes just before its descendants.

```rust
use stet_hints::{Label, Node, Report, RuleBook, Span, Variable};

fn main() -> Result<(), Box<dyn std::error::Error>> {
    let book = RuleBook::compile(
        r#"rule no-change  match (assign $x $x)  say "Setting $x to itself does nothing.""#,
    )?;

    let source = "score = score";
    let node = |depth, label, start, end| Node { depth, label, span: Span { start, end } };
    let score = Label::Variable(Variable { name: "score".into(), scope: 0 });
    let nodes = [
        node(0, Label::Kind("assign".into()), 0, 13),
        node(1, score.clone(), 0, 5),
        node(1, score, 8, 13),
    ];

    let hints = match book.search(source, &nodes, 1_000_000)? {
        Report::Finished { hints, .. } => hints,
        Report::Unfinished { hints, rules } => {
            eprintln!("ran out of steps for {rules:?}");
            hints
        }
    };
    assert_eq!(hints[0].message, "Setting score to itself does nothing.");
    Ok(())
}
```

- **Don't compile a stranger's book.** Books are trusted, and no budget limits compiling. 15 KB of
  rules can take 500 MB, and a long list of kinds can make every step slow.
- A label is a `Kind` of construct, which may have children; a `Token` whose spelling matters, such
  as `+`, `0` or a built-in's name; or a `Variable`, for any name that the student chose. Two
  variables are the same if they have the same name and scope, and your server numbers the scopes.
- A hint has its rule, priority, message, node and span. Its `related` list has a `RelatedPlace`,
  with a text, a node and a span, for each `see` line of its rule. **Escape a message or a text
  before it goes in a page,** since it quotes the student's code.
- A step tries one part of a pattern at one node, or suppresses one rule there. A million take about
  5 to 100 ms, and longer if a part lists dozens of kinds. Reading the tree, and sorting, limiting
  and wording the hints, aren't counted.
- The largest budget is `MAX_BUDGET`, which is 2^56. Pass that for no limit, since a larger one such
  as `usize::MAX` is refused as an invalid argument.
- A misspelled kind never matches, so compare `book.kinds()` with your parser's. A misspelled token,
  such as `"true"` for Python's `True`, never matches either, and `kinds()` doesn't list tokens.

## Write rules

```text
rule total-reset                 # The clauses go in this order.
  priority 90                    # Optional. Higher comes first, and the default is 0.
  refines set-in-loop            # Optional. Separate several with commas.
  limit 2                        # Optional. The most hints that this rule gives.
  match $loop:(for|while ... $body:(block
          ... here (assign $total (number "0"))
          ... contains (update $total "+=" _) ...))
  provided $use:$total after $loop
  unless (for|while ...) in $body
  say "$total goes back to 0 each time around the loop."
  see $use "$total is used here, after the loop."

rule set-in-loop
  match (for|while ... (block ... here (assign $name (number _)) ...))
  say "Did you mean to set $name "
      "each time around the loop?"
```

### Patterns

| Pattern | Matches |
|-|-|
| `_` | Any one node |
| `variable` | Any variable |
| `"+="` | That token, and never a variable |
| `(assign A B)` | A node of that kind, with exactly those children |
| `(for\|while A B)`, `(_ A B)`, `("ast.For" A B)` | The same with either kind, any kind, or one that needs quotes |
| `...` | Among children, a gap of any number of nodes |
| `... without A` | A gap with no A in it, at any depth |
| `$x` | Any one node. Each other `$x` has to be the same variable or an identical expression |
| `$x:A` | The same, if it also matches A, as in `$x:variable` |
| `contains A` | A node that matches A, or has a descendant that does |
| `A \| B` | Either one. Group with brackets, as in `contains [A \| B]` |
| `here A` | A, and the hint points at it. Otherwise a hint points at the whole match |

`$x:`, `here` and `contains` each cover one alternative. Write `$op:["+" | "-"]` to name either
sign, or `[$op:"+"] | "-"` to name just the `+`. In quotes, write `\"`, `\\`, `\n` and `\$`.

### Evidence and conditions

A rule can have any number of `provided` lines, and then of `unless` lines. `provided A REGION` says
that some node in the region matches A, and that node is *evidence*. `unless A REGION` says that
none does. An `unless` or a `without` is a *condition*.

In a region, `$x` is the first node that's named `$x`, and `here` can take its place. Regions go by
position in the tree, and not by the order in which code runs.

| Region | Its nodes |
|-|-|
| `at $x` | That node itself. `unless $y at $x` says that the two differ |
| `below $x` | Its descendants |
| `in $x` | It and its descendants |
| `around $x` | Its ancestors |
| `before $x`, `after $x` | Those wholly before or after it in the tree |
| `between $x and $y` | Those that are both `after $x` and `before $y`. There may be none |
| `anywhere` | The whole submission |

`provided` lines count as part of the match, but never move the hint. Their placeholders have to
agree with the match's and each other's, and their new ones can be used by later lines, any
condition, and the messages. If one choice of nodes fails a later line or a condition, the others
are still tried, and that costs steps. So to speak of just the first use, rule out an earlier one:

```text
  provided $use:$total after $loop
  unless $total between $loop and $use
```

A condition sees all of the match's placeholders, even one that's written after it. Any other
placeholder in it is its own, as `$y` is in `unless (assign $y $y) in $body`.

### Messages and related places

A message quotes a variable by its name, and anything else as the student wrote it. A quote is cut
after 200 bytes, and then ends with "…".

After `say`, each `see $x "text"` or `see here "text"` adds a related place to the hint, in the
order written, even if two share a node. It's the first node named `$x`, and its text is written
just as a message is.

A rule gives one hint at a place, and its message and related places all come from the first match
there. That has the earliest alternatives, and then the earliest nodes, each read through the match
from the left and then the `provided` lines.

### Specific and general rules

A rule that matches, with its evidence, suppresses those that it `refines`, directly or through
others, at the same node. So put their `here` on the same thing. The library never infers that one
rule refines another, since two patterns can overlap and still teach different things.

### Limits

`limit N` keeps just the first N of a rule's hints on a submission, going by the nodes that they
point at. N is a whole number, and at least 1. A match that's suppressed doesn't count, and one past
the limit still suppresses, so a limit never changes another rule's hints. It saves no steps, and
reaching it doesn't make a search unfinished. If the budget runs out during such a rule, it gives
only the hints that are sure to be among its first N. With alternatives, that may be none.

### What's refused

One bad rule refuses the whole book, with its line and column. A book is refused if it repeats a
rule's name, has a `refines` that's unknown or circular, or has a second `here` in a match. So is
one whose message, `see` or region names a placeholder that the match doesn't always bind. The
region of a `provided` can't count on its own line or a later one for that.

These *slips* are refused too, with advice, since they're unlikely to mean what was intended.

- **An unclear `|`,** as in `$op:"+" | "-"`. If an alternative begins with `$x:`, `here` or
  `contains`, add brackets to show what that covers. None are needed if the next alternative also
  begins with one of the three, as in `here A | here B`. Alternatives after a `without` always need
  them.
- **A `_` in a list of kinds,** as in `(for|_ ...)`. It means any kind only by itself.
- **A condition's own placeholder that's written there only once,** as in
  `match (set $x) unless (use $y) after here`. Write `$x` if that's what you meant, or `_` for
  anything.
- **A `here` in the pattern of a `provided`.** Put it in the `match` line.
- **A placeholder in the pattern of a `provided` that's written nowhere else in the rule,** as in
  `match (set $total) provided (use $totl) after here`. A region, a message or a `see` counts.
- **A condition that uses a placeholder which only some alternatives bind,** as in
  `match (set $x) | (add $y) unless (use $x) after here`. Write `(set $x) | (add $x)`, or split the
  rule in two. Every choice of alternatives that includes the condition has to bind it, in the
  `match` or a `provided`. So `(f $x ... without $x) | (g)` is fine, since `(g)` has no condition.

Wherever a placeholder has to be written twice, uses in different alternatives of the same `|` don't
count for each other. So `match (set $x) unless (use $y) | (return $y) after here` is refused. A use
outside the alternatives counts for each of them, as in `unless (g $y [$y | (h)]) anywhere`.

**A misspelling in the `match` line isn't caught.** `(assign $total $totl)` is accepted, and matches
any assignment.

## Limits of the samples

Each rule in examples/python.rules has a comment that says where it keeps silent to be safe. Before
you give them to students, know these limits:

- `total-reset-in-loop` scolds a correct subtotal that a `break` picks out, and misses a total over
  a grid. It's also costly. Two loops of 42 repeated subtotals, 340 lines in all, use up a million
  steps.
- `compared-with-true` is right only for true-or-false values, and not for `n == True` on a number.
- The sample caller reads two or more comparisons in a row, without brackets, as one `chain` node,
  whose children are the operands and operators. Neither `compared-with-true` nor
  `compared-with-itself` speaks of a chain, so they miss a real mistake such as `a == a == b`. Its
  operands are still searched, and still count as uses.
- The sample caller doesn't take a lone CR for a line end in a program, so it reads such a program
  as one line.

## What's proved, and what's tested

The proofs begin with the rules as they were read from their text, and end with the report that
`search` returns. They take your parser's tree on trust, including which names are the same
variable. src/notation.stet says what a rule means, and src/promise.stet says which hints are due.

A rule *matches* at a place if one choice of nodes fits its `match` and every `provided` together,
with nothing forbidden present. These are proved for every book, tree and budget, even if the search
is unfinished:

- A hint is given only where its rule matches, and no rule that refines it does, directly or through
  others.
- A rule with `limit N` gives at most N hints, and only at the first N of those places.
- Each of those places gets its hint, unless it's past the limit or the rule is reported as
  unfinished. No hint is given twice.
- In a match, each later use of a placeholder is the same variable as the first, or an identical
  expression.
- A hint has its rule's priority and its node's span. Its message is the rule's, with quotes from
  the first match at that place: a variable's own name, or else the student's text, cut after 200
  bytes.
- A hint has a related place for each `see` line, in order. Each has the node that its line names,
  that node's span and the line's text, all from the same match as the message.
- Consistently renaming variables changes neither the hints' rules, nodes and order, nor their
  related places' nodes, nor whether the search finishes.
- Matching always ends, and the count of steps never exceeds the budget. That the work is counted,
  so that a small budget makes a search short, is only tested.
- Hints are in order of priority, and then of their nodes.
- A list of nodes is refused just if it isn't one tree whose spans are pieces of the source.

These are only tested:

- reading the text of rules, whether its lines end with LF, CR LF or CR;
- which books are accepted, and so which slips are caught, with the line and column of a refusal;
- that a search finishes when its budget is ample. One that spent it all at once, and reported every
  rule as unfinished, would meet the proofs;
- that adding `see` or `limit` lines changes no steps, and so doesn't change where a budget runs
  out;
- the exact number of steps that a search takes, for a dozen patterns on one tree;
- that a rule with a limit still gives the hints that it's sure of when it runs out of steps;
- how long a step takes, and which rules get the budget first;
- which node and fault a tree's refusal names;
- the sample rules and the sample caller, which have the limits above;
- `kinds()`, and passing values to and from Rust.

Thousands of random books and trees are compared with a plain model, which also checks the meaning
that the proofs use. So are damaged ones, unless they're refused. Thousands more books are given
slips, and have to be refused just where a plain proofreader finds one. The Rust tests run very
large books and trees on a 512 KiB stack. They also follow every path through thousands of small
loops, where `overwritten-value` mustn't point at a value that can be printed.

The proofs rely on two checks that run each time a book is compiled: that each rule will be searched
once, before its general versions, and that a rule's alternatives are counted consistently. Some
indexes and sums are also checked at run time. It isn't proved that these checks pass. If one
failed, Rust would get an error in place of a book or a report.

To check all of this, run `stet prove --thorough` and then `stet test --thorough --scripts`. The
second runs the Rust tests too.
