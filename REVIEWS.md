# Reviews

## 2027-01-08, at a6e0466

I found no bug in the library itself. There are two in the samples, which both give a correct
program a false hint. To see one, run README.md's `cargo run` command on it, with
examples/python.rules.

### Bugs

**1. `overwritten-value` says that a value is never used, when a `break` or `continue` carries it
on.** Teachers are meant to copy this rule, and beginners often write flags like this one.

```python
for n in range(3):
    won = True
    if n == 1:
        break
    won = False
print(won)
```

- Right answer: no hint. Python prints `True`, which is the value from line 2. A student who trusts
  the hint and deletes that line gets `False`. The rule's comment names no such limit.
- It printed: `line 2: won is set to True, but changes to False before it's used.`
- It prints the same with `n == 2` and `continue`, where Python also prints `True`.

**2. A chained comparison gets advice that changes what the program does.** This is a small one.

```python
a = False
b = False
if a == b == True:
    print("both")
```

- Right answer: no hint, or a refusal as Python that the sample caller can't read. The test means
  `a == b and b == True`, so the program prints nothing. With the advice, it prints `both`.
- It printed: `line 3: You can write just a == b, without == True.`

### For the owner to decide

Each of these follows from README.md, NOTES.md or a rule's comment, but could hurt a user.

- **Should a condition be refused if it names a placeholder that only some alternatives bind?** A
  message or a region is. In the other alternatives it matches anything, so hints go missing without
  a word, as they did for a misspelling. This rule gives a hint on `a += 1`, but none if `print(b)`
  follows:
  ```text
  rule r match (assign $x _) | (update $y ...)
    unless (call "print" (arguments $x)) after here say "never printed"
  ```
- **Should a later `for` over the same name count as using a total?** Take a correct subtotal,
  `for r in range(3):` around `i = 0`, `i += r` and `print(i)`. Add an unrelated
  `for i in range(3):` after it, and the student is told "Set it once, before the loop", at the top
  priority.
- **Should `t = t / 3` count as using one?** After the same loop with `t`, the lines `t = t / 3` and
  `print(t)` get no hint from any rule. That's the spec's own mistake, in a program for an average.
- **Should the server be able to check tokens, as it can kinds?** `(binary _ "==" "true")` is
  accepted and never matches Python's `True`. `kinds()` doesn't list tokens.

### What I tried

Through a release build, called from Rust:

- 20,000 random books with `refines`, `provided`, `unless` and `see`, each with and without limits,
  and 387,000 searches at short and exact budgets. A limit dropped just its own rule's later hints
  and changed no steps. No unfinished search gave a hint that the finished one didn't.
- 200,000 damaged or cut-short copies of the sample rules, and about 45 odd books by hand: the edges
  of `limit` and `priority`, escapes, comments, NUL, and two books joined. None caused a panic.
- Empty and malformed trees, spans inside a character, and a quote that's cut at 200 bytes.
- A million names, scopes or ties (under 0.7 s each), 20,000 rules (0.3 s to compile), and the
  deepest patterns on a 256 KiB stack. A 140 KiB stack gives an error, and doesn't crash.
- Eight threads sharing a book for 1.6 million calls, with the same answers and steady memory.
- About 35 small Python programs, and long ones. A million steps were enough for each one of 300
  lines. They ran out on 1,000 assignments in a row, and the report said so.

## 2027-01-08, a second review, at ca2f7be

I looked where the review above didn't, and found no bug in the library itself either. There are two
more in the samples, both small. Run them as above.

### Bugs

**1. The sample caller silently misreads a string that has `\"` and then `#`.** A correct program
gets a false hint, which misquotes it.

```python
color = "ff0000"
color = "<font color=\"#" + color + "\">"
print(color)
```

- Right answer: no hint, or a refusal as Python that the sample caller can't read. Line 2 uses the
  first value, and Python prints `<font color="#ff0000">`. Written with single quotes and no
  escapes, the same program gets no hint.
- It printed:
  `line 1: color is set to "ff0000", but changes to "<font color=\" before it's used.`

**2. An unrelated inner loop hides an endless loop from two sample rules.** README.md says that the
rules' comments say where they keep silent, but neither they nor NOTES.md name these cases. Neither
program ever ends.

```python
i = 0
while i < 3:
    for j in range(2):
        break
```
```python
i = 0
while i < 10:
    i = 0
    i += 1
    for j in range(2):
        pass
```

- Right answer: `endless-loop` at line 2 of the first, since its `break` leaves only the `for`, and
  `constant-set-in-loop` at line 3 of the second. Or else each rule's comment gives that limit.
- It printed nothing for either.

### For the owner to decide

- **Should `total-reset-in-loop` be silent when a `break` picks out one subtotal?** This correct
  search prints 30. It's told "Set it once, before the loop", at the top priority, and with that
  advice it prints 38.
  ```python
  for n in range(2, 30):
      s = 0
      s += n * n
      s += n
      if s > 20:
          break
  print(s)
  ```
- **Should a total over a grid get that hint?** Take `for n in range(4):` around `t = 0` and an inner
  loop with `t += m`, and then `print(t)` after both. That's the spec's own mistake, and no rule
  gives a hint, since "an inner loop may need a fresh total".
- **Should `compared-with-true` say that it's only for true-or-false values?** With `n = 2`, the
  line `if n == True:` is told to write just `n`, which makes a false test true.
- **Should two uses in different alternatives count as writing a placeholder twice?** They tie
  nothing together, so a slip that's pasted into both is accepted, and hints go missing. Here `$y`
  should be `$x`, and it matches anything:
  ```text
  rule r match (assign $x _)
    unless (call _ contains $y) | (return $y) after here say "$x unused"
  ```
- **Is `total-reset-in-loop` too costly for the rule that gets the budget first?** Take two loops
  whose bodies each repeat `t = 0`, `t += a(r)`, `t += b(r)` and `print(t)`. Doubling the repeats
  takes about eight times the steps. With 42 of them (340 lines), that rule uses up a million steps,
  so an `if a == a:` at the end gets no hint. The report does say that it's unfinished.

### What I tried

Through a release build, called from Rust:

- 100,000 random graphs of `refines`, with tied and extreme priorities. The rules always got the
  budget in the order that NOTES.md gives.
- 20,000 random Python programs with nested functions and no `break` or `continue`, which I also ran
  in Python. No value that was called overwritten was read, and no loop's test turned false after it
  was said to stay true. Renaming to `sum`, `input` and `größe` changed only the names in the hints.
- A book made on a thread that then ends, dropped on another, kept in a thread-local, and replaced
  20,000 times while three threads searched, among refused books, trees and budgets. The answers
  were the same, and memory was steady. A book still works after a call runs out of stack.
- Depths and spans up to `usize::MAX`, 300,000 nearly equal names or scopes (under 0.2 s), and 80,000
  rules with alternatives or with one general rule (under 0.7 s to compile).
- The slowest steps that I could make. With `$x:` written 240 times on one node, a million take
  3.8 s, where README.md says 5 to 100 ms. No teacher would write that, so I don't count it.
- About 30 odd books and 40 small programs by hand: comments inside a prefix, `$here`, `$5`, Unicode
  spaces, code in strings and comments, tabs, and line ends. The sample caller doesn't take a lone CR
  for a line end, so such a program is refused, or is read as empty if it begins with a comment.
