# Reviews

## 2027-01-08, at a6e0466

I found no bug in the library itself. There are two in the samples, which both give a correct
program a false hint. To see one, run README.md's `cargo run` command on it, with
examples/python.rules.

### Bugs

**1. `overwritten-value` says that a value is never used, when a `break` or `continue` carries it
on.** Teachers are meant to copy this rule, and beginners often write flags like this one.

```python
for n in range(3):
    won = True
    if n == 1:
        break
    won = False
print(won)
```

- Right answer: no hint. Python prints `True`, which is the value from line 2. A student who trusts
  the hint and deletes that line gets `False`. The rule's comment names no such limit.
- It printed: `line 2: won is set to True, but changes to False before it's used.`
- It prints the same with `n == 2` and `continue`, where Python also prints `True`.

**2. A chained comparison gets advice that changes what the program does.** This is a small one.

```python
a = False
b = False
if a == b == True:
    print("both")
```

- Right answer: no hint, or a refusal as Python that the sample caller can't read. The test means
  `a == b and b == True`, so the program prints nothing. With the advice, it prints `both`.
- It printed: `line 3: You can write just a == b, without == True.`

### For the owner to decide

Each of these follows from README.md, NOTES.md or a rule's comment, but could hurt a user.

- **Should a condition be refused if it names a placeholder that only some alternatives bind?** A
  message or a region is. In the other alternatives it matches anything, so hints go missing without
  a word, as they did for a misspelling. This rule gives a hint on `a += 1`, but none if `print(b)`
  follows:
  ```text
  rule r match (assign $x _) | (update $y ...)
    unless (call "print" (arguments $x)) after here say "never printed"
  ```
- **Should a later `for` over the same name count as using a total?** Take a correct subtotal,
  `for r in range(3):` around `i = 0`, `i += r` and `print(i)`. Add an unrelated
  `for i in range(3):` after it, and the student is told "Set it once, before the loop", at the top
  priority.
- **Should `t = t / 3` count as using one?** After the same loop with `t`, the lines `t = t / 3` and
  `print(t)` get no hint from any rule. That's the spec's own mistake, in a program for an average.
- **Should the server be able to check tokens, as it can kinds?** `(binary _ "==" "true")` is
  accepted and never matches Python's `True`. `kinds()` doesn't list tokens.

### What I tried

Through a release build, called from Rust:

- 20,000 random books with `refines`, `provided`, `unless` and `see`, each with and without limits,
  and 387,000 searches at short and exact budgets. A limit dropped just its own rule's later hints
  and changed no steps. No unfinished search gave a hint that the finished one didn't.
- 200,000 damaged or cut-short copies of the sample rules, and about 45 odd books by hand: the edges
  of `limit` and `priority`, escapes, comments, NUL, and two books joined. None caused a panic.
- Empty and malformed trees, spans inside a character, and a quote that's cut at 200 bytes.
- A million names, scopes or ties (under 0.7 s each), 20,000 rules (0.3 s to compile), and the
  deepest patterns on a 256 KiB stack. A 140 KiB stack gives an error, and doesn't crash.
- Eight threads sharing a book for 1.6 million calls, with the same answers and steady memory.
- About 35 small Python programs, and long ones. A million steps were enough for each one of 300
  lines. They ran out on 1,000 assignments in a row, and the report said so.
