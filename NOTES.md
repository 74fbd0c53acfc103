# Notes

## Open questions
None.

## Rules that must always hold
1. A student gets a hint just where one choice of nodes fits the teacher's match and every
   `provided` together, with nothing forbidden present, whatever unrelated statements fill its gaps.
   A rule with `limit N` gives only the first N of its hints, by their nodes.
2. A placeholder used twice matches the same variable or an identical expression.
3. Consistently renaming variables never changes which hints apply.
4. A specific hint suppresses its more general version at the same place, and nothing else does. So
   a rule suppresses only where its `provided` lines hold too. It still does past its limit.
5. A search never takes more steps than its budget, and one that didn't finish says so.
6. An unfinished search never gives a hint that a finished one wouldn't.
7. The most important hints come first, and they use the student's own names.
8. A book with one of the slips below is refused wherever the slip is, however deeply nested, with a
   message that says what to write instead. No other book is refused for them.
9. A book gives the same hints, or the same refusal, whether its lines end with LF, CR LF or CR.
10. A hint's message and related places all come from one real match. Adding `see` lines changes
    neither which hints are given, nor their order, nor the steps.
11. An accepted book with no `provided`, `between` or `see` gives the same hints, in the same steps,
    as it did before the notation had them. So does one with no `limit`.
12. A student never gets more hints from a rule than its limit.
13. The sample caller never takes part of a string for code or a comment.

## Other rules
- The teacher says which hint is a more general version of another, with `refines`. It's never
  inferred, since two patterns can overlap and still teach different things.
- The same place is the same node: the one that the pattern marks with `here`, or else the one that
  the whole pattern matched. Evidence never moves it. Nodes that only overlap are different places.
- `provided` lines count as part of the match, here and below. So every `unless` and `without` sees
  their placeholders, even a `without` that's written before them.
- Evidence may be a node that the match or another `provided` chose, if it's in the region.
- Different placeholders may match the same thing.
- The same variable is the same name in the same scope. The server numbers the scopes.
- A rule gives one hint at a place. Its message quotes the first match there: the earliest
  alternatives, and then the earliest nodes, each as the match is read from the left, and then the
  `provided` lines in order.
- A match that's suppressed isn't a hint, so it doesn't count toward its rule's limit.
- If the budget runs out while a rule with a limit is being matched, it gives only those of the
  hints that it found which are sure to be among its first N (rule 6). Each earlier node that it
  hadn't finished with counts as if it had a hint. It finishes with nodes in order, as it tries its
  last combination of alternatives there.
- Related places are in the order of their `see` lines, even if two share a node.
- Hints with the same priority and node are in the order of their rules in the file.
- The budget goes to rules in order of priority, and then of the file. When a rule's turn comes,
  those that refine it and are still waiting go just before it, in the same way. A costly rule can
  use it all. An unfinished report lists rules in that order, so the first is the one that ran out.
- Suppressing uses the budget: a hint that's given costs a step for each rule that it refines,
  directly or through others. If the budget runs out there, its rule is reported as unfinished.
- Comparing two expressions of the same size costs a step for each descendant of one of them.
- A message quotes a variable by its name, and anything else as it's written in the source. A quote
  is cut after 200 bytes, and then ends with "…".
- Identical expressions have the same labels in the same shape. Spacing doesn't matter, but `a + b`
  isn't `b + a`.
- `before`, `after` and `between` go by position in the tree, and not by the order in which code
  runs. `between $a and $b` is empty if `$b` comes first, or if either is inside the other.
- A rule can have 256 parts in its patterns, and its alternatives and conditions can combine in
  1,000 ways. These bound the stack and the plans that one rule needs. A tree has no limit.
- Books are trusted, so a book, a message and a list of kinds can be of any size.
- A placeholder's name has ASCII letters, digits and `_`. A rule's name or an unquoted kind can also
  have `-`.
- One bad rule refuses the whole book, with its line and column. That includes a repeated name, a
  `refines` that's unknown or circular, a second `here`, a `here` in a `provided` pattern, and a
  message, a `see` or a region that names a placeholder which the match doesn't always bind. The
  region of a `provided` can't count on its own line or a later one for that.
- It's a slip if an alternative begins with `$name:`, `here` or `contains`, and the next begins with
  none of those. The `|` between them is refused. An alternative that begins with `[`, or is a bare
  `$x`, begins with none of them.
- It's a slip if a placeholder that the match doesn't name, outside its `without`s, is written only
  once in an `unless` line or in a `without` of the match. It's refused at its `$`. All that's
  nested there counts with it, and a name in any one alternative counts as the match's.
- It's a slip if an `unless` line or a `without` of the match uses one of the match's placeholders,
  and some choice of alternatives includes that condition but doesn't bind it. It's refused at its
  first `$` in the condition. A condition's own placeholders needn't be bound in every choice.
- It's a slip if a placeholder is written only once in the whole rule, and in a `provided` pattern.
  It's refused at its `$`. Regions, messages and `see` lines count as uses.
- Wherever a placeholder has to be written twice, uses in different alternatives of the same `|`
  don't count for each other. Its first use that's left with no other is refused, at its `$`.
- It's a slip if an unquoted `_` follows a `|` in a list of kinds. It's refused at the `_`. The
  quoted `"_"` is a kind's name.
- An empty list of nodes is a valid submission. Any other has to be one tree, with spans that are
  whole characters of the source.
- In examples/python.rules, `total-reset-in-loop` needs a mention of the total after the loop, and
  the first one mustn't be inside an `=` assignment to the total. That mention is its related place.
- `constant-set-in-loop` is silent when three statements of the loop's body, in order, set the
  variable, change it and mention it, the last two at any depth. The first is any `=` to it, and
  needn't be the one that the hint would point at. A change is an `=`, an update such as `+=`, or a
  `for` over the variable, as in `endless-loop`.
- `return-in-loop` is silent when a `continue` comes earlier in the loop's body, at any depth.
- `compared-with-itself` is silent when the value has a call of `input`, or of anything that isn't
  one of the sample caller's built-ins. A name that the student has defined isn't a built-in.
- `overwritten-value` is silent when anything but a built-in is called between the two assignments,
  or in the second value. Every call that's written there counts, even in a `def`. It's also silent
  when a `break` or a `continue` lies between them, at any depth, even one of an inner loop.
- For the sample caller, a backslash in a string takes the next character with it, in either kind of
  quotes. A string that isn't closed on its line is refused with that line's number, even if the
  line ends with a backslash. Triple quotes and prefixes such as `f` are refused too.
