# Notes

## Open questions
None.

## Rules that must always hold
1. A student gets a hint just where one choice of nodes fits the teacher's match and every
   `provided` together, with nothing forbidden present, whatever unrelated statements fill its gaps.
   A rule with `limit N` never gives more than N hints, and those are its first, by their nodes.
2. A placeholder used twice matches the same variable or an identical expression.
3. Consistently renaming variables never changes which hints apply.
4. A specific hint suppresses its more general version at the same node, and nothing else does. So
   a rule suppresses only where its `provided` lines hold too. It still does past its limit.
5. A search never takes more steps than its budget. One that didn't finish says so, and never gives
   a hint that a finished one wouldn't.
6. The most important hints come first, and they use the student's own names.
7. A hint's message and related places all come from one real match. Adding `see` lines changes
   neither which hints are given, nor their order, nor the steps.
8. A book with one of the slips that README.md lists is refused wherever the slip is, however deeply
   nested, with a message that says what to write instead. No other book is refused for them.
9. A book gives the same hints, or the same refusal, whether its lines end with LF, CR LF or CR.
10. The sample caller never takes part of a string for code or a comment.

## Other rules

### Matching
- Different placeholders may match the same thing. Evidence may be a node that the match or another
  `provided` chose, if it's in the region.
- Identical expressions have the same labels in the same shape. Spacing doesn't matter, but `a + b`
  isn't `b + a`.
- `between $a and $b` is empty if `$b` comes first, or if either is inside the other.
- Hints with the same priority and node are in the order of their rules in the file.
- An empty list of nodes is a valid submission. Any other has to be one tree, with spans that are
  whole characters of the source.

### The budget
- It goes to rules in order of priority, and then of the file. When a rule's turn comes, those that
  refine it and are still waiting go just before it, in the same way. A costly rule can use it all.
  An unfinished report lists rules in that order, so the first is the one that ran out.
- A match that isn't suppressed costs a step for each rule that its own refines, directly or through
  others, however often that's named. If the budget runs out there, its rule is reported as
  unfinished.
- Comparing two expressions of the same size costs a step for each descendant of one of them.
- If it runs out while a rule with a limit is being matched, each earlier node that the rule hadn't
  finished with counts as if it had a hint. A rule finishes with nodes in order, as it tries its
  last combination of alternatives there.

### Reading a book
- A rule can have 256 parts in its patterns, and its alternatives and conditions can combine in
  1,000 ways. These bound the stack and the plans that one rule needs. A book, a message, a list of
  kinds and a tree can be of any size.
- A placeholder's name has ASCII letters, digits and `_`, and `$here` is an ordinary one. A rule's
  name or an unquoted kind can also have `-`.
- An unclear `|` is refused at the `|`. An alternative that begins with `[`, or is a bare `$x`,
  doesn't count as beginning with `$x:`, `here` or `contains`.
- A `_` that follows a `|` in a list of kinds is refused at the `_`. The quoted `"_"` is a kind's
  name.
- A placeholder is a condition's own if the match doesn't name it, outside its `without`s, in any
  alternative. Its uses are counted in one whole `unless` line or outermost `without`, with all
  that's nested there. It needn't be bound in every choice of alternatives.
- A slip in a placeholder is refused at a `$`: the first use that's left with no other, or the first
  in the condition that may find it unbound.
- A rule with several faults is refused at the first that's met. An unclear `|` or a `_` among kinds
  is met as it's read, and a condition's lone placeholder just after `say`. After the whole rule
  come a `here` in evidence, a lone placeholder there, and one that only some alternatives bind. The
  names in `refines` lines, messages and regions are checked once the whole book has been read.

### The samples
- `total-reset-in-loop` needs a mention of the total after the loop, and the first one mustn't be
  inside an `=` assignment to the total. That mention is its related place.
- `constant-set-in-loop` is silent when three statements of the loop's body, in order, set the
  variable, change it and mention it, the last two at any depth. The first is any `=` to it, and
  needn't be the one that the hint would point at. A change is an `=`, an update such as `+=`, or a
  `for` over the variable, as in `endless-loop`.
- `return-in-loop` is silent when a `continue` comes earlier in the loop's body, at any depth.
- `compared-with-itself` is silent when the value has a call of `input`, or of anything that isn't
  one of the sample caller's built-ins. A name that the student has defined isn't a built-in.
- `overwritten-value` is silent when anything but a built-in is called between the two assignments,
  or in the second value. Every call that's written there counts, even in a `def`. It's also silent
  when a `break` or a `continue` lies between them, at any depth, even one of an inner loop.
- For the sample caller, a backslash in a string takes the next character with it, in either kind of
  quotes. A string that isn't closed on its line is refused with that line's number, even if the
  line ends with a backslash. Triple quotes and prefixes such as `f` are refused too.
