# Notes

## Open questions
- **Who decides that one hint is a more general version of another?** Here the teacher does, with
  `refines`. It isn't inferred, since two patterns can overlap and still teach different things.
- **What is "the same place"?** Here it's the same node of the tree: the one that the pattern marks
  with `here`, or else the one that the whole pattern matched. Nodes that only overlap are
  different places.
- **Must two different placeholders match different things?** Here they needn't. A teacher who
  wants that writes `unless $a at $b`.
- **What is "the same variable"?** Here it's the same name in the same scope. The server numbers
  the scopes, since only it knows the students' language.

## Rules that must always hold
1. A student gets a hint just where the teacher's pattern fits and nothing that it forbids is
   present, whatever unrelated statements fill its gaps.
2. A placeholder used twice matches the same variable or an identical expression.
3. Consistently renaming variables never changes which hints apply.
4. A specific hint suppresses its more general version at the same place, and nothing else does.
5. A search never takes more steps than its budget, and one that didn't finish says so.
6. An unfinished search never gives a hint that a finished one wouldn't.
7. The most important hints come first, and they use the student's own names.
