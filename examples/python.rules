# Common mistakes in Python, for the trees that hosts/rust makes.

# A total that's only used inside the loop may be a subtotal. So this needs a mention after the
# loop, and the first one mustn't be inside an `=` to the total. It goes by the order of the text.
# So it misses a total that's next read by `t = t + 1`, after an `=` that may not run, or just by
# earlier code, such as the loop's own test. Any other mention counts as a use, even a `for` over
# that name.
#
# It scolds a correct subtotal that a `break` picks out to be used after the loop. It misses a total
# over a grid, which is reset in the outer loop and added to in the inner one.
#
# It's costly, and gets the budget first. It tries every later mention before it keeps silent, so
# 200 loops with the same subtotal, in one scope, take half a million steps. Two loops of 42
# repeated subtotals, 340 lines in all, use up a million, and then no other rule is searched.
rule total-reset-in-loop
  priority 90
  refines constant-set-in-loop
  match $loop:(for|while ... (block
          ...
          here (assign $total $start:(number _))
          ... without (for|while ... contains $total)  # An inner loop may need a fresh total.
          $addition:contains [(update $total "+=" _) | (assign $total (binary $total "+" _))]
          ...))
  provided $use:$total after $loop
  unless $total between $loop and $use
  unless (for|while ... contains $total) in $addition
  unless (assign $total _) around $use
  say "$total goes back to $start each time around the loop. Set it once, before the loop."
  see $use "$total is used here, after the loop."

# This is silent when three statements of the body, in order, set the variable, change it and
# mention it, as a subtotal's do. The last two may do so at any depth, so it misses a real mistake
# where the loop prints a running total, or just adds to it twice. It still asks about a subtotal
# that's changed and used within one statement, such as an `if`. Any inner loop that comes later
# in the body keeps it silent too, even an unrelated one.
rule constant-set-in-loop
  priority 10
  match (for|while ... $body:(block
          ... here (assign $name $value:(number _)) ... without (for|while ...)))
  unless (block
          ... (assign $name _)
          ... contains (assign|update|for $name ...)
          ... contains $name ...) at $body
  say "$name is set to $value each time around the loop. Did you mean to set it just once?"

# Any `break` or `return` in the body keeps this silent, even a `break` of an inner loop.
rule endless-loop
  priority 80
  match (while $test:(binary $counter:variable "<"|"<="|">"|">="|"!=" (number _)) $body)
  unless (assign|update|for $counter ...) | (break) | (return ...) in $body
  say "Nothing in this loop changes $counter, so once $test is true, it stays true."

# Any earlier `continue` in the body keeps this silent, even one that belongs to an inner loop or
# can never run. So it misses some real mistakes.
rule return-in-loop
  priority 70
  match (for $item $items (block ... without (continue) here (return ...) ...))
  say "This returns on the first $item, so the rest of $items is skipped. Check its indentation."

# A tree doesn't say what a call returns, so this is silent if the value calls `input`, or anything
# but a built-in. It misses `double(n) == double(n)`. The caller makes each built-in a token, so
# `variable | (_ ...)` is anything else. A chain such as `a == a == b` isn't a `binary`, so this is
# silent there too.
rule compared-with-itself
  priority 60
  match (binary $value "=="|"!="|"<"|"<="|">"|">=" $value)
  unless (call ["input" | variable | (_ ...)] _) in $value
  say "You're comparing $value with itself."

# A function may read the variable, so this is silent if anything but a built-in is called between
# the assignments, or in the second value. It misses real mistakes where that function doesn't read
# it, or where the call is in a `def` and doesn't run yet. A `break` or a `continue` may carry the
# first value on, so one between the assignments keeps this silent too, at any depth. It misses real
# mistakes where that belongs to an inner loop, or where nothing goes on to read the value.
rule overwritten-value
  priority 40
  match (block
          ...
          here (assign $name $first)
          ... without [$name | (call [variable | (_ ...)] _) | (break|continue)]
          (assign $name $second)
          ...)
  unless $name | (call [variable | (_ ...)] _) in $second
  say "$name is set to $first, but changes to $second before it's used."

# This is right only for true-or-false values. If `n` is 2, then `n == True` is false, but just `n`
# counts as true. It's silent on a chain such as `a == b == True`, which doesn't mean the same as
# `a == b`.
rule compared-with-true
  priority 5
  limit 3
  match (if|while here (binary $test "==" "True") ...)
  say "You can write just $test, without == True."
