# Notes

## Rules that must always hold
1. My script, a clone's included, is said never to start only when no block that can run could start it.
2. A block after an endless loop never counts as a sender.
3. I'm told that a wait can't end, or that a block never runs, only if that's so however I play, for
   every clone too.
4. Every stuck script is traced to one root cause, by README.md's order of blame, and problems with the same
   cause are one thing to fix. So are tests that fail for want of one variable's values, even if one of them
   shuts in its `change`. Wherever a stack with no "when" block lies, it takes the blame from no other cause
   but a circle that it would break into and that gets no spelling hint. That circle isn't a second thing to fix.
5. A race is reported only between scripts that can go in either order.
6. If the checker can't understand a line, it says which. It never skips the line and guesses.
7. Checking what `--show` prints finds exactly what checking the Scratch file finds, on the same lines.
   No block of a script is ever dropped or guessed at.
8. No file, however damaged, crashes or hangs the checker.
9. Only `--skip-spare` makes a report skip anything, or mention skipping. It never changes a block's line
   number, and never hides a stack that's blamed for something else, such as a circle.
10. A quoted value has the spaces that the project gave it.

## Other rules

### Reading a project
- Messages, and words in a test, ignore case. Variables' names don't. Macrons always count.
- Any kind of space or line break counts as a plain one. A backslash makes a bracket part of a name.
- Brackets can be nested less than 1,000 deep.
- `[0o20]`, `[0b10000]` and `[1e999]` compare as numbers, as `[0x10]` does.
- A list or a cloud variable may hold anything. A name is a list's if it's marked `:: list`, or if some block
  changes, shows or hides that list.
- A list's item may stand alone in a test, as in `<(item (1) of [birds v])>`, and may be true or false.
- `(Timer)` is the sensor too, unless the project sets, changes or declares a variable spelled that way.
- A name that's marked `:: variables` is an ordinary variable, in races too, and is never a menu's choice.
  The mark counts only where it's written.
- A sprite's own variable hides a shared one of that name, in that sprite. `sprite Stage` may have its own
  variables, though `stage` may not.
- A slider may also be given a starting value. Two different starting values are refused.
- A sprite that has a heading, or is in a Scratch file, exists even if it has no blocks. So does the stage.
- Scripts with no heading are one sprite, and so are those whose headings are spelled just the same.

### What counts as stuck
- Blocks that can't run in a script that does start, as in an `if` that's never true, are reported too.
- A `repeat` whose count can only be `Infinity` is an endless loop. One whose count is never above 0
  never runs its blocks.
- A `repeat until` whose test can't be true is something to fix, even if a `stop this script` or a
  `stop all` inside it can run. It's then said to end only at a "stop" block.
- A `create clone` means a sprite by `[myself v]` in that sprite, or by its name, ignoring case, anywhere.
  Each sprite's unmade clone is one thing to fix.
- If a clone can be made before a sprite's own variable is set, any of that sprite's scripts may find the
  starting value, unless it has set the variable itself.
- A number from `change` or `pick random` can send any message that spells a number, whatever its range,
  and no other.
- In a broadcast's `join`, the written words of any joins inside it count too, and its other parts may be
  anything, or empty. A `join` that was put in a variable may send any message.
- A `broadcast and wait` is assumed able to end if its message is calculated, or if another script, or a clone
  that runs the same one, can send its message again, since that restarts the receivers. It isn't called
  endless if a receiver can `stop all`, or can wait for a script that ends the game in that way.

### What's blamed
- A problem with several causes is listed under just one, so fixing that may bring up the next.
- A stack would break into a circle if a green flag on that stack alone would let one of the circle's stuck
  blocks run, or one of its waits end, even by restarting or stopping a script that's waited for. If there are
  several ways round, the one that would be shown counts. Meeting just one side of an `and` isn't enough.
- What such a circle and another cause both hold up goes under the other cause, unless that's a stack too. So a
  wait for `a` or `b`, where the circle would set `a` and nothing sets `b`, is a thing to fix about `b`.
- The first stack that would break into a circle is blamed, even if a later one would mend more. If the later
  one also has the only `broadcast` of some message, they're two things to fix.
- A message that nobody receives isn't reported, except as a likely slip for one that nobody sends,
  or that a circle waits for. A circle gets one hint at most, for the earliest such broadcast that can
  run. Just one way round a circle is shown, but the hint may be for a message on another.
- A test between two variables goes under the one on its left, unless it depends on one that nothing sets.
- A `change` is shut in if it's stuck, directly or through messages or clones, only because a test of its own
  variable never lets a script into an `if`, an `else` or a `repeat until`. That isn't a circle. If the variable
  has no `set` anywhere, and all its changes are shut in, the report says that nothing sets it, gives its
  starting value and advises a `set`. Otherwise it "never has the value that's needed".
- If a stuck block elsewhere would free a `change` that's shut in, that block is traced to its own cause, such as
  an unsent message, or the missing "when" block over a `set`. But a spare `change` isn't blamed, if the one
  that's shut in would do as well.
- A `change` below a wait or a `repeat until` that never ends, or in a `repeat` that its variable counts, is
  a circle. That's a thing to fix of its own, even if another `change` of the variable is shut in.
- A variable is a copy if it's never changed, and is only ever set to one other variable, counting blocks
  that can't run. It may have `variable` lines. Its wrong values go under the original at the end of the
  chain of copies, which is the one that it's said to be a copy of. A chain that ends in a ring, or in a
  variable with no `set`, `change` or starting value, has no original.

### Races
- Any script that's ready may go next, and it runs until it pauses. So a race can be reported that one
  version of Scratch happens to settle the same way every time.
- Races are looked for among the scripts that the green flag starts, those that their messages start,
  and those that any of these start at once, each up to its first pause. Messages that a green flag
  script sends with no pause between them start together.
- A race is one script's `set` against another's use of that variable, or against a different `set`.
  The variable may still hold a value from the last game. Each variable's races are one thing to fix.
- A loop looks again, so it's in a race only if it changes that variable, or if its test can act on the
  old value. A `set` in a loop isn't in a race, and nor are the blocks in a loop's `if`s, or two `set`s
  that are both in `if`s.
- A script that's started from a loop or an `if` is treated as being inside it, and a green flag script's
  `set` can race with it.

### The report
- A report's line breaks only at a single space, even if it's then over 80 columns wide. A quoted block keeps
  its spaces too. A name from a menu has single spaces, and a number is given without quotes or spaces.
- With `--skip-spare`, of two stacks that would send the same missing message, one is blamed and the other is
  skipped. Each skipped stack is counted once. With only skipped stacks, there are "no scripts here yet".
- A report on a Scratch file ends with each script that it names a line of, in any sentence, apart from
  skipped stacks.

### Scratch's files
- A file is Scratch's if it begins as a zip or a JSON object does. Only the project.json at the top of a
  zip is unpacked, so only its checksum is checked. 20 MB is 20 × 1,024 × 1,024 bytes.
- `--show` prints the stage, and then each sprite in the file's order, with its heading, its `variable`
  lines and its scripts. Scripts go top to bottom, then left to right, then in the file's order. Comments,
  and reporters that lie alone, are left out, so those aren't stacks.
- A variable starts at its saved value, and is a slider if its monitor is one, even a hidden one.
- My Blocks, or a block that text doesn't know, gets a file refused even in a script that never starts.
- Text can't say these faithfully:
  - a line break in a name or a value
  - two sprites, two of one sprite's variables, two messages or two values that Scratch tells apart, but
    that would read the same, as with `go` and `go ` for messages. If nothing is confused, odd spaces are
    made plain, and control characters become �.
  - a sprite that uses a shared variable with the name of one of its own
  - a sprite's name that's empty or has `//`, a variable called `::`, or a cloud variable with no ☁
  - a variable that's saved as true or false and may be used as a number, unless a block that can run
    lets it hold anything
  - a block other than a test or a list's item in a test's slot, or loops and `if`s over 10,000 deep
- It's also damage if a block has lost a value or a menu, is in a place where it doesn't fit, or is in no
  script and isn't marked as the top of one. A block's `parent` is ignored, and so is a menu that's left over.
- A variable or a message is found by its id, and then by its name. A variable that the file doesn't list
  is the sprite's own and starts at 0, as in Scratch. If the stage uses it too, the file is refused.
