# Notes

## Open questions
- **Does a `variable` line count as setting an original?** A copy of "an original that nothing sets"
  isn't put under it. But `variable [door v] starts at [opne]` is one wrong value, even with no `set`
  block for "door", so the checker does put its copies under it.

## Rules that must always hold
1. My script, a clone's included, is said never to start only when no block that can run could start it.
2. A block after an endless loop never counts as a sender.
3. I'm told that a wait can't end, or that a block never runs, only if that's so however I play.
4. Every stuck script is traced to one root cause, and problems with the same cause are one thing to fix.
5. A race is reported only between scripts that can go in either order.
6. If the checker can't understand a line, it says which. It never skips the line and guesses.

## Other rules
- Scratch's own .sb3 files aren't read.
- Any script that's ready may go next, and it runs until it pauses. So a race can be reported that one
  version of Scratch happens to settle the same way every time.
- Messages, and words in a test, ignore case. Variables' names don't. Macrons always count.
- Any kind of space or line break counts as a plain one. A backslash makes a bracket part of a name.
- A list, a cloud variable, or the unmarked name of a sensor, such as `timer`, may hold anything.
  A name is a list's if it's marked `:: list`, or if some block changes, shows or hides that list.
- `(Timer)` is the sensor too, unless the project sets, changes or declares a variable spelled that way.
- A sensor's name that's marked `:: variables` is an ordinary variable, in races too. The mark counts only
  where it's written.
- A slider is still a slider if it's also given a starting value. Two different starting values are
  refused.
- A `repeat` whose count can only be `Infinity` is an endless loop. One whose count is never above 0
  never runs its blocks.
- A `repeat until` whose test can't be true is something to fix, even if a `stop this script` or a
  `stop all` inside it can run. It's then said to end only at a "stop" block.
- Scripts that start on a backdrop or a timer are assumed to be able to start.
- A clone's script can start only if a `create clone` of its sprite can run: `[myself v]` in that sprite,
  or its name, ignoring case, anywhere. A variable, a calculation or a name that no heading has may mean
  any sprite. Each sprite's unmade clone is one thing to fix.
- Scripts with no heading are one sprite, and so are those whose headings are spelled just the same.
- A number from `change` or `pick random` can send any message that spells a number, whatever its range,
  and no other.
- A `join` written in a broadcast, with any joins inside it, can send only a message that fits its
  written words. Its other parts may be anything, or empty. Any other calculation may send any message,
  and so may a `join` that was put in a variable.
- A `broadcast and wait` of a calculated message is assumed able to end.
- Blocks that can't run in a script that does start, as in an `if` that's never true, are reported too.
- A message that nobody receives isn't reported, except as a likely slip for one that nobody sends,
  or that a circle waits for. A circle gets one hint at most, for the earliest such broadcast that can
  run. Just one way round a circle is shown, but the hint may be for a message on another.
- `broadcast and wait` is assumed able to end if another script, or a clone that runs the same one,
  can send its message again, since that restarts the receivers. It isn't called endless if a receiver
  can `stop all`, or can wait for a script that ends the game in that way.
- A problem with several causes is listed under just one, so fixing that may bring up the next. A
  `forever` or a `stop` is blamed only if nothing else can be.
- Tests that fail for want of one variable's values are one thing to fix. A test between two
  variables goes under the one on its left, unless it depends on one that nothing sets.
- A variable is a copy if it has no `variable` line, is never changed, and is only ever set to one other
  variable, counting blocks that can't run. Its wrong values go under the original at the end of the
  chain of copies, which is the one that it's said to be a copy of. A chain that ends in a ring, or in a
  variable that nothing gives a value, has no original.
- Races are looked for among the scripts that the green flag starts, those that their messages start,
  and those that any of these start at once, each up to its first pause. Messages that a green flag
  script sends with no pause between them start together.
- A script that's started from a loop or an `if` is treated as being inside it.
- A race is one script's `set` against another's use of that variable, or against a different `set`.
  The variable may still hold a value from the last game. Each variable's races are one thing to fix.
- A loop looks again, so it's in a race only if it changes that variable, or if its test can act on the
  old value. A `set` in a loop isn't in a race, and nor are the blocks in a loop's `if`s, or two `set`s
  that are both in `if`s.
- Brackets can be nested less than 1,000 deep.
