# Reviews
The four bugs below have since been mended, and so has the last case of question 1.

## 2027-01-08, at 1e30af0
One bug was found. Nothing in `--skip-spare` broke its ticket, but see the first two questions below.

### What was tried
- 84,000 made-up Scratch files, with several sprites, their own variables, clones, words, joins and spare
  stacks, were played by a separate interpreter. Nothing that was called stuck ever ran or ended, and none
  crashed the checker. Each report matched the one on `--show`'s text, and printed every line that it named.
  With `--skip-spare`, the things left and the stacks skipped always added up to the usual count.
- Odd names and values, 22 pairs of numbers and words compared as JavaScript does, and a zip cut short or
  changed at each byte. A link, a folder and a missing file among good ones, and the same file twice.
- Games of up to 4,300 blocks, which took under a second, apart from question 7. No file saved by Scratch
  itself was at hand.

### Bugs
**1. Cloning a sprite that has no scripts hides every clone that nobody makes.** A child picks the wrong
sprite in the menu, or puts the clone's script in the wrong sprite:

    sprite Cat
    when green flag clicked
    create clone of [Ball v]

    when I start as a clone
    move (10) steps

    sprite Ball

- The right answer is `Nobody makes a clone of "Cat".`, with exit code 1. Only Ball is cloned, so Cat's
  second script never starts. NOTES.md lets a name mean any sprite only if no heading has it, and Ball has one.
- The program said `Ka pai! I found nothing to fix.`, and exited with 0. It did the same for an .sb3 in which
  Ball has no blocks. Once Ball is given a script, it gives the right answer.

### For the owner to decide
These were all seen too, but are documented or could be meant. A `;` stands for a new line.

1. **A spare stack can take the blame for a real mistake,** with or without `--skip-spare`. This bears on the
   open question in NOTES.md. The advice is then to put a green flag on the spare stack.
   - The green flag sends "strat", a script waits for "start", and a spare `broadcast [start v]` lies about.
     Only the spare stack is reported, and the hint about the spelling is lost.
   - A click runs `change [score v] by (-1)`, a script waits for 10, and a spare `change [score v] by (1)` lies
     about. The wrong sign isn't mentioned.
   - A spare `broadcast [go v]` lies above `when I receive [lost v]; broadcast [go v]`, and a script waits for
     "go". Sending "lost" would mend it all, but there are two things to fix and nothing is skipped.
2. **A skipped stack still counts in two ways.** With only a spare `broadcast [strat v]` and a script that waits
   for "start", the advice is "Use the same message in both places." That won't start it, and the report
   doesn't say that the line is in a skipped stack. And one spare Video Sensing block gets a project refused.
3. **A loop that `delete this clone` ends is said never to end.** In a clone's script, `repeat until
   <(over) = (1)>; if <touching [edge v]?> then; delete this clone; end; end`, where nothing sets "over", gets
   "The loop on line 5 never ends." With a `stop` there, it would be said to end only at that block.
4. **A race can be reported where both orders give the same result.** The green flag runs `set [x v] to (0);
   broadcast [go v]`. One receiver sets x to 0 again, and another runs `say (x); wait (1) seconds;
   change [x v] by (1)`. The report says that the `say` "might use its old value", but it always says 0.
5. **An empty .sb3, as from a failed save, isn't called damaged.** It's taken for text, gets "There are no
   scripts here yet.", and exits with 0. A file cut short anywhere else is refused.
6. **These stuck projects get "Ka pai!",** as README.md and NOTES.md allow:
   - `wait until <<(x) = (1)> and <(x) = (2)>>`, when x is set to each of them somewhere
   - `wait until <(y) = (5)>`, when y starts at 0 and only goes up by 2
   - `when backdrop switches to [level2 v]`, when nothing switches the backdrop
   - a wait on a variable that nothing sets, when another sprite has a list of that name
7. **A story of 120 scenes and 363 blocks is refused as too much work,** if each scene runs `set [scene v] to`
   the next one's name, and then `broadcast (scene) and wait`. It passes 1 GB. One of 110 scenes is checked.
8. **An older Pen block, `pen_changePenHueBy`, gets a file refused** as "a block from the "pen" extension",
   though README.md says that Pen is allowed. A remix of a Scratch 2 project may have it.

## 2027-01-08, a second review, at fc3a95e
Three more bugs were found, each in text and in an .sb3. This review looked at root causes, the wording, races
and typed text. The code hasn't changed since the first review, so its bug and its questions are still open.

### What was tried
- 86,000 single mistakes, planted in 5,400 made-up projects that had nothing stuck: a lost `broadcast`, `set`,
  `change` or "when" block, or an extra `forever`. 294 gave several things to fix, races aside. Twelve of the
  shortest were read. Most had several causes, as NOTES.md allows, and one led to bug 1.
- 100,000 made-up text projects, with stops, `repeat (Infinity)`, empty tests and messages in variables. None
  crashed, and none was told that a `broadcast` or a `create clone` was missing when it had one.
- About 60 projects by hand, for races, the advice, odd numbers such as `.5` and `007`, and forgotten brackets.
- Half an emoji in a saved value, an .sb3 of 1.1 GB, a pipe, a file's name that isn't UTF-8, `--show` piped into
  the checker, and games of up to 200 copied sprites. Again, no file saved by Scratch itself was at hand.

### Bugs
**1. One forgotten `set` is two things to fix, and the first has the wrong advice.** A child forgets to give
the player any lives:

    when green flag clicked
    repeat until <(lives) = (0)>
      if <touching [edge v]?> then
        change [lives v] by (-1)
      end
    end

    when [space v] key pressed
    if <(lives) > (0)> then
      change y by (10)
    end

- The right answer is one thing to fix, about "lives". SPEC.md makes one root cause one thing, and NOTES.md says
  "Tests that fail for want of one variable's values are one thing to fix." With `set [lives v] to (3)` under
  the green flag, the project gets "Ka pai!"
- The program found 2 things: `These blocks are waiting for each other`, for lines 2 and 4, and `The variable
  "lives" never has the value that's needed`, for line 9. The first says to move or copy the stuck block under a
  green flag. That block is `change [lives v] by (-1)`, so the game would begin with -1 lives and never end.

**2. A game loop's `set` is reported as a race at start-up.** This sprite follows the mouse in either order:

    when green flag clicked
    forever
      broadcast [tick v] and wait
    end

    when I receive [tick v]
    set [x v] to (mouse x)

    when I receive [tick v]
    set x to (x)

- The right answer is "Ka pai!", with exit code 0. NOTES.md says "A script that's started from a loop or an `if`
  is treated as being inside it", and "A `set` in a loop isn't in a race". The same two blocks, each in a
  `forever` of its own, do get "Ka pai!"
- The program said `These scripts are racing to get to "x" first`, advised setting it in just one green flag
  script, and exited with 1. A comment in src/races.tests makes an exception that NOTES.md doesn't. If the owner
  wants that exception, it's NOTES.md that's wrong.

**3. A doubled space is dropped from the explanation, which then contradicts itself.**

    when green flag clicked
    set [state v] to [game  over]
    wait until <(state) = [game over]>

- The right answer shows the value with both of its spaces, since the extra one is the whole mistake.
- The program rightly found the wait stuck, but said `Line 3 needs "state" to be "game over". But there it can
  only be "game over".`

### For the owner to decide
These were all seen too. The numbers go on from the first review's, and a `;` stands for a new line.

9. **A race is missed if the test also has a sensor or a calculation.** One green flag script runs
   `set [limit v] to (30)`, and another `wait until <(timer) > (limit)>; stop [all v]`. The game can end at once,
   but gets "Ka pai!" So does `set [lives v] to (3)` against `if <((lives) - (1)) < (0)>`, though against
   `if <(lives) < (1)>` it's a race. README.md says that some races are missed, but doesn't name these.
10. **A clone that's made at start-up is never in a race.** One green flag script sets "lives" to 3, another makes
    a clone, and the clone runs `if <(lives) = (0)> then; stop [all v]; end`. That gets "Ka pai!"
11. **A `forever` inside a `repeat until` doesn't hold up what follows.** In `set [x v] to (0); repeat until
    <(x) = (10)>; forever; change [x v] by (1); end; end; broadcast [go v]`, the broadcast counts as a sender, and
    the project gets "Ka pai!" README.md's "mostly ignores when a value is assigned" allows it, but SPEC.md says
    that blocks after an endless loop never count.
12. **A variable that nothing sets is blamed even if setting it can't help.** `set [level v] to (1);
    change [level v] by (bonus); wait until <(level) = [boss]>` is put down to "bonus", but no number is "boss".
13. **In text, a reporter that lacks its inner brackets is taken for a variable,** and isn't pointed out.
    `wait until <(distance to Cat) > (50)>` gets `Nothing sets or changes "distance to Cat"`, and is said never to
    end. So are waits on `(current year)`, and on a variable that's set to `(length of kiwi)` or `(1,000)`.
14. **A "when" block with nothing under it isn't spare.** A lone `when I receive [message1 v]` that nobody sends is
    still a thing to fix with `--skip-spare`.
15. **Many copies of one sprite can be slower than anything in README.md's table.** Each has `when green flag
    clicked; set [s v] to (0); if <touching [Cat v]?> then; broadcast [got v]; end`, and `when I receive [got v];
    set [last v] to (N); if <(last) = (s)> then; change [s v] by (1); broadcast [got v]; end`, with its own number
    for N. As text, 100 take 5.5 s and 200 take 86 s. An .sb3 with 130 like them is given up on after 10 s.
