# Reviews

## 2027-01-08, at 1e30af0
One bug was found. Nothing in `--skip-spare` broke its ticket, but see the first two questions below.

### What was tried
- 84,000 made-up Scratch files, with several sprites, their own variables, clones, words, joins and spare
  stacks, were played by a separate interpreter. Nothing that was called stuck ever ran or ended, and none
  crashed the checker. Each report matched the one on `--show`'s text, and printed every line that it named.
  With `--skip-spare`, the things left and the stacks skipped always added up to the usual count.
- Odd names and values, 22 pairs of numbers and words compared as JavaScript does, and a zip cut short or
  changed at each byte. A link, a folder and a missing file among good ones, and the same file twice.
- Games of up to 4,300 blocks, which took under a second, apart from question 7. No file saved by Scratch
  itself was at hand.

### Bugs
**1. Cloning a sprite that has no scripts hides every clone that nobody makes.** A child picks the wrong
sprite in the menu, or puts the clone's script in the wrong sprite:

    sprite Cat
    when green flag clicked
    create clone of [Ball v]

    when I start as a clone
    move (10) steps

    sprite Ball

- The right answer is `Nobody makes a clone of "Cat".`, with exit code 1. Only Ball is cloned, so Cat's
  second script never starts. NOTES.md lets a name mean any sprite only if no heading has it, and Ball has one.
- The program said `Ka pai! I found nothing to fix.`, and exited with 0. It did the same for an .sb3 in which
  Ball has no blocks. Once Ball is given a script, it gives the right answer.

### For the owner to decide
These were all seen too, but are documented or could be meant. A `;` stands for a new line.

1. **A spare stack can take the blame for a real mistake,** with or without `--skip-spare`. This bears on the
   open question in NOTES.md. The advice is then to put a green flag on the spare stack.
   - The green flag sends "strat", a script waits for "start", and a spare `broadcast [start v]` lies about.
     Only the spare stack is reported, and the hint about the spelling is lost.
   - A click runs `change [score v] by (-1)`, a script waits for 10, and a spare `change [score v] by (1)` lies
     about. The wrong sign isn't mentioned.
   - A spare `broadcast [go v]` lies above `when I receive [lost v]; broadcast [go v]`, and a script waits for
     "go". Sending "lost" would mend it all, but there are two things to fix and nothing is skipped.
2. **A skipped stack still counts in two ways.** With only a spare `broadcast [strat v]` and a script that waits
   for "start", the advice is "Use the same message in both places." That won't start it, and the report
   doesn't say that the line is in a skipped stack. And one spare Video Sensing block gets a project refused.
3. **A loop that `delete this clone` ends is said never to end.** In a clone's script, `repeat until
   <(over) = (1)>; if <touching [edge v]?> then; delete this clone; end; end`, where nothing sets "over", gets
   "The loop on line 5 never ends." With a `stop` there, it would be said to end only at that block.
4. **A race can be reported where both orders give the same result.** The green flag runs `set [x v] to (0);
   broadcast [go v]`. One receiver sets x to 0 again, and another runs `say (x); wait (1) seconds;
   change [x v] by (1)`. The report says that the `say` "might use its old value", but it always says 0.
5. **An empty .sb3, as from a failed save, isn't called damaged.** It's taken for text, gets "There are no
   scripts here yet.", and exits with 0. A file cut short anywhere else is refused.
6. **These stuck projects get "Ka pai!",** as README.md and NOTES.md allow:
   - `wait until <<(x) = (1)> and <(x) = (2)>>`, when x is set to each of them somewhere
   - `wait until <(y) = (5)>`, when y starts at 0 and only goes up by 2
   - `when backdrop switches to [level2 v]`, when nothing switches the backdrop
   - a wait on a variable that nothing sets, when another sprite has a list of that name
7. **A story of 120 scenes and 363 blocks is refused as too much work,** if each scene runs `set [scene v] to`
   the next one's name, and then `broadcast (scene) and wait`. It passes 1 GB. One of 110 scenes is checked.
8. **An older Pen block, `pen_changePenHueBy`, gets a file refused** as "a block from the "pen" extension",
   though README.md says that Pen is allowed. A remix of a Scratch 2 project may have it.
