# Why my sprite never moves

`sprite-check` reads a child's scripts and finds messages that nobody sends, waits that can't end and
races at start-up. It traces each problem to its root cause, and explains that in simple sentences.

    stet build -o tmp/sprite-check
    tmp/sprite-check examples/maia.txt

```
examples/maia.txt: I found 1 thing to fix.

1. A "forever" loop never ends, so the blocks under it never get a turn.
     line 4 (Kiwi): forever
   Because of this:
   - "broadcast [go v]" on line 7 (Kiwi) never runs.
   - The script on line 11 (Tūī) never starts.
   - The wait on line 15 (Tūī) never ends.
   - "move (10) steps" on line 16 (Tūī) never runs.
   Try this: Move those blocks above the loop, or inside it.
```

Check the whole club with `tmp/sprite-check examples/*.txt`, or give `-` to read standard input. The
exit code is 0 if there's nothing to fix, 1 if there is, and 2 if a project couldn't be read.

## Writing a project
A project is a text file in scratchblocks notation, with one of Scratch's blocks on each line.

```
variable [lives v] starts at (3)  // Any other variable starts at 0.
variable [speed v] is a slider    // The player can give it any value.

sprite Kiwi                       // Or "stage". Headings are optional.

when green flag clicked
repeat until <(lives) = (0)>
  move (speed) steps
end
say [Ka kite!]

when this sprite clicked
change [lives v] by (-1)
```

Numbers and variables go in `( )`, words in `[ ]`, menu choices in `[ v]` and tests in `< >`. Each loop
and `if` needs its `end`, and outside those an empty line ends the script. src/catalog.stet lists the
blocks. Any other, including a custom block (`define`), is pointed out, and that project isn't checked.

## What it can miss
It calls something stuck only when it's sure, so "nothing to fix" doesn't mean that a game works. It
assumes that any click, key or touch can happen, that a calculation can give anything, and that a
`change` may run any number of times. It mostly ignores when a value is assigned, and judges the two
sides of an `and` separately. A race is a warning of what might happen.

## What's proved, and what's tested
Proved, of the blocks once they've been read:
- A script is picked out as never starting only if the player can't start it, and no block that was
  found able to run broadcasts its message by name or broadcasts a calculated one.
- A script that waits for a message is found able to start only if some broadcast that was found able
  to run might send it.
- The block after a `forever` is never found able to run, and nor is any block below or inside one
  that can't. So none of them counts as a sender.
- The growing stops at exactly what the rules for the blocks force, so scripts can't start each other
  in a circle.

Only tested:
- That those rules match real play, including values, waits, other endless loops and messages held in
  variables. They're checked against a separate player, on 2,000 made-up projects.
- Races, by examples and by running pairs of short scripts in both orders.
- Reading the text, matching names, tracing and grouping causes, and the printed report.
