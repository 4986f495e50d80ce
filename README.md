# Why my sprite never moves

`sprite-check` reads a child's scripts and finds messages that nobody sends, waits that can't end and
races at start-up. It traces each problem to its root cause, and explains that in simple sentences.

    stet build -o tmp/sprite-check
    tmp/sprite-check examples/maia.txt

```
examples/maia.txt: I found 1 thing to fix.

1. A "forever" loop never ends, so the blocks under it never get a turn.
     line 4 (Kiwi): forever
   Because of this:
   - "broadcast [go v]" on line 7 (Kiwi) never runs.
   - The script on line 11 (Tūī) never starts.
   - The wait on line 15 (Tūī) never ends.
   - "move (10) steps" on line 16 (Tūī) never runs.
   Try this: Move those blocks above the loop, or inside it.
```

Check the whole club with `tmp/sprite-check examples/*.txt`, or give `-` to read standard input. The
exit code is 0 if there's nothing to fix, 1 if there is, and 2 if a project couldn't be read or a report
couldn't be written.

## Writing a project
A project is a text file in scratchblocks notation, with one of Scratch's blocks on each line.

```
variable [lives v] starts at (3)  // Any other variable starts at 0.
variable [speed v] is a slider    // The player can give it any value.

sprite Kiwi                       // Or "stage". Headings are optional.

when green flag clicked
repeat until <(lives) = (0)>
  move (speed) steps
end
say [Ka kite!]

when this sprite clicked
change [lives v] by (-1)
```

Numbers and variables go in `( )`, words in `[ ]`, menu choices in `[ v]` and tests in `< >`. Each loop
and `if` needs its `end`, and outside those an empty line ends the script. src/catalog.stet lists the
blocks. Any other, including a custom block (`define`), is pointed out, and that project isn't checked.

All sprites share one variable of each name, so two sprites' own variables need different names, such as
`kea speed` and `moa speed`. A number is written in decimal, or as `Infinity`. Anything else, such as
`0x10`, is a word.

If a variable has a sensor's name, such as `timer` or `size`, mark it wherever it's read, as in
`wait until <(timer :: variables) = (0)>`. A plain `(timer)` is the sensor, which may hold anything.

## What it can miss
It calls something stuck only when it's sure, so "nothing to fix" doesn't mean that a game works. It
assumes that any click, key or touch can happen, that a backdrop's script can start, that
a calculation can give any value, and that a `change` may run any number of times. A number from `change`
or `pick random` may send any message that's a number, a `join` in a broadcast any that fits its words,
and another calculation any at all. It mostly ignores when a value is assigned, and judges the two sides
of an `and` separately.

A race is a warning of what might happen, and some are missed. The search for them follows only messages
that are sent by name, and takes one broadcast from a loop or an `if` at a time. Once a green flag script
has paused, it takes those only from that script and the ones that it starts directly.

## What's proved, and what's tested
The proofs start from the blocks once they've been read, and stop before the wording. They're about what
the checker finds, and not about Scratch itself. Here, a variable "can hold" any value that was found
to be assigned to it. It can hold its starting value too, unless that was found to be always replaced.

Proved:
- A `when I receive` script is listed as never starting exactly when no broadcast that was found able to
  run can send its message: by name, from a variable that can hold it, or by a calculation that fits it.
- A clone's script is listed as never starting exactly when no `create clone` that was found able to run
  may mean its sprite. No script with any other `when` block is listed as never starting.
- A `repeat until` or a `wait until` that was found able to run is listed as stuck exactly when its
  test can't be true on the values that its variables can hold.
- The block after such a loop or wait, a `forever`, a `stop all` or a `stop this script` is never found
  able to run, and nor is any block below or inside one that can't. So none of them counts as a sender.
- A value counts as assigned exactly when a `set` or a `change` that was found able to run can leave it.
- Each script that never starts, each endless wait, and the first of each run of blocks that can't be
  reached is listed just once, and nothing else is listed as stuck. The exception is that a
  `broadcast and wait` may be left out if some `stop all` can run.
- Problems that were traced to the same cause are gathered together, and each cause is one thing to fix.
- The growing stops at exactly what the rules for the blocks force, so scripts can't start each other
  in a circle.

Only tested:
- Which scripts start before a variable is set, when a script goes on to its next block or into or past
  an `if` or a loop, and when a `broadcast and wait` ends or is left out. On 2,000 made-up projects, the
  checker allows all that a separate player does, and just what a plain model of its assumptions does.
  Those projects have one sprite and its clones, and their variables hold numbers. So words and several
  sprites have only examples, and a test that an unrelated sprite changes nothing.
- How two values compare, what range a `change` gives, which names are the same message or sprite, and
  which messages a number or a `join` fits. The claims share those helpers with the code. Small joins are
  tried against every way to fill them in. Comparing two written numbers, once they've been read, is proved.
- That a problem is traced to the right cause. Each kind of mistake is planted in made-up projects, and
  has to be one thing to fix until it's mended. So does a wrong value, however four variables copy it.
- Hints about spelling, and whether a stuck loop is said never to end or to end only at a `stop`.
- Races, by examples, by running pairs of short scripts in both orders, and by trying every order that
  a few scripts' messages allow, with `if`s, loops and pauses around the broadcasts.
- Reading the text, the printed report, and that the checker ends without crashing.

Checked on every run, by stopping if it's false: each thing that's stuck leads to some cause.

## Large projects
A chain of 50,000 messages takes half a second. Time and memory grow faster than the project does in
these cases, which are all far beyond a child's.

| Project | Time | Memory | Twice the scripts take |
|-|-|-|-|
| 80 scripts that each set, change and compare the same two variables | 0.03 s | 23 MB | 4 times that |
| 80 scripts that each put a new message in one variable, send it and wait | 0.4 s | 360 MB | 8 times |
| A chain of 1,000 messages, whose scripts each have their own variable | 4 s | 2.6 GB | 4 times |
| 300 scripts of 10 blocks, which send 75 messages to each other at random | 0.5 s | 42 MB | 4 times |
| 300 green flag scripts that all set the same variable, and then broadcast in a loop | 1.2 s | 21 MB | 7 times as long |
| 2,000 different joins that are broadcast, and 2,000 scripts that receive them | 0.3 s | 25 MB | 4 times as long |
| A circle of 1,000 messages, and 1,000 other messages that nobody receives | 0.3 s | 25 MB | 4 times as long |
