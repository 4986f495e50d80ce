# Why my sprite never moves

To check a club's projects, have each child choose File, then "Save to your computer" in Scratch 3. Put
the files in one folder, and run:

    stet build -o tmp/sprite-check
    tmp/sprite-check club/*.sb3

`sprite-check` finds messages that nobody sends, waits that can't end and races at start-up. It traces
each problem to its root cause, and explains that in simple sentences. Scratch has no line numbers, so the
report ends with the scripts that it mentions. Here's the one for examples/ana.sb3.

```
examples/ana.sb3: I found 1 thing to fix.

1. Nobody sends the message "start".
     line 6 (Kiwi): broadcast [strat v]
     line 13 (Tui): when I receive [start v]
   Line 6 has "strat", which looks almost the same.
   Because of this:
   - The script on line 13 (Tui) never starts.
   - The wait on line 20 (Tui) never ends.
   - "show" on line 21 (Tui) never runs.
   Try this: Use the same message in both places.

Here are those scripts.

sprite Kiwi
    5  when green flag clicked
    6  broadcast [strat v]

sprite Tui
   13  when I receive [start v]
   14  repeat (10)
   15    move (5) steps
   16  end
   17  set [ready v] to (1)

sprite Tui
   19  when green flag clicked
   20  wait until <(ready) = (1)>
   21  show
```

A file may be an .sb3, the project.json from inside one, or text, whatever it's called. Give `-` to read
standard input. `tmp/sprite-check --show examples/ana.sb3` prints the whole of one Scratch file as text,
with the same lines. The exit code is 0 if there's nothing to fix, 1 if there is, and 2 if a project
couldn't be read or a report couldn't be written.

A Scratch file is refused, and the others are still checked, if:
- It uses My Blocks, or an extension other than Pen, Music, Text to Speech and Translate.
- It's damaged, it's from an older Scratch, or its project.json is missing or over 20 MB.
- Text can't say it faithfully, as with two messages that differ only by a space. NOTES.md has the list.
- Checking it would take over 10 seconds or 1 GB. A few lines for programmers come before that refusal.

## Skipping spare blocks
Children leave spare blocks lying about, and each stack with no "when" block on top is a thing to fix. When
you're checking a whole club's projects and want to see who really needs help, skip those:

    tmp/sprite-check --skip-spare club/*.sb3

The report's second line then says how many stacks were skipped, as in "I skipped 2 stacks of spare blocks."
The count of things to fix and the exit code go by what's left, and every block keeps its line number. The
option works for text too, but not with `--show`.

The checker can't know whether a stack is spare or has lost its "when" block. So with or without the option,
it blames a stuck script on the first of these that explains it:
1. Any cause that isn't below, such as a message that nobody sends. That includes a circle of blocks that wait
   for each other, if no stack would break into it, or if it gets a hint about spelling.
2. A `forever` or a `stop`.
3. A stack with no "when" block, as when it has the only `broadcast` of a message. If a green flag on top of a
   stack would break into a circle, as in a game that replays by sending its own first message, that stack is
   blamed and the circle isn't. Of several such stacks, it's the first.

A stack that's blamed is never skipped.

A child whose sprite does nothing may simply have forgotten the "when" block. So if their report says that
stacks were skipped, check that project again without the option.

## Writing a project
A project can also be a text file in scratchblocks notation, with one of Scratch's blocks on each line.

```
variable [lives v] starts at (3)  // Any other variable starts at 0.
variable [speed v] is a slider    // The player can give it any value.

sprite Kiwi                       // Or "stage". Headings are optional.
variable [steps v] is for this sprite only

when green flag clicked
repeat until <(lives) = (0)>
  move (speed) steps
end
say [Ka kite!]

when this sprite clicked
change [lives v] by (-1)
```

Numbers and variables go in `( )`, words in `[ ]`, menu choices in `[ v]` and tests in `< >`. Each loop
and `if` needs its `end`, and outside those an empty line ends the script. src/catalog.stet lists the
blocks. Any other, including a custom block (`define`), is pointed out, and that project isn't checked.

All sprites share one variable of each name, unless a sprite has a line that says it's `for this sprite
only`. Reports call that one "Kiwi: steps", and each clone gets its own, which starts with its parent's
value. A number is written in decimal, or as `Infinity`. In square brackets, `[0x10]` compares as 16 too,
as it does in Scratch. A backslash keeps a word whole, as in `[:-\]]` and `[Kea \v]`.

If a variable has a sensor's name, such as `timer` or `size`, mark it wherever it's read, as in
`wait until <(timer :: variables) = (0)>`. A plain `(timer)` is the sensor, which may hold anything.
The same goes for a name that looks like a number or a calculation, such as `(7 :: variables)`.

## What it can miss
It calls something stuck only when it's sure, so "nothing to fix" doesn't mean that a game works. It
assumes that any click, key or touch can happen, that a backdrop's script can start, that
a calculation can give any value, and that a `change` may run any number of times. A number from `change`
or `pick random` may send any message that's a number, a `join` in a broadcast any that fits its words,
and another calculation any at all. It mostly ignores when a value is assigned, and judges the two sides
of an `and` separately. A sprite's own variable is taken to hold any value that it does in any clone.

A race is a warning of what might happen, and some are missed. The search for them follows only messages
that are sent by name, and takes one broadcast from a loop or an `if` at a time. Once a green flag script
has paused, it takes those only from that script and the ones that it starts directly. A `set` in a script
that only a loop starts is taken to be part of a game loop, so its races are missed, even with scripts that
start together with it.

## What's proved, and what's tested
The proofs are about what the checker finds, and not about Scratch itself. Apart from the one about zips,
they start once the blocks have been read, and stop before the report is worded. Here, a variable "can hold"
any value that the checker finds assigned to it anywhere, at any time. It can hold its starting value too,
unless the checker finds that it's always replaced first.

Proved:
- A `when I receive` script is listed as never starting exactly when no broadcast that was found able to
  run can send its message: by name, from a variable that can hold it, or by a calculation that fits it.
- A clone's script is listed as never starting exactly when no `create clone` that was found able to run
  may mean its sprite. One that holds a variable or a calculation is taken to mean every sprite. So is one
  with a name that no sprite has, which can hide a clone that nobody makes.
- A script that starts on the green flag, a click, a key, a backdrop, the timer or loudness always counts
  as able to start.
- A `repeat until` or a `wait until` that was found able to run is listed as stuck exactly when its
  test can't be true on the values that its variables can hold. Each comparison is judged by itself, so a
  wait for x to be both 1 and 2 isn't listed if x can hold each.
- The block after such a loop or wait, a `forever`, a `stop all` or a `stop this script` is never found
  able to run, and nor is any block below or inside one that can't. So none of them counts as a sender.
- A value counts as assigned exactly when a `set` or a `change` that was found able to run can leave it.
- Each script that never starts, each endless wait, and the first of each run of blocks that can't be
  reached is listed just once, and nothing else is listed as stuck. The exception is that a
  `broadcast and wait` may be left out if some `stop all` can run. Spare stacks are skipped after this.
- Problems that were traced to the same cause are gathered together, and each cause is one thing to fix.
- `--skip-spare` skips a stack exactly when it has no "when" block and nothing else was traced to it. All
  else that's stuck, and each race, is still a thing to fix. Without the option, nothing is left out.
- The growing stops at exactly what the rules for the blocks force, so scripts can't start each other
  in a circle.
- No bytes can make unpacking a zip panic, and the file that comes out is never over the size limit.

Only tested:
- Which scripts start before a variable is set, when a script goes on to its next block or into or past
  an `if` or a loop, and when a `broadcast and wait` ends or is left out. On 2,000 made-up projects, the
  checker allows all that a separate player does, and just what a plain model of its assumptions does.
  Those projects have one sprite and its clones, and their variables hold numbers. So words and several
  sprites have only examples, and a test that an unrelated sprite changes nothing.
- Which variable a name means in each sprite, and when a clone's own variable still has its starting
  value. Made-up projects whose clones each have one are compared with the player and the model too.
- That a Scratch file is unpacked and written as text faithfully, and that its report lists the right
  scripts. Made-up games are saved and read back, and thousands of odd names and values are written and
  read back. The table of Scratch's opcodes has only been tried on files made by hand, and not by Scratch.
- How two values compare, what range a `change` gives, which names are the same message or sprite, and
  which messages a number or a `join` fits. The claims share those helpers with the code. Small joins are
  tried against every way to fill them in. Comparing two written numbers, once they've been read, is proved.
- That a problem is traced to the right cause. Each kind of mistake is planted in made-up projects, and
  has to be one thing to fix until it's mended. So does a wrong value, however four variables copy it.
  Spare stacks are shuffled among the mistakes, and mustn't take the blame from any but a circle. A `change` is
  shut in by its own variable's test in nearly 500 ways, and each has to be one thing to fix, which a `set` mends.
- Which stack is blamed for a circle. On 6,000 made-up projects, a green flag is really put on each in turn.
- Hints about spelling, and whether a stuck loop is said never to end or to end only at a `stop`.
- Races, by examples, by running pairs of short scripts in both orders, and by trying every order that
  a few scripts' messages allow, with `if`s, loops and pauses around the broadcasts.
- What's printed with `--skip-spare`. On 1,500 made-up projects, it's the usual report with the spare stacks
  taken out and counted, so its line numbers are the same.
- That a quoted value or block keeps its spaces, wherever it falls on a line.
- Reading the text and the options, the printed report, the exit code, and that the checker ends without
  crashing.

Checked on every run, by stopping if it's false: each thing that's stuck leads to some cause.

## Large projects
Twenty saved files, each with 500 blocks and 10 MB of sounds, take under a second together, and a
project.json of 20 MB with one long script takes one or two. A chain of 50,000 messages takes half a second.
Time and memory grow faster than the project does in these cases, which are all far beyond a child's.

| Project | Time | Memory | Twice the scripts take |
|-|-|-|-|
| 80 scripts that each set, change and compare the same two variables | 0.03 s | 23 MB | 4 times that |
| 80 scripts that each put a new message in one variable, send it and wait | 0.4 s | 360 MB | 8 times |
| A chain of 1,000 messages, whose scripts each have their own variable | 4 s | 2.6 GB | 4 times |
| 300 scripts of 10 blocks, which send 75 messages to each other at random | 0.5 s | 42 MB | 4 times |
| 300 green flag scripts that all set the same variable, and then broadcast in a loop | 1.2 s | 21 MB | 7 times as long |
| 2,000 different joins that are broadcast, and 2,000 scripts that receive them | 0.3 s | 25 MB | 4 times as long |
| A circle of 1,000 messages, and 1,000 other messages that nobody receives | 0.3 s | 25 MB | 4 times as long |
| A circle that takes two stacks to start, and 1,000 stacks that would each do half, through 1,000 messages | 1 s | 19 MB | 4 times as long |
