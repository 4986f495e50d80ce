# Why my sprite never moves

`sprite-check` helps a volunteer at a coding club to find out why a child's Scratch project does nothing. It
looks for messages that nobody sends, waits that can't end, and scripts that race to use a variable as the game
starts. It traces each problem to its root cause, and explains that in simple sentences.

**It has never been tried on a file that Scratch itself saved.** All of its test files were made by hand or by
a program. So for your first few projects, compare the scripts that it prints with what you see in Scratch.

## Checking a project
With Stet installed, run these commands in this folder. The first builds the checker, and the second checks a
sample project.

    stet build -o tmp/sprite-check
    tmp/sprite-check examples/ana.sb3

That prints this report. Scratch has no line numbers, so it ends with the scripts that it mentions.

```
examples/ana.sb3: I found 1 thing to fix.

1. Nobody sends the message "start".
     line 6 (Kiwi): broadcast [strat v]
     line 13 (Tui): when I receive [start v]
   Line 6 has "strat", which looks almost the same.
   Because of this:
   - The script on line 13 (Tui) never starts.
   - The wait on line 20 (Tui) never ends.
   - "show" on line 21 (Tui) never runs.
   Try this: Use the same message in both places.

Here are those scripts.

sprite Kiwi
    5  when green flag clicked
    6  broadcast [strat v]

sprite Tui
   13  when I receive [start v]
   14  repeat (10)
   15    move (5) steps
   16  end
   17  set [ready v] to (1)

sprite Tui
   19  when green flag clicked
   20  wait until <(ready) = (1)>
   21  show
```

To check a whole club's projects, have each child choose File, then "Save to your computer" in Scratch 3. Then
name all the files in one command, as this does for the samples:

    tmp/sprite-check examples/*

A file may be an .sb3, the project.json from inside one, or text, whatever it's called. Give `-` to read
standard input. `tmp/sprite-check --show examples/ana.sb3` prints the whole of one Scratch file as text,
with the same lines. The exit code is 0 if there's nothing to fix, 1 if there is, and 2 if a project
couldn't be read or a report couldn't be written.

A Scratch file is refused, and the others are still checked, if:
- It uses My Blocks, or an extension other than Pen, Music, Text to Speech and Translate.
- It's damaged, it's from an older Scratch, or its project.json is missing or over 20 MB.
- Text can't say it faithfully, as with two messages that differ only by a space. NOTES.md has the list.
- Checking it would take over 10 seconds or 1 GB. A few lines for programmers come before that refusal.

## Skipping spare blocks
Children leave spare blocks lying about, and each stack with no "when" block on top is a thing to fix. When
you're checking a whole club's projects and want to see who really needs help, skip those:

    tmp/sprite-check --skip-spare examples/*

The report's second line then says how many stacks were skipped, as in "I skipped 2 stacks of spare blocks."
The count of things to fix and the exit code go by what's left, and every block keeps its line number. The
option works for text too, but not with `--show`.

The checker can't know whether a stack is spare or has lost its "when" block. So with or without the option,
it blames a stuck script on the first of these that explains it:
1. Any cause that isn't below, such as a message that nobody sends. That includes a circle of blocks that wait
   for each other, if no stack would break into it, or if it gets a hint about spelling.
2. A `forever` or a `stop`.
3. A stack with no "when" block, as when it has the only `broadcast` of a message. If a green flag on top of a
   stack would break into a circle, as in a game that replays by sending its own first message, that stack is
   blamed and the circle isn't. Of several such stacks, it's the first.

A stack that's blamed is never skipped.

A child whose sprite does nothing may simply have forgotten the "when" block. So if their report says that
stacks were skipped, check that project again without the option.

## Writing a project
A project can also be a text file in scratchblocks notation, with one of Scratch's blocks on each line.

```
variable [lives v] starts at (3)  // Any other variable starts at 0.
variable [speed v] is a slider    // The player can give it any value.

sprite Kiwi                       // Or "stage". Headings are optional.
variable [steps v] is for this sprite only

when green flag clicked
repeat until <(lives) = (0)>
  move (speed) steps
end
say [Ka kite!]

when this sprite clicked
change [lives v] by (-1)
```

Numbers and variables go in `( )`, words in `[ ]`, menu choices in `[ v]` and tests in `< >`. Each loop
and `if` needs its `end`, and outside those an empty line ends the script. src/catalog.stet lists the
blocks. Any other, including a custom block (`define`), is pointed out, and that project isn't checked.

All sprites share one variable of each name, unless a sprite has a line that says it's `for this sprite
only`. Reports call that one "Kiwi: steps", and each clone gets its own, which starts with its parent's
value. A number is written in decimal, or as `Infinity`. In square brackets, `[0x10]` compares as 16 too,
as it does in Scratch. A backslash keeps a word whole, as in `[:-\]]` and `[Kea \v]`.

If a variable has a sensor's name, such as `timer` or `size`, mark it wherever it's read, as in
`wait until <(timer :: variables) = (0)>`. A plain `(timer)` is the sensor, which may hold anything.
The same goes for a name that looks like a number or a calculation, such as `(7 :: variables)`.

## Limits
"Nothing to fix" doesn't mean that a game works. The checker assumes that any click, key or touch can happen,
that a calculation can give any value, and that a `change` may run any number of times.

### Stuck scripts that it misses
- It mostly ignores when a variable gets its value. So a `forever` inside a `repeat until` doesn't hold up the
  blocks below them, if the test could be true at some time.
- It judges the two sides of an `and` separately, so it can miss a wait for x to be both 1 and 2.
- It knows which way a `change` goes, but not its steps, so it misses a wait for 5 that counts up in twos.
- It assumes that a backdrop's script can start, even if nothing switches to that backdrop.
- It assumes that a calculated message may be any that fits. A number from `change` or `pick random` may send any
  message that's a number, a `join` any that has its words, and another calculation any at all.
- It takes a sprite's own variable to hold any value that it does in any clone.
- It never reports a wait on a variable that has the same name as a list, even another sprite's.

### Races that it misses
- It misses a race in a test that also has a sensor or a calculation, such as `<(timer) > (limit)>`.
- It never counts a clone's script as racing, even if the clone is made at start-up.
- It takes a `set` in a script that only a loop starts to be part of a game loop. So it misses that block's
  races, even with scripts that start together with it.
- It follows only messages that are sent by name, and takes one broadcast from a loop or an `if` at a time. Once a
  green flag script has paused, it takes those only from that script and the ones that it starts directly.

### Answers that can mislead
- An empty .sb3, as from a failed save, gets "There are no scripts here yet." It isn't called damaged.
- In text, a block that lacks its inner brackets is taken for a variable that nothing sets. So write
  `(distance to [Cat v])` and not `(distance to Cat)`. The same happens to a number with a comma, like `(1,000)`.
- A stuck loop is said never to end even if `delete this clone` would end it.
- A race is only a warning, and can be reported where both orders give the same result.
- A variable that nothing sets can be blamed even if setting it wouldn't help.
- `--skip-spare` still reads the stacks that it skips. A hint can point at a block in one, and a block that the
  checker doesn't know gets the project refused. A "when" block with nothing under it is never skipped.
- An older Pen block, as in a remix of a Scratch 2 project, can get a file refused.

## What's proved, and what's only tested
A proof covers every possible project, while a test covers just the ones that were tried.

### Proved
The proofs are about what the checker finds, and not about Scratch itself. Apart from the one about zips,
they start once the blocks have been read, and stop before the report is worded. Here, a variable "can hold"
any value that the checker finds assigned to it anywhere, at any time. It can hold its starting value too,
unless the checker finds that it's always replaced first.

- A `when I receive` script is listed as never starting exactly when no broadcast that was found able to
  run can send its message: by name, from a variable that can hold it, or by a calculation that fits it.
- A clone's script is listed as never starting exactly when no `create clone` that was found able to run
  may mean its sprite. One that holds a variable or a calculation is taken to mean every sprite. So is one
  with a name that no sprite has, which can hide a clone that nobody makes.
- A script that starts on the green flag, a click, a key, a backdrop, the timer or loudness always counts
  as able to start.
- A `repeat until` or a `wait until` that was found able to run is listed as stuck exactly when its
  test can't be true on the values that its variables can hold. Each comparison is judged by itself, so a
  wait for x to be both 1 and 2 isn't listed if x can hold each.
- The block after such a loop or wait, a `forever`, a `stop all` or a `stop this script` is never found
  able to run, and nor is any block below or inside one that can't. So none of them counts as a sender.
- A value counts as assigned exactly when a `set` or a `change` that was found able to run can leave it.
- Each script that never starts, each endless wait, and the first of each run of blocks that can't be
  reached is listed just once, and nothing else is listed as stuck. The exception is that a
  `broadcast and wait` may be left out if some `stop all` can run. Spare stacks are skipped after this.
- Problems that were traced to the same cause are gathered together, and each cause is one thing to fix.
- `--skip-spare` skips a stack exactly when it has no "when" block and nothing else was traced to it. All
  else that's stuck, and each race, is still a thing to fix. Without the option, nothing is left out.
- The checker finds possible exactly what its rules for the blocks force, so scripts that only start each
  other in a circle don't count as starting.
- No file can make the unpacking of a zip crash, and the file that comes out is never over the size limit.

### Only tested
- Reading a project is only tested, whether it's text or a Scratch file. That includes which variable a name
  means, and which names are the same message or sprite.
- The finer points of what can run are only tested. Those are which scripts start before a variable is set,
  what a clone's own variable starts with, when a script gets to its next block or into or past an `if` or a
  loop, and when a `broadcast and wait` ends or is left out.
- How two values compare, what a `change` can give, and which messages a number or a `join` fits are only
  tested, and the proofs take them on trust. Comparing two written numbers, once they've been read, is proved.
- That the right cause is blamed is only tested, and so is which stack is blamed for a circle.
- Races and hints about spelling are only tested.
- The report's words, its line numbers, the scripts that it lists, the options and the exit code are only tested.
- That the checker always ends without crashing is only tested.

Besides examples, the tests make up thousands of projects. They play some, to see that nothing which was called
stuck ever runs. They plant mistakes in others, to see that each is one thing to fix. The projects that are
played have just one sprite and its clones, and only numbers in their variables, so words and several sprites
are tested less.

One rule is checked on every run: each thing that's stuck leads to some cause. The checker stops if it doesn't.

## Large projects
Twenty saved files, each with 500 blocks and 10 MB of sounds, take under a second together, and a
project.json of 20 MB with one long script takes one or two. A chain of 50,000 messages takes half a second.
Time and memory grow faster than the project does in the cases below. Few children will get near them, but a
Scratch file that does can be refused as too much work. That happens to a story of 120 scenes like the second
row's scripts, and to a hundred or more copies of a sprite like the last row's.

| Project | Time | Memory | Twice the scripts take |
|-|-|-|-|
| 80 scripts that each set, change and compare the same two variables | 0.03 s | 23 MB | 4 times that |
| 80 scripts that each put a new message in one variable, send it and wait | 0.4 s | 360 MB | 8 times |
| A chain of 1,000 messages, whose scripts each have their own variable | 4 s | 2.6 GB | 4 times |
| 300 scripts of 10 blocks, which send 75 messages to each other at random | 0.5 s | 42 MB | 4 times |
| 300 green flag scripts that all set the same variable, and then broadcast in a loop | 1.2 s | 21 MB | 7 times as long |
| 2,000 different joins that are broadcast, and 2,000 scripts that receive them | 0.3 s | 25 MB | 4 times as long |
| A circle of 1,000 messages, and 1,000 other messages that nobody receives | 0.3 s | 25 MB | 4 times as long |
| A circle that takes two stacks to start, and 1,000 stacks that would each do half, through 1,000 messages | 1 s | 19 MB | 4 times as long |
| A circle of 10,000 messages, and 10,000 spare stacks | 3 s | 120 MB | 4 times as long |
| A `broadcast and wait` with 2,000 receivers, which all wait on one spare `set` | 8 s | 20 MB | 4 times as long |
| 100 copies of a sprite that sets two shared variables, compares them, and sends a message that all receive | 11 s | 20 MB | 15 times as long |
