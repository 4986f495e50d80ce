// When a stack with no "when" block is blamed in place of a circle, and which stack it is.
import random
import ./analysis { analyze }
import ./causes { Cause }
import ./helpers { causes_in, lives_loop, project_of, report_on, symptoms_by_cause }
import ./planted { Link, Plan, circle_mistakes }
import ./player { Game }
import ./stuck { find_stuck }
import ./symptoms { Symptom }

// A circle gives way to a stack.

test "a stack that would break into a circle is blamed, and the circle isn't" {
  text = each(
    "wait until <(a) = (9)>; change [a v] by (1);; change [a v] by (1)",
    "wait until <(a) = (9)>; change [a v] by (1);; set [a v] to (9)",
    "when I receive [a v]; broadcast [a v];; broadcast [a v]",
  )
  expect causes_in(text) is [:no_when_block(_)]

  // Here a real script would break in, and the stack has the only broadcast that starts that.
  relayed = "when I receive [a v]; broadcast [b v]; when I receive [b v]; broadcast [b v]"
  expect causes_in("{relayed};; broadcast [a v]") == [:no_when_block(5)]
}

test "a forgotten green flag is one thing to fix, though the game replays" {
  text = """
    broadcast [start v]

    when I receive [start v]; repeat until <touching [edge v]?>; move (10) steps; end; broadcast [over v]

    when I receive [over v]; say [Again!] for (2) seconds; broadcast [start v]
    """
  expect report_on(text, skip_spare: each(false, true)) == """
    a: I found 1 thing to fix.

    1. These blocks have no "when" block on top, so nothing starts them.
         line 1: broadcast [start v]
       Because of this:
       - The script on line 1 never starts.
       - The script on line 3 never starts.
       - The script on line 9 never starts.
       Try this: Put "when green flag clicked" on top, or join them to another
       script with no empty line between.
    """
}

test "a stack is blamed for clones that only make each other" {
  text = """
    sprite Kea

    when I start as a clone; move (10) steps; create clone of [myself v]

    hide; create clone of [myself v]
    """
  expect report_on(text, skip_spare: true) == """
    a: I found 1 thing to fix.

    1. These blocks have no "when" block on top, so nothing starts them.
         line 7 (Kea): hide
       Because of this:
       - The script on line 3 (Kea) never starts.
       - The script on line 7 (Kea) never starts.
       Try this: Put "when green flag clicked" on top, or join them to another
       script with no empty line between.
    """
}

test "a stack is blamed for scripts that take turns by a variable" {
  text = """
    set [turn v] to (1)

    when green flag clicked; forever; wait until <(turn) = (1)>; move (10) steps; set [turn v] to (2); end

    when green flag clicked; forever; wait until <(turn) = (2)>; next costume; set [turn v] to (1); end
    """
  expect report_on(text, skip_spare: true) == """
    a: I found 1 thing to fix.

    1. These blocks have no "when" block on top, so nothing starts them.
         line 1: set [turn v] to (1)
       Because of this:
       - The script on line 1 never starts.
       - The wait on line 5 never ends.
       - "move (10) steps" on line 6 never runs.
       - The wait on line 12 never ends.
       - "next costume" on line 13 never runs.
       Try this: Put "when green flag clicked" on top, or join them to another
       script with no empty line between.
    """
}

test "a circle that only shows once another is broken goes under the stack too" {
  expect causes_in("""
    wait until <<(a) = (1)> and <(b) = (1)>>; set [b v] to (1)
    when I receive [go v]; set [a v] to (1); broadcast [go v]

    set [b v] to (1); broadcast [go v]
    """)
    == [:no_when_block(6)]
}

test "a stack can break into a real circle beside a change that's shut in" {
  expect causes_in(
    "{lives_loop}; wait until <(a) < (0)>; change [a v] by (-1);; change [a v] by (-1)"
  ) == [:no_when_block(5)]
}

// Of several stacks, the first is blamed.

test "of two stacks that would break into a circle, the first is blamed" {
  text = """
    broadcast [start v]

    broadcast [start v]

    when I receive [start v]; move (10) steps; broadcast [start v]
    """
  expect report_on(text, skip_spare: true) == """
    a: I found 1 thing to fix.
    I skipped 1 stack of spare blocks.

    1. These blocks have no "when" block on top, so nothing starts them.
         line 1: broadcast [start v]
       Because of this:
       - The script on line 1 never starts.
       - The script on line 5 never starts.
       Try this: Put "when green flag clicked" on top, or join them to another
       script with no empty line between.
    """
}

test "the first stack to break in is blamed, though a later one would mend more" {
  text = """
    when I receive [go v]; broadcast [go v]

    when I receive [music v]; show

    broadcast [go v]

    broadcast [go v]; broadcast [music v]
    """
  expect report_on(text, skip_spare: true) == """
    a: I found 2 things to fix.

    1. These blocks have no "when" block on top, so nothing starts them.
         line 7: broadcast [go v]
       Because of this:
       - The script on line 1 never starts.
       - The script on line 7 never starts.
       Try this: Put "when green flag clicked" on top, or join them to another
       script with no empty line between.

    2. These blocks have no "when" block on top, so nothing starts them.
         line 9: broadcast [go v]
       Because of this:
       - The script on line 4 never starts.
       - The script on line 9 never starts.
       Try this: Put "when green flag clicked" on top, or join them to another
       script with no empty line between.
    """
}

test "the first stack to break in is blamed, though another's script leads into the circle too" {
  circle = "when I receive [b v]; broadcast [b v]; when I receive [b v]"
  relay = "when I receive [a v]; broadcast [b v]"
  expect symptoms_by_cause("{circle};; broadcast [a v];; broadcast [b v]; {relay}") == [
    (:no_when_block(4), [:never_starts(1), :never_starts(3), :never_starts(4), :never_starts(6)]),
    (:no_when_block(5), [:never_starts(5)]),
  ]
  expect symptoms_by_cause("{circle};; broadcast [b v];; broadcast [a v]; {relay}") == [
    (:no_when_block(4), [:never_starts(1), :never_starts(3), :never_starts(4)]),
    (:no_when_block(5), [:never_starts(5), :never_starts(6)]),
  ]

  dead_end = "when I receive [a v]; forever; end; broadcast [b v]"
  expect symptoms_by_cause("{circle};; broadcast [a v];; broadcast [b v]; {dead_end}")[0]
    == (:no_when_block(5), [:never_starts(1), :never_starts(3), :never_starts(5)])
}

test "a stack that breaks into a circle takes nothing else from an earlier one" {
  scripts = "when I receive [a v]; broadcast [a v]; when I receive [b v]"
  expect symptoms_by_cause("{scripts};; broadcast [b v];; broadcast [b v]; broadcast [a v]") == [
    (:no_when_block(5), [:never_starts(1), :never_starts(5)]),
    (:no_when_block(4), [:never_starts(3), :never_starts(4)]),
  ]
}

test "wherever it lies, the first stack that would break into a circle gets all that it holds up" {
  set_time_limit(120s)
  var plan = Plan([each(circle_mistakes)], [(each(Link.all), 0)])
  plan.add_spare_stacks()
  plan.add_circle_starter(0)
  plan.add_circle_starter(0)
  for seed in 0..12 {
    project = project_of(plan.text(seed))
    first = project.blocks.find_where(block => block.text == "hide") else panic("there are two")
    troubles = find_stuck(project, analyze(project))
    expect troubles.filter((_, trouble) => trouble.spare_stack(project) is none).keys()
      == [:no_when_block(first)]
  }
}

// The circle stays, or another cause comes first.

test "a circle stays if a green flag on one stack would get none of its blocks going" {
  replay = "when I receive [a v]; broadcast [a v]"
  text = each(
    "{replay};; forever; end; broadcast [a v]",
    "{replay};; if <(b) = (1)> then; broadcast [a v]; end",
    "{replay};; set [b v] to (1);; wait until <(b) = (1)>; broadcast [a v]",
    "wait until <<(a) = (1)> and <(b) = (1)>>; set [a v] to (1); set [b v] to (1);; set [a v] to (1)",
    """
      create clone of [myself v]; {replay}; when I receive [b v]; forever; end

      broadcast [b v] and wait; broadcast [a v]
      """,
  )
  expect causes_in(text) is [:circle(_), :no_when_block(_), ..]
}

test "a circle is reported if a stack sets its variable to the wrong value" {
  text = """
    set [turn v] to (3)

    when green flag clicked; wait until <(turn) = (1)>; set [turn v] to (1)
    """
  expect report_on(text, skip_spare: true) == """
    a: I found 1 thing to fix.
    I skipped 1 stack of spare blocks.

    1. These blocks are waiting for each other, so none of them can go first.
         line 4: wait until <(turn) = (1)>
         line 5: set [turn v] to (1)
       Line 4 needs "turn" to change.
       Line 5 would change "turn", but is stuck.
       Because of this:
       - The wait on line 4 never ends.
       - "set [turn v] to (1)" on line 5 never runs.
       Try this: Move or copy one of the stuck blocks to where it can run first,
       such as just under a green flag.
    """
}

test "a circle that takes two stacks to start is reported, and both are skipped" {
  text = """
    when I receive [go v]; broadcast [go v]

    set [ready v] to (1)

    wait until <(ready) = (1)>; broadcast [go v]
    """
  expect report_on(text, skip_spare: true) == """
    a: I found 1 thing to fix.
    I skipped 2 stacks of spare blocks.

    1. These blocks are waiting for each other, so none of them can go first.
         line 1: when I receive [go v]
         line 2: broadcast [go v]
       Line 1 waits for its message.
       Line 2 would send it, but is stuck.
       Because of this:
       - The script on line 1 never starts.
       Try this: Move or copy one of the stuck blocks to where it can run first,
       such as just under a green flag.
    """
}

test "a circle that gets a spelling hint is blamed before a stack" {
  text = """
    broadcast [start v]

    when green flag clicked; broadcast [strat v]

    when I receive [start v]; move (10) steps; broadcast [start v]
    """
  expect report_on(text, skip_spare: true) == """
    a: I found 1 thing to fix.
    I skipped 1 stack of spare blocks.

    1. These blocks are waiting for each other, so none of them can go first.
         line 4: broadcast [strat v]
         line 6: when I receive [start v]
         line 8: broadcast [start v]
       Line 6 waits for its message.
       Line 8 would send it, but is stuck.
       Line 4 has "strat", which looks almost the same as "start".
       Because of this:
       - The script on line 6 never starts.
       Try this: Use "start" on line 4 too.
    """
}

test "a forever that keeps a circle from starting is blamed before a stack" {
  text = """
    broadcast [start v]

    when green flag clicked; forever; next costume; end; broadcast [start v]

    when I receive [start v]; move (10) steps; broadcast [start v]
    """
  expect report_on(text, skip_spare: true) == """
    a: I found 1 thing to fix.
    I skipped 1 stack of spare blocks.

    1. A "forever" loop never ends, so the blocks under it never get a turn.
         line 4: forever
       Because of this:
       - "broadcast [start v]" on line 7 never runs.
       - The script on line 9 never starts.
       Try this: Move those blocks above the loop, or inside it.
    """
}

test "what a circle and another cause both hold up goes under that, unless it's a stack too" {
  circle = "when I receive [go v]; set [a v] to (1); broadcast [go v];; broadcast [go v]"
  (first, second) = each(("a", "b"), ("b", "a"))
  wait = "wait until <<({first}) = (1)> {each("and", "or")} <({second}) = (1)>>"
  (other, cause) = each(
    ("when I receive [lost v]", Cause.nobody_sends("lost")),
    ("when I start as a clone", Cause.nobody_clones(none)),
    ("when stage clicked; forever; end", Cause.endless_loop(7)),
    ("when stage clicked; stop [this script v]", Cause.stopped(7)),
    ("hide", Cause.no_when_block(5)),
  )
  expect causes_in("{wait}; {circle};; {other}; set [b v] to (1)")[0] == cause
}

test "a wait that a circle or an unset variable could end goes under the variable" {
  text = """
    when green flag clicked; wait until <<(a) = (1)> or <(b) = (1)>>

    when I receive [go v]; set [a v] to (1); broadcast [go v]

    broadcast [go v]
    """
  expect report_on(text, skip_spare: true) == """
    a: I found 2 things to fix.

    1. Nothing sets or changes "b", so it stays at 0.
         line 2: wait until <<(a) = (1)> or <(b) = (1)>>
       Line 2 needs "b" to be 1.
       Because of this:
       - The wait on line 2 never ends.
       Try this: Add a "set" or "change" block for "b".

    2. These blocks have no "when" block on top, so nothing starts them.
         line 8: broadcast [go v]
       Because of this:
       - The script on line 4 never starts.
       - The script on line 8 never starts.
       Try this: Put "when green flag clicked" on top, or join them to another
       script with no empty line between.
    """
}

// A real green flag is tried on made-up projects.

// Tries a real green flag on each stack. The stacks have to come last, so the circle keeps its ids.
fn first_to_break_in(text: Str, circle: [Fact]) -> BlockId? {
  lines = "when flag clicked; {text}".replace(";", "\n").lines().map(line => copy line)
  for top, block in project_of(lines.join(";")).blocks {
    if block.place is not :top or block.action is :start(_) { continue }
    var mended = copy lines
    mended.insert(block.line - 1, "when flag clicked")  // Lines count from 1.
    facts = analyze(project_of(mended.join(";"))).facts
    if circle.any(fact => fact is :reached(_) | :finished(_) and facts.has(fact)) { return top }
  }

  none
}

const tangled_tops: List<Text> = [
  "when flag clicked",
  "when I receive [a v]",
  "when I receive [b v]",
  "when I start as a clone",
]

const tangled_blocks: List<Text> = [
  "broadcast [a v]",
  "broadcast [b v]",
  "broadcast [a v] and wait",
  "create clone of [myself v]",
  "set [x v] to (1)",
  "set [y v] to (1)",
  "change [y v] by (1)",
  "wait until <(x) = (1)>",
  "wait until <(y) = (1)>",
  "wait until <<(x) = (1)> and <(y) = (1)>>",
  "stop [other scripts in sprite v]",
  "forever; end",
]

// Scripts that are likely to make circles. An empty top makes a stack with no "when" block.
fn tangle(edit rng: random.Rng, tops: [Text]) -> Text {
  var lines = List<Text>()
  for _ in 0..=rng.below(3) {
    lines.push(tops[rng.below(tops.size)])
    for _ in 0..=rng.below(3) { lines.push(tangled_blocks[rng.below(tangled_blocks.size)]) }
  }

  lines.join(";")
}

test "a circle goes under the first stack that a real green flag shows would break in, if any" {
  set_time_limit(120s)
  var broken = 0, kept = 0
  for seed in 0..6000 {
    var rng = random.new(seed)
    scripts = tangle(edit rng, tangled_tops)
    text = "{scripts}; {tangle(edit rng, [""])}"
    var blamed = Map<Symptom, Cause>()
    for (cause, symptoms) in symptoms_by_cause(text) {
      if cause is :circle(path) { expect first_to_break_in(text, path) is none }
      for symptom in symptoms { blamed[symptom] = cause }
    }

    for (cause, symptoms) in symptoms_by_cause(scripts) {
      :circle(path) = cause else continue
      stacks = symptoms.map(symptom => blamed[symptom]).filter(now => now is :no_when_block(_))
      if first_to_break_in(text, path) is some(top) {
        expect Set.of(stacks) == Set.of([Cause.no_when_block(top)])
        broken += 1
      } else {
        expect stacks.is_empty()
        kept += 1
      }
    }
  }

  expect broken > 300 and kept > 300
}

test "a spare stack is blamed only for what no real script has, or a circle that it would start" {
  set_time_limit(120s)
  for seed in 0..1500 {
    game = Game(seed).text()
    stacks =
      Game(seed + 1).text().lines().map(line => if line.starts_with("when") { "" } else { line })
    alone = symptoms_by_cause(game)
    text = "{game}; {stacks.join(";")}"
    together = symptoms_by_cause(text)
    blamed = together
      .filter(((cause, _)) => cause is :no_when_block(_))
      .flat_map(((_, symptoms)) => symptoms)
    for (cause, symptoms) in alone {
      if not symptoms.any(symptom => blamed.has(symptom)) { continue }
      if cause is :circle(path) and first_to_break_in(text, path) is not none { continue }
      expect cause is :nobody_sends(_)
        | :nobody_clones(_)
        | :given_no_value(_)
        | :only_shut_in_changes(_)
        | :wrong_values(_)
    }
  }
}
