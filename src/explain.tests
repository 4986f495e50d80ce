import ./helpers { analyze_after_flag, causes_in, explained, lives_loop }

test "a likely slip is pointed out" {
  expect explained("broadcast [strat v]; when I receive [start v]").details
    == [`Line 2 has "strat", which looks almost the same.`]
  expect explained(
    "broadcast [level1 v]; when I receive [level1 v]; when I receive [level2 v]"
  ).details == []
  expect explained("broadcast (go); when I receive [go v]").advice.contains("(go) means a variable")
  expect explained("change [Score v] by (1); wait until <(score) = (1)>").advice
    .contains(`called "Score"`)
  expect explained("change [score v] by (1); wait until <[score] = (1)>").advice
    .contains("Write (score)")
  expect explained("wait until <>").headline.contains("empty")
}

test "the needed value is set beside the possible ones" {
  expect explained(
    "set [lives v] to (3); change [lives v] by (1); wait until <(1) > (lives)>"
  ).details
    == [`Line 4 needs "lives" to be less than 1.`, "But there it can only be a number from 3 up."]
  expect explained("set [a v] to (b); wait until <not <(a) = (0)>>").details
    == [`Line 3 needs "a" to be something other than 0.`, `That value is worked out from "b".`]
}

test "each tested copy shows its own values, and is then named once with its original" {
  text = """
    set [door v] to [opne]; set [gate v] to (door); set [latch v] to (gate)
    if <(latch) = [open]> then; show; end; wait until <(latch) = [ajar]>
    when stage clicked; wait until <(door) = [open]>
    """
  expect explained(text).details == [
    `Line 5 needs "latch" to be "open".`,
    `Line 8 needs "latch" to be "ajar".`,
    `But there it can only be "opne".`,
    `Line 10 needs "door" to be "open".`,
    `But there it can only be 0 or "opne".`,
    `"latch" is a copy of "door".`,
  ]
}

test "a test that holds up several blocks is described once" {
  expect explained("wait until <(a) = (1)>; show").details == [`Line 2 needs "a" to be 1.`]
}

test "a circle is told from a block that waits" {
  expect explained(
    "wait until <(a) = (1)>; broadcast [b v]; when I receive [b v]; set [a v] to (1)"
  ).details
    == [
      `Line 2 needs "a" to change.`,
      `Line 5 would change "a", but is stuck.`,
      "Line 4 waits for its message.",
      "Line 3 would send it, but is stuck.",
    ]
}

fn hints(text: Str) -> List<Text> {
  explained(text).details.filter(detail => detail.contains("looks almost the same"))
}

test "a slip is pointed out however the scripts that it holds up send to each other" {
  set_time_limit(120s)
  names = ["menu", "start", "finish"]
  meant = each(names)
  var scripts = ""
  for heard in names {
    scripts += "; when I receive [{heard} v]"
    for sent in names {
      if each(true, false) { scripts += "; broadcast [{sent} v]" }
    }
  }

  // The slip has to be the only mistake.
  if causes_in("broadcast [{meant} v]{scripts}").is_empty() {
    text = "broadcast [{meant}x v]{scripts}"
    expect explained(text).blocks.has(1)
    expect hints(text) is [hint] and hint.starts_with("Line 2 has \"{meant}x\"")
  }
}

const replay = "when I receive [Start v]; broadcast [start v]"

test "a circle's one hint is for the earliest broadcast, and the message that's most like it" {
  expect hints("broadcast [sart v]; broadcast [st art v]; broadcast [sart v]; {replay}")
    == [`Line 2 has "sart", which looks almost the same as "Start".`]
  expect explained("""
    broadcast [level 2 v] and wait
    when I receive [level1 v]; broadcast [level2 v]
    when I receive [level2 v]; broadcast [level1 v]
    """).advice
    == `Use "level2" on line 2 too.`
}

test "a circle gets no hint that wouldn't start it" {
  text = each(
    "broadcast [stop v]; {replay}",
    "broadcast [strat v]; {replay}; when I receive [STRAT v]",
    "{replay}; broadcast [strat v]",
    "broadcast [finsh v]; {replay}; broadcast [finish v]; when I receive [finish v]",
  )
  expect hints(text) == []
}

test "a circle names the first block that would help, be it a set or a change" {
  blocks = each("change [a v] by (1); set [a v] to (1)", "set [a v] to (1); change [a v] by (1)")
  expect explained("wait until <(a) = (1)>; {blocks}").blocks == [1, 2]
}

test "a circle can wait for starting values" {
  text = """
    set [a v] to (1); broadcast [x v]
    when flag clicked; set [b v] to (1); broadcast [y v]
    when I receive [x v]; wait until <(a) = (0)>; broadcast [y v]
    when I receive [y v]; wait until <(b) = (0)>; broadcast [x v]
    """
  expect explained(text).details == [
    `Line 8 needs "a" to still have its starting value.`,
    `Line 12 would send a message before "a" is set, but is stuck.`,
    `Line 11 needs "b" to still have its starting value.`,
    `Line 9 would send a message before "b" is set, but is stuck.`,
  ]
}

test "a circle can wait for the variable that holds a message" {
  text = """
    broadcast (a) and wait; set [a v] to (1); set [b v] to (1)
    when I receive [0 v]; wait until <(b) = (1)>
    when I receive [1 v]
    """
  expect explained(text).details
    == [`Line 2 needs "a" to change.`, `Line 3 would change "a", but is stuck.`]
}

test "a repeat that never goes round is explained by its count" {
  expect explained("repeat (steps); show; end").details
    == [`Line 2 needs "steps" to be more than 0.`]
  expect explained("repeat " + each("(0)", "()", "(-3)") + "; show; end").advice
    == "Give it a number that's 1 or more."
}

test "the advice for a loop depends on what it holds up" {
  expect explained("forever; end; show").advice.contains("above the loop")
  expect explained("broadcast [a v] and wait; show; when I receive [a v]; forever; end").advice
    .contains("broadcast and wait")
}

expect explained("repeat (Infinity); end; show").headline
  .starts_with(`A "repeat (Infinity)" loop never ends`)

test "a hint gives an own variable's name as it's written, and never another sprite's" {
  own = ["go", "score", "Score", "a", "b"].map(
    name => "variable [{name} v] is for this sprite only"
  )
  kea = "sprite Kea; {own.join(";")}; when stage clicked"
  expect explained("{kea}; broadcast (go); when I receive [go v]").advice.contains(" (go) means")
  expect explained("{kea}; change [score v] by (1); wait until <[score] = (1)>").advice
    .contains("Write (score)")
  expect explained("{kea}; change [Score v] by (1); wait until <(score) = (1)>").advice
    .contains(`called "Kea: Score"`)
  unhinted = each(
    "change [a v] by (1); wait until <(b) = (1)>",
    "change [Score v] by (1); sprite Moa; when stage clicked; wait until <(score) = (1)>",
  )
  expect explained("{kea}; {unhinted}").advice.starts_with("Add a")
}

test "a circle can wait for a clone that has its starting value" {
  text = """
    sprite Kea; variable [a v] is for this sprite only
    when stage clicked; set [a v] to (1); broadcast [x v]
    when stage clicked; wait until <(d) = (1)>; create clone of [myself v]
    when I receive [x v]; wait until <(a) = (0)>; set [d v] to (1)
    """
  expect explained(text).details
    .has(`Line 9 would make a clone before "Kea: a" is set, but is stuck.`)
}

// Blocks that would get to `inner`, if only "a" were 3.
fn shut_by_a(inner: Str) -> Text {
  each(
    "repeat until <(a) = (0)>; {inner}; end",
    "forever; if <(0) < (a)> then; {inner}; end; end",
    "if <(a) = (0)> then; else; {inner}; end",
    "if <<mouse down?> and <not <(a) < (1)>>> then; {inner}; end",
    "repeat until <<(a) = (0)> or <mouse down?>>; if <(a) = (3)> then; {inner}; end; end",
  )
}

test "however a test shuts in its variable's change, one set mends the one thing to fix" {
  set_time_limit(120s)
  change = "wait until <mouse down?>; change [a v] by ({each(-1, 1)})"
  (inner, started): (Text, Text) = each(
    (copy change, ""),
    ("broadcast [b v] and wait", "when I receive [b v]; {change}"),
    (
      "broadcast [b v]",
      "when I receive [b v]; broadcast [c v]; when I receive [c v]; {change}; broadcast [b v]",
    ),
    ("create clone of [myself v]", "when I start as a clone; {change}"),
  )
  other = each(
    "hide",
    "wait until <(a) > (0)>",
    "if <not <(a) = (0)>> then; change [a v] by (1); end",
    "set [b v] to (a); wait until <(b) = (3)>",
  )
  (setting, headline) = each(
    ("hide", `Nothing sets "a", so it stays at 0.`),
    ("variable [a v] starts at (0.0)", `Nothing sets "a", so it stays at 0.0.`),
    ("set [a v] to (0)", `The variable "a" never has the value that's needed.`),
  )
  text = "{shut_by_a(inner)}; {started}; when stage clicked; {other}"
  expect explained("{setting}; {text}").headline == headline

  (mended, analysis) = analyze_after_flag("set [a v] to (3); {text}")
  expect analysis.facts.count(fact => fact is :reached(_)) == mended.blocks.size
}

test "a test is listed even if the change that's shut in would have met it" {
  expect explained("{lives_loop}; wait until <(a) < (0)>").details
    == [`Line 2 needs "a" to be something other than 0.`, `Line 5 needs "a" to be less than 0.`]
}

test "what waits for the values of a change that's shut in has the same cause" {
  text = each(
    "{lives_loop}; broadcast (a); when I receive [-1 v]",
    "if <(a) > (0)> then; change [a v] by (1); change [b v] by (a); end; wait until <(b) > (9)>",
  )
  expect explained(text).headline == `Nothing sets "a", so it stays at 0.`
}
