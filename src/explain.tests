import ./helpers { analyze_after_flag, explained, lives_loop }

test "the needed value is set beside the possible ones" {
  expect explained(
    "set [lives v] to (3); change [lives v] by (1); wait until <(1) > (lives)>"
  ).details
    == [`Line 4 needs "lives" to be less than 1.`, "But there it can only be a number from 3 up."]
  expect explained("set [a v] to (b); wait until <not <(a) = (0)>>").details
    == [`Line 3 needs "a" to be something other than 0.`, `That value is worked out from "b".`]
}

test "each tested copy shows its own values, and is then named once with its original" {
  text = """
    set [door v] to [opne]; set [gate v] to (door); set [latch v] to (gate)
    if <(latch) = [open]> then; show; end; wait until <(latch) = [ajar]>
    when stage clicked; wait until <(door) = [open]>
    """
  expect explained(text).details == [
    `Line 5 needs "latch" to be "open".`,
    `Line 8 needs "latch" to be "ajar".`,
    `But there it can only be "opne".`,
    `Line 10 needs "door" to be "open".`,
    `But there it can only be 0 or "opne".`,
    `"latch" is a copy of "door".`,
  ]
}

test "a test that holds up several blocks is described once" {
  expect explained("wait until <(a) = (1)>; show").details == [`Line 2 needs "a" to be 1.`]
}

test "a repeat that never goes round is explained by its count" {
  expect explained("repeat (steps); show; end").details
    == [`Line 2 needs "steps" to be more than 0.`]
  expect explained("repeat " + each("(0)", "()", "(-3)") + "; show; end").advice
    == "Give it a number that's 1 or more."
}

test "the advice for a loop depends on what it holds up" {
  expect explained("forever; end; show").advice.contains("above the loop")
  expect explained("broadcast [a v] and wait; show; when I receive [a v]; forever; end").advice
    .contains("broadcast and wait")
}

expect explained("repeat (Infinity); end; show").headline
  .starts_with(`A "repeat (Infinity)" loop never ends`)

// Blocks that would get to `inner`, if only "a" were 3.
fn shut_by_a(inner: Str) -> Text {
  each(
    "repeat until <(a) = (0)>; {inner}; end",
    "forever; if <(0) < (a)> then; {inner}; end; end",
    "if <(a) = (0)> then; else; {inner}; end",
    "if <<mouse down?> and <not <(a) < (1)>>> then; {inner}; end",
    "repeat until <<(a) = (0)> or <mouse down?>>; if <(a) = (3)> then; {inner}; end; end",
  )
}

test "however a test shuts in its variable's change, one set mends the one thing to fix" {
  set_time_limit(120s)
  change = "wait until <mouse down?>; change [a v] by ({each(-1, 1)})"
  (inner, started): (Text, Text) = each(
    (copy change, ""),
    ("broadcast [b v] and wait", "when I receive [b v]; {change}"),
    (
      "broadcast [b v]",
      "when I receive [b v]; broadcast [c v]; when I receive [c v]; {change}; broadcast [b v]",
    ),
    ("create clone of [myself v]", "when I start as a clone; {change}"),
  )
  other = each(
    "hide",
    "wait until <(a) > (0)>",
    "if <not <(a) = (0)>> then; change [a v] by (1); end",
    "set [b v] to (a); wait until <(b) = (3)>",
  )
  (setting, headline) = each(
    ("hide", `Nothing sets "a", so it stays at 0.`),
    ("variable [a v] starts at (0.0)", `Nothing sets "a", so it stays at 0.0.`),
    ("set [a v] to (0)", `The variable "a" never has the value that's needed.`),
  )
  text = "{shut_by_a(inner)}; {started}; when stage clicked; {other}"
  expect explained("{setting}; {text}").headline == headline

  (mended, analysis) = analyze_after_flag("set [a v] to (3); {text}")
  expect analysis.facts.count(fact => fact is :reached(_)) == mended.blocks.size
}

test "a test is listed even if the change that's shut in would have met it" {
  expect explained("{lives_loop}; wait until <(a) < (0)>").details
    == [`Line 2 needs "a" to be something other than 0.`, `Line 5 needs "a" to be less than 0.`]
}

test "what waits for the values of a change that's shut in has the same cause" {
  text = each(
    "{lives_loop}; broadcast (a); when I receive [-1 v]",
    "if <(a) > (0)> then; change [a v] by (1); change [b v] by (a); end; wait until <(b) > (9)>",
  )
  expect explained(text).headline == `Nothing sets "a", so it stays at 0.`
}
