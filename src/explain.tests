import ./helpers { explained }

test "the needed value is set beside the possible ones" {
  expect explained(
    "set [lives v] to (3); change [lives v] by (1); wait until <(1) > (lives)>"
  ).details
    == [`Line 4 needs "lives" to be less than 1.`, "But there it can only be a number from 3 up."]
  expect explained("set [a v] to (b); wait until <not <(a) = (0)>>").details
    == [`Line 3 needs "a" to be something other than 0.`, `That value is worked out from "b".`]
}

test "a test that holds up several blocks is described once" {
  expect explained("wait until <(a) = (1)>; show").details == [`Line 2 needs "a" to be 1.`]
}

test "a repeat that never goes round is explained by its count" {
  expect explained("repeat (steps); show; end").details
    == [`Line 2 needs "steps" to be more than 0.`]
  expect explained("repeat " + each("(0)", "()", "(-3)") + "; show; end").advice
    == "Give it a number that's 1 or more."
}

test "the advice for a loop depends on what it holds up" {
  expect explained("forever; end; show").advice.contains("above the loop")
  expect explained("broadcast [a v] and wait; show; when I receive [a v]; forever; end").advice
    .contains("broadcast and wait")
}

expect explained("repeat (Infinity); end; show").headline
  .starts_with(`A "repeat (Infinity)" loop never ends`)
