// The sentences for the causes that have no test file of their own.
import ./helpers { explained, project_of, report_on, step_of }
import ./model { Model }
import ./player { Game }
import ./report { things_to_fix }

test "the needed value is set beside the possible ones" {
  expect explained(
    "set [lives v] to (3); change [lives v] by (1); wait until <(1) > (lives)>"
  ).details
    == [`Line 4 needs "lives" to be less than 1.`, "But there it can only be a number from 3 up."]
  expect explained("set [a v] to (b); wait until <not <(a) = (0)>>").details
    == [`Line 3 needs "a" to be something other than 0.`, `That value is worked out from "b".`]
}

test "a test that holds up several blocks is described once" {
  expect explained("wait until <(a) = (1)>; show").details == [`Line 2 needs "a" to be 1.`]
}

test "a repeat that never goes round is explained by its count" {
  expect explained("repeat (steps); show; end").details
    == [`Line 2 needs "steps" to be more than 0.`]
  expect explained("repeat " + each("(0)", "()", "(-3)") + "; show; end").advice
    == "Give it a number that's 1 or more."
}

test "the advice for a loop depends on what it holds up" {
  expect explained("forever; end; show").advice.contains("above the loop")
  expect explained("broadcast [a v] and wait; show; when I receive [a v]; forever; end").advice
    .contains("broadcast and wait")
}

expect explained("repeat (Infinity); end; show").headline
  .starts_with(`A "repeat (Infinity)" loop never ends`)

test "a stop is blamed for the blocks under it, and for what they would start" {
  text = """
    when green flag clicked; stop [this script v]; broadcast [fly v]

    when I receive [fly v]; show
    """
  expect report_on(text) == """
    a: I found 1 thing to fix.

    1. This "stop" block runs before some other blocks get a turn.
         line 2: stop [this script v]
       Because of this:
       - "broadcast [fly v]" on line 3 never runs.
       - The script on line 5 never starts.
       Try this: Move the "stop" block so that it comes last.
    """
}

test "a forever is blamed for a wait on its script" {
  text = """
    when green flag clicked; broadcast [walk v] and wait; show

    when I receive [walk v]; forever; move (10) steps; end
    """
  expect report_on(text) == """
    a: I found 1 thing to fix.

    1. A "forever" loop never ends, but another script is waiting for it to.
         line 6: forever
       Because of this:
       - The wait on line 2 never ends.
       - "show" on line 3 never runs.
       Try this: Start the loop's script with "broadcast" instead of "broadcast and
       wait".
    """
}

test "a word, an empty test and a count of 0 each get their own advice" {
  text = """
    when this sprite clicked; change [score v] by (1)

    when green flag clicked; wait until <[score] = (5)>

    when stage clicked; wait until <>

    when [space v] key pressed; repeat (0); show; end
    """
  expect report_on(text) == """
    a: I found 3 things to fix.

    1. This test always gives the same answer.
         line 5: wait until <[score] = (5)>
       Because of this:
       - The wait on line 5 never ends.
       Try this: [score] is just a word. Write (score) to use the variable.

    2. This test has an empty space, which is never true.
         line 8: wait until <>
       Because of this:
       - The wait on line 8 never ends.
       Try this: Put something between the < and the >.

    3. This "repeat" never goes round, not even once.
         line 11: repeat (0)
       Because of this:
       - "show" on line 12 never runs.
       Try this: Give it a number that's 1 or more.
    """
}

test "a calculated broadcast doesn't hide a message that it can't send" {
  text = """
    when this sprite clicked; change [level v] by (1); broadcast (level); broadcast (join [level] (level))

    when I receive [2 v]; show

    when I receive [Level2 v]; next costume

    when I receive [go v]; move (10) steps
    """
  expect report_on(text) == """
    a: I found 1 thing to fix.

    1. Nobody sends the message "go".
         line 12: when I receive [go v]
       Because of this:
       - The script on line 12 never starts.
       Try this: Add "broadcast [go v]" where you want this to start.
    """
}

test "a loop that a stop can leave isn't said never to end" {
  text = """
    when green flag clicked
    repeat until <(done) = (1)>
      move (10) steps
      if <touching [edge v]?> then
        stop [this script v]
      end
    end
    say [Ka kite!]
    """
  expect report_on(text) == """
    a: I found 1 thing to fix.

    1. Nothing sets or changes "done", so it stays at 0.
         line 2: repeat until <(done) = (1)>
       Line 2 needs "done" to be 1.
       Because of this:
       - The loop on line 2 can only end at a "stop" block.
       - "say [Ka kite!]" on line 8 never runs.
       Try this: Add a "set" or "change" block for "done".
    """
}

test "a stuck loop is said never to end just when no stop in it can run" {
  set_time_limit(120s)
  for seed in 0..3000 {
    game = Game(seed)
    project = project_of(game.text())
    allowed = Model(game)
    effects = things_to_fix(project).flat_map(thing => thing.effects)
    for block in project.blocks.filter(block => block.text.starts_with("repeat until")) {
      at = step_of(block)
      if not allowed.runs(at) or allowed.ends_wait(at) { continue }
      fate = if allowed.stops_inside(at) { `can only end at a "stop" block` } else { "never ends" }
      expect effects.has("The loop on line {block.line} {fate}.")
    }
  }
}
