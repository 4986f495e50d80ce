// A change that's stuck only behind a test of its own variable.
import ./helpers {
  analyze_after_flag, causes_in, explained, lives_loop, report_on, symptoms_by_cause,
}

test "a forgotten set is one thing to fix, though a loop shuts in the variable's change" {
  text = """
    when green flag clicked
    repeat until <(lives) = (0)>; if <touching [edge v]?> then; change [lives v] by (-1); end; end

    when [space v] key pressed; if <(lives) > (0)> then; change y by (10); end
    """
  expect report_on(text) == """
    a: I found 1 thing to fix.

    1. Nothing sets "lives", so it stays at 0.
         line 2: repeat until <(lives) = (0)>
         line 9: if <(lives) > (0)> then
       Line 2 needs "lives" to be something other than 0.
       Line 9 needs "lives" to be more than 0.
       Because of this:
       - "if <touching [edge v]?> then" on line 3 never runs.
       - "change y by (10)" on line 10 never runs.
       Try this: Add a "set" block for "lives", just under a green flag.
    """
}

test "a change that's shut in isn't a circle, but one below a wait is" {
  zero = """
    when green flag clicked; set [lives v] to (0)
    repeat until <(lives) = (0)>; move (10) steps; change [lives v] by (-1); end
    """
  expect report_on(zero) == """
    a: I found 1 thing to fix.

    1. The variable "lives" never has the value that's needed.
         line 3: repeat until <(lives) = (0)>
       Line 3 needs "lives" to be something other than 0.
       But there it can only be 0.
       Because of this:
       - "move (10) steps" on line 4 never runs.
       Try this: Check the value in the test, and the blocks that set or change
       "lives".
    """

  order = "when green flag clicked; wait until <(score) = (10)>; change [score v] by (1)"
  expect report_on(order) == """
    a: I found 1 thing to fix.

    1. These blocks are waiting for each other, so none of them can go first.
         line 2: wait until <(score) = (10)>
         line 3: change [score v] by (1)
       Line 2 needs "score" to change.
       Line 3 would change "score", but is stuck.
       Because of this:
       - The wait on line 2 never ends.
       - "change [score v] by (1)" on line 3 never runs.
       Try this: Move or copy one of the stuck blocks to where it can run first,
       such as just under a green flag.
    """
}

test "it's still a circle if something else holds the change up" {
  text = each(
    "if <(a) = (1)> then; change [b v] by (1); end; if <(b) = (1)> then; change [a v] by (1); end",
    "if <<(b) = (1)> and <(a) < (9)>> then; change [a v] by (1); end; wait until <(a) = (1)>; set [b v] to (1)",
    "if <(a) > (0)> then; wait until <(b) = (1)>; change [a v] by (1); end",
    "wait until <(a) = (1)>; if <(a) > (0)> then; change [a v] by (1); end",
  )
  expect causes_in(text) is [:circle(_)]

  // The circle goes by the change below the wait, and not by the one that's shut in.
  expect causes_in("{lives_loop}; wait until <(a) < (0)>; change [a v] by (-1)") is [:circle(path)]
    and path.has(:reached(4))
    and not path.has(:reached(2))
}

test "a variable has wrong values if it has a set, or a change that isn't shut in" {
  text = each(
    "change [a v] by (1); if <(a) < (0)> then; change [a v] by (-1); end",
    "repeat until <(a) = (0)>; change [a v] by (-1); set [a v] to (3); end",
  )
  expect causes_in(text) == [:wrong_values("a")]
  expect causes_in("{lives_loop};; " + each("change [a v] by (-1)", "set [a v] to (0)"))
    == [:wrong_values("a"), :no_when_block(3)]
  expect symptoms_by_cause(
    "{lives_loop}; wait until <(a) > (0)>; when I receive [b v]; change [a v] by (-1)"
  )
    == [
      (:wrong_values("a"), [:never_runs(2), :never_ends(3)]),
      (:nobody_sends("b"), [:never_starts(4)]),
    ]
}

test "a change that's shut in doesn't hide why the variable's set is stuck" {
  tests = "{lives_loop}; wait until <(a) = (1)>"
  expect causes_in("{tests}; when I receive [go v]; set [a v] to (3)") == [:nobody_sends("go")]
  expect causes_in("{tests}; when stage clicked; forever; end; set [a v] to (3)")
    == [:endless_loop(5)]
  expect causes_in("{tests};; set [a v] to (3)") == [:no_when_block(4)]
  expect causes_in("{lives_loop};; change [a v] by (-1);; set [a v] to (3)")[0] == :no_when_block(4)
}

test "a test is listed even if the change that's shut in would have met it" {
  expect explained("{lives_loop}; wait until <(a) < (0)>").details
    == [`Line 2 needs "a" to be something other than 0.`, `Line 5 needs "a" to be less than 0.`]
}

test "what waits for the values of a change that's shut in has the same cause" {
  text = each(
    "{lives_loop}; broadcast (a); when I receive [-1 v]",
    "if <(a) > (0)> then; change [a v] by (1); change [b v] by (a); end; wait until <(b) > (9)>",
  )
  expect explained(text).headline == `Nothing sets "a", so it stays at 0.`
}

// Blocks that would get to `inner`, if only "a" were 3.
fn shut_by_a(inner: Str) -> Text {
  each(
    "repeat until <(a) = (0)>; {inner}; end",
    "forever; if <(0) < (a)> then; {inner}; end; end",
    "if <(a) = (0)> then; else; {inner}; end",
    "if <<mouse down?> and <not <(a) < (1)>>> then; {inner}; end",
    "repeat until <<(a) = (0)> or <mouse down?>>; if <(a) = (3)> then; {inner}; end; end",
  )
}

test "however a test shuts in its variable's change, one set mends the one thing to fix" {
  set_time_limit(120s)
  change = "wait until <mouse down?>; change [a v] by ({each(-1, 1)})"
  (inner, started): (Text, Text) = each(
    (copy change, ""),
    ("broadcast [b v] and wait", "when I receive [b v]; {change}"),
    (
      "broadcast [b v]",
      "when I receive [b v]; broadcast [c v]; when I receive [c v]; {change}; broadcast [b v]",
    ),
    ("create clone of [myself v]", "when I start as a clone; {change}"),
  )
  other = each(
    "hide",
    "wait until <(a) > (0)>",
    "if <not <(a) = (0)>> then; change [a v] by (1); end",
    "set [b v] to (a); wait until <(b) = (3)>",
  )
  (setting, headline) = each(
    ("hide", `Nothing sets "a", so it stays at 0.`),
    ("variable [a v] starts at (0.0)", `Nothing sets "a", so it stays at 0.0.`),
    ("set [a v] to (0)", `The variable "a" never has the value that's needed.`),
  )
  text = "{shut_by_a(inner)}; {started}; when stage clicked; {other}"
  expect explained("{setting}; {text}").headline == headline

  (mended, analysis) = analyze_after_flag("set [a v] to (3); {text}")
  expect analysis.facts.count(fact => fact is :reached(_)) == mended.blocks.size
}
