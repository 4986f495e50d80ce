// A variable that only copies another.
import ./helpers { causes_in, explained, report_on, symptoms_by_cause }

test "a wrong value and its copy are one thing to fix" {
  text = """
    when green flag clicked; set [door v] to [opne]; set [gate v] to (door)

    when this sprite clicked; wait until <(door) = [open]>; show

    when [space v] key pressed; wait until <(gate) = [open]>; move (10) steps
    """
  expect report_on(text) == """
    a: I found 1 thing to fix.

    1. The variable "door" never has the value that's needed.
         line 6: wait until <(door) = [open]>
         line 10: wait until <(gate) = [open]>
       Line 6 needs "door" to be "open".
       Line 10 needs "gate" to be "open".
       But there it can only be 0 or "opne".
       "gate" is a copy of "door".
       Because of this:
       - The wait on line 6 never ends.
       - "show" on line 7 never runs.
       - The wait on line 10 never ends.
       - "move (10) steps" on line 11 never runs.
       Try this: Check the value in the test, and the blocks that set or change
       "door".
    """
}

test "a copy may have a starting value" {
  text = """
    stage

    variable [door v] starts at [opne]; variable [gate v] starts at [opne]

    when green flag clicked; set [door v] to [opne]; set [gate v] to (door)

    sprite Kea

    when this sprite clicked; wait until <(door) = [open]>; show

    when [space v] key pressed; wait until <(gate) = [open]>; move (10) steps
    """
  expect report_on(text) == """
    a: I found 1 thing to fix.

    1. The variable "door" never has the value that's needed.
         line 13 (Kea): wait until <(door) = [open]>
         line 17 (Kea): wait until <(gate) = [open]>
       Line 13 needs "door" to be "open".
       Line 17 needs "gate" to be "open".
       But there it can only be "opne".
       "gate" is a copy of "door".
       Because of this:
       - The wait on line 13 (Kea) never ends.
       - "show" on line 14 (Kea) never runs.
       - The wait on line 17 (Kea) never ends.
       - "move (10) steps" on line 18 (Kea) never runs.
       Try this: Check the value in the test, and the blocks that set or change
       "door".
    """
}

test "each tested copy shows its own values, and is then named once with its original" {
  text = """
    set [door v] to [opne]; set [gate v] to (door); set [latch v] to (gate)
    if <(latch) = [open]> then; show; end; wait until <(latch) = [ajar]>
    when stage clicked; wait until <(door) = [open]>
    """
  expect explained(text).details == [
    `Line 5 needs "latch" to be "open".`,
    `Line 8 needs "latch" to be "ajar".`,
    `But there it can only be "opne".`,
    `Line 10 needs "door" to be "open".`,
    `But there it can only be 0 or "opne".`,
    `"latch" is a copy of "door".`,
  ]
}

test "a variable that a block gives any value of its own isn't a copy" {
  text = "set [a v] to (1); set [b v] to (a); set [b v] to (a); wait until <(b) = [open]>"
  expect causes_in(text) == [:wrong_values("a")]
  expect causes_in("variable [b v] starts at (0); {text}") == [:wrong_values("a")]
  own = each("change [b v] by (a)", "set [b v] to (1)", "set [c v] to (1); set [b v] to (c)")
  expect causes_in(each("{own}; {text}", "{text}; {own}")) == [:wrong_values("b")]
}

test "a copy keeps its wrong values if it has no original that's given a value" {
  wait = "wait until <(c) = [open]>"
  expect causes_in("set [a v] to (b); set [b v] to (a); set [c v] to (b); {wait}")
    == [:wrong_values("c")]
  expect causes_in("{wait}; set [c v] to (a)") == [:wrong_values("c")]
  expect causes_in("set [c v] to (a); {wait}") == [:given_no_value("a")]
  expect causes_in("variable [a v] starts at [opne]; set [c v] to (a); {wait}")
    == [:wrong_values("a")]
}

test "the waits that one mended word frees are one thing to fix" {
  set_time_limit(120s)
  names = ["a", "b", "c", "d"]
  var text = ""
  for name in names {
    slot = each("[opne {name}]", "(a)", "(b)", "(c)", "(d)")
    text += "when stage clicked; set [{name} v] to {slot}; wait until <({name}) = [open]>;"
  }

  before = symptoms_by_cause(text)
  for name in names.filter(name => text.contains("opne {name}")) {
    left = symptoms_by_cause(text.replace("opne {name}", "open"))
    expect left.size == before.size - 1
    expect left == before.filter(((cause, _)) => cause != :wrong_values(name))
  }
}
