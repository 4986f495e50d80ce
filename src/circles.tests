// Blocks that wait for each other. See also slips.tests, break_ins.tests and shut_in.tests.
import ./helpers { causes_in, explained, report_on }

test "scripts that wait for each other are one circle" {
  text = each(
    "wait until <(a) = (1)>; set [a v] to (1)",
    "when I receive [a v]; broadcast [b v]; when I receive [b v]; broadcast [a v]",
    "wait until <(a) = (1)>; broadcast [b v]; when I receive [b v]; change [a v] by (1)",
    "broadcast [b v] and wait; set [a v] to (1); when I receive [b v]; wait until <(a) = (1)>",
  )
  expect causes_in(text) is [:circle(_)]
}

test "a stuck change isn't blamed if one like it can run" {
  circle = "change [a v] by (1); wait until <(a) = (-1)>; set [a v] to (-1)"
  expect causes_in("{circle}; when I receive [go v]; change [a v] by (2)")
    is [:circle(_), :nobody_sends(_)]
}

test "a circle is told from a block that waits" {
  expect explained(
    "wait until <(a) = (1)>; broadcast [b v]; when I receive [b v]; set [a v] to (1)"
  ).details
    == [
      `Line 2 needs "a" to change.`,
      `Line 5 would change "a", but is stuck.`,
      "Line 4 waits for its message.",
      "Line 3 would send it, but is stuck.",
    ]
}

test "a circle names the first block that would help, be it a set or a change" {
  blocks = each("change [a v] by (1); set [a v] to (1)", "set [a v] to (1); change [a v] by (1)")
  expect explained("wait until <(a) = (1)>; {blocks}").blocks == [1, 2]
}

test "a circle can wait for starting values" {
  text = """
    set [a v] to (1); broadcast [x v]
    when flag clicked; set [b v] to (1); broadcast [y v]
    when I receive [x v]; wait until <(a) = (0)>; broadcast [y v]
    when I receive [y v]; wait until <(b) = (0)>; broadcast [x v]
    """
  expect explained(text).details == [
    `Line 8 needs "a" to still have its starting value.`,
    `Line 12 would send a message before "a" is set, but is stuck.`,
    `Line 11 needs "b" to still have its starting value.`,
    `Line 9 would send a message before "b" is set, but is stuck.`,
  ]
}

test "a circle can wait for the variable that holds a message" {
  text = """
    broadcast (a) and wait; set [a v] to (1); set [b v] to (1)
    when I receive [0 v]; wait until <(b) = (1)>
    when I receive [1 v]
    """
  expect explained(text).details
    == [`Line 2 needs "a" to change.`, `Line 3 would change "a", but is stuck.`]
}

test "a circle can wait for a clone that has its starting value" {
  text = """
    sprite Kea; variable [a v] is for this sprite only
    when stage clicked; set [a v] to (1); broadcast [x v]
    when stage clicked; wait until <(d) = (1)>; create clone of [myself v]
    when I receive [x v]; wait until <(a) = (0)>; set [d v] to (1)
    """
  expect explained(text).details
    .has(`Line 9 would make a clone before "Kea: a" is set, but is stuck.`)
}

test "a clone that only a clone makes is a circle" {
  text = """
    sprite Kea

    when I start as a clone; move (10) steps; create clone of [myself v]
    """
  expect report_on(text) == """
    a: I found 1 thing to fix.

    1. These blocks are waiting for each other, so none of them can go first.
         line 3 (Kea): when I start as a clone
         line 5 (Kea): create clone of [myself v]
       Line 3 waits for a clone to be made.
       Line 5 would make it, but is stuck.
       Because of this:
       - The script on line 3 (Kea) never starts.
       Try this: Move or copy one of the stuck blocks to where it can run first,
       such as just under a green flag.
    """
}
