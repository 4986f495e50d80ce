// What's said about a clone's script that never starts.
import ./helpers { report_on }

test "a clone that nobody makes is one thing to fix" {
  text = """
    sprite Kea

    when I start as a clone; move (10) steps; broadcast [go v]

    when I start as a clone; show

    sprite Moa

    when green flag clicked; create clone of [myself v]

    when I receive [go v]; hide
    """
  expect report_on(text) == """
    a: I found 1 thing to fix.

    1. Nobody makes a clone of "Kea".
         line 3 (Kea): when I start as a clone
         line 7 (Kea): when I start as a clone
       Because of this:
       - The script on line 3 (Kea) never starts.
       - The script on line 7 (Kea) never starts.
       - The script on line 15 (Moa) never starts.
       Try this: Add "create clone of [myself v]" to this sprite, such as just under
       a green flag.
    """
  expect report_on(text.replace("myself", each("kea", "Weka")))
    == "a: Ka pai! I found nothing to fix."
}

expect report_on("when I start as a clone; show")
  .contains("1. Nobody makes a clone of this sprite.\n")

test "a stuck `create clone` is traced to its own cause" {
  text = """
    sprite Kea

    when green flag clicked; forever; next costume; end; create clone of [myself v]

    when I start as a clone; broadcast [go v]

    sprite Moa

    when I receive [go v]; move (10) steps
    """
  expect report_on(text) == """
    a: I found 1 thing to fix.

    1. A "forever" loop never ends, so the blocks under it never get a turn.
         line 4 (Kea): forever
       Because of this:
       - "create clone of [myself v]" on line 7 (Kea) never runs.
       - The script on line 9 (Kea) never starts.
       - The script on line 14 (Moa) never starts.
       Try this: Move those blocks above the loop, or inside it.
    """
}

test "cloning a sprite that has no scripts doesn't hide an unmade clone" {
  text = """
    sprite Cat; when green flag clicked; create clone of [Ball v]

    when I start as a clone; move (10) steps

    sprite Ball
    """
  expect report_on(text) == """
    a: I found 1 thing to fix.

    1. Nobody makes a clone of "Cat".
         line 5 (Cat): when I start as a clone
       Because of this:
       - The script on line 5 (Cat) never starts.
       Try this: Add "create clone of [myself v]" to this sprite, such as just under
       a green flag.
    """
}
