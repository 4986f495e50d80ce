// Which variable a name means: a sensor's namesake, or a sprite's own.
import ./expressions { sensors }
import ./helpers { project_of, report_on }
import ./player { Game }
import ./report { things_to_fix }

// All that's said about a project, before it's laid out.
fn said_about(text: Str) -> Text {
  things_to_fix(project_of(text))
    .flat_map(
      thing => ["{thing.headline} {thing.blocks} {thing.advice}"] + thing.details + thing.effects
    )
    .join("\n")
}

test "a countdown called timer is checked if it's marked as a variable" {
  text = """
    when green flag clicked; set [timer v] to (30); wait until <(timer :: variables) = (0)>; say [Time!]

    when this sprite clicked; wait until <(timer) > (60)>; hide
    """
  expect report_on(text) == """
    a: I found 1 thing to fix.

    1. The variable "timer" never has the value that's needed.
         line 3: wait until <(timer :: variables) = (0)>
       Line 3 needs "timer" to be 0.
       But there it can only be 30.
       Because of this:
       - The wait on line 3 never ends.
       - "say [Time!]" on line 4 never runs.
       Try this: Check the value in the test, and the blocks that set or change
       "timer".
    """
}

test "an unmarked name is still the sensor, beside a marked one" {
  name = each("timer", "Timer")
  things = things_to_fix(project_of("""
    when flag clicked; wait until <({name}) > (9)>; wait until <({name} :: variables) > (9)>
    """))
  expect things.flat_map(thing => thing.effects) == ["The wait on line 3 never ends."]
}

test "a marked variable is checked in the same way, whichever sensor's name it has" {
  set_time_limit(120s)
  names = sensors + sensors.map(name => name.upper_ascii())
  for seed in 0..600 {
    name = names[seed % names.size]

    // The second green flag makes races likely.
    plain = "{Game(seed).text()}; when flag clicked; say (join (v0) [!])"
    marked = plain.replace("(v0)", "(v0 :: variables)").replace("v0", name)
    expect said_about(marked).replace(" :: variables", "") == said_about(plain).replace("v0", name)
  }
}

test "two sprites' own variables don't race, and don't share values" {
  text = """
    stage

    sprite Kea

    variable [speed v] is for this sprite only; variable [speed v] starts at (5)

    when green flag clicked; set [speed v] to (5); move (speed) steps

    sprite Moa

    variable [speed v] is for this sprite only; variable [speed v] starts at (2)

    when green flag clicked; set [speed v] to (2); wait until <(speed) = (5)>; show
    """
  expect report_on(text) == """
    a: I found 1 thing to fix.

    1. The variable "Moa: speed" never has the value that's needed.
         line 19 (Moa): wait until <(speed) = (5)>
       Line 19 needs "Moa: speed" to be 5.
       But there it can only be 2.
       Because of this:
       - The wait on line 19 (Moa) never ends.
       - "show" on line 20 (Moa) never runs.
       Try this: Check the value in the test, and the blocks that set or change
       "Moa: speed".
    """
}

test "a clone that's made before a `set` keeps the starting value" {
  text = """
    sprite Kea

    variable [boss v] is for this sprite only

    when green flag clicked; create clone of [myself v]; set [boss v] to (1); broadcast [go v]

    when I receive [go v]; wait until <(boss) = (0)>; move (10) steps
    """
  expect report_on(text) == "a: Ka pai! I found nothing to fix."
  expect report_on(text.replace("create clone of [myself v]", "hide")) == """
    a: I found 1 thing to fix.

    1. The variable "Kea: boss" never has the value that's needed.
         line 11 (Kea): wait until <(boss) = (0)>
       Line 11 needs "Kea: boss" to be 0.
       But there it can only be 1.
       Because of this:
       - The wait on line 11 (Kea) never ends.
       - "move (10) steps" on line 12 (Kea) never runs.
       Try this: Check the value in the test, and the blocks that set or change
       "Kea: boss".
    """
}

test "without clones, all that changes for an own variable is what it's called" {
  set_time_limit(120s)
  for seed in 0..600 {
    blocks = Game(seed).text().replace("create clone of [myself v]", "hide")
    shared = "sprite Kea; {blocks}; when flag clicked; say (v0)"
    own = ["v0", "v1"].map(name => "variable [{name} v] is for this sprite only")
    expect said_about("{shared}; {own.join(";")}") == said_about(shared).replace(`"v`, `"Kea: v`)
  }
}
