// Stacks with no "when" block. For those that would start a circle, see break_ins.tests.
import random
import ./analysis { analyze }
import ./helpers { causes_in, project_of, report_on }
import ./planted { Link, Mistake, Plan, circle_mistakes }
import ./player { Game }
import ./stuck { find_stuck }

// A stack is blamed last.

test "a spare stack isn't blamed for a misspelled message" {
  text = """
    broadcast [go v]

    when green flag clicked; broadcast [strat v]

    when I receive [start v]; broadcast [go v]

    when I receive [go v]; move (10) steps
    """
  expect report_on(text, skip_spare: true) == """
    a: I found 1 thing to fix.
    I skipped 1 stack of spare blocks.

    1. Nobody sends the message "start".
         line 4: broadcast [strat v]
         line 6: when I receive [start v]
       Line 4 has "strat", which looks almost the same.
       Because of this:
       - The script on line 6 never starts.
       - The script on line 9 never starts.
       Try this: Use the same message in both places.
    """
}

test "even a forever is blamed before a spare stack" {
  text = """
    set [ready v] to (1)

    when green flag clicked; forever; next costume; end; set [ready v] to (1)

    when this sprite clicked; wait until <(ready) = (1)>; show
    """
  expect report_on(text) == """
    a: I found 2 things to fix.

    1. These blocks have no "when" block on top, so nothing starts them.
         line 1: set [ready v] to (1)
       Because of this:
       - The script on line 1 never starts.
       Try this: Put "when green flag clicked" on top, or join them to another
       script with no empty line between.

    2. A "forever" loop never ends, so the blocks under it never get a turn.
         line 4: forever
       Because of this:
       - "set [ready v] to (1)" on line 7 never runs.
       - The wait on line 10 never ends.
       - "show" on line 11 never runs.
       Try this: Move those blocks above the loop, or inside it.
    """
}

test "a wait for two things is blamed on a spare stack only if both are" {
  (first, second) = each(("a", "b"), ("b", "a"))
  wait = each(
    "wait until <<({first}) = (1)> and <({second}) = (1)>>",
    """
      broadcast [go v] and wait
      when I receive [go v]; wait until <({first}) = (1)>
      when I receive [go v]; wait until <({second}) = (1)>
      """,
  )
  spare = each("set [a v] to (1)", "set [a v] to (1); set [b v] to (1)")
  expect (causes_in("{wait};; {spare}")[0] is :no_when_block(_)) == spare.contains("[b v]")
}

test "wherever a spare stack lies, it isn't blamed for any mistake but a circle" {
  set_time_limit(120s)
  mistake =
    each(Mistake.all.filter(kind => kind != :loose_blocks and not circle_mistakes.has(kind)))
  var plan = Plan([mistake], [(each(Link.all), 0)])
  plan.add_spare_stacks()
  for seed in 0..12 {
    project = project_of(plan.text(seed))
    for cause, trouble in find_stuck(project, analyze(project)) {
      if cause is :no_when_block(top) and project.blocks[top].text == "next costume" {
        expect trouble.symptoms == [:never_starts(top)]
      }
    }
  }
}

// --skip-spare leaves out those that aren't blamed.

test "spare stacks are things to fix, unless they're skipped" {
  text = """
    sprite Kea

    when green flag clicked
    forever
      move (10) steps
    end

    turn right (15) degrees

    repeat (3)
      next costume

      wait (1) seconds
    end
    """
  expect report_on(text, skip_spare: true) == """
    a: Ka pai! I found nothing to fix.
    I skipped 2 stacks of spare blocks.
    """
  expect report_on(text) == """
    a: I found 2 things to fix.

    1. These blocks have no "when" block on top, so nothing starts them.
         line 8 (Kea): turn right (15) degrees
       Because of this:
       - The script on line 8 (Kea) never starts.
       Try this: Put "when green flag clicked" on top, or join them to another
       script with no empty line between.

    2. These blocks have no "when" block on top, so nothing starts them.
         line 10 (Kea): repeat (3)
       Because of this:
       - The script on line 10 (Kea) never starts.
       Try this: Put "when green flag clicked" on top, or join them to another
       script with no empty line between.
    """
}

test "the things that are left are numbered from 1, and keep their lines" {
  text = """
    sprite Kea

    say [Kia ora!]

    when I receive [jump v]
    change y by (20)

    sprite Moa

    when this sprite clicked
    wait until <(door) = [open]>
    show
    """
  expect report_on(text, skip_spare: true) == """
    a: I found 2 things to fix.
    I skipped 1 stack of spare blocks.

    1. Nobody sends the message "jump".
         line 5 (Kea): when I receive [jump v]
       Because of this:
       - The script on line 5 (Kea) never starts.
       Try this: Add "broadcast [jump v]" where you want this to start.

    2. Nothing sets or changes "door", so it stays at 0.
         line 11 (Moa): wait until <(door) = [open]>
       Line 11 needs "door" to be "open".
       Because of this:
       - The wait on line 11 (Moa) never ends.
       - "show" on line 12 (Moa) never runs.
       Try this: Add a "set" or "change" block for "door".
    """
}

test "a race is still found beside a skipped stack" {
  text = """
    sprite Kea

    when green flag clicked
    set [lives v] to (3)

    hide

    sprite Moa

    when green flag clicked
    say (lives)
    """
  expect report_on(text, skip_spare: true) == """
    a: I found 1 thing to fix.
    I skipped 1 stack of spare blocks.

    1. These scripts are racing to get to "lives" first.
         line 4 (Kea): set [lives v] to (3)
         line 11 (Moa): say (lives)
       They start together, so you can't be sure which one wins.
       It's set on line 4, but line 11 might use its old value.
       Try this: Set "lives" in just one green flag script. Then have that script
       broadcast a message to start the others.
    """
}

test "a project with only spare stacks has no scripts yet" {
  expect report_on("broadcast [go v]; forever; end; hide;; wait until <>", skip_spare: true)
    == "a: There are no scripts here yet.\nI skipped 2 stacks of spare blocks."
  expect report_on(each("", "sprite Kea"), skip_spare: true) == "a: There are no scripts here yet."
}

test "a stack that a stuck script needs isn't skipped" {
  text = each(
    "broadcast [go v];; when I receive [go v]",
    "create clone of [myself v];; when I start as a clone",
    "set [a v] to (1);; when flag clicked; wait until <(a) = (1)>",
    "change [a v] by (1);; when flag clicked; if <(a) > (1)> then; show; end",
  )
  expect report_on(text, skip_spare: true) == report_on(text)
  expect report_on(text).contains(`1. These blocks have no "when" block on top`)
}

test "of two stacks that send a missing message, one is skipped" {
  expect report_on("broadcast [go v];; broadcast [go v];; when I receive [go v]", skip_spare: true)
    == """
      a: I found 1 thing to fix.
      I skipped 1 stack of spare blocks.

      1. These blocks have no "when" block on top, so nothing starts them.
           line 1: broadcast [go v]
         Because of this:
         - The script on line 1 never starts.
         - The script on line 5 never starts.
         Try this: Put "when green flag clicked" on top, or join them to another
         script with no empty line between.
      """
}

// An empty line takes the place of some of the game's "when" blocks.
fn with_stacks_loose(game: Game, seed: Int) -> Text {
  var rng = random.new(seed)
  game.text()
    .lines()
    .map(line => if line.starts_with("when") and rng.chance(0.4) { "" } else { line })
    .join("\n")
}

// Goes by the printed report alone. It drops each thing whose only effect is that a stack with no
// "when" block never starts, and numbers the rest again.
fn skipped_by_hand(text: Str) -> Text {
  parts = report_on(text).split_text("\n\n").map(part => copy part)
  var left = List<Text>(), skipped = 0
  for part in parts[1..] {
    if part.contains(`no "when" block`) and part.count("\n   - ") == 1 {
      skipped += 1
    } else {
      left.push("{left.size + 1}{part[part.find_or_end('.')..]}")
    }
  }

  var first: Text = match left.size {
    0 if not text.contains("when") => "a: There are no scripts here yet."
    0 => "a: Ka pai! I found nothing to fix."
    1 => "a: I found 1 thing to fix."
    else => "a: I found {left.size} things to fix."
  }

  if skipped == 1 { first += "\nI skipped 1 stack of spare blocks." }
  if skipped > 1 { first += "\nI skipped {skipped} stacks of spare blocks." }
  ([first] + left).join("\n\n")
}

test "skipping takes the spare stacks out of a report, and changes nothing else" {
  set_time_limit(120s)
  for seed in 0..1500 {
    text = with_stacks_loose(Game(seed), seed)
    expect report_on(text, skip_spare: true) == skipped_by_hand(text)
  }
}
