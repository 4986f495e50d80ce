import random
import ./helpers { project_of, report_on, step_of }
import ./model { Model }
import ./player { Game }

expect not report_on(each("say [\u{1b}c]", "\u{1b}c")).contains("\u{1b}")

test "each thing to fix points at a line" {
  set_time_limit(120s)
  heading = each("", "sprite Kea; variable [v1 v] is for this sprite only;")
  for seed in 0..3000 {
    expect things_to_fix(project_of(heading + Game(seed).text()))
      .all(thing => not thing.blocks.is_empty())
  }
}

test "a stuck loop is said never to end just when no stop in it can run" {
  set_time_limit(120s)
  for seed in 0..3000 {
    game = Game(seed)
    project = project_of(game.text())
    allowed = Model(game)
    effects = things_to_fix(project).flat_map(thing => thing.effects)
    for block in project.blocks.filter(block => block.text.starts_with("repeat until")) {
      at = step_of(block)
      if not allowed.runs(at) or allowed.ends_wait(at) { continue }
      fate = if allowed.stops_inside(at) { `can only end at a "stop" block` } else { "never ends" }
      expect effects.has("The loop on line {block.line} {fate}.")
    }
  }
}

test "a damaged project still gets an answer" (seed: u16, position: u16, byte: u8) {
  var bytes = Game(seed).text().into_bytes()
  bytes[Int(position) % bytes.size] = byte
  expect report_on(bytes.utf8_lossy()).starts_with("a: ")
}

const aroha: [u8] = embed "../examples/aroha.txt"
const nikau: [u8] = embed "../examples/nikau.txt"

test "a working game is praised, and three mistakes are three things to fix" {
  expect report_on(aroha.utf8_lossy()) == "a: Ka pai! I found nothing to fix."
  expect things_to_fix(project_of(nikau.utf8_lossy())).map(thing => thing.headline) == [
    `Nobody sends the message "start".`,
    "These blocks are waiting for each other, so none of them can go first.",
    `These scripts are racing to get to "lives" first.`,
  ]
}

test "a calculated broadcast doesn't hide a message that it can't send" {
  text = """
    when this sprite clicked; change [level v] by (1); broadcast (level); broadcast (join [level] (level))

    when I receive [2 v]; show

    when I receive [Level2 v]; next costume

    when I receive [go v]; move (10) steps
    """
  expect report_on(text) == """
    a: I found 1 thing to fix.

    1. Nobody sends the message "go".
         line 12: when I receive [go v]
       Because of this:
       - The script on line 12 never starts.
       Try this: Add "broadcast [go v]" where you want this to start.
    """
}

test "a loop that a stop can leave isn't said never to end" {
  text = """
    when green flag clicked
    repeat until <(done) = (1)>
      move (10) steps
      if <touching [edge v]?> then
        stop [this script v]
      end
    end
    say [Ka kite!]
    """
  expect report_on(text) == """
    a: I found 1 thing to fix.

    1. Nothing sets or changes "done", so it stays at 0.
         line 2: repeat until <(done) = (1)>
       Line 2 needs "done" to be 1.
       Because of this:
       - The loop on line 2 can only end at a "stop" block.
       - "say [Ka kite!]" on line 8 never runs.
       Try this: Add a "set" or "change" block for "done".
    """
}

test "a doubled space is shown, since it may be the whole mistake" {
  text = """
    when green flag clicked
    set [state v] to [game  over]; wait until <(state) = [game over]>; say [Ka  kite]
    """
  expect report_on(text) == """
    a: I found 1 thing to fix.

    1. The variable "state" never has the value that's needed.
         line 3: wait until <(state) = [game over]>
       Line 3 needs "state" to be "game over".
       But there it can only be "game  over".
       Because of this:
       - The wait on line 3 never ends.
       - "say [Ka  kite]" on line 4 never runs.
       Try this: Check the value in the test, and the blocks that set or change
       "state".
    """
}

test "a quoted value or block keeps its spaces, wherever it falls on the line" {
  gap = " ".repeat(each(2, 3, 4, 5, 90))
  for size in 0..80 {
    word = "w".repeat(size)
    for value in ["{word}{gap}end", "{gap}{word}", "{word}{gap}", "a{gap}{word}{gap}ā"] {
      said = report_on("""
        when flag clicked; set [a v] to [{value}]; wait until <(a) = [x{value}]>; say [{value}]
        """)
      expect said.contains("\"{value}\"") and said.contains("\"x{value}\"")
      expect said.contains("[{value}]\"")
    }
  }
}

test "a paragraph breaks only at single spaces, and only when it has to" (seed: u16) {
  var rng = random.new(seed), words = List<Text>()
  for _ in 0..20 {
    gap = " ".repeat(rng.below(4) + 2)
    words.push(List.filled_by(rng.below(3) + 1, _ => "w".repeat(rng.below(20) + 1)).join(gap))
  }

  var expected: List<Text> = [words[0]]
  for word in words[1..] {
    longer = "{expected[expected.size - 1]} {word}"
    if longer.size <= 80 { expected[expected.size - 1] = longer } else { expected.push(word) }
  }

  expect paragraph("", words.join(" ")) == expected
}

test "a stop is blamed for the blocks under it, and for what they would start" {
  text = """
    when green flag clicked; stop [this script v]; broadcast [fly v]

    when I receive [fly v]; show
    """
  expect report_on(text) == """
    a: I found 1 thing to fix.

    1. This "stop" block runs before some other blocks get a turn.
         line 2: stop [this script v]
       Because of this:
       - "broadcast [fly v]" on line 3 never runs.
       - The script on line 5 never starts.
       Try this: Move the "stop" block so that it comes last.
    """
}

test "a forever is blamed for a wait on its script" {
  text = """
    when green flag clicked; broadcast [walk v] and wait; show

    when I receive [walk v]; forever; move (10) steps; end
    """
  expect report_on(text) == """
    a: I found 1 thing to fix.

    1. A "forever" loop never ends, but another script is waiting for it to.
         line 6: forever
       Because of this:
       - The wait on line 2 never ends.
       - "show" on line 3 never runs.
       Try this: Start the loop's script with "broadcast" instead of "broadcast and
       wait".
    """
}

test "a word, an empty test and a count of 0 each get their own advice" {
  text = """
    when this sprite clicked; change [score v] by (1)

    when green flag clicked; wait until <[score] = (5)>

    when stage clicked; wait until <>

    when [space v] key pressed; repeat (0); show; end
    """
  expect report_on(text) == """
    a: I found 3 things to fix.

    1. This test always gives the same answer.
         line 5: wait until <[score] = (5)>
       Because of this:
       - The wait on line 5 never ends.
       Try this: [score] is just a word. Write (score) to use the variable.

    2. This test has an empty space, which is never true.
         line 8: wait until <>
       Because of this:
       - The wait on line 8 never ends.
       Try this: Put something between the < and the >.

    3. This "repeat" never goes round, not even once.
         line 11: repeat (0)
       Because of this:
       - "show" on line 12 never runs.
       Try this: Give it a number that's 1 or more.
    """
}
