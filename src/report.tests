// How a report is laid out, whatever it's about.
import random
import ./helpers { project_of, report_on }
import ./player { Game }

expect not report_on(each("say [\u{1b}c]", "\u{1b}c")).contains("\u{1b}")

test "each thing to fix points at a line" {
  set_time_limit(120s)
  heading = each("", "sprite Kea; variable [v1 v] is for this sprite only;")
  for seed in 0..3000 {
    expect things_to_fix(project_of(heading + Game(seed).text()))
      .all(thing => not thing.blocks.is_empty())
  }
}

test "a damaged project still gets an answer" (seed: u16, position: u16, byte: u8) {
  var bytes = Game(seed).text().into_bytes()
  bytes[Int(position) % bytes.size] = byte
  expect report_on(bytes.utf8_lossy()).starts_with("a: ")
}

const aroha: [u8] = embed "../examples/aroha.txt"
const nikau: [u8] = embed "../examples/nikau.txt"

test "a working game is praised, and three mistakes are three things to fix" {
  expect report_on(aroha.utf8_lossy()) == "a: Ka pai! I found nothing to fix."
  expect things_to_fix(project_of(nikau.utf8_lossy())).map(thing => thing.headline) == [
    `Nobody sends the message "start".`,
    "These blocks are waiting for each other, so none of them can go first.",
    `These scripts are racing to get to "lives" first.`,
  ]
}

test "a doubled space is shown, since it may be the whole mistake" {
  text = """
    when green flag clicked
    set [state v] to [game  over]; wait until <(state) = [game over]>; say [Ka  kite]
    """
  expect report_on(text) == """
    a: I found 1 thing to fix.

    1. The variable "state" never has the value that's needed.
         line 3: wait until <(state) = [game over]>
       Line 3 needs "state" to be "game over".
       But there it can only be "game  over".
       Because of this:
       - The wait on line 3 never ends.
       - "say [Ka  kite]" on line 4 never runs.
       Try this: Check the value in the test, and the blocks that set or change
       "state".
    """
}

test "a quoted value or block keeps its spaces, wherever it falls on the line" {
  gap = " ".repeat(each(2, 3, 4, 5, 90))
  for size in 0..80 {
    word = "w".repeat(size)
    for value in ["{word}{gap}end", "{gap}{word}", "{word}{gap}", "a{gap}{word}{gap}ā"] {
      said = report_on("""
        when flag clicked; set [a v] to [{value}]; wait until <(a) = [x{value}]>; say [{value}]
        """)
      expect said.contains("\"{value}\"") and said.contains("\"x{value}\"")
      expect said.contains("[{value}]\"")
    }
  }
}

test "a paragraph breaks only at single spaces, and only when it has to" (seed: u16) {
  var rng = random.new(seed), words = List<Text>()
  for _ in 0..20 {
    gap = " ".repeat(rng.below(4) + 2)
    words.push(List.filled_by(rng.below(3) + 1, _ => "w".repeat(rng.below(20) + 1)).join(gap))
  }

  var expected: List<Text> = [words[0]]
  for word in words[1..] {
    longer = "{expected[expected.size - 1]} {word}"
    if longer.size <= 80 { expected[expected.size - 1] = longer } else { expected.push(word) }
  }

  expect paragraph("", words.join(" ")) == expected
}
