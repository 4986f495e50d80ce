import ./helpers { project_of }
import ./player { Game }

fn report_on(text: Str) -> Text {
  project = project_of(text) catch bad { return render_bad_line("a", bad) }
  render("a", project, things_to_fix(project))
}

expect not report_on(each("say [\u{1b}c]", "\u{1b}c")).contains("\u{1b}")

test "each thing to fix points at a line" {
  set_time_limit(120s)
  for seed in 0..3000 {
    expect things_to_fix(project_of(Game(seed).text())).all(thing => not thing.blocks.is_empty())
  }
}

test "a damaged project still gets an answer" (seed: u16, position: u16, byte: u8) {
  var bytes = Game(seed).text().into_bytes()
  bytes[Int(position) % bytes.size] = byte
  expect report_on(bytes.utf8_lossy()).starts_with("a: ")
}

test "a race is explained with its lines" {
  expect report_on(
    "when flag clicked; set [lives v] to (3); when flag clicked; say (lives); think (lives)"
  ) == """
    a: I found 1 thing to fix.

    1. These scripts are racing to get to "lives" first.
         line 2: set [lives v] to (3)
         line 4: say (lives)
         line 5: think (lives)
       They start together, so you can't be sure which one wins.
       It's set on line 2, but lines 4 and 5 might use its old value.
       Try this: Set "lives" in just one green flag script. Then have that script
       broadcast a message to start the others.
    """
  expect report_on("when flag clicked; set [a v] to (1); when flag clicked; set [a v] to (2)")
    .contains("It's set on lines 2 and 4, and only the last to run counts.")
}

const aroha: [u8] = embed "../examples/aroha.txt"
const nikau: [u8] = embed "../examples/nikau.txt"

test "a working game is praised, and three mistakes are three things to fix" {
  expect report_on(aroha.utf8_lossy()) == "a: Ka pai! I found nothing to fix."
  expect things_to_fix(project_of(nikau.utf8_lossy())).map(thing => thing.headline) == [
    `Nobody sends the message "start".`,
    "These blocks are waiting for each other, so none of them can go first.",
    `These scripts are racing to get to "lives" first.`,
  ]
}
