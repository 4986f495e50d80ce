import ./helpers { project_of }
import ./player { Game }

fn report_on(text: Str) -> Text {
  project = project_of(text) catch bad { return render_bad_line("a", bad) }
  render("a", project, things_to_fix(project))
}

expect not report_on(each("say [\u{1b}c]", "\u{1b}c")).contains("\u{1b}")

test "each thing to fix points at a line" {
  set_time_limit(120s)
  for seed in 0..3000 {
    expect things_to_fix(project_of(Game(seed).text())).all(thing => not thing.blocks.is_empty())
  }
}

test "a damaged project still gets an answer" (seed: u16, position: u16, byte: u8) {
  var bytes = Game(seed).text().into_bytes()
  bytes[Int(position) % bytes.size] = byte
  expect report_on(bytes.utf8_lossy()).starts_with("a: ")
}
