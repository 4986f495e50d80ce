import random
import ./player { Game }
import ./values { Value }

const nested = """
  sprite Cat  // the hero
  when flag clicked
  forever
    if <mouse down?> then
      move (speed) steps

      // A blank line in a loop doesn't end the script.
      show
    else
      hide
    end
  end
  broadcast (go v) and wait
  """

test "each block knows its place" {
  blocks = parse(nested).blocks
  expect blocks.map(block => block.place) == [
    :top,
    :after(0),
    :first_inside(1),
    :first_inside(2),
    :after(3),
    :first_in_else(2),
    :after(1),
  ]
  expect blocks.map(block => block.line) == [2, 3, 4, 5, 8, 10, 13]
  expect blocks.all(block => block.sprite == "Cat" and block.script == 0)
  expect blocks[1].last_inside == 2 and blocks[2].last_inside == 4 and blocks[2].last_in_else == 5
  expect blocks[3].reads == ["speed"]
  expect blocks[6].action == :broadcast(:given(:exactly("go")), true)
}

test "a blank line, a heading or a `when` block begins a script" {
  blocks =
    parse("\u{feff}when flag clicked\r\nshow\r\nwhen stage clicked\n\nhide\nStage:\nshow").blocks
  expect blocks.map(block => block.script) == [0, 0, 2, 3, 4]
  expect blocks[4].sprite == "Stage"
}

test "a comment or a heading doesn't swallow the lines under it" {
  source = each("sprite Kiwi\rwhen flag clicked\rshow", "when flag clicked // go\u{2028}show")
  expect parse(source).blocks.size == 2
}

test "a doubled line ending or a page break doesn't cut a script in two" {
  line_break = each("\r\r\n", "\u{2028}\n", "\n\u{c}")
  expect parse("when flag clicked{line_break}show").blocks.map(block => block.script) == [0, 0]
}

test "a macron is the same however it was typed" {
  expect parse("when I receive [tu\u{304}i v]").blocks[0].action == :start(:message("tūi"))
}

fn meaning(source: Str) -> List<(Place, Action, List<Text>)> {
  parse(source).blocks.map(block => (block.place, block.action, block.reads))
}

test "spaces and colors don't change what a project means" (seed: u16) {
  var rng = random.new(seed), retyped = ""
  plain = Game(seed).text().replace("v0", "my score").replace("cast (1)", "cast [go on v]")
  gaps = [" ", " ", "  ", "\t", "\u{a0}", "\u{202f}", "\u{3000} "]
  colors = ["", "::variables", " ::variables", ":: variables", " :: #ff8c1a"]
  colored = plain.replace("(v1)", "(v1{colors[rng.below(colors.size)]})")

  // Spaces do count in a join's words, so those are kept aside.
  for c in colored.replace("[m]", "§").chars {
    if c is ' ' | ']' | ')' { retyped += gaps[rng.below(gaps.size)] }
    if c != ' ' { retyped.push_char(c) }
    if c is '[' | '(' { retyped += gaps[rng.below(gaps.size)] }
  }

  expect meaning(retyped.replace("§", "[m]")) == meaning(plain)
}

test "a test never reads some other variable than the one that was set" {
  for sign in "!\"#$%&'()*+,-./:;<=>?@[\\]^_`\{|}~ā☺".chars {
    name = if sign is '(' | ')' | '[' | ']' | '<' | '\\' { "a\\{sign}b" } else { "a{sign}b" }
    for written in [name, "a\\{sign}b"] {
      blocks = parse("set [{written} v] to (1)\nwait until <({written}) = (1)>").blocks
      expect blocks[1].reads.all(variable => variable == blocks[0].written_variable())
    }
  }
}

test "a variable starts at 0 unless it's declared" {
  project =
    parse("variable [lives v] starts at (3)\nvariable [speed v] is a slider\nadd [a] to [bag v]")
  expect project.starting_value("lives") == :exactly("3")
  expect project.starting_value(each("speed", "bag")) == :anything
  expect project.starting_value("score") == :exactly("0")
}

test "a second, different starting value is refused" {
  expect refused_line("variable [speed v] starts at (3)\nvariable [speed v] starts at (5)") == 2
}

// Returns none if the lines are refused.
fn declared_by(lines: [Text]) -> Map<Text, Value>? {
  project = parse(lines.join("\n")) catch _ { return none }
  project.declared
}

test "the order of the lines about a variable doesn't matter" {
  lines: List<Text> = List.filled_by(
    3,
    _ => each(
      "variable [a v] starts at (3)",
      "variable [a v] starts at (5)",
      "variable [b v] starts at (5)",
      "variable [a v] is a slider",
      "add [kea] to [a v]",
    ),
  )
  declared = declared_by(lines)
  expect declared == declared_by(lines.reversed())
  expect declared == declared_by(lines[1..] + lines[..1])
  if lines.all(line => not line.contains("(3)")) { expect declared is not none }
}

test "a line that isn't understood is refused" {
  expect parse("show\ndefine jump") fails BadLine { line: 2, mistake: :unknown_block(none), .. }
  expect parse("brodcast [a v]") fails BadLine {
    mistake: :unknown_block(some("broadcast [go v]")),
    ..,
  }

  expect parse(
    each("wait until <a = 1>", "stop [it v]", "broadcast _", "variable [a v] starts at (b)")
  ) fails BadLine { mistake: :wrong_slot(_), .. }
  expect parse("say [hi") fails BadLine { mistake: :brackets(_), .. }
  expect parse("(".repeat(2000)) fails BadLine { mistake: :too_deep, .. }
  expect parse("end") fails BadLine { mistake: :stray_end, .. }
  expect parse(each("else", "forever\nelse", "if <> then\nelse\nelse")) fails BadLine {
    mistake: :stray_else,
    ..,
  }

  expect parse(
    "show\nforever\n" + each("", "when flag clicked\nend", "sprite Dog\nend")
  ) fails BadLine { line: 2, mistake: :missing_end, .. }
}

test "every line is read, or else is the one that's refused" (seed: u16, position: u8) {
  var lines: List<Text> = Game(seed).text().lines().map(line => copy line)
  expect parse(lines.join("\n")).blocks.map(block => lines[block.line - 1])
    == lines.filter(line => line != "else" and line != "end")

  at = Int(position) % (lines.size + 1)
  lines.insert(at, each("dance", "broadcast go", "show now", "wait until <(a) is (1)>", "say [hi"))
  expect refused_line(lines.join("\n")) == at + 1
}

test "each of Unicode's line breaks ends a line" (seed: u16) {
  line_break = each("\r\n", "\r", "\u{b}", "\u{c}", "\u{85}", "\u{2028}", "\u{2029}")
  plain = "sprite Kiwi\n{Game(seed).text()}\n\nshow".replace(")\n", ")  // Ka pai\n")
  expect parse(plain.replace("\n", line_break)).blocks == parse(plain).blocks
}

fn refused_line(source: Str) -> Int? {
  _ = parse(source) catch bad { return bad.line }
  none
}

const own_speed = "variable [speed v] is for this sprite only"

test "an own variable's line covers all of its sprite, wherever it's written" {
  lines: List<Text> = [
    "sprite Kea",
    "variable [speed v] starts at (5)",
    "change [speed v] by (speed)",
    "sprite Moa\nvariable [speed v] starts at (2)\nset [speed v] to (speed)\nsprite Kea",
    "say (join [at ] (speed :: variables))",
  ]
  at = each(1..=lines.size)
  project = parse((lines[..at] + [own_speed] + lines[at..]).join("\n"))
  own = own_key("Kea", "speed")
  expect project.declared == Map.of_pairs([(own, Value.exactly("5")), ("speed", :exactly("2"))])
  expect project.blocks.map(block => block.reads) == [[own], ["speed"], [own]]
  expect project.blocks.map(block => block.written_variable()) == [own, "speed", none]
}

test "only a sprite can have its own variable" {
  above = each("show", "stage", "sprite Kea\nStage:")
  expect parse("{above}\n{own_speed}") fails BadLine { mistake: :no_owner, .. }
  blocks = parse("stage\nsay (speed)\nsprite Stage\n{own_speed}\nsay (speed)").blocks
  expect blocks.map(block => block.reads) == [["speed"], [own_key("Stage", "speed")]]
}

test "an own variable isn't taken for a sensor, a cloud variable or one with its full name" {
  project = parse("""
    sprite ☁
    variable [Timer v] is for this sprite only
    say (join (Timer) (☁: Timer))
    sprite Kea
    {own_speed}
    say (join (Timer) (join (speed) (Kea: speed)))
    """)
  expect project.blocks.map(block => block.reads)
    == [[own_key("☁", "Timer")], ["Timer :: sensing", own_key("Kea", "speed"), "Kea: speed"]]
}
