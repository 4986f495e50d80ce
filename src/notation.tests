import ./project { Action }

test "the usual names and values are written as a person would" {
  expect ["-1.5", "Infinity", "", " 5", ":-]", "gen v"].map(text => value(text))
    == ["(-1.5)", "(Infinity)", "[]", "[ 5]", `[:-\]]`, `[gen \v]`]
  expect ["my score", "timer", "Size", "7", "km/h", "a (b)"].filter_map(name => variable(name)) == [
    "(my score)",
    "(timer :: variables)",
    "(Size :: variables)",
    "(7 :: variables)",
    "(km/h :: variables)",
    `(a \(b\))`,
  ]
  expect plain_name(" tu\u{304}i\u{a0}\t\u{1b} ") == "tūi \u{fffd}"
  expect plain_text(each("a\nb", "a\r", "\u{2028}")) is none
}

const odd_parts: List<Text> = [
  "",
  " ",
  "a",
  " v",
  "7",
  "timer",
  "(",
  ")",
  "[",
  "]",
  "<",
  ">",
  "\\",
  ":",
  "::",
  "//",
  "+",
  "\u{338}",
  "\u{a0}",
  "list",
  "variables",
]

fn first_action(source: Str) -> Action { parse.parse(source).blocks[0].action }

fn expect_read_back(odd: Str) {
  text = plain_text(odd) else return
  name = plain_name(odd) else return
  expect first_action("set {menu(name)} to {value(text)}") == :set(name, :given(:exactly(text)))
  expect first_action("broadcast {menu(name)}") == :broadcast(:given(:exactly(name)), false)
  expect first_action("repeat {list(name)}\nend") == :repeat(:given(:anything))
  if variable(name) is some(written) {
    reads = parse.parse("wait until <{written} > {value(text)}>").blocks[0].reads
    expect reads == if name.starts_with("☁") { List<Text>() } else { [name] }
  } else {
    expect name == "::"
  }

  if heading(name) is some(line) {
    expect parse.parse("{line}\nshow").blocks[0].sprite == name
  } else {
    expect name.is_empty() or name.contains("//")
  }
}

test "every odd name and value is read back as it was" {
  set_time_limit(120s)
  for a in odd_parts {
    for b in odd_parts {
      for c in odd_parts { expect_read_back("{a}{b}{c}") }
    }
  }
}

test "any name and value is read back as it was" (odd: Text) { expect_read_back(odd) }
