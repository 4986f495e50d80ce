import ./player { Game }
import ./saver { saved_game }

const ana: [u8] = embed "../examples/ana.sb3"
const hemi: [u8] = embed "../examples/hemi.json"
const own_variables: [u8] = embed "../test/own_variables.json"
const shut_in_change: [u8] = embed "../test/shut_in_change.json"
const spare_and_unsent: [u8] = embed "../test/spare_and_unsent.json"
const sprite_with_no_blocks: [u8] = embed "../test/sprite_with_no_blocks.json"
const stack_breaks_circle: [u8] = embed "../test/stack_breaks_circle.json"

test "a report ends with the scripts that it names" {
  expect check("ana.sb3", ana).text == """
    ana.sb3: I found 1 thing to fix.

    1. Nobody sends the message "start".
         line 6 (Kiwi): broadcast [strat v]
         line 13 (Tui): when I receive [start v]
       Line 6 has "strat", which looks almost the same.
       Because of this:
       - The script on line 13 (Tui) never starts.
       - The wait on line 20 (Tui) never ends.
       - "show" on line 21 (Tui) never runs.
       Try this: Use the same message in both places.

    Here are those scripts.

    sprite Kiwi
        5  when green flag clicked
        6  broadcast [strat v]

    sprite Tui
       13  when I receive [start v]
       14  repeat (10)
       15    move (5) steps
       16  end
       17  set [ready v] to (1)

    sprite Tui
       19  when green flag clicked
       20  wait until <(ready) = (1)>
       21  show
    """
  expect check("Your project", own_variables).text == """
    Your project: I found 1 thing to fix.

    1. The variable "Moa: speed" never has the value that's needed.
         line 19 (Moa): wait until <(speed) = (5)>
       Line 19 needs "Moa: speed" to be 5.
       But there it can only be 2.
       Because of this:
       - The wait on line 19 (Moa) never ends.
       - "show" on line 20 (Moa) never runs.
       Try this: Check the value in the test, and the blocks that set or change
       "Moa: speed".

    Here are those scripts.

    sprite Moa
       17  when green flag clicked
       18  set [speed v] to (2)
       19  wait until <(speed) = (5)>
       20  show
    """
}

test "the stage's scripts are listed under its own heading" {
  expect check("a", hemi.replace("data_changevariableby", "data_setvariableto")).text
    .contains("scripts.\n\nstage\n    8  when green flag clicked\n")
}

test "each block of a saved game comes back in its place" {
  set_time_limit(120s)
  for seed in 0..500 {
    game = Game(seed)
    var expected = "stage\n\nsprite Kea\n\nvariable [v1 v] is for this sprite only\n"
    for at, line in game.text().replace("flag", "green flag").lines() {
      if game.steps[at].is_top() { expected += "\n" }
      expected += "{"  ".repeat(game.indents[at])}{line}\n"
    }

    expect show(saved_game(game, seed)) == expected
  }
}

// The numbers that follow "line" or "lines", as in "lines 2, 4 and 5".
fn lines_named(said: Str) -> Set<Int> {
  var named = Set<Int>(), is_in_list = false
  for word in said.words() {
    if is_in_list and word.trim_chars(ascii_set(",.:")).to_int() is some(line) {
      named.add(line)
    } else {
      is_in_list = word is "line" | "Line" | "lines" or is_in_list and word == "and"
    }
  }

  named
}

test "a file's report is its text's, and then just the scripts that have a line in that" {
  set_time_limit(120s)
  for seed in 0..1500 {
    file = saved_game(Game(seed), seed)
    text = show(file)
    project = parse(text)
    things = report.things_to_fix(project)
    var expected = report.render("a", project, report.Findings { things }), first = 1
    named = lines_named(expected)
    if not things.is_empty() { expected += "\n\nHere are those scripts." }
    for part in text.split_text("\n\n") {
      lines = part.lines()
      if named.any(line => first <= line < first + lines.size) {
        expected += "\n\nsprite Kea"
        for at, line in lines { expected += "\n{"{first + at}".pad_start(5)}  {line}" }
      }

      first += lines.size + 1
    }

    expect check("a", file) == Report { text: expected, has_things: not things.is_empty() }
  }
}

test "a line that only a circle's sentence gives counts as named" {
  project = parse("""
    when flag clicked
    broadcast [go v] and wait
    set [a v] to (1)
    when I receive [go v]
    wait until <(a) = (1)>
    """)
  circle = report.things_to_fix(project)[0]
  expect circle.details.has("Line 2 waits for the script on line 4 to end.")
  expect not circle.blocks.has(3) and circle.also_named.has(3)
}

test "a file with one changed byte is checked or refused" (position: u16, byte: u8) {
  var changed = copy hemi
  changed[Int(position) % changed.size] = byte
  _ = check("a", changed) catch _ {}
}

test "a saved true is a word, unless it may have to count as 1" {
  file = hemi.replace(`["timer",12]`, `["timer",true]`)
  expect show(file) fails Refusal.counted_truth("timer")
  expect show(file.replace(`[10,"30"]`, `[13,"birds","l"]`)).contains("[timer v] starts at [true]")

  unchanged = file.replace("data_changevariableby", "data_setvariableto")
  expect show(unchanged) fails Refusal.counted_truth("timer")
  expect check("a", unchanged.replace(`[10,"0"]`, `[10,"true"]`)).has_things
}

test "skipped stacks aren't listed, and a reporter that lies alone isn't counted" {
  expect check("spare_and_unsent.json", spare_and_unsent, skip_spare: true).text == """
    spare_and_unsent.json: I found 1 thing to fix.
    I skipped 2 stacks of spare blocks.

    1. Nobody sends the message "fly".
         line 8 (Tui): when I receive [fly v]
       Because of this:
       - The script on line 8 (Tui) never starts.
       Try this: Add "broadcast [fly v]" where you want this to start.

    Here are those scripts.

    sprite Tui
        8  when I receive [fly v]
        9  show
    """
}

// The spare `hide` on line 11 becomes a broadcast.
fn spare_stack_sending(message: Str) -> List<u8> {
  spare_and_unsent.replace(
    `"looks_hide","next":null,"parent":null,"inputs":{}`,
    "\"event_broadcast\",\"inputs\":\{\"BROADCAST_INPUT\":[1,[11,\"{message}\",null]]}",
  )
}

test "a skipped stack isn't listed even if a hint names it, but one that's needed is" {
  receiver = "Here are those scripts.\n\nsprite Tui\n    8  when I receive [fly v]\n    9  show"
  misspelled = check("a", spare_stack_sending("flyy"), skip_spare: true).text
  expect misspelled.contains("I skipped 2 stacks") and misspelled.contains(`Line 11 has "flyy"`)
  expect misspelled.ends_with(receiver)

  needed = check("a", spare_stack_sending("fly"), skip_spare: true).text
  expect needed.starts_with("a: I found 1 thing to fix.\nI skipped 1 stack of spare blocks.\n")
  expect needed.ends_with("{receiver}\n\nsprite Tui\n   11  broadcast [fly v]")
}

test "a saved value keeps its spaces" {
  value = each("very  slow", "  slow", "slow   ", "  ")
  expect check("a", own_variables.replace(`[10,"2"]`, "[10,\"{value}\"]")).text
    .contains("But there it can only be \"{value}\".")
}

test "a saved sprite exists even if it has no blocks" {
  expect check("sprite_with_no_blocks.json", sprite_with_no_blocks).text == """
    sprite_with_no_blocks.json: I found 1 thing to fix.

    1. Nobody makes a clone of "Cat".
         line 8 (Cat): when I start as a clone
       Because of this:
       - The script on line 8 (Cat) never starts.
       Try this: Add "create clone of [myself v]" to this sprite, such as just under
       a green flag.

    Here are those scripts.

    sprite Cat
        8  when I start as a clone
        9  move (10) steps
    """
}

test "a variable that nothing sets stays at its saved value" {
  expect check("shut_in_change.json", shut_in_change).text == """
    shut_in_change.json: I found 1 thing to fix.

    1. Nothing sets "laps", so it stays at 3.
         line 8 (Weka): repeat until <(laps) = (3)>
       Line 8 needs "laps" to be something other than 3.
       Because of this:
       - "move (10) steps" on line 9 (Weka) never runs.
       - The script on line 13 (Weka) never starts.
       Try this: Add a "set" block for "laps", just under a green flag.

    Here are those scripts.

    sprite Weka
        7  when green flag clicked
        8  repeat until <(laps) = (3)>
        9    move (10) steps
       10    broadcast [lap v]
       11  end

    sprite Weka
       13  when I receive [lap v]
       14  change [laps v] by (1)
    """
}

test "a saved stack that would break into a circle isn't skipped" {
  expect check("stack_breaks_circle.json", stack_breaks_circle, skip_spare: true).text == """
    stack_breaks_circle.json: I found 1 thing to fix.
    I skipped 1 stack of spare blocks.

    1. These blocks have no "when" block on top, so nothing starts them.
         line 7 (Kaka): broadcast [start v]
       Because of this:
       - The script on line 7 (Kaka) never starts.
       - The script on line 9 (Kaka) never starts.
       Try this: Put "when green flag clicked" on top, or join them to another
       script with no empty line between.

    Here are those scripts.

    sprite Kaka
        7  broadcast [start v]

    sprite Kaka
        9  when I receive [start v]
       10  move (10) steps
       11  broadcast [start v]
    """
}
