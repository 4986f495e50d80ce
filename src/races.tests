import ./analysis { analyze }
import ./helpers { project_of }

// Each text is a green flag script.
fn races_of(first: Str, second: Str) -> Map<Text, Race> {
  project = project_of("when flag clicked; {first}; when flag clicked; {second}")
  find_races(project, analyze(project))
}

fn is_race(first: Str, second: Str) -> Bool { not races_of(first, second).is_empty() }

test "all the uses of one variable are one race" {
  expect races_of("set [a v] to (3)", "say (a); change [a v] by (1)").values()
    == [Race { setters: Set.of([1]), users: Set.of([3, 4]) }]
}

test "a test that can act on the old value races" {
  expect is_race(
    "set [a v] to (3)",
    each(
      "wait until <(a) = (0)>",
      "repeat until <(a) < (1)>; end",
      "if <(a) = (3)> then; show; end",
      "forever; if <<(a) = (0)> and <mouse down?>> then; stop [all v]; end; end",
      "repeat (a); end",
      "wait until <<(a) = (0)> or <mouse down?>>",
    ),
  )
  expect is_race("set [a v] to (0); wait (1) secs; set [a v] to (1)", "wait until <(a) = (1)>")
  expect is_race("set [a v] to (pick random (1) to (6))", "if <(a) = (6)> then; show; end")
}

test "a script that waits, or that looks again, doesn't race" {
  expect not is_race(
    "set [a v] to (3)",
    each(
      "wait until <(a) = (3)>; say (a)",
      "wait (0) secs; say (a)",
      "forever; move (a) steps; end",
      "forever; if <(a) = (3)> then; change [a v] by (1); end; end",
      "if <(a) < (9)> then; show; end",
      "set [a v] to (3.0); say (a)",
      "when this sprite clicked; say (a)",
      "wait until <not <(a) = (0)>>",
    ),
  )
}

test "a use that always comes after a pause doesn't race" {
  pause = "if <mouse down?> then; wait (1) secs; else; wait (2) secs; end"
  expect not is_race(
    "set [a v] to (3)",
    each(
      "forever; {pause}; if <(a) = (0)> then; stop [all v]; end; end",
      "set [b v] to (1); if <(b) = (1)> then; wait (1) secs; end; say (a)",
    ),
  )
}

// Some blocks, and whether one of the ways through them has no pause.
data Passage { text: Text, is_quick: Bool }

fn any_if(first: Passage, second: Passage) -> Passage {
  (test, parts) = each(
    ("<mouse down?>", [true, true]),
    ("<(b) = (0)>", [true, false]),
    ("<(b) = (1)>", [false, true]),
  )
  Passage {
    text: "if {test} then; {first.text}; else; {second.text}; end",
    is_quick: parts[0] and first.is_quick or parts[1] and second.is_quick,
  }
}

fn any_blocks() -> Passage {
  text = each("hide", "wait (1) secs; hide", "stop [this script v]")
  Passage { text, is_quick: text == "hide" }
}

test "a use races just when some way to it has no pause" {
  set_time_limit(120s)
  passage = any_if(any_if(any_blocks(), any_blocks()), any_blocks())
  blocks = "{passage.text}; wait until <(a) = (0)>"
  expect is_race("set [a v] to (3)", each(copy blocks, "forever; {blocks}; end"))
    == passage.is_quick
}

test "sets in two ifs don't race, since they may be for different cases" {
  expect not is_race(
    "if <mouse down?> then; set [a v] to (1); end",
    "if <not <mouse down?>> then; set [a v] to (2); end",
  )
}

test "a message orders its receivers after the sender, but not among themselves" {
  reader = "when I receive [go v]; say (a)"
  expect not is_race("broadcast [go v]; set [a v] to (3)", reader)
  expect is_race("set [a v] to (3)", "broadcast [go v]; {reader}")
  expect is_race("wait (1) secs; broadcast [go v]; when I receive [go v]; set [a v] to (3)", reader)

  setup = "when I receive [setup v]; set [a v] to (3)"
  expect is_race("broadcast [setup v]; broadcast [go v]; {setup}", reader)
  expect not is_race("broadcast [setup v] and wait; broadcast [go v]; {setup}", reader)
  expect not is_race(
    "if <mouse down?> then; broadcast [setup v]; else; broadcast [go v]; end; {setup}",
    reader,
  )
}

test "a message from a loop, an if or after a pause can start a race" {
  reader = "when I receive [go v]; if <(a) = (0)> then; stop [all v]; end"
  sender =
    each("forever; broadcast [go v] and wait; end", "if <mouse down?> then; broadcast [go v]; end")
  expect is_race("set [a v] to (3)", "{sender}; {reader}")

  setup = "when I receive [setup v]; set [a v] to (3)"
  expect is_race("wait (1) secs; broadcast [setup v]; broadcast [go v]; {setup}", reader)
}

table Move | text: Str {
  nothing  | "show"
  set_one  | "set [a v] to (1)"
  set_two  | "set [a v] to (2)"
  add_ten  | "change [a v] by (10)"
  say      | "say (a)"
}

// Returns what the script says.
fn perform(moves: [Move], edit value: Int) -> List<Int> {
  var said = List<Int>()
  for move in moves {
    match move {
      :nothing => {}
      :set_one => value = 1
      :set_two => value = 2
      :add_ten => value += 10
      :say => said.push(value)
    }
  }

  said
}

test "two short scripts race when their order changes what happens" {
  scripts = Move.all.flat_map(a => Move.all.map(b => [a, b]))
  for first in scripts {
    for second in scripts {
      var forward = 0, backward = 0
      first_early = perform(first, edit forward)
      second_late = perform(second, edit forward)
      second_early = perform(second, edit backward)
      first_late = perform(first, edit backward)
      matters = (first_early, second_late, forward) != (first_late, second_early, backward)
      found =
        is_race(first.map(move => move.text).join(";"), second.map(move => move.text).join(";"))
      moves = first[..] + second[..]
      if not moves.has(:set_one) and not moves.has(:set_two) {
        expect not found
      } else if matters or not moves.has(:add_ten) {
        // Sums aren't worked out, so two that happen to agree may be reported.
        expect found == matters
      }
    }
  }
}

// Message 0 stands for the green flag, and is never sent.
data Relay { hears: Int, sends: Int }

// Runs the ready scripts in every order, and returns the orders in which each first runs.
fn orders(scripts: [Relay], done: [Int]) -> List<List<Int>> {
  var found = List<List<Int>>()
  for next, script in scripts {
    is_ready = script.hears == 0 or done.any(earlier => scripts[earlier].sends == script.hears)
    if is_ready and not done.has(next) { found += orders(scripts, done + [next]) }
  }

  if found.is_empty() { [done] } else { found }
}

test "a set and a use race just when messages let them go in either order" {
  set_time_limit(120s)
  scripts = List.filled_by(4, _ => Relay { hears: each(0..3), sends: each(0..3) })
  var text = ""
  for index, script in scripts {
    text += if script.hears == 0 {
      "when flag clicked;"
    } else {
      "when I receive [{script.hears} v];"
    }

    if script.sends != 0 { text += "broadcast [{script.sends} v];" }
    text += ["set [a v] to (1);", "say (a);", "show;", "hide;"][index]
  }

  winners = Set.of(
    orders(scripts, [])
      .filter(order => order.has(0) and order.has(1))
      .filter_map(order => order.first_where(script => script < 2))
  )
  project = project_of(text)
  expect find_races(project, analyze(project)).has("a") == (winners.size == 2)
}
