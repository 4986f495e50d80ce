import ./analysis { analyze }
import ./helpers { analyze_after_flag, project_of, report_on }

// Each text is a green flag script.
fn races_of(first: Str, second: Str) -> Map<Text, Race> {
  (project, analysis) = analyze_after_flag("{first}; when flag clicked; {second}")
  find_races(project, analysis)
}

fn is_race(first: Str, second: Str) -> Bool { not races_of(first, second).is_empty() }

test "all the uses of one variable are one race" {
  expect races_of("set [a v] to (3)", "say (a); change [a v] by (1)").values()
    == [Race { setters: Set.of([1]), users: Set.of([3, 4]) }]
}

test "a test that can act on the old value races" {
  expect is_race(
    "set [a v] to (3)",
    each(
      "wait until <(a) = (0)>",
      "repeat until <(a) < (1)>; end",
      "if <(a) = (3)> then; show; end",
      "forever; if <<(a) = (0)> and <mouse down?>> then; stop [all v]; end; end",
      "repeat (a); end",
      "wait until <<(a) = (0)> or <mouse down?>>",
    ),
  )
  expect is_race("set [a v] to (0); wait (1) secs; set [a v] to (1)", "wait until <(a) = (1)>")
  expect is_race("set [a v] to (pick random (1) to (6))", "if <(a) = (6)> then; show; end")
}

test "a script that waits, or that looks again, doesn't race" {
  expect not is_race(
    "set [a v] to (3)",
    each(
      "wait until <(a) = (3)>; say (a)",
      "wait (0) secs; say (a)",
      "forever; move (a) steps; end",
      "forever; if <(a) = (3)> then; change [a v] by (1); end; end",
      "if <(a) < (9)> then; show; end",
      "set [a v] to (3.0); say (a)",
      "when this sprite clicked; say (a)",
      "wait until <not <(a) = (0)>>",
    ),
  )
}

test "a use that always comes after a pause doesn't race" {
  pause = "if <mouse down?> then; wait (1) secs; else; wait (2) secs; end"
  expect not is_race(
    "set [a v] to (3)",
    each(
      "forever; {pause}; if <(a) = (0)> then; stop [all v]; end; end",
      "set [b v] to (1); if <(b) = (1)> then; wait (1) secs; end; say (a)",
    ),
  )
}

// Some blocks, and whether one of the ways through them has no pause.
data Passage { text: Text, is_quick: Bool }

fn any_if(first: Passage, second: Passage) -> Passage {
  (test, parts) = each(
    ("<mouse down?>", [true, true]),
    ("<(b) = (0)>", [true, false]),
    ("<(b) = (1)>", [false, true]),
  )
  Passage {
    text: "if {test} then; {first.text}; else; {second.text}; end",
    is_quick: parts[0] and first.is_quick or parts[1] and second.is_quick,
  }
}

fn any_blocks() -> Passage {
  text = each("hide", "wait (1) secs; hide", "stop [this script v]")
  Passage { text, is_quick: text == "hide" }
}

test "a use races just when some way to it has no pause" {
  set_time_limit(120s)
  passage = any_if(any_if(any_blocks(), any_blocks()), any_blocks())
  blocks = "{passage.text}; wait until <(a) = (0)>"
  expect is_race("set [a v] to (3)", each(copy blocks, "forever; {blocks}; end"))
    == passage.is_quick
}

test "sets in two ifs don't race, since they may be for different cases" {
  expect not is_race(
    "if <mouse down?> then; set [a v] to (1); end",
    "if <not <mouse down?>> then; set [a v] to (2); end",
  )
}

test "a message orders its receivers after the sender, but not among themselves" {
  reader = "when I receive [go v]; say (a)"
  expect not is_race("broadcast [go v]; set [a v] to (3)", reader)
  expect is_race("set [a v] to (3)", "broadcast [go v]; {reader}")
  expect is_race("wait (1) secs; broadcast [go v]; when I receive [go v]; set [a v] to (3)", reader)

  setup = "when I receive [setup v]; set [a v] to (3)"
  expect is_race("broadcast [setup v]; broadcast [go v]; {setup}", reader)
  expect not is_race("broadcast [setup v] and wait; broadcast [go v]; {setup}", reader)
  expect not is_race(
    "if <mouse down?> then; broadcast [setup v]; else; broadcast [go v]; end; {setup}",
    reader,
  )
}

test "a message from a loop, an if or after a pause can start a race" {
  reader = "when I receive [go v]; if <(a) = (0)> then; stop [all v]; end"
  sender =
    each("forever; broadcast [go v] and wait; end", "if <mouse down?> then; broadcast [go v]; end")
  expect is_race("set [a v] to (3)", "{sender}; {reader}")

  setup = "when I receive [setup v]; set [a v] to (3)"
  expect is_race("wait (1) secs; broadcast [setup v]; broadcast [go v]; {setup}", reader)
}

test "a script that a loop starts is treated as part of the loop" {
  tick = "forever; broadcast [tick v]; end; when I receive [tick v]"
  expect is_race(
    "set [a v] to (3)",
    "{tick}; broadcast [go v]; when I receive [go v]; change [a v] by (1)",
  )
  expect not is_race(
    "set [a v] to (3)",
    "{tick}; " + each(
      "move (a) steps",
      "broadcast [go v]; when I receive [go v]; move (a) steps",
      "if <mouse down?> then; repeat (2); change [a v] by (1); end; end",
    ),
  )
}

test "a set that only a loop starts is in no race, whatever starts with it" {
  send = "broadcast [tick v]" + each("", " and wait")
  body = each(copy send, "wait (1) secs; {send}", "if <mouse down?> then; {send}; end")
  top = each("forever", "repeat (2)", "repeat until <mouse down?>")
  looped = each("{top}; {body}; end", "if <mouse down?> then; {top}; {body}; end; end")
  relay = each("hide", "broadcast [on v]; when I receive [on v]")
  rival = each("say (a)", "set [a v] to (2)", "change [a v] by (1)", "wait until <(a) = (0)>")
  receivers = "when I receive [tick v]; {relay}; set [a v] to (1); when I receive [tick v]; {rival}"
  expect not is_race(looped, receivers)
  expect is_race("{send}; {looped}", receivers)
}

table Move | text: Str {
  nothing  | "show"
  set_one  | "set [a v] to (1)"
  set_two  | "set [a v] to (2)"
  add_ten  | "change [a v] by (10)"
  say      | "say (a)"
}

// Returns what the script says.
fn perform(moves: [Move], edit value: Int) -> List<Int> {
  var said = List<Int>()
  for move in moves {
    match move {
      :nothing => {}
      :set_one => value = 1
      :set_two => value = 2
      :add_ten => value += 10
      :say => said.push(value)
    }
  }

  said
}

test "two short scripts race when their order changes what happens" {
  scripts = Move.all.flat_map(a => Move.all.map(b => [a, b]))
  for first in scripts {
    for second in scripts {
      var forward = 0, backward = 0
      first_early = perform(first, edit forward)
      second_late = perform(second, edit forward)
      second_early = perform(second, edit backward)
      first_late = perform(first, edit backward)
      matters = (first_early, second_late, forward) != (first_late, second_early, backward)
      found =
        is_race(first.map(move => move.text).join(";"), second.map(move => move.text).join(";"))
      moves = first[..] + second[..]
      if not moves.has(:set_one) and not moves.has(:set_two) {
        expect not found
      } else if matters or not moves.has(:add_ten) {
        // Sums aren't worked out, so two that happen to agree may be reported.
        expect found == matters
      }
    }
  }
}

// Message 0 stands for the green flag, and is never sent.
data Relay { hears: Int, sends: Int }

// Runs the ready scripts in every order, and returns the orders in which each first runs.
fn orders(scripts: [Relay], done: [Int]) -> List<List<Int>> {
  var found = List<List<Int>>()
  for next, script in scripts {
    is_ready = script.hears == 0 or done.any(earlier => scripts[earlier].sends == script.hears)
    if is_ready and not done.has(next) { found += orders(scripts, done + [next]) }
  }

  if found.is_empty() { [done] } else { found }
}

fn can_go_either_way(scripts: [Relay]) -> Bool {
  winners = orders(scripts, [])
    .filter(order => order.has(0) and order.has(1))
    .filter_map(order => order.first_where(script => script < 2))
  Set.of(winners).size == 2
}

fn Relay.text(self, work: Str) -> Text {
  top = if @hears == 0 { "when flag clicked;" } else { "when I receive [{@hears} v];" }
  if @sends == 0 { "{top}{work};" } else { "{top}broadcast [{@sends} v];{work};" }
}

fn any_relay() -> Relay { Relay { hears: each(0..3), sends: each(0..3) } }

test "a set and a use race just when messages let them go in either order" {
  set_time_limit(120s)
  scripts = List.filled_by(4, _ => any_relay())
  var text = ""
  for index, script in scripts {
    text += script.text(["set [a v] to (1)", "say (a)", "show", "hide"][index])
  }

  project = project_of(text)
  expect find_races(project, analyze(project)).has("a") == can_go_either_way(scripts)
}

// Blocks in which ? is a test, and !1 and !2 are broadcasts. Each list has the messages that one
// run can send together, before its first pause or later. `looped` is a message that's sent in a
// loop.
data Sender { text: Text, at_once: List<List<Int>>, later: List<List<Int>> = [], looped: Int = 0 }

const senders: List<Sender> = [
  Sender { text: "if ? then; !1; end", at_once: [[1]] },
  Sender { text: "if ? then; !1; !2; end", at_once: [[1, 2]] },
  Sender { text: "if ? then; !1; else; !2; end", at_once: [[1], [2]] },
  Sender { text: "!1; if ? then; if ? then; !2; end; end", at_once: [[1, 2]] },
  Sender { text: "if ? then; !1; stop [this script v]; end; !2", at_once: [[1], [2]] },
  Sender { text: "if ? then; !1 and wait; end; !2", at_once: [[1], [2]], later: [[2]] },
  Sender { text: "!1; forever; !2; end", at_once: [[1, 2]], later: [[2]], looped: 2 },
  Sender { text: "!1; wait (1) secs; !2", at_once: [[1]], later: [[2]] },
  Sender { text: "wait (1) secs; !1; !2", at_once: [], later: [[1, 2]] },
  Sender { text: "wait (1) secs; !1 and wait; !2", at_once: [], later: [[1], [2]] },
  Sender {
    text: "wait (1) secs; !1; repeat (2); !2; end",
    at_once: [],
    later: [[1, 2], [2]],
    looped: 2,
  },
  Sender { text: "wait (1) secs; if ? then; !1; else; !2; end", at_once: [], later: [[1], [2]] },
]

// A `set` that only a loop starts isn't setting up, even for the scripts that start with it.
fn Sender.starts_race(self, pair: [Relay], messages: [Int]) -> Bool {
  sending = messages.map(sends => Relay { hears: 0, sends })
  once = sending.filter(relay => relay.sends != @looped)
  can_go_either_way(pair + sending) and orders(pair + once, [])[0].has(0)
}

test "they race just when one run of a script can start them in either order" {
  set_time_limit(120s)
  sender = each(senders)
  pair = [any_relay(), any_relay()]
  is_flag_script = each(true, false)
  blocks = sender.text
    .replace("?", "<mouse down?>")
    .replace("!1", "broadcast [1 v]")
    .replace("!2", "broadcast [2 v]")
  project = project_of(
    pair[0].text("set [a v] to (1)")
      + pair[1].text("wait until <<(a) = (0)> or <mouse down?>>")
      + "when flag clicked;"
      + if is_flag_script { blocks } else { "broadcast [3 v]; when I receive [3 v]; {blocks}" }
  )

  // By the time that a pause is over, the green flag's scripts have had their turns.
  late_pair = pair.map(relay => if relay.hears == 0 { Relay { hears: 9, sends: 0 } } else { relay })
  expect find_races(project, analyze(project)).has("a")
    == (can_go_either_way(pair)
      or sender.at_once.any(messages => sender.starts_race(pair, messages))
      or is_flag_script and sender.later.any(messages => sender.starts_race(late_pair, messages)))
}

test "a race is explained with its lines" {
  expect report_on(
    "when flag clicked; set [lives v] to (3); when flag clicked; say (lives); think (lives)"
  ) == """
    a: I found 1 thing to fix.

    1. These scripts are racing to get to "lives" first.
         line 2: set [lives v] to (3)
         line 4: say (lives)
         line 5: think (lives)
       They start together, so you can't be sure which one wins.
       It's set on line 2, but lines 4 and 5 might use its old value.
       Try this: Set "lives" in just one green flag script. Then have that script
       broadcast a message to start the others.
    """
  expect report_on("when flag clicked; set [a v] to (1); when flag clicked; set [a v] to (2)")
    .contains("It's set on lines 2 and 4, and only the last to run counts.")
}

const game_loop = "when green flag clicked; forever; broadcast [tick v] and wait; end"

test "a game loop's set isn't in a race, but a green flag's is" {
  follow = "when I receive [tick v]; set [x v] to (mouse x);; when I receive [tick v]; set x to (x)"
  expect report_on("{game_loop};; {follow}") == "a: Ka pai! I found nothing to fix."

  early = """
    when green flag clicked; set [lives v] to (3)

    when I receive [tick v]; if <(lives) = (0)> then; stop [all v]; end
    """
  expect report_on("{game_loop};; {early}") == """
    a: I found 1 thing to fix.

    1. These scripts are racing to get to "lives" first.
         line 7: set [lives v] to (3)
         line 10: if <(lives) = (0)> then
       They start together, so you can't be sure which one wins.
       It's set on line 7, but line 10 might use its old value.
       Try this: Set "lives" in just one green flag script. Then have that script
       broadcast a message to start the others.
    """
}
