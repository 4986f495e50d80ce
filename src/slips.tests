// Hints about a name that's misspelled, or written in the wrong brackets.
import ./helpers { causes_in, explained, report_on }

test "a likely slip is pointed out" {
  expect explained("broadcast [strat v]; when I receive [start v]").details
    == [`Line 2 has "strat", which looks almost the same.`]
  expect explained(
    "broadcast [level1 v]; when I receive [level1 v]; when I receive [level2 v]"
  ).details == []
  expect explained("broadcast (go); when I receive [go v]").advice.contains("(go) means a variable")
  expect explained("change [Score v] by (1); wait until <(score) = (1)>").advice
    .contains(`called "Score"`)
  expect explained("change [score v] by (1); wait until <[score] = (1)>").advice
    .contains("Write (score)")
  expect explained("wait until <>").headline.contains("empty")
}

test "a variable's capital letter is a slip, and two different sets are a race" {
  text = """
    when green flag clicked; set [score v] to (0)

    when green flag clicked; set [score v] to (10)

    when this sprite clicked; wait until <(Score) = (10)>
    """
  expect report_on(text) == """
    a: I found 2 things to fix.

    1. Nothing sets or changes "Score", so it stays at 0.
         line 8: wait until <(Score) = (10)>
       Line 8 needs "Score" to be 10.
       Because of this:
       - The wait on line 8 never ends.
       Try this: Another variable is called "score". If you meant that one, use the
       same name everywhere.

    2. These scripts are racing to get to "score" first.
         line 2: set [score v] to (0)
         line 5: set [score v] to (10)
       They start together, so you can't be sure which one wins.
       It's set on lines 2 and 5, and only the last to run counts.
       Try this: Set "score" in just one green flag script. Then have that script
       broadcast a message to start the others.
    """
}

test "a hint gives an own variable's name as it's written, and never another sprite's" {
  own = ["go", "score", "Score", "a", "b"].map(
    name => "variable [{name} v] is for this sprite only"
  )
  kea = "sprite Kea; {own.join(";")}; when stage clicked"
  expect explained("{kea}; broadcast (go); when I receive [go v]").advice.contains(" (go) means")
  expect explained("{kea}; change [score v] by (1); wait until <[score] = (1)>").advice
    .contains("Write (score)")
  expect explained("{kea}; change [Score v] by (1); wait until <(score) = (1)>").advice
    .contains(`called "Kea: Score"`)
  unhinted = each(
    "change [a v] by (1); wait until <(b) = (1)>",
    "change [Score v] by (1); sprite Moa; when stage clicked; wait until <(score) = (1)>",
  )
  expect explained("{kea}; {unhinted}").advice.starts_with("Add a")
}

test "a circle points out a misspelled message" {
  text = """
    when green flag clicked; broadcast [strat v]

    when I receive [start v]; move (10) steps; wait (1) seconds; broadcast [start v]
    """
  expect report_on(text) == """
    a: I found 1 thing to fix.

    1. These blocks are waiting for each other, so none of them can go first.
         line 2: broadcast [strat v]
         line 4: when I receive [start v]
         line 7: broadcast [start v]
       Line 4 waits for its message.
       Line 7 would send it, but is stuck.
       Line 2 has "strat", which looks almost the same as "start".
       Because of this:
       - The script on line 4 never starts.
       Try this: Use "start" on line 2 too.
    """
}

fn hints(text: Str) -> List<Text> {
  explained(text).details.filter(detail => detail.contains("looks almost the same"))
}

test "a slip is pointed out however the scripts that it holds up send to each other" {
  set_time_limit(120s)
  names = ["menu", "start", "finish"]
  meant = each(names)
  var scripts = ""
  for heard in names {
    scripts += "; when I receive [{heard} v]"
    for sent in names {
      if each(true, false) { scripts += "; broadcast [{sent} v]" }
    }
  }

  // The slip has to be the only mistake.
  if causes_in("broadcast [{meant} v]{scripts}").is_empty() {
    text = "broadcast [{meant}x v]{scripts}"
    expect explained(text).blocks.has(1)
    expect hints(text) is [hint] and hint.starts_with("Line 2 has \"{meant}x\"")
  }
}

const replay = "when I receive [Start v]; broadcast [start v]"

test "a circle's one hint is for the earliest broadcast, and the message that's most like it" {
  expect hints("broadcast [sart v]; broadcast [st art v]; broadcast [sart v]; {replay}")
    == [`Line 2 has "sart", which looks almost the same as "Start".`]
  expect explained("""
    broadcast [level 2 v] and wait
    when I receive [level1 v]; broadcast [level2 v]
    when I receive [level2 v]; broadcast [level1 v]
    """).advice
    == `Use "level2" on line 2 too.`
}

test "a circle gets no hint that wouldn't start it" {
  text = each(
    "broadcast [stop v]; {replay}",
    "broadcast [strat v]; {replay}; when I receive [STRAT v]",
    "{replay}; broadcast [strat v]",
    "broadcast [finsh v]; {replay}; broadcast [finish v]; when I receive [finish v]",
  )
  expect hints(text) == []
}
