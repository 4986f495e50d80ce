import unicode
import ./helpers { analyze_after_flag, project_of, step_of }
import ./messages { message_key }
import ./model { Model }
import ./player { Game }
import ./variables

// Whether the block `show` can run. The text follows a green flag.
fn can_show(text: Str) -> Bool {
  (project, analysis) = analyze_after_flag(text)
  id = project.blocks.find_where(block => block.text == "show") else panic("there's no show")
  analysis.can_run(id)
}

test "a script starts only if its message can be sent" {
  expect can_show("broadcast [GO v]; when I receive [go v]; show")
  expect not can_show("broadcast [went v]; when I receive [go v]; show")
  expect not can_show("when I receive [go v]; broadcast [go v]; show")
  expect can_show("broadcast (answer); when I receive [go v]; show")
  expect can_show("set [a v] to [go]; broadcast (a); when I receive [go v]; show")
  expect not can_show("set [a v] to [no]; broadcast (a); when I receive [go v]; show")
  expect not can_show("; show")
}

test "a calculated number sends just the messages that spell a number" {
  sender = each(
    "change [a v] by (1); broadcast (a)",
    "set [a v] to (answer); change [a v] by (1); set [b v] to (0); change [b v] by (a); broadcast (b)",
    "broadcast (pick random (1) to (3))",
    "broadcast (pick random (1) to (levels))",
    "set [a v] to (pick random (low) to (high)); broadcast (a)",
  )
  heard = each("2", "-7.5", "1E3", "Infinity", "-infinity", "go", "level2", "2 3", "0x10")
  expect can_show("{sender}; when I receive [{heard} v]; show")
    == (heard is not "go" | "level2" | "2 3" | "0x10")
}

// All that these parts can be joined into, as far as a message of three letters can tell.
fn joinings(parts: [Str]) -> Set<Text> {
  var texts = Set<Text>.of([""])
  for part in parts {
    fillings: List<Text> = if part == "(x)" { short_texts() } else { [part[1..part.size - 1]] }
    texts = Set.of(texts.keys().flat_map(text => fillings.map(filling => text + filling)))
    texts.retain(text => message_key(text).size <= 3)
  }

  texts
}

fn short_texts() -> List<Text> {
  letters = ["", "a", "b", " "]
  Set.of(letters.flat_map(a => letters.flat_map(b => letters.map(c => "{a}{b}{c}")))).keys()
}

fn any_part() -> Str {
  each("(x)", "[]", "[ ]", "[a]", "[B]", "[a ]", "[ a]", "[a  b]")
}

test "a join sends just the messages that some filling of its other parts gives" {
  set_time_limit(120s)
  (a, b, c) = (any_part(), any_part(), any_part())
  (join, parts): (Text, List<Str>) = each(
    ("(join {a} (join {b} {c}))", [a, b, c]),
    ("(join (join {a} (x)) (join {b} (join (x) {c})))", [a, "(x)", b, "(x)", c]),
  )
  sent = Set.of(joinings(parts).map(text => message_key(text)))
  receivers = short_texts().map(name => "when I receive [{name}]")
  (project, analysis) = analyze_after_flag("broadcast {join}; {receivers.join(";")}")
  for key, scripts in project.receivers() {
    expect (key, analysis.can_run(scripts[0])) == (key, sent.has(key))
  }
}

test "a join's words ignore case, but not macrons" {
  sender = "broadcast (join [TŪ] (join (x) (2)))"
  expect can_show("{sender}; when I receive [tūī 2 v]; show")
  expect not can_show("{sender}; when I receive [" + each("tui 2", "tūī 3") + " v]; show")
}

test "any other calculation may send any message" {
  sender = each(
    "broadcast ((a) + (1))",
    "broadcast (letter (1) of (join [level] (a)))",
    "set [a v] to (join [level] (b)); broadcast (a)",
  )
  expect can_show("{sender}; when I receive [go v]; show")
}

test "a clone's script starts just when a block that can run may mean its sprite" {
  // The first sprite has no heading.
  headings = ["", "sprite Kea", "sprite Tūī", "stage"]
  maker = each(0..4)
  (target, meant): (Str, List<Int>) = each(
    ("[myself v]", [maker]),
    ("(Myself v)", [maker]),
    ("[Kea v]", [1]),
    ("[TŪĪ v]", [2]),
    ("[Tui v]", [0, 1, 2, 3]),
    ("(Kea)", [0, 1, 2, 3]),
    ("(join [K] [ea])", [0, 1, 2, 3]),
  )
  can_run = each(true, false)
  top = if can_run { "when flag clicked" } else { "when I receive [lost v]" }
  var text = ""
  for sprite, heading in headings {
    text += "{heading}; when I start as a clone;"
    if sprite == maker { text += "{top}; create clone of {target};" }
  }

  project = project_of(text)
  analysis = analyze(project)
  for sprite, block in project.blocks.filter(block => block.text == "when I start as a clone") {
    expect analysis.can_run(block.script) == (can_run and meant.has(sprite))
  }
}

test "a name that a heading has means no other sprite, whatever is under the heading" {
  (heading, name) = each(("sprite Ball", "Ball"), ("Sprite Tūī:", "TŪĪ"), ("stage", "Stage"))
  other = "{heading}; {each("", "// Later", "variable [a v] starts at (1)", "hide")}"
  is_named = each(true, false)
  target = if is_named { name } else { "Nobody" }
  cat = "sprite Cat; when flag clicked; create clone of [{target} v]; when I start as a clone; show"
  expect can_show(each("{cat}; {other}", "{other}; {cat}")) == not is_named
}

expect can_show("create clone of [Myself v]; sprite Myself; when I start as a clone; show")

test "a name is the same wherever it's written" {
  expect can_show(
    each(
      "broadcast [go v ]; when I receive [go v ]; show",
      "broadcast (go\u{a0}v); when I receive [go\u{a0}v]; show",
      "set [my\u{a0}score v] to (1); wait until <(my\u{a0}score) = (1)>; show",
      "set [score v] to (1); wait until <(score::variables) = (1)>; show",
      `set [a\:b v] to (1); wait until <(a\:b) = (1)>; show`,
      "set [a>b v] to (1); wait until <(a>b) = (1)>; show",
    )
  )
}

test "a block after an endless loop isn't a sender" {
  blocker = each(
    "forever; end",
    "repeat (2); forever; end; end",
    "set [a v] to (2); repeat (a); forever; end; end",
    "repeat (Infinity); end",
    "set [a v] to (Infinity); repeat (a); end",
    "repeat until <(a) = (1)>; end",
    "stop [this script v]",
    "if <mouse down?> then; forever; end; else; stop [all v]; end",
  )
  expect not can_show("{blocker}; broadcast [go v]; when I receive [go v]; show")
}

test "an endless loop that can be skipped holds nothing up" {
  expect can_show(
    each("if <mouse down?> then", "repeat (0)", "repeat (a)") + "; forever; end; end; show"
  )
}

test "a repeat ends unless its count has to be infinite" {
  expect can_show(
    each("repeat (answer)", "set [a v] to (pick random (1) to (Infinity)); repeat (a)")
      + "; end; show"
  )
}

test "scripts and values grow together" {
  rest = """
    when I receive [two v]; wait until <(b) = (7)>; show
    when stage clicked; wait until <(a) = (7)>; set [b v] to (a); broadcast [two v]
    when I receive [one v]; set [a v] to (7)
    """
  expect can_show("broadcast [one v]; {rest}")
  expect not can_show(rest)
}

test "a wait ends only if a possible value passes its test" {
  expect can_show(
    "forever; change [a v] by (1); end; when flag clicked; wait until <(a) = (9)>; show"
  )
  expect not can_show("set [a v] to (3); change [a v] by (1); wait until <(a) = (0)>; show")
  expect not can_show("set [a v] to (pick random (1) to (6)); wait until <(a) > (6)>; show")
  expect not can_show("wait until <<mouse down?> and <not <(a) = (b)>>>; show")
  expect can_show("wait until <<mouse down?> or <(a) = (1)>>; show")
  expect can_show("variable [a v] is a slider; wait until <(a) = (5)>; show")
}

test "a starting value doesn't count once every sender has replaced it" {
  game = "when I receive [on v]; broadcast [go v]; when I receive [go v]; wait until <(lives) = (0)>; show"
  expect not can_show("set [lives v] to (3); broadcast [on v]; {game}")
  expect can_show("broadcast [on v]; set [lives v] to (3); {game}")
  expect can_show(
    "set [lives v] to (3); broadcast [on v]; when stage clicked; broadcast [go v]; {game}"
  )
}

test "a message that a variable never holds brings no starting value with it" {
  expect not can_show("""
    set [lives v] to (3); broadcast [go v]
    when stage clicked; broadcast (a); forever; end; set [a v] to [go]
    when I receive [go v]; wait until <(lives) = (0)>; show
    """)
}

test "a sensor or a list isn't taken for a variable that nothing sets" {
  expect can_show(
    each(
      "next costume; wait until <(costume #) = (3)>; show",
      "ask [Ready?] and wait; wait until <(Answer) = [yes]>; show",
      "replace item (1) of [birds v] with [kea]; wait until <(birds) = [kea]>; show",
      "wait until <(birds :: list) = [kea]>; show",
    )
  )
}

// These are from the palettes of Scratch 2 and 3, whose blocks the catalog both has.
test "each round block with no slot may hold anything, in either case" {
  name = each(
    "x position",
    "y position",
    "direction",
    "costume #",
    "backdrop #",
    "backdrop name",
    "size",
    "volume",
    "tempo",
    "answer",
    "mouse x",
    "mouse y",
    "loudness",
    "timer",
    "days since 2000",
    "username",
    "language",
  )
  expect can_show("wait until <({each(copy name, unicode.upper(name))}) = (3)>; show")
}

test "whatever a list block names may hold anything, and nothing else does" {
  block = each(
    "add (a) to [birds v]",
    "delete (a) of [birds v]",
    "delete all of [birds v]",
    "insert (a) at (a) of [birds v]",
    "replace item (a) of [birds v] with (a)",
    "show list [birds v]",
    "hide list [birds v]",
  )
  expect can_show("wait until <(birds) = (3)>; show; {block}")
  expect not can_show("wait until <(a) = (3)>; show; {block}")
}

test "a child's own variable is still followed if only a capital tells it from a sensor" {
  own = each("set [Timer v] to (9)", "variable [Timer v] starts at (9)")
  expect not can_show("{own}; wait until <(Timer) = (3)>; show")
}

expect can_show("say (Answer); broadcast [Answer v]; when I receive (Answer); show")

test "a slider can be moved after it's set" {
  expect can_show("variable [a v] is a slider; set [a v] to (1); wait until <(a) = (5)>; show")

  project = project_of("variable [a v] is a slider; when flag clicked; set [a v] to (1); say (a)")
  expect analyze(project).values_at(project, 2, "a") == [:anything, :exactly("1")]
}

test "a slider that has a starting value is still a slider" {
  slider = "variable [a v] is a slider"
  start = "variable [a v] starts at (3)"
  expect can_show(each("{slider}; {start}", "{start}; {slider}") + "; wait until <(a) = (5)>; show")
}

test "broadcast and wait goes on only when its scripts can end" {
  waiter = "broadcast [go v] and wait; show"
  endless = "{waiter}; when I receive [go v]; hide; when I receive [go v]; forever; end"
  expect can_show(waiter)
  expect can_show("{waiter}; when I receive [go v]; repeat (2); hide; end")
  expect can_show("{waiter}; when I receive [go v]; forever; stop [this script v]; end")
  expect not can_show("{waiter}; when I receive [go v]; stop [all v]")
  expect not can_show(endless)

  stopper = "when stage clicked; stop [other scripts in sprite v]"
  expect can_show("{endless}; {stopper}")
  expect not can_show("{endless}; sprite Dog; {stopper}")
  expect can_show("{endless}; when stage clicked; broadcast " + each("[go v]", "(answer)"))
  expect can_show("create clone of [myself v]; when this sprite clicked; {endless}")
  expect not can_show("{endless}; create clone of [myself v]")
}

test "a clone ends a wait only if it could be running that very script" {
  spinner = "when I receive [go v]; forever; end"
  waiter = "broadcast [go v] and wait; show; {spinner}"
  cloner = "when this sprite clicked; create clone of"
  cat = "sprite Cat; when this sprite clicked; {waiter}"
  expect not can_show("{cat}; sprite Star; {cloner} " + each("[myself v]", "[Star v]"))
  expect can_show("{cat}; sprite Star; {cloner} " + each("[cat v]", "[Unheaded v]", "(answer)"))

  // The green flag deletes every clone.
  expect not can_show("{waiter}; {cloner} [myself v]")
}

test "blocks that change and compare the same variables share their rules" {
  scripts = List.filled_by(40, i => """
    when this sprite clicked; set [a v] to ({i}); set [b v] to (-{i})
    change [a v] by (b); change [b v] by (1); wait until <(a) = (b)>
    """)
  analysis = analyze(project_of(scripts.join(";")))
  pairs = analysis.assigned["a"].size * analysis.assigned["b"].size
  expect analysis.rules.size < 2 * pairs
}

test "whatever happens in play was found to be possible" {
  set_time_limit(120s)
  for seed in 0..2000 {
    game = Game(seed)
    project = project_of(game.text())
    analysis = analyze(project)
    for attempt in 0..5 {
      play = game.play(attempt)
      for id, block in project.blocks {
        if play.lines_run.has(block.line) { expect analysis.can_run(id) }
        if play.lines_passed.has(block.line) and block.action is not :branch(_) {
          expect analysis.can_finish(id)
        }
      }

      for (variable, number) in play.assigned {
        expect analysis.assigned[variable].any(value => covers(value, number))
      }
    }
  }
}

test "the checker allows just what its stated assumptions do" {
  set_time_limit(120s)
  for seed in 0..2000 {
    game = Game(seed)
    project = project_of(game.text())
    analysis = analyze(project)
    allowed = Model(game)
    for id, block in project.blocks {
      at = step_of(block)
      expect analysis.can_run(id) == allowed.runs(at)
      if block.action is :wait_until(_) | :repeat_until(_) | :broadcast(_, true) {
        expect analysis.can_finish(id) == allowed.ends_wait(at)
      }

      if not analysis.can_run(id) { continue }
      for variable in [0, 1].filter(index => block.used_variables().has("v{index}")) {
        possible = analysis.values_at(project, id, "v{variable}")
        expect Set.of(model.numbers.filter(number => possible.any(value => covers(value, number))))
          == allowed.numbers_at(at, variable)
      }
    }
  }
}

test "a clone's own variable starts with its parent's value" {
  kea = "sprite Kea; variable [a v] is for this sprite only"
  top = each("when I start as a clone", "when I receive [go v]")
  waiter = "{kea}; {top}; wait until <(a) = (0)>; show; when stage clicked"
  clone = "create clone of " + each("[myself v]", "[Kea v]", "(answer)")
  expect can_show("{waiter}; {clone}; set [a v] to (1); broadcast [go v]")
  expect not can_show("{waiter}; set [a v] to (1); {clone}; broadcast [go v]")

  // The message comes by way of another sprite, which may make the clone too.
  setter = "{waiter}; set [a v] to (1); broadcast [on v]; sprite Moa; when I receive [on v]"
  relay = "create clone of [Kea v]; broadcast [go v]"
  expect not can_show("{setter}; {relay}")
  expect not can_show("{setter}; {relay}; when stage clicked; create clone of [myself v]")
  expect can_show("{setter}; {relay}; when stage clicked; create clone of [Kea v]")
}

test "a clone's `set` doesn't reach the original" {
  expect can_show("""
    sprite Kea; variable [a v] is for this sprite only
    when stage clicked; create clone of [myself v]
    when I start as a clone; set [a v] to (1); broadcast [go v]
    when I receive [go v]; wait until <(a) = (0)>; show
    """)
}

test "an own variable is found to hold all that it does in any clone, and just what the model allows" {
  set_time_limit(120s)
  own = variables.own_key("Kea", "v1")
  for seed in 0..4000 {
    var game = Game(seed)
    game.has_own = true
    if not game.steps.has(:clone) { continue }

    project = project_of("sprite Kea; {game.text()}; variable [v1 v] is for this sprite only")
    analysis = analyze(project)
    allowed = Model(game)
    plays = List.filled_by(10, attempt => game.play(attempt))
    for id, block in project.blocks {
      at = step_of(block, lines_above: 1)
      played_line = block.line - 1  // The player's lines leave out the heading.
      expect analysis.can_run(id) == allowed.runs(at)
      if plays.any(play => play.lines_run.has(played_line)) { expect analysis.can_run(id) }
      if not analysis.can_run(id) or not block.used_variables().has(own) { continue }
      possible = analysis.values_at(project, id, own)
      for (line, number) in plays.flat_map(play => play.v1_found.keys()) {
        if line == played_line { expect possible.any(value => covers(value, number)) }
      }

      expect Set.of(model.numbers.filter(number => possible.any(value => covers(value, number))))
        == allowed.numbers_at(at, 1)
    }
  }
}

fn covers(value: Value, number: Int) -> Bool {
  match value {
    :exactly(text) => text == "{number}"
    :between(low, high) => (low else number) <= number <= (high else number)
    :fitting(_) | :anything => true
  }
}
