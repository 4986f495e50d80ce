import ./analysis { analyze }
import ./helpers { causes_in, project_of, step_of, symptoms_by_cause }
import ./model { Model }
import ./planted { Link, Mistake, Plan }
import ./player { Game }

test "all that follows from one missing message is one thing to fix" {
  text = """
    wait until <(a) = (1)>; show
    when I receive [go v]; broadcast [next v]
    when I receive [GO v]
    when I receive [next v]; change [a v] by (1)
    """
  expect symptoms_by_cause(text) == [
    (
      :nobody_sends("go"),
      [:never_ends(1), :never_runs(2), :never_starts(3), :never_starts(5), :never_starts(6)],
    ),
  ]
}

test "separate causes stay apart" {
  expect causes_in(
    "stop [all v]; show;; hide; when I receive [a v]; when flag clicked; wait until <>"
  ) == [:stopped(1), :no_when_block(3), :nobody_sends("a"), :fixed_test(6)]
}

test "a sender after an endless loop is traced to the loop" {
  message = each("[go v]", "(answer)")
  expect symptoms_by_cause(
    "forever; end; broadcast {message}; when I receive [go v]; broadcast [go v]"
  ) == [(:endless_loop(1), [:never_runs(2), :never_starts(3)])]
}

test "a variable is blamed once, at its source" {
  expect causes_in(
    "set [a v] to (b); wait until <(a) = (1)>; when flag clicked; wait until <(b) > (5)>"
  ) == [:given_no_value("b")]
  expect causes_in("set [a v] to (2); if <(a) = (3)> then; show; end; wait until <(2) < (a)>")
    == [:wrong_values("a")]
  expect causes_in("set [a v] to (1); wait until <(a) < (b)>") == [:given_no_value("b")]
}

test "a variable isn't called forgotten if it's declared, or feeds only a block that can't run" {
  expect causes_in("variable [a v] starts at (3); wait until <(a) = (1)>") == [:wrong_values("a")]
  expect causes_in("set [a v] to (2); wait until <(a) = (1)>; set [a v] to (b)")
    == [:wrong_values("a")]
}

test "a repeat whose count is never above 0 holds up its blocks" {
  rest = "broadcast [go v]; end; show; when I receive [go v]"
  expect symptoms_by_cause("repeat (steps); {rest}")
    == [(:given_no_value("steps"), [:never_runs(2), :never_starts(4)])]
  expect causes_in("repeat (0); {rest}") == [:fixed_test(1)]
  expect causes_in("change [steps v] by (-1); repeat (steps); {rest}") == [:wrong_values("steps")]
  expect causes_in("repeat (steps); change [steps v] by (1); end") is [:circle(_)]
}

test "a loop with a way out isn't blamed for a wait" {
  waiter = "broadcast [go v] and wait; when I receive [go v]"
  expect causes_in("{waiter}; forever; end") == [:endless_loop(3)]
  expect causes_in("{waiter}; forever; if <(a) = (1)> then; stop [this script v]; end; end")
    == [:given_no_value("a")]
  expect causes_in("{waiter}; stop [all v]") == []
}

test "a wait is traced to the first loop that holds it up, and not to a missing restart" {
  spinning = "broadcast [go v] and wait; when I receive [go v]; forever; end"
  expect causes_in("{spinning}; forever; end") == [:endless_loop(3)]
  expect causes_in("{spinning}; when I receive [lost v]; broadcast [go v]")
    == [:endless_loop(3), :nobody_sends("lost")]
}

test "a wait for the end of the game isn't endless, even if a variable holds its message" {
  waiter = "broadcast (a) and wait; when I receive [over v]; stop [all v]"
  spinner = "when I receive [spin v]; forever; end"
  expect causes_in("set [a v] to [Over]; {waiter}") == []
  expect causes_in("set [a v] to [spin]; broadcast [over v]; {waiter}; {spinner}")
    == [:endless_loop(7)]
}

test "a wait for a script that waits for the end of the game isn't endless" {
  expect causes_in("""
    broadcast [play v] and wait
    when I receive [play v]; move (10) steps; broadcast [over v] and wait
    when I receive [over v]; stop [all v]
    """)
    == []
}

test "a wait for the end of the game that can't be reached excuses nothing" {
  expect symptoms_by_cause("""
    broadcast [play v] and wait
    when I receive [play v]; forever; end; broadcast [over v] and wait
    when I receive [over v]; stop [all v]
    when stage clicked; broadcast [over v]
    """)
    == [(:endless_loop(3), [:never_ends(1), :never_runs(4)])]
}

test "a stop is blamed only if it keeps some block from running" {
  bodies = [
    "broadcast [1 v] and wait",
    "broadcast [2 v] and wait",
    "set [a v] to (3); broadcast (a) and wait",
    "if <mouse down?> then; broadcast [2 v] and wait; else; stop [all v]; end",
    "broadcast [3 v]",
    "stop [all v]",
    "stop [this script v]; show",
  ]
  scripts = [1, 2, 3].map(message => "when I receive [{message} v]; {each(bodies)}")
  for (cause, symptoms) in symptoms_by_cause("broadcast [1 v] and wait; {scripts.join(";")}") {
    if cause is :stopped(_) { expect symptoms.any(symptom => symptom is :never_runs(_)) }
  }
}

test "each stuck script, wait and block is listed just once, and nothing else is" {
  set_time_limit(120s)
  for seed in 0..3000 {
    game = Game(seed)
    project = project_of(game.text())
    allowed = Model(game)
    var expected = Set<Symptom>()
    for id, block in project.blocks {
      at = step_of(block)
      is_wait = block.text.contains("until") or block.text.ends_with("and wait")
      if allowed.runs(at) {
        if is_wait and not allowed.ends_wait(at) and not allowed.waits_for_game_over(at) {
          expected.add(:never_ends(id))
        }
      } else if block.text.starts_with("when") {
        expected.add(:never_starts(id))
      } else if block.previous() is some(above) and allowed.runs(step_of(project.blocks[above])) {
        expected.add(:never_runs(id))
      }
    }

    listed = find_stuck(project, analyze(project)).values().flat_map(trouble => trouble.symptoms)
    expect Set.of(listed) == expected
    expect listed.size == expected.size
  }
}

test "sending a missing message starts its scripts, and stops nothing" (seed: u16) {
  text = Game(seed).text()
  project = project_of(text)
  before = analyze(project)
  for cause, _ in find_stuck(project, before) {
    :nobody_sends(key) = cause else continue
    mended = analyze(project_of("{text}; when flag clicked; broadcast [{key} v]"))
    expect project.receivers()[key].all(id => mended.can_run(id))
    expect mended.facts.has_all(before.facts)
  }
}

test "a sprite with messages and variables of its own changes nothing for another" {
  set_time_limit(120s)
  star = """
    sprite Star; when flag clicked; create clone of [{each("myself", "Star")} v]
    when I start as a clone; set [own v] to (1); broadcast [own v] and wait
    when I receive [own v]; stop [other scripts in sprite v]; delete this clone
    """
  for seed in 0..500 {
    kiwi = "sprite Kiwi; {Game(seed).text().replace("flag", "this sprite")}"
    alone = project_of(kiwi)
    together = project_of("{kiwi}; {star}")
    expect find_stuck(together, analyze(together)) == find_stuck(alone, analyze(alone))
  }
}

test "a script that waits for itself isn't reported, since its other sender may restart it" {
  expect causes_in("broadcast [a v]; when I receive [a v]; broadcast [a v] and wait") == []
}

type Mistakes = List<Mistake> where 1 <= it.size <= 4
type Links = List<(Link, u8)> where it.size <= 12

fn is_blamed(project: Project, cause: Cause, mistake: Mistake, index: Int) -> Bool {
  match mistake {
    :unsent_message => cause == :nobody_sends("lost{index}")
    :unmade_clone => cause == :nobody_clones("{index}")
    :loose_blocks => cause is :no_when_block(id) and project.blocks[id].text == "hide"
    :forever_loop => cause is :endless_loop(id) and project.blocks[id].text == "forever"
    :early_stop => cause is :stopped(id) and project.blocks[id].text.starts_with("stop")
    :given_no_value => cause == :given_no_value("y{index}")
    :only_shut_in_changes => cause == :only_shut_in_changes("x{index}")
    :wrong_number | :wrong_original | :wrong_set => cause == :wrong_values("x{index}")
    :empty_test => cause is :fixed_test(id) and project.blocks[id].text == "if <> then"
    :word_for_number => cause is :fixed_test(id) and project.blocks[id].text.contains("[x{index}]")
    :message_circle | :clone_circle | :value_circle => cause is :circle(_)
  }
}

// Mends the mistakes one at a time. Each that's left has to be one thing to fix, with all that's
// stuck in its sprite and nothing from another.
fn expect_one_thing_each(mistakes: [Mistake], links: [(Link, u8)], seed: Int) {
  var plan = Plan(mistakes, links)
  for mended in 0..=mistakes.size {
    project = project_of(plan.text(seed))
    analysis = analyze(project)
    troubles = find_stuck(project, analysis)
    expect troubles.size == mistakes.size - mended
    for index in mended..mistakes.size {
      expect troubles.any(
        (cause, trouble) => is_blamed(project, cause, mistakes[index], index)
          and trouble.symptoms.all(
            symptom => symptom is :never_starts(id) | :never_ends(id) | :never_runs(id)
              and sprite_of(project, id) == index
          )
      )
    }

    for id, block in project.blocks {
      if block.text == "show" {
        expect analysis.can_run(id) == (sprite_of(project, id) < mended)
      }
    }

    if mended < mistakes.size { plan.mend(mended) }
  }
}

fn sprite_of(project: Project, id: BlockId) -> Int {
  name = project.blocks[id].sprite else panic("each sprite has a heading")
  name.cut(' ').0.to_int() else panic("each sprite's name begins with a number")
}

test "each kind of mistake is traced through each pair of links" {
  set_time_limit(120s)
  expect_one_thing_each([each(Mistake.all)], [(each(Link.all), 0), (each(Link.all), 1)], 0)
}

test "each mistake is one thing to fix, until it's mended" (
  mistakes: Mistakes,
  links: Links,
  seed: u8,
) {
  expect_one_thing_each(mistakes, links, seed)
}
