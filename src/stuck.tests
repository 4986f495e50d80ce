// That one mistake is one thing to fix, however much it holds up.
import ./analysis { analyze }
import ./helpers { causes_in, project_of, symptoms_by_cause }
import ./planted { Link, Mistake, Plan }
import ./player { Game }

test "all that follows from one missing message is one thing to fix" {
  text = """
    wait until <(a) = (1)>; show
    when I receive [go v]; broadcast [next v]
    when I receive [GO v]
    when I receive [next v]; change [a v] by (1)
    """
  expect symptoms_by_cause(text) == [
    (
      :nobody_sends("go"),
      [:never_ends(1), :never_runs(2), :never_starts(3), :never_starts(5), :never_starts(6)],
    ),
  ]
}

test "separate causes stay apart" {
  expect causes_in(
    "stop [all v]; show;; hide; when I receive [a v]; when flag clicked; wait until <>"
  ) == [:stopped(1), :no_when_block(3), :nobody_sends("a"), :fixed_test(6)]
}

test "a sprite with messages and variables of its own changes nothing for another" {
  set_time_limit(120s)
  star = """
    sprite Star; when flag clicked; create clone of [{each("myself", "Star")} v]
    when I start as a clone; set [own v] to (1); broadcast [own v] and wait
    when I receive [own v]; stop [other scripts in sprite v]; delete this clone
    """
  for seed in 0..500 {
    kiwi = "sprite Kiwi; {Game(seed).text().replace("flag", "this sprite")}"
    alone = project_of(kiwi)
    together = project_of("{kiwi}; {star}")
    expect find_stuck(together, analyze(together)) == find_stuck(alone, analyze(alone))
  }
}

type Mistakes = List<Mistake> where 1 <= it.size <= 4
type Links = List<(Link, u8)> where it.size <= 12

fn is_blamed(project: Project, cause: Cause, mistake: Mistake, index: Int) -> Bool {
  match mistake {
    :unsent_message => cause == :nobody_sends("lost{index}")
    :unmade_clone => cause == :nobody_clones("{index}")
    :loose_blocks => cause is :no_when_block(id) and project.blocks[id].text == "hide"
    :forever_loop => cause is :endless_loop(id) and project.blocks[id].text == "forever"
    :early_stop => cause is :stopped(id) and project.blocks[id].text.starts_with("stop")
    :given_no_value => cause == :given_no_value("y{index}")
    :only_shut_in_changes => cause == :only_shut_in_changes("x{index}")
    :wrong_number | :wrong_original | :wrong_set => cause == :wrong_values("x{index}")
    :empty_test => cause is :fixed_test(id) and project.blocks[id].text == "if <> then"
    :word_for_number => cause is :fixed_test(id) and project.blocks[id].text.contains("[x{index}]")
    :message_circle | :clone_circle | :value_circle => cause is :circle(_)
  }
}

// Mends the mistakes one at a time. Each that's left has to be one thing to fix, with all that's
// stuck in its sprite and nothing from another.
fn expect_one_thing_each(mistakes: [Mistake], links: [(Link, u8)], seed: Int) {
  var plan = Plan(mistakes, links)
  for mended in 0..=mistakes.size {
    project = project_of(plan.text(seed))
    analysis = analyze(project)
    troubles = find_stuck(project, analysis)
    expect troubles.size == mistakes.size - mended
    for index in mended..mistakes.size {
      expect troubles.any(
        (cause, trouble) => is_blamed(project, cause, mistakes[index], index)
          and trouble.symptoms.all(
            symptom => symptom is :never_starts(id) | :never_ends(id) | :never_runs(id)
              and sprite_of(project, id) == index
          )
      )
    }

    for id, block in project.blocks {
      if block.text == "show" {
        expect analysis.can_run(id) == (sprite_of(project, id) < mended)
      }
    }

    if mended < mistakes.size { plan.mend(mended) }
  }
}

fn sprite_of(project: Project, id: BlockId) -> Int {
  name = project.blocks[id].sprite else panic("each sprite has a heading")
  name.cut(' ').0.to_int() else panic("each sprite's name begins with a number")
}

test "each kind of mistake is traced through each pair of links" {
  set_time_limit(120s)
  expect_one_thing_each([each(Mistake.all)], [(each(Link.all), 0), (each(Link.all), 1)], 0)
}

test "each mistake is one thing to fix, until it's mended" (
  mistakes: Mistakes,
  links: Links,
  seed: u8,
) {
  expect_one_thing_each(mistakes, links, seed)
}
