import ./analysis { analyze }
import ./helpers { project_of }
import ./player { Game }

fn findings(text: Str) -> List<(Cause, List<Symptom>)> {
  project = project_of("when flag clicked; {text}")
  find_stuck(project, analyze(project)).map((cause, trouble) => (cause, trouble.symptoms))
}

fn causes(text: Str) -> List<Cause> { findings(text).map(((cause, _)) => cause) }

test "all that follows from one missing message is one thing to fix" {
  text = """
    wait until <(a) = (1)>; show
    when I receive [go v]; broadcast [next v]
    when I receive [GO v]
    when I receive [next v]; change [a v] by (1)
    """
  expect findings(text) == [
    (
      :nobody_sends("go"),
      [:never_ends(1), :never_runs(2), :never_starts(3), :never_starts(5), :never_starts(6)],
    ),
  ]
}

test "separate causes stay apart" {
  expect causes("stop [all v]; show;; hide; when I receive [a v]; when flag clicked; wait until <>")
    == [:stopped(1), :no_when_block(3), :nobody_sends("a"), :fixed_test(6)]
}

test "a sender after an endless loop is traced to the loop" {
  message = each("[go v]", "(answer)")
  expect findings("forever; end; broadcast {message}; when I receive [go v]; broadcast [go v]")
    == [(:endless_loop(1), [:never_runs(2), :never_starts(3)])]
}

test "a variable is blamed once, at its source" {
  expect causes(
    "set [a v] to (b); wait until <(a) = (1)>; when flag clicked; wait until <(b) > (5)>"
  ) == [:never_set("b")]
  expect causes("set [a v] to (2); if <(a) = (3)> then; show; end; wait until <(2) < (a)>")
    == [:wrong_values("a")]
  expect causes("set [a v] to (1); wait until <(a) < (b)>") == [:never_set("b")]
}

test "scripts that wait for each other are one circle" {
  text = each(
    "wait until <(a) = (1)>; set [a v] to (1)",
    "when I receive [a v]; broadcast [b v]; when I receive [b v]; broadcast [a v]",
    "wait until <(a) = (1)>; broadcast [b v]; when I receive [b v]; change [a v] by (1)",
    "broadcast [b v] and wait; set [a v] to (1); when I receive [b v]; wait until <(a) = (1)>",
  )
  expect causes(text) is [:circle(_)]
}

test "a loop with a way out isn't blamed for a wait" {
  waiter = "broadcast [go v] and wait; when I receive [go v]"
  expect causes("{waiter}; forever; end") == [:endless_loop(3)]
  expect causes("{waiter}; forever; if <(a) = (1)> then; stop [this script v]; end; end")
    == [:never_set("a")]
  expect causes("{waiter}; stop [all v]") == []
}

test "each script that can't start is reported just once" {
  set_time_limit(120s)
  for seed in 0..3000 {
    project = project_of(Game(seed).text())
    analysis = analyze(project)
    symptoms = find_stuck(project, analysis).values().flat_map(trouble => trouble.symptoms)
    for id, block in project.blocks {
      is_stuck = block.place is :top and not analysis.can_run(id)
      expect symptoms.count(symptom => symptom == :never_starts(id)) == if is_stuck { 1 } else { 0 }
    }
  }
}

test "sending a missing message starts its scripts, and stops nothing" (seed: u16) {
  text = Game(seed).text()
  project = project_of(text)
  before = analyze(project)
  for cause, _ in find_stuck(project, before) {
    :nobody_sends(key) = cause else continue
    mended = analyze(project_of("{text}; when flag clicked; broadcast [{key} v]"))
    expect project.receivers()[key].all(id => mended.can_run(id))
    expect mended.facts.has_all(before.facts)
  }
}

test "a script that waits for itself isn't reported, since its other sender may restart it" {
  expect causes("broadcast [a v]; when I receive [a v]; broadcast [a v] and wait") == []
}
