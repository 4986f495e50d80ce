// Which cause is found for one mistake.
import ./analysis { analyze }
import ./helpers { causes_in, project_of, symptoms_by_cause }
import ./player { Game }
import ./stuck { find_stuck }

test "a sender after an endless loop is traced to the loop" {
  message = each("[go v]", "(answer)")
  expect symptoms_by_cause(
    "forever; end; broadcast {message}; when I receive [go v]; broadcast [go v]"
  ) == [(:endless_loop(1), [:never_runs(2), :never_starts(3)])]
}

test "a loop with a way out isn't blamed for a wait" {
  waiter = "broadcast [go v] and wait; when I receive [go v]"
  expect causes_in("{waiter}; forever; end") == [:endless_loop(3)]
  expect causes_in("{waiter}; forever; if <(a) = (1)> then; stop [this script v]; end; end")
    == [:given_no_value("a")]
  expect causes_in("{waiter}; stop [all v]") == []
}

test "a wait is traced to the first loop that holds it up, and not to a missing restart" {
  spinning = "broadcast [go v] and wait; when I receive [go v]; forever; end"
  expect causes_in("{spinning}; forever; end") == [:endless_loop(3)]
  expect causes_in("{spinning}; when I receive [lost v]; broadcast [go v]")
    == [:endless_loop(3), :nobody_sends("lost")]
}

test "a stop is blamed only if it keeps some block from running" {
  bodies = [
    "broadcast [1 v] and wait",
    "broadcast [2 v] and wait",
    "set [a v] to (3); broadcast (a) and wait",
    "if <mouse down?> then; broadcast [2 v] and wait; else; stop [all v]; end",
    "broadcast [3 v]",
    "stop [all v]",
    "stop [this script v]; show",
  ]
  scripts = [1, 2, 3].map(message => "when I receive [{message} v]; {each(bodies)}")
  for (cause, symptoms) in symptoms_by_cause("broadcast [1 v] and wait; {scripts.join(";")}") {
    if cause is :stopped(_) { expect symptoms.any(symptom => symptom is :never_runs(_)) }
  }
}

test "a variable is blamed once, at its source" {
  expect causes_in(
    "set [a v] to (b); wait until <(a) = (1)>; when flag clicked; wait until <(b) > (5)>"
  ) == [:given_no_value("b")]
  expect causes_in("set [a v] to (2); if <(a) = (3)> then; show; end; wait until <(2) < (a)>")
    == [:wrong_values("a")]
  expect causes_in("set [a v] to (1); wait until <(a) < (b)>") == [:given_no_value("b")]
}

test "a variable with no set isn't blamed for that if it's declared, or feeds only a stuck block" {
  expect causes_in("variable [a v] starts at (3); wait until <(a) = (1)>") == [:wrong_values("a")]
  expect causes_in("set [a v] to (2); wait until <(a) = (1)>; set [a v] to (b)")
    == [:wrong_values("a")]
}

test "a repeat whose count is never above 0 holds up its blocks" {
  rest = "broadcast [go v]; end; show; when I receive [go v]"
  expect symptoms_by_cause("repeat (steps); {rest}")
    == [(:given_no_value("steps"), [:never_runs(2), :never_starts(4)])]
  expect causes_in("repeat (0); {rest}") == [:fixed_test(1)]
  expect causes_in("change [steps v] by (-1); repeat (steps); {rest}") == [:wrong_values("steps")]
  expect causes_in("repeat (steps); change [steps v] by (1); end") is [:circle(_)]
}

test "sending a missing message starts its scripts, and stops nothing" (seed: u16) {
  text = Game(seed).text()
  project = project_of(text)
  before = analyze(project)
  for cause, _ in find_stuck(project, before) {
    :nobody_sends(key) = cause else continue
    mended = analyze(project_of("{text}; when flag clicked; broadcast [{key} v]"))
    expect project.receivers()[key].all(id => mended.can_run(id))
    expect mended.facts.has_all(before.facts)
  }
}
