// Finds what's stuck, and gathers it by root cause.
import graph
import ./analysis { Analysis }
import ./break_ins { find_break_ins }
import ./expressions { Test }
import ./messages { message_key }
import ./project { BlockId, Project }
import ./rules { Fact }
import ./shut_in { ShutIn, find_shut_in, has_only_shut_in_changes }
import ./spelling
import ./tracing { Circle, Doubts, Root, Trace, trace_back }
import ./values { Value }

part listing

pub type Symptom =
  | never_starts(BlockId)
  | never_ends(BlockId)
  | never_runs(BlockId)  // The first of the blocks that a script can't get to.

pub fn Symptom.block(self) -> BlockId {
  match self {
    :never_starts(id) | :never_ends(id) | :never_runs(id) => id
  }
}

pub type Cause =
  | nobody_sends(key: Text)
  | nobody_clones(sprite: Text?)
  | no_when_block(BlockId)
  | endless_loop(BlockId)
  | stopped(BlockId)
  | given_no_value(variable: Text)        // It has no `set`, `change` or starting value.
  | only_shut_in_changes(variable: Text)  // It has no `set`, and its changes are all shut in.
  | wrong_values(variable: Text)
  | fixed_test(BlockId)
  | circle(List<Fact>)

// A test that never comes out the way that's needed.
pub data Unmet { at: BlockId, test: Test, is_true: Bool }

// A broadcast that seems meant to send a message that a circle waits for.
pub data Slip { at: BlockId, sent: Text, meant: Text }

// What follows from one cause.
pub data Trouble { symptoms: List<Symptom> = [], unmet: List<Unmet> = [], slip: Slip? = none }

// A stack is spare if it has no "when" block, and nothing else was traced to it.
pub fn Trouble.spare_stack(self, project: Project) -> BlockId? {
  [:never_starts(top)] = @symptoms else return none
  if project.blocks[top].action is :start(_) { none } else { top }
}

// The causes are in the order of their first symptoms.
pub fn find_stuck(project: Project, analysis: Analysis) -> Map<Cause, Trouble> {
  // Nothing that's stuck is lost or told twice, and nothing that can happen is called stuck.
  claim every symptom: Symptom {
    if must_be_listed(project, analysis, symptom) { times_listed(result, symptom) == 1 }
  }

  claim every symptom: Symptom {
    times_listed(result, symptom) <= if is_stuck(project, analysis, symptom) { 1 } else { 0 }
  }

  symptoms = find_symptoms(project, analysis)
  shut_in = find_shut_in(project, analysis)
  unheard =
    project.unheard_broadcasts(project.receivers()).filter(((_, id)) => analysis.can_run(id))
  (roots, root_indexes) =
    find_roots(project, analysis, shut_in, unheard, symptoms.map(symptom => missing_fact(symptom)))
  diagnoses = roots.map(root => Diagnosis {
    cause: cause_of(project, analysis, shut_in, root),
    unmet: unmet_test(root),
    slip: if root is :circle(circle) { earliest_slip(project, unheard, circle) } else { none },
  })

  gather(symptoms, diagnoses, root_indexes)
}

// Loose blocks are doubted from the start. A circle that gets no hint then gives way to a stack
// that would break into it. It's all traced again, since any other cause comes before that stack.
fn find_roots(
  project: Project,
  analysis: Analysis,
  shut_in: Map<Text, ShutIn>,
  unheard: [(Text, BlockId)],
  stuck: [Fact],
) -> (List<Root>, List<Int>) {
  var doubts = Doubts {}
  for id, block in project.blocks {
    may_free_change = block.action is :set(variable, _) and shut_in.has(variable)
    if project.is_loose(id) and not may_free_change { doubts.blocks.add(id) }
  }

  var traced = trace_past_shut_in(project, analysis, shut_in, edit doubts, stuck)

  // A change that's shut in makes no circle, so it stays with the loose `set` that would free it.
  shut_writers = Set.of(shut_in.values().flat_map(shut => shut.writers.map(id => Fact.reached(id))))
  var circles = traced.root_circles() + traced.circles_behind_stacks(project)
    .filter(circle => not circle.members.any(fact => shut_writers.has(fact)))

  // The stack that each stuck fact goes under, unless it has some other kind of cause.
  var stacks = stuck.map(fact => traced.stack_for(project, fact))
  loop {
    break_ins = find_break_ins(project, analysis, circles)
      .filter(found => earliest_slip(project, unheard, found.circle) is none)
    if break_ins.is_empty() { break }
    for found in break_ins {
      for fact in found.freed { doubts.freed_by[fact] = found.stack }
    }

    for at, held_by in traced.first_goals(stuck, break_ins.map(found => found.circle.path[0])) {
      if held_by is some(index) {
        stacks[at] = doubts.freed_by.get(stuck[at]) else break_ins[index].stack
      }
    }

    traced = trace_past_shut_in(project, analysis, shut_in, edit doubts, stuck)
    circles = traced.root_circles()
  }

  var root_indexes = List<Int>()
  for at, fact in stuck {
    blamed = if stacks[at] is some(top) and traced.stack_for(project, fact) is not none {
      Fact.reached(top)
    } else {
      fact
    }

    root_indexes.push(traced.root_indexes[blamed])
  }

  (traced.roots, root_indexes)
}

// A change that's shut in is doubted only once the trouble leads back to it or to its variable. If
// it leads on to a stuck `set`, even a loose one, freeing that will free the change too.
fn trace_past_shut_in(
  project: Project,
  analysis: Analysis,
  shut_in: Map<Text, ShutIn>,
  edit doubts: Doubts,
  stuck: [Fact],
) -> Trace {
  loop {
    traced = trace_back(project, analysis, doubts, stuck)
    if shut_in.is_empty() { return traced }
    more = with_more_doubts(project, analysis, shut_in, traced.roots, doubts)
    if more == doubts { return traced }
    doubts = more
  }
}

fn with_more_doubts(
  project: Project,
  analysis: Analysis,
  shut_in: Map<Text, ShutIn>,
  roots: [Root],
  take doubts: Doubts,
) -> Doubts {
  causes = Set.of(roots.map(root => cause_of(project, analysis, shut_in, root)))
  var circling = Set<Fact>()
  for root in roots {
    if root is :circle(circle) { circling.extend(circle.members) }
  }

  for variable, shut in shut_in {
    is_blamed = causes.has(:only_shut_in_changes(variable)) or causes.has(:wrong_values(variable))
    if is_blamed or shut.writers.any(id => circling.has(:reached(id))) {
      doubts.blocks.extend(shut.writers)
      for gate in shut.gates { doubts.tests.add((gate, variable)) }
    }

    // All of its failing tests are then one thing to fix, unless they wait for a real circle.
    if not is_blamed { continue }
    for id, block in project.blocks {
      if block.reads.has(variable) { doubts.tests.add((id, variable)) }
    }

    doubts.blocks.extend(
      project.writers(variable)
        .filter(id => not analysis.can_run(id) and not circling.has(:reached(id)))
    )
  }

  doubts
}

// What's wrong at one root.
data Diagnosis { cause: Cause, unmet: Unmet?, slip: Slip? }

fn unmet_test(root: Root) -> Unmet? {
  :lone(:outcome(at, :compare(test), is_true)) = root else return none
  Unmet { at, test, is_true }
}

fn awaited_messages(project: Project, circle: Circle) -> List<Text> {
  var names = Set<Text>()
  for fact in circle.members {
    if fact is :reached(id) and project.blocks[id].action is :start(:message(name)) {
      names.add(name)
    }
  }

  names.keys()
}

fn earliest_slip(project: Project, unheard: [(Text, BlockId)], circle: Circle) -> Slip? {
  awaited = awaited_messages(project, circle)
  for (sent, at) in unheard {
    if spelling.meant_by(sent, awaited) is some(meant) { return Slip { at, sent, meant } }
  }

  none
}

// `roots` has the index of each symptom's diagnosis.
fn gather(symptoms: [Symptom], diagnoses: [Diagnosis], roots: [Int]) -> Map<Cause, Trouble> {
  // Each symptom goes under its own cause and no other, so those with one cause are together.
  claim every index, symptom in symptoms {
    result.get(diagnoses[roots[index]].cause) is some(trouble) and trouble.symptoms.has(symptom)
  }

  claim every symptom: Symptom { times_listed(result, symptom) == symptoms.count_of(symptom) }
  claim every _, trouble in result { not trouble.symptoms.is_empty() }

  var troubles = Map<Cause, Trouble>()
  for index, symptom in symptoms {
    diagnosis = diagnoses[roots[index]]
    edit trouble = troubles.get_or_insert(diagnosis.cause, Trouble { slip: diagnosis.slip })
    trouble.symptoms.push(symptom)
    if diagnosis.unmet is some(unmet) { trouble.unmet.push_unique(unmet) }
  }

  troubles
}

fn find_symptoms(project: Project, analysis: Analysis) -> List<Symptom> {
  claim every id, block in project.blocks {
    result.has(:never_starts(id)) == (block.place is :top and not analysis.can_run(id))
  }

  claim every symptom: Symptom {
    if must_be_listed(project, analysis, symptom) { result.count_of(symptom) == 1 }
  }

  claim every symptom: Symptom {
    result.count_of(symptom) <= if is_stuck(project, analysis, symptom) { 1 } else { 0 }
  }

  game_ending = game_ending_broadcasts(project, analysis)
  var symptoms = List<Symptom>()
  for id, block in project.blocks {
    invariant every symptom: Symptom {
      if symptom.block() < id and must_be_listed(project, analysis, symptom) {
        symptoms.count_of(symptom) == 1
      }
    }

    invariant every symptom: Symptom {
      symptoms.count_of(symptom)
        <= if symptom.block() < id and is_stuck(project, analysis, symptom) { 1 } else { 0 }
    }

    if analysis.can_run(id) {
      is_wait = block.action is :wait_until(_) | :repeat_until(_) | :broadcast(_, true)
      if is_wait and not analysis.can_finish(id) and not game_ending.has(id) {
        symptoms.push(:never_ends(id))
      }
    } else if block.previous() is some(previous) {
      if analysis.can_run(previous) { symptoms.push(:never_runs(id)) }
    } else {
      symptoms.push(:never_starts(id))
    }
  }

  symptoms
}

// Nobody is left waiting for a script that can run `stop all`, or that waits for one that can.
fn game_ending_broadcasts(project: Project, analysis: Analysis) -> Set<BlockId> {
  claim every id in result { may_end_the_game(project, analysis, id) }

  var stops = List<BlockId>()
  for id, block in project.blocks {
    invariant stops.is_empty() or can_stop_all(project, analysis)

    if block.action is :stop_all and analysis.can_run(id) { stops.push(id) }
  }

  if stops.is_empty() { return Set() }
  waiters = waiters_by_key(project, analysis)
  last_blocks = graph.reachable(stops, id => {
    :start(:message(heard)) = project.blocks[project.blocks[id].script].action else return []
    waiters.get(message_key(heard)) else []
  })

  Set.of(last_blocks.keys().filter(id => project.blocks[id].action is :broadcast(_, _)))
}

// For each message, the `broadcast and wait` blocks that can run and send it.
fn waiters_by_key(project: Project, analysis: Analysis) -> Map<Text, List<BlockId>> {
  var waiters = Map<Text, List<BlockId>>()
  for id, block in project.blocks {
    :broadcast(message, true) = block.action else continue
    if not analysis.can_run(id) { continue }
    possible: List<Value> = match message {
      :given(value) => [value]
      :variable(name) => analysis.values_at(project, id, name)
    }

    for value in possible {
      if value is :exactly(sent) { waiters.get_or_insert(message_key(sent), []).push(id) }
    }
  }

  waiters
}

fn missing_fact(symptom: Symptom) -> Fact {
  match symptom {
    :never_starts(id) | :never_runs(id) => :reached(id)
    :never_ends(id) => :finished(id)
  }
}

fn cause_of(project: Project, analysis: Analysis, shut_in: Map<Text, ShutIn>, root: Root) -> Cause {
  match root {
    :circle(circle) => :circle(circle.path)
    :lone(:reached(id)) => match project.blocks[id].action {
      :start(:message(name)) => :nobody_sends(message_key(name))
      :start(:clone) => :nobody_clones(project.blocks[id].sprite)
      else => :no_when_block(id)
    }
    :lone(:finished(id)) => if project.blocks[id].action is :forever | :repeat(_) {
      :endless_loop(id)
    } else {
      :stopped(id)
    }
    :lone(:outcome(_, :compare(test), _)) if test.left is :variable(_) =>
      variable_cause(project, analysis, shut_in, test.variables())
    :lone(:outcome(at, _, _)) => :fixed_test(at)
    :lone(_) => panic("any other fact has a way that leads further")
  }
}

// A variable that's never given a value is blamed first, among these and those that their values
// come from.
fn variable_cause(
  project: Project,
  analysis: Analysis,
  shut_in: Map<Text, ShutIn>,
  tested: [Text],
) -> Cause {
  feeding = graph.reachable(
    tested,
    variable => project.writers(variable)
      .filter(id => analysis.can_run(id))
      .flat_map(id => project.blocks[id].reads),
  )
  if feeding.keys().first_where(variable => project.gives_no_value(variable)) is some(found) {
    return :given_no_value(found)
  }

  original = original_of(project, tested[0])
  for variable in feeding.keys() + [original] {
    if has_only_shut_in_changes(project, shut_in, variable) {
      return :only_shut_in_changes(variable)
    }
  }

  :wrong_values(original)
}

// Follows a chain of copies. If that leads to a ring, or to a variable that's given no value,
// there's no original to blame, so the variable stands for itself.
fn original_of(project: Project, variable: Text) -> Text {
  var original = variable, copies = Set<Text>()
  while project.copied_from(original) is some(source) {
    if not copies.add(original) { return variable }
    original = source
  }

  if project.gives_no_value(original) { variable } else { original }
}
