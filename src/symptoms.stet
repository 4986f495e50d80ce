// Lists what's stuck, whatever its cause.
import graph
import ./analysis { Analysis }
import ./messages { message_key }
import ./project { BlockId, Project }
import ./rules { Fact }
import ./symptom_terms { can_stop_all, is_stuck, may_end_the_game, must_be_listed }
import ./values { Value }

pub type Symptom =
  | never_starts(BlockId)
  | never_ends(BlockId)
  | never_runs(BlockId)  // The first of the blocks that a script can't get to.

pub fn Symptom.block(self) -> BlockId {
  match self {
    :never_starts(id) | :never_ends(id) | :never_runs(id) => id
  }
}

pub fn Symptom.missing_fact(self) -> Fact {
  match self {
    :never_starts(id) | :never_runs(id) => :reached(id)
    :never_ends(id) => :finished(id)
  }
}

pub fn find_symptoms(project: Project, analysis: Analysis) -> List<Symptom> {
  claim every id, block in project.blocks {
    result.has(:never_starts(id)) == (block.place is :top and not analysis.can_run(id))
  }

  claim every symptom: Symptom {
    if must_be_listed(project, analysis, symptom) { result.count_of(symptom) == 1 }
  }

  claim every symptom: Symptom {
    result.count_of(symptom) <= if is_stuck(project, analysis, symptom) { 1 } else { 0 }
  }

  game_ending = game_ending_broadcasts(project, analysis)
  var symptoms = List<Symptom>()
  for id, block in project.blocks {
    invariant every symptom: Symptom {
      if symptom.block() < id and must_be_listed(project, analysis, symptom) {
        symptoms.count_of(symptom) == 1
      }
    }

    invariant every symptom: Symptom {
      symptoms.count_of(symptom)
        <= if symptom.block() < id and is_stuck(project, analysis, symptom) { 1 } else { 0 }
    }

    if analysis.can_run(id) {
      is_wait = block.action is :wait_until(_) | :repeat_until(_) | :broadcast(_, true)
      if is_wait and not analysis.can_finish(id) and not game_ending.has(id) {
        symptoms.push(:never_ends(id))
      }
    } else if block.previous() is some(previous) {
      if analysis.can_run(previous) { symptoms.push(:never_runs(id)) }
    } else {
      symptoms.push(:never_starts(id))
    }
  }

  symptoms
}

// Nobody is left waiting for a script that can run `stop all`, or that waits for one that can.
fn game_ending_broadcasts(project: Project, analysis: Analysis) -> Set<BlockId> {
  claim every id in result { may_end_the_game(project, analysis, id) }

  var stops = List<BlockId>()
  for id, block in project.blocks {
    invariant stops.is_empty() or can_stop_all(project, analysis)

    if block.action is :stop_all and analysis.can_run(id) { stops.push(id) }
  }

  if stops.is_empty() { return Set() }
  waiters = waiters_by_key(project, analysis)
  last_blocks = graph.reachable(stops, id => {
    :start(:message(heard)) = project.blocks[project.blocks[id].script].action else return []
    waiters.get(message_key(heard)) else []
  })

  Set.of(last_blocks.keys().filter(id => project.blocks[id].action is :broadcast(_, _)))
}

// For each message, the `broadcast and wait` blocks that can run and send it.
fn waiters_by_key(project: Project, analysis: Analysis) -> Map<Text, List<BlockId>> {
  var waiters = Map<Text, List<BlockId>>()
  for id, block in project.blocks {
    :broadcast(message, true) = block.action else continue
    if not analysis.can_run(id) { continue }
    possible: List<Value> = match message {
      :given(value) => [value]
      :variable(name) => analysis.values_at(project, id, name)
    }

    for value in possible {
      if value is :exactly(sent) { waiters.get_or_insert(message_key(sent), []).push(id) }
    }
  }

  waiters
}
