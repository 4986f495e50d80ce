// Works out which blocks can ever run and which values can ever be assigned, both at once.
import ./analysis_terms {
  assigns_all, can_assign, can_come_out, ends_if_it_can, has_cloner, has_sender,
}
import ./fact_terms { have_reasons, outcome_is_possible, start_has_a_source, value_has_a_source }
import ./project { BlockId, Project }
import ./rules { Fact, Rule, rules_of }
import ./solver
import ./values { Value }

pub data Analysis { rules: List<Rule>, facts: Set<Fact>, assigned: Map<Text, List<Value>> }

pub fn analyze(project: Project) -> Analysis {
  // A script can start if the player can start it.
  claim every id, block in project.blocks {
    if block.place is :top and block.action is :start(:flag | :event) { result.can_run(id) }
  }

  // A receiver can start just when a broadcast that can run can send its message. One that reads a
  // variable sends each message that the variable can hold, and no other.
  claim every id, block in project.blocks {
    if block.place is :top and block.action is :start(:message(name)) {
      result.can_run(id) == has_sender(project, result.facts, name)
    }
  } by {
    start_has_a_source(project, result.facts, id)
  }

  // A clone's script can start just when a `create clone` that may mean its sprite can run.
  claim every id, block in project.blocks {
    if block.place is :top and block.action is :start(:clone) {
      result.can_run(id) == has_cloner(project, result.facts, block.sprite)
    }
  } by {
    start_has_a_source(project, result.facts, id)
  }

  // The block after a `forever` or a `stop` can't run, and nor can one after a block that can't.
  claim every id, block in project.blocks {
    if result.can_run(id) and block.place is :after(previous) {
      project.blocks[previous].action is not :forever | :stop_all | :stop_script
    }
  }

  claim every id, block in project.blocks {
    if result.can_run(id) and block.previous() is some(previous) { result.can_run(previous) }
  }

  // Nor can the block after one that doesn't end. A `repeat until` or a `wait until` ends only if
  // its test can be true.
  claim every id, block in project.blocks {
    if result.can_run(id) and block.place is :after(previous) { result.can_finish(previous) }
  }

  claim every id, block in project.blocks {
    if block.action is :wait_until(condition) | :repeat_until(condition) and result.can_finish(id) {
      can_come_out(project, result.facts, id, condition, true)
    }
  } by {
    if block.condition() is some(tested) {
      outcome_is_possible(project, result.facts, id, tested, true)
    }
  }

  // One that's reached does end if its test can be true.
  claim every id in 0..project.blocks.size { ends_if_it_can(project, result.facts, id) }

  // A value is assigned only by a block that can run, from values that it can find in its slots.
  claim every variable: Text, value: Value {
    if result.facts.has(:assigned(variable, value)) {
      any id: BlockId {
        result.can_run(id) and can_assign(project, result.facts, id, variable, value)
      }
    }
  } by {
    value_has_a_source(project, result.facts, variable, value)
  }

  // Each such value is assigned.
  claim every id in 0..project.blocks.size { assigns_all(project, result.facts, id) }

  rules = rules_of(project)
  facts = solver.solve(rules)
  prove have_reasons(project, facts)
  assigned = assigned_values(facts)
  Analysis { rules, facts, assigned }
}

fn assigned_values(facts: Set<Fact>) -> Map<Text, List<Value>> {
  var assigned = Map<Text, List<Value>>()
  for fact in facts {
    if fact is :assigned(variable, value) { assigned.get_or_insert(variable, []).push(value) }
  }

  assigned
}

pub fn Analysis.can_run(self, id: BlockId) -> Bool { @facts.has(:reached(id)) }

pub fn Analysis.can_finish(self, id: BlockId) -> Bool { @facts.has(:finished(id)) }

// The values that a block can find in a variable that it reads.
pub fn Analysis.values_at(self, project: Project, id: BlockId, variable: Str) -> List<Value> {
  start = project.starting_value(variable)
  assigned = @assigned.get(variable) else return [start]
  can_be_unset = @facts.has(:starts_unset(project.blocks[id].script, variable))
    and not project.is_set_before(id, variable)
  if can_be_unset or start is :anything { [start] + assigned } else { assigned }
}
