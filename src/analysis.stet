// Works out which blocks can ever run and which values can ever be assigned, both at once.
import ./project { BlockId, Project }
import ./rules { Fact, Rule, rules_of }
import ./solver
import ./values { Value }

pub data Analysis { rules: List<Rule>, facts: Set<Fact>, assigned: Map<Text, List<Value>> }

pub fn analyze(project: Project) -> Analysis {
  rules = rules_of(project)
  facts = solver.solve(rules)
  assigned = assigned_values(facts)
  Analysis { rules, facts, assigned }
}

fn assigned_values(facts: Set<Fact>) -> Map<Text, List<Value>> {
  var assigned = Map<Text, List<Value>>()
  for fact in facts {
    if fact is :assigned(variable, value) { assigned.get_or_insert(variable, []).push(value) }
  }

  assigned
}

pub fn Analysis.can_run(self, id: BlockId) -> Bool { @facts.has(:reached(id)) }

pub fn Analysis.can_finish(self, id: BlockId) -> Bool { @facts.has(:finished(id)) }

// The values that a block can find in a variable that it reads.
pub fn Analysis.values_at(self, project: Project, id: BlockId, variable: Str) -> List<Value> {
  start = project.starting_value(variable)
  assigned = @assigned.get(variable) else return [start]
  can_be_unset = @facts.has(:starts_unset(project.blocks[id].script, variable))
    and not project.is_set_before(id, variable)
  if can_be_unset or start is :anything { [start] + assigned } else { assigned }
}
