// Works out which blocks can ever run and which values can ever be assigned, both at once.
import ./project { BlockId, Project }
import ./rules { Fact, Rule, rules_of }
import ./solver
import ./values { Value }

pub data Analysis { rules: List<Rule>, facts: Set<Fact>, assigned: Map<Text, List<Value>> }

pub fn analyze(project: Project) -> Analysis {
  rules = rules_of(project)
  facts = solver.solve(rules)
  assigned = assigned_values(facts)
  Analysis { rules, facts, assigned }
}

fn assigned_values(facts: Set<Fact>) -> Map<Text, List<Value>> {
  var assigned = Map<Text, List<Value>>()
  for fact in facts {
    if fact is :assigned(variable, value) { assigned.get_or_insert(variable, []).push(value) }
  }

  assigned
}

pub fn Analysis.can_run(self, id: BlockId) -> Bool { @facts.has(:reached(id)) }

pub fn Analysis.can_finish(self, id: BlockId) -> Bool { @facts.has(:finished(id)) }
