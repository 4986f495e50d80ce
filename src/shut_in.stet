// Finds the changes that are shut in: stuck only because an `if` or a `repeat until` that tests
// their own variable is never entered. They aren't meant to go first, so they make no circle.
import graph
import ./analysis { Analysis }
import ./expressions { Condition }
import ./project { BlockId, Project }
import ./rules { Fact, Rule }
import ./solver

// `gates` are the `if`s and loops. `writers` are the changes, and any `set` that's shut in too.
pub data ShutIn { gates: List<BlockId>, writers: List<BlockId> }

// Has just the variables with a change that's shut in.
pub fn find_shut_in(project: Project, analysis: Analysis) -> Map<Text, ShutIn> {
  var found = behind_own_tests(project, analysis)
  if found.is_empty() { return found }

  // Something else may hold a block up as well, such as a wait inside the loop.
  freed = solver.solve(analysis.rules + opening(project, Set.of(found.keys())))
  for _, edit shut in found { shut.writers.retain(id => freed.has(:reached(id))) }
  found.retain((_, shut) => shut.has_change(project))
  found
}

fn ShutIn.has_change(self, project: Project) -> Bool {
  @writers.any(id => project.blocks[id].action is :change(_, _))
}

// Whether the variable has no `set` anywhere, and all of its changes are shut in.
pub fn has_only_shut_in_changes(
  project: Project,
  shut_in: Map<Text, ShutIn>,
  variable: Str,
) -> Bool {
  shut = shut_in.get(variable) else return false
  project.writers(variable)
    .all(id => project.blocks[id].action is :change(_, _) and shut.writers.has(id))
}

// A part of a gate that's never entered, for want of one of this variable's values.
data ClosedPart { gate: BlockId, first: BlockId, variable: Text }

fn behind_own_tests(project: Project, analysis: Analysis) -> Map<Text, ShutIn> {
  closed = analysis.rules.flat_map(rule => closed_parts(project, analysis, rule))
  if closed.is_empty() { return Map() }

  var next = Map<Fact, List<Fact>>(), found = Map<Text, ShutIn>()
  for rule in analysis.rules {
    if rule.gives is :reached(_) | :sent(_) | :cloned(_) and not analysis.facts.has(rule.gives) {
      next.get_or_insert(rule.needs[0], []).push(rule.gives)
    }
  }

  for variable, parts in closed.group_by(part => part.variable) {
    behind =
      graph.reachable(parts.map(part => Fact.reached(part.first)), fact => next.get(fact) else [])
    writers = behind
      .filter_map(fact => if fact is :reached(id) { id } else { none })
      .filter(id => project.blocks[id].written_variable() == variable)
    shut = ShutIn { gates: parts.map(part => part.gate), writers }
    if shut.has_change(project) { found[variable] = shut }
  }

  found
}

fn closed_parts(project: Project, analysis: Analysis, rule: Rule) -> List<ClosedPart> {
  :reached(first) = rule.gives else return []
  [_, :outcome(gate, condition, is_true)] = rule.needs else return []
  if not analysis.can_run(gate) or project.blocks[gate].action is :repeat(_) { return [] }
  failing_variables(analysis, gate, condition, is_true)
    .map(variable => ClosedPart { gate, first, variable })
}

// The variables in the comparisons that keep the condition from coming out this way.
fn failing_variables(
  analysis: Analysis,
  at: BlockId,
  condition: Condition,
  is_true: Bool,
) -> List<Text> {
  if analysis.facts.has(:outcome(at, copy condition, is_true)) { return [] }
  match condition {
    :compare(test) => test.variables()
    :both(a, b) | :either(a, b) =>
      failing_variables(analysis, at, a, is_true) + failing_variables(analysis, at, b, is_true)
    :opposite(inner) => failing_variables(analysis, at, inner, not is_true)
    :sensed | :empty => []
  }
}

// Rules that let a script into each `if` and `repeat until` that tests one of the variables.
fn opening(project: Project, variables: Set<Text>) -> List<Rule> {
  var outcomes = List<Fact>()
  for id, block in project.blocks {
    if not block.reads.any(name => variables.has(name)) { continue }
    if block.action is :branch(condition) { outcomes.push(:outcome(id, condition, true)) }
    if block.action is :branch(condition) | :repeat_until(condition) {
      outcomes.push(:outcome(id, condition, false))
    }
  }

  outcomes.map(outcome => Rule { gives: outcome, needs: [] })
}
