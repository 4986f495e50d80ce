// Finds variables whose use at start-up depends on which script goes first.
import ./analysis { Analysis }
import ./expressions { Condition, Input, Test }
import ./project { BlockId, Project }
import ./startup { Startup, Step }
import ./values { Value }

// The blocks that race over one variable. `users` may get to it before `setters` have.
pub data Race { setters: Set<BlockId> = Set(), users: Set<BlockId> = Set() }

pub fn find_races(project: Project, analysis: Analysis) -> Map<Text, Race> {
  beginning = Startup(project, analysis)
  var races = Map<Text, Race>()
  beginning.each_launch(project, launch => {
    setters = launch.starts
      .flat_map(start => lasting_setters(project, beginning.openings[start]))
      .group_by(setter => setter.variable)
    for variable, rivals in setters {
      for setter in rivals {
        if rivals.any(
          rival => launch.can_swap(setter.script, rival.script) and disagree(setter, rival)
        ) {
          races.get_or_insert(variable, Race {}).setters.add(setter.step.block)
        }
      }
    }

    for step in launch.starts.flat_map(start => beginning.openings[start]) {
      for variable in variables_relied_on(project, step) {
        rivals = setters.get(variable) else continue
        risks = risks_of(project, analysis, step, variable)
        rival = rivals.first_where(
          setter => launch.can_swap(setter.script, project.blocks[step.block].script)
            and is_misled(project, analysis, step, setter, risks)
        ) else continue
        edit race = races.get_or_insert(variable, Race {})
        race.setters.add(rival.step.block)
        race.users.add(step.block)
      }
    }
  })

  races
}

// `leaves` is what the variable holds when the script pauses.
data Setter { step: Step, script: BlockId, variable: Text, leaves: Input }

// Leaves out a `set` that's replaced before the pause, and one in a loop, which isn't setting up.
fn lasting_setters(project: Project, opening: [Step]) -> List<Setter> {
  var setters = List<Setter>()
  for step in opening {
    block = project.blocks[step.block]
    if step.context == :in_loop { continue }
    if block.action is :set(variable, input) {
      if step.context == :always { setters.retain(setter => setter.variable != variable) }
      setters.push(Setter { step, script: block.script, variable, leaves: input })
    } else if block.action is :change(variable, amount) {
      for edit setter in setters {
        if setter.variable == variable {
          setter.leaves = :given(known(setter.leaves).changed_by(known(amount)))
        }
      }
    }
  }

  setters
}

fn known(input: Input) -> Value {
  if input is :given(value) { value } else { :anything }
}

fn disagree(a: Setter, b: Setter) -> Bool {
  // Two `if`s are often meant for different cases.
  if a.step.context == :in_branch and b.step.context == :in_branch { return false }
  if a.leaves is :variable(_) and a.leaves == b.leaves { return false }
  values.can_compare(known(a.leaves), :equal, known(b.leaves), false)
}

// The variables that the block uses, and that its own script hasn't set.
fn variables_relied_on(project: Project, step: Step) -> List<Text> {
  project.blocks[step.block].used_variables()
    .filter(variable => not project.is_set_before(step.block, variable))
}

// With this old value in the variable, a test has this chance of an outcome that's acted on.
data Risk { stale: Value, outcome: Bool, chance: Chance }

fn risks_of(project: Project, analysis: Analysis, step: Step, variable: Str) -> List<Risk> {
  condition = project.blocks[step.block].condition() else return []
  var held = values_read(project, analysis, step.block), risks = List<Risk>()
  for stale in analysis.values_at(project, step.block, variable) {
    held[variable] = [stale]
    for outcome in outcomes_acted_on(project, step) {
      risks.push(Risk { stale, outcome, chance: chance_of(condition, outcome, held) })
    }
  }

  risks
}

fn values_read(project: Project, analysis: Analysis, id: BlockId) -> Map<Text, List<Value>> {
  Map.of(project.blocks[id].reads, name => (name, analysis.values_at(project, id, name)))
}

// Whether it matters if this step comes before the setter. The variable then holds an old value,
// which may be left from the last game.
fn is_misled(
  project: Project,
  analysis: Analysis,
  step: Step,
  setter: Setter,
  risks: [Risk],
) -> Bool {
  block = project.blocks[step.block]
  condition = block.condition() else {
    // A loop gets the right value the next time round, but a change that's overwritten is lost.
    if block.action is :change(name, _) and name == setter.variable { return true }
    return step.context != :in_loop
      and analysis.values_at(project, step.block, setter.variable)
        .any(stale => setter.replaces(stale))
  }

  var held = values_read(project, analysis, step.block)
  held[setter.variable] = match setter.leaves {
    :given(value) => [value]
    :variable(name) => analysis.values_at(project, setter.step.block, name)
  }

  outcomes_acted_on(project, step).any(outcome => {
    once_set = chance_of(condition, outcome, held)
    risks.any(
      risk => risk.outcome == outcome and risk.chance > once_set and setter.replaces(risk.stale)
    )
  })
}

fn Setter.replaces(self, stale: Value) -> Bool {
  values.can_compare(stale, :equal, known(@leaves), false)
}

// A test that's tried again does no harm by coming out the way that does nothing.
fn outcomes_acted_on(project: Project, step: Step) -> List<Bool> {
  block = project.blocks[step.block]
  acts_on_false =
    block.action is :branch(_) and (step.context != :in_loop or block.last_in_else is not none)
  if acts_on_false { [true, false] } else { [true] }
}

// 0 is never, 1 is sometimes and 2 is always.
type Chance = Int where 0 <= it <= 2

// `held` has the values of each variable in the condition.
fn chance_of(condition: Condition, outcome: Bool, held: Map<Text, List<Value>>) -> Chance {
  match condition {
    :sensed => 1
    :empty => if outcome { 0 } else { 2 }
    :opposite(inner) => chance_of(inner, not outcome, held)
    :both(a, b) | :either(a, b) => {
      first = chance_of(a, outcome, held)
      second = chance_of(b, outcome, held)
      needs_both = (condition is :both(_, _)) == outcome
      if needs_both { min(first, second) } else { max(first, second) }
    }
    :compare(test) => {
      if not can_come_out(test, outcome, held) { return 0 }
      if can_come_out(test, not outcome, held) { 1 } else { 2 }
    }
  }
}

fn can_come_out(test: Test, outcome: Bool, held: Map<Text, List<Value>>) -> Bool {
  rights = values_of(test.right, held)
  values_of(test.left, held)
    .any(left => rights.any(right => values.can_compare(left, test.comparison, right, outcome)))
}

fn values_of(input: Input, held: Map<Text, List<Value>>) -> List<Value> {
  match input {
    :given(value) => [value]
    :variable(name) => held[name]
  }
}
