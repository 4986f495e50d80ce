// Says what each block needs before it can run, and what it then makes possible.
//
// The rules may allow more than can really happen, but must never allow less.
import ./expressions { Condition, Input }
import ./guarantees { are_fair, has_send_rule, has_start_rules }
import ./project { BlockId, Project, message_key }
import ./solver
import ./values { Comparison, Direction, Value }

part broadcast_waits

// Each fact says that something can happen in some run.
pub type Fact =
  | reached(BlockId)
  | finished(BlockId)  // The script gets past this block.
  | ended(script: BlockId)
  | cloned
  | sent(key: Text?)  // With no key, it could be any message.
  | assigned(variable: Text, value: Value)
  | updated(Update)
  | starts_unset(script: BlockId, variable: Text)  // It starts before anything sets the variable.
  | sent_unset(key: Text?, variable: Text)
  | outcome(at: BlockId, condition: Condition, is_true: Bool)
  | compares(Question)

// What a `set` does, or with a direction a `change`. Blocks that do the same share its rules.
pub data Update { variable: Text, from: Pool, direction: Direction? = none }

// What a test asks of its two sides. Its rules are shared in the same way.
pub data Question { left: Pool, comparison: Comparison, right: Pool, is_true: Bool }

// Values that don't depend on which block reads them.
pub type Pool = just(Value) | assigned_to(variable: Text)

pub type Rule = solver.Rule<Fact>

fn rule(gives: Fact, needs: [Fact]) -> Rule { Rule { gives, needs } }

// Every value that each variable would be assigned if all the blocks ran.
type Candidates = Map<Text, Set<Value>>

pub fn rules_of(project: Project) -> List<Rule> {
  claim are_fair(project, result)
  claim every id, block in project.blocks {
    has_start_rules(block, id, result) and has_send_rule(block, id, result)
  }

  (candidates, assignments) = find_assignments(project)
  variables = read_and_assigned(project, candidates)
  var rules = assignments + ending_scripts(project) + finishing_broadcasts(project, candidates)
  for id in 0..project.blocks.size {
    // No rule skips what has to come first, and no block that is done lacks its rules.
    invariant are_fair(project, rules)
    invariant every done in 0..id { has_start_rules(project.blocks[done], done, rules) }
    invariant every done in 0..id { has_send_rule(project.blocks[done], done, rules) }

    rules += running(project, candidates, id) + valuing(project, candidates, id, variables)
  }

  for question in questions_asked(rules) { rules += comparing(candidates, question) }
  rules
}

// One block's rules about what can run.
fn running(project: Project, candidates: Candidates, id: BlockId) -> List<Rule> {
  claim are_fair(project, result)
  claim has_start_rules(project.blocks[id], id, result)
  claim has_send_rule(project.blocks[id], id, result)

  reaching(project, id) + finishing(project, candidates, id) + sending(project, candidates, id)
}

// One block's rules about starting values, and how tests can come out.
fn valuing(project: Project, candidates: Candidates, id: BlockId, variables: [Text]) -> List<Rule> {
  claim are_fair(project, result)

  var rules = List<Rule>()
  for variable in variables { rules += leaving_unset(project, candidates, id, variable) }
  if project.blocks[id].condition() is some(condition) {
    rules += testing(project, candidates, id, condition, true)

    // Nothing comes of a wait's test being false.
    if project.blocks[id].action is not :wait_until(_) {
      rules += testing(project, candidates, id, condition, false)
    }
  }

  rules
}

fn reaching(project: Project, id: BlockId) -> List<Rule> {
  claim are_fair(project, result)
  claim has_start_rules(project.blocks[id], id, result)

  block = project.blocks[id]
  match (block.place, block.action) {
    (:top, :start(:message(name))) => [
      rule(:reached(id), [:sent(message_key(name))]),
      rule(:reached(id), [:sent(none)]),
    ]
    (:top, :start(_)) => [rule(:reached(id), [])]
    (:top, _) => []
    (:after(previous), _) => [rule(:reached(id), [:reached(previous), :finished(previous)])]
    (:first_inside(parent), _) => [rule(:reached(id), entering(project, parent, true))]
    (:first_in_else(parent), _) => [rule(:reached(id), entering(project, parent, false))]
  }
}

fn entering(project: Project, parent: BlockId, is_first_part: Bool) -> List<Fact> {
  match project.blocks[parent].action {
    :branch(condition) => [:reached(parent), :outcome(parent, condition, is_first_part)]
    :repeat_until(condition) => [:reached(parent), :outcome(parent, condition, false)]
    else => [:reached(parent)]
  }
}

fn finishing(project: Project, candidates: Candidates, id: BlockId) -> List<Rule> {
  claim are_fair(project, result)

  match project.blocks[id].action {
    :forever | :stop_all | :stop_script => []
    :broadcast(_, true) => []  // See finishing_broadcasts.
    :wait_until(condition) | :repeat_until(condition) => [
      rule(:finished(id), [:reached(id), :outcome(id, condition, true)]),
    ]
    :branch(_) => [finishing_part(project, id, true), finishing_part(project, id, false)]
    :repeat(count) => sources(project, candidates, id, count)
      .filter(source => not source.value.repeats_endlessly())
      .map(source => finishing_repeat(project, id, source))
    else => [rule(:finished(id), [:reached(id)])]
  }
}

fn finishing_part(project: Project, id: BlockId, is_first_part: Bool) -> Rule {
  block = project.blocks[id]
  last = if is_first_part { block.last_inside } else { block.last_in_else }
  if last is some(inner) { return rule(:finished(id), [:finished(inner)]) }
  rule(:finished(id), entering(project, id, is_first_part))
}

fn finishing_repeat(project: Project, id: BlockId, count: Source) -> Rule {
  var needs = [Fact.reached(id)] + count.needs
  if count.value.repeats_at_least_once() and project.blocks[id].last_inside is some(last) {
    needs.push(:finished(last))
  }

  rule(:finished(id), needs)
}

fn sending(project: Project, candidates: Candidates, id: BlockId) -> List<Rule> {
  claim are_fair(project, result)
  claim has_send_rule(project.blocks[id], id, result)

  :broadcast(message, _) = project.blocks[id].action else return []
  sources(project, candidates, id, message)
    .map(source => rule(:sent(key_of(source.value)), [Fact.reached(id)] + source.needs))
}

fn key_of(message: Value) -> Text? {
  if message is :exactly(name) { message_key(name) } else { none }
}

fn updating(project: Project, candidates: Candidates, id: BlockId) -> List<Rule> {
  claim are_fair(project, result)

  match project.blocks[id].action {
    :set(variable, input) => supplies(project, candidates, id, input).map(
      from => rule(:updated(Update { variable, from: from.pool }), [Fact.reached(id)] + from.needs)
    )
    :change(variable, input) => {
      amounts = sources(project, candidates, id, input)
      supplies(project, candidates, id, :variable(variable)).flat_map(
        from => amounts.map(
          amount => rule(
            :updated(Update { variable, from: from.pool, direction: amount.value.direction() }),
            [Fact.reached(id)] + copy from.needs + amount.needs,
          )
        )
      )
    }
    else => []
  }
}

fn assigning(candidates: Candidates, update: Update) -> List<Rule> {
  contents(candidates, update.from).map(from => {
    value = if update.direction is some(direction) {
      from.value.moved(direction)
    } else {
      from.value
    }

    rule(:assigned(update.variable, value), [Fact.updated(update)] + from.needs)
  })
}

// A starting value only matters to the scripts that can start before it has been replaced.
fn leaving_unset(
  project: Project,
  candidates: Candidates,
  id: BlockId,
  variable: Str,
) -> List<Rule> {
  claim are_fair(project, result)

  block = project.blocks[id]
  starts_unset = Fact.starts_unset(block.script, variable)
  match block.action {
    :start(:message(name)) => [
      rule(starts_unset, [:sent_unset(message_key(name), variable)]),
      rule(starts_unset, [:sent_unset(none, variable)]),
    ]
    :start(_) => [rule(starts_unset, [])]
    :broadcast(message, _) if not project.is_set_before(id, variable) => {
      messages = sources(project, candidates, id, message)
      messages.map(source => {
        needs = [Fact.reached(id), copy starts_unset] + source.needs
        rule(:sent_unset(key_of(source.value), variable), needs)
      })
    }
    else => []
  }
}

fn read_and_assigned(project: Project, candidates: Candidates) -> List<Text> {
  read_names = Set.of(project.blocks.flat_map(block => block.used_variables()))
  candidates.keys().filter(name => read_names.has(name))
}

fn testing(
  project: Project,
  candidates: Candidates,
  id: BlockId,
  condition: Condition,
  is_true: Bool,
) -> List<Rule> {
  claim are_fair(project, result)

  outcome = Fact.outcome(id, condition, is_true)
  match condition {
    :sensed => [rule(outcome, [])]
    :empty => if is_true { [] } else { [rule(outcome, [])] }
    :opposite(inner) => testing(project, candidates, id, inner, not is_true)
      + [rule(outcome, [:outcome(id, inner, not is_true)])]
    :both(a, b) | :either(a, b) => {
      parts: List<Fact> = [:outcome(id, a, is_true), :outcome(id, b, is_true)]
      needs_both = (condition is :both(_, _)) == is_true
      own: List<Rule> = if needs_both {
        [rule(outcome, parts)]
      } else {
        parts.map(part => rule(outcome, [part]))
      }

      testing(project, candidates, id, a, is_true)
        + testing(project, candidates, id, b, is_true)
        + own
    }
    :compare(test) => {
      rights = supplies(project, candidates, id, test.right)
      supplies(project, candidates, id, test.left).flat_map(left => rights.map(right => {
        question = Question {
          left: left.pool,
          comparison: test.comparison,
          right: right.pool,
          is_true,
        }

        rule(outcome, copy left.needs + right.needs + [Fact.compares(question)])
      }))
    }
  }
}

fn questions_asked(rules: [Rule]) -> List<Question> {
  var questions = Set<Question>()
  for asker in rules {
    if asker.needs.last() is some(:compares(question)) { questions.add(question) }
  }

  questions.keys()
}

fn comparing(candidates: Candidates, question: Question) -> List<Rule> {
  rights = contents(candidates, question.right)
  contents(candidates, question.left).flat_map(
    left => rights
      .filter(
        right => values.can_compare(left.value, question.comparison, right.value, question.is_true)
      )
      .map(right => rule(:compares(question), copy left.needs + right.needs))
  )
}

// A value that a slot can hold, once its needs are met.
data Source { value: Value, needs: List<Fact> = [] }

// A pool that a slot can draw on, once its needs are met.
data Supply { pool: Pool, needs: List<Fact> = [] }

fn sources(project: Project, candidates: Candidates, id: BlockId, input: Input) -> List<Source> {
  supplies(project, candidates, id, input)
    .flat_map(supply => contents(candidates, supply.pool)
      .map(source => Source { value: source.value, needs: copy supply.needs + source.needs }))
}

fn supplies(project: Project, candidates: Candidates, id: BlockId, input: Input) -> List<Supply> {
  match input {
    :given(value) => [Supply { pool: :just(value) }]
    :variable(name) => {
      start = project.starting_value(name)
      assigned = Supply { pool: :assigned_to(name) }

      // A slider can be moved again after it's set.
      if start is :anything or not candidates.has(name) {
        [Supply { pool: :just(start) }, assigned]
      } else if project.is_set_before(id, name) {
        [assigned]
      } else {
        [
          Supply { pool: :just(start), needs: [:starts_unset(project.blocks[id].script, name)] },
          assigned,
        ]
      }
    }
  }
}

fn contents(candidates: Candidates, pool: Pool) -> List<Source> {
  match pool {
    :just(value) => [Source { value }]
    :assigned_to(name) => {
      assigned = candidates.get(name) else return []
      assigned.map(value => Source { value, needs: [:assigned(name, value)] })
    }
  }
}

// The rules for `set` and `change` both read candidates and give them, so they're made again until
// they give no new one.
fn find_assignments(project: Project) -> (Candidates, List<Rule>) {
  var candidates: Candidates = Map()
  for block in project.blocks {
    if block.written_variable() is some(name) { candidates[name] = Set() }
  }

  loop {
    var rules = List<Rule>(), has_grown = false
    for id in 0..project.blocks.size { rules += updating(project, candidates, id) }
    for update in updates_made(rules) {
      found = assigning(candidates, update)
      if add_candidates(edit candidates, found) { has_grown = true }
      if not has_grown { rules += found }
    }

    if not has_grown { return (candidates, rules) }
  }
}

// Returns whether any value was new.
fn add_candidates(edit candidates: Candidates, rules: [Rule]) -> Bool {
  var has_grown = false
  for assignment in rules {
    if assignment.gives is :assigned(name, value) and not candidates[name].has(value) {
      candidates[name].add(value)
      has_grown = true
    }
  }

  has_grown
}

fn updates_made(rules: [Rule]) -> List<Update> {
  var updates = Set<Update>()
  for maker in rules {
    if maker.gives is :updated(update) { updates.add(update) }
  }

  updates.keys()
}
