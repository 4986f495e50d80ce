// Says what each block needs before it can run, and what it then makes possible.
//
// The rules may allow more than can really happen, but must never allow less.
import unicode
import ./analysis_terms {
  assigns_all, can_assign, can_be, can_clone, can_come_out, can_give, can_hold, can_send,
  ends_if_it_can, has_values_for,
}
import ./expressions { Condition, Input, Test, is_positive }
import ./fact_terms {
  are_met, clones_all, draws_on, has_answer, hears_all, is_in_pool, leaves, sends_all,
}
import ./messages { Pattern, message_key }
import ./project { Block, BlockId, Project, sprite_key }
import ./rule_terms { are_fair, has_send_rule, has_start_rules }
import ./solver { is_settled, is_supported }
import ./values { Comparison, Direction, Value }
import ./variables { owner }

part assignments, broadcast_waits, clones, conditions, slots

// Each fact says that something can happen in some run.
pub type Fact =
  | reached(BlockId)
  | finished(BlockId)  // The script gets past this block.
  | ended(script: BlockId)
  | cloned(sprite: Text?)
  | sent(Pattern)
  | assigned(variable: Text, value: Value)
  | updated(Update)
  | starts_unset(script: BlockId, variable: Text)  // It starts before anything sets the variable.
  | sent_unset(message: Pattern, variable: Text)
  | cloned_unset(variable: Text)  // A clone gets its own before anything has set its parent's.
  | outcome(at: BlockId, condition: Condition, is_true: Bool)
  | compares(Question)

// What a `set` does, or with a direction a `change`. Blocks that do the same share its rules.
pub data Update { variable: Text, from: Pool, direction: Direction? = none }

// What a test asks of its two sides. Its rules are shared in the same way.
pub data Question { left: Pool, comparison: Comparison, right: Pool, is_true: Bool }

// Values that don't depend on which block reads them.
pub type Pool = just(Value) | assigned_to(variable: Text)

pub type Rule = solver.Rule<Fact>

fn rule(gives: Fact, needs: [Fact]) -> Rule { Rule { gives, needs } }

pub fn rules_of(project: Project) -> List<Rule> {
  claim are_fair(project, result)
  claim every id, block in project.blocks {
    has_start_rules(block, id, result) and has_send_rule(block, id, result)
  }

  claim every facts: Set<Fact> {
    if is_settled(result, facts) and is_supported(result, facts) {
      every id in 0..project.blocks.size {
        sends_all(project, facts, id)
          and hears_all(project, facts, id)
          and clones_all(project, facts, id)
          and assigns_all(project, facts, id)
          and ends_if_it_can(project, facts, id)
      }
    }
  }

  (candidates, assignments) = find_assignments(project)
  own = block_rules(project, candidates)
  answers = answering(candidates, own)
  spec own_rules = own
  rules = assignments
    + cloning(project)
    + inheriting(project, candidates)
    + own
    + answers
    + ending_scripts(project)
    + finishing_broadcasts(project, candidates)

  // Rules are made only for the candidates, which is enough because they give no other value.
  prove stay_within(candidates, rules)
  prove every facts: Set<Fact> {
    if is_settled(rules, facts) { is_settled(own_rules, facts) }
  }

  rules
}

fn block_rules(project: Project, candidates: Candidates) -> List<Rule> {
  proved require has_each_variable(project, candidates)
  claim are_fair(project, result)
  claim assign_nothing(result)
  claim every id, block in project.blocks {
    has_start_rules(block, id, result) and has_send_rule(block, id, result)
  }

  claim every facts: Set<Fact> {
    if follow(facts, candidates, result) {
      every id in 0..project.blocks.size {
        sends_all(project, facts, id) and hears_all(project, facts, id)
      }
    }
  }

  claim every facts: Set<Fact> {
    if is_settled(result, facts) and are_answered(result, facts) {
      every id in 0..project.blocks.size { ends_if_it_can(project, facts, id) }
    }
  }

  variables = read_and_assigned(project, candidates)
  calculated = calculated_messages(project, candidates)
  var rules = List<Rule>()
  for id in 0..project.blocks.size {
    // No rule skips what has to come first, and no block that is done lacks its rules.
    invariant are_fair(project, rules)
    invariant every done in 0..id { has_start_rules(project.blocks[done], done, rules) }
    invariant every done in 0..id { has_send_rule(project.blocks[done], done, rules) }
    invariant every facts: Set<Fact> {
      if follow(facts, candidates, rules) {
        every done in 0..id {
          sends_all(project, facts, done) and hears_all(project, facts, done)
        }
      }
    }

    invariant every facts: Set<Fact> {
      if is_settled(rules, facts) and are_answered(rules, facts) {
        every done in 0..id { ends_if_it_can(project, facts, done) }
      }
    }

    heard = messages_heard(project.blocks[id], calculated)
    rules += running(project, candidates, id, heard)
      + valuing(project, candidates, id, heard, variables)
  }

  rules
}

// What the broadcasts would send if they all ran, apart from the messages that they name.
fn calculated_messages(project: Project, candidates: Candidates) -> List<Pattern> {
  proved require has_each_variable(project, candidates)
  claim every facts: Set<Fact>, id: BlockId, message: Pattern {
    if foresees(candidates, facts) and can_send(project, facts, id, message) {
      message is :named(_) or result.has(message)
    }
  }

  var sent = List<Pattern>()
  for id, block in project.blocks {
    invariant every facts: Set<Fact>, done: BlockId, message: Pattern {
      if done < id and foresees(candidates, facts) and can_send(project, facts, done, message) {
        sent.has(message)
      }
    }

    :broadcast(slot, _) = block.action else continue
    sent += sources(project, candidates, id, slot).map(source => pattern_of(source.value))
  }

  Set.of(sent.filter(message => message is not :named(_))).keys()
}

// If the block waits for a message, each of these can start it.
fn messages_heard(block: Block, calculated: [Pattern]) -> List<Pattern> {
  claim listens_for(block, result)
  claim every message in calculated {
    if block.action is :start(:message(name)) and can_be(message, message_key(name)) {
      result.has(message)
    }
  }

  :start(:message(name)) = block.action else return []
  patterns_for(message_key(name), calculated)
}

fn patterns_for(key: Str, calculated: [Pattern]) -> List<Pattern> {
  [Pattern.named(key)] + calculated.filter(message => message.fits(key))
}

// If the block waits for a message, these have its name, and nothing that can't be it.
spec fn listens_for(block: Block, heard: [Pattern]) -> Bool {
  :start(:message(name)) = block.action else return true
  heard.has(:named(message_key(name)))
    and every message in heard { can_be(message, message_key(name)) }
}

spec fn starts_once_sent(block: Block, id: BlockId, heard: [Pattern], facts: Set<Fact>) -> Bool {
  every message in heard {
    if block.place is :top and block.action is :start(:message(_)) and facts.has(:sent(message)) {
      facts.has(:reached(id))
    }
  }
}

// One block's rules about what can run.
fn running(project: Project, candidates: Candidates, id: BlockId, heard: [Pattern]) -> List<Rule> {
  proved require has_each_variable(project, candidates)
  proved require id < project.blocks.size and listens_for(project.blocks[id], heard)
  claim are_fair(project, result)
  claim assign_nothing(result)
  claim has_start_rules(project.blocks[id], id, result)
  claim has_send_rule(project.blocks[id], id, result)
  claim every facts: Set<Fact> {
    if follow(facts, candidates, result) { sends_all(project, facts, id) }
  }

  claim every facts: Set<Fact> {
    if is_settled(result, facts) {
      ends_once_true(project.blocks[id], id, facts)
        and starts_once_sent(project.blocks[id], id, heard, facts)
    }
  }

  reaching(project, id, heard)
    + finishing(project, candidates, id)
    + sending(project, candidates, id)
}

spec fn ends_once_true(block: Block, id: BlockId, facts: Set<Fact>) -> Bool {
  if block.action is :wait_until(condition) | :repeat_until(condition)
      and facts.has(:reached(id))
      and facts.has(:outcome(id, condition, true)) {
    facts.has(:finished(id))
  } else {
    true
  }
}

// One block's rules about starting values, and how tests can come out.
fn valuing(
  project: Project,
  candidates: Candidates,
  id: BlockId,
  heard: [Pattern],
  variables: [Text],
) -> List<Rule> {
  proved require has_each_variable(project, candidates)
  claim are_fair(project, result)
  claim assign_nothing(result)
  claim every facts: Set<Fact> {
    if is_settled(result, facts)
        and are_answered(result, facts)
        and project.blocks[id].condition() is some(tested)
        and can_come_out(project, facts, id, tested, true) {
      facts.has(:outcome(id, tested, true))
    }
  }

  var rules = List<Rule>()
  for variable in variables {
    rules += leaving_unset(project, candidates, id, heard, variable)
  }

  if project.blocks[id].condition() is some(condition) {
    rules += testing(project, candidates, id, condition, true)

    // Nothing comes of a wait's test being false.
    if project.blocks[id].action is not :wait_until(_) {
      rules += testing(project, candidates, id, condition, false)
    }
  } else if project.blocks[id].action is :repeat(count) {
    rules += testing(project, candidates, id, is_positive(count), true)
  }

  rules
}

fn reaching(project: Project, id: BlockId, heard: [Pattern]) -> List<Rule> {
  proved require id < project.blocks.size and listens_for(project.blocks[id], heard)
  claim are_fair(project, result)
  claim assign_nothing(result)
  claim has_start_rules(project.blocks[id], id, result)
  claim every facts: Set<Fact> {
    if is_settled(result, facts) { starts_once_sent(project.blocks[id], id, heard, facts) }
  }

  block = project.blocks[id]
  match (block.place, block.action) {
    (:top, :start(:message(_))) => heard.map(message => rule(:reached(id), [:sent(message)]))
    (:top, :start(:clone)) => [rule(:reached(id), [:cloned(block.sprite)])]
    (:top, :start(_)) => [rule(:reached(id), [])]
    (:top, _) => []
    (:after(previous), _) => [rule(:reached(id), [:reached(previous), :finished(previous)])]
    (:first_inside(parent), _) => [rule(:reached(id), entering(project, parent, true))]
    (:first_in_else(parent), _) => [rule(:reached(id), entering(project, parent, false))]
  }
}

fn entering(project: Project, parent: BlockId, is_first_part: Bool) -> List<Fact> {
  match project.blocks[parent].action {
    :branch(condition) => [:reached(parent), :outcome(parent, condition, is_first_part)]
    :repeat_until(condition) => [:reached(parent), :outcome(parent, condition, false)]
    :repeat(count) => [:reached(parent), :outcome(parent, is_positive(count), true)]
    else => [:reached(parent)]
  }
}

fn finishing(project: Project, candidates: Candidates, id: BlockId) -> List<Rule> {
  proved require has_each_variable(project, candidates)
  claim are_fair(project, result)
  claim assign_nothing(result)

  match project.blocks[id].action {
    :forever | :stop_all | :stop_script => []
    :broadcast(_, true) => []  // See finishing_broadcasts.
    :wait_until(condition) | :repeat_until(condition) => [
      rule(:finished(id), [:reached(id), :outcome(id, condition, true)]),
    ]
    :branch(_) => [finishing_part(project, id, true), finishing_part(project, id, false)]
    :repeat(count) => sources(project, candidates, id, count)
      .filter(source => not source.value.repeats_endlessly())
      .map(source => finishing_repeat(project, id, source))
    else => [rule(:finished(id), [:reached(id)])]
  }
}

fn finishing_part(project: Project, id: BlockId, is_first_part: Bool) -> Rule {
  block = project.blocks[id]
  last = if is_first_part { block.last_inside } else { block.last_in_else }
  if last is some(inner) { return rule(:finished(id), [:finished(inner)]) }
  rule(:finished(id), entering(project, id, is_first_part))
}

fn finishing_repeat(project: Project, id: BlockId, count: Source) -> Rule {
  var needs = [Fact.reached(id)] + count.needs
  if count.value.repeats_at_least_once() and project.blocks[id].last_inside is some(last) {
    needs.push(:finished(last))
  }

  rule(:finished(id), needs)
}

fn sending(project: Project, candidates: Candidates, id: BlockId) -> List<Rule> {
  proved require has_each_variable(project, candidates)
  claim are_fair(project, result)
  claim assign_nothing(result)
  claim has_send_rule(project.blocks[id], id, result)
  claim every facts: Set<Fact> {
    if follow(facts, candidates, result) { sends_all(project, facts, id) }
  }

  :broadcast(message, _) = project.blocks[id].action else return []
  sources(project, candidates, id, message)
    .map(source => rule(:sent(pattern_of(source.value)), [Fact.reached(id)] + source.needs))
}

fn pattern_of(message: Value) -> Pattern {
  match message {
    :exactly(name) => :named(message_key(name))
    :between(_, _) => :number
    :fitting(pattern) => pattern
    :anything => :unknown
  }
}

// A starting value only matters to the scripts that can start before it has been replaced.
fn leaving_unset(
  project: Project,
  candidates: Candidates,
  id: BlockId,
  heard: [Pattern],
  variable: Str,
) -> List<Rule> {
  proved require has_each_variable(project, candidates)
  claim are_fair(project, result)
  claim assign_nothing(result)

  block = project.blocks[id]
  starts_unset = Fact.starts_unset(block.script, variable)
  match block.action {
    :start(:message(_)) =>
      heard.map(message => rule(starts_unset, [:sent_unset(message, variable)]))
    :start(:clone) if is_own(block, variable) => []  // See inheriting.
    :start(_) => [rule(starts_unset, [])]
    :broadcast(message, _) if not project.is_set_before(id, variable) => {
      possible = sources(project, candidates, id, message)
      possible.map(source => {
        needs = [Fact.reached(id), copy starts_unset] + source.needs
        rule(:sent_unset(pattern_of(source.value), variable), needs)
      })
    }
    else => []
  }
}

fn read_and_assigned(project: Project, candidates: Candidates) -> List<Text> {
  proved require has_each_variable(project, candidates)

  read_names = Set.of(project.blocks.flat_map(block => block.used_variables()))
  candidates.keys().filter(name => read_names.has(name))
}
