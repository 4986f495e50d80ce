// The terms for how one fact follows from others, a step at a time. They promise nothing to a user,
// but the lemmas at the end lead from them to analysis_terms.stet, which does.
import ./analysis_terms {
  can_assign, can_be, can_clone, can_come_out, can_give, can_hold, can_send, has_cloner, has_sender,
}
import ./expressions { Condition, Input }
import ./messages { Pattern, message_key }
import ./project { Block, BlockId, Project }
import ./rules { Fact, Pool, Question, Update }
import ./values { Value }

// The slot can hold all that's in the pool.
pub spec fn draws_on(
  project: Project,
  facts: Set<Fact>,
  id: BlockId,
  slot: Input,
  pool: Pool,
) -> Bool {
  match pool {
    :just(value) => can_hold(project, facts, id, slot, value)
    :assigned_to(name) => slot == :variable(name)
  }
}

pub spec fn is_in_pool(facts: Set<Fact>, pool: Pool, value: Value) -> Bool {
  match pool {
    :just(only) => value == only
    :assigned_to(name) => facts.has(:assigned(name, value))
  }
}

pub spec fn are_met(needs: [Fact], facts: Set<Fact>) -> Bool {
  every need in needs { facts.has(need) }
}

// If the block can run, then all that it can send is sent.
pub spec fn sends_all(project: Project, facts: Set<Fact>, id: BlockId) -> Bool {
  every message: Pattern {
    if facts.has(:reached(id)) and can_send(project, facts, id, message) {
      facts.has(:sent(message))
    }
  }
}

// If the block waits for a message, and a broadcast has sent what may be that, then it can run.
pub spec fn hears_all(project: Project, facts: Set<Fact>, id: BlockId) -> Bool {
  opaque

  every sender: BlockId, message: Pattern {
    if id < project.blocks.size
        and project.blocks[id].place is :top
        and project.blocks[id].action is :start(:message(name))
        and can_send(project, facts, sender, message)
        and facts.has(:sent(message))
        and can_be(message, message_key(name)) {
      facts.has(:reached(id))
    }
  }
}

// If the block can run, then each sprite that it may mean is cloned.
pub spec fn clones_all(project: Project, facts: Set<Fact>, id: BlockId) -> Bool {
  every sprite: Text? {
    if facts.has(:reached(id)) and project.has_sprite(sprite) and can_clone(project, id, sprite) {
      facts.has(:cloned(sprite))
    }
  }
}

// What has to be among the facts for this one to be, going just one step back.
pub spec fn has_reason(project: Project, facts: Set<Fact>, fact: Fact) -> Bool {
  match fact {
    :reached(id) => id < project.blocks.size and is_let_in(facts, project.blocks[id])
    :finished(id) => id < project.blocks.size and is_let_out(facts, id, project.blocks[id])
    :outcome(id, condition, is_true) => has_outcome_reason(project, facts, id, condition, is_true)
    :compares(question) => has_answer(facts, question)
    :sent(message) => any id: BlockId {
      facts.has(:reached(id)) and can_send(project, facts, id, message)
    }
    :cloned(sprite) => has_cloner(project, facts, sprite)
    :updated(update) => any id: BlockId {
      facts.has(:reached(id)) and makes(project, facts, id, update)
    }
    :assigned(variable, value) => any update: Update {
      facts.has(:updated(update)) and update.variable == variable and leaves(facts, update, value)
    }
    else => true
  }
}

pub spec fn is_let_in(facts: Set<Fact>, block: Block) -> Bool {
  match (block.place, block.action) {
    (:top, :start(:message(name))) => any message: Pattern {
      facts.has(:sent(message)) and can_be(message, message_key(name))
    }
    (:top, :start(:clone)) => facts.has(:cloned(block.sprite))
    (:top, action) => action is :start(_)
    (:after(previous), _) => facts.has(:reached(previous)) and facts.has(:finished(previous))
    (:first_inside(parent) | :first_in_else(parent), _) => facts.has(:reached(parent))
  }
}

pub spec fn is_let_out(facts: Set<Fact>, id: BlockId, block: Block) -> Bool {
  match block.action {
    :forever | :stop_all | :stop_script => false
    :wait_until(condition) | :repeat_until(condition) => facts.has(:outcome(id, condition, true))
    else => true
  }
}

pub spec fn makes(project: Project, facts: Set<Fact>, id: BlockId, update: Update) -> Bool {
  id < project.blocks.size and match project.blocks[id].action {
    :set(name, slot) => name == update.variable
      and draws_on(project, facts, id, slot, update.from)
      and update.direction is none
    :change(name, slot) => name == update.variable
      and draws_on(project, facts, id, :variable(name), update.from)
      and any amount: Value {
        can_hold(project, facts, id, slot, amount) and update.direction == amount.direction()
      }
    else => false
  }
}

pub spec fn leaves(facts: Set<Fact>, update: Update, value: Value) -> Bool {
  any from: Value {
    is_in_pool(facts, update.from, from) and value == update.applied_to(from)
  }
}

pub spec fn has_outcome_reason(
  project: Project,
  facts: Set<Fact>,
  id: BlockId,
  condition: Condition,
  is_true: Bool,
) -> Bool {
  match (condition, is_true) {
    (:sensed, _) => true
    (:empty, _) => not is_true
    (:opposite(inner), _) => facts.has(:outcome(id, inner, not is_true))
    (:both(a, b), true) | (:either(a, b), false) =>
      facts.has(:outcome(id, a, is_true)) and facts.has(:outcome(id, b, is_true))
    (:both(a, b), false) | (:either(a, b), true) =>
      facts.has(:outcome(id, a, is_true)) or facts.has(:outcome(id, b, is_true))
    (:compare(test), _) => any question: Question {
      facts.has(:compares(question))
        and question.comparison == test.comparison
        and question.is_true == is_true
        and draws_on(project, facts, id, test.left, question.left)
        and draws_on(project, facts, id, test.right, question.right)
    }
  }
}

pub spec fn has_answer(facts: Set<Fact>, question: Question) -> Bool {
  any left: Value {
    any right: Value {
      is_in_pool(facts, question.left, left)
        and is_in_pool(facts, question.right, right)
        and can_give(left, question.comparison, right, question.is_true)
    }
  }
}

pub spec fn have_reasons(project: Project, facts: Set<Fact>) -> Bool {
  every fact in facts { has_reason(project, facts, fact) }
}

pub proof fn outcome_is_possible(
  project: Project,
  facts: Set<Fact>,
  id: BlockId,
  condition: Condition,
  is_true: Bool,
) {
  require have_reasons(project, facts)
  claim if facts.has(:outcome(id, condition, is_true)) {
    can_come_out(project, facts, id, condition, is_true)
  }

  match condition {
    :opposite(inner) => outcome_is_possible(project, facts, id, inner, not is_true)
    :both(a, b) | :either(a, b) => {
      outcome_is_possible(project, facts, id, a, is_true)
      outcome_is_possible(project, facts, id, b, is_true)
    }
    else => {}
  }
}

pub proof fn start_has_a_source(project: Project, facts: Set<Fact>, id: BlockId) {
  require have_reasons(project, facts), id < project.blocks.size

  spec block = project.blocks[id]
  spec starts = block.place is :top and facts.has(:reached(id))
  claim if starts and block.action is :start(:message(name)) { has_sender(project, facts, name) }
  claim if starts and block.action is :start(:clone) { has_cloner(project, facts, block.sprite) }
}

pub proof fn value_has_a_source(project: Project, facts: Set<Fact>, variable: Text, value: Value) {
  require have_reasons(project, facts)
  claim if facts.has(:assigned(variable, value)) {
    any id: BlockId {
      facts.has(:reached(id)) and can_assign(project, facts, id, variable, value)
    }
  }
}
