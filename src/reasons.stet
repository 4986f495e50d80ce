// The terms in which the claims about values and waits are stated. They say what has to be among a
// set of facts for a value or an outcome to be possible.
import unicode
import ./expressions { Condition, Input, Test }
import ./messages { Pattern, message_key }
import ./project { Block, BlockId, Project, sprite_key }
import ./rules { Fact, Pool, Question, Update }
import ./values { Comparison, Value, can_compare }

// The block may find this value in its slot.
pub spec fn can_hold(
  project: Project,
  facts: Set<Fact>,
  id: BlockId,
  slot: Input,
  value: Value,
) -> Bool {
  match slot {
    :given(given) => value == given
    :variable(name) => facts.has(:assigned(name, value))
      or value == project.starting_value(name) and can_be_unset(project, facts, id, name)
  }
}

pub spec fn can_be_unset(project: Project, facts: Set<Fact>, id: BlockId, name: Text) -> Bool {
  project.starting_value(name) is :anything
    or not project.is_written(name)
    or id < project.blocks.size
      and not project.has_set_above(id, name)
      and facts.has(:starts_unset(project.blocks[id].script, name))
}

// The slot can hold all that's in the pool.
pub spec fn draws_on(
  project: Project,
  facts: Set<Fact>,
  id: BlockId,
  slot: Input,
  pool: Pool,
) -> Bool {
  match pool {
    :just(value) => can_hold(project, facts, id, slot, value)
    :assigned_to(name) => slot == :variable(name)
  }
}

pub spec fn is_in_pool(facts: Set<Fact>, pool: Pool, value: Value) -> Bool {
  match pool {
    :just(only) => value == only
    :assigned_to(name) => facts.has(:assigned(name, value))
  }
}

pub spec fn are_met(needs: [Fact], facts: Set<Fact>) -> Bool {
  every need in needs { facts.has(need) }
}

// The block's test can give this answer, on values that its slots can hold.
pub spec fn can_come_out(
  project: Project,
  facts: Set<Fact>,
  id: BlockId,
  condition: Condition,
  is_true: Bool,
) -> Bool {
  match condition {
    :sensed => true
    :empty => not is_true
    :opposite(inner) => can_come_out(project, facts, id, inner, not is_true)
    :both(a, b) => if is_true {
      can_come_out(project, facts, id, a, true) and can_come_out(project, facts, id, b, true)
    } else {
      can_come_out(project, facts, id, a, false) or can_come_out(project, facts, id, b, false)
    }
    :either(a, b) => if is_true {
      can_come_out(project, facts, id, a, true) or can_come_out(project, facts, id, b, true)
    } else {
      can_come_out(project, facts, id, a, false) and can_come_out(project, facts, id, b, false)
    }
    :compare(test) => has_values_for(project, facts, id, test, is_true)
  }
}

pub spec fn has_values_for(
  project: Project,
  facts: Set<Fact>,
  id: BlockId,
  test: Test,
  is_true: Bool,
) -> Bool {
  any left: Value {
    any right: Value {
      can_hold(project, facts, id, test.left, left)
        and can_hold(project, facts, id, test.right, right)
        and can_give(left, test.comparison, right, is_true)
    }
  }
}

pub spec fn can_give(left: Value, comparison: Comparison, right: Value, is_true: Bool) -> Bool {
  can_compare(left, comparison, right, is_true) returns _
    and can_compare(left, comparison, right, is_true)
}

// The block is a `set` or a `change` that can leave this value in the variable.
pub spec fn can_assign(
  project: Project,
  facts: Set<Fact>,
  id: BlockId,
  variable: Text,
  value: Value,
) -> Bool {
  id < project.blocks.size and match project.blocks[id].action {
    :set(name, slot) => name == variable and can_hold(project, facts, id, slot, value)
    :change(name, slot) => name == variable and any from: Value {
      any amount: Value {
        can_hold(project, facts, id, :variable(name), from)
          and can_hold(project, facts, id, slot, amount)
          and value == from.changed_by(amount)
      }
    }
    else => false
  }
}

pub spec fn has_sender(project: Project, facts: Set<Fact>, name: Str) -> Bool {
  any id: BlockId, message: Pattern {
    facts.has(:reached(id))
      and can_send(project, facts, id, message)
      and can_be(message, message_key(name))
  }
}

// The block is a broadcast whose slot can hold this message.
pub spec fn can_send(project: Project, facts: Set<Fact>, id: BlockId, message: Pattern) -> Bool {
  id < project.blocks.size
    and project.blocks[id].action is :broadcast(slot, _)
    and any value: Value {
      can_hold(project, facts, id, slot, value) and message == spelled_by(value)
    }
}

pub spec fn spelled_by(value: Value) -> Pattern {
  match value {
    :exactly(name) => :named(message_key(name))
    :between(_, _) => :number
    :fitting(pattern) => pattern
    :anything => :unknown
  }
}

// What's sent may be the message with this key.
pub spec fn can_be(message: Pattern, key: Str) -> Bool {
  match message {
    :named(own) => own == key
    :number | :joined(_) => message.fits(key) returns _ and message.fits(key)
    :unknown => true
  }
}

// If the block can run, then all that it can send is sent.
pub spec fn sends_all(project: Project, facts: Set<Fact>, id: BlockId) -> Bool {
  every message: Pattern {
    if facts.has(:reached(id)) and can_send(project, facts, id, message) {
      facts.has(:sent(message))
    }
  }
}

// If the block waits for a message, and a broadcast has sent what may be that, then it can run.
pub spec fn hears_all(project: Project, facts: Set<Fact>, id: BlockId) -> Bool {
  opaque

  every sender: BlockId, message: Pattern {
    if id < project.blocks.size
        and project.blocks[id].place is :top
        and project.blocks[id].action is :start(:message(name))
        and can_send(project, facts, sender, message)
        and facts.has(:sent(message))
        and can_be(message, message_key(name)) {
      facts.has(:reached(id))
    }
  }
}

pub spec fn has_cloner(project: Project, facts: Set<Fact>, sprite: Text?) -> Bool {
  any id: BlockId { facts.has(:reached(id)) and can_clone(project, id, sprite) }
}

// The block is a `create clone` that may mean this sprite.
pub spec fn can_clone(project: Project, id: BlockId, sprite: Text?) -> Bool {
  id < project.blocks.size and match project.blocks[id].action {
    :clone(:given(:exactly(name))) => sprite_key(sprite) == unicode.name_key(name)
      or if unicode.name_key(name) == "myself" {
        sprite == project.blocks[id].sprite
      } else {
        every other: Text? {
          if project.has_sprite(other) { sprite_key(other) != unicode.name_key(name) }
        }
      }
    :clone(_) => true
    else => false
  }
}

// If the block can run, then each sprite that it may mean is cloned.
pub spec fn clones_all(project: Project, facts: Set<Fact>, id: BlockId) -> Bool {
  every sprite: Text? {
    if facts.has(:reached(id)) and project.has_sprite(sprite) and can_clone(project, id, sprite) {
      facts.has(:cloned(sprite))
    }
  }
}

// If the block can run, then all that it can assign is assigned.
pub spec fn assigns_all(project: Project, facts: Set<Fact>, id: BlockId) -> Bool {
  opaque

  every variable: Text, value: Value {
    if facts.has(:reached(id)) and can_assign(project, facts, id, variable, value) {
      facts.has(:assigned(variable, value))
    }
  }
}

// If the block is a wait that can run, and its test can be true, then it can end.
pub spec fn ends_if_it_can(project: Project, facts: Set<Fact>, id: BlockId) -> Bool {
  opaque

  if id < project.blocks.size
      and project.blocks[id].action is :wait_until(condition) | :repeat_until(condition)
      and facts.has(:reached(id))
      and can_come_out(project, facts, id, condition, true) {
    facts.has(:finished(id))
  } else {
    true
  }
}

// What has to be among the facts for this one to be, going just one step back.
pub spec fn has_reason(project: Project, facts: Set<Fact>, fact: Fact) -> Bool {
  match fact {
    :reached(id) => id < project.blocks.size and is_let_in(facts, project.blocks[id])
    :finished(id) => id < project.blocks.size and is_let_out(facts, id, project.blocks[id])
    :outcome(id, condition, is_true) => has_outcome_reason(project, facts, id, condition, is_true)
    :compares(question) => has_answer(facts, question)
    :sent(message) => any id: BlockId {
      facts.has(:reached(id)) and can_send(project, facts, id, message)
    }
    :cloned(sprite) => has_cloner(project, facts, sprite)
    :updated(update) => any id: BlockId {
      facts.has(:reached(id)) and makes(project, facts, id, update)
    }
    :assigned(variable, value) => any update: Update {
      facts.has(:updated(update)) and update.variable == variable and leaves(facts, update, value)
    }
    else => true
  }
}

pub spec fn is_let_in(facts: Set<Fact>, block: Block) -> Bool {
  match (block.place, block.action) {
    (:top, :start(:message(name))) => any message: Pattern {
      facts.has(:sent(message)) and can_be(message, message_key(name))
    }
    (:top, :start(:clone)) => facts.has(:cloned(block.sprite))
    (:top, action) => action is :start(_)
    (:after(previous), _) => facts.has(:reached(previous)) and facts.has(:finished(previous))
    (:first_inside(parent) | :first_in_else(parent), _) => facts.has(:reached(parent))
  }
}

pub spec fn is_let_out(facts: Set<Fact>, id: BlockId, block: Block) -> Bool {
  match block.action {
    :forever | :stop_all | :stop_script => false
    :wait_until(condition) | :repeat_until(condition) => facts.has(:outcome(id, condition, true))
    else => true
  }
}

pub spec fn makes(project: Project, facts: Set<Fact>, id: BlockId, update: Update) -> Bool {
  id < project.blocks.size and match project.blocks[id].action {
    :set(name, slot) => name == update.variable
      and draws_on(project, facts, id, slot, update.from)
      and update.direction is none
    :change(name, slot) => name == update.variable
      and draws_on(project, facts, id, :variable(name), update.from)
      and any amount: Value {
        can_hold(project, facts, id, slot, amount) and update.direction == amount.direction()
      }
    else => false
  }
}

pub spec fn leaves(facts: Set<Fact>, update: Update, value: Value) -> Bool {
  any from: Value {
    is_in_pool(facts, update.from, from) and value == update.applied_to(from)
  }
}

pub spec fn has_outcome_reason(
  project: Project,
  facts: Set<Fact>,
  id: BlockId,
  condition: Condition,
  is_true: Bool,
) -> Bool {
  match (condition, is_true) {
    (:sensed, _) => true
    (:empty, _) => not is_true
    (:opposite(inner), _) => facts.has(:outcome(id, inner, not is_true))
    (:both(a, b), true) | (:either(a, b), false) =>
      facts.has(:outcome(id, a, is_true)) and facts.has(:outcome(id, b, is_true))
    (:both(a, b), false) | (:either(a, b), true) =>
      facts.has(:outcome(id, a, is_true)) or facts.has(:outcome(id, b, is_true))
    (:compare(test), _) => any question: Question {
      facts.has(:compares(question))
        and question.comparison == test.comparison
        and question.is_true == is_true
        and draws_on(project, facts, id, test.left, question.left)
        and draws_on(project, facts, id, test.right, question.right)
    }
  }
}

pub spec fn has_answer(facts: Set<Fact>, question: Question) -> Bool {
  any left: Value {
    any right: Value {
      is_in_pool(facts, question.left, left)
        and is_in_pool(facts, question.right, right)
        and can_give(left, question.comparison, right, question.is_true)
    }
  }
}

pub spec fn have_reasons(project: Project, facts: Set<Fact>) -> Bool {
  every fact in facts { has_reason(project, facts, fact) }
}

pub proof fn outcome_is_possible(
  project: Project,
  facts: Set<Fact>,
  id: BlockId,
  condition: Condition,
  is_true: Bool,
) {
  require have_reasons(project, facts)
  claim if facts.has(:outcome(id, condition, is_true)) {
    can_come_out(project, facts, id, condition, is_true)
  }

  match condition {
    :opposite(inner) => outcome_is_possible(project, facts, id, inner, not is_true)
    :both(a, b) | :either(a, b) => {
      outcome_is_possible(project, facts, id, a, is_true)
      outcome_is_possible(project, facts, id, b, is_true)
    }
    else => {}
  }
}

pub proof fn start_has_a_source(project: Project, facts: Set<Fact>, id: BlockId) {
  require have_reasons(project, facts), id < project.blocks.size

  spec block = project.blocks[id]
  spec starts = block.place is :top and facts.has(:reached(id))
  claim if starts and block.action is :start(:message(name)) { has_sender(project, facts, name) }
  claim if starts and block.action is :start(:clone) { has_cloner(project, facts, block.sprite) }
}

pub proof fn value_has_a_source(project: Project, facts: Set<Fact>, variable: Text, value: Value) {
  require have_reasons(project, facts)
  claim if facts.has(:assigned(variable, value)) {
    any id: BlockId {
      facts.has(:reached(id)) and can_assign(project, facts, id, variable, value)
    }
  }
}
