// The terms for what `analyze` promises: given a set of facts, what a slot can hold, how a test can
// come out, and what a block can assign, send or clone.
import unicode
import ./expressions { Condition, Input, Test }
import ./messages { Pattern, message_key }
import ./project { BlockId, Project, sprite_key }
import ./rules { Fact }
import ./values { Comparison, Value, can_compare }

// The block may find this value in its slot.
pub spec fn can_hold(
  project: Project,
  facts: Set<Fact>,
  id: BlockId,
  slot: Input,
  value: Value,
) -> Bool {
  match slot {
    :given(given) => value == given
    :variable(name) => facts.has(:assigned(name, value))
      or value == project.starting_value(name) and can_be_unset(project, facts, id, name)
  }
}

pub spec fn can_be_unset(project: Project, facts: Set<Fact>, id: BlockId, name: Text) -> Bool {
  project.starting_value(name) is :anything
    or not project.is_written(name)
    or id < project.blocks.size
      and not project.has_set_above(id, name)
      and facts.has(:starts_unset(project.blocks[id].script, name))
}

// The block's test can give this answer, on values that its slots can hold.
pub spec fn can_come_out(
  project: Project,
  facts: Set<Fact>,
  id: BlockId,
  condition: Condition,
  is_true: Bool,
) -> Bool {
  match condition {
    :sensed => true
    :empty => not is_true
    :opposite(inner) => can_come_out(project, facts, id, inner, not is_true)
    :both(a, b) => if is_true {
      can_come_out(project, facts, id, a, true) and can_come_out(project, facts, id, b, true)
    } else {
      can_come_out(project, facts, id, a, false) or can_come_out(project, facts, id, b, false)
    }
    :either(a, b) => if is_true {
      can_come_out(project, facts, id, a, true) or can_come_out(project, facts, id, b, true)
    } else {
      can_come_out(project, facts, id, a, false) and can_come_out(project, facts, id, b, false)
    }
    :compare(test) => has_values_for(project, facts, id, test, is_true)
  }
}

pub spec fn has_values_for(
  project: Project,
  facts: Set<Fact>,
  id: BlockId,
  test: Test,
  is_true: Bool,
) -> Bool {
  any left: Value {
    any right: Value {
      can_hold(project, facts, id, test.left, left)
        and can_hold(project, facts, id, test.right, right)
        and can_give(left, test.comparison, right, is_true)
    }
  }
}

pub spec fn can_give(left: Value, comparison: Comparison, right: Value, is_true: Bool) -> Bool {
  can_compare(left, comparison, right, is_true) returns _
    and can_compare(left, comparison, right, is_true)
}

// The block is a `set` or a `change` that can leave this value in the variable.
pub spec fn can_assign(
  project: Project,
  facts: Set<Fact>,
  id: BlockId,
  variable: Text,
  value: Value,
) -> Bool {
  id < project.blocks.size and match project.blocks[id].action {
    :set(name, slot) => name == variable and can_hold(project, facts, id, slot, value)
    :change(name, slot) => name == variable and any from: Value {
      any amount: Value {
        can_hold(project, facts, id, :variable(name), from)
          and can_hold(project, facts, id, slot, amount)
          and value == from.changed_by(amount)
      }
    }
    else => false
  }
}

pub spec fn has_sender(project: Project, facts: Set<Fact>, name: Str) -> Bool {
  any id: BlockId, message: Pattern {
    facts.has(:reached(id))
      and can_send(project, facts, id, message)
      and can_be(message, message_key(name))
  }
}

// The block is a broadcast whose slot can hold this message.
pub spec fn can_send(project: Project, facts: Set<Fact>, id: BlockId, message: Pattern) -> Bool {
  id < project.blocks.size
    and project.blocks[id].action is :broadcast(slot, _)
    and any value: Value {
      can_hold(project, facts, id, slot, value) and message == spelled_by(value)
    }
}

pub spec fn spelled_by(value: Value) -> Pattern {
  match value {
    :exactly(name) => :named(message_key(name))
    :between(_, _) => :number
    :fitting(pattern) => pattern
    :anything => :unknown
  }
}

// What's sent may be the message with this key.
pub spec fn can_be(message: Pattern, key: Str) -> Bool {
  match message {
    :named(own) => own == key
    :number | :joined(_) => message.fits(key) returns _ and message.fits(key)
    :unknown => true
  }
}

pub spec fn has_cloner(project: Project, facts: Set<Fact>, sprite: Text?) -> Bool {
  any id: BlockId { facts.has(:reached(id)) and can_clone(project, id, sprite) }
}

// The block is a `create clone` that may mean this sprite.
pub spec fn can_clone(project: Project, id: BlockId, sprite: Text?) -> Bool {
  id < project.blocks.size and match project.blocks[id].action {
    :clone(:given(:exactly(name))) => sprite_key(sprite) == unicode.name_key(name)
      or if unicode.name_key(name) == "myself" {
        sprite == project.blocks[id].sprite
      } else {
        every other: Text? {
          if project.has_sprite(other) { sprite_key(other) != unicode.name_key(name) }
        }
      }
    :clone(_) => true
    else => false
  }
}

// If the block can run, then all that it can assign is assigned.
pub spec fn assigns_all(project: Project, facts: Set<Fact>, id: BlockId) -> Bool {
  opaque

  every variable: Text, value: Value {
    if facts.has(:reached(id)) and can_assign(project, facts, id, variable, value) {
      facts.has(:assigned(variable, value))
    }
  }
}

// If the block is a wait that can run, and its test can be true, then it can end.
pub spec fn ends_if_it_can(project: Project, facts: Set<Fact>, id: BlockId) -> Bool {
  opaque

  if id < project.blocks.size
      and project.blocks[id].action is :wait_until(condition) | :repeat_until(condition)
      and facts.has(:reached(id))
      and can_come_out(project, facts, id, condition, true) {
    facts.has(:finished(id))
  } else {
    true
  }
}
