// The terms in which the claims about senders are stated.
import ./messages { Pattern, message_key }
import ./project { Block, BlockId, Project }
import ./reasons { are_met, can_be, has_reason, spelled_by }
import ./rules { Fact, Rule }

// The block broadcasts this message by name, or a calculation that can spell it.
pub spec fn names_message(block: Block, name: Str) -> Bool {
  match block.action {
    :broadcast(:given(:exactly(sent)), _) => message_key(sent) == message_key(name)
    :broadcast(:given(value), _) => can_be(spelled_by(value), message_key(name))
    else => false
  }
}

// The block is a broadcast, and doesn't name some other message.
pub spec fn might_send(block: Block, message: Pattern) -> Bool {
  match block.action {
    :broadcast(:given(:exactly(sent)), _) => message == :named(message_key(sent))
    :broadcast(_, _) => true
    else => false
  }
}

// The rule lets no block run, and no message be sent, without what has to come first.
pub spec fn is_fair(project: Project, rule: Rule) -> Bool {
  opaque

  blocks = project.blocks
  match rule.gives {
    :reached(id) => id < blocks.size and lets_in(blocks[id], rule.needs)
    :finished(id) => id < blocks.size and blocks[id].action is not :forever
    :sent(message) => rule.needs is [:reached(sender), ..]
      and sender < blocks.size
      and might_send(blocks[sender], message)
    else => true
  }
}

pub spec fn lets_in(block: Block, needs: [Fact]) -> Bool {
  match (block.place, block.action) {
    (:top, :start(:message(name))) =>
      needs is [:sent(message)] and can_be(message, message_key(name))
    (:top, action) => action is :start(_)
    (:after(previous), _) => needs == [Fact.reached(previous), Fact.finished(previous)]
    (:first_inside(parent) | :first_in_else(parent), _) => needs.first() == :reached(parent)
  }
}

pub spec fn are_fair(project: Project, rules: [Rule]) -> Bool {
  every rule in rules { is_fair(project, rule) and needs_reason(project, rule) }
}

// Whatever the facts are, the rule gives nothing without its reason.
pub spec fn needs_reason(project: Project, rule: Rule) -> Bool {
  opaque

  every facts: Set<Fact> {
    if are_met(rule.needs, facts) { has_reason(project, facts, rule.gives) }
  }
}

// Some rule gives this fact, and needs nothing but `given`.
pub spec fn leads(rules: [Rule], given: Fact?, fact: Fact) -> Bool {
  any rule in rules {
    rule.gives == fact and every need in rule.needs { given == need }
  }
}

// If the block is a `when` block, its trigger is enough to start it.
pub spec fn has_start_rules(block: Block, id: BlockId, rules: [Rule]) -> Bool {
  match (block.place, block.action) {
    (:top, :start(:message(name))) =>
      leads(rules, Fact.sent(:named(message_key(name))), :reached(id))
    (:top, :start(:clone)) => leads(rules, Fact.cloned(block.sprite), :reached(id))
    (:top, :start(_)) => leads(rules, none, :reached(id))
    else => true
  }
}

// If the block is a broadcast that reads no variable, reaching it is enough to send its message.
pub spec fn has_send_rule(block: Block, id: BlockId, rules: [Rule]) -> Bool {
  match block.action {
    :broadcast(:given(value), _) => leads(rules, Fact.reached(id), :sent(spelled_by(value)))
    else => true
  }
}
