// The terms in which the claims about senders are stated.
import ./project { Block, BlockId, Project, message_key }
import ./reasons { are_met, has_reason }
import ./rules { Fact, Rule }

// The block broadcasts this message by name, or one that the checker can't work out.
pub spec fn names_message(block: Block, name: Str) -> Bool {
  match block.action {
    :broadcast(:given(:exactly(sent)), _) => message_key(sent) == message_key(name)
    :broadcast(:given(_), _) => true
    else => false
  }
}

// The block is a broadcast, and doesn't name some other message.
pub spec fn might_send(block: Block, key: Text?) -> Bool {
  match block.action {
    :broadcast(:given(:exactly(sent)), _) => key == message_key(sent)
    :broadcast(_, _) => true
    else => false
  }
}

// The rule lets no block run, and no message be sent, without what has to come first.
pub spec fn is_fair(project: Project, rule: Rule) -> Bool {
  opaque

  blocks = project.blocks
  match rule.gives {
    :reached(id) => id < blocks.size and lets_in(blocks[id], rule.needs)
    :finished(id) => id < blocks.size and blocks[id].action is not :forever
    :sent(key) => rule.needs is [:reached(sender), ..]
      and sender < blocks.size
      and might_send(blocks[sender], key)
    else => true
  }
}

pub spec fn lets_in(block: Block, needs: [Fact]) -> Bool {
  match (block.place, block.action) {
    (:top, :start(:message(name))) =>
      needs is [:sent(key)] and (key is none or key == message_key(name))
    (:top, action) => action is :start(_)
    (:after(previous), _) => needs == [Fact.reached(previous), Fact.finished(previous)]
    (:first_inside(parent) | :first_in_else(parent), _) => needs.first() == :reached(parent)
  }
}

pub spec fn are_fair(project: Project, rules: [Rule]) -> Bool {
  every rule in rules { is_fair(project, rule) and needs_reason(project, rule) }
}

// Whatever the facts are, the rule gives nothing without its reason.
pub spec fn needs_reason(project: Project, rule: Rule) -> Bool {
  opaque

  every facts: Set<Fact> {
    if are_met(rule.needs, facts) { has_reason(project, facts, rule.gives) }
  }
}

// Some rule gives this fact, and needs nothing but `given`.
pub spec fn leads(rules: [Rule], given: Fact?, fact: Fact) -> Bool {
  any rule in rules {
    rule.gives == fact and every need in rule.needs { given == need }
  }
}

// If the block is a `when` block, its trigger is enough to start it.
pub spec fn has_start_rules(block: Block, id: BlockId, rules: [Rule]) -> Bool {
  match (block.place, block.action) {
    (:top, :start(:message(name))) => leads(rules, Fact.sent(message_key(name)), :reached(id))
      and leads(rules, Fact.sent(none), :reached(id))
    (:top, :start(:clone)) => leads(rules, Fact.cloned(block.sprite), :reached(id))
    (:top, :start(_)) => leads(rules, none, :reached(id))
    else => true
  }
}

// If the block is a broadcast that reads no variable, reaching it is enough to send its message.
pub spec fn has_send_rule(block: Block, id: BlockId, rules: [Rule]) -> Bool {
  match block.action {
    :broadcast(:given(:exactly(name)), _) =>
      leads(rules, Fact.reached(id), :sent(message_key(name)))
    :broadcast(:given(_), _) => leads(rules, Fact.reached(id), :sent(none))
    else => true
  }
}
