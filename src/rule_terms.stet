// The terms for claims about rules: what each has to need, and which have to be there.
import ./analysis_terms { spelled_by }
import ./fact_terms { are_met, has_reason }
import ./messages { Pattern, message_key }
import ./project { Block, BlockId, Project }
import ./rules { Fact, Rule }

// No rule gives a fact without its reason, or lists its needs out of order.
pub spec fn are_fair(project: Project, rules: [Rule]) -> Bool {
  every rule in rules {
    needs_reason(project, rule) and has_needs_in_order(project, rule)
  }
}

// Whatever the facts are, the rule gives nothing without its reason.
pub spec fn needs_reason(project: Project, rule: Rule) -> Bool {
  opaque

  every facts: Set<Fact> {
    if are_met(rule.needs, facts) { has_reason(project, facts, rule.gives) }
  }
}

// What has to happen first is the first of the rule's needs. Tracing and the search for changes
// that are shut in rely on that, and `needs_reason` says nothing about order.
pub spec fn has_needs_in_order(project: Project, rule: Rule) -> Bool {
  opaque

  blocks = project.blocks
  match rule.gives {
    :reached(id) => id < blocks.size and begins_with_way_in(blocks[id], rule.needs)
    :sent(message) => rule.needs is [:reached(sender), ..]
      and sender < blocks.size
      and might_send(blocks[sender], message)
    else => true
  }
}

pub spec fn begins_with_way_in(block: Block, needs: [Fact]) -> Bool {
  match (block.place, block.action) {
    (:top, :start(:message(_))) => needs is [:sent(_)]
    (:top, _) => true
    (:after(previous), _) => needs == [Fact.reached(previous), Fact.finished(previous)]
    (:first_inside(parent) | :first_in_else(parent), _) => needs.first() == :reached(parent)
  }
}

// The block is a broadcast, and doesn't name some other message.
pub spec fn might_send(block: Block, message: Pattern) -> Bool {
  match block.action {
    :broadcast(:given(:exactly(sent)), _) => message == :named(message_key(sent))
    :broadcast(_, _) => true
    else => false
  }
}

// Some rule gives this fact, and needs nothing but `given`.
pub spec fn leads(rules: [Rule], given: Fact?, fact: Fact) -> Bool {
  any rule in rules {
    rule.gives == fact and every need in rule.needs { given == need }
  }
}

// If the block is a `when` block, its trigger is enough to start it.
pub spec fn has_start_rules(block: Block, id: BlockId, rules: [Rule]) -> Bool {
  match (block.place, block.action) {
    (:top, :start(:message(name))) =>
      leads(rules, Fact.sent(:named(message_key(name))), :reached(id))
    (:top, :start(:clone)) => leads(rules, Fact.cloned(block.sprite), :reached(id))
    (:top, :start(_)) => leads(rules, none, :reached(id))
    else => true
  }
}

// If the block is a broadcast that reads no variable, reaching it is enough to send its message.
pub spec fn has_send_rule(block: Block, id: BlockId, rules: [Rule]) -> Bool {
  match block.action {
    :broadcast(:given(value), _) => leads(rules, Fact.reached(id), :sent(spelled_by(value)))
    else => true
  }
}
