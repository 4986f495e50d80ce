// The terms in which the claims about values and waits are stated. They say what has to be among a
// set of facts for a value or an outcome to be possible, and don't mention the rules.
import ./expressions { Condition, Input }
import ./project { BlockId, Project }
import ./rules { Fact, Pool, Question, Update }
import ./values { Value, can_compare }

// The block may find this value in its slot.
pub spec fn can_hold(
  project: Project,
  facts: Set<Fact>,
  id: BlockId,
  slot: Input,
  value: Value,
) -> Bool {
  match slot {
    :given(given) => value == given
    :variable(name) => facts.has(:assigned(name, value))
      or value == project.starting_value(name) and can_be_unset(project, facts, id, name)
  }
}

pub spec fn can_be_unset(project: Project, facts: Set<Fact>, id: BlockId, name: Text) -> Bool {
  project.starting_value(name) is :anything
    or not project.is_written(name)
    or id < project.blocks.size
      and not project.has_set_above(id, name)
      and facts.has(:starts_unset(project.blocks[id].script, name))
}

// The slot can hold all that's in the pool.
pub spec fn draws_on(
  project: Project,
  facts: Set<Fact>,
  id: BlockId,
  slot: Input,
  pool: Pool,
) -> Bool {
  match pool {
    :just(value) => can_hold(project, facts, id, slot, value)
    :assigned_to(name) => slot == :variable(name)
  }
}

pub spec fn is_in_pool(facts: Set<Fact>, pool: Pool, value: Value) -> Bool {
  match pool {
    :just(only) => value == only
    :assigned_to(name) => facts.has(:assigned(name, value))
  }
}

pub spec fn are_met(needs: [Fact], facts: Set<Fact>) -> Bool {
  every need in needs { facts.has(need) }
}
