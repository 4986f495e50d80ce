// What a block's slot can hold, and what each of those values needs.
part of rules

// Every value that each variable would be assigned if all the blocks ran.
type Candidates = Map<Text, Set<Value>>

spec fn has_each_variable(project: Project, candidates: Candidates) -> Bool {
  every name: Text { candidates.has(name) == project.is_written(name) }
}

spec fn is_candidate(candidates: Candidates, fact: Fact) -> Bool {
  if fact is :assigned(name, value) {
    candidates.has(name) and candidates[name].has(value)
  } else {
    true
  }
}

spec fn foresees(candidates: Candidates, facts: Set<Fact>) -> Bool {
  every fact in facts { is_candidate(candidates, fact) }
}

spec fn stay_within(candidates: Candidates, rules: [Rule]) -> Bool {
  every one in rules { is_candidate(candidates, one.gives) }
}

spec fn assign_nothing(rules: [Rule]) -> Bool {
  every one in rules { one.gives is not :assigned(_, _) }
}

// The facts have all that the rules give, and no value that the rules weren't made for.
spec fn follow(facts: Set<Fact>, candidates: Candidates, rules: [Rule]) -> Bool {
  foresees(candidates, facts) and is_settled(rules, facts)
}

// A value that a slot can hold, once its needs are met.
data Source { value: Value, needs: List<Fact> = [] }

// A pool that a slot can draw on, once its needs are met.
data Supply { pool: Pool, needs: List<Fact> = [] }

fn sources(project: Project, candidates: Candidates, id: BlockId, input: Input) -> List<Source> {
  proved require has_each_variable(project, candidates)
  claim every facts: Set<Fact> {
    every source in result {
      if are_met(source.needs, facts) { can_hold(project, facts, id, input, source.value) }
    }
  }

  claim every facts: Set<Fact>, value: Value {
    if foresees(candidates, facts) and can_hold(project, facts, id, input, value) {
      any source in result { source.value == value and are_met(source.needs, facts) }
    }
  }

  supplies(project, candidates, id, input)
    .flat_map(supply => contents(candidates, supply.pool)
      .map(source => Source { value: source.value, needs: copy supply.needs + source.needs }))
}

fn supplies(project: Project, candidates: Candidates, id: BlockId, input: Input) -> List<Supply> {
  proved require has_each_variable(project, candidates)
  claim every facts: Set<Fact> {
    every supply in result {
      if are_met(supply.needs, facts) { draws_on(project, facts, id, input, supply.pool) }
    }
  }

  claim every facts: Set<Fact>, value: Value {
    if can_hold(project, facts, id, input, value) {
      any supply in result {
        is_in_pool(facts, supply.pool, value) and are_met(supply.needs, facts)
      }
    }
  }

  match input {
    :given(value) => [Supply { pool: :just(value) }]
    :variable(name) => {
      start = project.starting_value(name)
      assigned = Supply { pool: :assigned_to(name) }

      // A slider can be moved again after it's set.
      if start is :anything or not candidates.has(name) {
        [Supply { pool: :just(start) }, assigned]
      } else if project.is_set_before(id, name) {
        [assigned]
      } else {
        [
          Supply { pool: :just(start), needs: [:starts_unset(project.blocks[id].script, name)] },
          assigned,
        ]
      }
    }
  }
}

fn contents(candidates: Candidates, pool: Pool) -> List<Source> {
  claim every facts: Set<Fact> {
    every source in result {
      if are_met(source.needs, facts) { is_in_pool(facts, pool, source.value) }
    }
  }

  claim every facts: Set<Fact>, value: Value {
    if foresees(candidates, facts) and is_in_pool(facts, pool, value) {
      any source in result { source.value == value and are_met(source.needs, facts) }
    }
  }

  match pool {
    :just(value) => [Source { value }]
    :assigned_to(name) => {
      assigned = candidates.get(name) else return []
      assigned.map(value => Source { value, needs: [:assigned(name, value)] })
    }
  }
}
