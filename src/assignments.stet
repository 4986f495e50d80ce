// The rules for `set` and `change`.
part of rules

// These rules both read candidates and give them, so they're made again until they give no new one.
fn find_assignments(project: Project) -> (Candidates, List<Rule>) {
  claim has_each_variable(project, result.0)
  claim are_fair(project, result.1)
  claim stay_within(result.0, result.1)
  claim every facts: Set<Fact> {
    if follow(facts, result.0, result.1) {
      every id in 0..project.blocks.size { assigns_all(project, facts, id) }
    }
  }

  var candidates = no_candidates(project)
  loop {
    makers = all_updating(project, candidates)
    updates = updates_made(makers)
    if assigning_or_growing(edit candidates, updates) is some(rules) {
      return (candidates, makers + rules)
    }
  }
}

// Returns none if the rules gave a new candidate, which makes them out of date.
fn assigning_or_growing(edit candidates: Candidates, updates: [Update]) -> List<Rule>? {
  claim every name: Text { candidates.has(name) == (old candidates).has(name) }
  claim if result is some(made) {
    identical(candidates, old candidates) and stay_within(candidates, made)
  }

  claim if result is some(made) {
    every project: Project { are_fair(project, made) }
  }

  claim if result is some(made) { carry_out(candidates, made, updates) }

  var rules = List<Rule>(), has_grown = false
  for at, update in updates {
    invariant has_grown or identical(candidates, old candidates) and stay_within(candidates, rules)
    invariant has_grown or carry_out(candidates, rules, updates[..at])

    found = assigning(candidates, update)
    if add_candidates(edit candidates, found) { has_grown = true }
    if not has_grown { rules += found }
  }

  if has_grown { none } else { rules }
}

spec fn carry_out(candidates: Candidates, rules: [Rule], updates: [Update]) -> Bool {
  every facts: Set<Fact> {
    if follow(facts, candidates, rules) {
      every update in updates { is_carried_out(facts, update) }
    }
  }
}

spec fn is_carried_out(facts: Set<Fact>, update: Update) -> Bool {
  every value: Value {
    if facts.has(:updated(update)) and leaves(facts, update, value) {
      facts.has(:assigned(update.variable, value))
    }
  }
}

// If the block can run, each value that it can assign is left by an update that one of the rules
// gives.
spec fn updates_all(project: Project, facts: Set<Fact>, id: BlockId, rules: [Rule]) -> Bool {
  every variable: Text, value: Value {
    if facts.has(:reached(id)) and can_assign(project, facts, id, variable, value) {
      any maker in rules { leads_to(facts, maker, variable, value) }
    }
  }
}

spec fn leads_to(facts: Set<Fact>, maker: Rule, variable: Text, value: Value) -> Bool {
  are_met(maker.needs, facts)
    and maker.gives is :updated(update)
    and update.variable == variable
    and leaves(facts, update, value)
}

fn all_updating(project: Project, candidates: Candidates) -> List<Rule> {
  proved require has_each_variable(project, candidates)
  claim are_fair(project, result)
  claim assign_nothing(result)
  claim every facts: Set<Fact> {
    if foresees(candidates, facts) {
      every id in 0..project.blocks.size { updates_all(project, facts, id, result) }
    }
  }

  var rules = List<Rule>()
  for id in 0..project.blocks.size { rules += updating(project, candidates, id) }

  rules
}

fn no_candidates(project: Project) -> Candidates {
  claim has_each_variable(project, result)

  var candidates: Candidates = Map()
  for block in project.blocks {
    if block.written_variable() is some(name) { candidates[name] = Set() }
  }

  candidates
}

// Returns whether any value was new.
fn add_candidates(edit candidates: Candidates, rules: [Rule]) -> Bool {
  claim every name: Text { candidates.has(name) == (old candidates).has(name) }
  claim result or identical(candidates, old candidates) and stay_within(candidates, rules)

  var has_grown = false
  for assignment in rules {
    if assignment.gives is :assigned(name, value) and not candidates[name].has(value) {
      candidates[name].add(value)
      has_grown = true
    }
  }

  has_grown
}

fn updates_made(rules: [Rule]) -> List<Update> {
  claim every maker in rules {
    if maker.gives is :updated(update) { result.has(update) }
  }

  var updates = Set<Update>()
  for at, maker in rules {
    invariant every done in 0..at {
      if rules[done].gives is :updated(made) { updates.has(made) }
    }

    if maker.gives is :updated(update) { updates.add(update) }
  }

  updates.keys()
}

fn updating(project: Project, candidates: Candidates, id: BlockId) -> List<Rule> {
  proved require has_each_variable(project, candidates)
  claim are_fair(project, result)
  claim assign_nothing(result)
  claim every facts: Set<Fact> {
    if foresees(candidates, facts) { updates_all(project, facts, id, result) }
  }

  match project.blocks[id].action {
    :set(variable, input) => setting(project, candidates, id, variable, input)
    :change(variable, input) => changing(project, candidates, id, variable, input)
    else => []
  }
}

fn setting(
  project: Project,
  candidates: Candidates,
  id: BlockId,
  variable: Text,
  input: Input,
) -> List<Rule> {
  proved require has_each_variable(project, candidates)
  proved require id < project.blocks.size and project.blocks[id].action == :set(variable, input)
  claim are_fair(project, result)
  claim assign_nothing(result)
  claim every facts: Set<Fact> {
    if foresees(candidates, facts) { updates_all(project, facts, id, result) }
  }

  supplies(project, candidates, id, input).map(
    from => rule(:updated(Update { variable, from: from.pool }), [Fact.reached(id)] + from.needs)
  )
}

fn changing(
  project: Project,
  candidates: Candidates,
  id: BlockId,
  variable: Text,
  input: Input,
) -> List<Rule> {
  proved require has_each_variable(project, candidates)
  proved require id < project.blocks.size and project.blocks[id].action == :change(variable, input)
  claim are_fair(project, result)
  claim assign_nothing(result)
  claim every facts: Set<Fact> {
    if foresees(candidates, facts) { updates_all(project, facts, id, result) }
  }

  amounts = sources(project, candidates, id, input)
  starts = supplies(project, candidates, id, :variable(variable))
  rules = starts.flat_map(from => amounts.map(amount => changing_by(id, variable, from, amount)))
  prove every from in starts {
    every amount in amounts { rules.has(changing_by(id, variable, from, amount)) }
  }

  rules
}

fn changing_by(id: BlockId, variable: Text, from: Supply, amount: Source) -> Rule {
  claim result.gives
    == :updated(Update { variable, from: from.pool, direction: amount.value.direction() })
  claim every facts: Set<Fact> {
    are_met(result.needs, facts)
      == (facts.has(:reached(id)) and are_met(from.needs, facts) and are_met(amount.needs, facts))
  }

  update = Update { variable, from: from.pool, direction: amount.value.direction() }
  rule(:updated(update), [Fact.reached(id)] + from.needs + amount.needs)
}

fn assigning(candidates: Candidates, update: Update) -> List<Rule> {
  claim every project: Project { are_fair(project, result) }
  claim every facts: Set<Fact> {
    if follow(facts, candidates, result) { is_carried_out(facts, update) }
  }

  contents(candidates, update.from).map(
    from => rule(
      :assigned(update.variable, update.applied_to(from.value)),
      [Fact.updated(copy update)] + from.needs,
    )
  )
}

pub fn Update.applied_to(self, from: Value) -> Value {
  if @direction is some(direction) { from.moved(direction) } else { from }
}
