// The rules for `set` and `change`.
part of rules

// These rules both read candidates and give them, so they're made again until they give no new one.
fn find_assignments(project: Project) -> (Candidates, List<Rule>) {
  claim has_each_variable(project, result.0)
  claim are_fair(project, result.1)
  claim stay_within(result.0, result.1)

  var candidates = no_candidates(project)
  loop {
    invariant has_each_variable(project, candidates)

    var rules = List<Rule>(), has_grown = false
    for id in 0..project.blocks.size { rules += updating(project, candidates, id) }
    for update in updates_made(rules) {
      invariant has_each_variable(project, candidates)
      invariant are_fair(project, rules)
      invariant has_grown or stay_within(candidates, rules)

      found = assigning(candidates, update)
      if add_candidates(edit candidates, found) { has_grown = true }
      if not has_grown { rules += found }
    }

    if not has_grown { return (candidates, rules) }
  }
}

fn no_candidates(project: Project) -> Candidates {
  claim has_each_variable(project, result)

  var candidates: Candidates = Map()
  for at, block in project.blocks {
    invariant every name: Text {
      candidates.has(name) == any done in 0..at { project.blocks[done].written_variable() == name }
    }

    if block.written_variable() is some(name) { candidates[name] = Set() }
  }

  candidates
}

// Returns whether any value was new.
fn add_candidates(edit candidates: Candidates, rules: [Rule]) -> Bool {
  claim every name: Text { candidates.has(name) == (old candidates).has(name) }
  claim result or identical(candidates, old candidates) and stay_within(candidates, rules)

  var has_grown = false
  for assignment in rules {
    if assignment.gives is :assigned(name, value) and not candidates[name].has(value) {
      candidates[name].add(value)
      has_grown = true
    }
  }

  has_grown
}

fn updates_made(rules: [Rule]) -> List<Update> {
  var updates = Set<Update>()
  for maker in rules {
    if maker.gives is :updated(update) { updates.add(update) }
  }

  updates.keys()
}

fn updating(project: Project, candidates: Candidates, id: BlockId) -> List<Rule> {
  proved require has_each_variable(project, candidates)
  claim are_fair(project, result)
  claim assign_nothing(result)

  match project.blocks[id].action {
    :set(variable, input) => supplies(project, candidates, id, input).map(
      from => rule(:updated(Update { variable, from: from.pool }), [Fact.reached(id)] + from.needs)
    )
    :change(variable, input) => {
      amounts = sources(project, candidates, id, input)
      supplies(project, candidates, id, :variable(variable)).flat_map(
        from => amounts.map(
          amount => rule(
            :updated(Update { variable, from: from.pool, direction: amount.value.direction() }),
            [Fact.reached(id)] + copy from.needs + amount.needs,
          )
        )
      )
    }
    else => []
  }
}

fn assigning(candidates: Candidates, update: Update) -> List<Rule> {
  claim every project: Project { are_fair(project, result) }

  contents(candidates, update.from).map(
    from => rule(
      :assigned(update.variable, update.applied_to(from.value)),
      [Fact.updated(update)] + from.needs,
    )
  )
}

pub fn Update.applied_to(self, from: Value) -> Value {
  if @direction is some(direction) { from.moved(direction) } else { from }
}
