// Finds the stack with no "when" block that would break into a circle, if it had a green flag.
import graph
import ./analysis { Analysis }
import ./project { BlockId, Project }
import ./rules { Fact, Rule }
import ./tracing { Circle }

// `freed` are the circle's members that the green flag would make possible.
pub data BreakIn { stack: BlockId, circle: Circle, freed: List<Fact> }

// A circle's stack is the first that would get a block on its path to run or to end. A value alone
// isn't enough, since a wait may need another as well. The result is in the order of the stacks.
pub fn find_break_ins(project: Project, analysis: Analysis, circles: [Circle]) -> List<BreakIn> {
  if circles.is_empty() { return [] }
  stacks = project.last_blocks().keys().filter(top => project.is_loose(top))
  if stacks.is_empty() { return [] }

  var circle_at = Map<Fact, Int>()
  for index, circle in circles {
    for fact in circle.path {
      if fact is :reached(_) | :finished(_) { circle_at[fact] = index }
    }
  }

  pending = Pending(project, analysis, circle_at.keys())
  var found = Map<Int, BreakIn>(), together = Set<Fact>(), within_reach = Set<Int>()
  for stack in stacks {
    // To save time, a stack is tried alone only if all those so far would together break into a
    // circle that has no stack yet.
    added = pending.start(stack, edit together)
    within_reach.extend(added.filter_map(fact => circle_at.get(fact)))
    if within_reach.size == found.size { continue }

    var alone = Set<Fact>()
    for index in pending.start(stack, edit alone).filter_map(fact => circle_at.get(fact)) {
      if found.has(index) { continue }
      circle = circles[index]
      found[index] = BreakIn {
        stack,
        circle,
        freed: circle.members.filter(fact => alone.has(fact)),
      }
    }
  }

  found.values()
}

// The rules for what's impossible, each with just the needs that it lacks.
type Pending { rules: List<Rule> = [], by_need: Map<Fact, List<Int>> = Map() }

// Keeps only the rules that could help to give one of the goals.
fn Pending.new(project: Project, analysis: Analysis, goals: [Fact]) -> Pending {
  var ways = Map<Fact, List<List<Fact>>>()
  for rule in analysis.rules {
    if analysis.facts.has(rule.gives) or needs_stack_in_clone(project, rule) { continue }
    missing = rule.needs.filter(need => not analysis.facts.has(need))
    ways.get_or_insert(rule.gives, []).push(missing.map(need => flagged(project, need)))
  }

  helpful = graph.reachable(goals, fact => ways.get(fact)?.flat_map(needs => needs) else [])
  var pending = Pending {}
  for gives, all_needs in ways {
    if not helpful.has(gives) { continue }
    for needs in all_needs {
      for need in needs {
        pending.by_need.get_or_insert(need, []).push(pending.rules.size)
      }

      pending.rules.push(Rule { gives, needs })
    }
  }

  pending
}

// A green flag's script finds each starting value, as soon as it starts.
fn flagged(project: Project, need: Fact) -> Fact {
  if need is :starts_unset(top, _) and project.is_loose(top) { :reached(top) } else { need }
}

// A clone's copy of a script can end its `broadcast and wait`, but a green flag starts no clone.
fn needs_stack_in_clone(project: Project, rule: Rule) -> Bool {
  rule.gives is :finished(id)
    and project.is_loose(id)
    and rule.needs.any(need => need is :cloned(_))
}

// Adds all that follows from a green flag on the stack, and returns the facts that are new.
fn Pending.start(self, stack: BlockId, edit facts: Set<Fact>) -> List<Fact> {
  var added = List<Fact>(), to_add: List<Fact> = [:reached(stack)]
  while to_add.pop() is some(fact) {
    if not facts.add(fact) { continue }
    added.push(fact)
    waiting = @by_need.get(fact) else continue
    for at in waiting {
      if @rules[at].needs.all(need => facts.has(need)) { to_add.push(@rules[at].gives) }
    }
  }

  added
}
