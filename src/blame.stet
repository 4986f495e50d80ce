// Chooses the root to blame for each thing that's stuck.
import ./analysis { Analysis }
import ./break_ins { find_break_ins }
import ./causes { cause_of }
import ./project { Project }
import ./rules { Fact }
import ./shut_in { ShutIn }
import ./slips { SlipFinder }
import ./tracing { Doubts, Root, Trace, trace_back }

// Loose blocks are doubted from the start. A circle that gets no hint then gives way to a stack
// that would break into it. It's all traced again, since any other cause comes before that stack.
pub fn find_roots(
  project: Project,
  analysis: Analysis,
  shut_in: Map<Text, ShutIn>,
  slips: SlipFinder,
  stuck: [Fact],
) -> (List<Root>, List<Int>) {
  var doubts = Doubts {}
  for id, block in project.blocks {
    may_free_change = block.action is :set(variable, _) and shut_in.has(variable)
    if project.is_loose(id) and not may_free_change { doubts.blocks.add(id) }
  }

  var traced = trace_past_shut_in(project, analysis, shut_in, edit doubts, stuck)

  // A change that's shut in makes no circle, so it stays with the loose `set` that would free it.
  shut_writers = Set.of(shut_in.values().flat_map(shut => shut.writers.map(id => Fact.reached(id))))
  var circles = traced.root_circles() + traced.circles_behind_stacks(project)
    .filter(circle => not circle.members.any(fact => shut_writers.has(fact)))

  // The stack that each stuck fact goes under, unless it has some other kind of cause.
  var stacks = stuck.map(fact => traced.stack_for(project, fact))
  loop {
    break_ins = find_break_ins(project, analysis, circles)
      .filter(found => slips.earliest(project, found.circle) is none)
    if break_ins.is_empty() { break }
    for found in break_ins {
      for fact in found.freed { doubts.freed_by[fact] = found.stack }
    }

    for at, held_by in traced.first_goals(stuck, break_ins.map(found => found.circle.path[0])) {
      if held_by is some(index) {
        stacks[at] = doubts.freed_by.get(stuck[at]) else break_ins[index].stack
      }
    }

    traced = trace_past_shut_in(project, analysis, shut_in, edit doubts, stuck)
    circles = traced.root_circles()
  }

  var root_indexes = List<Int>()
  for at, fact in stuck {
    blamed = if stacks[at] is some(top) and traced.stack_for(project, fact) is not none {
      Fact.reached(top)
    } else {
      fact
    }

    root_indexes.push(traced.root_indexes[blamed])
  }

  (traced.roots, root_indexes)
}

// A change that's shut in is doubted only once the trouble leads back to it or to its variable. If
// it leads on to a stuck `set`, even a loose one, freeing that will free the change too.
fn trace_past_shut_in(
  project: Project,
  analysis: Analysis,
  shut_in: Map<Text, ShutIn>,
  edit doubts: Doubts,
  stuck: [Fact],
) -> Trace {
  loop {
    traced = trace_back(project, analysis, doubts, stuck)
    if shut_in.is_empty() { return traced }
    more = with_more_doubts(project, analysis, shut_in, traced.roots, doubts)
    if more == doubts { return traced }
    doubts = more
  }
}

fn with_more_doubts(
  project: Project,
  analysis: Analysis,
  shut_in: Map<Text, ShutIn>,
  roots: [Root],
  take doubts: Doubts,
) -> Doubts {
  causes = Set.of(roots.map(root => cause_of(project, analysis, shut_in, root)))
  var circling = Set<Fact>()
  for root in roots {
    if root is :circle(circle) { circling.extend(circle.members) }
  }

  for variable, shut in shut_in {
    is_blamed = causes.has(:only_shut_in_changes(variable)) or causes.has(:wrong_values(variable))
    if is_blamed or shut.writers.any(id => circling.has(:reached(id))) {
      doubts.blocks.extend(shut.writers)
      for gate in shut.gates { doubts.tests.add((gate, variable)) }
    }

    // All of its failing tests are then one thing to fix, unless they wait for a real circle.
    if not is_blamed { continue }
    for id, block in project.blocks {
      if block.reads.has(variable) { doubts.tests.add((id, variable)) }
    }

    doubts.blocks.extend(
      project.writers(variable)
        .filter(id => not analysis.can_run(id) and not circling.has(:reached(id)))
    )
  }

  doubts
}
