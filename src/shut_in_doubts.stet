// Keeps a trace from going by way of a change that's shut in, so that it ends at the variable, or
// at whatever holds up the variable's `set`.
import ./analysis { Analysis }
import ./causes { cause_of }
import ./project { BlockId, Project }
import ./rules { Fact }
import ./shut_in { ShutIn }
import ./tracing { Root }

pub type ShutInDoubts {
  pub readonly writers: Set<BlockId>,  // Stuck blocks that probably aren't what's waited for.
  tests: Set<(BlockId, Text)>,         // Each is a block, and a variable that it tests.
}

pub fn ShutInDoubts.new() -> ShutInDoubts { ShutInDoubts { writers: Set(), tests: Set() } }

// Whether the fact is a test that should be a root itself, rather than lead to a doubted block.
pub fn ShutInDoubts.stops_at(self, fact: Fact) -> Bool {
  fact is :outcome(at, :compare(test), _)
    and test.variables().any(variable => @tests.has((at, variable)))
}

// A change that's shut in is doubted only once the trouble leads back to it or to its variable. If
// it leads on to a stuck `set`, even a loose one, freeing that will free the change too. Returns
// whether these roots raise any new doubt.
pub fn ShutInDoubts.grow(
  edit self,
  project: Project,
  analysis: Analysis,
  shut_in: Map<Text, ShutIn>,
  roots: [Root],
) -> Bool {
  if shut_in.is_empty() { return false }
  size_before = @writers.size + @tests.size
  blamed = Set.of(roots.map(root => cause_of(project, analysis, shut_in, root)))
  var circling = Set<Fact>()
  for root in roots {
    if root is :circle(circle) { circling.extend(circle.members) }
  }

  for variable, shut in shut_in {
    is_blamed = blamed.has(:only_shut_in_changes(variable)) or blamed.has(:wrong_values(variable))
    if is_blamed or shut.writers.any(id => circling.has(:reached(id))) {
      @writers.extend(shut.writers)
      for gate in shut.gates { @tests.add((gate, variable)) }
    }

    // All of its failing tests are then one thing to fix, unless they wait for a real circle.
    if not is_blamed { continue }
    for id, block in project.blocks {
      if block.reads.has(variable) { @tests.add((id, variable)) }
    }

    for id in project.writers(variable) {
      if analysis.can_run(id) or circling.has(:reached(id)) { continue }

      // A loose change has been doubted from the start.
      if not (project.is_loose(id) and project.blocks[id].action is :change(_, _)) {
        @writers.add(id)
      }
    }
  }

  @writers.size + @tests.size > size_before
}
