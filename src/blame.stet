// Chooses the one root to blame for each thing that's stuck.
import ./analysis { Analysis }
import ./break_ins { BreakIn, find_break_ins }
import ./project { BlockId, Project }
import ./rules { Fact }
import ./shut_in { ShutIn }
import ./shut_in_doubts { ShutInDoubts }
import ./slips { SlipFinder }
import ./tracing { Circle, Root, Trace, trace_back }
import ./ways { Ways, find_ways }

// The order of blame, as README.md gives it. Whatever is stuck goes under the first of these that
// explains it.
type Rank =
  | mistake          // Any root that isn't below, such as a circle that no stack would break into.
  | forever_or_stop  // It's often there on purpose.
  | stack            // It has no "when" block, but may just be spare.

fn rank_of(project: Project, root: Root) -> Rank {
  match root {
    _ if root.stack(project) is not none => :stack
    :lone(:finished(_)) => :forever_or_stop
    else => :mistake
  }
}

// `root_indexes` has the position in `roots` of the one that each stuck fact is blamed on.
pub data Blame { roots: List<Root>, root_indexes: List<Int> }

// A trace ranks only the roots that it finds, and there are three reasons why it may find the wrong
// ones. It's made again until none of them applies. The facts have to be impossible.
pub fn assign_blame(
  project: Project,
  analysis: Analysis,
  shut_in: Map<Text, ShutIn>,
  slips: SlipFinder,
  stuck: [Fact],
) -> Blame {
  loose = doubted_loose_blocks(project, shut_in)
  ways = find_ways(project, analysis, loose)
  var search = Search { project, analysis, shut_in, slips, stuck, loose, ways }
  loop {
    traced = trace_back(stuck, fact => search.obstacles(fact), root => Int(rank_of(project, root)))
    if search.pass_over_stacks(traced) { continue }
    if search.doubt_shut_in_changes(traced) { continue }
    if search.break_into_circles(traced) { continue }

    root_indexes = stuck.map(fact => search.blamed_root(traced, fact))
    return Blame { roots: traced.roots, root_indexes }
  }
}

// Stacks come last, so a way that needs one of their blocks is followed only if there's no other.
// The exception is a `set` that may free a change which is shut in.
fn doubted_loose_blocks(project: Project, shut_in: Map<Text, ShutIn>) -> Set<BlockId> {
  var loose = Set<BlockId>()
  for id, block in project.blocks {
    may_free_change = block.action is :set(variable, _) and shut_in.has(variable)
    if project.is_loose(id) and not may_free_change { loose.add(id) }
  }

  loose
}

type Search {
  project: read Project,
  analysis: read Analysis,
  shut_in: read Map<Text, ShutIn>,
  slips: read SlipFinder,
  stuck: [Fact],
  loose: Set<BlockId>,

  // The rest is what the traces so far have shown.
  ways: Map<Fact, Ways>,
  passed_over: Set<Fact> = Set(),  // These obstacles lead only to stacks.
  shut_in_doubts: ShutInDoubts = ShutInDoubts(),
  freed_by: Map<Fact, BlockId> = Map(),       // The stack that would free a member of a circle.
  chosen_stacks: Map<Fact, BlockId> = Map(),  // Which stack it is, if a fact leads to several.
}

// The first obstacle on each way to the fact, preferring one that hasn't been passed over.
fn Search.obstacles(self, fact: Fact) -> List<Fact> {
  if @freed_by.get(fact) is some(stack) { return [:reached(stack)] }
  if fact is :finished(id) and not @analysis.can_run(id) { return [:reached(id)] }
  found = @ways.get(fact) else return []
  if found.are_doubtful and @shut_in_doubts.stops_at(fact) { return [] }
  found.rules.map(rule => {
    rule.needs.first_where(need => not @passed_over.has(need) and not @analysis.facts.has(need))
      else rule.needs.first_where(need => not @analysis.facts.has(need))
      else panic("the fact is possible")
  })
}

// The trace decides the rank. A chosen stack only settles a tie between stacks.
fn Search.blamed_root(self, traced: Trace, fact: Fact) -> Int {
  index = traced.root_indexes[fact]
  if rank_of(@project, traced.roots[index]) is :stack and @chosen_stacks.get(fact) is some(top) {
    return traced.root_indexes[:reached(top)]
  }

  index
}

// Each of the next three steps returns whether it found a reason to trace again.

// A stack comes last. So if one obstacle leads to a stack, an `and` or a wait for several scripts
// may have another that's more to blame.
fn Search.pass_over_stacks(edit self, traced: Trace) -> Bool {
  size_before = @passed_over.size
  for fact, _ in traced.root_indexes {
    if fact is :outcome(_, _, _) | :ended(_) and traced.stack_for(@project, fact) is not none {
      @passed_over.add(fact)
    }
  }

  @passed_over.size > size_before
}

// A change that's shut in is a mistake about its variable, and not a circle.
fn Search.doubt_shut_in_changes(edit self, traced: Trace) -> Bool {
  if not @shut_in_doubts.grow(@project, @analysis, @shut_in, traced.roots) { return false }
  @ways = find_ways(@project, @analysis, @loose.union(@shut_in_doubts.writers))
  @passed_over.clear()  // They may lead somewhere else now.
  true
}

// A circle gives way to the first stack that would break into it, unless it gets a spelling hint.
fn Search.break_into_circles(edit self, traced: Trace) -> Bool {
  is_first_try = @freed_by.is_empty()
  var circles = traced.root_circles()
  if is_first_try { circles += @circles_behind_stacks(traced) }
  found = find_break_ins(@project, @analysis, circles)
    .filter(break_in => @slips.earliest(@project, break_in.circle) is none)
  if found.is_empty() { return false }

  for break_in in found {
    for fact in break_in.freed { @freed_by[fact] = break_in.stack }
  }

  @choose_stacks(traced, found, is_first_try)
  @passed_over.clear()  // They may lead somewhere else now.
  true
}

// A change that's shut in makes no circle, so it stays with the loose `set` that would free it.
fn Search.circles_behind_stacks(self, traced: Trace) -> List<Circle> {
  shut_writers =
    Set.of(@shut_in.values().flat_map(shut => shut.writers.map(id => Fact.reached(id))))
  traced.circles_behind_stacks(@project)
    .filter(circle => not circle.members.any(fact => shut_writers.has(fact)))
}

// What a circle holds up goes with the stack that breaks in. Anything else keeps the stack that it
// had before the first circle gave way, though the next trace may come to another one first.
fn Search.choose_stacks(edit self, traced: Trace, found: [BreakIn], is_first_try: Bool) {
  held_by = traced.first_goals(@stuck, found.map(break_in => break_in.circle.path[0]))
  for at, fact in @stuck {
    if held_by[at] is some(index) {
      @chosen_stacks[fact] = @freed_by.get(fact) else found[index].stack
    } else if is_first_try and traced.stack_for(@project, fact) is some(top) {
      @chosen_stacks[fact] = top
    }
  }
}
