// Which scripts start together, and what each does in its opening: the blocks up to its first
// pause.
import graph { Graph }
import ./analysis { Analysis }
import ./messages { message_key }
import ./project { Block, BlockId, Project }

pub type Context = always | in_branch | in_loop

pub data Step { block: BlockId, context: Context }

// A script shares the context of the broadcast that starts it. One that a loop starts runs again.
pub data Start { script: BlockId, context: Context = :always }

pub type Startup {
  pub readonly openings: Map<Start, List<Step>>,  // For each script that can start, in order.
  early: Set<BlockId>,                            // The blocks that need no pause before them.
  quick: Set<BlockId>,
  contexts: Map<BlockId, Context>,
  receivers: Map<BlockId, List<BlockId>>,
}

pub fn Startup.new(project: Project, analysis: Analysis) -> Startup {
  quick = quick_blocks(project, analysis)
  var early = Set<BlockId>(), openings = Map<Start, List<Step>>()
  for id, block in project.blocks {
    if block.place is :top or just_before(block, quick) is some(previous) and early.has(previous) {
      early.add(id)
    }
  }

  for outer in Context.all {
    for block, context in find_contexts(project, analysis, outer) {
      start = Start { script: project.blocks[block].script, context: outer }
      if early.has(block) {
        openings.get_or_insert(start, []).push(Step { block, context })
      }
    }
  }

  contexts = find_contexts(project, analysis, :always)
  Startup { openings, early, quick, contexts, receivers: receivers_by_broadcast(project) }
}

// Has just the broadcasts that name their message, and only if some script listens for it.
fn receivers_by_broadcast(project: Project) -> Map<BlockId, List<BlockId>> {
  by_key = project.receivers()
  var receivers = Map<BlockId, List<BlockId>>()
  for id, block in project.blocks {
    :broadcast(:given(:exactly(name)), _) = block.action else continue
    receivers[id] = by_key.get(message_key(name)) else continue
  }

  receivers
}

// The block that this one can follow with no pause between.
fn just_before(block: Block, quick: Set<BlockId>) -> BlockId? {
  if block.place is :after(previous) and not quick.has(previous) { none } else { block.previous() }
}

// Leaves out the blocks that can't run, and those inside a loop's `if`s, which are there for later.
fn find_contexts(project: Project, analysis: Analysis, outer: Context) -> Map<BlockId, Context> {
  var contexts = Map<BlockId, Context>()
  for id, block in project.blocks {
    if not analysis.can_run(id) { continue }
    contexts[id] = match block.place {
      :top => outer
      :after(previous) => contexts.get(previous) else continue
      :first_inside(parent) | :first_in_else(parent) => match (
        project.blocks[parent].action,
        contexts.get(parent) else continue,
      ) {
        (:branch(_), :in_loop) => continue
        (:branch(_), _) => :in_branch
        else => :in_loop
      }
    }
  }

  contexts
}

// The blocks that a script can get past without pausing.
fn quick_blocks(project: Project, analysis: Analysis) -> Set<BlockId> {
  var quick = Set<BlockId>()

  // Going upward, the blocks inside an `if` are judged before it is.
  for id, block in reverse project.blocks {
    is_quick = match block.action {
      :start(_) | :set(_, _) | :change(_, _) | :stop_others | :clone(_) | :other => true
      :broadcast(_, waits) => not waits
      :pause
        | :wait_until(_)
        | :repeat(_)
        | :repeat_until(_)
        | :forever
        | :stop_all
        | :stop_script => false
      :branch(condition) => [(true, block.last_inside), (false, block.last_in_else)].any(
        ((is_true, last)) => analysis.facts.has(:outcome(id, copy condition, is_true))
          and is_quick_up_to(project, quick, last)
      )
    }

    if is_quick { quick.add(id) }
  }

  quick
}

// Whether all the blocks are quick, in the part of an `if` that ends with this one.
fn is_quick_up_to(project: Project, quick: Set<BlockId>, last: BlockId?) -> Bool {
  var at = last else return true
  while quick.has(at) {
    :after(previous) = project.blocks[at].place else return true
    at = previous
  }

  false
}

// The scripts that one event starts, with those that their openings start in turn.
pub type Launch {
  pub readonly starts: List<Start>,
  nodes: Map<BlockId, Int>,
  order: graph.Dominators,
}

// Two openings have a fixed order only if one script can't start without the other.
pub fn Launch.can_swap(self, a: BlockId, b: BlockId) -> Bool {
  not @order.dominates(@nodes[a], @nodes[b]) and not @order.dominates(@nodes[b], @nodes[a])
}

// Start-up is the green flag, and the messages that its scripts send.
pub fn Startup.each_launch(self, project: Project, visit: fn(Launch)) {
  flag_scripts =
    @openings.keys().filter(start => start.context == :always and is_flag(project, start.script))
  flag = @launch(project, flag_scripts, none)
  visit(flag)
  for id in @detours(flag.starts) { visit(@launch(project, flag_scripts, id)) }
  for first in @flag_messages(project) {
    visit(@launch(project, first, none))

    // Looking past the receivers, for every message, would be too slow in a large game.
    for id in @detours(first) { visit(@launch(project, first, id)) }
  }
}

fn is_flag(project: Project, script: BlockId) -> Bool {
  project.blocks[script].action is :start(:flag)
}

// The broadcasts in these openings' `if`s and loops. Two of them may never both run, so each gets a
// launch of its own.
fn Startup.detours(self, starts: [Start]) -> List<BlockId> {
  starts
    .flat_map(start => @openings[start].map(step => step.block))
    .filter(id => @receivers.has(id) and @contexts[id] != :always)
}

// What each broadcast in a green flag script starts: alone, and after a pause with those before it.
fn Startup.flag_messages(self, project: Project) -> Set<List<Start>> {
  var messages = Set<List<Start>>()
  for id, _ in @receivers {
    if not is_flag(project, project.blocks[id].script) { continue }
    context = @contexts.get(id) else continue

    // What a loop starts by itself has no `set` that's setting up.
    if context != :in_loop { messages.add(@started_by(id, :always)) }
    if not @early.has(id) {
      messages.add(@way_to(project, id).flat_map(step => @started_by(step.block, step.context)))
    }
  }

  messages
}

// The block, and those that are sure to have run since the last pause if it does.
fn Startup.way_to(self, project: Project, id: BlockId) -> List<Step> {
  var way = List<Step>(), next: BlockId? = id
  while next is some(block) {
    way.push(Step { block, context: @contexts[block] })
    next = just_before(project.blocks[block], @quick)
  }

  way
}

fn Startup.started_by(self, id: BlockId, context: Context) -> List<Start> {
  scripts = @receivers.get(id) else return []
  scripts.map(script => Start { script, context })
}

// What a script's opening starts. If the detour is in that script, it goes that way.
fn Startup.started_after(self, project: Project, start: Start, detour: BlockId?) -> List<Start> {
  steps = if detour is some(id) and project.blocks[id].script == start.script {
    @way_to(project, id)
  } else {
    @openings[Start { script: start.script }].filter(step => step.context == :always)
  }

  steps.flat_map(step => @started_by(step.block, deeper(step.context, start.context)))
}

fn deeper(a: Context, b: Context) -> Context {
  if Int(a) > Int(b) { a } else { b }
}

// Node 0 is the event itself. A script that's started in several contexts takes the shallowest.
fn Startup.launch(self, project: Project, first: [Start], detour: BlockId?) -> Launch {
  found = graph.reachable(first, start => @started_after(project, start, detour))
  var starts = List<Start>(), nodes = Map<BlockId, Int>()
  for start in found.keys().sorted_by(start => Int(start.context)) {
    if nodes.has(start.script) { continue }
    starts.push(start)
    nodes[start.script] = starts.size
  }

  var edges: List<List<Int>> = [first.map(start => nodes[start.script])]
  for start in starts {
    edges.push(@started_after(project, start, detour).map(started => nodes[started.script]))
  }

  Launch { starts, nodes, order: Graph.of_lists(edges).dominators(0) }
}
