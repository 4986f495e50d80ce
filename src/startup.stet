// Which scripts start together, and what each does in its opening: the blocks up to its first
// pause.
import graph { Graph }
import ./analysis { Analysis }
import ./project { BlockId, Project, message_key }

pub type Context = always | in_branch | in_loop

pub data Step { block: BlockId, context: Context }

// For each script that can start, its opening in order.
pub type Openings = Map<BlockId, List<Step>>

pub fn find_openings(project: Project, analysis: Analysis) -> Openings {
  quick = quick_blocks(project, analysis)
  var contexts = Map<BlockId, Context>()
  for id in 0..project.blocks.size {
    if analysis.can_run(id) and context_of(project, quick, contexts, id) is some(context) {
      contexts[id] = context
    }
  }

  contexts
    .map((block, context) => Step { block, context })
    .group_by(step => project.blocks[step.block].script)
}

// Returns none if the block isn't in an opening. A loop's first time round is, apart from the
// blocks inside its `if`s, which are there for later.
fn context_of(
  project: Project,
  quick: Set<BlockId>,
  earlier: Map<BlockId, Context>,
  id: BlockId,
) -> Context? {
  match project.blocks[id].place {
    :top => :always
    :after(previous) => if quick.has(previous) { earlier.get(previous) } else { none }
    :first_inside(parent) | :first_in_else(parent) => match (
      project.blocks[parent].action,
      try earlier.get(parent),
    ) {
      (:branch(_), :in_loop) => none
      (:branch(_), _) => :in_branch
      else => :in_loop
    }
  }
}

// The blocks that a script can get past without pausing.
fn quick_blocks(project: Project, analysis: Analysis) -> Set<BlockId> {
  var quick = Set<BlockId>()

  // Going upward, the blocks inside an `if` are judged before it is.
  for id, block in reverse project.blocks {
    is_quick = match block.action {
      :start(_) | :set(_, _) | :change(_, _) | :stop_others | :clone(_) | :other => true
      :broadcast(_, waits) => not waits
      :pause
        | :wait_until(_)
        | :repeat(_)
        | :repeat_until(_)
        | :forever
        | :stop_all
        | :stop_script => false
      :branch(condition) => [(true, block.last_inside), (false, block.last_in_else)].any(
        ((is_true, last)) => analysis.facts.has(:outcome(id, copy condition, is_true))
          and is_quick_up_to(project, quick, last)
      )
    }

    if is_quick { quick.add(id) }
  }

  quick
}

// Whether all the blocks are quick, in the part of an `if` that ends with this one.
fn is_quick_up_to(project: Project, quick: Set<BlockId>, last: BlockId?) -> Bool {
  var at = last else return true
  while quick.has(at) {
    :after(previous) = project.blocks[at].place else return true
    at = previous
  }

  false
}

// The scripts that one event starts, with those that their openings start in turn.
pub type Launch { nodes: Map<BlockId, Int>, order: graph.Dominators }

pub fn Launch.scripts(self) -> List<BlockId> { @nodes.keys() }

// Two openings have a fixed order only if one script can't start without the other.
pub fn Launch.can_swap(self, a: BlockId, b: BlockId) -> Bool {
  not @order.dominates(@nodes[a], @nodes[b]) and not @order.dominates(@nodes[b], @nodes[a])
}

// Start-up is the green flag, and each message that a green flag script sends.
pub fn find_launches(project: Project, analysis: Analysis, openings: Openings) -> List<Launch> {
  receivers = project.receivers()
  var first_scripts = Set.of([openings.keys().filter(script => is_flag(project, script))])
  for id, block in project.blocks {
    if is_flag(project, block.script) and analysis.can_run(id) {
      first_scripts.add(started_by(project, receivers, id))
    }
  }

  var starts = Map<BlockId, List<BlockId>>()
  for script, steps in openings {
    starts[script] = steps
      .filter(step => step.context == :always)
      .flat_map(step => started_by(project, receivers, step.block))
  }

  first_scripts.keys().filter(first => not first.is_empty()).map(first => launch(first, starts))
}

fn is_flag(project: Project, script: BlockId) -> Bool {
  project.blocks[script].action is :start(:flag)
}

fn started_by(project: Project, receivers: Map<Text, List<BlockId>>, id: BlockId) -> List<BlockId> {
  :broadcast(:given(:exactly(name)), _) = project.blocks[id].action else return []
  receivers.get(message_key(name)) else []
}

// Node 0 is the event itself.
fn launch(first: [BlockId], starts: Map<BlockId, List<BlockId>>) -> Launch {
  scripts = graph.reachable(first, script => starts[script]).keys()
  var nodes = Map<BlockId, Int>()
  for index, script in scripts { nodes[script] = index + 1 }

  var edges: List<List<Int>> = [first.map(script => nodes[script])]
  for script in scripts { edges.push(starts[script].map(started => nodes[started])) }
  Launch { nodes, order: Graph.of_lists(edges).dominators(0) }
}
