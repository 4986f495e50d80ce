// Follows a thing that can't happen back to where the trouble begins.
//
// An impossible fact points to the first obstacle on each way that could have given it. A root is a
// fact that points nowhere, or a circle of facts with no way out.
import graph { Graph }
import ./project { BlockId, Project }
import ./rules { Fact }

// A circle may have several ways round its members. `path` is one of them, on which each fact needs
// the next, and the last needs the first.
pub data Circle { path: List<Fact>, members: List<Fact> }

pub type Root = lone(Fact) | circle(Circle)

// The top block, if the root is a stack with no "when" block.
pub fn Root.stack(self, project: Project) -> BlockId? {
  if self is :lone(:reached(top)) and project.is_loose(top) { top } else { none }
}

pub type Trace {
  pub readonly roots: List<Root>,
  pub readonly root_indexes: Map<Fact, Int>,  // For each fact on the way to the roots.
  needs: Graph,                               // A fact's node is its position in `root_indexes`.
}

// The stack with no "when" block that the fact was traced to, if any.
pub fn Trace.stack_for(self, project: Project, fact: Fact) -> BlockId? {
  @roots[@root_indexes[fact]].stack(project)
}

pub fn Trace.root_circles(self) -> List<Circle> {
  @roots.filter_map(root => if root is :circle(circle) { copy circle } else { none })
}

// The circles that have ways out, but only to stacks with no "when" block.
pub fn Trace.circles_behind_stacks(self, project: Project) -> List<Circle> {
  if @roots.all(root => root.stack(project) is none) { return [] }
  facts = @root_indexes.keys()
  @needs.strongly_connected_components()
    .to_lists()
    .filter(members => members.size > 1 and @stack_for(project, facts[members[0]]) is not none)
    .filter_map(members => Circle {
      path: try way_round(@needs, facts, try earliest(facts, members)),
      members: members.map(node => facts[node]),
    })
}

// For each stuck fact, the index of the first of the goals that it leads to, if any.
pub fn Trace.first_goals(self, stuck: [Fact], goals: [Fact]) -> List<Int?> {
  // allow(slow-guard): The goals are checked just once.
  by_node = @needs.first_goal(goals.map(goal => @node(goal)))
  stuck.map(fact => by_node[@node(fact)])
}

fn Trace.node(self, fact: Fact) -> Int { @root_indexes.position(fact) else panic("it was traced") }

// A fact that leads to several roots is traced to one whose rank is the lowest.
pub fn trace_back(
  stuck: [Fact],
  obstacles_of: fn(Fact) -> List<Fact>,
  rank_of: fn(Root) -> Int,
) -> Trace {
  facts = graph.reachable(stuck, obstacles_of).keys()
  var nodes = Map<Fact, Int>()
  for node, fact in facts { nodes[fact] = node }
  needs = Graph.of_lists(facts.map(fact => obstacles_of(fact).map(next => nodes[next])))

  var ranked = sinks(needs, facts).map(goal => (goal, root_at(needs, facts, goal)))
  ranked.sort_by_int(((_, root)) => rank_of(root))
  var goals = List<Int>(), roots = List<Root>()
  for (goal, root) in take ranked {
    goals.push(goal)
    roots.push(root)
  }

  // allow(slow-guard): The goals are checked just once.
  first_goals = needs.first_goal(goals)
  var root_indexes = take nodes
  for _, edit index in root_indexes {
    index = first_goals[index] else panic("every node leads to a sink")
  }

  Trace { roots, root_indexes, needs }
}

// One node from each group that points only to itself. For a circle, that's its earliest block.
fn sinks(needs: Graph, facts: [Fact]) -> List<Int> {
  components = needs.strongly_connected_components()
  labels = components.labels
  components.to_lists()
    .filter(
      members => members.all(
        node => needs.successors(node).all(next => labels[next] == labels[node])
      )
    )
    .filter_map(members => earliest(facts, members))
}

fn earliest(facts: [Fact], nodes: [Int]) -> Int? {
  nodes.min_by(node => if facts[node] is :reached(id) | :finished(id) {
    Int(id)
  } else {
    Int.max_value()
  })
}

fn way_round(needs: Graph, facts: [Fact], start: Int) -> List<Fact>? {
  path = try needs.shortest_path(start, node => node == start)
  path[..path.size - 1].map(node => facts[node])
}

fn root_at(needs: Graph, facts: [Fact], goal: Int) -> Root {
  path = way_round(needs, facts, goal) else return :lone(facts[goal])
  members = graph.reachable([goal], node => needs.successors(node).map(next => Int(next)))
  :circle(Circle { path, members: members.map(node => facts[node]) })
}
