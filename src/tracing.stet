// Follows a thing that can't happen back to where the trouble begins.
//
// An impossible fact points to the first obstacle on each way that could have given it. A root is a
// fact that points nowhere, or a circle of facts with no way out.
import graph { Graph }
import ./analysis { Analysis }
import ./project { BlockId, Project }
import ./rules { Fact, Rule }
import ./solver

// A circle may have several ways round its members. `path` is one of them, on which each fact needs
// the next, and the last needs the first.
pub data Circle { path: List<Fact>, members: List<Fact> }

pub type Root = lone(Fact) | circle(Circle)

// The top block, if the root is a stack with no "when" block.
pub fn Root.stack(self, project: Project) -> BlockId? {
  if self is :lone(:reached(top)) and project.is_loose(top) { top } else { none }
}

// Stuck blocks that probably aren't what's being waited for. A way that needs one is followed only
// from a fact that has no other, and never from one of `tests`, each of which is a block's test of
// a variable.
pub data Doubts {
  blocks: Set<BlockId> = Set(),
  tests: Set<(BlockId, Text)> = Set(),
  freed_by: Map<Fact, BlockId> = Map(),  // These point to a stack, and not round their circle.
}

fn Doubts.has_block_of(self, rule: Rule) -> Bool {
  rule.needs.any(need => need is :reached(id) and @blocks.has(id))
}

fn Doubts.has_test(self, fact: Fact) -> Bool {
  fact is :outcome(at, :compare(test), _)
    and test.variables().any(variable => @tests.has((at, variable)))
}

pub type Trace {
  pub readonly roots: List<Root>,
  pub readonly root_indexes: Map<Fact, Int>,  // For each fact on the way to the roots.
  needs: Graph,                               // A fact's node is its position in `root_indexes`.
}

// The stack with no "when" block that the fact was traced to, if any.
pub fn Trace.stack_for(self, project: Project, fact: Fact) -> BlockId? {
  @roots[@root_indexes[fact]].stack(project)
}

pub fn Trace.root_circles(self) -> List<Circle> {
  @roots.filter_map(root => if root is :circle(circle) { copy circle } else { none })
}

// The circles that have ways out, but only to stacks with no "when" block.
pub fn Trace.circles_behind_stacks(self, project: Project) -> List<Circle> {
  if @roots.all(root => root.stack(project) is none) { return [] }
  facts = @root_indexes.keys()
  @needs.strongly_connected_components()
    .to_lists()
    .filter(members => members.size > 1 and @stack_for(project, facts[members[0]]) is not none)
    .filter_map(members => Circle {
      path: try way_round(@needs, facts, try earliest(facts, members)),
      members: members.map(node => facts[node]),
    })
}

// For each stuck fact, the index of the first of the goals that it leads to, if any.
pub fn Trace.first_goals(self, stuck: [Fact], goals: [Fact]) -> List<Int?> {
  // allow(slow-guard): The goals are checked just once.
  by_node = @needs.first_goal(goals.map(goal => @node(goal)))
  stuck.map(fact => by_node[@node(fact)])
}

fn Trace.node(self, fact: Fact) -> Int { @root_indexes.position(fact) else panic("it was traced") }

// The facts have to be impossible.
pub fn trace_back(project: Project, analysis: Analysis, doubts: Doubts, stuck: [Fact]) -> Trace {
  ways = intended_ways(project, analysis, doubts)

  // An `and`, or a wait for several scripts, may have a second obstacle that's more to blame.
  var passed_over = Set<Fact>()
  loop {
    traced = follow(project, stuck, fact => {
      if doubts.freed_by.get(fact) is some(stack) { return [:reached(stack)] }
      obstacles(analysis, ways, passed_over, fact)
    })

    size_before = passed_over.size
    for fact, _ in traced.root_indexes {
      if fact is :outcome(_, _, _) | :ended(_) and traced.stack_for(project, fact) is not none {
        passed_over.add(fact)
      }
    }

    if passed_over.size == size_before { return traced }
  }
}

fn follow(project: Project, stuck: [Fact], obstacles_of: fn(Fact) -> List<Fact>) -> Trace {
  facts = graph.reachable(stuck, obstacles_of).keys()
  var nodes = Map<Fact, Int>()
  for node, fact in facts { nodes[fact] = node }
  needs = Graph.of_lists(facts.map(fact => obstacles_of(fact).map(next => nodes[next])))

  // A `forever` or a `stop` is often there on purpose, so other causes are blamed first. A stack
  // with no "when" block may just be spare, so it comes last of all.
  goals = sinks(needs, facts).sorted_by(
    node => (
      facts[node] is :reached(top) and project.is_loose(top),
      facts[node] is :finished(_) and needs.successors(node).is_empty(),
    )
  )
  roots = goals.map(goal => root_at(needs, facts, goal))

  // allow(slow-guard): The goals are checked just once.
  first_goals = needs.first_goal(goals)
  var root_indexes = take nodes
  for _, edit index in root_indexes {
    index = first_goals[index] else panic("every node leads to a sink")
  }

  Trace { roots, root_indexes, needs }
}

fn obstacles(analysis: Analysis, ways: Ways, passed_over: Set<Fact>, fact: Fact) -> List<Fact> {
  if fact is :finished(id) and not analysis.can_run(id) { return [:reached(id)] }
  rules = ways.get(fact) else return []
  rules.map(rule => {
    missing = rule.needs.filter(need => not analysis.facts.has(need))
    missing.min_by(need => passed_over.has(need)) else panic("the fact is possible")
  })
}

type Ways = Map<Fact, List<Rule>>

// The rules that would give each impossible fact if only the blocks that they need could run.
fn intended_ways(project: Project, analysis: Analysis, doubts: Doubts) -> Ways {
  var unmet = analysis.rules.filter(
    rule => not analysis.facts.has(rule.gives) and not is_accident(project, rule)
  )
  hoped = hoped_facts(analysis, unmet, Doubts {})
  unmet.retain(rule => is_hoped(analysis, hoped, rule))
  if doubts.blocks.is_empty() { return unmet.group_by(rule => rule.gives) }

  likely = hoped_facts(analysis, unmet, doubts)
  var ways: Ways = Map(), last_resorts: Ways = Map()
  for rule in take unmet {
    fact = copy rule.gives
    if is_hoped(analysis, likely, rule) and not doubts.has_block_of(rule) {
      ways.get_or_insert(fact, []).push(rule)
    } else if not doubts.has_test(fact) {
      last_resorts.get_or_insert(fact, []).push(rule)
    }
  }

  for fact, rules in last_resorts {
    if not ways.has(fact) { ways[fact] = rules }
  }

  ways
}

fn hoped_facts(analysis: Analysis, unmet: [Rule], doubts: Doubts) -> Set<Fact> {
  solver.solve(unmet.filter_map(rule => {
    if doubts.has_block_of(rule) { return none }
    Rule { gives: rule.gives, needs: rule.needs.filter(need => not is_granted(analysis, need)) }
  }))
}

fn is_hoped(analysis: Analysis, hoped: Set<Fact>, rule: Rule) -> Bool {
  rule.needs.all(need => is_granted(analysis, need) or hoped.has(need))
}

// Nobody means `broadcast and wait` to end because its scripts were restarted.
fn is_accident(project: Project, rule: Rule) -> Bool {
  rule.gives is :finished(id)
    and project.blocks[id].action is :broadcast(_, true)
    and not rule.needs.any(need => need is :ended(_))
}

// Suppose that any block could run. Messages and values would still need a block that gives them.
fn is_granted(analysis: Analysis, fact: Fact) -> Bool {
  match fact {
    :reached(_) | :finished(_) | :ended(_) | :outcome(_, _, _) => true
    :starts_unset(script, _) if not analysis.can_run(script) => true
    else => analysis.facts.has(fact)
  }
}

// One node from each group that points only to itself. For a circle, that's its earliest block.
fn sinks(needs: Graph, facts: [Fact]) -> List<Int> {
  components = needs.strongly_connected_components()
  labels = components.labels
  components.to_lists()
    .filter(
      members => members.all(
        node => needs.successors(node).all(next => labels[next] == labels[node])
      )
    )
    .filter_map(members => earliest(facts, members))
}

fn earliest(facts: [Fact], nodes: [Int]) -> Int? {
  nodes.min_by(node => if facts[node] is :reached(id) | :finished(id) {
    Int(id)
  } else {
    Int.max_value()
  })
}

fn way_round(needs: Graph, facts: [Fact], start: Int) -> List<Fact>? {
  path = try needs.shortest_path(start, node => node == start)
  path[..path.size - 1].map(node => facts[node])
}

fn root_at(needs: Graph, facts: [Fact], goal: Int) -> Root {
  path = way_round(needs, facts, goal) else return :lone(facts[goal])
  members = graph.reachable([goal], node => needs.successors(node).map(next => Int(next)))
  :circle(Circle { path, members: members.map(node => facts[node]) })
}
