// Finds the ways in which each impossible fact was meant to come about. Those are the rules that
// would give it, if only the blocks that they need could run.
import ./analysis { Analysis }
import ./project { BlockId, Project }
import ./rules { Fact, Rule }
import ./solver

// The ways to one fact.
pub data Ways { rules: List<read Rule> = [], are_doubtful: Bool }

// A way is doubtful if it needs a doubted block, or a message or a value that only such a block
// gives. A fact keeps its doubtful ways only if it has no others.
pub fn find_ways(project: Project, analysis: Analysis, doubted: Set<BlockId>) -> Map<Fact, Ways> {
  from analysis

  intended = intended_rules(project, analysis)
  likely = if doubted.is_empty() { Set<Fact>() } else { hoped_facts(analysis, intended, doubted) }
  var by_fact = Map<Fact, Ways>()
  for rule in intended {
    is_doubtful =
      not doubted.is_empty() and (needs_any(rule, doubted) or not is_hoped(analysis, likely, rule))
    edit ways = by_fact.get_or_insert(rule.gives, Ways { are_doubtful: is_doubtful })
    if ways.are_doubtful and not is_doubtful { ways = Ways { are_doubtful: false } }
    if ways.are_doubtful == is_doubtful { ways.rules.push(rule) }
  }

  by_fact
}

fn intended_rules(project: Project, analysis: Analysis) -> List<read Rule> {
  from analysis

  var unmet = List<read Rule>()
  for rule in analysis.rules {
    if not analysis.facts.has(rule.gives) and not is_accident(project, rule) { unmet.push(rule) }
  }

  hoped = hoped_facts(analysis, unmet, Set())
  unmet.retain(rule => is_hoped(analysis, hoped, rule))
  unmet
}

fn needs_any(rule: Rule, blocks: Set<BlockId>) -> Bool {
  rule.needs.any(need => need is :reached(id) and blocks.has(id))
}

// What the rules would give if every block could run, apart from the doubted ones.
fn hoped_facts(analysis: Analysis, unmet: [read Rule], doubted: Set<BlockId>) -> Set<Fact> {
  solver.solve(unmet.filter_map(rule => {
    if needs_any(rule, doubted) { return none }
    Rule { gives: rule.gives, needs: rule.needs.filter(need => not is_granted(analysis, need)) }
  }))
}

fn is_hoped(analysis: Analysis, hoped: Set<Fact>, rule: Rule) -> Bool {
  rule.needs.all(need => is_granted(analysis, need) or hoped.has(need))
}

// Nobody means `broadcast and wait` to end because its scripts were restarted.
fn is_accident(project: Project, rule: Rule) -> Bool {
  rule.gives is :finished(id)
    and project.blocks[id].action is :broadcast(_, true)
    and not rule.needs.any(need => need is :ended(_))
}

// Suppose that any block could run. Messages and values would still need a block that gives them.
fn is_granted(analysis: Analysis, fact: Fact) -> Bool {
  match fact {
    :reached(_) | :finished(_) | :ended(_) | :outcome(_, _, _) => true
    :starts_unset(script, _) if not analysis.can_run(script) => true
    else => analysis.facts.has(fact)
  }
}
