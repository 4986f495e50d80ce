// The rules for `broadcast and wait`, which goes on once the scripts that it started have ended.
part of rules

// `stop all` isn't a way to end, because it stops whoever is waiting too.
fn ending_scripts(project: Project) -> List<Rule> {
  claim are_fair(project, result)
  claim assign_nothing(result)

  last_blocks = project.last_blocks()
  var rules = last_blocks.map((script, last) => rule(:ended(script), [:finished(last)]))
  for id, block in project.blocks {
    if block.action is :stop_script { rules.push(rule(:ended(block.script), [:reached(id)])) }
    if block.action is :stop_others {
      others = last_blocks.keys()
        .filter(script => script != block.script and project.blocks[script].sprite == block.sprite)
      rules += others.map(script => rule(:ended(script), [:reached(id)]))
    }
  }

  rules
}

fn finishing_broadcasts(project: Project, candidates: Candidates) -> List<Rule> {
  proved require has_each_variable(project, candidates)
  claim are_fair(project, result)
  claim assign_nothing(result)

  receivers = project.receivers()
  senders = senders_by_message(project, candidates)
  calculated = senders.keys().filter(sent => sent is not :named(_))
  var rules = List<Rule>()
  for id, block in project.blocks {
    :broadcast(message, true) = block.action else continue
    for source in sources(project, candidates, id, message) {
      sent = pattern_of(source.value)
      ways = ways_to_go_on(project.blocks[block.script], sent, receivers, senders, calculated)
      rules += ways.map(way => rule(:finished(id), [Fact.reached(id)] + source.needs + way))
    }
  }

  rules
}

data Sender { script: BlockId, needs: List<Fact> }

fn senders_by_message(project: Project, candidates: Candidates) -> Map<Pattern, List<Sender>> {
  proved require has_each_variable(project, candidates)

  var senders = Map<Pattern, List<Sender>>()
  for id, block in project.blocks {
    for send in sending(project, candidates, id) {
      if send.gives is :sent(message) {
        senders.get_or_insert(message, []).push(Sender { script: block.script, needs: send.needs })
      }
    }
  }

  senders
}

fn ways_to_go_on(
  waiter: Block,  // The top of the script that waits.
  message: Pattern,
  receivers: Map<Text, List<BlockId>>,
  senders: Map<Pattern, List<Sender>>,
  calculated: [Pattern],
) -> List<List<Fact>> {
  :named(key) = message else return [[]]
  scripts = receivers.get(key) else return [[]]

  // Sending the message again restarts its scripts, which ends the runs that were being waited for.
  // Another script can do that, and so can a clone's copy of this one. The green flag starts no
  // clone.
  var ways: List<List<Fact>> = [scripts.map(script => Fact.ended(script))]
  if waiter.action is not :start(:flag) { ways.push([:cloned(waiter.sprite)]) }
  for again in patterns_for(key, calculated) {
    others = senders.get(again) else continue
    ways += others.filter(other => other.script != waiter.script).map(other => other.needs)
  }

  ways
}
