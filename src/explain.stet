// Puts each root cause into simple sentences.
import ./analysis { Analysis }
import ./causes { Cause, Unmet }
import ./expressions { Input }
import ./messages { message_key }
import ./project { Block, BlockId, Project }
import ./races { Race }
import ./rules { Fact, Update }
import ./slips { Slip }
import ./spelling
import ./stuck { Trouble }
import ./symptoms { Symptom }
import ./variables { own_key, owner, short_name }
import ./wording {
  describe_input, describe_value, describe_values, listed, location, quoted, quoted_variable, to_be,
}

// One thing to fix. `blocks` are the lines to look at.
pub data Explanation {
  headline: Text,
  blocks: List<BlockId>,
  details: List<Text> = [],
  effects: List<Text> = [],
  also_named: List<BlockId> = [],  // Any other blocks whose lines its sentences give.
  spare_stack: BlockId? = none,    // Its top block, if a spare stack is all that this is about.
  advice: Text,
}

pub fn explain(
  project: Project,
  analysis: Analysis,
  cause: Cause,
  trouble: Trouble,
) -> Explanation {
  claim result.effects.size == trouble.symptoms.size
  claim result.spare_stack == trouble.spare_stack(project)

  explanation = match cause {
    :nobody_sends(key) => nobody_sends(project, key)
    :nobody_clones(sprite) => nobody_clones(project, sprite)
    :no_when_block(id) => Explanation {
      headline: `These blocks have no "when" block on top, so nothing starts them.`,
      blocks: [id],
      advice: `Put "when green flag clicked" on top, or join them to another script with no empty line between.`,
    }
    :endless_loop(id) => endless_loop(project, id, trouble)
    :stopped(id) => Explanation {
      headline: `This "stop" block runs before some other blocks get a turn.`,
      blocks: [id],
      advice: `Move the "stop" block so that it comes last.`,
    }
    :given_no_value(variable) => given_no_value(project, variable, trouble.unmet)
    :only_shut_in_changes(variable) => only_shut_in_changes(project, variable, trouble.unmet)
    :wrong_values(variable) => wrong_values(project, analysis, variable, trouble.unmet)
    :fixed_test(id) => fixed_test(project, id, trouble.unmet)
    :circle(facts) => circle(project, facts.filter(fact => fact is not :compares(_)), trouble.slip)
  }

  Explanation {
    ..explanation,
    effects: trouble.symptoms.map(symptom => effect(project, analysis, symptom)),
    also_named: explanation.also_named + trouble.symptoms.map(symptom => symptom.block()),
    spare_stack: trouble.spare_stack(project),
  }
}

fn effect(project: Project, analysis: Analysis, symptom: Symptom) -> Text {
  match symptom {
    :never_starts(id) => "The script on {location(project.blocks[id])} never starts."
    :never_ends(id) => {
      noun = if project.blocks[id].action is :repeat_until(_) { "loop" } else { "wait" }
      fate = if can_stop_inside(project, analysis, id) {
        `can only end at a "stop" block`
      } else {
        "never ends"
      }

      "The {noun} on {location(project.blocks[id])} {fate}."
    }
    :never_runs(id) =>
      "{quoted(project.blocks[id].text)} on {location(project.blocks[id])} never runs."
  }
}

fn can_stop_inside(project: Project, analysis: Analysis, id: BlockId) -> Bool {
  for inner in id + 1..=project.last_within(id) {
    if project.blocks[inner].action is :stop_script | :stop_all and analysis.can_run(inner) {
      return true
    }
  }

  false
}

fn nobody_sends(project: Project, key: Str) -> Explanation {
  receivers = project.receivers()
  :start(:message(name)) = project.blocks[receivers[key][0]].action else panic("not a receiver")
  var explanation = Explanation {
    headline: "Nobody sends the message {quoted(name)}.",
    blocks: receivers[key],
    advice: "Add \"broadcast [{name} v]\" where you want this to start.",
  }

  for id, block in project.blocks {
    if block.action is :broadcast(:variable(variable), _)
        and message_key(short_name(variable)) == key {
      explanation.blocks.push(id)
      explanation.advice = "On line {block.line}, ({short_name(variable)}) means a variable. Write [{name} v] for the message."
    }
  }

  unheard = Map.of_pairs(project.unheard_broadcasts(receivers))
  if spelling.lookalike(name, unheard.keys()) is some(similar) {
    explanation.blocks.push(unheard[similar])
    explanation.details.push(
      "Line {project.blocks[unheard[similar]].line} has {quoted(similar)}, which looks almost the same."
    )
    explanation.advice = "Use the same message in both places."
  }

  explanation
}

fn nobody_clones(project: Project, sprite: Text?) -> Explanation {
  who = if sprite is some(name) { quoted(name) } else { "this sprite" }
  Explanation {
    headline: "Nobody makes a clone of {who}.",
    blocks: project.blocks
      .filter(block => block.action is :start(:clone) and block.sprite == sprite)
      .map(block => block.script),
    advice: `Add "create clone of [myself v]" to this sprite, such as just under a green flag.`,
  }
}

fn endless_loop(project: Project, id: BlockId, trouble: Trouble) -> Explanation {
  script = project.blocks[id].script
  kind = if project.blocks[id].action is :forever { "forever" } else { "repeat (Infinity)" }
  if trouble.symptoms.any(
    symptom => symptom is :never_runs(held) and project.blocks[held].script == script
  ) {
    return Explanation {
      headline: "A {quoted(kind)} loop never ends, so the blocks under it never get a turn.",
      blocks: [id],
      advice: "Move those blocks above the loop, or inside it.",
    }
  }

  Explanation {
    headline: "A {quoted(kind)} loop never ends, but another script is waiting for it to.",
    blocks: [id],
    advice: `Start the loop's script with "broadcast" instead of "broadcast and wait".`,
  }
}

fn tested_blocks(unmet: [Unmet]) -> List<BlockId> { unmet.map(need => need.at) }

fn needs(project: Project, unmet: [Unmet]) -> List<Text> {
  unmet.map(need => {
    subject = if need.test.left is :variable(name) {
      quoted_variable(name)
    } else {
      describe_input(need.test.left)
    }

    wanted = "{to_be(need.test.comparison, need.is_true)} {describe_input(need.test.right)}"
    "Line {project.blocks[need.at].line} needs {subject} {wanted}."
  })
}

fn needs_from(project: Project, variable: Str, unmet: [Unmet]) -> List<Text> {
  var details = needs(project, unmet)
  if unmet.any(need => not project.blocks[need.at].reads.has(variable)) {
    details.push("That value is worked out from {quoted_variable(variable)}.")
  }

  details
}

fn only_shut_in_changes(project: Project, variable: Str, unmet: [Unmet]) -> Explanation {
  start = describe_value(project.starting_value(variable))
  Explanation {
    headline: "Nothing sets {quoted_variable(variable)}, so it stays at {start}.",
    blocks: tested_blocks(unmet),
    details: needs_from(project, variable, unmet),
    advice: "Add a \"set\" block for {quoted_variable(variable)}, just under a green flag.",
  }
}

fn given_no_value(project: Project, variable: Str, unmet: [Unmet]) -> Explanation {
  Explanation {
    headline: "Nothing sets or changes {quoted_variable(variable)}, so it stays at 0.",
    blocks: tested_blocks(unmet),
    details: needs_from(project, variable, unmet),
    advice: if similar_variable(project, variable) is some(similar) {
      "Another variable is called {quoted_variable(similar)}. If you meant that one, use the same name everywhere."
    } else {
      "Add a \"set\" or \"change\" block for {quoted_variable(variable)}."
    },
  }
}

// Another sprite's own variable can't be the one that was meant, since it's out of reach.
fn similar_variable(project: Project, variable: Str) -> Text? {
  readers =
    Set.of(project.blocks.filter(block => block.reads.has(variable)).map(block => block.sprite))
  written = Set.of(project.blocks.filter_map(block => block.written_variable()))
    .keys()
    .filter(key => owner(key) is none or readers.has(owner(key)))
  similar = try spelling.lookalike(short_name(variable), written.map(key => short_name(key)))
  written.first_where(key => short_name(key) == similar)
}

fn wrong_values(
  project: Project,
  analysis: Analysis,
  variable: Str,
  unmet: [Unmet],
) -> Explanation {
  var details = List<Text>()
  for possible, group in unmet.group_by(
    need => analysis.values_at(project, need.at, tested_variable(need))
  ) {
    details += needs(project, group)
    details.push("But there it can only be {describe_values(possible)}.")
  }

  for tested in Set.of(unmet.map(need => tested_variable(need))) {
    if tested != variable {
      details.push("{quoted_variable(tested)} is a copy of {quoted_variable(variable)}.")
    }
  }

  Explanation {
    headline: "The variable {quoted_variable(variable)} never has the value that's needed.",
    blocks: tested_blocks(unmet),
    details,
    advice: "Check the value in the test, and the blocks that set or change {quoted_variable(variable)}.",
  }
}

fn tested_variable(need: Unmet) -> Text {
  :variable(name) = need.test.left else panic("only a variable has wrong values")
  name
}

fn fixed_test(project: Project, id: BlockId, unmet: [Unmet]) -> Explanation {
  need = unmet.first() else return Explanation {
    headline: "This test has an empty space, which is never true.",
    blocks: [id],
    advice: "Put something between the < and the >.",
  }

  is_repeat = project.blocks[id].action is :repeat(_)
  sides: List<Input> = [need.test.left, need.test.right]
  var advice: Text = if is_repeat {
    "Give it a number that's 1 or more."
  } else {
    "Compare something that can change, such as a variable."
  }

  for side in sides {
    if side is :given(:exactly(word)) and names_a_variable(project, project.blocks[id], word) {
      advice = "[{word}] is just a word. Write ({word}) to use the variable."
    }
  }

  headline = if is_repeat {
    `This "repeat" never goes round, not even once.`
  } else {
    "This test always gives the same answer."
  }

  Explanation { headline, blocks: [id], advice }
}

fn names_a_variable(project: Project, block: Block, word: Str) -> Bool {
  not project.writers(word).is_empty()
    or block.sprite is some(sprite) and not project.writers(own_key(sprite, word)).is_empty()
}

// Tells the circle as pairs of sentences: who waits, and which stuck block they're waiting for.
fn circle(project: Project, facts: [Fact], slip: Slip?) -> Explanation {
  var links = List<Link>()
  for index, fact in facts {
    if link(project, fact, facts[(index + 1) % facts.size]) is some(found) { links.push(found) }
  }

  first = links.find_where(found => found.is_waiting) else panic("something in a circle waits")
  ordered = links[first..] + links[..first]
  var explanation = Explanation {
    headline: "These blocks are waiting for each other, so none of them can go first.",
    blocks: ordered.map(found => found.block),
    details: ordered.map(found => "Line {project.blocks[found.block].line} {found.story}."),
    also_named: facts.filter_map(fact => if fact is :ended(script) { script } else { none }),
    advice: "Move or copy one of the stuck blocks to where it can run first, such as just under a green flag.",
  }

  if slip is some(Slip { at, sent, meant }) {
    line = project.blocks[at].line
    explanation.blocks.push(at)
    explanation.details.push(
      "Line {line} has {quoted(sent)}, which looks almost the same as {quoted(meant)}."
    )
    explanation.advice = "Use {quoted(meant)} on line {line} too."
  }

  explanation
}

data Link { block: BlockId, story: Text, is_waiting: Bool = false }

fn link(project: Project, fact: Fact, needed: Fact) -> Link? {
  match (fact, needed) {
    (:reached(block), :sent(_)) => Link { block, story: "waits for its message", is_waiting: true }
    (:reached(block), :cloned(_)) => Link {
      block,
      story: "waits for a clone to be made",
      is_waiting: true,
    }
    (:outcome(block, _, _) | :finished(block), :assigned(name, _)) => Link {
      block,
      story: "needs {quoted_variable(name)} to change",
      is_waiting: true,
    }
    (:outcome(block, _, _) | :finished(block), :starts_unset(_, name)) => Link {
      block,
      story: "needs {quoted_variable(name)} to still have its starting value",
      is_waiting: true,
    }
    (:finished(block), :ended(script)) => Link {
      block,
      story: "waits for the script on line {project.blocks[script].line} to end",
      is_waiting: true,
    }
    (:sent(_), :reached(block)) => Link { block, story: "would send it, but is stuck" }
    (:cloned(_), :reached(block)) => Link { block, story: "would make it, but is stuck" }
    (:sent_unset(_, name), :reached(block)) => Link {
      block,
      story: "would send a message before {quoted_variable(name)} is set, but is stuck",
    }
    (:cloned_unset(name), :reached(block)) => Link {
      block,
      story: "would make a clone before {quoted_variable(name)} is set, but is stuck",
    }
    (:updated(Update { variable: name, .. }), :reached(block)) => Link {
      block,
      story: "would change {quoted_variable(name)}, but is stuck",
    }
    (:ended(_), :reached(block)) => Link { block, story: "would stop it, but is stuck" }
    else => none
  }
}

pub fn explain_race(project: Project, variable: Str, race: Race) -> Explanation {
  setting = "It's set on {line_numbers(project, race.setters)}"
  Explanation {
    headline: "These scripts are racing to get to {quoted_variable(variable)} first.",
    blocks: race.setters.keys() + race.users.keys(),
    details: [
      "They start together, so you can't be sure which one wins.",
      if race.users.is_empty() {
        "{setting}, and only the last to run counts."
      } else {
        "{setting}, but {line_numbers(project, race.users)} might use its old value."
      },
    ],
    advice: "Set {quoted_variable(variable)} in just one green flag script. Then have that script broadcast a message to start the others.",
  }
}

fn line_numbers(project: Project, blocks: Set<BlockId>) -> Text {
  numbers = blocks.keys().sorted().map(id => "{project.blocks[id].line}")
  noun = if numbers.size == 1 { "line" } else { "lines" }
  "{noun} {listed(numbers, "and")}"
}
