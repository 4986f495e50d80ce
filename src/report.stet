// Checks a project, and lays out what the child reads.
import printf
import unicode
import unicode/wrapping
import ./analysis { analyze }
import ./explain { Explanation, explain, explain_race }
import ./parse { BadLine, Mistake }
import ./project { BlockId, Project }
import ./races { find_races }
import ./stuck { find_stuck }
import ./symptom_terms { lacks_when_block }
import ./symptoms { Symptom }
import ./transcript { Transcript }
import ./wording { location }

const page_width = 80
const no_break = "\u{a0}"

pub data Report { text: Text, has_things: Bool }

// A project has a transcript if it came from a Scratch file.
pub fn Report.new(
  name: Str,
  project: Project,
  skip_spare: Bool,
  transcript: read Transcript? = none,
) -> Report {
  findings = findings_of(project, skip_spare)
  has_things = not findings.things.is_empty()
  var text = render(name, project, findings)
  if has_things and transcript is some(written) {
    text += "\n\n{render_scripts(project, findings, written)}"
  }

  Report { text, has_things }
}

// `skipped` has the top block of each spare stack that isn't among the things to fix.
pub data Findings { things: List<Explanation>, skipped: Set<BlockId> = Set() }

// Spare stacks are checked with the rest, so skipping them changes nothing else that's said.
fn findings_of(project: Project, skip_spare: Bool) -> Findings {
  spec all = things_to_fix(project)
  spec troubles = find_stuck(project, analyze(project)).values()

  // Without the option, nothing is left out.
  claim if not skip_spare { result.things == all and result.skipped.is_empty() }

  // With it, a stack is skipped just when its lack of a "when" block is the whole of some trouble.
  claim every top: BlockId {
    result.skipped.has(top)
      == (skip_spare and any trouble in troubles {
        trouble.symptoms == [Symptom.never_starts(top)] and lacks_when_block(project, top)
      })
  }

  // Nothing new is said, and a skipped stack isn't a thing to fix as well.
  claim every thing in result.things {
    all.has(thing) and not (thing.spare_stack is some(top) and result.skipped.has(top))
  }

  // Nobody who needs help is missed: all else that's stuck is still told, and so is each race.
  claim every index, trouble in troubles {
    every symptom in trouble.symptoms {
      symptom is :never_starts(top) and lacks_when_block(project, top)
        or result.things.has(all[index])
    }
  }

  claim every index in troubles.size..all.size { result.things.has(all[index]) }

  things = things_to_fix(project)
  if not skip_spare { return Findings { things } }
  Findings {
    things: things.filter(thing => thing.spare_stack is none),
    skipped: Set.of(things.filter_map(thing => thing.spare_stack)),
  }
}

pub fn things_to_fix(project: Project) -> List<Explanation> {
  // Each cause is one thing to fix, with a sentence for each symptom. So is each variable's race.
  spec troubles = find_stuck(project, analyze(project)).values()
  claim result.size == troubles.size + find_races(project, analyze(project)).size
  claim every index, trouble in troubles { result[index].effects.size == trouble.symptoms.size }
  claim every index, trouble in troubles {
    result[index].spare_stack == trouble.spare_stack(project)
  }

  claim every index in troubles.size..result.size { result[index].spare_stack is none }

  analysis = analyze(project)
  find_stuck(project, analysis).map((cause, trouble) => explain(project, analysis, cause, trouble))
    + find_races(project, analysis).map((variable, race) => explain_race(project, variable, race))
}

pub fn render(name: Str, project: Project, findings: Findings) -> Text {
  var lines: List<Text> = ["{name}: {summary(project, findings)}"]
  if not findings.skipped.is_empty() {
    lines.push("I skipped {findings.skipped.size.with_noun("stack", "stacks")} of spare blocks.")
  }

  for index, thing in findings.things {
    lines.push("")
    lines += paragraph("{index + 1}. ", thing.headline)
    for id in Set.of(thing.blocks).keys().sorted() {
      lines.push("     {location(project.blocks[id])}: {project.blocks[id].text}")
    }

    lines += thing.details.flat_map(detail => paragraph("   ", detail))
    if not thing.effects.is_empty() { lines.push("   Because of this:") }
    lines += thing.effects.flat_map(effect => paragraph("   - ", effect))
    lines += paragraph("   ", "Try this: {thing.advice}")
  }

  page(lines)
}

fn summary(project: Project, findings: Findings) -> Text {
  if project.blocks.all(block => findings.skipped.has(block.script)) {
    return "There are no scripts here yet."
  }

  if findings.things.is_empty() { return "Ka pai! I found nothing to fix." }
  "I found {findings.things.size.with_noun("thing", "things")} to fix."
}

// Scratch has no line numbers, so a report on one of its files ends with the scripts that it names.
fn render_scripts(project: Project, findings: Findings, transcript: Transcript) -> Text {
  named = findings.things
    .flat_map(thing => thing.blocks + thing.also_named)
    .filter(id => not findings.skipped.has(project.blocks[id].script))
  tops = Set.of(named.map(id => project.blocks[project.blocks[id].script].line))
  var lines: List<Text> = ["Here are those scripts."]
  for script in transcript.scripts {
    if not tops.has(script.first_line) { continue }
    lines += ["", script.heading]
    for line in script.first_line..=script.last_line {
      lines.push("{"{line}".pad_start(5)}  {transcript.lines[line - 1]}")
    }
  }

  page(lines)
}

pub fn render_bad_line(name: Str, bad: BadLine) -> Text {
  heading: List<Text> = [
    "{name}: I can't read line {bad.line}, so I haven't checked this project.",
    "     {bad.text}",
  ]
  page(heading + paragraph("   ", hint(bad.mistake)))
}

fn hint(mistake: Mistake) -> Text {
  match mistake {
    :brackets(:unclosed(bracket)) => "A {bracket} is missing."
    :brackets(:unopened(bracket)) => "There's an extra {bracket}."
    :too_deep => "It has too many brackets inside each other."
    :unknown_block(some(example)) => "I don't know this block. Is it like this one? {example}"
    :unknown_block(none) => "I don't know this block."
    :wrong_slot(example) => "Check what's in its brackets. Here's an example: {example}"
    :second_start => "This variable already has a different starting value. If there are two variables, give each its own name."
    :no_owner =>
      `Only a sprite can have its own variable. Put this line under a heading such as "sprite Kea".`
    :stray_else => `This "else" has no "if" to belong to.`
    :stray_end => `This "end" has no loop or "if" to close.`
    :missing_end => `It needs an "end" after the blocks that are inside it.`
  }
}

// Wrapping would shrink a run of spaces to one, so no-break spaces stand in for each run meanwhile.
// A project has none of its own, since they're made plain as it's read.
fn paragraph(marker: Str, text: Str) -> List<Text> {
  var rows = wrapping.at_spaces(
    text.replace("  ", no_break.repeat(2)).replace("{no_break} ", no_break.repeat(2)),
    F64(page_width - marker.size),
    word => F64(unicode.display_width(word)),
  )
  for index, edit row in rows {
    indent: Text = if index == 0 { marker } else { " ".repeat(marker.size) }
    row = indent + row.replace(no_break, " ")
  }

  rows
}

// The lines quote the project, which mustn't be able to send commands to the terminal.
fn page(lines: [Text]) -> Text {
  lines.map(line => printf.replace_control_chars(line.replace("\t", " "))).join("\n")
}
