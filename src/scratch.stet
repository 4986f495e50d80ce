// Checks one of Scratch's files by way of its text, so that the two can't disagree.
import ./analysis { analyze }
import ./expressions { Condition, Input, Test }
import ./parse { parse }
import ./project { Block, Project }
import ./refusals { Refusal }
import ./report { Report }
import ./saved { read_saved }
import ./transcript { Transcript, transcribe }
import ./values { Value }

// A file is shown only if it could be checked.
pub fn show(contents: [u8]) -> Text fails Refusal { read_file(contents).0.text() }

pub fn check(name: Str, contents: [u8], skip_spare: Bool = false) -> Report fails Refusal {
  (transcript, project) = read_file(contents)
  Report(name, project, skip_spare, transcript)
}

fn read_file(contents: [u8]) -> (Transcript, Project) {
  transcript = transcribe(read_saved(contents))
  project = parse(transcript.text()) catch bad { fail Refusal.unreadable_block(bad.text) }

  if counted_truth(project, Set.of(transcript.truths)) is some(variable) {
    fail Refusal.counted_truth(variable)
  }

  (transcript, project)
}

// A saved true also equals 1, but the word "true" doesn't. That matters only if the variable may be
// used as a number, and no block lets it hold anything.
fn counted_truth(project: Project, truths: Set<Text>) -> Text? {
  if truths.is_empty() { return none }
  counted = project.blocks.flat_map(block => maybe_numbers(block)).filter(key => truths.has(key))
  if counted.is_empty() { return none }
  assigned = analyze(project).assigned
  counted.first_where(key => not (assigned.get(key) is some(held) and held.has(:anything)))
}

// The variables that the block may use as numbers, or pass on to one that is.
fn maybe_numbers(block: Block) -> List<Text> {
  match block.action {
    :change(_, _) => block.used_variables()
    :set(_, :variable(key)) | :repeat(:variable(key)) => [key]
    else => compared_as_numbers(block.condition() else return [])
  }
}

fn compared_as_numbers(condition: Condition) -> List<Text> {
  match condition {
    :compare(Test { right: :given(:exactly(word)), .. })
      if not Value.between(none, none).covers(:exactly(word)) => []
    :compare(test) => test.variables()
    :both(a, b) | :either(a, b) => compared_as_numbers(a) + compared_as_numbers(b)
    :opposite(inner) => compared_as_numbers(inner)
    :sensed | :empty => []
  }
}
