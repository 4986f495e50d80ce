// Checks one of Scratch's files by way of its text, so that the two can't disagree.
import ./parse { parse }
import ./project { Project }
import ./refusals { Refusal }
import ./report { Report }
import ./saved { read_saved }
import ./transcript { Transcript, transcribe }

// A file is shown only if it could be checked.
pub fn show(contents: [u8]) -> Text fails Refusal { read_file(contents).0.text() }

pub fn check(name: Str, contents: [u8]) -> Report fails Refusal {
  (transcript, project) = read_file(contents)
  things = report.things_to_fix(project)
  var text = report.render(name, project, things)
  if not things.is_empty() {
    text += "\n\n{report.render_scripts(project, things, transcript)}"
  }

  Report { text, has_things: not things.is_empty() }
}

fn read_file(contents: [u8]) -> (Transcript, Project) {
  transcript = transcribe(read_saved(contents))
  project = parse(transcript.text()) catch bad { fail Refusal.unreadable_block(bad.text) }

  (transcript, project)
}
