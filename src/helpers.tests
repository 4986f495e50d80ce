import ./analysis { Analysis, analyze }
import ./causes { Cause }
import ./explain { Explanation, explain }
import ./opcodes { Form }
import ./parse { parse }
import ./project { Block, Project }
import ./report { Report, render_bad_line }
import ./stuck { find_stuck }
import ./symptoms { Symptom }

// Tests write a project on few lines, with a semicolon for each line break.
pub fn project_of(text: Str) -> Project { parse(text.replace(";", "\n")) }

// The text follows a green flag, which is block 0, on line 1.
pub fn analyze_after_flag(text: Str) -> (Project, Analysis) {
  project = project_of("when flag clicked; {text}")
  analysis = analyze(project)
  (project, analysis)
}

// In the next three, the text follows a green flag too.

pub fn symptoms_by_cause(text: Str) -> List<(Cause, List<Symptom>)> {
  (project, analysis) = analyze_after_flag(text)
  find_stuck(project, analysis).map((cause, trouble) => (cause, trouble.symptoms))
}

pub fn causes_in(text: Str) -> List<Cause> { symptoms_by_cause(text).map(((cause, _)) => cause) }

// There has to be just one cause.
pub fn explained(text: Str) -> Explanation {
  (project, analysis) = analyze_after_flag(text)
  all = find_stuck(project, analysis)
    .map((cause, trouble) => explain(project, analysis, cause, trouble))
  expect all.size == 1
  all[0]
}

// What's printed for a whole project, in a file called "a".
pub fn report_on(text: Str, skip_spare: Bool = false) -> Text {
  project = project_of(text) catch bad { return render_bad_line("a", bad) }
  Report("a", project, skip_spare).text
}

// A Game has one step for each line of its text, but steps count from 0 and lines from 1.
// `lines_above` is how many a test has put before that text.
pub fn step_of(block: Block, lines_above: Int = 0) -> Int { block.line - lines_above - 1 }

// The change is shut in, since "a" starts at 0.
pub const lives_loop = "repeat until <(a) = (0)>; change [a v] by (-1); end"

// One of Scratch's blocks as text, with something in each slot.
pub fn filled(form: Form) -> Text {
  form.parts()
    .map(part => match part {
      :words(words) => words
      :input(_) => "(a)"
      :test(_) => "<>"
      :field(_) => "[all v]"
    })
    .join("")
}
