import ./opcodes { Form }
import ./parse { parse }
import ./project { Project }

// Tests write a project on few lines, with a semicolon for each line break.
pub fn project_of(text: Str) -> Project { parse(text.replace(";", "\n")) }

// One of Scratch's blocks as text, with something in each slot.
pub fn filled(form: Form) -> Text {
  form.parts()
    .map(part => match part {
      :words(words) => words
      :input(_) => "(a)"
      :test(_) => "<>"
      :field(_) => "[all v]"
    })
    .join("")
}
