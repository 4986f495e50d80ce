// Follows a variable that only copies another back to the original.
import ./project { Project }

// Follows a chain of copies. If that leads to a ring, or to a variable that's given no value,
// there's no original to blame, so the variable stands for itself.
pub fn original_of(project: Project, variable: Text) -> Text {
  var original = variable, copies = Set<Text>()
  while copied_from(project, original) is some(source) {
    if not copies.add(original) { return variable }
    original = source
  }

  if project.gives_no_value(original) { variable } else { original }
}

// If the variable is a copy, the one other variable that all its values come from.
fn copied_from(project: Project, variable: Str) -> Text? {
  writes = project.writers(variable).map(id => project.blocks[id].action)
  [:set(_, :variable(source)), ..] = writes else return none
  is_copy = source != variable and writes.all(write => write == writes[0])
  if is_copy { source } else { none }
}
