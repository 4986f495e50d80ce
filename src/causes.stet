// Names what's wrong at a root.
import graph
import ./analysis { Analysis }
import ./copies { original_of }
import ./expressions { Test }
import ./messages { message_key }
import ./project { BlockId, Project }
import ./rules { Fact }
import ./shut_in { ShutIn, has_only_shut_in_changes }
import ./tracing { Root }

pub type Cause =
  | nobody_sends(key: Text)
  | nobody_clones(sprite: Text?)
  | no_when_block(BlockId)
  | endless_loop(BlockId)
  | stopped(BlockId)
  | given_no_value(variable: Text)        // It has no `set`, `change` or starting value.
  | only_shut_in_changes(variable: Text)  // It has no `set`, and its changes are all shut in.
  | wrong_values(variable: Text)
  | fixed_test(BlockId)
  | circle(List<Fact>)

pub fn cause_of(
  project: Project,
  analysis: Analysis,
  shut_in: Map<Text, ShutIn>,
  root: Root,
) -> Cause {
  match root {
    :circle(circle) => :circle(circle.path)
    :lone(:reached(id)) => match project.blocks[id].action {
      :start(:message(name)) => :nobody_sends(message_key(name))
      :start(:clone) => :nobody_clones(project.blocks[id].sprite)
      else => :no_when_block(id)
    }
    :lone(:finished(id)) => if project.blocks[id].action is :forever | :repeat(_) {
      :endless_loop(id)
    } else {
      :stopped(id)
    }
    :lone(:outcome(_, :compare(test), _)) if test.left is :variable(_) =>
      variable_cause(project, analysis, shut_in, test.variables())
    :lone(:outcome(at, _, _)) => :fixed_test(at)
    :lone(_) => panic("any other fact has a way that leads further")
  }
}

// A variable that's never given a value is blamed first, among these and those that their values
// come from.
fn variable_cause(
  project: Project,
  analysis: Analysis,
  shut_in: Map<Text, ShutIn>,
  tested: [Text],
) -> Cause {
  feeding = graph.reachable(
    tested,
    variable => project.writers(variable)
      .filter(id => analysis.can_run(id))
      .flat_map(id => project.blocks[id].reads),
  )
  if feeding.keys().first_where(variable => project.gives_no_value(variable)) is some(found) {
    return :given_no_value(found)
  }

  original = original_of(project, tested[0])
  for variable in feeding.keys() + [original] {
    if has_only_shut_in_changes(project, shut_in, variable) {
      return :only_shut_in_changes(variable)
    }
  }

  :wrong_values(original)
}

// A test that never comes out the way that's needed.
pub data Unmet { at: BlockId, test: Test, is_true: Bool }

pub fn unmet_test(root: Root) -> Unmet? {
  :lone(:outcome(at, :compare(test), is_true)) = root else return none
  Unmet { at, test, is_true }
}
