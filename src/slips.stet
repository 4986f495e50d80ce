// Finds the misspelled broadcast that was meant to start a circle.
import ./analysis { Analysis }
import ./project { BlockId, Project }
import ./spelling
import ./tracing { Circle }

// A broadcast that seems meant to send a message that a circle waits for.
pub data Slip { at: BlockId, sent: Text, meant: Text }

// Holds the broadcasts that can run, but whose messages nobody receives.
pub type SlipFinder { unheard: List<(Text, BlockId)> }

pub fn SlipFinder.new(project: Project, analysis: Analysis) -> SlipFinder {
  unheard = project.unheard_broadcasts(project.receivers())
  SlipFinder { unheard: unheard.filter(((_, id)) => analysis.can_run(id)) }
}

pub fn SlipFinder.earliest(self, project: Project, circle: Circle) -> Slip? {
  awaited = awaited_messages(project, circle)
  for (sent, at) in @unheard {
    if spelling.meant_by(sent, awaited) is some(meant) { return Slip { at, sent, meant } }
  }

  none
}

fn awaited_messages(project: Project, circle: Circle) -> List<Text> {
  var names = Set<Text>()
  for fact in circle.members {
    if fact is :reached(id) and project.blocks[id].action is :start(:message(name)) {
      names.add(name)
    }
  }

  names.keys()
}
