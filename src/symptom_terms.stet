// The terms for claims about symptoms: what counts as one, and how often it's listed.
import ./analysis { Analysis }
import ./causes { Cause }
import ./project { BlockId, Project }
import ./stuck { Trouble }
import ./symptoms { Symptom }

pub spec fn times_listed(troubles: Map<Cause, Trouble>, symptom: Symptom) -> Int {
  troubles.values().sum(trouble => trouble.symptoms.count_of(symptom))
}

pub spec fn is_stuck(project: Project, analysis: Analysis, symptom: Symptom) -> Bool {
  id = symptom.block()
  id < project.blocks.size and match symptom {
    :never_starts(_) => project.blocks[id].place is :top and not analysis.can_run(id)
    :never_ends(_) => project.blocks[id].action is :wait_until(_)
        | :repeat_until(_)
        | :broadcast(_, true)
      and analysis.can_run(id)
      and not analysis.can_finish(id)
    :never_runs(_) => project.blocks[id].previous() is some(previous)
      and analysis.can_run(previous)
      and not analysis.can_run(id)
  }
}

pub spec fn lacks_when_block(project: Project, top: BlockId) -> Bool {
  top < project.blocks.size and project.blocks[top].action is not :start(_)
}

// A `broadcast and wait` may be left out, but only if the game can be stopped.
pub spec fn must_be_listed(project: Project, analysis: Analysis, symptom: Symptom) -> Bool {
  is_stuck(project, analysis, symptom)
    and not (symptom is :never_ends(id) and may_end_the_game(project, analysis, id))
}

pub spec fn may_end_the_game(project: Project, analysis: Analysis, id: BlockId) -> Bool {
  id < project.blocks.size
    and project.blocks[id].action is :broadcast(_, _)
    and can_stop_all(project, analysis)
}

pub spec fn can_stop_all(project: Project, analysis: Analysis) -> Bool {
  any id, block in project.blocks { block.action is :stop_all and analysis.can_run(id) }
}
