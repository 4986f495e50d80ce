// Gathers what's stuck by its root cause.
import ./analysis { Analysis }
import ./blame { assign_blame }
import ./causes { Cause, Unmet, cause_of, unmet_test }
import ./project { BlockId, Project }
import ./shut_in { find_shut_in }
import ./slips { Slip, SlipFinder }
import ./symptom_terms { is_stuck, must_be_listed, times_listed }
import ./symptoms { Symptom, find_symptoms }

// What follows from one cause.
pub data Trouble { symptoms: List<Symptom> = [], unmet: List<Unmet> = [], slip: Slip? = none }

// A stack is spare if it has no "when" block, and nothing else was traced to it.
pub fn Trouble.spare_stack(self, project: Project) -> BlockId? {
  [:never_starts(top)] = @symptoms else return none
  if project.blocks[top].action is :start(_) { none } else { top }
}

// The causes are in the order of their first symptoms.
pub fn find_stuck(project: Project, analysis: Analysis) -> Map<Cause, Trouble> {
  // Nothing that's stuck is lost or told twice, and nothing that can happen is called stuck.
  claim every symptom: Symptom {
    if must_be_listed(project, analysis, symptom) { times_listed(result, symptom) == 1 }
  }

  claim every symptom: Symptom {
    times_listed(result, symptom) <= if is_stuck(project, analysis, symptom) { 1 } else { 0 }
  }

  symptoms = find_symptoms(project, analysis)
  shut_in = find_shut_in(project, analysis)
  slips = SlipFinder(project, analysis)
  stuck = symptoms.map(symptom => symptom.missing_fact())
  blamed = assign_blame(project, analysis, shut_in, slips, stuck)
  diagnoses = blamed.roots.map(root => Diagnosis {
    cause: cause_of(project, analysis, shut_in, root),
    unmet: unmet_test(root),
    slip: if root is :circle(circle) { slips.earliest(project, circle) } else { none },
  })

  gather(symptoms, diagnoses, blamed.root_indexes)
}

// What's wrong at one root.
data Diagnosis { cause: Cause, unmet: Unmet?, slip: Slip? }

// `roots` has the index of each symptom's diagnosis.
fn gather(symptoms: [Symptom], diagnoses: [Diagnosis], roots: [Int]) -> Map<Cause, Trouble> {
  // Each symptom goes under its own cause and no other, so those with one cause are together.
  claim every index, symptom in symptoms {
    result.get(diagnoses[roots[index]].cause) is some(trouble) and trouble.symptoms.has(symptom)
  }

  claim every symptom: Symptom { times_listed(result, symptom) == symptoms.count_of(symptom) }
  claim every _, trouble in result { not trouble.symptoms.is_empty() }

  var troubles = Map<Cause, Trouble>()
  for index, symptom in symptoms {
    diagnosis = diagnoses[roots[index]]
    edit trouble = troubles.get_or_insert(diagnosis.cause, Trouble { slip: diagnosis.slip })
    trouble.symptoms.push(symptom)
    if diagnosis.unmet is some(unmet) { trouble.unmet.push_unique(unmet) }
  }

  troubles
}
