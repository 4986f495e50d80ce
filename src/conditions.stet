// The rules for how a test can come out.
part of rules

fn testing(
  project: Project,
  candidates: Candidates,
  id: BlockId,
  condition: Condition,
  is_true: Bool,
) -> List<Rule> {
  proved require has_each_variable(project, candidates)
  claim are_fair(project, result)
  claim assign_nothing(result)

  outcome = Fact.outcome(id, condition, is_true)
  match condition {
    :sensed => [rule(outcome, [])]
    :empty => if is_true { [] } else { [rule(outcome, [])] }
    :opposite(inner) => testing(project, candidates, id, inner, not is_true)
      + [rule(outcome, [:outcome(id, inner, not is_true)])]
    :both(a, b) | :either(a, b) => {
      parts: List<Fact> = [:outcome(id, a, is_true), :outcome(id, b, is_true)]
      needs_both = (condition is :both(_, _)) == is_true
      own: List<Rule> = if needs_both {
        [rule(outcome, parts)]
      } else {
        parts.map(part => rule(outcome, [part]))
      }

      testing(project, candidates, id, a, is_true)
        + testing(project, candidates, id, b, is_true)
        + own
    }
    :compare(test) => asking(project, candidates, id, test, is_true)
  }
}

fn asking(
  project: Project,
  candidates: Candidates,
  id: BlockId,
  test: Test,
  is_true: Bool,
) -> List<Rule> {
  proved require has_each_variable(project, candidates)
  claim are_fair(project, result)
  claim assign_nothing(result)

  rights = supplies(project, candidates, id, test.right)
  supplies(project, candidates, id, test.left)
    .flat_map(left => rights.map(right => asking_of(id, test, is_true, left, right)))
}

fn asking_of(id: BlockId, test: Test, is_true: Bool, left: Supply, right: Supply) -> Rule {
  claim result.gives == :outcome(id, :compare(test), is_true)
  claim every facts: Set<Fact> {
    if are_met(result.needs, facts) {
      are_met(left.needs, facts) and are_met(right.needs, facts) and facts.has(:compares(Question {
        left: left.pool,
        comparison: test.comparison,
        right: right.pool,
        is_true,
      }))
    }
  }

  question = Question { left: left.pool, comparison: test.comparison, right: right.pool, is_true }
  rule(:outcome(id, :compare(test), is_true), left.needs + right.needs + [Fact.compares(question)])
}

fn answering(candidates: Candidates, askers: [Rule]) -> List<Rule> {
  claim every project: Project { are_fair(project, result) }
  claim assign_nothing(result)

  questions_asked(askers).flat_map(question => comparing(candidates, question))
}

fn questions_asked(rules: [Rule]) -> List<Question> {
  var questions = Set<Question>()
  for asker in rules {
    if asker.needs.last() is some(:compares(question)) { questions.add(question) }
  }

  questions.keys()
}

fn comparing(candidates: Candidates, question: Question) -> List<Rule> {
  claim every project: Project { are_fair(project, result) }
  claim assign_nothing(result)

  rights = contents(candidates, question.right)
  contents(candidates, question.left).flat_map(
    left => rights
      .filter(
        right => values.can_compare(left.value, question.comparison, right.value, question.is_true)
      )
      .map(right => rule(:compares(question), copy left.needs + right.needs))
  )
}
