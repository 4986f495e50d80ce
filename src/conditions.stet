// The rules for how a test can come out.
part of rules

// Each question that the rules ask is among the facts, if some values answer it.
spec fn are_answered(rules: [Rule], facts: Set<Fact>) -> Bool {
  every asker in rules {
    if asker.needs.last() is some(:compares(question)) { is_answered(question, facts) }
  }
}

spec fn is_answered(question: Question, facts: Set<Fact>) -> Bool {
  opaque

  facts.has(:compares(question)) or not has_answer(facts, question)
}

fn testing(
  project: Project,
  candidates: Candidates,
  id: BlockId,
  condition: Condition,
  is_true: Bool,
) -> List<Rule> {
  proved require has_each_variable(project, candidates)
  claim are_fair(project, result)
  claim assign_nothing(result)
  claim every facts: Set<Fact> {
    if is_settled(result, facts)
        and are_answered(result, facts)
        and can_come_out(project, facts, id, condition, is_true) {
      facts.has(:outcome(id, condition, is_true))
    }
  }

  outcome = Fact.outcome(id, condition, is_true)
  match condition {
    :sensed => [rule(outcome, [])]
    :empty => if is_true { [] } else { [rule(outcome, [])] }
    :opposite(inner) => testing(project, candidates, id, inner, not is_true)
      + [rule(outcome, [:outcome(id, inner, not is_true)])]
    :both(a, b) | :either(a, b) => {
      parts: List<Fact> = [:outcome(id, a, is_true), :outcome(id, b, is_true)]
      needs_both = (condition is :both(_, _)) == is_true
      own: List<Rule> = if needs_both {
        [rule(outcome, parts)]
      } else {
        parts.map(part => rule(outcome, [part]))
      }

      testing(project, candidates, id, a, is_true)
        + testing(project, candidates, id, b, is_true)
        + own
    }
    :compare(test) => asking(project, candidates, id, test, is_true)
  }
}

fn asking(
  project: Project,
  candidates: Candidates,
  id: BlockId,
  test: Test,
  is_true: Bool,
) -> List<Rule> {
  proved require has_each_variable(project, candidates)
  claim are_fair(project, result)
  claim assign_nothing(result)
  claim every facts: Set<Fact> {
    if is_settled(result, facts)
        and are_answered(result, facts)
        and has_values_for(project, facts, id, test, is_true) {
      facts.has(:outcome(id, :compare(test), is_true))
    }
  }

  lefts = supplies(project, candidates, id, test.left)
  rights = supplies(project, candidates, id, test.right)
  lefts.flat_map(left => asking_of(id, test, is_true, left, rights))
}

fn asking_of(id: BlockId, test: Test, is_true: Bool, left: Supply, rights: [Supply]) -> List<Rule> {
  spec outcome = Fact.outcome(id, :compare(test), is_true)
  claim every asker in result { asker.gives == outcome }
  claim every facts: Set<Fact> {
    every asker in result {
      if are_met(asker.needs, facts) {
        are_met(left.needs, facts) and any right in rights {
          are_met(right.needs, facts)
            and facts.has(:compares(question_of(test, is_true, left, right)))
        }
      }
    }
  }

  claim every facts: Set<Fact> {
    every right in rights {
      if is_settled(result, facts)
          and are_answered(result, facts)
          and are_met(left.needs, facts)
          and are_met(right.needs, facts)
          and has_answer(facts, question_of(test, is_true, left, right)) {
        facts.has(outcome)
      }
    }
  }

  rights.map(right => {
    asked = Fact.compares(question_of(test, is_true, left, right))
    rule(:outcome(id, :compare(copy test), is_true), copy left.needs + right.needs + [asked])
  })
}

fn question_of(test: Test, is_true: Bool, left: Supply, right: Supply) -> Question {
  Question { left: left.pool, comparison: test.comparison, right: right.pool, is_true }
}

fn answering(candidates: Candidates, askers: [Rule]) -> List<Rule> {
  claim every project: Project { are_fair(project, result) }
  claim assign_nothing(result)
  claim every facts: Set<Fact> {
    if follow(facts, candidates, result) { are_answered(askers, facts) }
  }

  questions_asked(askers).flat_map(question => comparing(candidates, question))
}

fn questions_asked(rules: [Rule]) -> List<Question> {
  claim every asker in rules {
    if asker.needs.last() is some(:compares(question)) { result.has(question) }
  }

  var questions = Set<Question>()
  for at, asker in rules {
    invariant every done in 0..at {
      if rules[done].needs.last() is some(:compares(asked)) { questions.has(asked) }
    }

    if asker.needs.last() is some(:compares(question)) { questions.add(question) }
  }

  questions.keys()
}

fn comparing(candidates: Candidates, question: Question) -> List<Rule> {
  claim every project: Project { are_fair(project, result) }
  claim assign_nothing(result)
  claim every facts: Set<Fact> {
    if follow(facts, candidates, result) { is_answered(question, facts) }
  }

  rights = contents(candidates, question.right)
  contents(candidates, question.left).flat_map(left => pairing(question, left, rights))
}

fn pairing(question: Question, left: Source, rights: [Source]) -> List<Rule> {
  claim every pair in result { pair.gives == :compares(question) }
  claim every facts: Set<Fact> {
    every pair in result {
      if are_met(pair.needs, facts) {
        are_met(left.needs, facts) and any right in rights {
          are_met(right.needs, facts)
            and can_give(left.value, question.comparison, right.value, question.is_true)
        }
      }
    }
  }

  claim every facts: Set<Fact> {
    every right in rights {
      if is_settled(result, facts)
          and are_met(left.needs, facts)
          and are_met(right.needs, facts)
          and can_give(left.value, question.comparison, right.value, question.is_true) {
        facts.has(:compares(question))
      }
    }
  }

  rights
    .filter(
      right => values.can_compare(left.value, question.comparison, right.value, question.is_true)
    )
    .map(right => rule(:compares(copy question), copy left.needs + right.needs))
}
