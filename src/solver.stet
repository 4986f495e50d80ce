// Grows a set of facts until no rule adds to it.

// `gives` is true once all of `needs` are.
pub data Rule<F> { gives: F, needs: List<F> }

pub spec fn applies<F: Key>(rule: Rule<F>, facts: Set<F>) -> Bool {
  every need in rule.needs { facts.has(need) }
}

pub spec fn is_settled<F: Key>(rules: [Rule<F>], facts: Set<F>) -> Bool {
  every rule in rules {
    if applies(rule, facts) { facts.has(rule.gives) }
  }
}

pub spec fn is_supported<F: Key>(rules: [Rule<F>], facts: Set<F>) -> Bool {
  every fact in facts {
    any rule in rules { rule.gives == fact and applies(rule, facts) }
  }
}

// Facts that only support each other in a circle are left out of some settled set, so they aren't
// forced.
spec fn is_forced<F: Key>(rules: [Rule<F>], facts: Set<F>) -> Bool {
  every settled: Set<F> {
    if is_settled(rules, settled) {
      every fact in facts { settled.has(fact) }
    }
  }
}

// A rule that doesn't apply yet is put aside until the first fact that it lacks turns up.
pub fn solve<F: Key + Copy + Owned>(rules: [Rule<F>]) -> Set<F> {
  claim is_settled(rules, result)
  claim is_supported(rules, result)
  claim is_forced(rules, result)

  var facts = Set<F>(), waiting = Map<F, List<Int>>()
  var to_try = List.filled_by(rules.size, at => Int(at)).reversed()
  while to_try.pop() is some(at) {
    invariant is_supported(rules, facts) and is_forced(rules, facts)
    invariant every i in 0..rules.size {
      to_try.has(i) or facts.has(rules[i].gives) or any need in rules[i].needs {
        not facts.has(need) and waiting.has(need) and waiting[need].has(i)
      }
    }

    rule = rules[at]
    if rule.needs.first_where(need => not facts.has(need)) is some(missing) {
      waiting.get_or_insert(missing, []).push(at)
    } else if not facts.has(rule.gives) {
      facts.add(rule.gives)
      if waiting.get(rule.gives) is some(woken) { to_try.extend(woken) }
    }
  }

  facts
}

test "facts grow in any order, but not from a circle" {
  rules = [
    Rule { gives: 1, needs: [] },
    Rule { gives: 3, needs: [1, 2] },
    Rule { gives: 2, needs: [1] },
    Rule { gives: 4, needs: [3, 5] },
    Rule { gives: 5, needs: [4] },
  ]
  expect solve(rules) == Set.of([1, 2, 3])
  expect solve(rules.reversed()) == Set.of([1, 2, 3])
}
