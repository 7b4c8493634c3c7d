import random
import ./brute_force { legal_rows, meets_all, random_problem_with_rules }

// The seeds are fixed, so that even a quick run is known to find some conflicts.
test "the fixed values meet a conflict's terms, and no legal row does" {
  var found = 0
  for seed in 0..500 {
    var rng = random.new(seed)
    problem = random_problem_with_rules(edit rng)
    legal = legal_rows(problem)
    budgets = Budgets(problem)
    for _ in 0..10 {
      draft = random_draft(edit rng, problem)
      terms = budgets.conflict(draft, rng.below(problem.sizes.size)) else continue
      expect meets_all(draft.values, terms) and terms.all(term => draft.is_fixed[term.parameter])
      expect not legal.any(row => meets_all(row, terms))
      if not legal.is_empty() { found += 1 }
    }
  }

  expect found > 100
}

fn random_draft(edit rng: random.Rng, problem: Problem) -> Draft {
  Draft {
    values: problem.sizes.map(size => Size(rng.below(size))),
    is_fixed: problem.sizes.map(_ => rng.below(2) == 0),
  }
}

fn on(parameter: Size) -> Term { Term.of(Pick { parameter, value: 1 }) }

test "a conflict blames the kind that has more than its share, and not one that has just that" {
  rules: List<Rule> = [
    Rule { condition: [], counted: List.filled_by(6, at => on(at)), least: 0, most: 3 },
    Rule { condition: [], counted: [on(0), on(1)], least: 1, most: 2 },
    Rule { condition: [], counted: [on(2), on(3)], least: 1, most: 2 },
    Rule { condition: [on(4).negated()], counted: [on(5)], least: 1, most: 1 },
  ]
  budgets = Budgets(Problem { sizes: List.filled(6, Size(2)), exclusions: [], rules })

  var draft = Draft {
    values: [1, 1, 1, 0, 0, 0],
    is_fixed: [true, false, true, false, false, false],
  }

  expect budgets.conflict(draft, 5) is none
  draft.is_fixed[1] = true
  expect budgets.conflict(draft, 5) == [on(0), on(1)]
}
