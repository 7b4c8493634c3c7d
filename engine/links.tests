import random
import ./brute_force { contains, legal_rows, random_problem, random_problem_with_rules }
import ./rule { Rule }

fn every_pick(problem: Problem) -> List<Pick> {
  var picks = List<Pick>()
  for parameter, size in problem.sizes {
    for value in 0..size { picks.push(Pick { parameter, value }) }
  }

  picks
}

fn draft_with(problem: Problem, pick: Pick) -> Draft {
  var draft = Draft {
    values: problem.sizes.map(_ => Size(0)),
    is_fixed: problem.sizes.map(_ => false),
  }

  draft.values[pick.parameter] = pick.value
  draft.is_fixed[pick.parameter] = true
  draft
}

test "no legal row has two picks that are said to clash" (seed: u32, has_rules: Bool) {
  var rng = random.new(seed)
  problem = if has_rules { random_problem_with_rules(edit rng) } else { random_problem(edit rng) }
  legal = legal_rows(problem)
  clashes = Clashes(problem)
  for fixed in every_pick(problem) {
    for pick in every_pick(problem) {
      if clashes.find(draft_with(problem, fixed), pick) is none { continue }
      expect not legal.any(row => contains(row, [fixed, pick]))
    }
  }
}

// Each link is a mix of exclusions and needs. It always allows equal values, so none is impossible.
fn random_tree(edit rng: random.Rng) -> Problem {
  size = Size(2 + rng.below(3))
  var problem = Problem { sizes: List.filled(5, size), exclusions: [] }
  for parameter in 1..5 {
    parent = Size(parameter - 1 - rng.below(min(parameter, 2)))
    for value in 0..size {
      pick = Pick { parameter, value }
      fits = List.filled_by(size, other => other == value or rng.below(4) == 0)
      if rng.below(2) == 0 {
        needed = Term { parameter: parent, values: :several(Frozen.of(fits)) }
        problem.rules.push(Rule {
          condition: [Term.of(pick)],
          counted: [needed],
          least: 1,
          most: 1,
        })

        continue
      }

      for other in 0..size {
        if not fits[other] {
          problem.exclusions.push([pick, Pick { parameter: parent, value: other }])
        }
      }
    }
  }

  problem
}

test "in a tree of links, just the impossible pairs clash" (seed: u32) {
  var rng = random.new(seed)
  problem = random_tree(edit rng)
  legal = legal_rows(problem)
  clashes = Clashes(problem)
  for fixed in every_pick(problem) {
    for pick in every_pick(problem).filter(each => each.parameter != fixed.parameter) {
      expect (clashes.find(draft_with(problem, fixed), pick) is none)
        == legal.any(row => contains(row, [fixed, pick]))
    }
  }
}
