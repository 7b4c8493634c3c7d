import random
import ./brute_force { groups_of, legal_rows, random_problem }

fn pick(parameter: Size, value: Size) -> Pick { Pick { parameter, value } }

fn expect_correct(problem: Problem, strength: Size, solution: Solution) {
  legal = legal_rows(problem)
  expect Set.of(legal).has_all(Set.of(solution.rows))

  feasible = groups_of(legal, strength)
  expect groups_of(solution.rows, strength) == feasible

  every_group = groups_of(legal_rows(Problem { ..problem, exclusions: [] }), strength)
  expect Set.of(solution.impossible) == every_group.difference(feasible)
  expect solution.impossible.size == every_group.size - feasible.size
}

test "the rows have just the feasible groups, and the rest are reported once" (seed: u32) {
  var rng = random.new(seed)
  problem = random_problem(edit rng)
  strength = Size(1 + rng.below(problem.sizes.size))
  solution = grow(problem, strength)
  expect_correct(problem, strength, solution)
  expect Set.of(solution.rows).size == solution.rows.size
}

test "a pair that's only impossible because of a third parameter is reported" {
  exclusions: List<List<Pick>> = [[pick(0, 0), pick(2, 0)], [pick(1, 0), pick(2, 1)]]
  problem = Problem { sizes: [2, 2, 2], exclusions }
  solution = grow(problem, 2)
  expect solution.impossible.has([pick(1, 0), pick(0, 0)])
  expect_correct(problem, 2, solution)
}

test "when no row is legal, there are no rows and every group is reported" {
  solution = grow(Problem { sizes: [2, 2, 1], exclusions: [[pick(2, 0)]] }, 2)
  expect solution.rows.is_empty() and solution.impossible.size == 8
}

test "a strength as high as the number of parameters doesn't walk through the smaller groups" {
  expect grow(Problem { sizes: List.filled(80, Size(1)), exclusions: [] }, 80).rows.size == 1
}
