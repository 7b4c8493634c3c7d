import random
import ./brute_force { contains, groups_of, legal_rows, random_problem }

test "the answer is in the problem's own numbering" (seed: u32) {
  var rng = random.new(seed)
  var problem = random_problem(edit rng)
  strength = Size(1 + rng.below(problem.sizes.size))
  legal = legal_rows(problem)
  if rng.choice(legal) is some(row) {
    problem.required.push(List.filled_by(row.size, at => Pick { parameter: at, value: row[at] }))
  }

  solution = solve(problem, strength)
  feasible = groups_of(legal, strength)
  expect Set.of(legal).has_all(Set.of(solution.rows))
  expect groups_of(solution.rows, strength) == feasible
  expect problem.required.all(picks => contains(solution.rows[0], picks))

  every_group = groups_of(legal_rows(Problem { ..problem, exclusions: [] }), strength)
  impossible = every_group.difference(feasible).map(group => group.reversed())
  expect solution.impossible == impossible.sorted()
}

test "large parameters that are declared last still give the smallest table" {
  sizes: List<Size> = [2, 2, 2, 2, 2, 2, 2, 3, 3, 4, 10, 10]
  expect solve(Problem { sizes, exclusions: [] }, 2).rows.size == 100
}

test "a refusal blames picks in the problem's own numbering" {
  clash: List<Pick> = [Pick { parameter: 0, value: 1 }, Pick { parameter: 2, value: 3 }]
  problem = Problem { sizes: [2, 3, 4], exclusions: [clash], required: [[], clash] }
  expect solve(problem, 2) fails Refusal.illegal_row(1, clash)
}
