import random
import ./brute_force {
  contains, expect_correct, legal_rows, random_picks, random_problem, random_problem_with_rules,
}
import ./plain_grower { needed_cells }

test "the answer is in the problem's own numbering" (seed: u32) {
  var rng = random.new(seed)
  var problem = random_problem(edit rng)
  strength = Size(1 + rng.below(problem.sizes.size))
  if rng.choice(legal_rows(problem)) is some(row) {
    problem.required.push(List.filled_by(row.size, at => Pick { parameter: at, value: row[at] }))
  }

  solution = solve(problem, strength)
  falling = solution.impossible.map(group => group.reversed())
  expect_correct(problem, strength, solution.rows, falling)
  expect solution.impossible.is_sorted()
  expect problem.required.all(picks => contains(solution.rows[0], picks))
}

// The seeds are fixed, so that even a quick run has enough ties to show a change in the rules.
test "each cell gets the value that the rules for turns, ties and unneeded cells give it" {
  expect_plain_growth(each(0..600), random_problem)
}

test "needs and counts change none of those rules" {
  expect_plain_growth(each(0..300), random_problem_with_rules)
}

test "a group isn't placed again if a row got it while an earlier group was placed" {
  // This is the first seed for which placing it again would change the table.
  expect_plain_growth(7764, random_problem)
}

fn expect_plain_growth(seed: Int, draw: fn(edit random.Rng) -> Problem) {
  var rng = random.new(seed)
  var problem = draw(edit rng)
  strength = Size(1 + rng.below(min(problem.sizes.size, 3)))
  legal = legal_rows(problem)
  for _ in 0..rng.below(5) {
    picks = random_picks(edit rng, problem.sizes, Size(rng.below(7)))
    if legal.any(row => contains(row, picks)) { problem.required.push(picks) }
  }

  rows = solve(problem, strength).rows
  needed = needed_cells(problem, strength)
  expect rows.size == needed.size
  for at, row in rows {
    expect legal.has(row) and contains(row, needed[at])
    for parameter, value in row {
      if problem.rules.any(rule => rule.names(parameter)) { continue }
      if not names([needed[at]] + problem.exclusions, parameter) { expect value == 0 }
    }
  }
}

fn names(lists: [List<Pick>], parameter: Size) -> Bool {
  lists.any(picks => picks.any(pick => pick.parameter == parameter))
}

test "large parameters that are declared last still give the smallest table" {
  sizes: List<Size> = [2, 2, 2, 2, 2, 2, 2, 3, 3, 4, 10, 10]
  expect solve(Problem { sizes, exclusions: [] }, 2).rows.size == 100
}

test "a refusal blames picks in the problem's own numbering" {
  clash: List<Pick> = [Pick { parameter: 0, value: 1 }, Pick { parameter: 2, value: 3 }]
  problem = Problem { sizes: [2, 3, 4], exclusions: [clash], required: [[], clash] }
  expect solve(problem, 2) fails Refusal.illegal_row(1, clash)
}
