import random
import ./brute_force { contains, expect_correct, legal_rows, random_picks, random_problem }

fn pick(parameter: Size, value: Size) -> Pick { Pick { parameter, value } }

test "the rows have just the feasible groups, and the rest are reported once" (seed: u32) {
  var rng = random.new(seed)
  problem = random_problem(edit rng)
  strength = Size(1 + rng.below(problem.sizes.size))
  solution = grow(problem, strength)
  expect_correct(problem, strength, solution.rows, solution.impossible)
  expect Set.of(solution.rows).size == solution.rows.size
}

test "required rows come first, unless one of them is illegal" (seed: u32) {
  var rng = random.new(seed)
  var problem = random_problem(edit rng)
  strength = Size(1 + rng.below(problem.sizes.size))
  for _ in 0..rng.below(4) {
    problem.required.push(random_picks(edit rng, problem.sizes, Size(rng.below(7))))
  }

  legal = legal_rows(problem)
  if problem.required.find_where(picks => not legal.any(row => contains(row, picks))) is some(at) {
    _ = grow(problem, strength) catch :illegal_row(refused, blamed) {
      expect refused == at and blamed.all(each => problem.required[at].has(each))
      expect not legal.any(row => contains(row, blamed))
      return
    }

    panic("an illegal row was accepted")
  }

  solution = grow(problem, strength)
  for at, picks in problem.required { expect contains(solution.rows[at], picks) }
  expect_correct(problem, strength, solution.rows, solution.impossible)
}

test "required rows that cover everything need no others" {
  rows: List<List<Size>> = [[0, 0, 0], [0, 1, 1], [1, 0, 1], [1, 1, 0]]
  required = rows.map(row => List.filled_by(3, at => pick(at, row[at])))
  expect grow(Problem { sizes: [2, 2, 2], exclusions: [], required }, 2).rows == rows
}

test "a pair that's only impossible because of a third parameter is reported" {
  exclusions: List<List<Pick>> = [[pick(0, 0), pick(2, 0)], [pick(1, 0), pick(2, 1)]]
  problem = Problem { sizes: [2, 2, 2], exclusions }
  solution = grow(problem, 2)
  expect solution.impossible.has([pick(1, 0), pick(0, 0)])
  expect_correct(problem, 2, solution.rows, solution.impossible)
}

test "when no row is legal, there are no rows and every group is reported" {
  solution = grow(Problem { sizes: [2, 2, 1], exclusions: [[pick(2, 0)]] }, 2)
  expect solution.rows.is_empty() and solution.impossible.size == 8
}

test "a strength as high as the number of parameters doesn't walk through the smaller groups" {
  expect grow(Problem { sizes: List.filled(80, Size(1)), exclusions: [] }, 80).rows.size == 1
}

test "groups that are too many to count are refused at once" {
  expect grow(
    Problem { sizes: List.filled(100, Size(10)), exclusions: [] },
    20,
  ) fails :too_many_groups
}

// Each shape lists a number of values and how many parameters have it. The limits are today's
// sizes, so that a change that makes the tables larger gets noticed.
test "the usual benchmarks get small tables" {
  expect row_count([(3, 13)], 2) <= 20
  expect row_count([(4, 15), (3, 17), (2, 29)], 2) <= 33
  expect row_count([(2, 100)], 2) <= 16
  expect row_count([(10, 20)], 2) <= 212
  expect row_count([(5, 10)], 3) <= 308
  expect row_count([(10, 2), (4, 1), (3, 2), (2, 7)], 4) <= 1310
}

fn row_count(shape: [(Size, Size)], strength: Size) -> Size {
  sizes = shape.flat_map(((size, count)) => List.filled(count, size))
  grow(Problem { sizes, exclusions: [] }, strength).rows.size
}
