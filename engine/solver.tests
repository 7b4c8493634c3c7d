import random
import ./brute_force {
  contains, legal_rows, random_picks, random_problem, random_problem_with_rules,
}
import ./rule { Rule }

fn pick(parameter: Size, value: Size) -> Pick { Pick { parameter, value } }

// Fixes the picks, or else returns those that are blamed.
fn try_fix(edit solver: Solver, edit draft: Draft, picks: [Pick]) -> List<Pick>? {
  solver.fix(edit draft, picks) catch conflict { return conflict.picks }
  none
}

test "picks are fixed exactly when some legal row has them" (seed: u32) {
  var rng = random.new(seed)
  problem = random_problem(edit rng)
  expect_exact_fixes(edit rng, problem)
}

test "picks are fixed exactly when some row that follows the rules has them" (seed: u32) {
  var rng = random.new(seed)
  problem = random_problem_with_rules(edit rng)
  expect_exact_fixes(edit rng, problem)
}

fn expect_exact_fixes(edit rng: random.Rng, problem: Problem) {
  legal = legal_rows(problem)
  var solver = Solver(problem)
  blank = solver.blank_draft()
  expect (blank is none) == legal.is_empty()

  var draft = blank else return
  var fixed = List<Pick>()
  for _ in 0..6 {
    picks = random_picks(edit rng, problem.sizes, 2).filter(each => draft.has_room_for(each))
    wanted = fixed + picks
    before = draft
    if try_fix(edit solver, edit draft, picks) is some(blamed) {
      expect draft == before and blamed.all(each => wanted.has(each))
      expect not legal.any(row => contains(row, blamed))
    } else {
      fixed = wanted
    }

    expect legal.has(draft.values) and contains(draft.values, fixed)
    for parameter, is_fixed in draft.is_fixed {
      expect is_fixed == fixed.any(each => each.parameter == parameter)
    }
  }
}

test "a conflict is followed along a chain, and blames only its ends" {
  // Each parameter that's 1 forces the next to be 1. The last parameter has no part in it.
  exclusions = List.filled_by(200, at => [pick(at, 1), pick(at + 1, 0)].list())
  var solver = Solver(Problem { sizes: List.filled(202, Size(2)), exclusions })
  var draft = solver.blank_draft() else panic("all zeros is legal")
  blamed = try_fix(edit solver, edit draft, [pick(0, 1), pick(200, 0), pick(201, 1)])
    else panic("no conflict")

  expect Set.of(blamed) == Set.of([pick(0, 1), pick(200, 0)])
}

test "choices that have nothing to do with a conflict aren't retried" {
  // When parameter 0 is 1, sixty parameters each have two values left. So do the last three, which
  // all have to differ. Plain backtracking would try those 2^60 times.
  var exclusions = List.filled_by(63, at => [pick(0, 1), pick(at + 1, 0)].list())
  for (a, b) in [(61, 62), (61, 63), (62, 63)] {
    for value in 1..3 { exclusions.push([pick(a, value), pick(b, value)]) }
  }

  var solver = Solver(Problem { sizes: List.filled(64, Size(3)), exclusions })
  var draft = solver.blank_draft() else panic("all zeros is legal")
  expect try_fix(edit solver, edit draft, [pick(0, 1)]) == [pick(0, 1)]
}

test "a dead end isn't explored twice" {
  // Each of twenty values has to be larger than the one before. Without learning, the search would
  // try every rising run before it saw that starting at 21 leaves too little room.
  var exclusions = List<List<Pick>>()
  for at in 1..20 {
    for before in 0..40 {
      for value in 0..=before { exclusions.push([pick(at - 1, before), pick(at, value)]) }
    }
  }

  var solver = Solver(Problem { sizes: List.filled(20, Size(40)), exclusions })
  var draft = solver.blank_draft() else panic("0, 1, 2 and so on is legal")
  expect try_fix(edit solver, edit draft, [pick(0, 21)]) == [pick(0, 21)]
  expect try_fix(edit solver, edit draft, [pick(0, 20)]) is none
  expect draft.values == List.filled_by(20, at => Size(20 + at))
}

fn dosed(parameter: Size) -> Term { Term.among(parameter, Set.of([Size(1), Size(2)])) }

test "values that a count treats alike aren't retried" {
  // When parameter 0 is 1, sixty doses are each low or high, and only forty may be. Trying both
  // values of each would take 2^41 steps.
  exclusions = List.filled_by(60, at => [pick(0, 1), pick(at + 1, 0)].list())
  counted = List.filled_by(60, at => dosed(at + 1))
  rules = [Rule { condition: [], counted, least: 0, most: 40 }].list()
  var solver = Solver(Problem { sizes: List.filled(61, Size(3)), exclusions, rules })
  var draft = solver.blank_draft() else panic("all zeros is legal")
  expect try_fix(edit solver, edit draft, [pick(0, 1)]) == [pick(0, 1)]
}

test "values that a condition treats alike aren't retried" {
  // No dose is 0, so every row meets the condition.
  exclusions = List.filled_by(60, at => [pick(at + 1, 0)].list())
  condition = List.filled_by(60, at => dosed(at + 1))
  rules = [Rule { condition, counted: [dosed(0)], least: 1, most: 1 }].list()
  var solver = Solver(Problem { sizes: List.filled(61, Size(3)), exclusions, rules })
  var draft = solver.blank_draft() else panic("all ones is legal")
  expect try_fix(edit solver, edit draft, [pick(0, 0)]) == [pick(0, 0)]
}

test "a dead end is learned even if it blames several terms of one parameter" {
  // Each of twenty values has to be at least the one before. That's said by counts, which aren't
  // followed as links are, so without learning the search would try every rising run.
  var rules = List<Rule>()
  for at in 1..20 {
    for value in 1..20 {
      lower = Term.among(at, Set.of(List.filled_by(value, each => Size(each))))
      counted: List<Term> = [Term.of(pick(at - 1, value)), lower]
      rules.push(Rule { condition: [], counted, least: 0, most: 1 })
    }
  }

  var solver = Solver(Problem { sizes: List.filled(20, Size(20)), exclusions: [], rules })
  var draft = solver.blank_draft() else panic("all zeros is legal")
  ends = [pick(0, 5), pick(19, 4)]
  blamed = try_fix(edit solver, edit draft, ends) else panic("no conflict")
  expect Set.of(blamed) == Set.of(ends)
}
