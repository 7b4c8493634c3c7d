// Small random problems, and their answers by trying every row. This calls none of the engine's
// code.

import random
import ./problem { Pick, Problem }
import ./rule { Rule, Term }

// Returns up to six parameters of up to four values, with anything from no exclusions to so many
// that no row is legal.
pub fn random_problem(edit rng: random.Rng) -> Problem {
  sizes = List.filled_by(1 + rng.below(6), _ => Size(1 + rng.below(4)))
  exclusions = List.filled_by(rng.below(12), _ => {
    random_picks(edit rng, sizes, if rng.below(10) == 0 { 1 } else { Size(2 + rng.below(3)) })
  })

  Problem { sizes, exclusions }
}

// The same, with fewer exclusions, and up to four rules.
pub fn random_problem_with_rules(edit rng: random.Rng) -> Problem {
  var problem = random_problem(edit rng)
  problem.exclusions.truncate(rng.below(5))
  problem.rules = List.filled_by(1 + rng.below(4), _ => random_rule(edit rng, problem.sizes))
  problem
}

// Returns picks for that many different parameters, or for all of them if there are fewer.
pub fn random_picks(edit rng: random.Rng, sizes: [Size], count: Size) -> List<Pick> {
  var picks = List.filled_by(sizes.size, at => Pick { parameter: at, value: rng.below(sizes[at]) })
  rng.shuffle(edit picks)
  picks.truncate(count)
  picks
}

// Returns a need or a count, whose two lists may share parameters.
pub fn random_rule(edit rng: random.Rng, sizes: [Size]) -> Rule {
  condition = random_terms(edit rng, sizes, Size(rng.below(3)))
  counted = random_terms(edit rng, sizes, Size(1 + rng.below(6)))
  least = Size(rng.below(counted.size + 1))
  Rule { condition, counted, least, most: least + rng.below(3) }
}

// Each term has anything from one of its parameter's values to all of them.
fn random_terms(edit rng: random.Rng, sizes: [Size], count: Size) -> List<Term> {
  random_picks(edit rng, sizes, count).map(pick => {
    flags = List.filled_by(sizes[pick.parameter], value => value == pick.value or rng.below(3) == 0)
    Term {
      parameter: pick.parameter,
      values: if rng.below(3) == 0 { :one(pick.value) } else { :several(Frozen.of(flags)) },
    }
  })
}

pub fn meets_all(row: [Size], terms: [Term]) -> Bool { hits(row, terms) == terms.size }

pub fn follows(row: [Size], rule: Rule) -> Bool {
  not meets_all(row, rule.condition) or rule.least <= hits(row, rule.counted) <= rule.most
}

fn hits(row: [Size], terms: [Term]) -> Int {
  terms.count(term => {
    is_listed = match term.values {
      :one(value) => row[term.parameter] == value
      :several(flags) => flags.value.get(row[term.parameter]) == true
    }

    if term.is_negated { not is_listed } else { is_listed }
  })
}

pub fn contains(row: [Size], picks: [Pick]) -> Bool {
  picks.count(pick => row[pick.parameter] == pick.value) == picks.size
}

pub fn legal_rows(problem: Problem) -> List<List<Size>> {
  var rows: List<List<Size>> = [[]]
  for size in problem.sizes {
    rows = rows.flat_map(row => List.filled_by(size, value => row + [Size(value)]))
  }

  rows
    .filter(row => not problem.exclusions.any(exclusion => contains(row, exclusion)))
    .filter(row => problem.rules.all(rule => follows(row, rule)))
}

// Returns the groups that a row has, each from its highest parameter down.
pub fn groups_in(row: [Size], strength: Size) -> List<List<Pick>> {
  var subsets: List<List<Pick>> = [[]]
  for parameter, value in row {
    subsets += subsets
      .filter(picks => picks.size < strength)
      .map(picks => { [Pick { parameter, value }] + picks })
  }

  subsets.filter(picks => picks.size == strength)
}

pub fn groups_of(rows: [List<Size>], strength: Size) -> Set<List<Pick>> {
  Set.of(rows.flat_map(row => groups_in(row, strength)))
}

// The rows have to be legal and have every feasible group. The report has to have each other group
// once, from its highest parameter down.
pub fn expect_correct(problem: Problem, strength: Size, rows: [List<Size>], report: [List<Pick>]) {
  legal = legal_rows(problem)
  expect Set.of(legal).has_all(Set.of(rows))

  feasible = groups_of(legal, strength)
  expect groups_of(rows, strength) == feasible

  every_group = groups_of(legal_rows(Problem { sizes: problem.sizes, exclusions: [] }), strength)
  expect Set.of(report) == every_group.difference(feasible)
  expect report.size == every_group.size - feasible.size
}
