// Gives the grower the parameters with the most values first, which makes smaller tables, and puts
// its answer back in the problem's own order.

part ordering_proof

import ./counting { has_too_many_groups, order_is_ignored }
import ./grower { Refusal, Solution }
import ./groups { descends, is_falling_group }
import ./problem { Pick, Problem, are_in_order, ascends, comes_before, is_group, same_picks, shows }
import ./rule { Rule, Term }

pub fn solve(problem: Problem, strength: Size) -> Solution fails Refusal {
  require 1 <= strength <= problem.sizes.size
  claim terminates
  claim (fails Refusal.too_many_groups) == has_too_many_groups(problem.sizes, strength)
  claim if succeeds {
    every row in result.rows { problem.allows(row) }
  }

  claim if succeeds {
    are_in_order(result.impossible) and every group in result.impossible {
      is_group(problem.sizes, strength, group) and ascends(group) and problem.rules_out(group)
    }
  }

  // No interaction that a legal row could have goes untried, and no other goes unreported.
  claim if succeeds {
    every group: List<Pick> {
      if is_group(problem.sizes, strength, group) {
        if problem.rules_out(group) { result.reports(group) } else { result.covers(group) }
      }
    }
  }

  claim if succeeds {
    problem.required.size <= result.rows.size
      and every at, picks in problem.required { shows(result.rows[at], picks) }
  }

  claim if fails Refusal.illegal_row(at, blamed) {
    problem.is_first_illegal(at)
      and problem.rules_out(blamed)
      and every pick in blamed { problem.required[at].has(pick) }
  }

  order = Order.largest_first(problem.sizes)
  reordered = order.reordered(problem)
  proof order_is_ignored(reordered.sizes, problem.sizes, strength)
  solution = grower.grow(reordered, strength) catch :illegal_row(at, blamed) {
    picks = order.restored_picks(blamed)
    proof ruled_out_alike(order, problem, reordered, picks, blamed)
    prove every each in 0..=at {
      problem.rules_out(problem.required[each]) == reordered.rules_out(reordered.required[each])
    } by {
      // The required rows keep their positions, so the first illegal one is the same.
      ruled_out_alike(order, problem, reordered, problem.required[each], reordered.required[each])
    }

    fail Refusal.illegal_row(at, picks)
  }

  restored = order.restored(solution)
  prove every group in restored.impossible { problem.rules_out(group) }

  prove every group: List<Pick> {
    if is_group(problem.sizes, strength, group) {
      if problem.rules_out(group) { restored.reports(group) } else { restored.covers(group) }
    }
  } by {
    still_accounted_for(order, problem, reordered, strength, solution, restored, group)

    // It's in a row or reported, and this says which.
    is_settled_rightly(problem, restored, group)
  }

  restored
}

// The parameter for each of the grower's turns, and the turn for each parameter.
type Order { parameters: List<Size>, turns: List<Size> }
  claim @parameters.size == @turns.size
  claim every turn, parameter in @parameters {
    parameter < @turns.size and @turns[parameter] == turn
  }
  claim every parameter, turn in @turns {
    turn < @parameters.size and @parameters[turn] == parameter
  }

fn Order.largest_first(sizes: [Size]) -> Order {
  claim result.turns.size == sizes.size

  parameters = sizes.sorted_indexes((a, b) => a > b).map(parameter => Size(parameter))
  var turns = List.filled(sizes.size, Size(0))
  for turn, parameter in parameters { turns[parameter] = turn }

  Order { parameters, turns }
}

fn Order.reordered(self, problem: Problem) -> Problem {
  proved require problem.sizes.size == @turns.size
  claim @same_problem(problem, result)
  claim is_permutation(result.sizes, problem.sizes) by {
    same_sizes(self, problem.sizes, result.sizes)
  }

  Problem {
    sizes: @parameters.map(parameter => problem.sizes[parameter]),
    exclusions: problem.exclusions.map(picks => @reordered_picks(picks)),
    rules: problem.rules.map(rule => @reordered_rule(rule)),
    required: problem.required.map(picks => @reordered_picks(picks)),
  }
}

fn Order.reordered_rule(self, rule: Rule) -> Rule {
  claim @same_rule(rule, result)

  Rule {
    ..rule,
    condition: @reordered_terms(rule.condition),
    counted: @reordered_terms(rule.counted),
  }
}

fn Order.reordered_terms(self, terms: [Term]) -> List<Term> {
  claim @same_terms(terms, result)

  terms.map(term => Term { ..term, parameter: @turns[term.parameter] })
}

fn Order.reordered_picks(self, picks: [Pick]) -> List<Pick> {
  claim @same_group(picks, result)

  picks.map(pick => Pick { parameter: @turns[pick.parameter], value: pick.value })
}

fn Order.restored(self, solution: Solution) -> Solution {
  proved require every row in solution.rows { row.size == @turns.size }
  proved require are_different_groups(solution.impossible)
  claim @same_solution(result, solution)
  claim are_in_order(result.impossible)
  claim every group in result.impossible {
    ascends(group) and group.size == solution.impossible[0].size
  }

  Solution {
    rows: solution.rows.map(row => @turns.map(turn => row[turn])),
    impossible: @restored_report(solution.impossible),
  }
}

fn Order.restored_report(self, groups: [List<Pick>]) -> List<List<Pick>> {
  proved require are_different_groups(groups)
  claim @same_report(result, groups) and are_in_order(result)
  claim every group in result { ascends(group) and group.size == groups[0].size }

  var report = groups.map(group => @restored_picks(group))
  prove every group in groups { group.all_distinct(pick => pick.parameter) }

  prove every group in report { ascends(group) and group.size == groups[0].size }
  prove every later, group in report {
    every at in 0..later { report[at] != group }
  } by {
    listed_alike(self, group, groups[at], groups[later])
  }

  prove is_strict_weak_order(report, (a, b) => a < b)
  report.sort()
  proof sorted_is_in_order(report)
  report
}

fn Order.restored_picks(self, picks: [Pick]) -> List<Pick> {
  claim @same_group(result, picks) and result.size == picks.size
  claim if picks.all_distinct(pick => pick.parameter) { ascends(result) }

  picks.map(pick => Pick { parameter: @parameters[pick.parameter], value: pick.value }).sorted()
}
