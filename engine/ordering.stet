// Gives the grower the parameters with the most values first, which makes smaller tables, and puts
// its answer back in the problem's own order.

import ./grower { Refusal, Solution }
import ./problem { Pick, Problem }

// Each impossible group is listed from its lowest parameter up, and the groups are sorted.
pub fn solve(problem: Problem, strength: Size) -> Solution fails Refusal {
  require 1 <= strength <= problem.sizes.size

  // order has the parameter for each turn, and turns has the turn for each parameter.
  order = problem.sizes.sorted_indexes((a, b) => a > b).map(parameter => Size(parameter))
  var turns = List.filled(order.size, Size(0))
  for turn, parameter in order { turns[parameter] = turn }

  reordered = Problem {
    sizes: order.map(parameter => problem.sizes[parameter]),
    exclusions: problem.exclusions.map(picks => renumbered(picks, turns)),
    required: problem.required.map(picks => renumbered(picks, turns)),
  }

  solution = grower.grow(reordered, strength) catch :illegal_row(at, blamed) {
    fail Refusal.illegal_row(at, renumbered(blamed, order).sorted())
  }

  Solution {
    rows: solution.rows.map(row => turns.map(turn => row[turn])),
    impossible: solution.impossible.map(group => renumbered(group, order).sorted()).sorted(),
  }
}

fn renumbered(picks: [Pick], numbers: [Size]) -> List<Pick> {
  picks.map(pick => Pick { parameter: numbers[pick.parameter], value: pick.value })
}
