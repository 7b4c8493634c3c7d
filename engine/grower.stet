// Grows a covering table one parameter at a time, as the IPOG algorithm does.
//
// A group is `strength` picks for different parameters, listed from the highest parameter down. A
// parameter's turn first gives it a value in the rows so far. It then settles the groups that begin
// with that parameter: each gets a row, or is found impossible.
//
// A row that has reached a count's limit still has free cells, so it's offered pick after pick that
// it can't take. Two shortcuts save that time, and neither changes which row gets a group:
// - Sifting makes the offers fewer. A row that can't take a prefix, for whatever reason, is offered
//   none of the groups that begin with it. That's no help without a prefix, as in extend_rows or at
//   strength 1.
// - Remembering a row's used-up budget makes each refusal cheaper, since the solver would count the
//   whole row again. That needs no prefix, but a count with a condition has no budget.
// So each covers what the other can't. Without the first, a small most with a condition on 100
// switches was measured to take 30 times as long. Without the second, exactly one of 2,000 at
// strength 1 took 100 times as long.

import ./budgets { BudgetId }
import ./counting { has_too_many_groups }
import ./draft { Draft }
import ./groups { can_continue, continues, is_falling_group, leaves_room }
import ./problem { Pick, Problem, same_picks, shows }
import ./solver { Conflict, Solver }
import ./tally { Numbering, Tally }

// illegal_row has the position of the first illegal required row, and some of its picks that no
// legal row has all of.
pub type Refusal = too_many_groups | illegal_row(Size, List<Pick>)

// The rows begin with the required ones, in their order.
pub data Solution { rows: List<List<Size>>, impossible: List<List<Pick>> }

// New rows start as a copy of blank, which is none if no row is legal.
type Grower {
  solver: Solver,
  strength: Size,
  blank: Draft?,
  rows: List<Draft> = [],
  impossible: List<List<Pick>> = [],

  // For some rows, by their positions, a budget that their fixed values have used up.
  used_up: Map<Size, BudgetId> = Map(),
}
  claim every row in @rows { row.is_legal(@solver.problem) }
  claim every group in @impossible { @solver.problem.rules_out(group) }
  claim every group in @impossible { is_falling_group(@solver.problem.sizes, @strength, group) }
  claim @impossible.all_distinct(group => group)
  claim if @blank is some(blank) {
    blank.is_legal(@solver.problem) and not blank.is_fixed.has(true)
  } else {
    @solver.problem.rules_out([])
  }

pub fn grow(problem: Problem, strength: Size) -> Solution fails Refusal {
  require 1 <= strength <= problem.sizes.size
  claim terminates
  claim (fails Refusal.too_many_groups) == has_too_many_groups(problem.sizes, strength)
  claim if succeeds {
    every row in result.rows { problem.allows(row) }
  }

  claim if succeeds {
    result.impossible.all_distinct(group => group) and every group in result.impossible {
      is_falling_group(problem.sizes, strength, group) and problem.rules_out(group)
    }
  }

  claim if succeeds {
    problem.required.size <= result.rows.size
      and every at, picks in problem.required { shows(result.rows[at], picks) }
  }

  claim if succeeds {
    every group: List<Pick> {
      if is_falling_group(problem.sizes, strength, group) {
        result.impossible.has(group) or result.covers(group)
      }
    }
  }

  claim if fails Refusal.illegal_row(at, blamed) {
    problem.is_first_illegal(at)
      and problem.rules_out(blamed)
      and every pick in blamed { problem.required[at].has(pick) }
  }

  numbering = Numbering.new(problem.sizes, strength) else fail Refusal.too_many_groups
  var solver = Solver(problem)

  // allow(slow-guard): the sizes are only checked once.
  blank = solver.blank_draft()
  var grower = Grower { blank, solver, strength }
  for at, picks in problem.required {
    invariant grower.rows.size == at and grower.holds_first(problem.required[..at])

    row = grower.row_for(picks) catch conflict { fail Refusal.illegal_row(at, conflict.picks) }
    grower.rows.push(row)
  }

  for parameter in strength - 1..problem.sizes.size {
    invariant grower.holds_first(problem.required)
    invariant grower.has_settled_all([], strength - 1, parameter)

    // Nothing has been reported yet that this turn will settle.
    invariant grower.reports_only_before([], parameter, 0)

    grower.extend_rows(numbering, parameter)
    var every_row = List.filled_by(grower.rows.size, at => Size(at))
    grower.settle_all([], parameter, parameter + 1, edit every_row)
  }

  prove every group: List<Pick> {
    if is_falling_group(problem.sizes, strength, group) { grower.has_settled(group) }
  } by {
    leaves_room(group, 0)
  }

  Solution { rows: grower.rows.map(row => row.values), impossible: grower.impossible }
}

// Gives the parameter, in each row, the legal value that adds the most groups. If no value would
// add any, it stays free for a group that needs it later.
fn Grower.extend_rows(edit self, numbering: Numbering, parameter: Size) {
  claim @grew_from(old self) and @impossible == old @impossible
  claim terminates

  var tally = Tally(numbering, parameter), uses = List.filled(@solver.problem.sizes[parameter], 0)

  // A required row may have its value already, and the others needn't repeat what it covers.
  for row in @rows {
    if row.is_fixed[parameter] {
      tally.record(tally.open_stems(row), row.values[parameter])
      uses[row.values[parameter]] += 1
    }
  }

  for at in 0..@rows.size {
    if @rows[at].is_fixed[parameter] { continue }
    stems = tally.open_stems(@rows[at])
    var gains = tally.gains(stems)

    // A tie goes to the value that's been used least, which keeps the column balanced.
    while gains.find_max_by(gain => gain) is some(first) and gains[first] > 0 {
      decreases gains.count(gain => gain > 0)

      var value = first
      for other, gain in gains {
        invariant 0 <= value < gains.size and gains[value] > 0

        if gain == gains[value] and uses[other] < uses[value] { value = other }
      }

      if @try_to_place(at, [Pick { parameter, value }]) {
        tally.record(stems, value)
        uses[value] += 1
        break
      }

      gains[value] = 0
    }
  }
}

// Settles each group that begins with the prefix, and goes on with a parameter in low..high. The
// candidates are the positions of the rows that may have room for the prefix, and new rows join
// them.
fn Grower.settle_all(
  edit self,
  prefix: [Pick],
  low: Size,
  high: Size,
  edit candidates: List<Size>,
) {
  proved require prefix.size < @strength and can_continue(@solver.problem.sizes, prefix, high)
  proved require @reports_only_before(prefix, low, 0)
  claim @grew_from(old self) and @has_settled_all(prefix, low, high)
  claim @added_only_under(old self, prefix) and @reports_only_before(prefix, max(low, high), 0)
  decreases high

  if prefix.size + 1 == @strength { return @settle_last(prefix, low, high, edit candidates) }

  // A lower parameter than this would leave too few to finish the group.
  next_low = @strength - prefix.size - 2
  for parameter in low..high {
    invariant @added_only_under(old self, prefix) and @reports_only_before(prefix, parameter, 0)

    row_count = @rows.size
    for value in 0..@solver.problem.sizes[parameter] {
      invariant @grew_from(old self) and @has_settled_all(prefix, low, parameter)
      invariant @has_settled_values(prefix, parameter, value)
      invariant @added_only_under(old self, prefix)
        and @reports_only_before(prefix, parameter, value)

      pick = Pick { parameter, value }
      var narrowed = candidates.filter(at => @rows[at].has_room_for(pick))

      // allow(deep-input): it goes no deeper than the strength.
      @settle_all(prefix + [pick], next_low, parameter, edit narrowed)
      prove every group: List<Pick> {
        if continues(@solver.problem.sizes, @strength, prefix, group)
            and group[prefix.size] == pick {
          @has_settled(group)
        }
      } by {
        leaves_room(group, prefix.size + 1)
      }
    }

    for at in row_count..@rows.size { candidates.push(at) }
  }
}

// Does the same for a prefix that lacks just one pick. Nearly all groups have a row by now, and one
// pass over the rows that hold the prefix confirms that for all of a parameter's values.
fn Grower.settle_last(
  edit self,
  prefix: [Pick],
  low: Size,
  high: Size,
  edit candidates: List<Size>,
) {
  proved require prefix.size + 1 == @strength and can_continue(@solver.problem.sizes, prefix, high)
  proved require @reports_only_before(prefix, low, 0)
  claim @grew_from(old self) and @has_settled_all(prefix, low, high)
  claim @added_only_under(old self, prefix) and @reports_only_before(prefix, max(low, high), 0)

  var holders = candidates.filter(at => @rows[at].has_all(prefix)), is_covered = List<Bool>()
  var is_sifted = false
  for parameter in low..high {
    invariant @grew_from(old self) and @has_settled_all(prefix, low, parameter)
    invariant every at in holders { at < @rows.size and @rows[at].holds(prefix) }

    @mark_values(holders, parameter, edit is_covered)
    if not is_covered.has(false) { continue }

    // Most prefixes lack no group, so sifting waits until one is missing.
    if not is_sifted {
      @sift(prefix, edit candidates)
      is_sifted = true
    }

    open = candidates.filter(at => {
      not (@rows[at].is_fixed[parameter] and is_covered[@rows[at].values[parameter]])
    })

    row_count = @rows.size
    for value in 0..@solver.problem.sizes[parameter] {
      invariant @grew_from(old self) and @has_settled_all(prefix, low, parameter)
      invariant @has_settled_values(prefix, parameter, value)
      invariant @added_only_under(old self, prefix)
        and @reports_only_before(prefix, parameter, value)
      invariant every each: Size {
        if each < is_covered.size and is_covered[each] {
          any at in holders {
            at < @rows.size
              and @rows[at].holds(prefix)
              and @rows[at].holds_pick(Pick { parameter, value: each })
          }
        }
      }

      if not is_covered[value] { @settle(prefix + [Pick { parameter, value }], open) }
    }

    for at in row_count..@rows.size { candidates.push(at) }
    holders = candidates.filter(at => @rows[at].has_all(prefix))
  }
}

// Drops the candidates in which the prefix couldn't be fixed.
fn Grower.sift(edit self, prefix: [Pick], edit candidates: List<Size>) {
  claim @grew_from(old self) and @rows == old @rows and @impossible == old @impossible
  claim terminates

  // Any row can take an empty prefix, and without rules no row has a limit to reach.
  if prefix.is_empty() or @solver.problem.rules.is_empty() { return }

  var able = List<Size>()
  for at in candidates {
    var row = copy @rows[at]
    @solver.fix(edit row, prefix) catch _ { continue }
    able.push(at)
  }

  candidates = able
}

// Sets a flag for each of the parameter's values, which says whether one of these rows has it
// fixed.
fn Grower.mark_values(self, holders: [Size], parameter: Size, edit is_covered: List<Bool>) {
  claim parameter < @solver.problem.sizes.size
    and is_covered.size == @solver.problem.sizes[parameter]
  claim every value, flag in is_covered {
    if flag {
      any at in holders {
        at < @rows.size and @rows[at].holds_pick(Pick { parameter, value })
      }
    }
  }

  is_covered.clear()
  is_covered.grow_by(@solver.problem.sizes[parameter], false)
  for at in holders {
    row = @rows[at]
    if row.is_fixed[parameter] { is_covered[row.values[parameter]] = true }
  }
}

// Puts the group in the first candidate that can take it, or in a new row, or records that it's
// impossible.
fn Grower.settle(edit self, group: [Pick], candidates: [Size]) {
  proved require is_falling_group(@solver.problem.sizes, @strength, group)
  proved require not @impossible.has(group)
  claim @grew_from(old self) and @has_settled(group)
  claim @impossible == old @impossible or @impossible == old @impossible + [group]

  new_row = @row_for(group) catch _ { return @impossible.push(group) }
  for at in candidates {
    if group.all(pick => @rows[at].has_room_for(pick)) and @try_to_place(at, group) { return }
  }

  @rows.push(new_row)
}

// Fixes the picks in a row, unless that would leave no legal way to finish it.
fn Grower.try_to_place(edit self, at: Size, picks: [Pick]) -> Bool {
  claim @grew_from(old self) and @impossible == old @impossible
  claim if result { at < @rows.size and @rows[at].holds(picks) }

  if @used_up.get(at) is some(budget) and @solver.would_overspend(budget, @rows[at], picks) {
    return false
  }

  @solver.fix(edit @rows[at], picks) catch _ {
    if @solver.used_up_budget(@rows[at], picks) is some(budget) { @used_up[at] = budget }
    return false
  }

  true
}

// Returns a legal row with only the picks fixed.
fn Grower.row_for(edit self, picks: [Pick]) -> Draft fails Conflict {
  claim @grew_from(old self) and @rows == old @rows and @impossible == old @impossible
  claim if succeeds { result.is_legal(@solver.problem) and result.holds(picks) }
  claim if fails Conflict { picks: blamed } {
    @solver.problem.rules_out(blamed) and every pick in blamed { picks.has(pick) }
  }

  var row = @blank else fail Conflict { picks: [] }
  @solver.fix(edit row, picks)
  row
}

// The claims are written in these terms, which are never compiled.

pub spec fn Solution.covers(self, group: [Pick]) -> Bool {
  any row in @rows { shows(row, group) }
}

pub spec fn Solution.reports(self, group: [Pick]) -> Bool {
  any reported in @impossible { same_picks(reported, group) }
}

// The task is the same, and nothing that was fixed or reported has been lost.
spec fn Grower.grew_from(self, earlier: Grower) -> Bool {
  @solver.problem == earlier.solver.problem
    and @strength == earlier.strength
    and earlier.impossible.is_prefix_of(@impossible)
    and earlier.rows.size <= @rows.size
    and every at, row in earlier.rows { @rows[at].keeps(row) }
}

// The first rows hold these picks, in order.
spec fn Grower.holds_first(self, required: [List<Pick>]) -> Bool {
  required.size <= @rows.size and every at, picks in required { @rows[at].holds(picks) }
}

spec fn Grower.has_settled(self, group: [Pick]) -> Bool {
  @impossible.has(group) or any row in @rows { row.holds(group) }
}

// Every group is settled that goes on from the prefix with a parameter in low..high.
spec fn Grower.has_settled_all(self, prefix: [Pick], low: Int, high: Int) -> Bool {
  every group: List<Pick> {
    if continues(@solver.problem.sizes, @strength, prefix, group)
        and low <= group[prefix.size].parameter < high {
      @has_settled(group)
    }
  }
}

// Every group is settled that goes on from the prefix with one of the parameter's first few values.
spec fn Grower.has_settled_values(self, prefix: [Pick], parameter: Int, count: Int) -> Bool {
  every group: List<Pick> {
    if continues(@solver.problem.sizes, @strength, prefix, group)
        and group[prefix.size].parameter == parameter
        and group[prefix.size].value < count {
      @has_settled(group)
    }
  }
}

// Each reported group that goes on from the prefix does so with an earlier pick than this one. The
// groups are settled in that order, which is why none is reported twice.
spec fn Grower.reports_only_before(self, prefix: [Pick], parameter: Int, value: Int) -> Bool {
  every group in @impossible {
    if prefix.size < group.size and prefix.is_prefix_of(group) {
      next = group[prefix.size]
      next.parameter < parameter or (next.parameter == parameter and next.value < value)
    }
  }
}

// Each group that's been reported since then begins with the prefix.
spec fn Grower.added_only_under(self, earlier: Grower, prefix: [Pick]) -> Bool {
  every at in earlier.impossible.size..@impossible.size { prefix.is_prefix_of(@impossible[at]) }
}
