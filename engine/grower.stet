// Grows a covering table one parameter at a time, as the IPOG algorithm does.
//
// A group is `strength` picks for different parameters, listed from the highest parameter down. A
// parameter's turn settles the groups that begin with it: each gets a row, or is found impossible.

import ./problem { Pick, Problem }
import ./solver { Draft, Solver }

pub data Solution { rows: List<List<Size>>, impossible: List<List<Pick>> }

// New rows start as a copy of blank, which is none if no row is legal.
type Grower {
  solver: Solver,
  sizes: List<Size>,
  strength: Size,
  blank: Draft?,
  rows: List<Draft> = [],
  impossible: List<List<Pick>> = [],
}

pub fn grow(problem: Problem, strength: Size) -> Solution {
  require 1 <= strength <= problem.sizes.size

  solver = Solver(problem)
  var grower = Grower { blank: solver.blank_draft(), solver, sizes: problem.sizes, strength }
  for parameter in strength - 1..problem.sizes.size {
    var every_row = List.filled_by(grower.rows.size, at => Size(at))
    grower.settle_with([], parameter, edit every_row)
  }

  Solution { rows: grower.rows.map(row => row.values), impossible: grower.impossible }
}

// Settles each group that begins with the prefix and then a value of the parameter. The candidates
// are the positions of the rows that may have room for the prefix, and new rows are added to them.
fn Grower.settle_with(edit self, prefix: [Pick], parameter: Size, edit candidates: List<Size>) {
  row_count = @rows.size
  for value in 0..@sizes[parameter] {
    pick = Pick { parameter, value }
    picks = prefix + [pick]
    var narrowed = candidates.filter(at => @rows[at].has_room_for(pick))
    if picks.size == @strength {
      @settle(picks, narrowed)
    } else {
      // Lower parameters than these would leave too few to finish the group.
      for next in @strength - picks.size - 1..parameter { @settle_with(picks, next, edit narrowed) }
    }
  }

  for at in row_count..@rows.size { candidates.push(at) }
}

// Puts the group in the first row that can take it, or in a new one, or records that it's
// impossible.
fn Grower.settle(edit self, group: [Pick], candidates: [Size]) {
  if candidates.any(at => group.all(pick => @rows[at].has(pick))) { return }

  new_row = @row_for(group) else return @impossible.push(group)
  for at in candidates {
    edit row = @rows[at]
    if group.all(pick => row.has_room_for(pick)) and @solver.fix(edit row, group) is :solved {
      return
    }
  }

  @rows.push(new_row)
}

// Returns a legal row with only the picks fixed, or none if no legal row has them.
fn Grower.row_for(self, picks: [Pick]) -> Draft? {
  var row = try @blank
  if @solver.fix(edit row, picks) is :solved { row } else { none }
}
