// Grows a table as NOTES.md describes it, slowly and obviously. This calls none of the engine's
// code. A row here is the picks that it's been given so far.

import ./brute_force { contains, groups_of, legal_rows }
import ./problem { Pick, Problem }

// Returns the cells of each row that a group or a required row needs. The required rows have to be
// legal.
pub fn needed_cells(problem: Problem, strength: Size) -> List<List<Pick>> {
  legal = legal_rows(problem)
  turns = List.filled_by(problem.sizes.size, at => Size(at)).sorted_by(at => -problem.sizes[at])
  feasible = groups_of(legal.map(row => turns.map(parameter => row[parameter])), strength)

  var rows = copy problem.required
  for turn, parameter in turns {
    groups = feasible
      .filter(group => group[0].parameter == turn)
      .keys()
      .sorted()
      .map(group => group.map(pick => Pick { ..pick, parameter: turns[pick.parameter] }))

    picks = List.filled_by(problem.sizes[parameter], value => Pick { parameter, value })
    extend(edit rows, legal, groups, picks)
    for group in groups { place(edit rows, legal, group) }
  }

  rows
}

// Gives each row the pick that adds the most groups. A tie goes to the one that's been used least,
// and then to the earliest.
fn extend(edit rows: List<List<Pick>>, legal: [List<Size>], groups: [List<Pick>], picks: [Pick]) {
  for at in 0..rows.size {
    if picks.any(pick => rows[at].has(pick)) { continue }
    missing = groups.filter(group => not rows.any(row => has_all(row, group)))
    best = picks
      .filter(pick => is_feasible(legal, rows[at] + [pick]))
      .filter(pick => missing.any(group => has_all(rows[at] + [pick], group)))
      .min_by(pick => {
        gain = missing.count(group => has_all(rows[at] + [pick], group))
        (-gain, rows.count(row => row.has(pick)), pick.value)
      })

    if best is some(pick) { rows[at].push(pick) }
  }
}

// Puts a group that no row has in the first row that can take it, or else in a new one.
fn place(edit rows: List<List<Pick>>, legal: [List<Size>], group: [Pick]) {
  if rows.any(row => has_all(row, group)) { return }
  at = rows.find_where(row => is_feasible(legal, row + group)) else return rows.push(group)
  rows[at].extend(group)
}

fn has_all(row: [Pick], group: [Pick]) -> Bool { group.all(pick => row.has(pick)) }

fn is_feasible(legal: [List<Size>], picks: [Pick]) -> Bool {
  legal.any(row => contains(row, picks))
}
