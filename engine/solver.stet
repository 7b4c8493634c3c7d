// Decides whether some picks can be part of a legal row, by looking for such a row.
//
// The search starts from a row that's nearly legal, and only changes parameters of the exclusions
// that it breaks. Each dead end names the picks that caused it, so the search jumps back over the
// choices that had nothing to do with it. The smallest such conflicts are kept for later searches.

import ./bans { Bans }
import ./draft { Draft }
import ./problem { Pick, Problem }

// Larger conflicts are so many that checking them was measured to cost more than it saved.
const max_learned_size = 2

// A conflict holds picks that no legal row has all of.
pub type Outcome = solved | conflict(List<Pick>)

// The bans are the exclusions, and then the conflicts that were learned from them.
pub type Solver { pub readonly problem: Problem, bans: Bans }

pub fn Solver.new(take problem: Problem) -> Solver {
  var bans = Bans(problem.sizes)
  for exclusion in problem.exclusions { bans.add(exclusion) }
  Solver { problem, bans }
}

// Returns a legal row with nothing fixed, or none if the exclusions leave no legal row.
pub fn Solver.blank_draft(edit self) -> Draft? {
  width = @problem.sizes.size
  var draft = Draft { values: List.filled(width, Size(0)), is_fixed: List.filled(width, false) }
  broken = @bans.broken_among(draft.values, List.filled_by(@bans.all.size, at => Size(at)))
  if @repair(edit draft, broken) is :solved { draft } else { none }
}

// Fixes the picks in a legal draft, and changes its other free values to keep it legal. After a
// conflict the draft is as it was. It must have room for the picks, which must not share a
// parameter.
pub fn Solver.fix(edit self, edit draft: Draft, picks: [Pick]) -> Outcome {
  var trial = copy draft, suspects = List<Size>()
  for pick in picks {
    if trial.values[pick.parameter] != pick.value {
      trial.values[pick.parameter] = pick.value
      suspects.extend(@bans.mentions[pick.parameter][pick.value])
    }

    trial.is_fixed[pick.parameter] = true
  }

  outcome = @repair(edit trial, @bans.broken_among(trial.values, suspects))
  if outcome is :solved { draft = trial }
  outcome
}

// Changes free values until the draft is legal, given some bans that it breaks, which include all
// the exclusions that it does. After a conflict the draft is as it was, and the conflict's picks
// are all fixed in it.
fn Solver.repair(edit self, edit draft: Draft, broken: [Size]) -> Outcome {
  if broken.is_empty() { return :solved }
  if broken.first_where(at => draft.has_all(@bans.all[at])) is some(at) {
    return :conflict(@bans.all[at])
  }

  parameter = @tightest_parameter(draft, broken)
  original = draft.values[parameter]
  var blamed = List<Pick>()
  for value in @values_to_try(draft, parameter) {
    draft.values[parameter] = value
    draft.is_fixed[parameter] = true
    var now_broken = @bans.broken_among(draft.values, broken)
    now_broken.append(@bans.broken_among(draft.values, @bans.mentions[parameter][value]))
    outcome = @repair(edit draft, now_broken)
    draft.is_fixed[parameter] = false
    :conflict(picks) = outcome else return :solved
    draft.values[parameter] = original

    // If this parameter isn't to blame, its other values would fail in the same way.
    if picks.all(pick => pick.parameter != parameter) { return :conflict(picks) }
    for pick in picks {
      if pick.parameter != parameter { blamed.push_unique(pick) }
    }
  }

  if blamed.size <= max_learned_size { @bans.add(blamed) }
  :conflict(blamed)
}

// Chooses the free parameter to decide next. One with few values left fails soonest, if it fails.
fn Solver.tightest_parameter(self, draft: Draft, broken: [Size]) -> Size {
  var free = List<Size>()
  for at in broken {
    for pick in @bans.all[at] {
      if not draft.is_fixed[pick.parameter] { free.push_unique(pick.parameter) }
    }
  }

  free.min_by(parameter => @values_left(draft, parameter))
    else panic("a broken ban that isn't wholly fixed has a free parameter")
}

// Counts the values of a free parameter that wouldn't be a dead end at once.
fn Solver.values_left(self, draft: Draft, parameter: Size) -> Int {
  @bans.mentions[parameter].count(mentions => {
    not mentions.any(
      at => @bans.all[at].all(pick => pick.parameter == parameter or draft.has(pick))
    )
  })
}

// Returns all of a parameter's values, beginning with those that would break the fewest bans.
fn Solver.values_to_try(self, draft: Draft, parameter: Size) -> List<Size> {
  costs = @bans.mentions[parameter].map(mentions => mentions.count(at => {
    @bans.all[at].all(
      pick => pick.parameter == parameter or draft.values[pick.parameter] == pick.value
    )
  }))

  List.filled_by(costs.size, value => Size(value)).sorted_by(value => costs[value])
}
