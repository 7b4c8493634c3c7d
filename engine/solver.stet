// Decides whether some picks can be part of a legal row, by looking for such a row.
//
// The search starts from a row that's nearly legal, and only changes parameters of the exclusions
// that it breaks. Each dead end names the picks that caused it, so the search jumps back over the
// choices that had nothing to do with it. The smallest such conflicts are kept for later searches.

import ./bans { Bans }
import ./draft { Draft }
import ./problem { Pick, Problem, is_row, shows }

// Larger conflicts are so many that checking them was measured to cost more than it saved.
const max_learned_size = 2

// A conflict holds picks that no legal row has all of.
pub type Outcome = solved | conflict(List<Pick>)

// The bans are the exclusions, and then the conflicts that were learned from them.
pub type Solver { pub readonly problem: Problem, bans: Bans }
  claim @bans.fits(@problem.sizes) and @problem.exclusions.is_prefix_of(@bans.all)
  claim every ban in @bans.all { @problem.rules_out(ban) }

pub fn Solver.new(take problem: Problem) -> Solver {
  claim result.problem == old problem

  var bans = Bans(problem.sizes)
  for exclusion in problem.exclusions { bans.add(exclusion) }

  Solver { problem, bans }
}

// Returns a legal row with nothing fixed, or none if the exclusions leave no legal row.
pub fn Solver.blank_draft(edit self) -> Draft? {
  require every size in @problem.sizes { size > 0 }
  claim never panics
  claim @problem == old @problem
  claim if result is some(draft) {
    draft.is_legal(@problem) and not draft.is_fixed.has(true)
  } else {
    @problem.rules_out([])
  }

  width = @problem.sizes.size
  var draft = Draft { values: List.filled(width, Size(0)), is_fixed: List.filled(width, false) }
  broken = @bans.broken_among(draft.values, List.filled_by(@bans.all.size, at => Size(at)))
  if @repair(edit draft, broken) is :solved { draft } else { none }
}

// Fixes the picks in a legal draft, and changes its other free values to keep it legal. After a
// conflict the draft is as it was, and each pick that's blamed was either given or already fixed.
pub fn Solver.fix(edit self, edit draft: Draft, picks: [Pick]) -> Outcome {
  require every pick in picks {
    pick.parameter < @problem.sizes.size and pick.value < @problem.sizes[pick.parameter]
  }

  proved require draft.is_legal(@problem)
  claim never panics
  claim @problem == old @problem
  claim match result {
    :solved => draft.is_legal(@problem) and draft.keeps(old draft) and draft.holds(picks)
    :conflict(blamed) => {
      draft == old draft
        and @problem.rules_out(blamed)
        and every pick in blamed { picks.has(pick) or draft.holds_pick(pick) }
    }
  }

  var trial = copy draft, suspects = List<Size>()
  for pick in picks {
    invariant every each: Pick {
      if trial.holds_pick(each) { picks.has(each) or draft.holds_pick(each) }
    }

    invariant has_every_broken(@problem, trial.values, suspects)

    current = Pick { parameter: pick.parameter, value: trial.values[pick.parameter] }
    if current != pick {
      if trial.is_fixed[pick.parameter] { return :conflict([current, pick]) }
      trial.values[pick.parameter] = pick.value
      suspects.extend(@bans.mentions[pick.parameter][pick.value])
    }

    trial.is_fixed[pick.parameter] = true
  }

  outcome = @repair(edit trial, @bans.broken_among(trial.values, suspects))
  if outcome is :solved { draft = trial }
  outcome
}

// Changes free values until the draft is legal, given the positions of bans that it breaks.
fn Solver.repair(edit self, edit draft: Draft, broken: [Size]) -> Outcome {
  proved require is_row(@problem.sizes, draft.values) and draft.is_fixed.size == draft.values.size
  proved require has_every_broken(@problem, draft.values, broken)
  claim @problem == old @problem and draft.is_fixed == old draft.is_fixed
  claim match result {
    :solved => draft.is_legal(@problem) and draft.keeps(old draft)
    :conflict(blamed) => draft == old draft and draft.holds(blamed) and @problem.rules_out(blamed)
  }

  claim terminates
  decreases draft.is_fixed.count(is_fixed => not is_fixed)

  if broken.is_empty() { return :solved }
  if broken.first_where(at => draft.has_all(@bans.all[at])) is some(at) {
    return :conflict(@bans.all[at])
  }

  parameter = @tightest_parameter(draft, broken)
  original = draft.values[parameter]
  var blamed = List<Pick>()
  values = @values_to_try(draft, parameter)
  for tried, value in values {
    invariant @problem == old @problem and draft == old draft and draft.holds(blamed)
    invariant every row: List<Size> {
      if @problem.allows(row) and shows(row, blamed) { not values[..tried].has(row[parameter]) }
    }

    draft.values[parameter] = value
    draft.is_fixed[parameter] = true
    var now_broken = @bans.broken_among(draft.values, broken)
    now_broken.append(@bans.broken_among(draft.values, @bans.mentions[parameter][value]))

    // allow(deep-input): each level fixes another parameter.
    outcome = @repair(edit draft, now_broken)
    draft.is_fixed[parameter] = false
    :conflict(picks) = outcome else return :solved
    draft.values[parameter] = original

    // If this parameter isn't to blame, its other values would fail in the same way.
    if picks.all(pick => pick.parameter != parameter) { return :conflict(picks) }
    blamed.append(picks.filter(pick => pick.parameter != parameter and not blamed.has(pick)))
  }

  if blamed.size <= max_learned_size { @bans.add(blamed) }
  :conflict(blamed)
}

// Chooses the free parameter to decide next. One with few values left fails soonest, if it fails.
fn Solver.tightest_parameter(self, draft: Draft, broken: [Size]) -> Size {
  claim result < draft.is_fixed.size and not draft.is_fixed[result]

  var free = List<Size>()
  for at in broken {
    for pick in @bans.all[at] {
      if not draft.is_fixed[pick.parameter] { free.push_unique(pick.parameter) }
    }
  }

  free.min_by(parameter => @values_left(draft, parameter))
    else panic("a broken ban that isn't wholly fixed has a free parameter")
}

// Counts the values of a free parameter that wouldn't be a dead end at once.
fn Solver.values_left(self, draft: Draft, parameter: Size) -> Int {
  @bans.mentions[parameter].count(mentions => {
    not mentions.any(
      at => @bans.all[at].all(pick => pick.parameter == parameter or draft.has(pick))
    )
  })
}

// Returns all of a parameter's values, beginning with those that would break the fewest bans.
fn Solver.values_to_try(self, draft: Draft, parameter: Size) -> List<Size> {
  claim parameter < @problem.sizes.size
  claim every value: Size { result.has(value) == (value < @problem.sizes[parameter]) }

  costs = @bans.mentions[parameter].map(mentions => mentions.count(at => {
    @bans.all[at].all(
      pick => pick.parameter == parameter or draft.values[pick.parameter] == pick.value
    )
  }))

  List.filled_by(costs.size, value => Size(value)).sorted_by(value => costs[value])
}

// The positions include every exclusion that the row breaks.
spec fn has_every_broken(problem: Problem, row: [Size], positions: [Size]) -> Bool {
  every at, exclusion in problem.exclusions {
    if shows(row, exclusion) {
      any each in positions { each == at }
    }
  }
}
