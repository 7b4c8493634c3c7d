// Decides whether some picks can be part of a legal row, by looking for such a row.
//
// The search starts from a row that's nearly legal, and only changes parameters of the exclusions
// that it breaks. Each dead end names the picks that caused it, so the search jumps back over the
// choices that had nothing to do with it.

import ./problem { Pick, Problem, has_picks }

// A row that's still being decided. Its fixed values are final. The others may yet change, and
// meanwhile they show that the fixed ones can be completed to a legal row.
pub data Draft { values: List<Size>, is_fixed: List<Bool> }

// A conflict holds picks that no legal row has all of.
pub type Outcome = solved | conflict(List<Pick>)

// mentions[parameter][value] has the positions of the exclusions that have that pick.
pub type Solver { problem: Problem, mentions: List<List<List<Size>>> }

pub fn Draft.has(self, pick: Pick) -> Bool {
  @is_fixed[pick.parameter] and @values[pick.parameter] == pick.value
}

pub fn Draft.has_all(self, picks: [Pick]) -> Bool { picks.all(pick => @has(pick)) }

// Whether the pick agrees with what's fixed. An exclusion may still rule it out.
pub fn Draft.has_room_for(self, pick: Pick) -> Bool {
  not @is_fixed[pick.parameter] or @values[pick.parameter] == pick.value
}

pub fn Solver.new(take problem: Problem) -> Solver {
  var mentions = problem.sizes.map(size => List.filled(size, List<Size>()))
  for at, exclusion in problem.exclusions {
    for pick in exclusion { mentions[pick.parameter][pick.value].push(at) }
  }

  Solver { problem, mentions }
}

// Returns a legal row with nothing fixed, or none if the exclusions leave no legal row.
pub fn Solver.blank_draft(self) -> Draft? {
  width = @problem.sizes.size
  var draft = Draft { values: List.filled(width, Size(0)), is_fixed: List.filled(width, false) }
  every_exclusion = List.filled_by(@problem.exclusions.size, at => Size(at))
  if @repair(edit draft, every_exclusion) is :solved { draft } else { none }
}

// Fixes the picks in a legal draft, and changes its other free values to keep it legal. After a
// conflict the draft is as it was. It must have room for the picks, which must not share a
// parameter.
pub fn Solver.fix(self, edit draft: Draft, picks: [Pick]) -> Outcome {
  var trial = copy draft, suspects = List<Size>()
  for pick in picks {
    if trial.values[pick.parameter] != pick.value {
      trial.values[pick.parameter] = pick.value
      suspects.extend(@mentions[pick.parameter][pick.value])
    }

    trial.is_fixed[pick.parameter] = true
  }

  outcome = @repair(edit trial, suspects)
  if outcome is :solved { draft = trial }
  outcome
}

// Changes free values until the draft is legal. Only the suspects can be broken at the start. After
// a conflict the draft is as it was, and the conflict's picks are all fixed in it.
fn Solver.repair(self, edit draft: Draft, suspects: [Size]) -> Outcome {
  broken = suspects.filter(at => has_picks(draft.values, @problem.exclusions[at]))
  if broken.is_empty() { return :solved }
  if @dead_end(draft, broken) is some(at) { return :conflict(@problem.exclusions[at]) }

  parameter = @tightest_parameter(draft, broken)
  original = draft.values[parameter]
  var blamed = List<Pick>()
  for value in 0..@problem.sizes[parameter] {
    draft.values[parameter] = value
    draft.is_fixed[parameter] = true
    outcome = @repair(edit draft, broken + @mentions[parameter][value])
    draft.is_fixed[parameter] = false
    :conflict(picks) = outcome else return :solved
    draft.values[parameter] = original

    // If this parameter isn't to blame, its other values would fail in the same way.
    if picks.all(pick => pick.parameter != parameter) { return :conflict(picks) }
    for pick in picks {
      if pick.parameter != parameter { blamed.push_unique(pick) }
    }
  }

  :conflict(blamed)
}

// Finds an exclusion whose picks are all fixed, so that no change can mend it.
fn Solver.dead_end(self, draft: Draft, among: [Size]) -> Size? {
  try among.first_where(at => draft.has_all(@problem.exclusions[at]))
}

// Chooses the free parameter to decide next. One with few values left fails soonest, if it fails.
fn Solver.tightest_parameter(self, draft: Draft, broken: [Size]) -> Size {
  var free = List<Size>()
  for at in broken {
    for pick in @problem.exclusions[at] {
      if not draft.is_fixed[pick.parameter] { free.push_unique(pick.parameter) }
    }
  }

  free.min_by(parameter => @values_left(draft, parameter))
    else panic("a broken exclusion that isn't a dead end has a free parameter")
}

// Counts the values of a free parameter that wouldn't be a dead end at once.
fn Solver.values_left(self, draft: Draft, parameter: Size) -> Int {
  @mentions[parameter].count(mentions => {
    not mentions.any(at => {
      @problem.exclusions[at].all(pick => pick.parameter == parameter or draft.has(pick))
    })
  })
}
