// Decides whether some picks can be part of a legal row, by looking for such a row.
//
// The search starts from a row that's nearly legal, and only changes parameters of the exclusions
// and rules that it breaks. Each dead end names the terms that caused it, so the search jumps back
// over the choices that had nothing to do with it. Small conflicts that took several steps to find
// are kept for later searches. Dead ends that take a chain of links or several counts to see are
// left to links.stet and budgets.stet, since the search would need exponential time for them.

import ./bans { Bans }
import ./budgets { BudgetId, Budgets }
import ./draft { Draft }
import ./links { Clashes }
import ./problem { Pick, Problem, has_picks, is_row, shows }
import ./rule { Term, meets }
import ./rulebook { Rulebook }
import ./trail { Step, Trail, loses_no_option }

// Larger conflicts are so many that checking them was measured to cost more than it saved.
const max_learned_size = 2

// A step chooses among the parameters of this many broken bans. One switch can break hundreds, and
// comparing them all at every step was measured to take minutes.
const max_bans_compared = 32

// Picks that no legal row has all of.
pub data Conflict { picks: List<Pick> }

// The positions of the bans and the rules that a draft may break.
data Suspects { bans: List<Size> = [], rules: List<Size> = [] }

// What a search does next: it ends, retreats from fixed terms that no legal row meets, or decides a
// parameter.
type Move = finish | retreat(List<Term>) | decide(Size)

// The bans are the exclusions, and then the conflicts that were learned.
pub type Solver {
  pub readonly problem: Problem,
  bans: Bans,
  rules: Rulebook,
  clashes: Clashes,
  budgets: Budgets,
}
  claim @clashes.problem == @problem and @budgets.problem == @problem
  claim @bans.fits(@problem.sizes) and @problem.exclusions.is_prefix_of(@bans.all)
  claim @rules.fits(@problem.sizes) and @rules.all == @problem.rules
  claim every ban in @bans.all { @problem.rules_out(ban) }

pub fn Solver.new(take problem: Problem) -> Solver {
  claim result.problem == old problem

  var bans = Bans(problem.sizes)
  for exclusion in problem.exclusions { bans.add(exclusion) }
  bans.sort()

  var rules = Rulebook(problem.sizes)
  for rule in problem.rules { rules.add(rule) }

  Solver { clashes: Clashes(problem), budgets: Budgets(problem), problem, bans, rules }
}

// Returns a legal row with nothing fixed, or none if no row is legal.
pub fn Solver.blank_draft(edit self) -> Draft? {
  require every size in @problem.sizes { size > 0 }
  claim never panics
  claim @problem == old @problem
  claim if result is some(draft) {
    draft.is_legal(@problem) and not draft.is_fixed.has(true)
  } else {
    @problem.rules_out([])
  }

  width = @problem.sizes.size
  draft = Draft { values: List.filled(width, Size(0)), is_fixed: List.filled(width, false) }
  everything = Suspects {
    bans: List.filled_by(@bans.all.size, at => Size(at)),
    rules: List.filled_by(@rules.all.size, at => Size(at)),
  }

  @repaired(draft, everything) catch _ { none }
}

// Fixes the picks in a legal draft, and changes its other free values to keep it legal. After a
// conflict the draft is as it was, and each pick that's blamed was either given or already fixed.
pub fn Solver.fix(edit self, edit draft: Draft, picks: [Pick]) fails Conflict {
  require every pick in picks {
    pick.parameter < @problem.sizes.size and pick.value < @problem.sizes[pick.parameter]
  }

  proved require draft.is_legal(@problem)
  claim never panics
  claim @problem == old @problem
  claim if succeeds {
    draft.is_legal(@problem) and draft.keeps(old draft) and draft.holds(picks)
  }

  claim if fails Conflict { picks: blamed } {
    draft == old draft
      and @problem.rules_out(blamed)
      and every pick in blamed { picks.has(pick) or draft.holds_pick(pick) }
  }

  var trial = copy draft, suspects = Suspects {}
  for pick in picks {
    invariant every each: Pick {
      if trial.holds_pick(each) { picks.has(each) or draft.holds_pick(each) }
    }

    // The draft was legal, so only a ban or a rule that has a changed value can be broken.
    invariant @has_every_broken(trial.values, suspects)
    invariant every at in suspects.bans {
      every each in @bans.all[at] { each.parameter < trial.values.size }
    }

    current = Pick { parameter: pick.parameter, value: trial.values[pick.parameter] }
    if current != pick {
      if trial.is_fixed[pick.parameter] { fail Conflict { picks: [current, pick] } }
      spec before = trial.values
      trial.values[pick.parameter] = pick.value
      newest = @suspects_with(trial.values, pick)
      proof @rules.change_is_covered(
        before, trial.values, pick.parameter, suspects.rules, newest.rules,
      )
      suspects.append(newest)
    }

    trial.is_fixed[pick.parameter] = true
  }

  // Most calls need no search, either because the picks break a ban by themselves or break nothing.
  for at in suspects.bans {
    if trial.has_all(@bans.all[at]) { fail Conflict { picks: @bans.all[at] } }
  }

  if suspects.bans.is_empty() and suspects.rules.is_empty() {
    draft = trial
    return
  }

  for pick in picks {
    if @clashes.conflict(trial, pick) is some(terms) {
      fail Conflict { picks: trial.picks_for(terms) }
    }
  }

  draft = @repaired(trial, suspects)
}

// Returns a budget that the draft's fixed values have used up, and that the picks would add to. It
// stays used up as more is fixed, so the caller can keep it for would_overspend.
pub fn Solver.used_up_budget(self, draft: Draft, picks: [Pick]) -> BudgetId? {
  @budgets.used_up(draft, picks)
}

// Whether the picks would add to a budget that the draft has used up, so that fix would refuse
// them. Unlike fix, this only looks at the picks' own parameters.
pub fn Solver.would_overspend(self, used_up: BudgetId, draft: Draft, picks: [Pick]) -> Bool {
  @budgets.would_add(used_up, draft, picks)
}

// Returns what the row may break because it has just been given the pick.
inline fn Solver.suspects_with(self, row: [Size], pick: Pick) -> Suspects {
  Suspects { bans: @bans.broken_with(row, pick), rules: @rules.suspects_with(row, pick) }
}

fn Suspects.append(edit self, take others: Suspects) {
  @bans.append(take others.bans)
  @rules.append(take others.rules)
}

// Changes free values until the draft is legal. The newest suspects are at first all that it may
// break, and then what each step adds.
fn Solver.repaired(edit self, take draft: Draft, take newest: Suspects) -> Draft fails Conflict {
  proved require is_row(@problem.sizes, draft.values) and draft.is_fixed.size == draft.values.size
  proved require @has_every_broken(draft.values, newest)
  claim @problem == old @problem
  claim if succeeds {
    result.is_legal(@problem) and result.keeps(old draft) and result.is_fixed == old draft.is_fixed
  }

  claim if fails Conflict { picks } { (old draft).holds(picks) and @problem.rules_out(picks) }
  claim terminates

  var trail = Trail(draft, proof_only(@problem)), older = Suspects {}, clash: List<Term>? = none
  loop {
    // Nothing that's broken is lost sight of, so the draft is legal once no suspect is broken.
    invariant @has_every_broken_among(trail.draft.values, older, newest)
    decreases trail.work_left()

    step = match @next_move(trail.draft, edit older, newest, clash) {
      :finish => return trail.finish()
      :retreat(dead_end) => @back_up(edit trail, dead_end)
      :decide(parameter) => Step { parameter, untried: @values_to_try(trail.draft, parameter) }
    }

    spec before = trail.draft.values
    pick = trail.push(step)
    clash = @clashes.conflict(trail.draft, pick)
    newest = @suspects_with(trail.draft.values, pick)
    proof @rules.change_is_covered(
      before, trail.draft.values, pick.parameter, older.rules, newest.rules,
    )
  }
}

// Adds the newest suspects to the older ones, and chooses a move. The clash is one that the last
// step ran into.
fn Solver.next_move(
  self,
  draft: Draft,
  edit older: Suspects,
  newest: Suspects,
  take clash: List<Term>?,
) -> Move {
  proved require is_row(@problem.sizes, draft.values) and draft.is_fixed.size == draft.values.size
  proved require @has_every_broken_among(draft.values, older, newest)
  proved require if clash is some(terms) { draft.settles(terms) and @problem.forbids(terms) }
  claim @has_every_broken(draft.values, older)
  claim result.is_valid(draft, @problem)
  claim if result is :finish { @problem.allows(draft.values) }
  claim never panics
  claim terminates

  // These also bring the suspects up to date, so both run whichever move is made.
  for_bans = @move_for_bans(draft, edit older.bans, newest.bans)
  for_rules = @move_for_rules(draft, edit older.rules, newest.rules)

  // The first of these that applies wins. Any dead end comes before a decision, and a ban comes
  // before a rule, since it usually leaves less choice than a count does.
  if take clash is some(dead_end) { return :retreat(dead_end) }
  if for_bans is :retreat(_) { return for_bans }
  if for_rules is :retreat(_) { return for_rules }
  if for_bans is :decide(parameter) { return @decide_within_budgets(draft, parameter) }
  if for_rules is :decide(parameter) { return @decide_within_budgets(draft, parameter) }
  :finish
}

// Decides the parameter, unless a budget that counts it is already overspent.
fn Solver.decide_within_budgets(self, draft: Draft, parameter: Size) -> Move {
  proved require is_row(@problem.sizes, draft.values) and draft.is_fixed.size == draft.values.size
  proved require parameter < draft.is_fixed.size and not draft.is_fixed[parameter]
  claim result.is_valid(draft, @problem) and result is not :finish
  claim never panics

  dead_end = @budgets.conflict(draft, parameter) else return :decide(parameter)
  :retreat(dead_end)
}

// Returns the move that the bans alone call for. It looks at the last suspects, and drops those
// that aren't broken. Of their free parameters it chooses the one with the fewest values left,
// which fails soonest if it fails.
fn Solver.move_for_bans(self, draft: Draft, edit suspects: List<Size>, newest: [Size]) -> Move {
  proved require is_row(@problem.sizes, draft.values) and draft.is_fixed.size == draft.values.size
  proved require @has_every_broken_ban(draft.values, suspects + newest)
  claim @has_every_broken_ban(draft.values, suspects)
  claim result.is_valid(draft, @problem)
  claim if result is :finish {
    every exclusion in @problem.exclusions { not shows(draft.values, exclusion) }
  }

  claim never panics

  suspects.extend(newest)
  if suspects.is_empty() { return :finish }

  // A dead end goes last, where it's seen before any more is decided.
  if newest.first_where(at => draft.has_all(@bans.all[at])) is some(at) { suspects.push(at) }

  var move = Move.finish, fewest = Int.max_value(), broken = List<Size>(), seen = List<Size>()
  broken.reserve(max_bans_compared)
  seen.reserve(max_bans_compared)

  // A parameter with one value left is forced, so nothing is gained by looking further.
  while fewest > 1 and broken.size < max_bans_compared {
    // No broken exclusion is dropped, so none is broken if both lists end up empty.
    invariant @has_every_broken_ban(draft.values, suspects + broken)
    invariant match move {
      :finish => broken.is_empty() and seen.is_empty() and fewest == Int.max_value()
      :retreat(_) => false
      :decide(parameter) => parameter < draft.is_fixed.size and not draft.is_fixed[parameter]
    }

    decreases suspects.size

    at = suspects.pop() else break
    if not has_picks(draft.values, @bans.all[at]) or broken.has(at) { continue }
    broken.push(at)
    if draft.has_all(@bans.all[at]) {
      move = :retreat(@bans.all[at].map(pick => Term.of(pick)))
      break
    }

    for done, pick in @bans.all[at] {
      invariant match move {
        :finish =>
          seen.is_empty() and fewest == Int.max_value() and draft.holds(@bans.all[at][..done])
        :retreat(_) => false
        :decide(parameter) => parameter < draft.is_fixed.size and not draft.is_fixed[parameter]
      }

      if draft.is_fixed[pick.parameter] or seen.has(pick.parameter) { continue }
      seen.push(pick.parameter)
      left = @values_left(draft, pick.parameter, fewest)
      if left < fewest {
        move = :decide(pick.parameter)
        fewest = left
      }
    }
  }

  broken.reverse()
  suspects.append(broken)
  move
}

// Returns the move that the rules alone call for, which is to mend their tightest breach.
fn Solver.move_for_rules(self, draft: Draft, edit suspects: List<Size>, newest: [Size]) -> Move {
  proved require is_row(@problem.sizes, draft.values) and draft.is_fixed.size == draft.values.size
  proved require @rules.has_every_broken(draft.values, suspects + newest)
  claim @rules.has_every_broken(draft.values, suspects)
  claim result.is_valid(draft, @problem)
  claim if result is :finish {
    every rule in @problem.rules { rule.allows(draft.values) }
  }

  claim never panics
  claim terminates

  breach = @rules.tightest_breach(draft, edit suspects, newest) else return :finish
  free = breach.first_where(term => not draft.is_fixed[term.parameter]) else return :retreat(breach)
  :decide(free.parameter)
}

// Undoes steps as far as the last one that's to blame for the conflict and has another value to
// try, and returns that step.
fn Solver.back_up(edit self, edit trail: Trail, take conflict: List<Term>) -> Step fails Conflict {
  proved require trail.problem == @problem
  proved require trail.draft.settles(conflict) and @problem.forbids(conflict)
  claim @problem == old @problem and trail.problem == @problem and trail.start == old trail.start
  claim @bans.all.size >= old @bans.all.size
  claim trail.draft.values == old trail.draft.values
  claim if succeeds {
    trail.can_take(result) and trail.work_with(result) <= (old trail).work_put_off()
  }

  claim if fails Conflict { picks } { trail.start.holds(picks) and @problem.rules_out(picks) }
  claim never panics
  claim terminates

  var is_from_deeper = false
  loop {
    invariant trail.draft.settles(conflict) and @problem.forbids(conflict)
    invariant trail.work_put_off() <= (old trail).work_put_off()
    decreases trail.depth()

    var step = trail.pop() else fail Conflict { picks: trail.draft.picks_for(conflict) }

    // If this parameter isn't to blame, its other values would fail in the same way.
    if conflict.all(term => term.parameter != step.parameter) { continue }
    spec tried = step
    step.blame(conflict)
    proof loses_no_option(@problem, trail.draft, tried, conflict, step)
    prove trail.has_room_for(step)

    if is_from_deeper { step.has_failed_deeper = true }
    if not step.untried.is_empty() { return step }

    prove @problem.forbids(step.blamed)

    // A conflict that one step finds is cheaper to find again than to check at every step.
    if step.has_failed_deeper and is_worth_learning(step.blamed) {
      @bans.add(trail.draft.picks_for(step.blamed))
    }

    conflict = step.blamed
    is_from_deeper = true
  }
}

// Whether the conflict names few enough parameters. Rules may blame many terms of the same one.
fn is_worth_learning(conflict: [Term]) -> Bool {
  var parameters = List<Size>()
  for term in conflict {
    parameters.push_unique(term.parameter)
    if parameters.size > max_learned_size { return false }
  }

  true
}

// Counts the values of a free parameter that wouldn't be a dead end at once, up to the limit.
fn Solver.values_left(self, draft: Draft, parameter: Size, limit: Int) -> Size {
  proved require is_row(@problem.sizes, draft.values) and draft.is_fixed.size == draft.values.size
  proved require parameter < @problem.sizes.size

  var count: Size = 0
  for value in 0..@problem.sizes[parameter] {
    if count >= limit { break }
    if not @is_dead_end(draft, Pick { parameter, value }) { count += 1 }
  }

  count
}

// Whether the pick would clash with a fixed value, or break a ban whose other picks are all fixed.
fn Solver.is_dead_end(self, draft: Draft, pick: Pick) -> Bool {
  proved require is_row(@problem.sizes, draft.values) and draft.is_fixed.size == draft.values.size
  proved require pick.parameter < @problem.sizes.size
    and pick.value < @problem.sizes[pick.parameter]
  claim never panics

  if @clashes.find(draft, pick) is not none { return true }
  for at in @bans.broken_with(draft.values, pick) {
    if @bans.all[at].all(other => other == pick or draft.has(other)) { return true }
  }

  false
}

// Returns all of a parameter's values, ending with the first of those that would break the fewest
// bans, and come closest to following the rules. Those that clash with a fixed value are tried
// last.
fn Solver.values_to_try(self, draft: Draft, parameter: Size) -> List<Size> {
  proved require is_row(@problem.sizes, draft.values) and draft.is_fixed.size == draft.values.size
  proved require parameter < @problem.sizes.size
  claim never panics
  claim every value: Size { result.has(value) == (value < @problem.sizes[parameter]) }

  costs = List.filled_by(@problem.sizes[parameter], value => {
    pick = Pick { parameter, value }
    if @clashes.find(draft, pick) is not none { return i128.max_value() }
    @bans.broken_with(draft.values, pick).size + @rules.excess_with(draft.values, pick)
  })

  var values = List.filled_by(costs.size, value => Size(value))
  values.sort_with((a, b) => costs[a] < costs[b])
  values.reverse()
  values
}

// The claims are written in these terms, which are never compiled.

// A retreat is from a real dead end, and only a free parameter is decided.
spec fn Move.is_valid(self, draft: Draft, problem: Problem) -> Bool {
  match self {
    :finish => true
    :retreat(dead_end) => draft.settles(dead_end) and problem.forbids(dead_end)
    :decide(parameter) => parameter < draft.is_fixed.size and not draft.is_fixed[parameter]
  }
}

// The suspects include every exclusion and rule that the row breaks.
spec fn Solver.has_every_broken(self, row: [Size], suspects: Suspects) -> Bool {
  @has_every_broken_ban(row, suspects.bans) and @rules.has_every_broken(row, suspects.rules)
}

// The same, for two lots of suspects together.
spec fn Solver.has_every_broken_among(
  self,
  row: [Size],
  older: Suspects,
  newest: Suspects,
) -> Bool {
  @has_every_broken_ban(row, older.bans + newest.bans)
    and @rules.has_every_broken(row, older.rules + newest.rules)
}

// The positions are of bans, and include every exclusion that the row breaks.
spec fn Solver.has_every_broken_ban(self, row: [Size], positions: [Size]) -> Bool {
  (every at in positions { at < @bans.all.size }) and every at, exclusion in @problem.exclusions {
    if shows(row, exclusion) {
      any each in positions { each == at }
    }
  }
}
