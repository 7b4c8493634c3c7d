// The parameters that a search has fixed so far. They're kept in a list and not on the stack, since
// one change can force a change in every other parameter.

import ./draft { Draft }
import ./problem { Pick, Problem, is_row }
import ./rule { Term, meets }

// What a search knows about one parameter. The values that it has tried in vain are impossible in a
// row that meets the blamed terms.
pub data Step {
  parameter: Size,

  // The next value to try is the last.
  untried: List<Size>,
  blamed: List<Term> = [],

  // Whether some value only failed after further steps.
  has_failed_deeper: Bool = false,
}

pub type Trail {
  pub readonly draft: Draft,
  steps: List<Step> = [],
  pub readonly problem: ProofOnly<Problem>,
  pub readonly start: ProofOnly<Draft>,
}
  claim is_row(@problem.sizes, @draft.values)
    and @draft.is_fixed.size == @draft.values.size
    and @start.is_fixed.size == @draft.values.size
    and @start.values.size == @draft.values.size

  // Each step has fixed another of the parameters that were free at the start.
  claim every parameter, is_fixed in @start.is_fixed {
    if is_fixed { @draft.values[parameter] == @start.values[parameter] }
  }
  claim every parameter, is_fixed in @draft.is_fixed {
    is_fixed == (@start.is_fixed[parameter] or any step in @steps { step.parameter == parameter })
  }
  claim every later, step in @steps {
    step.is_within(@problem.sizes)
      and not @start.is_fixed[step.parameter]
      and every at in 0..later { @steps[at].parameter != step.parameter }
  }

  // A step only blames what was fixed before it, and has lost sight of no value.
  claim every at, step in @steps {
    @draft.settles(step.blamed) and every later in at..@steps.size {
      every term in step.blamed { term.parameter != @steps[later].parameter }
    }
  }
  claim every step in @steps { step.is_trying(@problem, @draft) }

// Records a conflict that the step's last value led to, and drops the values that would lead to it
// too. Otherwise a count of 30 doses that can each be low or high would be refuted in 2^30 ways.
pub fn Step.blame(edit self, conflict: [Term]) {
  claim @follows_from(old self, conflict)
  claim never panics

  parameter = @parameter
  @blamed.reserve(conflict.size)
  for term in conflict {
    if term.parameter != parameter { @blamed.push_unique(term) }
  }

  // An exclusion only blames the value that was tried, so the others needn't be looked at.
  if conflict.any(term => term.parameter == parameter and term.is_one_value()) { return }
  @untried.retain(
    value => conflict.any(term => term.parameter == parameter and not term.admits(value))
  )
}

pub fn Trail.new(take draft: Draft, problem: ProofOnly<Problem>) -> Trail {
  proved require is_row(problem.sizes, draft.values) and draft.is_fixed.size == draft.values.size
  claim result.draft == old draft and result.start == old draft and result.problem == problem

  Trail { start: proof_only(draft), draft, problem }
}

// Fixes the step's parameter to its next value, and returns that pick.
pub fn Trail.push(edit self, take step: Step) -> Pick {
  proved require @can_take(step)
  claim @problem == old @problem and @start == old @start
  claim result.parameter < @draft.values.size and @draft.values[result.parameter] == result.value
  claim every parameter, value in @draft.values {
    parameter == result.parameter or value == (old @draft.values)[parameter]
  }

  claim @work_left() == (old self).work_with(old step) and @work_left() < (old self).work_left()
  claim never panics

  parameter = step.parameter
  value = step.untried.pop() else panic("a step is only taken while it has a value to try")
  @draft.values[parameter] = value
  @draft.is_fixed[parameter] = true
  @steps.push(step)
  Pick { parameter, value }
}

// Frees the last step's parameter, which keeps its value, and returns that step.
pub fn Trail.pop(edit self) -> Step? {
  claim @problem == old @problem and @start == old @start and @draft.values == old @draft.values
  claim if result is some(step) {
    @has_room_for(step)
      and step.is_trying(@problem, @draft)
      and @depth() < (old self).depth()
      and @work_with(step) == (old self).work_put_off()
      and every parameter, is_fixed in @draft.is_fixed {
        parameter == step.parameter or is_fixed == (old @draft.is_fixed)[parameter]
      }
  } else {
    @draft == old @draft and @draft.is_fixed == @start.is_fixed and @start.keeps(@draft)
  }

  step = try @steps.pop()
  @draft.is_fixed[step.parameter] = false
  step
}

// Returns the draft with the values that the search gave it, and with just what was fixed before.
pub fn Trail.finish(take self) -> Draft {
  claim result.values == (old self).draft.values and result.keeps((old self).start)
  claim result.is_fixed == (old self).start.is_fixed
  claim never panics
  claim terminates

  while @pop() is not none {
    decreases @depth()
  }

  @draft
}

// The claims are written in these terms, which are never compiled.

pub spec fn Step.is_within(self, sizes: [Size]) -> Bool {
  @parameter < sizes.size and every value in @untried { value < sizes[@parameter] }
}

// A legal row that meets the blamed terms has one of the untried values.
pub spec fn Step.has_every_option(self, problem: Problem) -> Bool {
  every row: List<Size> {
    if problem.allows(row) and meets(row, @blamed) {
      @parameter < row.size and @untried.has(row[@parameter])
    }
  }
}

// The same, except that it may have the draft's value.
pub spec fn Step.is_trying(self, problem: Problem, draft: Draft) -> Bool {
  @parameter < draft.values.size and every row: List<Size> {
    if problem.allows(row) and meets(row, @blamed) {
      @parameter < row.size
        and (row[@parameter] == draft.values[@parameter] or @untried.has(row[@parameter]))
    }
  }
}

// The earlier step now also blames the conflict's other parameters, and has only dropped values
// that the conflict admits.
pub spec fn Step.follows_from(self, earlier: Step, conflict: [Term]) -> Bool {
  @parameter == earlier.parameter
    and @untried.size <= earlier.untried.size
    and (every value in @untried { earlier.untried.has(value) })
    and (every value in earlier.untried {
      @untried.has(value)
        or every term in conflict { term.parameter != @parameter or term.admits(value) }
    })
    and every term: Term {
      @blamed.has(term)
        == (earlier.blamed.has(term) or (conflict.has(term) and term.parameter != @parameter))
    }
}

// Neither the value that was tried nor those that were dropped could have led to a legal row.
pub proof fn loses_no_option(
  problem: Problem,
  draft: Draft,
  tried: Step,
  conflict: [Term],
  step: Step,
) {
  require tried.is_trying(problem, draft), step.follows_from(tried, conflict)
  require meets(draft.values, conflict), problem.forbids(conflict)
  claim step.has_every_option(problem)
}

pub spec fn Trail.has_room_for(self, step: Step) -> Bool {
  step.is_within(@problem.sizes)
    and not @draft.is_fixed[step.parameter]
    and @draft.settles(step.blamed)
}

pub spec fn Trail.can_take(self, step: Step) -> Bool {
  @has_room_for(step) and step.untried.size > 0 and step.has_every_option(@problem)
}

pub spec fn Trail.depth(self) -> Int { @steps.size }

spec fn Trail.free_count(self) -> Int { @draft.is_fixed.count(is_fixed => not is_fixed) }

// A search ends because each step lowers this bound on the steps that are left.
pub spec fn Trail.work_left(self) -> Int { @work_put_off() + tree_size(@free_count()) }

// The bound for the values that the steps have yet to try.
pub spec fn Trail.work_put_off(self) -> Int { untried_work(@steps, @free_count()) }

// The bound once this step has been taken.
pub spec fn Trail.work_with(self, step: Step) -> Int {
  @work_put_off() + step.untried.size * tree_size(@free_count() - 1)
}

spec fn untried_work(steps: [Step], free_count: Int) -> Int {
  claim result >= 0

  last = steps.last() else return 0
  untried_work(steps[..steps.size - 1], free_count + 1) + last.untried.size * tree_size(free_count)
}

// No search of this many free parameters takes more steps, whatever their sizes.
spec fn tree_size(free_count: Int) -> Int {
  claim result >= 1
  decreases max(free_count, 0)

  if free_count <= 0 { 1 } else { 1 + (1 << 56) * tree_size(free_count - 1) }
}
