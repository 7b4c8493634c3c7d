// Works out what each pick rules out, by following the exclusions and needs that tie just two
// parameters. Without that, a search only finds that the ends of a chain clash by trying the values
// in between.
//
// All that's found here is true, but not everything is found. The search decides the rest, so the
// limits below can only cost time.

import ./draft { Draft }
import ./problem { Pick, Problem, is_row, shows }
import ./rule { Term }

// A link takes two bytes for each pair of values, so a model with huge parameters goes without
// some.
const max_pairs = 1 << 24

// The picks share this much work, which is a second or two at most. Following every pick to the end
// of a very long chain would take quadratic time and memory. A pair of values counts as 1.
const max_work = 1 << 31
const work_per_link = 1000

// terms[parameter][value] has terms that no legal row with that pick meets. A pick that's
// impossible by itself has just its own term, so it clashes with itself, whatever else is fixed.
pub type Clashes { terms: List<List<List<Term>>>, pub readonly problem: ProofOnly<Problem> }
  claim @terms.size == @problem.sizes.size and every parameter, lists in @terms {
    lists.size == @problem.sizes[parameter] and every value, terms in lists {
      every term in terms { @problem.separates(Pick { parameter, value }, term) }
    }
  }

type Links {
  // For each parameter, the values that an exclusion or a need rules out by themselves.
  is_excluded: List<List<Bool>>,

  // may_meet[from][to][b][a] is false only if no legal row has both from=a and to=b.
  may_meet: List<Map<Size, List<List<Bool>>>>,
  pairs: Int = 0,
  problem: ProofOnly<Problem>,
}
  claim @is_excluded.size == @problem.sizes.size and @may_meet.size == @problem.sizes.size
  claim every parameter, flags in @is_excluded { are_out(@problem, [], parameter, flags) }
  claim every from, links in @may_meet {
    every to, link in links { is_link(@problem, from, to, link) }
  }

pub fn Clashes.new(problem: Problem) -> Clashes {
  claim result.problem == problem

  links = Links(problem)
  work = max_work / max(problem.sizes.sum(), 1)
  terms = List.filled_by(problem.sizes.size, parameter => {
    List.filled_by(
      problem.sizes[parameter],
      value => links.ruled_out_by(Pick { parameter, value }, work),
    )
  })

  Clashes { terms, problem: proof_only(problem) }
}

// Returns a term that the draft's fixed values would meet if they had the pick, and that no legal
// row with the pick meets.
pub fn Clashes.find(self, draft: Draft, pick: Pick) -> read Term? {
  proved require is_row(@problem.sizes, draft.values) and draft.is_fixed.size == draft.values.size
  proved require pick.parameter < @problem.sizes.size
    and pick.value < @problem.sizes[pick.parameter]
  claim never panics
  claim if result is some(term) {
    @problem.separates(pick, term) and if draft.holds_pick(pick) { draft.settles([term]) }
  }

  @terms[pick.parameter][pick.value].first_where(term => {
    // This is a pick that clashes with itself, which the draft may not have fixed yet.
    if term.parameter == pick.parameter { return term.admits(pick.value) }
    draft.guarantees(term)
  })
}

// Returns terms that no legal row meets, if the pick that the draft has fixed clashes with another,
// or with itself.
pub fn Clashes.conflict(self, draft: Draft, pick: Pick) -> List<Term>? {
  proved require is_row(@problem.sizes, draft.values) and draft.is_fixed.size == draft.values.size
  proved require draft.holds_pick(pick)
  claim never panics
  claim if result is some(terms) { draft.settles(terms) and @problem.forbids(terms) }

  term = try @find(draft, pick)
  [Term.of(pick), term]
}

fn Links.new(problem: Problem) -> Links {
  claim result.problem == problem

  var links = Links {
    is_excluded: problem.sizes.map(size => List.filled(size, false)),
    may_meet: problem.sizes.map(_ => Map<Size, List<List<Bool>>>()),
    problem: proof_only(problem),
  }

  for exclusion in problem.exclusions {
    if exclusion is [only] { links.exclude(Term.of(only)) }
    if exclusion is [first, second] { links.separate(Term.of(first), Term.of(second)) }
  }

  for rule in problem.rules {
    // A rule that needs all of its terms is a separate need for each. Other rules let one term make
    // up for another, so they're left to the search. So is a condition of several terms, which ties
    // more than two parameters.
    if rule.least < rule.counted.size { continue }
    for needed in rule.counted {
      if rule.condition.is_empty() { links.exclude(needed.negated()) }
      if rule.condition is [condition] { links.separate(condition, needed.negated()) }
    }
  }

  links
}

// Records that no legal row meets the term.
fn Links.exclude(edit self, term: Term) {
  proved require @problem.forbids([term])
  claim @problem == old @problem

  edit flags = @is_excluded[term.parameter]
  for value in term.values_below(flags.size) { flags[value] = true }
}

// Records that no legal row meets both terms.
fn Links.separate(edit self, first: Term, second: Term) {
  proved require @problem.forbids([first, second])
  claim @problem == old @problem

  if first.parameter == second.parameter { return }
  if not @may_meet[first.parameter].has(second.parameter) {
    pairs = @is_excluded[first.parameter].size * @is_excluded[second.parameter].size
    if @pairs + pairs > max_pairs { return }
    @pairs += pairs
  }

  @block(first, second)
  @block(second, first)
}

fn Links.block(edit self, from: Term, to: Term) {
  proved require @problem.forbids([from, to])
  claim @problem == old @problem

  from_size = @is_excluded[from.parameter].size
  to_size = @is_excluded[to.parameter].size
  edit link = @may_meet[from.parameter].get_or_insert_by(to.parameter, () => {
    List.filled(to_size, List.filled(from_size, true))
  })

  sources = from.values_below(from_size)
  for target in to.values_below(to_size) {
    for source in sources { link[target][source] = false }
  }
}

// Rules out each value that none of the values left to a linked parameter can go with, until there
// are no more or the work is used up.
fn Links.ruled_out_by(self, pick: Pick, work: Int) -> List<Term> {
  claim every term in result { @problem.separates(pick, term) }

  if @is_excluded[pick.parameter][pick.value] { return clash_with_itself(pick) }
  var is_out = Map<Size, List<Bool>>(), work_left = work

  // These are the parameters that have lost values, each with those that it had left.
  var narrowed = Deque<(Size, List<Size>)>()
  narrowed.push_back((pick.parameter, [pick.value]))
  while work_left > 0 {
    invariant every parameter, flags in is_out { are_out(@problem, [pick], parameter, flags) }
    invariant every each in narrowed { are_left(@problem, pick, each.0, each.1) }
    decreases max(work_left, 0)

    (from, sources) = narrowed.pop_front() else break
    work_left -= 1
    for to, link in @may_meet[from] {
      invariant every parameter, flags in is_out { are_out(@problem, [pick], parameter, flags) }
      invariant every each in narrowed { are_left(@problem, pick, each.0, each.1) }

      if work_left <= 0 { break }
      if to == pick.parameter { continue }
      work_left -= work_per_link + sources.size * link.size

      edit flags = is_out.get_or_insert_by(to, () => @is_excluded[to])
      if not rule_out_unmatched(edit flags, link, sources) { continue }
      left = values_left(flags)
      prove are_out(@problem, [pick], to, flags)
      prove are_left(@problem, pick, to, left)
      if left.is_empty() { return clash_with_itself(pick) }
      narrowed.push_back((to, left))
    }
  }

  var terms = List<Term>()
  for parameter, flags in is_out {
    invariant every each in terms { @problem.separates(pick, each) }

    if flags == @is_excluded[parameter] { continue }
    term = Term { parameter, values: :several(Frozen.of(copy flags)) }
    prove are_out(@problem, [pick], parameter, flags)
    prove @problem.separates(pick, term)
    terms.push(term)
  }

  terms
}

// Returns the terms that Clashes keeps for a pick that no legal row has.
fn clash_with_itself(pick: Pick) -> List<Term> { [Term.of(pick)] }

fn values_left(is_out: [Bool]) -> List<Size> {
  claim every value, flag in is_out { flag or result.has(Size(value)) }

  List.filled_by(is_out.size, value => Size(value)).filter(value => not is_out[value])
}

// Flags each value that can't go with any of the sources, and returns whether any of those is new.
fn rule_out_unmatched(edit is_out: List<Bool>, link: [List<Bool>], sources: [Size]) -> Bool {
  claim is_out.size == old is_out.size
  claim every value, flag in is_out {
    if flag and not (old is_out)[value] {
      every source in sources { value < link.size and link[value].get(source) == false }
    }
  }

  var has_lost = false
  for value, edit flag in is_out {
    if not flag and not sources.any(source => link[value][source]) {
      flag = true
      has_lost = true
    }
  }

  has_lost
}

// The claims are written in these terms, which are never compiled.

// There's a flag for each of the parameter's values, and no legal row with the picks has one that's
// set.
spec fn are_out(problem: Problem, picks: [Pick], parameter: Int, flags: [Bool]) -> Bool {
  0 <= parameter < problem.sizes.size
    and flags.size == problem.sizes[parameter]
    and every row: List<Size> {
      if problem.allows(row) and shows(row, picks) { not flags[row[parameter]] }
    }
}

// Each legal row with the pick has one of these values of the parameter.
spec fn are_left(problem: Problem, pick: Pick, parameter: Size, values: [Size]) -> Bool {
  parameter < problem.sizes.size and every row: List<Size> {
    if problem.allows(row) and shows(row, [pick]) { values.has(row[parameter]) }
  }
}

// The link allows each pair of values that a legal row has.
spec fn is_link(problem: Problem, from: Int, to: Size, link: [List<Bool>]) -> Bool {
  0 <= from < problem.sizes.size and to < problem.sizes.size and every row: List<Size> {
    if problem.allows(row) {
      row[to] < link.size and row[from] < link[row[to]].size and link[row[to]][row[from]]
    }
  }
}
