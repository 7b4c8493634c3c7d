// Works out what each pick rules out, by following the exclusions and needs that tie just two
// parameters. Without that, a search only finds that the ends of a chain clash by trying the values
// in between.
//
// All that's found here is true, but not everything is found. The search decides the rest, so the
// limits below can only cost time.

import ./draft { Draft }
import ./problem { Pick, Problem }
import ./rule { Term }

// A link takes two bytes for each pair of values, so a model with huge parameters goes without
// some.
const max_pairs = 1 << 24

// The picks share this much work, which is a second or two at most. Following every pick to the end
// of a very long chain would take quadratic time and memory. A pair of values counts as 1.
const max_work = 1 << 31
const work_per_link = 1000

// terms[parameter][value] has terms that no legal row with that pick meets.
pub type Clashes { terms: List<List<List<Term>>>, pub readonly problem: ProofOnly<Problem> }
  claim @terms.size == @problem.sizes.size and every parameter, lists in @terms {
    lists.size == @problem.sizes[parameter] and every value, terms in lists {
      every term in terms { @problem.separates(Pick { parameter, value }, term) }
    }
  }

type Links {
  // For each parameter, the values that an exclusion or a need rules out by themselves.
  is_excluded: List<List<Bool>>,

  // may_meet[from][to][b][a] is false only if no legal row has both from=a and to=b.
  may_meet: List<Map<Size, List<List<Bool>>>>,
  pairs: Int = 0,
  problem: ProofOnly<Problem>,
}

pub fn Clashes.new(problem: Problem) -> Clashes {
  claim result.problem == problem

  links = Links(problem)
  work = max_work / max(problem.sizes.sum(), 1)
  terms = List.filled_by(problem.sizes.size, parameter => {
    List.filled_by(
      problem.sizes[parameter],
      value => links.ruled_out_by(Pick { parameter, value }, work),
    )
  })

  Clashes { terms, problem: proof_only(problem) }
}

// Returns a term that the draft's fixed values would meet if they had the pick, and that no legal
// row with the pick meets.
pub fn Clashes.find(self, draft: Draft, pick: Pick) -> read Term? {
  @terms[pick.parameter][pick.value].first_where(term => {
    if term.parameter == pick.parameter { return term.admits(pick.value) }
    draft.is_fixed[term.parameter] and term.admits(draft.values[term.parameter])
  })
}

// Returns terms that no legal row meets, if the pick that the draft has fixed clashes with another.
pub fn Clashes.conflict(self, draft: Draft, pick: Pick) -> List<Term>? {
  term = try @find(draft, pick)
  [Term.of(pick), term]
}

fn Links.new(problem: Problem) -> Links {
  var links = Links {
    is_excluded: problem.sizes.map(size => List.filled(size, false)),
    may_meet: problem.sizes.map(_ => Map<Size, List<List<Bool>>>()),
    problem: proof_only(problem),
  }

  for exclusion in problem.exclusions {
    if exclusion is [only] { links.exclude(Term.of(only)) }
    if exclusion is [first, second] { links.separate(Term.of(first), Term.of(second)) }
  }

  for rule in problem.rules {
    if rule.least < rule.counted.size { continue }
    for needed in rule.counted {
      if rule.condition.is_empty() { links.exclude(needed.negated()) }
      if rule.condition is [condition] { links.separate(condition, needed.negated()) }
    }
  }

  links
}

// Records that no legal row meets the term.
fn Links.exclude(edit self, term: Term) {
  edit flags = @is_excluded[term.parameter]
  for value in term.values_below(flags.size) { flags[value] = true }
}

// Records that no legal row meets both terms.
fn Links.separate(edit self, first: Term, second: Term) {
  if first.parameter == second.parameter { return }
  if not @may_meet[first.parameter].has(second.parameter) {
    pairs = @is_excluded[first.parameter].size * @is_excluded[second.parameter].size
    if @pairs + pairs > max_pairs { return }
    @pairs += pairs
  }

  @block(first, second)
  @block(second, first)
}

fn Links.block(edit self, from: Term, to: Term) {
  from_size = @is_excluded[from.parameter].size
  to_size = @is_excluded[to.parameter].size
  edit link = @may_meet[from.parameter].get_or_insert_by(to.parameter, () => {
    List.filled(to_size, List.filled(from_size, true))
  })

  sources = from.values_below(from_size)
  for target in to.values_below(to_size) {
    for source in sources { link[target][source] = false }
  }
}

// Rules out each value that none of the values left to a linked parameter can go with, until there
// are no more or the work is used up.
fn Links.ruled_out_by(self, pick: Pick, work: Int) -> List<Term> {
  if @is_excluded[pick.parameter][pick.value] { return [Term.of(pick)] }
  var is_out = Map<Size, List<Bool>>(), work_left = work

  // These are the parameters that have lost values, each with those that it had left.
  var narrowed = Deque<(Size, List<Size>)>()
  narrowed.push_back((pick.parameter, [pick.value]))
  while work_left > 0 {
    decreases work_left

    (from, sources) = narrowed.pop_front() else break
    work_left -= 1
    for to, link in @may_meet[from] {
      if work_left <= 0 { break }
      if to == pick.parameter { continue }
      work_left -= work_per_link + sources.size * link.size

      edit flags = is_out.get_or_insert_by(to, () => @is_excluded[to])
      var has_lost = false
      for value, edit flag in flags {
        if not flag and not sources.any(source => link[value][source]) {
          flag = true
          has_lost = true
        }
      }

      if not has_lost { continue }
      left = List.filled_by(flags.size, value => Size(value)).filter(value => not flags[value])
      if left.is_empty() { return [Term.of(pick)] }
      narrowed.push_back((to, left))
    }
  }

  is_out
    .filter((parameter, flags) => flags != @is_excluded[parameter])
    .map((parameter, flags) => Term { parameter, values: :several(Frozen.of(flags)) })
}
