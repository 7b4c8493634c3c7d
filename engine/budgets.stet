// Finds that a count can't be met, by adding up what the rules and exclusions within it will take.
// Twelve kinds that each need a switch on leave no room under "at most 12" for two of one kind. A
// search that looks at one rule at a time only finds that by trying every way of meeting them.
//
// All that's found here is true, but not everything is found. The search decides the rest.

import ./draft { Draft }
import ./problem { Pick, Problem, is_row, shows }
import ./rule { Rule, Term, meets }

// A legal row that meets the condition meets at least this many of the terms.
data Share { condition: List<Term> = [], terms: List<Term>, least: Size }

// A count's terms, split into shares and the rest. No legal row meets more than the most of them. A
// count's least is a budget too, for the terms that aren't met.
data Budget { shares: List<Share> = [], rest: List<Term>, most: Size }

pub type BudgetId { at: Size }

// A term, and the position of the budget or the share that it's in.
data IndexedTerm { at: Size, term: Term }

pub type Budgets {
  all: List<Budget>,

  // For each parameter, the budgets that count it.
  counting: List<List<IndexedTerm>>,
  pub readonly problem: ProofOnly<Problem>,
}
  claim every budget in @all { budget.holds_in(@problem) }
  claim @counting.size == @problem.sizes.size and are_below(@counting, @all.size)

pub fn Budgets.new(problem: Problem) -> Budgets {
  proved require problem.is_well_formed()
  claim result.problem == problem

  var all = problem.rules.flat_map(rule => budgets_of(rule, problem))
  counting = index_by_parameter(problem.sizes.size, all.map(budget => budget.rest))
  if not all.is_empty() { split(edit all, problem) }
  Budgets { all, counting, problem: proof_only(problem) }
}

// If the fixed values overspend a budget that counts the parameter, returns some terms that they
// meet and no legal row does.
pub fn Budgets.conflict(self, draft: Draft, parameter: Size) -> List<Term>? {
  proved require is_row(@problem.sizes, draft.values) and draft.is_fixed.size == draft.values.size
  proved require parameter < @problem.sizes.size
  claim never panics
  claim if result is some(terms) { draft.settles(terms) and @problem.forbids(terms) }

  for entry in @counting[parameter] {
    budget = @all[entry.at]

    // Without shares, a budget says no more than its rule does.
    if not budget.shares.is_empty() and budget.spent(draft) > budget.most {
      return budget.causes(draft)
    }
  }

  none
}

// Returns a budget that the fixed values have used up, and that the picks would add to.
pub fn Budgets.used_up(self, draft: Draft, picks: [Pick]) -> BudgetId? {
  for pick in picks {
    for entry in @counting[pick.parameter] {
      budget = @all[entry.at]
      if entry.is_added_by(draft, pick) and budget.hits(draft) >= budget.most {
        return BudgetId { at: entry.at }
      }
    }
  }

  none
}

// Whether fixing the picks would meet another term of the budget.
pub fn Budgets.would_add(self, budget: BudgetId, draft: Draft, picks: [Pick]) -> Bool {
  picks.any(pick => {
    @counting[pick.parameter].any(entry => entry.at == budget.at and entry.is_added_by(draft, pick))
  })
}

fn IndexedTerm.is_added_by(self, draft: Draft, pick: Pick) -> Bool {
  @term.admits(pick.value) and not draft.is_fixed[pick.parameter]
}

// Returns how many of the terms the fixed values meet.
fn Budget.hits(self, draft: Draft) -> Int {
  @rest.count(term => draft.guarantees(term))
    + @shares.sum(share => share.terms.count(term => draft.guarantees(term)))
}

// Returns how many of the terms a legal row with the draft's fixed values is sure to meet.
fn Budget.spent(self, draft: Draft) -> i128 {
  proved require draft.is_fixed.size == draft.values.size and @fits(draft.values.size)
  claim never panics
  claim result == @sure_hits(draft)

  @rest.count(term => draft.guarantees(term)) + @shares.sum(share => i128(share.spent(draft)))
}

fn Share.spent(self, draft: Draft) -> Size {
  proved require draft.is_fixed.size == draft.values.size and @fits(draft.values.size)
  claim never panics
  claim result == @sure_hits(draft)

  hits = @terms.count(term => draft.guarantees(term))
  if @condition.all(term => draft.guarantees(term)) { max(hits, @least) } else { hits }
}

// Returns the terms that make the draft spend that many.
fn Budget.causes(self, draft: Draft) -> List<Term> {
  proved require draft.is_fixed.size == draft.values.size and @fits(draft.values.size)
  claim never panics
  claim draft.settles(result)
  claim every row: List<Size> {
    if meets(row, result) and every share in @shares { share.allows(row) } {
      @hits_in(row) >= @sure_hits(draft)
    }
  }

  var causes = met_terms(draft, @rest)
  for done, share in @shares {
    invariant every row: List<Size> {
      if meets(row, causes) and every each in @shares { each.allows(row) } {
        hit_count(row, @rest) + @shares[..done].sum(each => hit_count(row, each.terms))
          >= fixed_count(draft, @rest) + @shares[..done].sum(each => each.sure_hits(draft))
      }
    }

    causes.append(share.causes(draft))
  }

  causes
}

fn met_terms(draft: Draft, terms: [Term]) -> List<Term> {
  proved require draft.is_fixed.size == draft.values.size and are_within(terms, draft.values.size)
  claim never panics
  claim draft.settles(result) and result.size == fixed_count(draft, terms)
  claim every row: List<Size> {
    if meets(row, result) { hit_count(row, terms) >= result.size }
  }

  terms.filter(term => draft.guarantees(term))
}

fn Share.causes(self, draft: Draft) -> List<Term> {
  proved require draft.is_fixed.size == draft.values.size and @fits(draft.values.size)
  claim never panics
  claim draft.settles(result)
  claim every row: List<Size> {
    if meets(row, result) and @allows(row) { hit_count(row, @terms) >= @sure_hits(draft) }
  }

  hits = met_terms(draft, @terms)
  if hits.size <= @least and @condition.all(term => draft.guarantees(term)) {
    @condition
  } else {
    hits
  }
}

// Returns a budget for each of a count's limits, unless it has a condition.
fn budgets_of(rule: Rule, problem: Problem) -> List<Budget> {
  proved require rule.fits(problem.sizes.size) and problem.rules.has(rule)
  claim every budget in result { budget.holds_in(problem) }

  var budgets = List<Budget>()
  if not rule.condition.is_empty() { return budgets }
  if rule.has_most() { budgets.push(Budget.of(rule)) }
  if rule.has_least() { budgets.push(Budget.of(turned_around(rule))) }
  budgets
}

// Returns a share for each of a rule's limits.
fn shares_of(rule: Rule, problem: Problem) -> List<Share> {
  proved require rule.fits(problem.sizes.size) and problem.rules.has(rule)
  claim every share in result { share.holds_in(problem) }

  var shares = List<Share>()
  if rule.has_least() { shares.push(Share.of(rule)) }
  if rule.has_most() { shares.push(Share.of(turned_around(rule))) }
  shares
}

// Returns the same rule, worded as a count of the terms that aren't met. That turns its least into
// a most, which a budget needs, and its most into a least, which a share needs.
fn turned_around(rule: Rule) -> Rule {
  claim every width: Int { result.fits(width) == rule.fits(width) }
  claim result.condition == rule.condition
  claim every row: List<Size> {
    if rule.fits(row.size) { result.allows(row) == rule.allows(row) }
  }

  size = rule.counted.size
  Rule {
    condition: rule.condition,
    counted: negated(rule.counted),
    least: max(size - rule.most, 0),
    most: size - rule.least,
  }
}

// Returns the budget for a rule's most.
fn Budget.of(rule: Rule) -> Budget { Budget { rest: rule.counted, most: rule.most } }

// Returns the share for a rule's least. If one term is enough, then so is failing the condition.
// That makes a need the same share as the exclusion that it stands for.
fn Share.of(rule: Rule) -> Share {
  claim every width: Int {
    if rule.fits(width) { result.fits(width) }
  }

  claim every row: List<Size> {
    if are_within(rule.condition, row.size)
        and (not meets(row, rule.condition) or hit_count(row, rule.counted) >= rule.least) {
      result.allows(row)
    }
  }

  if rule.least == 1 {
    return Share { terms: negated(rule.condition) + rule.counted, least: 1 }
  }

  Share { condition: rule.condition, terms: rule.counted, least: rule.least }
}

fn Share.excluding(picks: [Pick], problem: Problem) -> Share {
  proved require problem.rules_out(picks)
    and every pick in picks { pick.parameter < problem.sizes.size }
  claim result.holds_in(problem)

  Share { terms: picks.map(pick => Term.of(pick).negated()), least: 1 }
}

fn negated(terms: [Term]) -> List<Term> {
  claim every width: Int { are_within(result, width) == are_within(terms, width) }
  claim every row: List<Size> {
    if are_within(terms, row.size) { hit_count(row, result) + hit_count(row, terms) == terms.size }
  }

  terms.map(term => term.negated())
}

// Sets aside a share of each budget for each rule and exclusion within it. A term can only be in
// one, so where they overlap, the smallest gets it.
fn split(edit budgets: List<Budget>, problem: Problem) {
  proved require problem.is_well_formed() and every budget in budgets { budget.holds_in(problem) }
  claim budgets.size == old budgets.size and every budget in budgets { budget.holds_in(problem) }

  shares = smallest_shares_first(problem)
  naming = index_by_parameter(problem.sizes.size, shares.map(share => share.terms))
  for edit budget in budgets {
    nearby = budget.rest.flat_map(term => naming[term.parameter].map(entry => entry.at))
    for at in Set.of(nearby).keys().sorted() { budget.set_aside(shares[at], problem) }
  }
}

fn smallest_shares_first(problem: Problem) -> List<Share> {
  proved require problem.is_well_formed()
  claim every share in result { share.holds_in(problem) }

  var shares = List<Share>()
  for rule in problem.rules { shares.append(shares_of(rule, problem)) }
  for picks in problem.exclusions { shares.push(Share.excluding(picks, problem)) }
  shares.sort_by(share => share.terms.size)
  shares
}

// Moves the terms that the wanted ones would spend out of the rest. A wanted term that spends none
// is a way to avoid paying, so the share only applies to the rows that don't meet it.
fn Budget.set_aside(edit self, wanted: Share, problem: Problem) {
  proved require @holds_in(problem) and wanted.holds_in(problem)
  claim @holds_in(problem)

  // This is a limit on the whole count, such as its own other one, and the budget can afford it.
  if wanted.terms.size >= @rest.size and wanted.least <= @most and @shares.is_empty() { return }

  var share = Share { condition: wanted.condition, terms: [], least: wanted.least }
  for done, term in wanted.terms {
    invariant are_within(@rest, problem.sizes.size) and share.fits(problem.sizes.size)
    invariant every row: List<Size> {
      hit_count(row, @rest) + hit_count(row, share.terms) == hit_count(row, old @rest)
    }

    invariant every row: List<Size> {
      if problem.allows(row) and meets(row, share.condition) {
        meets(row, wanted.condition)
          and hit_count(row, share.terms) >= hit_count(row, wanted.terms[..done])
      }
    }

    if @rest.find_where(counted => term.implies(counted, problem.sizes)) is some(at) {
      share.terms.push(@rest.remove(at))
    } else {
      share.condition.push(term.negated())
    }
  }

  if not share.terms.is_empty() { @shares.push(share) }
}

// Returns, for each parameter, the lists' terms for it.
fn index_by_parameter(width: Size, lists: [List<Term>]) -> List<List<IndexedTerm>> {
  claim result.size == width and are_below(result, lists.size)

  var index = List.filled(width, List<IndexedTerm>())
  for at, terms in lists {
    for term in terms { index[term.parameter].push(IndexedTerm { at, term }) }
  }

  index
}

// The claims are written in these terms, which are never compiled.

spec fn hit_count(row: [Size], terms: [Term]) -> Int { terms.count(term => term.is_met(row)) }

spec fn fixed_count(draft: Draft, terms: [Term]) -> Int {
  terms.count(term => draft.is_fixed.get(term.parameter) == true and term.is_met(draft.values))
}

spec fn are_within(terms: [Term], width: Int) -> Bool {
  every term in terms { term.parameter < width }
}

spec fn are_below(lists: [List<IndexedTerm>], count: Int) -> Bool {
  every entries in lists {
    every entry in entries { entry.at < count }
  }
}

spec fn Share.fits(self, width: Int) -> Bool {
  are_within(@condition, width) and are_within(@terms, width)
}

spec fn Share.allows(self, row: [Size]) -> Bool {
  if meets(row, @condition) { hit_count(row, @terms) >= @least }
}

spec fn Share.sure_hits(self, draft: Draft) -> Int {
  if draft.settles(@condition) {
    max(fixed_count(draft, @terms), @least)
  } else {
    fixed_count(draft, @terms)
  }
}

// Every legal row pays the share.
spec fn Share.holds_in(self, problem: Problem) -> Bool {
  @fits(problem.sizes.size) and every row: List<Size> {
    if problem.allows(row) { @allows(row) }
  }
}

spec fn Budget.fits(self, width: Int) -> Bool {
  are_within(@rest, width) and every share in @shares { share.fits(width) }
}

spec fn Budget.hits_in(self, row: [Size]) -> Int {
  hit_count(row, @rest) + @shares.sum(share => hit_count(row, share.terms))
}

spec fn Budget.sure_hits(self, draft: Draft) -> Int {
  fixed_count(draft, @rest) + @shares.sum(share => share.sure_hits(draft))
}

// Every legal row pays each share, and keeps to the budget.
spec fn Budget.holds_in(self, problem: Problem) -> Bool {
  are_within(@rest, problem.sizes.size)
    and (every share in @shares { share.holds_in(problem) })
    and every row: List<Size> {
      if problem.allows(row) { @hits_in(row) <= @most }
    }
}
