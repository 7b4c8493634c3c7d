// Finds that a count can't be met, by adding up what the rules and exclusions within it will take.
// Twelve kinds that each need a switch on leave no room under "at most 12" for two of one kind. A
// search that looks at one rule at a time only finds that by trying every way of meeting them.
//
// All that's found here is true, but not everything is found. The search decides the rest.

import ./draft { Draft }
import ./problem { Pick, Problem }
import ./rule { Rule, Term, meets }

// A legal row that meets the condition meets at least this many of the terms.
data Share { condition: List<Term> = [], terms: List<Term>, least: Size }

// A count's terms, split into shares and the rest. No legal row meets more than the most of them. A
// count's least is a budget too, for the terms that aren't met.
data Budget { shares: List<Share> = [], rest: List<Term>, most: Size }

// The position of a budget or a share, and its term for some parameter.
data Mention { at: Size, term: Term }

pub type Budgets {
  all: List<Budget>,

  // For each parameter, the budgets that count it.
  counting: List<List<Mention>>,
  pub readonly problem: ProofOnly<Problem>,
}

pub fn Budgets.new(problem: Problem) -> Budgets {
  claim result.problem == problem

  var all = problem.rules.flat_map(rule => budgets_of(rule))
  counting = mentions_by_parameter(problem.sizes.size, all.map(budget => budget.rest))
  if not all.is_empty() { split(edit all, problem) }
  Budgets { all, counting, problem: proof_only(problem) }
}

// If the fixed values overspend a budget that counts the parameter, returns some terms that they
// meet and no legal row does.
pub fn Budgets.conflict(self, draft: Draft, parameter: Size) -> List<Term>? {
  for mention in @counting[parameter] {
    budget = @all[mention.at]

    // Without shares, a budget says no more than its rule does.
    if not budget.shares.is_empty() and budget.spent(draft) > budget.most {
      return budget.rest.filter(term => draft.meets(term))
        + budget.shares.flat_map(share => share.causes(draft))
    }
  }

  none
}

// Returns the position of a budget that the fixed values have used up, and that the picks would add
// to.
pub fn Budgets.used_up(self, draft: Draft, picks: [Pick]) -> Size? {
  for pick in picks {
    for mention in @counting[pick.parameter] {
      budget = @all[mention.at]
      if mention.is_added_by(draft, pick) and budget.hits(draft) >= budget.most {
        return mention.at
      }
    }
  }

  none
}

// Whether fixing the picks would meet another term of the budget at this position.
pub fn Budgets.would_add(self, at: Size, draft: Draft, picks: [Pick]) -> Bool {
  picks.any(pick => {
    @counting[pick.parameter].any(mention => mention.at == at and mention.is_added_by(draft, pick))
  })
}

fn Mention.is_added_by(self, draft: Draft, pick: Pick) -> Bool {
  @term.admits(pick.value) and not draft.is_fixed[pick.parameter]
}

// Returns how many of the terms the fixed values meet.
fn Budget.hits(self, draft: Draft) -> Int {
  @rest.count(term => draft.meets(term))
    + @shares.sum(share => share.terms.count(term => draft.meets(term)))
}

// Returns how many of the terms a legal row with the draft's fixed values is sure to meet.
fn Budget.spent(self, draft: Draft) -> i128 {
  @rest.count(term => draft.meets(term)) + @shares.sum(share => i128(share.spent(draft)))
}

fn Share.spent(self, draft: Draft) -> Size {
  hits = @terms.count(term => draft.meets(term))
  if @condition.all(term => draft.meets(term)) { max(hits, @least) } else { hits }
}

// Returns the terms that make the draft spend that many.
fn Share.causes(self, draft: Draft) -> List<Term> {
  hits = @terms.filter(term => draft.meets(term))
  if hits.size <= @least and @condition.all(term => draft.meets(term)) { @condition } else { hits }
}

// Returns a budget for each of a count's limits, unless it has a condition.
fn budgets_of(rule: Rule) -> List<Budget> {
  var budgets = List<Budget>()
  if not rule.condition.is_empty() { return budgets }
  if rule.most < rule.counted.size { budgets.push(Budget { rest: rule.counted, most: rule.most }) }
  if rule.least > 0 {
    budgets.push(Budget { rest: negated(rule.counted), most: rule.counted.size - rule.least })
  }

  budgets
}

fn shares_of(rule: Rule) -> List<Share> {
  var shares = List<Share>()
  if rule.least > 0 {
    shares.push(Share.new(rule.condition, rule.counted, rule.least))
  }

  if rule.most < rule.counted.size {
    shares.push(Share.new(rule.condition, negated(rule.counted), rule.counted.size - rule.most))
  }

  shares
}

// If one term is enough, then so is failing the condition. That makes a need the same share as the
// exclusion that it stands for.
fn Share.new(condition: [Term], terms: [Term], least: Size) -> Share {
  if least == 1 { return Share { terms: negated(condition) + terms, least } }
  Share { condition, terms, least }
}

fn Share.excluding(picks: [Pick]) -> Share {
  Share { terms: picks.map(pick => Term.of(pick).negated()), least: 1 }
}

fn negated(terms: [Term]) -> List<Term> { terms.map(term => term.negated()) }

// Sets aside a share of each budget for each rule and exclusion within it. A term can only be in
// one, so where they overlap, the smallest gets it.
fn split(edit budgets: List<Budget>, problem: Problem) {
  var shares = problem.rules.flat_map(rule => shares_of(rule))
  shares.append(problem.exclusions.map(picks => Share.excluding(picks)))
  shares.sort_by(share => share.terms.size)

  naming = mentions_by_parameter(problem.sizes.size, shares.map(share => share.terms))
  for edit budget in budgets {
    nearby = budget.rest.flat_map(term => naming[term.parameter].map(mention => mention.at))
    for at in Set.of(nearby).keys().sorted() { budget.set_aside(shares[at], problem.sizes) }
  }
}

// Moves the terms that the wanted ones would spend out of the rest. A wanted term that spends none
// is a way to avoid paying, so the share only applies to the rows that don't meet it.
fn Budget.set_aside(edit self, wanted: Share, sizes: [Size]) {
  // This is a limit on the whole count, such as its own other one, and the budget can afford it.
  if wanted.terms.size >= @rest.size and wanted.least <= @most and @shares.is_empty() { return }

  var share = Share { condition: wanted.condition, terms: [], least: wanted.least }
  for term in wanted.terms {
    if @rest.find_where(counted => term.implies(counted, sizes)) is some(at) {
      share.terms.push(@rest.remove(at))
    } else {
      share.condition.push(term.negated())
    }
  }

  if not share.terms.is_empty() { @shares.push(share) }
}

// Returns, for each parameter, the lists that name it.
fn mentions_by_parameter(width: Size, lists: [List<Term>]) -> List<List<Mention>> {
  var mentions = List.filled(width, List<Mention>())
  for at, terms in lists {
    for term in terms { mentions[term.parameter].push(Mention { at, term }) }
  }

  mentions
}
