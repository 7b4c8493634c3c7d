// A need or a count, as the engine sees it.

import ./draft { Draft }
import ./problem { Pick, is_row }

// Says that a parameter has one of some values, or with is_negated that it has none of them.
pub data Term { parameter: Size, values: Values, is_negated: Bool = false }

// Most terms have one value, which is quicker to test than several. Those have a flag for each
// value up to their last.
pub type Values = one(Size) | several(Frozen<List<Bool>>)

// A row that meets all of the condition's terms has to meet from least to most of the counted ones.
// A need is a rule whose least is all of them. Neither list names a parameter twice.
pub data Rule { condition: List<Term>, counted: List<Term>, least: Size, most: Int }
  where counted.size > 0 and least <= counted.size and least <= most

pub fn Term.among(parameter: Size, values: Set<Size>) -> Term {
  claim result.parameter == parameter
  claim every value: Size { result.admits(value) == values.has(value) }

  last = values.keys().max() else panic("a term has a value")
  if values.size == 1 { return Term { parameter, values: :one(last) } }
  Term {
    parameter,
    values: :several(Frozen.of(List.filled_by(last + 1, value => values.has(value)))),
  }
}

pub fn Term.of(pick: Pick) -> Term { Term { parameter: pick.parameter, values: :one(pick.value) } }

pub fn Term.is_one_value(self) -> Bool { @values is :one(_) and not @is_negated }

pub fn Term.admits(self, value: Size) -> Bool {
  is_listed = match @values {
    :one(only) => value == only
    :several(flags) => value < flags.value.size and flags.value[value]
  }

  is_listed != @is_negated
}

pub fn Term.negated(self) -> Term { Term { ..self, is_negated: not @is_negated } }

// Whether every row that meets this term meets the other.
pub fn Term.implies(self, other: Term, sizes: [Size]) -> Bool {
  claim every row: List<Size> {
    if result and is_row(sizes, row) and @is_met(row) { other.is_met(row) }
  }

  if @parameter != other.parameter { return false }
  for value in 0..sizes[@parameter] {
    if @admits(value) and not other.admits(value) { return false }
  }

  true
}

// Returns the values that the term admits, of a parameter that has this many.
pub fn Term.values_below(self, size: Size) -> List<Size> {
  claim every value: Size { result.has(value) == (value < size and @admits(value)) }

  if @values is :one(only) and not @is_negated and only < size { return [only] }
  List.filled_by(size, value => Size(value)).filter(value => @admits(value))
}

pub fn Rule.has_least(self) -> Bool { @least > 0 }

pub fn Rule.has_most(self) -> Bool { @most < @counted.size }

pub fn Rule.names(self, parameter: Size) -> Bool {
  @condition.any(term => term.parameter == parameter)
    or @counted.any(term => term.parameter == parameter)
}

// Returns how far outside the rule's range the row would be if it had the pick.
pub fn Rule.excess_with(self, row: [Size], pick: Pick) -> Size {
  proved require @fits(row.size)
  claim never panics

  if not @condition.all(term => term.is_met_with(row, pick)) { return 0 }
  hits = @counted.count(term => term.is_met_with(row, pick))
  if hits > @most { hits - @most } else if hits < @least { @least - hits } else { 0 }
}

fn Term.is_met_with(self, row: [Size], pick: Pick) -> Bool {
  @admits(if @parameter == pick.parameter { pick.value } else { row[@parameter] })
}

// If the draft's values break the rule, returns some terms that they meet, and that no row can meet
// without breaking it. That's one of the exclusions that the rule stands for, made only when it's
// needed. As few of its parameters as possible are free, so none is if the draft is a dead end.
pub fn Rule.breach(self, draft: Draft) -> List<Term>? {
  proved require @fits(draft.values.size) and draft.is_fixed.size == draft.values.size
  claim never panics
  claim (result is none) == @allows(draft.values)
  claim if result is some(terms) { meets(draft.values, terms) and @forbids(terms) }

  if not @condition.all(term => term.admits(draft.values[term.parameter])) { return none }
  hits = @counted.count(term => term.admits(draft.values[term.parameter]))
  if @least <= hits <= @most { return none }

  // The offenders are the terms that are met if there are too many, and otherwise those that
  // aren't. The surplus is how many can be left out, with the rule still broken by the others.
  is_over = hits > @most
  surplus = if is_over { hits - @most - 1 } else { @least - hits - 1 }
  free = @counted.count(term => {
    not draft.is_fixed[term.parameter] and term.admits(draft.values[term.parameter]) == is_over
  })

  var terms = copy @condition
  var free_to_skip = min(surplus, free), fixed_to_skip = surplus - free_to_skip
  for done, term in @counted {
    invariant meets(draft.values, terms) and @condition.is_prefix_of(terms)
    invariant 0 <= free_to_skip and 0 <= fixed_to_skip and free_to_skip + fixed_to_skip <= surplus
    invariant terms.size <= @condition.size + done

    // Only the skipped offenders can be otherwise in a row that meets the terms.
    invariant every row: List<Size> {
      if meets(row, terms) {
        @counted[..done].count(each => each.is_met(row) == is_over)
          >= @counted[..done].count(each => each.is_met(draft.values) == is_over)
            - (surplus - free_to_skip - fixed_to_skip)
      }
    }

    if term.admits(draft.values[term.parameter]) != is_over { continue }
    is_fixed = draft.is_fixed[term.parameter]
    if is_fixed and fixed_to_skip > 0 {
      fixed_to_skip -= 1
    } else if not is_fixed and free_to_skip > 0 {
      free_to_skip -= 1
    } else {
      // The draft has to meet each term that's returned, so an unmet one goes in negated.
      terms.push(if is_over { term } else { term.negated() })
    }
  }

  terms
}

// The claims are written in these terms, which are never compiled.

pub spec fn Term.is_met(self, row: [Size]) -> Bool {
  @parameter < row.size and @admits(row[@parameter])
}

pub spec fn meets(row: [Size], terms: [Term]) -> Bool {
  every term in terms { term.is_met(row) }
}

// The rule only names parameters that a row of this size has.
pub spec fn Rule.fits(self, width: Int) -> Bool {
  (every term in @condition { term.parameter < width })
    and every term in @counted { term.parameter < width }
}

// No row that meets the terms follows the rule.
pub spec fn Rule.forbids(self, terms: [Term]) -> Bool {
  every row: List<Size> { not (@allows(row) and meets(row, terms)) }
}

pub spec fn Rule.allows(self, row: [Size]) -> Bool {
  if meets(row, @condition) { @least <= @counted.count(term => term.is_met(row)) <= @most }
}
