// A need or a count, as the engine sees it.

import ./draft { Draft }
import ./problem { Pick }

// Says that a parameter has one of some values, or with is_negated that it has none of them.
pub data Term { parameter: Size, values: Values, is_negated: Bool = false }

// Most terms have one value, which is quicker to test than a set.
pub type Values = one(Size) | several(Frozen<Set<Size>>)

// A row that meets all of the condition's terms has to meet from least to most of the counted ones.
// A need is a rule whose least is all of them. Neither list names a parameter twice.
pub data Rule { condition: List<Term>, counted: List<Term>, least: Size, most: Int }
  where counted.size > 0 and least <= counted.size and least <= most

pub fn Term.among(parameter: Size, values: Set<Size>) -> Term {
  Term {
    parameter,
    values: if values.size == 1 { :one(values.key_at(0)) } else { :several(Frozen.of(values)) },
  }
}

pub fn Term.of(pick: Pick) -> Term { Term { parameter: pick.parameter, values: :one(pick.value) } }

pub fn Term.is_one_value(self) -> Bool { @values is :one(_) and not @is_negated }

pub fn Term.admits(self, value: Size) -> Bool {
  is_listed = match @values {
    :one(only) => value == only
    :several(values) => values.value.has(value)
  }

  is_listed != @is_negated
}

pub fn Rule.names(self, parameter: Size) -> Bool {
  @condition.any(term => term.parameter == parameter)
    or @counted.any(term => term.parameter == parameter)
}

// Returns how far outside the rule's range the row would be if it had the pick.
pub fn Rule.excess_with(self, row: [Size], pick: Pick) -> Size {
  if not @condition.all(term => term.is_met_with(row, pick)) { return 0 }
  hits = @counted.count(term => term.is_met_with(row, pick))
  if hits > @most { hits - @most } else if hits < @least { @least - hits } else { 0 }
}

fn Term.is_met_with(self, row: [Size], pick: Pick) -> Bool {
  @admits(if @parameter == pick.parameter { pick.value } else { row[@parameter] })
}

// If the draft's values break the rule, returns some terms that they meet, and that no row can meet
// without breaking it. That's one of the exclusions that the rule stands for, made only when it's
// needed. As few of its parameters as possible are free, so none is if the draft is a dead end.
pub fn Rule.breach(self, draft: Draft) -> List<Term>? {
  if not @condition.all(term => term.admits(draft.values[term.parameter])) { return none }
  hits = @counted.count(term => term.admits(draft.values[term.parameter]))
  if @least <= hits <= @most { return none }

  // The offenders are the terms that are met if there are too many, and otherwise those that
  // aren't. The rule would still be broken without a few of them.
  is_over = hits > @most
  spare = if is_over { hits - @most - 1 } else { @least - hits - 1 }
  free = @counted.count(term => {
    not draft.is_fixed[term.parameter] and term.admits(draft.values[term.parameter]) == is_over
  })

  var terms = copy @condition, spare_free = min(spare, free), spare_fixed = spare - spare_free
  for term in @counted {
    if term.admits(draft.values[term.parameter]) != is_over { continue }
    is_fixed = draft.is_fixed[term.parameter]
    if is_fixed and spare_fixed > 0 {
      spare_fixed -= 1
    } else if not is_fixed and spare_free > 0 {
      spare_free -= 1
    } else {
      terms.push(Term { ..term, is_negated: term.is_negated == is_over })
    }
  }

  terms
}

// The claims are written in these terms, which are never compiled.

pub spec fn Term.is_met(self, row: [Size]) -> Bool {
  @parameter < row.size and @admits(row[@parameter])
}

pub spec fn meets(row: [Size], terms: [Term]) -> Bool {
  every term in terms { term.is_met(row) }
}

pub spec fn Rule.allows(self, row: [Size]) -> Bool {
  if meets(row, @condition) { @least <= @counted.count(term => term.is_met(row)) <= @most }
}
