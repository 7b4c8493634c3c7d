// The problem as the engine sees it, with parameters and their values numbered from 0. A row is a
// list with one value for each parameter.

import ./rule { Rule, Term, meets }

// One parameter, set to one of its values.
pub data Pick { parameter: Size, value: Size }

Pick is Ordered

// sizes says how many values each parameter has. A row breaks an exclusion if it has all its picks.
// A required row may leave parameters out. No list of picks names a parameter twice.
pub data Problem {
  sizes: List<Size>,
  exclusions: List<List<Pick>>,
  rules: List<Rule> = [],
  required: List<List<Pick>> = [],
}

pub fn has_picks(row: [Size], picks: [Pick]) -> Bool {
  claim result == shows(row, picks)

  picks.all(pick => row[pick.parameter] == pick.value)
}

// The claims are written in these terms, which are never compiled.

// The row has one value for each parameter.
pub spec fn is_row(sizes: [Size], row: [Size]) -> Bool {
  row.size == sizes.size and every parameter, value in row { value < sizes[parameter] }
}

pub spec fn shows(row: [Size], picks: [Pick]) -> Bool {
  every pick in picks {
    pick.parameter < row.size and row[pick.parameter] == pick.value
  }
}

// The exclusions and rules only name parameters that there are.
pub spec fn Problem.is_well_formed(self) -> Bool {
  (every rule in @rules { rule.fits(@sizes.size) }) and every exclusion in @exclusions {
    every pick in exclusion { pick.parameter < @sizes.size }
  }
}

pub spec fn Problem.allows(self, row: [Size]) -> Bool {
  is_row(@sizes, row)
    and (every exclusion in @exclusions { not shows(row, exclusion) })
    and every rule in @rules { rule.allows(row) }
}

// No legal row has all of these picks.
pub spec fn Problem.rules_out(self, picks: [Pick]) -> Bool {
  every row: List<Size> { not (@allows(row) and shows(row, picks)) }
}

// No legal row meets all of these terms.
pub spec fn Problem.forbids(self, terms: [Term]) -> Bool {
  every row: List<Size> { not (@allows(row) and meets(row, terms)) }
}

// The term is about one of the parameters, and no legal row that has the pick meets it.
pub spec fn Problem.separates(self, pick: Pick, term: Term) -> Bool {
  term.parameter < @sizes.size and every row: List<Size> {
    not (@allows(row) and shows(row, [pick]) and term.is_met(row))
  }
}

// The required row at this position is illegal, and none before it is.
pub spec fn Problem.is_first_illegal(self, position: Int) -> Bool {
  0 <= position < @required.size
    and @rules_out(@required[position])
    and every at in 0..position { not @rules_out(@required[at]) }
}

// The picks, in any order, give values to `strength` different parameters.
pub spec fn is_group(sizes: [Size], strength: Int, picks: [Pick]) -> Bool {
  picks.size == strength and picks.all_distinct(pick => pick.parameter) and every pick in picks {
    pick.parameter < sizes.size and pick.value < sizes[pick.parameter]
  }
}

pub spec fn same_picks(a: [Pick], b: [Pick]) -> Bool {
  (every pick in a { b.has(pick) }) and every pick in b { a.has(pick) }
}

// The picks go from the lowest parameter up.
pub spec fn ascends(picks: [Pick]) -> Bool {
  every later, pick in picks {
    every at in 0..later { picks[at].parameter < pick.parameter }
  }
}

// Where the groups first differ, a has the lower parameter, or else the lower value.
pub spec fn comes_before(a: [Pick], b: [Pick]) -> Bool {
  any at in 0..min(a.size, b.size) {
    a[..at] == b[..at] and (a[at].parameter, a[at].value) < (b[at].parameter, b[at].value)
  }
}

// The groups are sorted, and none is repeated.
pub spec fn are_in_order(groups: [List<Pick>]) -> Bool {
  every later, group in groups {
    every at in 0..later { comes_before(groups[at], group) }
  }
}
