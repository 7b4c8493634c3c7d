import ./problem { Pick, Problem, shows }
import ./rule { Term, meets }

// A row that's still being decided. Its fixed values are final. The others may yet change, and
// meanwhile they show that the fixed ones can be completed to a legal row.
pub data Draft { values: List<Size>, is_fixed: List<Bool> }

pub fn Draft.has(self, pick: Pick) -> Bool {
  @is_fixed[pick.parameter] and @values[pick.parameter] == pick.value
}

pub fn Draft.has_all(self, picks: [Pick]) -> Bool {
  claim result == @holds(picks)

  picks.all(pick => @has(pick))
}

// Whether a fixed value meets the term. A free one doesn't count, since it may yet change.
pub fn Draft.guarantees(self, term: Term) -> Bool {
  @is_fixed[term.parameter] and term.admits(@values[term.parameter])
}

// Whether the pick agrees with what's fixed. An exclusion or a rule may still rule it out.
pub fn Draft.has_room_for(self, pick: Pick) -> Bool {
  not @is_fixed[pick.parameter] or @values[pick.parameter] == pick.value
}

// Returns the draft's own pick for each parameter that the terms name.
pub fn Draft.picks_for(self, terms: [Term]) -> List<Pick> {
  proved require @settles(terms)
  claim never panics
  claim @holds(result)
  claim every row: List<Size> {
    if shows(row, result) { meets(row, terms) }
  }

  picks = terms.map(term => Pick { parameter: term.parameter, value: @values[term.parameter] })
  Set.of(picks).keys()
}

// The claims are written in these terms, which are never compiled.

pub spec fn Draft.holds_pick(self, pick: Pick) -> Bool {
  pick.parameter < @is_fixed.size
    and @is_fixed[pick.parameter]
    and pick.parameter < @values.size
    and @values[pick.parameter] == pick.value
}

pub spec fn Draft.holds(self, picks: [Pick]) -> Bool {
  every pick in picks { @holds_pick(pick) }
}

// The fixed values meet all of the terms.
pub spec fn Draft.settles(self, terms: [Term]) -> Bool {
  every term in terms {
    term.parameter < @is_fixed.size and @is_fixed[term.parameter] and term.is_met(@values)
  }
}

pub spec fn Draft.is_legal(self, problem: Problem) -> Bool {
  @is_fixed.size == @values.size and problem.allows(@values)
}

// All that was fixed in the earlier draft is still fixed, to the same values.
pub spec fn Draft.keeps(self, earlier: Draft) -> Bool {
  every pick: Pick {
    if earlier.holds_pick(pick) { @holds_pick(pick) }
  }
}
