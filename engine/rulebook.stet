// A problem's rules, indexed so that a search only looks at those that a change may have broken.

import ./draft { Draft }
import ./problem { Pick }
import ./rule { Rule, Term, meets }

// A step chooses among the newest suspects, and enough older ones to have this many broken rules.
const min_rules_compared = 8

// Each rule is filed under one parameter, which is its key, and those of the key's values that let
// it apply. So of 2,000 needs that each begin with another device, a row is only checked against
// one.
pub type Rulebook {
  pub readonly all: List<Rule>,

  // filed[key][value] has positions in all.
  filed: List<List<List<Size>>>,

  // For each parameter, the keys of the rules that name it.
  keys: List<Set<Size>>,
}
  claim @keys.size == @filed.size and every rule in @all { rule.fits(@keys.size) }
  claim are_keys_below(@keys, @filed.size) and are_positions_below(@filed, @all.size)
  claim every at, rule in @all { is_filed(@filed, @keys, rule, at) }

pub fn Rulebook.new(sizes: [Size]) -> Rulebook {
  claim result.all.is_empty() and result.fits(sizes)

  Rulebook {
    all: [],
    filed: sizes.map(size => List.filled(size, List<Size>())),
    keys: sizes.map(_ => Set<Size>()),
  }
}

pub fn Rulebook.add(edit self, rule: Rule) {
  claim @all == old @all + [rule]
  claim @filed.size == old @filed.size
  claim every key, lists in @filed { lists.size == (old @filed)[key].size }

  // The earliest parameters have the most values, so their terms are the likeliest to be unmet.
  guard = rule.condition.min_by(term => term.parameter)
  key = guard?.parameter else rule.counted[0].parameter
  file(edit @filed[key], guard, @all.size)
  add_key(edit @keys, rule.condition + rule.counted, key)
  @all.push(rule)
}

// Adds the position to the list of each value that the guard admits, or without one to every list.
fn file(edit lists: List<List<Size>>, guard: Term?, at: Size) {
  claim lists.size == old lists.size
  claim every value, positions in lists {
    positions
      == if guard?.admits(value) else true { (old lists)[value] + [at] } else { (old lists)[value] }
  }

  for value, edit positions in lists {
    if guard?.admits(value) else true { positions.push(at) }
  }
}

fn add_key(edit keys: List<Set<Size>>, terms: [Term], key: Size) {
  claim keys.size == old keys.size
  claim every term in terms { term.parameter < keys.size and keys[term.parameter].has(key) }
  claim every parameter, set in keys {
    (every each in set { each == key or (old keys)[parameter].has(each) })
      and every each in (old keys)[parameter] { set.has(each) }
  }

  for term in terms { keys[term.parameter].add(key) }
}

// Returns the positions of the rules that name the pick's parameter, and that the row might break
// if it had the pick. It's inline so that a model without rules doesn't pay for the call.
pub inline fn Rulebook.suspects_with(self, row: [Size], pick: Pick) -> List<Size> {
  proved require @has_row(row) and @has_pick(pick)
  claim never panics
  claim every at in result { at < @all.size }
  claim if row[pick.parameter] == pick.value { @has_every_affected(row, pick.parameter, result) }

  keys = @keys[pick.parameter]
  var suspects = List<Size>()
  for place in 0..keys.size {
    invariant every each in keys.keys()[..place] {
      if row[pick.parameter] == pick.value {
        every at in @filed[each][row[each]] {
          if @all[at].names(pick.parameter) { suspects.has(at) }
        }
      }
    }

    key = keys.key_at(place)
    value = if key == pick.parameter { pick.value } else { row[key] }
    spec earlier = suspects
    for done, at in @filed[key][value] {
      invariant earlier.is_prefix_of(suspects)
      invariant every each in @filed[key][value][..done] {
        if @all[each].names(pick.parameter) { suspects.has(each) }
      }

      if @all[at].names(pick.parameter) { suspects.push(at) }
    }
  }

  suspects
}

// Returns how far from following those rules the row would be if it had the pick.
pub fn Rulebook.excess_with(self, row: [Size], pick: Pick) -> i128 {
  proved require @has_row(row) and @has_pick(pick)
  claim never panics
  claim 0 <= result <= 1 << 112

  if @all.is_empty() { return 0 }
  @suspects_with(row, pick).sum(at => i128(@all[at].excess_with(row, pick)))
}

// Looks at the last suspects, and drops those that aren't broken. Returns the breach that has the
// fewest free parameters, which fails soonest if it fails, or none if no suspect is broken.
pub fn Rulebook.tightest_breach(
  self,
  draft: Draft,
  edit suspects: List<Size>,
  newest: [Size],
) -> List<Term>? {
  proved require @has_row(draft.values) and draft.is_fixed.size == draft.values.size
  proved require @has_every_broken(draft.values, suspects + newest)
  claim @has_every_broken(draft.values, suspects)
  claim if result is some(terms) {
    meets(draft.values, terms) and any rule in @all { rule.forbids(terms) }
  } else {
    every rule in @all { rule.allows(draft.values) }
  }

  claim never panics
  claim terminates

  if @all.is_empty() { return none }
  older = suspects.size
  suspects.extend(newest)

  var tightest: List<Term>? = none, fewest = Int.max_value(), broken = List<Size>()
  while fewest > 0
      and (suspects.size > older or (fewest > 1 and broken.size < min_rules_compared)) {
    // No broken rule is dropped, so none is broken if both lists end up empty.
    invariant @has_every_broken(draft.values, suspects + broken)
    invariant if tightest is some(terms) {
      meets(draft.values, terms) and any rule in @all { rule.forbids(terms) }
    } else {
      broken.is_empty() and fewest == Int.max_value()
    }

    decreases suspects.size

    at = suspects.pop() else break
    if broken.has(at) { continue }
    breach = @all[at].breach(draft) else continue
    broken.push(at)
    free = breach.count(term => not draft.is_fixed[term.parameter])
    if free < fewest {
      tightest = breach
      fewest = free
    }
  }

  broken.reverse()
  suspects.append(broken)
  tightest
}

// The claims are written in these terms, which are never compiled.

// There's a list of positions for just the values that exist.
pub spec fn Rulebook.fits(self, sizes: [Size]) -> Bool {
  @filed.size == sizes.size and every key, size in sizes { @filed[key].size == size }
}

pub spec fn Rulebook.has_pick(self, pick: Pick) -> Bool {
  pick.parameter < @filed.size and pick.value < @filed[pick.parameter].size
}

pub spec fn Rulebook.has_row(self, row: [Size]) -> Bool {
  row.size == @filed.size and every key, value in row { value < @filed[key].size }
}

// The positions are of rules, and include every one that the row breaks.
pub spec fn Rulebook.has_every_broken(self, row: [Size], positions: [Size]) -> Bool {
  (every at in positions { at < @all.size }) and every at, rule in @all {
    if not rule.allows(row) {
      any each in positions { each == at }
    }
  }
}

// The positions include every rule that names the parameter, and whose condition the row meets.
pub spec fn Rulebook.has_every_affected(
  self,
  row: [Size],
  parameter: Size,
  positions: [Size],
) -> Bool {
  every at, rule in @all {
    if rule.names(parameter) and meets(row, rule.condition) {
      any each in positions { each == at }
    }
  }
}

spec fn are_keys_below(keys: [Set<Size>], count: Int) -> Bool {
  every set in keys {
    every key in set { key < count }
  }
}

spec fn are_positions_below(filed: [List<List<Size>>], count: Int) -> Bool {
  every lists in filed {
    every positions in lists {
      every at in positions { at < count }
    }
  }
}

// Each parameter that the rule names leads to a key that it's filed under.
spec fn is_filed(filed: [List<List<Size>>], keys: [Set<Size>], rule: Rule, at: Int) -> Bool {
  any key, lists in filed {
    is_filed_under(lists, key, rule, at) and leads_to(keys, key, rule)
  }
}

spec fn leads_to(keys: [Set<Size>], key: Size, rule: Rule) -> Bool {
  every parameter, set in keys {
    if rule.names(parameter) { set.has(key) }
  }
}

// The rule is only missing for values of the key that its condition doesn't admit.
spec fn is_filed_under(lists: [List<Size>], key: Size, rule: Rule, at: Int) -> Bool {
  every value, positions in lists {
    (any each in positions { each == at })
      or any term in rule.condition { term.parameter == key and not term.admits(value) }
  }
}

// Changing one value can only break a rule that names its parameter.
pub proof fn Rulebook.change_is_covered(
  self,
  before: [Size],
  after: [Size],
  parameter: Size,
  older: [Size],
  newest: [Size],
) {
  require before.size == after.size
  require every at, value in after { at == parameter or value == before[at] }
  require @has_every_broken(before, older), @has_every_affected(after, parameter, newest)
  require every at in newest { at < @all.size }
  claim @has_every_broken(after, older + newest)
}
