// A problem's rules, indexed so that a search only looks at those that a change may have broken.

import ./draft { Draft }
import ./problem { Pick }
import ./rule { Rule, Term }

// A step chooses among the newest suspects, and enough older ones to have this many broken rules.
const min_rules_compared = 8

// Each rule is filed under one parameter, which is its key, and those of the key's values that let
// it apply. So of 2,000 needs that each begin with another device, a row is only checked against
// one.
pub type Rulebook {
  pub readonly all: List<Rule>,

  // filed[key][value] has positions in all.
  filed: List<List<List<Size>>>,

  // For each parameter, the keys of the rules that name it.
  keys: List<Set<Size>>,
}

pub fn Rulebook.new(sizes: [Size]) -> Rulebook {
  Rulebook {
    all: [],
    filed: sizes.map(size => List.filled(size, List<Size>())),
    keys: sizes.map(_ => Set<Size>()),
  }
}

pub fn Rulebook.add(edit self, rule: Rule) {
  // The earliest parameters have the most values, so their terms are the likeliest to be unmet.
  guard = rule.condition.min_by(term => term.parameter)
  key = guard?.parameter else rule.counted[0].parameter
  for value, edit positions in @filed[key] {
    if guard?.admits(value) else true { positions.push(@all.size) }
  }

  for term in rule.condition + rule.counted { @keys[term.parameter].add(key) }
  @all.push(rule)
}

// Returns the positions of the rules that name the pick's parameter, and that the row might break
// if it had the pick.
pub inline fn Rulebook.suspects_with(self, row: [Size], pick: Pick) -> List<Size> {
  var suspects = List<Size>()
  for key in @keys[pick.parameter] {
    value = if key == pick.parameter { pick.value } else { row[key] }
    for at in @filed[key][value] {
      if @all[at].names(pick.parameter) { suspects.push(at) }
    }
  }

  suspects
}

// Returns how far from following those rules the row would be if it had the pick.
pub fn Rulebook.excess_with(self, row: [Size], pick: Pick) -> i128 {
  if @all.is_empty() { return 0 }
  @suspects_with(row, pick).sum(at => i128(@all[at].excess_with(row, pick)))
}

// Looks at the last suspects, and drops those that aren't broken. Returns the breach that has the
// fewest free parameters, which fails soonest if it fails, or none if no suspect is broken.
pub fn Rulebook.tightest_breach(
  self,
  draft: Draft,
  edit suspects: List<Size>,
  newest: [Size],
) -> List<Term>? {
  if @all.is_empty() { return none }
  older = suspects.size
  suspects.extend(newest)

  var tightest: List<Term>? = none, fewest = Int.max_value(), broken = List<Size>()
  while fewest > 0
      and (suspects.size > older or (fewest > 1 and broken.size < min_rules_compared)) {
    at = suspects.pop() else break
    if broken.has(at) { continue }
    breach = @all[at].breach(draft) else continue
    broken.push(at)
    free = breach.count(term => not draft.is_fixed[term.parameter])
    if free < fewest {
      tightest = breach
      fewest = free
    }
  }

  suspects.append(broken.reversed())
  tightest
}
