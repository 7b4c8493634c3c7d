// Large models that need an optimized build, with its speed and its smaller stack. This runs the
// families that its arguments name, or lists them if there are none. test/stress.sh runs them all.
//
// plans.stet says how a model is written, and checks.stet how its answer is checked. Each other
// part has a family or two.

part chains, checks, counts, forced, kinds, plans, thinning_times, wide_counts

import covering { Choice, Combination, Model, Table }
import random
import tasks

type Family =
  | forced_by_exclusions
  | forced_by_needs
  | chains
  | counts
  | wide_counts
  | kinds
  | thinning_times

fn check_family(family: Family) {
  match family {
    :forced_by_exclusions => check_forced_values(:exclusions)
    :forced_by_needs => check_forced_values(:needs)
    :chains => check_chains()
    :counts => check_counts()
    :wide_counts => check_wide_counts()
    :kinds => check_kinds()
    :thinning_times => check_thinning_times()
  }
}

fn main() {
  names = Env.args()
  if names.is_empty() {
    Console.print(Family.all.map(family => "{family}").join(" "))
  }

  for name in names {
    family = Family.all.first_where(each => name == each.name) else panic("no family is {name}")
    check_family(family)
  }
}
