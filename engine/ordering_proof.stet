// Shows that renumbering the parameters changes nothing that the grower promises.

part of ordering

// In each of these, the first argument is in the problem's order, and the second in the grower's.

spec fn Order.same_pick(self, pick: Pick, moved: Pick) -> Bool {
  pick.parameter < @turns.size
    and moved.parameter == @turns[pick.parameter]
    and moved.value == pick.value
}

spec fn Order.same_group(self, picks: [Pick], moved: [Pick]) -> Bool {
  (every pick in picks {
    any other in moved { @same_pick(pick, other) }
  })
    and every other in moved {
      any pick in picks { @same_pick(pick, other) }
    }
}

spec fn Order.same_groups(self, groups: [List<Pick>], moved: [List<Pick>]) -> Bool {
  groups.size == moved.size and every at, picks in groups { @same_group(picks, moved[at]) }
}

spec fn Order.same_terms(self, terms: [Term], moved: [Term]) -> Bool {
  terms.size == moved.size and every at, term in terms {
    term.parameter < @turns.size
      and identical(moved[at], Term { ..term, parameter: @turns[term.parameter] })
  }
}

spec fn Order.same_rule(self, rule: Rule, moved: Rule) -> Bool {
  @same_terms(rule.condition, moved.condition)
    and @same_terms(rule.counted, moved.counted)
    and rule.least == moved.least
    and rule.most == moved.most
}

spec fn Order.same_row(self, row: [Size], moved: [Size]) -> Bool {
  row.size == @turns.size
    and moved.size == @turns.size
    and every parameter, turn in @turns { row[parameter] == moved[turn] }
}

spec fn Order.same_problem(self, problem: Problem, moved: Problem) -> Bool {
  @same_row(problem.sizes, moved.sizes)
    and @same_groups(problem.exclusions, moved.exclusions)
    and @same_groups(problem.required, moved.required)
    and problem.rules.size == moved.rules.size
    and every at, rule in problem.rules { @same_rule(rule, moved.rules[at]) }
}

spec fn Order.same_solution(self, solution: Solution, moved: Solution) -> Bool {
  solution.rows.size == moved.rows.size
    and (every at, row in solution.rows { @same_row(row, moved.rows[at]) })
    and @same_report(solution.impossible, moved.impossible)
}

// The groups are the same, though they may be in another order.
spec fn Order.same_report(self, groups: [List<Pick>], moved: [List<Pick>]) -> Bool {
  (every group in groups {
    any other in moved { @same_group(group, other) }
  })
    and every other in moved {
      any group in groups { @same_group(group, other) }
    }
}

// The groups have one size, are listed as the grower lists them, and aren't repeated.
spec fn are_different_groups(groups: [List<Pick>]) -> Bool {
  groups.all_distinct(group => group)
    and every group in groups { descends(group) and group.size == groups[0].size }
}

proof fn same_sizes(order: Order, sizes: [Size], moved: [Size]) {
  require order.same_row(sizes, moved)
  claim is_permutation(moved, sizes)

  from = range_list(0, sizes.size)
  to = from.map(turn => Int(order.parameters.get(turn) else 0))
  prove every parameter, turn in order.turns {
    to[turn] == parameter and from[parameter] == parameter
  }

  prove every parameter in to + from { to.count_of(parameter) == from.count_of(parameter) } by {
    counted_once(to, parameter)
    counted_once(from, parameter)
  }

  permutation_map(to, from, parameter => sizes.get(parameter) else 0)
  prove to.map(parameter => sizes.get(parameter) else 0) == moved
  prove from.map(parameter => sizes.get(parameter) else 0) == sizes
}

proof fn counted_once(numbers: [Int], number: Int) {
  require numbers.all_distinct(each => each)
  claim numbers.count_of(number) == if numbers.has(number) { 1 } else { 0 }
}

proof fn shows_alike(order: Order, row: [Size], moved_row: [Size], picks: [Pick], moved: [Pick]) {
  require order.same_row(row, moved_row), order.same_group(picks, moved)
  claim shows(row, picks) == shows(moved_row, moved)
}

proof fn allows_alike(
  order: Order,
  problem: Problem,
  moved: Problem,
  row: [Size],
  moved_row: [Size],
) {
  require order.same_problem(problem, moved), order.same_row(row, moved_row)
  claim problem.allows(row) == moved.allows(moved_row)

  prove every at, rule in problem.rules { rule.allows(row) == moved.rules[at].allows(moved_row) }
}

proof fn ruled_out_alike(
  order: Order,
  problem: Problem,
  moved: Problem,
  picks: [Pick],
  moved_picks: [Pick],
) {
  require order.same_problem(problem, moved), order.same_group(picks, moved_picks)
  claim problem.rules_out(picks) == moved.rules_out(moved_picks)

  prove every row: List<Size> {
    if moved.rules_out(moved_picks) and problem.allows(row) { not shows(row, picks) }
  } by {
    moved_row = order.parameters.map(parameter => row[parameter])
    allows_alike(order, problem, moved, row, moved_row)
  }

  prove every moved_row: List<Size> {
    if problem.rules_out(picks) and moved.allows(moved_row) { not shows(moved_row, moved_picks) }
  } by {
    row = order.turns.map(turn => moved_row[turn])
    allows_alike(order, problem, moved, row, moved_row)
  }
}

proof fn still_accounted_for(
  order: Order,
  problem: Problem,
  moved: Problem,
  strength: Int,
  solution: Solution,
  restored: Solution,
  group: List<Pick>,
) {
  require order.same_problem(problem, moved), order.same_solution(restored, solution)
  require group.size <= Size.max_items(), is_group(problem.sizes, strength, group)
  require every each: List<Pick> {
    if is_falling_group(moved.sizes, strength, each) {
      solution.impossible.has(each) or solution.covers(each)
    }
  }

  claim restored.covers(group) or restored.reports(group)

  unsorted = group.map(pick => Pick { parameter: order.turns[pick.parameter], value: pick.value })
  falling = unsorted.sorted_by(pick => -pick.parameter)
  prove falling.all_distinct(pick => pick.parameter)
  prove order.same_group(group, falling)
  prove is_falling_group(moved.sizes, strength, falling)

  // The grower settled that listing of the group, so either a row has it or it's reported.
  if solution.rows.find_where(row => shows(row, falling)) is some(at) {
    // The restored row at the same position has the group.
    shows_alike(order, restored.rows[at], solution.rows[at], group, falling)
  } else {
    report = restored.impossible.first_where(each => order.same_group(each, falling))
    if report is some(reported) { prove same_picks(reported, group) }
  }
}

// A group that's in a legal row isn't impossible, and one that's reported is.
proof fn is_settled_rightly(problem: Problem, solution: Solution, group: [Pick]) {
  require every row in solution.rows { problem.allows(row) }
  require every reported in solution.impossible { problem.rules_out(reported) }
  claim if solution.covers(group) { not problem.rules_out(group) }
  claim if solution.reports(group) { problem.rules_out(group) }
}

// The grower has only one way to list a group.
proof fn listed_alike(order: Order, group: [Pick], a: [Pick], b: [Pick]) {
  require descends(a), descends(b)
  claim if order.same_group(group, a) and order.same_group(group, b) { a == b }

  if order.same_group(group, a) and order.same_group(group, b) {
    same_members_sorted(a, b, (x, y) => x.parameter > y.parameter)
  }
}

proof fn sorted_is_in_order(groups: [List<Pick>]) {
  require every group in groups { group.size == groups[0].size }
  require groups.all_distinct(group => group)
  require every later, group in groups {
    every at in 0..later { not group < groups[at] }
  }

  claim are_in_order(groups)
}
