// Shows that a model's names and labels mean the same as the numbers that the engine gets.

part of covering

// Looking up a name and a label finds the place of just the choice that has them.
spec fn names_agree(parameters: Map<Text, Map<Text, Pick>>, choices: [List<Choice>]) -> Bool {
  (every at, column in choices {
    every value, choice in column {
      choice.parameter() == column[0].parameter()
        and parameters.get(choice.parameter()) is some(picks)
        and picks.get(choice.label()) is some(pick)
        and pick.parameter == at
        and pick.value == value
    }
  })
    and (every name, picks in parameters {
      picks.size > 0 and every label, pick in picks {
        pick.parameter < choices.size
          and pick.value < choices[pick.parameter].size
          and choices[pick.parameter][pick.value].parameter() == name
          and choices[pick.parameter][pick.value].label() == label
      }
    })
    and every later, column in choices {
      every at in 0..later {
        every a in choices[at] {
          every b in column { a.parameter() != b.parameter() }
        }
      }
    }
}

// The pick is the choice's place in the lists of choices.
spec fn is_place(choices: [List<Choice>], pick: Pick, choice: Choice) -> Bool {
  pick.parameter < choices.size
    and pick.value < choices[pick.parameter].size
    and choices[pick.parameter][pick.value] == choice
}

// The picks are the places of the given choices, in any order.
spec fn stands_for(choices: [List<Choice>], picks: [Pick], given: [Choice]) -> Bool {
  (every pick in picks {
    any choice in given { is_place(choices, pick, choice) }
  })
    and every choice in given {
      any pick in picks { is_place(choices, pick, choice) }
    }
}

spec fn all_stand_for(choices: [List<Choice>], lists: [List<Pick>], given: [List<Choice>]) -> Bool {
  lists.size == given.size and every at, picks in lists { stands_for(choices, picks, given[at]) }
}

// The given choices name the parameter, and list just these of its values.
spec fn lists_values(
  choices: [List<Choice>],
  parameter: Size,
  values: Set<Size>,
  given: [Choice],
) -> Bool {
  parameter < choices.size
    and (any choice in given { choices[parameter].has(choice) })
    and every value, choice in choices[parameter] { values.has(value) == given.has(choice) }
}

// There's one term for each parameter that's named, and it admits just the given values.
spec fn terms_stand_for(choices: [List<Choice>], terms: [Term], given: [Choice]) -> Bool {
  terms.all_distinct(term => term.parameter)
    and (every term in terms {
      term.parameter < choices.size
        and (any choice in given { choices[term.parameter].has(choice) })
        and every value, choice in choices[term.parameter] {
          term.admits(value) == given.has(choice)
        }
    })
    and every choice in given {
      any term in terms { choices[term.parameter].has(choice) }
    }
}

spec fn rule_stands_for(choices: [List<Choice>], rule: Rule, given: GivenRule) -> Bool {
  match given {
    :need(need) => {
      terms_stand_for(choices, rule.condition, need.condition)
        and terms_stand_for(choices, rule.counted, need.needed)
        and rule.least == rule.counted.size
    }
    :count(count) => {
      terms_stand_for(choices, rule.condition, count.condition)
        and terms_stand_for(choices, rule.counted, count.counted)
        and rule.least == count.least
        and rule.most == (count.most else rule.counted.size)
    }
  }
}

spec fn rules_stand_for(choices: [List<Choice>], rules: [Rule], given: [GivenRule]) -> Bool {
  rules.size == given.size and every at, rule in rules { rule_stands_for(choices, rule, given[at]) }
}

// The picks are the places of the given choices, in the same order.
spec fn are_places(choices: [List<Choice>], picks: [Pick], given: [Choice]) -> Bool {
  picks.size == given.size and every at, pick in picks { is_place(choices, pick, given[at]) }
}

spec fn Model.same_row(self, numbers: [Size], row: [Choice]) -> Bool {
  numbers.size == @choices.size
    and row.size == @choices.size
    and every at, value in numbers { value < @choices[at].size and @choices[at][value] == row[at] }
}

spec fn Model.same_table(self, solution: Solution, table: Table) -> Bool {
  solution.rows.size == table.rows.size
    and (every at, numbers in solution.rows { @same_row(numbers, table.rows[at].choices) })
    and solution.impossible.size == table.impossible.size
    and every at, picks in solution.impossible {
      are_places(@choices, picks, table.impossible[at].choices)
    }
}

proof fn shows_alike(model: Model, numbers: [Size], row: [Choice], picks: [Pick], given: [Choice]) {
  require model.same_row(numbers, row), stands_for(model.choices, picks, given)
  claim shows(numbers, picks) == has_all(row, given)
}

// Terms for different parameters can be counted by flagging their parameters.
proof fn counted_by_flags(terms: [Term], passes: fn(Term) -> Bool, flags: [Bool]) {
  require terms.all_distinct(term => term.parameter)
  require every term in terms { term.parameter < flags.size }
  require every at, flag in flags {
    flag == any term in terms { term.parameter == at and passes(term) }
  }

  claim terms.count(passes) == flags.count(flag => flag)
  decreases terms.size

  if terms.last() is some(last) {
    counted_by_flags(terms[..terms.size - 1], passes, flags.with_item_at(last.parameter, false))
  }
}

proof fn terms_are_counted(model: Model, terms: [Term], given: [Choice]) {
  require terms_stand_for(model.choices, terms, given)
  claim terms.size == model.parameter_count(given)

  flags = model.choices.map(column => any choice in given { column.has(choice) })
  counted_by_flags(terms, _ => true, flags)
}

proof fn met_alike(model: Model, numbers: [Size], row: [Choice], terms: [Term], given: [Choice]) {
  require model.same_row(numbers, row), terms_stand_for(model.choices, terms, given)
  claim (every term in terms { term.is_met(numbers) }) == meets(row, given)
  claim terms.count(term => term.is_met(numbers)) == row.count(choice => given.has(choice))

  counted_by_flags(terms, term => term.is_met(numbers), row.map(choice => given.has(choice)))
}

proof fn follows_alike(model: Model, numbers: [Size], row: [Choice], rule: Rule, given: GivenRule) {
  require model.same_row(numbers, row), rule_stands_for(model.choices, rule, given)
  claim rule.allows(numbers) == follows(row, given)

  match given {
    :need(need) => {
      met_alike(model, numbers, row, rule.condition, need.condition)
      met_alike(model, numbers, row, rule.counted, need.needed)
    }
    :count(count) => {
      met_alike(model, numbers, row, rule.condition, count.condition)
      met_alike(model, numbers, row, rule.counted, count.counted)
    }
  }
}

proof fn allows_alike(model: Model, numbers: [Size], row: [Choice]) {
  require model.same_row(numbers, row)
  claim model.problem.allows(numbers) == model.allows(row)

  prove every at, rule in model.problem.rules {
    rule.allows(numbers) == follows(row, model.rules[at])
  } by {
    follows_alike(model, numbers, row, rule, model.rules[at])
  }
}

proof fn ruled_out_alike(model: Model, picks: [Pick], given: [Choice]) {
  require stands_for(model.choices, picks, given)
  claim model.problem.rules_out(picks) == model.rules_out(given)

  prove every row: List<Choice> {
    if model.problem.rules_out(picks) and model.allows(row) { not has_all(row, given) }
  } by {
    numbers = row.map(choice => model.place_of(choice).value)
    shows_alike(model, numbers, row, picks, given)
  }

  prove every numbers: List<Size> {
    if model.rules_out(given) and model.problem.allows(numbers) { not shows(numbers, picks) }
  } by {
    row = range_list(0, numbers.size).map(at => model.choices[at][numbers[at]])
    allows_alike(model, numbers, row)
  }
}

proof fn groups_alike(model: Model, strength: Int, picks: [Pick], given: [Choice]) {
  require are_places(model.choices, picks, given)
  claim is_group(model.problem.sizes, strength, picks) == model.is_group(strength, given)
  claim model.problem.rules_out(picks) == model.rules_out(given)
  claim given.map(choice => model.place_of(choice)) == picks

  ruled_out_alike(model, picks, given)
}

proof fn report_is_right(model: Model, strength: Int, solution: Solution, table: Table) {
  require model.same_table(solution, table), are_in_order(solution.impossible)
  require every picks in solution.impossible {
    is_group(model.problem.sizes, strength, picks)
      and ascends(picks)
      and model.problem.rules_out(picks)
  }

  claim every group in table.impossible {
    model.is_group(strength, group.choices) and model.rules_out(group.choices)
  }

  claim model.is_sorted_report(table.impossible)

  prove every at, group in table.impossible {
    model.is_group(strength, group.choices)
      and model.rules_out(group.choices)
      and group.choices.map(choice => model.place_of(choice)) == solution.impossible[at]
  } by {
    groups_alike(model, strength, solution.impossible[at], group.choices)
  }
}

proof fn is_accounted_for(
  model: Model,
  strength: Int,
  solution: Solution,
  table: Table,
  group: List<Choice>,
) {
  require group.size <= Size.max_items()
  require model.same_table(solution, table), model.is_group(strength, group)
  require every picks: List<Pick> {
    if is_group(model.problem.sizes, strength, picks) {
      if model.problem.rules_out(picks) { solution.reports(picks) } else { solution.covers(picks) }
    }
  }

  claim if model.rules_out(group) { table.reports(group) } else { table.covers(group) }

  picks = group.map(choice => model.place_of(choice))
  groups_alike(model, strength, picks, group)
  if solution.rows.find_where(numbers => shows(numbers, picks)) is some(at) {
    shows_alike(model, solution.rows[at], table.rows[at].choices, picks, group)
  }

  if solution.impossible.find_where(reported => same_picks(reported, picks)) is some(at) {
    prove has_all(table.impossible[at].choices, group)
      and has_all(group, table.impossible[at].choices)
  }
}

proof fn is_not_spare(
  model: Model,
  strength: Int,
  grown: [List<Size>],
  kept: [Size],
  table: Table,
  at: Int,
) {
  require model.is_thinned(strength, grown, kept, table), model.required.size <= at < kept.size
  claim not model.is_spare(strength, table, at)

  prove every picks: List<Pick> {
    if is_group(model.problem.sizes, strength, picks)
        and is_own_group(grown, kept, kept[at], picks) {
      not model.is_spare(strength, table, at)
    }
  } by {
    group = picks.map(pick => model.choices[pick.parameter][pick.value])
    prove every other, row in table.rows { has_all(row.choices, group) == (other == at) } by {
      shows_alike(model, grown[kept[other]], row.choices, picks, group)
    }
  }
}

// A parameter finds its value in any legal row of its model, and it's the value that the row's
// choice was made from.
pub proof fn value_is_found(
  model: Model,
  at: Size,
  parameter: Parameter<Int>,
  values: [Int],
  row: Combination,
) {
  require at < model.choices.size, parameter.translates(values, model.choices[at])
  require model.allows(row.choices)
  claim parameter.find_in(row) is some(value)
    and values.has(value)
    and parameter.makes(value, row.choices[at])
}
