// Shows that a model's names and labels mean the same as the numbers that the engine gets.

part of covering

// Looking up a name and a label finds the place of just the choice that has them.
spec fn names_agree(parameters: Map<Text, Map<Text, Pick>>, choices: [List<Choice>]) -> Bool {
  (every at, column in choices {
    every value, choice in column {
      choice.parameter() == column[0].parameter()
        and parameters.get(choice.parameter()) is some(picks)
        and picks.get(choice.label()) is some(pick)
        and pick.parameter == at
        and pick.value == value
    }
  })
    and (every name, picks in parameters {
      picks.size > 0 and every label, pick in picks {
        pick.parameter < choices.size
          and pick.value < choices[pick.parameter].size
          and choices[pick.parameter][pick.value].parameter() == name
          and choices[pick.parameter][pick.value].label() == label
      }
    })
    and every later, column in choices {
      every at in 0..later {
        every a in choices[at] {
          every b in column { a.parameter() != b.parameter() }
        }
      }
    }
}

// The pick is the choice's place in the lists of choices.
spec fn is_place(choices: [List<Choice>], pick: Pick, choice: Choice) -> Bool {
  pick.parameter < choices.size
    and pick.value < choices[pick.parameter].size
    and choices[pick.parameter][pick.value] == choice
}

// The picks are the places of the given choices, in any order.
spec fn stands_for(choices: [List<Choice>], picks: [Pick], given: [Choice]) -> Bool {
  (every pick in picks {
    any choice in given { is_place(choices, pick, choice) }
  })
    and every choice in given {
      any pick in picks { is_place(choices, pick, choice) }
    }
}

spec fn all_stand_for(choices: [List<Choice>], lists: [List<Pick>], given: [List<Choice>]) -> Bool {
  lists.size == given.size and every at, picks in lists { stands_for(choices, picks, given[at]) }
}

// The same, in the same order.
spec fn are_places(choices: [List<Choice>], picks: [Pick], given: [Choice]) -> Bool {
  picks.size == given.size and every at, pick in picks { is_place(choices, pick, given[at]) }
}

spec fn Model.same_row(self, numbers: [Size], row: [Choice]) -> Bool {
  numbers.size == @choices.size
    and row.size == @choices.size
    and every at, value in numbers { value < @choices[at].size and @choices[at][value] == row[at] }
}

spec fn Model.same_table(self, solution: Solution, table: Table) -> Bool {
  solution.rows.size == table.rows.size
    and (every at, numbers in solution.rows { @same_row(numbers, table.rows[at].choices) })
    and solution.impossible.size == table.impossible.size
    and every at, picks in solution.impossible {
      are_places(@choices, picks, table.impossible[at].choices)
    }
}

proof fn shows_alike(model: Model, numbers: [Size], row: [Choice], picks: [Pick], given: [Choice]) {
  require model.same_row(numbers, row), stands_for(model.choices, picks, given)
  claim shows(numbers, picks) == has_all(row, given)
}

proof fn allows_alike(model: Model, numbers: [Size], row: [Choice]) {
  require model.same_row(numbers, row)
  claim model.problem.allows(numbers) == model.allows(row)
}

proof fn ruled_out_alike(model: Model, picks: [Pick], given: [Choice]) {
  require stands_for(model.choices, picks, given)
  claim model.problem.rules_out(picks) == model.rules_out(given)

  prove every row: List<Choice> {
    if model.problem.rules_out(picks) and model.allows(row) { not has_all(row, given) }
  } by {
    numbers = row.map(choice => model.place_of(choice).value)
    shows_alike(model, numbers, row, picks, given)
  }

  prove every numbers: List<Size> {
    if model.rules_out(given) and model.problem.allows(numbers) { not shows(numbers, picks) }
  } by {
    row = range_list(0, numbers.size).map(at => model.choices[at][numbers[at]])
    allows_alike(model, numbers, row)
  }
}

proof fn groups_alike(model: Model, strength: Int, picks: [Pick], given: [Choice]) {
  require are_places(model.choices, picks, given)
  claim is_group(model.problem.sizes, strength, picks) == model.is_group(strength, given)
  claim model.problem.rules_out(picks) == model.rules_out(given)
  claim given.map(choice => model.place_of(choice)) == picks

  ruled_out_alike(model, picks, given)
}

proof fn report_is_right(model: Model, strength: Int, solution: Solution, table: Table) {
  require model.same_table(solution, table), are_in_order(solution.impossible)
  require every picks in solution.impossible {
    is_group(model.problem.sizes, strength, picks)
      and ascends(picks)
      and model.problem.rules_out(picks)
  }

  claim every group in table.impossible {
    model.is_group(strength, group.choices) and model.rules_out(group.choices)
  }

  claim model.is_sorted_report(table.impossible)

  prove every at, group in table.impossible {
    model.is_group(strength, group.choices)
      and model.rules_out(group.choices)
      and group.choices.map(choice => model.place_of(choice)) == solution.impossible[at]
  } by {
    groups_alike(model, strength, solution.impossible[at], group.choices)
  }
}

proof fn is_accounted_for(
  model: Model,
  strength: Int,
  solution: Solution,
  table: Table,
  group: List<Choice>,
) {
  require group.size <= Size.max_items()
  require model.same_table(solution, table), model.is_group(strength, group)
  require every picks: List<Pick> {
    if is_group(model.problem.sizes, strength, picks) {
      if model.problem.rules_out(picks) { solution.reports(picks) } else { solution.covers(picks) }
    }
  }

  claim if model.rules_out(group) { table.reports(group) } else { table.covers(group) }

  picks = group.map(choice => model.place_of(choice))
  groups_alike(model, strength, picks, group)
  if solution.rows.find_where(numbers => shows(numbers, picks)) is some(at) {
    shows_alike(model, solution.rows[at], table.rows[at].choices, picks, group)
  }

  if solution.impossible.find_where(reported => same_picks(reported, picks)) is some(at) {
    prove has_all(table.impossible[at].choices, group)
      and has_all(group, table.impossible[at].choices)
  }
}

// A parameter finds its value in any legal row of its model, and it's the value that the row's
// choice was made from.
pub proof fn value_is_found(
  model: Model,
  at: Size,
  parameter: Parameter<Int>,
  values: [Int],
  row: Combination,
) {
  require at < model.choices.size, parameter.translates(values, model.choices[at])
  require model.allows(row.choices)
  claim parameter.find_in(row) is some(value)
    and values.has(value)
    and parameter.makes(value, row.choices[at])
}
