// Shows that a model's names and labels mean the same as the numbers that the engine gets.

part of covering

// Looking up a name and a label finds the place of just the choice that has them.
spec fn names_agree(parameters: Map<Text, Map<Text, Pick>>, choices: [List<Choice>]) -> Bool {
  (every at, column in choices {
    every value, choice in column {
      choice.parameter() == column[0].parameter()
        and parameters.get(choice.parameter()) is some(picks)
        and picks.get(choice.label()) is some(pick)
        and pick.parameter == at
        and pick.value == value
    }
  })
    and (every name, picks in parameters {
      picks.size > 0 and every label, pick in picks {
        pick.parameter < choices.size
          and pick.value < choices[pick.parameter].size
          and choices[pick.parameter][pick.value].parameter() == name
          and choices[pick.parameter][pick.value].label() == label
      }
    })
    and every later, column in choices {
      every at in 0..later {
        every a in choices[at] {
          every b in column { a.parameter() != b.parameter() }
        }
      }
    }
}

// The pick is the choice's place in the lists of choices.
spec fn is_place(choices: [List<Choice>], pick: Pick, choice: Choice) -> Bool {
  pick.parameter < choices.size
    and pick.value < choices[pick.parameter].size
    and choices[pick.parameter][pick.value] == choice
}

// The picks are the places of the given choices, in any order.
spec fn stands_for(choices: [List<Choice>], picks: [Pick], given: [Choice]) -> Bool {
  (every pick in picks {
    any choice in given { is_place(choices, pick, choice) }
  })
    and every choice in given {
      any pick in picks { is_place(choices, pick, choice) }
    }
}

spec fn all_stand_for(choices: [List<Choice>], lists: [List<Pick>], given: [List<Choice>]) -> Bool {
  lists.size == given.size and every at, picks in lists { stands_for(choices, picks, given[at]) }
}
