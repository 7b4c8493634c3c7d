// Checks the rules in NOTES.md through the public calls, against a list of every possible row.

import covering { Choice, Model }
import random

fn has_all(row: [Choice], choices: [Choice]) -> Bool { choices.all(choice => row.has(choice)) }

fn every_row(columns: [List<Choice>]) -> List<List<Choice>> {
  var rows: List<List<Choice>> = [[]]
  for column in columns {
    rows = rows.flat_map(row => column.map(choice => row + [choice]))
  }

  rows
}

fn groups_of(rows: [List<Choice>], strength: Int) -> Set<List<Choice>> {
  var groups = Set<List<Choice>>()
  for row in rows {
    var parts: List<List<Choice>> = [[]]
    for choice in row { parts += parts.map(part => part + [choice]) }
    groups.extend(parts.filter(part => part.size == strength))
  }

  groups
}

fn some_choices(edit rng: random.Rng, columns: [List<Choice>], count: Int) -> List<Choice> {
  var choices = columns.map(column => column[rng.below(column.size)])
  rng.shuffle(edit choices)
  choices.truncate(count)
  choices
}

test "a random model's table follows every rule" (seed: u32) {
  var rng = random.new(seed), model = Model.new()
  columns = List.filled_by(1 + rng.below(5), at => {
    values = rng.sample([10, 20, 30, 40, 50], Size(1 + rng.below(4)))
    parameter = model.add_parameter("p{at}", values)
    values.map(value => parameter.set_to(value))
  })

  exclusions = List.filled_by(rng.below(8), _ => some_choices(edit rng, columns, 2 + rng.below(2)))
  required = List.filled_by(rng.below(3), _ => some_choices(edit rng, columns, rng.below(6)))
  for choices in exclusions { model.exclude(choices) }
  for choices in required { model.require_row(choices) }
  strength = 1 + rng.below(columns.size)

  legal = every_row(columns).filter(row => not exclusions.any(choices => has_all(row, choices)))
  first_illegal = required.find_where(choices => not legal.any(row => has_all(row, choices)))
  table = model.generate(strength) catch :illegal_row(refused) {
    expect first_illegal == refused.position
    expect has_all(required[refused.position], refused.conflict.choices)
    expect not legal.any(row => has_all(row, refused.conflict.choices))
    return
  }

  rows = table.rows.map(row => row.choices)
  expect first_illegal is none
  for at, choices in required { expect has_all(rows[at], choices) }
  expect Set.of(legal).has_all(Set.of(rows))
  for at in required.size..rows.size { expect not rows[..at].has(rows[at]) }

  feasible = groups_of(legal, strength)
  impossible = groups_of(every_row(columns), strength).difference(feasible)
  expect groups_of(rows, strength) == feasible
  expect Set.of(table.impossible.map(group => group.choices)) == impossible
  expect table.impossible.size == impossible.size
  expect model.generate(strength) == table
}
