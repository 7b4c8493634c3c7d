// Checks what must always hold (see NOTES.md) on small random models, through the public calls and
// against a list of every possible row.

import covering { Choice, Model }
import random

fn has_all(row: [Choice], choices: [Choice]) -> Bool { choices.all(choice => row.has(choice)) }

fn every_row(columns: [List<Choice>]) -> List<List<Choice>> {
  var rows: List<List<Choice>> = [[]]
  for column in columns {
    rows = rows.flat_map(row => column.map(choice => row + [choice]))
  }

  rows
}

fn groups_of(rows: [List<Choice>], strength: Int) -> Set<List<Choice>> {
  var groups = Set<List<Choice>>()
  for row in rows {
    var parts: List<List<Choice>> = [[]]
    for choice in row { parts += parts.map(part => part + [choice]) }
    groups.extend(parts.filter(part => part.size == strength))
  }

  groups
}

fn is_spare(rows: [List<Choice>], at: Size, strength: Int) -> Bool {
  groups_of(rows[..at] + rows[at + 1..], strength).has_all(groups_of([rows[at]], strength))
}

fn some_choices(edit rng: random.Rng, columns: [List<Choice>], count: Int) -> List<Choice> {
  var choices = columns.map(column => column[rng.below(column.size)])
  rng.shuffle(edit choices)
  choices.truncate(count)
  choices
}

fn add_parameters(edit rng: random.Rng, edit model: Model) -> List<List<Choice>> {
  List.filled_by(1 + rng.below(5), at => {
    values = rng.sample([10, 20, 30, 40, 50], Size(1 + rng.below(4)))
    parameter = model.add_parameter("p{at}", values)
    values.map(value => parameter.set_to(value))
  })
}

// Checks the model's table or refusal, given its required rows and all of its legal ones.
fn expect_right_answer(
  model: Model,
  strength: Int,
  columns: [List<Choice>],
  required: [List<Choice>],
  legal: [List<Choice>],
) {
  first_illegal = required.find_where(choices => not legal.any(row => has_all(row, choices)))
  table = model.generate(strength) catch :illegal_row(refused) {
    conflict = refused.conflict.choices
    expect first_illegal == refused.position
    expect has_all(required[refused.position], conflict) and Set.of(conflict).size == conflict.size
    expect not legal.any(row => has_all(row, conflict))
    return
  }

  rows = table.rows.map(row => row.choices)
  expect first_illegal is none
  for at, choices in required { expect has_all(rows[at], choices) }
  expect Set.of(legal).has_all(Set.of(rows))
  for at in required.size..rows.size { expect not is_spare(rows, at, strength) }

  feasible = groups_of(legal, strength)
  impossible = groups_of(every_row(columns), strength).difference(feasible)
  expect groups_of(rows, strength) == feasible
  expect Set.of(table.impossible.map(group => group.choices)) == impossible
  expect table.impossible.size == impossible.size
  expect model.generate(strength) == table
}

test "a random model's table follows every rule" (seed: u32) {
  var rng = random.new(seed), model = Model.new()
  columns = add_parameters(edit rng, edit model)
  exclusions = List.filled_by(rng.below(8), _ => some_choices(edit rng, columns, 2 + rng.below(2)))
  required = List.filled_by(rng.below(3), _ => some_choices(edit rng, columns, rng.below(6)))
  for choices in exclusions { model.exclude(choices) }
  for choices in required { model.require_row(choices) }
  strength = 1 + rng.below(columns.size)

  legal = every_row(columns).filter(row => not exclusions.any(choices => has_all(row, choices)))
  expect_right_answer(model, strength, columns, required, legal)
}

// The choices may be repeated, and several may be for one parameter.
fn any_choices(edit rng: random.Rng, columns: [List<Choice>], count: Int) -> List<Choice> {
  every_choice = columns.flat_map(column => column)
  List.filled_by(Size(count), _ => every_choice[rng.below(every_choice.size)])
}

fn meets(row: [Choice], condition: [Choice]) -> Bool {
  row.all(own => condition.has(own) or condition.all(each => each.parameter() != own.parameter()))
}

// Adds a need, a count or an exclusion, and returns the rows that it forbids.
fn add_any_rule(
  edit rng: random.Rng,
  edit model: Model,
  columns: [List<Choice>],
) -> List<List<Choice>> {
  condition = any_choices(edit rng, columns, rng.below(4))
  rows = every_row(columns)
  match rng.below(5) {
    0 => {
      excluded = some_choices(edit rng, columns, 2)
      model.exclude(excluded)
      rows.filter(row => has_all(row, excluded))
    }
    1 | 2 => {
      needed = any_choices(edit rng, columns, 1 + rng.below(4))
      model.add_need(condition, needed)
      rows.filter(row => meets(row, condition) and not meets(row, needed))
    }
    else => {
      counted = any_choices(edit rng, columns, 1 + rng.below(9))
      least = rng.below(Set.of(counted.map(choice => "{choice.parameter()}")).size + 1)
      most: Int? = if rng.below(3) == 0 { none } else { least + rng.below(3) }
      model.add_count(counted, least, most, condition)
      rows.filter(row => {
        hits = Set.of(counted).count(choice => row.has(choice))
        meets(row, condition) and (hits < least or hits > (most else hits))
      })
    }
  }
}

fn refused_position(model: Model) -> Size? {
  _ = model.generate(1) catch :illegal_row(refused) { return refused.position }
  none
}

test "rules give the same report or refusal as excluding each row that they forbid" {
  var rng = random.new(each(0..500)), model = Model.new()
  columns = add_parameters(edit rng, edit model)
  var by_hand = copy model, forbidden = Set<List<Choice>>(), required = List<List<Choice>>()
  for _ in 0..1 + rng.below(5) {
    if rng.below(4) > 0 {
      forbidden.extend(add_any_rule(edit rng, edit model, columns))
    } else {
      choices = some_choices(edit rng, columns, rng.below(6))
      model.require_row(choices)
      by_hand.require_row(choices)
      required.push(choices)
    }
  }

  for row in forbidden { by_hand.exclude(row) }
  legal = every_row(columns).filter(row => not forbidden.has(row))
  strength = 1 + rng.below(columns.size)
  expect_right_answer(model, strength, columns, required, legal)

  refused = refused_position(model)
  expect refused == refused_position(by_hand)
  if refused is none {
    expect model.generate(strength).impossible == by_hand.generate(strength).impossible
  }
}
