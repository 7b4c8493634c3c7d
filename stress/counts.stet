// Counts that stand for far more exclusions than could be written.

part of main

fn switches(count: Size, labels: [Text]) -> Model {
  var model = Model.new()
  for at in 0..count { _ = model.add_parameter("p{at}", labels) }
  model
}

fn all_on(from: Int, to: Int) -> List<Choice> {
  List.filled_by(Size(to - from), at => on(from + at))
}

fn on_count(choices: [Choice]) -> Int { choices.count(choice => choice.label() == "on") }

// No group is both in a row and reported, since the rows are legal. So together they have to add up
// to every pair.
fn check_every_pair(table: Table, sizes: [Size]) {
  var covered = 0, all_pairs = 0
  for a in 0..sizes.size {
    for b in 0..a {
      covered += Set.of(table.rows.map(row => (row.choices[a], row.choices[b]))).size
      all_pairs += sizes[a] * sizes[b]
    }
  }

  check(covered + table.impossible.size == all_pairs, "every pair is in a row or reported")
}

fn check_one_count(count: Size, least: Int, most: Int, labels: [Text]) {
  var model = switches(count, labels)
  model.add_count(all_on(0, count), least, most)
  table = generate_quickly(model, limit: 10s)
  check(table.rows.all(row => least <= on_count(row.choices) <= most), "no row breaks the count")
  check(table.impossible.is_empty(), "nothing is reported")
  check_every_pair(table, List.filled(count, labels.size))
}

// The first twenty switches take five of the six, so no two of the last ten can be on.
fn check_nested_counts(labels: [Text]) {
  var model = switches(30, labels)
  model.add_count(all_on(0, 30), most: 6)
  model.add_count(all_on(0, 10), least: 2)
  model.add_count(all_on(10, 20), least: 3)
  table = generate_quickly(model, limit: 10s)
  for row in table.rows {
    check(on_count(row.choices) <= 6, "no row has too many")
    check(on_count(row.choices[..10]) >= 2 and on_count(row.choices[10..20]) >= 3, "nor too few")
  }

  var pairs = List<Combination>()
  for a in 20..30 {
    for b in a + 1..30 { pairs.push(Combination { choices: [on(a), on(b)] }) }
  }

  check(table.impossible == pairs, "just the pairs among the last ten are reported")
  check_every_pair(table, List.filled(30, labels.size))
}

// One count has to be quick whichever values it counts, including all of a parameter's, and
// whichever its condition and a few exclusions name.
fn check_drawn_count(seed: Int) {
  var rng = random.new(seed), model = Model.new()
  columns = List.filled_by(40, at => {
    values = List.filled_by(2 + rng.below(3), value => value)
    parameter = model.add_parameter("p{at}", values)
    values.map(value => parameter.set_to(value))
  })

  counted = columns.flat_map(column => rng.sample(column, Size(1 + rng.below(column.size))))
  named = rng.sample(columns, Size(rng.below(2) * rng.below(40)))
  condition = named.flat_map(column => column[(if rng.below(20) == 0 { 1 } else { 0 })..].list())
  least = rng.below(41)
  most = least + rng.below(3)
  model.add_count(counted, least, most, condition)
  for _ in 0..rng.below(10) {
    model.exclude(rng.sample(columns, 2).map(column => column[rng.below(column.size)]))
  }

  table = generate_quickly(model)
  for row in table.rows {
    if named.all(column => column.any(choice => row.has(choice) and condition.has(choice))) {
      check(least <= counted.count(choice => row.has(choice)) <= most, "no row breaks the count")
    }
  }

  check_every_pair(table, columns.map(column => column.size))
}

fn check_counts() {
  orders: List<List<Text>> = [["off", "on"], ["on", "off"]]
  for labels in orders {
    check_one_count(60, 10, 10, labels)
    check_one_count(100, 0, 3, labels)
    check_one_count(400, 200, 200, labels)
    check_nested_counts(labels)
  }

  for seed in 0..40 { check_drawn_count(seed) }
}
