// Models that are written in numbers, so that they can be given in any order, and whose reports can
// be worked out by hand.

part of main

// The parameters are p0, p1 and so on, and each has the same values, which count up from 0.
data Plan {
  width: Size,
  values: Size,
  exclusions: List<List<Choice>> = [],
  needs: List<Need> = [],
  counts: List<Count> = [],
}

// What's needed is some values of one parameter.
data Need { condition: List<Choice>, needed: List<Choice> }
data Count { counted: List<Choice>, least: Int, most: Int }

fn set(at: Int, value: Int) -> Choice { Choice("p{at}", "{value}") }

fn numbers(count: Int) -> List<Int> { List.filled_by(Size(count), at => at) }

fn position_of(choice: Choice) -> Int {
  choice.parameter()[1..].to_int() else panic("a name ends with a number")
}

fn value_of(choice: Choice) -> Int { choice.label().to_int() else panic("a label is a number") }

// Seed 0 keeps the plan's own order. Any other shuffles every list that the model is given.
fn Plan.model(self, seed: Int) -> Model {
  var rng: random.Rng? = if seed == 0 { none } else { random.new(seed) }, model = Model.new()
  for at in arranged(edit rng, numbers(@width)) {
    _ = model.add_parameter("p{at}", arranged(edit rng, numbers(@values)))
  }

  for choices in arranged(edit rng, @exclusions) { model.exclude(arranged(edit rng, choices)) }
  for need in arranged(edit rng, @needs) {
    model.add_need(arranged(edit rng, need.condition), arranged(edit rng, need.needed))
  }

  for count in arranged(edit rng, @counts) {
    model.add_count(arranged(edit rng, count.counted), count.least, count.most)
  }

  model
}

fn arranged<T: Owned>(edit order: random.Rng?, take items: List<T>) -> List<T> {
  if edit order is some(rng) { rng.shuffle(edit items) }
  items
}

fn Plan.allows(self, row: Combination) -> Bool {
  chosen = Set.of(row.choices)
  not @exclusions.any(choices => choices.all(choice => chosen.has(choice)))
    and @needs.all(need => {
      need.condition.any(choice => not chosen.has(choice))
        or need.needed.any(choice => chosen.has(choice))
    })
    and @counts.all(count => {
      count.least <= count.counted.count(choice => chosen.has(choice)) <= count.most
    })
}

// Prints the name first, so that a failure shows which model it was.
fn Plan.legal_table(self, name: Str, seed: Int, strength: Int = 2) -> Table {
  Console.print("{name}, in order {seed}")
  _ = Stdout.flush()
  model = @model(seed)
  start = Clock.monotonic()
  table = generate_quickly(model, strength, limit: 10s)
  Console.print("  {table.rows.size} rows, {(Clock.monotonic() - start).ms()} ms")
  check(table.rows.all(row => @allows(row)), "every row is legal")
  table
}

// Checks that the report has just the pairs p(i)=a, p(j)=b for which is_impossible(i, a, j, b),
// where i is below j, and that the rows have all the others. Returns the size of the report.
fn Plan.check_pairs(
  self,
  name: Str,
  seed: Int,
  is_impossible: fn(Int, Int, Int, Int) -> Bool,
) -> Size {
  table = @legal_table(name, seed)
  rows = table.rows.map(row => row.choices.sorted_by(position_of).map(value_of))
  reported = Set.of(table.impossible.map(group => {
    [first, second] = group.choices.sorted_by(position_of) else panic("a group is a pair")
    (position_of(first), value_of(first), position_of(second), value_of(second))
  }))

  for j in 0..@width {
    for i in 0..j {
      covered = Set.of(rows.map(row => (row[i], row[j])))
      for a in 0..@values {
        for b in 0..@values {
          check(reported.has((i, a, j, b)) == is_impossible(i, a, j, b), "the report is exact")
          check(covered.has((a, b)) != is_impossible(i, a, j, b), "every feasible pair appears")
        }
      }
    }
  }

  table.impossible.size
}
