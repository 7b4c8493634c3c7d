// Generates a plan's table within a time limit, and checks it.

part of main

fn check(is_right: Bool, rule: Str) {
  if not is_right { panic("broken: {rule}") }
}

// The models here take two seconds at most, so the limit leaves room for a much slower machine.
fn generate_quickly(model: Model, strength: Int = 2, limit: Duration = 20s) -> Table {
  limits = tasks.Limits { cpu: :total(limit) }
  tasks.isolated(limits: limits, () => model.generate(strength)) catch tasks.StopReport(report) {
    panic("no table: {report}")
  }
}

fn Plan.allows(self, row: Combination) -> Bool {
  chosen = Set.of(row.choices)
  not @exclusions.any(choices => choices.all(choice => chosen.has(choice)))
    and @needs.all(need => {
      need.condition.any(choice => not chosen.has(choice))
        or need.needed.any(choice => chosen.has(choice))
    })
    and @counts.all(count => {
      count.least <= count.counted.count(choice => chosen.has(choice)) <= count.most
    })
}

// Prints the name first, so that a failure shows which model it was.
fn Plan.legal_table(self, name: Str, seed: Int, strength: Int = 2) -> Table {
  Console.print("{name}, in order {seed}")
  _ = Stdout.flush()
  model = @model(seed)
  start = Clock.monotonic()
  table = generate_quickly(model, strength, limit: 10s)
  Console.print("  {table.rows.size} rows, {(Clock.monotonic() - start).ms()} ms")
  check(table.rows.all(row => @allows(row)), "every row is legal")
  table
}

// Checks that the report has just the pairs p(i)=a, p(j)=b for which is_impossible(i, a, j, b),
// where i is below j, and that the rows have all the others. Returns the size of the report.
fn Plan.check_pairs(
  self,
  name: Str,
  seed: Int,
  is_impossible: fn(Int, Int, Int, Int) -> Bool,
) -> Size {
  table = @legal_table(name, seed)
  rows = table.rows.map(row => row.choices.sorted_by(position_of).map(value_of))
  reported = Set.of(table.impossible.map(group => {
    [first, second] = group.choices.sorted_by(position_of) else panic("a group is a pair")
    (position_of(first), value_of(first), position_of(second), value_of(second))
  }))

  for j in 0..@width {
    for i in 0..j {
      covered = Set.of(rows.map(row => (row[i], row[j])))
      for a in 0..@values {
        for b in 0..@values {
          check(reported.has((i, a, j, b)) == is_impossible(i, a, j, b), "the report is exact")
          check(covered.has((a, b)) != is_impossible(i, a, j, b), "every feasible pair appears")
        }
      }
    }
  }

  table.impossible.size
}
