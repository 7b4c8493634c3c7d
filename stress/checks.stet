// Generates a plan's table within a time limit, and checks it.

part of main

// A table in a plan's numbers. Each row has the value of p0 first, whatever order the model had.
data Answer { rows: List<List<Int>>, impossible: List<List<Setting>> }

fn check(is_right: Bool, rule: Str) {
  if not is_right { panic("broken: {rule}") }
}

fn generate_quickly(model: Model, strength: Int, limit: Duration) -> Table {
  limits = tasks.Limits { cpu: :total(limit) }
  tasks.isolated(limits: limits, () => model.generate(strength)) catch tasks.StopReport(report) {
    panic("no table: {report}")
  }
}

// Returns the table of the plan's model in this order, once its rows are known to be legal. It
// prints the name first, so that a failure shows which model it was.
fn Plan.legal_answer(self, name: Str, seed: Int, strength: Int = 2) -> Answer {
  Console.print("{name}, in order {seed}")
  _ = Stdout.flush()
  model = @model(seed)
  start = Clock.monotonic()
  table = generate_quickly(model, strength, @time_limit)
  Console.print("  {table.rows.size} rows, {(Clock.monotonic() - start).ms()} ms")

  rows = table.rows.map(row => settings_in(row).sorted().map(setting => setting.value))
  @check_legal(rows)

  // In the plan's own order, the report has to be sorted already.
  impossible = table.impossible.map(group => settings_in(group))
  if seed == 0 { return Answer { rows, impossible } }
  Answer { rows, impossible: impossible.map(group => group.sorted()).sorted() }
}

fn Plan.check_legal(self, rows: [List<Int>]) {
  // There may be half a million exclusions, so a row is only compared with those whose last setting
  // it has.
  by_last = @exclusions.group_by(exclusion => exclusion[exclusion.size - 1])
  for row in rows {
    for at, value in row {
      exclusions = by_last.get(set(at, value)) else continue
      check(exclusions.all(each => hits(row, each) < each.size), "no row breaks an exclusion")
    }

    for need in @needs {
      if meets(row, need.condition) { check(meets(row, need.needed), "no row breaks a need") }
    }

    for count in @counts {
      if not meets(row, count.condition) { continue }
      check(count.least <= hits(row, count.counted) <= count.most, "no row breaks a count")
    }
  }
}

fn hits(row: [Int], settings: [Setting]) -> Int {
  settings.count(setting => row[setting.at] == setting.value)
}

fn meets(row: [Int], condition: [Setting]) -> Bool {
  condition.all(named => condition.has(set(named.at, row[named.at])))
}

// Checks that each pair is either in a row or reported, and not both.
fn Plan.check_coverage(self, answer: Answer) {
  reported = Set.of(answer.impossible.map(pair => (pair[0], pair[1])))
  check(reported.size == answer.impossible.size, "no pair is reported twice")

  columns = numbers(@sizes.size).map(at => answer.rows.map(row => row[at]))
  for j, width in @sizes {
    for i in 0..j {
      var is_covered = List.filled(@sizes[i] * width, false)
      for at, a in columns[i] { is_covered[a * width + columns[j][at]] = true }
      for at, flag in is_covered {
        is_reported = reported.has((set(i, at / width), set(j, at % width)))
        check(flag != is_reported, "each pair is either in a row or reported")
      }
    }
  }
}

// Checks that the report has just the pairs p(i)=a, p(j)=b for which is_impossible(i, a, j, b),
// where i is below j, and that the rows have all the others. Returns the size of the report.
fn Plan.check_pairs(
  self,
  name: Str,
  seed: Int,
  is_impossible: fn(Int, Int, Int, Int) -> Bool,
) -> Size {
  var expected = List<List<Setting>>()
  for i, size in @sizes {
    for a in 0..size {
      for j in i + 1..@sizes.size {
        for b in 0..@sizes[j] {
          if is_impossible(i, a, j, b) { expected.push([set(i, a), set(j, b)]) }
        }
      }
    }
  }

  answer = @legal_answer(name, seed)
  check(answer.impossible == expected, "the report is exact")
  @check_coverage(answer)
  expected.size
}
