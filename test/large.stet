// Generates tables that are too large to compare with a list of every row, and checks them by
// counting. Each model's exclusions are simple enough that its impossible groups are known.

import covering { Choice, Combination, Model, Parameter }

fn numbers(parameters: [Parameter<Int>], row: Combination) -> List<Int> {
  parameters.map(parameter => parameter.value_in(row))
}

fn add_parameters(edit model: Model, count: Size, values: Size) -> List<Parameter<Int>> {
  List.filled_by(count, at => model.add_parameter("p{at}", List.filled_by(values, value => value)))
}

fn check(is_right: Bool, rule: Str) {
  if not is_right { panic("broken: {rule}") }
}

// Each of 300 switches that's on forces the next one on. So on and then off is impossible for any
// two of them, though only neighbors are excluded.
fn check_chain() {
  var model = Model.new()
  switches = add_parameters(edit model, 300, 2)
  for at in 1..300 {
    model.exclude([switches[at - 1].set_to(1), switches[at].set_to(0)])
  }

  table = model.generate()
  rows = table.rows.map(row => numbers(switches, row))
  check(rows.all(row => row.is_sorted()), "no row breaks an exclusion")

  var impossible = List<Combination>()
  for a in 0..300 {
    for b in a + 1..300 {
      check(Set.of(rows.map(row => (row[a], row[b]))).size == 3, "every feasible pair appears")
      impossible.push(Combination { choices: [Choice("p{a}", "1"), Choice("p{b}", "0")] })
    }
  }

  check(table.impossible == impossible, "just the impossible pairs are reported")
}

// Twelve ingredients are added in any order, so no two steps may have the same one.
fn check_orderings() {
  var model = Model.new()
  steps = add_parameters(edit model, 12, 12)
  for a in 0..12 {
    for b in 0..a {
      for value in 0..12 {
        model.exclude([steps[a].set_to(value), steps[b].set_to(value)])
      }
    }
  }

  table = model.generate(3)
  rows = table.rows.map(row => numbers(steps, row))
  check(rows.all(row => Set.of(row).size == 12), "no row breaks an exclusion")

  feasible = 12 * 11 * 10
  positions = List.filled_by(rows.size, at => at)
  var has_own_triple = List.filled(rows.size, false)
  for a in 0..12 {
    for b in 0..a {
      for c in 0..b {
        triples = positions.group_by(at => (rows[at][a], rows[at][b], rows[at][c]))
        check(triples.size == feasible, "every feasible triple appears")
        for _, holders in triples {
          if holders.size == 1 { has_own_triple[holders[0]] = true }
        }
      }
    }
  }

  check(not has_own_triple.has(false), "no row is spare")

  // There are 220 ways to choose three steps.
  check(table.impossible.size == 220 * (12 * 12 * 12 - feasible), "the other triples are reported")
}

fn main() {
  check_chain()
  check_orderings()
}
