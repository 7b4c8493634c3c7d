// Times large models. With arguments, it only runs the cases that they name.

import covering { Choice, Model }
import random

// The exclusions are random, and each has `width` choices.
table Case      | parameters: Size | values: Size | strength: Int | exclusions: Size | width: Size {
  wide          | 1000             | 4            | 2             | 2000             | 2
  many_values   | 3                | 1000         | 2             | 1000             | 2
  triples       | 100              | 4            | 3             | 100              | 2
  switches      | 200              | 2            | 3             | 150              | 2
  quadruples    | 50               | 4            | 4             | 0                | 2
  strength_six  | 15               | 4            | 6             | 10               | 3
  tangled       | 50               | 5            | 2             | 1200             | 2
  tangled_three | 100              | 2            | 2             | 380              | 3
}

fn model_for(case: Case) -> Model {
  var model = Model.new(), rng = random.new(1)
  names = List.filled_by(case.parameters, at => "p{at}")
  for name in names {
    _ = model.add_parameter(name, List.filled_by(case.values, value => value))
  }

  for _ in 0..case.exclusions {
    chosen = rng.sample(names, case.width)
    model.exclude(chosen.map(name => Choice(name, "{rng.below(case.values)}")))
  }

  model
}

fn main() {
  names = Env.args()
  for case in Case.all {
    if not names.is_empty() and not names.any(name => name == case.name) { continue }
    model = model_for(case)
    start = Clock.monotonic()
    table = model.generate(case.strength)
    elapsed = Clock.monotonic() - start
    Console.print(
      "{case.name}: {table.rows.size} rows, {table.impossible.size} impossible, {elapsed.ms()} ms"
    )
    _ = Stdout.flush()
  }
}
