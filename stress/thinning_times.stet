// Leaving spare rows out may at most double a model's time. Only the engine can time the two parts
// separately.

part of main

import ../engine/ordering
import ../engine/problem { Pick, Problem }
import ../engine/thinning

// The models here spend at most about a quarter as long on thinning as on growing.
fn check_thinning_time(parameters: Size, values: Size, strength: Size, exclusion_count: Size) {
  var rng = random.new(1)
  positions = List.filled_by(parameters, at => Size(at))
  exclusions = List.filled_by(exclusion_count, _ => {
    rng.sample(positions, 2).map(parameter => Pick { parameter, value: rng.below(values) })
  })

  problem = Problem { sizes: List.filled(parameters, values), exclusions }
  start = Clock.monotonic()
  rows = ordering.solve(problem, strength).rows
  grown = Clock.monotonic()
  _ = thinning.kept_positions(problem.sizes, strength, rows, 0)
  check(Clock.monotonic() - grown <= grown - start, "thinning takes no longer than growing")
}

// These have many parameters, many groups in a row, a high strength, and many rows.
fn check_thinning_times() {
  check_thinning_time(1000, 4, 2, 2000)
  check_thinning_time(100, 4, 3, 100)
  check_thinning_time(15, 4, 6, 0)
  check_thinning_time(3, 500, 2, 500)
}
