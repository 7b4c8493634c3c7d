// Counts that stand for far more exclusions than could be written.

part of main

fn check_one_count(width: Size, least: Int, most: Int, on: Int) {
  var plan = Plan.alike(width, 2)
  plan.counts.push(on_between(0, width, least, most, on))
  _ = plan.check_pairs("from {least} to {most} of {width} at {on}", 0, (_, _, _, _) => false)
}

// The first twenty switches take five of the six, so no two of the last ten can be on.
fn check_nested_counts(on: Int) {
  var plan = Plan.alike(30, 2)
  plan.counts = [
    on_between(0, 30, 0, 6, on),
    on_between(0, 10, 2, 10, on),
    on_between(10, 20, 3, 10, on),
  ]
  _ = plan.check_pairs("nested counts at {on}", 0, (i, a, _, b) => i >= 20 and a == on and b == on)
}

// One count has to be quick whichever values it counts, including all of a parameter's, and
// whichever its condition and a few exclusions name.
fn check_drawn_count(seed: Int) {
  var rng = random.new(seed)
  var plan = Plan { sizes: List.filled_by(40, _ => Size(2 + rng.below(3))), time_limit: 20s }
  columns = numbers(40).map(at => numbers(plan.sizes[at]).map(value => set(at, value)))

  counted = columns.flat_map(column => rng.sample(column, Size(1 + rng.below(column.size))))
  named = rng.sample(columns, Size(rng.below(2) * rng.below(40)))
  condition = named.flat_map(column => column[(if rng.below(20) == 0 { 1 } else { 0 })..].list())
  least = rng.below(41)
  plan.counts.push(Count { counted, least, most: least + rng.below(3), condition })
  for _ in 0..rng.below(10) {
    plan.exclusions.push(rng.sample(columns, 2).map(column => column[rng.below(column.size)]))
  }

  plan.check_coverage(plan.legal_answer("drawn count {seed}", 0))
}

fn check_counts() {
  for on in [1, 0] {
    check_one_count(60, 10, 10, on)
    check_one_count(100, 0, 3, on)
    check_one_count(400, 200, 200, on)
    check_nested_counts(on)
  }

  for seed in 0..40 { check_drawn_count(seed) }
}
