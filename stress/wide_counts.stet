// One count of 2,000 switches at strength 1, with a limit that rows soon reach.

part of main

// Returns the table at strength 1, which has both values of every switch.
fn check_wide_count(width: Size, least: Int, most: Int, seed: Int = 0) -> Table {
  var plan = Plan { width, values: 2, counts: [on_between(0, width, least, most)] }
  if seed > 0 { plan.reword(seed) }
  table = plan.legal_table("from {least} to {most} of {width}", seed, strength: 1)
  check(table.impossible.is_empty(), "nothing is reported")
  for at, first in table.rows[0].choices {
    check(table.rows.any(row => row.choices[at] != first), "every value appears")
  }

  table
}

// Any limit that rows soon reach has to be quick, whether it's on the switches that are on or on
// those that are off.
fn check_drawn_wide_count(seed: Int) {
  var rng = random.new(seed)
  most = 1 + rng.below(3)
  least = rng.below(most + 1)
  limits = if seed % 2 == 0 { (least, most) } else { (2000 - most, 2000 - least) }
  _ = check_wide_count(2000, limits.0, limits.1, seed)
}

fn check_wide_counts() {
  check(check_wide_count(2000, 1, 1).rows.size == 2000, "there's a row for each switch")
  for seed in 1..=6 { check_drawn_wide_count(seed) }
}
