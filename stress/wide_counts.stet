// One count of 2,000 switches at strength 1, with a limit that rows soon reach.

part of main

// Checks that the table has both values of every switch, and returns its number of rows.
fn check_wide_count(width: Size, least: Int, most: Int, seed: Int = 0) -> Size {
  var plan = Plan.alike(width, 2)
  plan.counts.push(on_between(0, width, least, most))
  if seed > 0 { plan.reword(seed) }
  answer = plan.legal_answer("from {least} to {most} of {width}", seed, strength: 1)
  check(answer.impossible.is_empty(), "nothing is reported")
  for at, first in answer.rows[0] {
    check(answer.rows.any(row => row[at] != first), "every value appears")
  }

  answer.rows.size
}

// Any limit that rows soon reach has to be quick, whether it's on the switches that are on or on
// those that are off.
fn check_drawn_wide_count(seed: Int) {
  var rng = random.new(seed)
  most = 1 + rng.below(3)
  least = rng.below(most + 1)
  limits = if seed % 2 == 0 { (least, most) } else { (2000 - most, 2000 - least) }
  _ = check_wide_count(2000, limits.0, limits.1, seed)
}

fn check_wide_counts() {
  check(check_wide_count(2000, 1, 1) == 2000, "there's a row for each switch")
  for seed in 1..=6 { check_drawn_wide_count(seed) }
}
