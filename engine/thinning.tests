import random
import ./brute_force { groups_in, groups_of }

// Strikes out spare rows as one would by hand, from the last to the first.
fn plainly_kept(strength: Size, rows: [List<Size>], required: Size) -> List<Size> {
  var kept = List.filled_by(rows.size, at => Size(at))
  for at in reverse required..rows.size {
    others = kept.filter(other => other != at)
    elsewhere = groups_of(others.map(other => rows[other]), strength)
    if groups_in(rows[at], strength).all(group => elsewhere.has(group)) { kept = others }
  }

  kept
}

// Drawn rows are spare far more often than grown ones, and more often because of each other.
test "the same rows stay as when spare ones are struck out by hand" {
  var rng = random.new(each(0..600))
  sizes = List.filled_by(1 + rng.below(5), _ => Size(1 + rng.below(4)))
  strength = Size(1 + rng.below(sizes.size))
  rows = List.filled_by(rng.below(25), _ => sizes.map(size => Size(rng.below(size))))
  required = Size(rng.below(min(rows.size, 3) + 1))
  expect kept_positions(sizes, strength, rows, required) == plainly_kept(strength, rows, required)
}

test "of two rows that make each other spare, the later goes" {
  expect kept_positions([2, 2], 2, [[0, 1], [1, 1], [0, 1]], 0) == [0, 1]
}

test "a row that's gone doesn't make an earlier one spare, and one that stays does" {
  // Every row is spare. The last goes, so the two before it stay, and they have all of the first.
  expect kept_positions([2, 2], 1, [[0, 0], [0, 1], [1, 0], [1, 1]], 0) == [1, 2]
}
