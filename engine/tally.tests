import random
import ./brute_force { groups_in, groups_of, legal_rows, random_problem }
import ./problem { Pick, Problem }

test "a value's gain is the number of groups that it would add" (seed: u32) {
  var rng = random.new(seed)

  // The new parameter comes last, and may need more than one byte for each stem.
  parameter = Size(rng.below(6))
  sizes = List.filled_by(parameter, _ => Size(1 + rng.below(3))) + [Size(1 + rng.below(17))]
  strength = Size(1 + rng.below(sizes.size))
  var tally = Tally(Numbering.new(sizes, strength) else panic("it's small"), parameter)
  var seen = Set<List<Pick>>()
  for _ in 0..10 {
    row = Draft {
      values: sizes.map(size => Size(rng.below(size))),
      is_fixed: sizes.map(_ => rng.below(4) > 0),
    }

    groups_by_value = List.filled_by(sizes[parameter], value => {
      groups_in(row.values[..parameter] + [Size(value)], strength).filter(group => {
        group[0].parameter == parameter and group[1..].all(pick => row.is_fixed[pick.parameter])
      })
    })

    stems = tally.open_stems(row)
    expect tally.gains(stems)
      == groups_by_value.map(groups => groups.count(each => not seen.has(each)))
    tally.record(stems, row.values[parameter])
    seen.extend(groups_by_value[row.values[parameter]])
  }
}

test "only the number of whole groups has to fit" {
  expect Numbering.new(List.filled(200, Size(1)), 199) is not none
  expect Numbering.new(List.filled(200, Size(1)), 100) is none
  expect Numbering.new(List.filled(2, Size(1 << 40)), 2) is none
}

test "2^56 groups fit, and one more doesn't" {
  expect Numbering.new([1 << 55, 1 << 55], 1) is not none
  expect Numbering.new([1 << 55, 1 << 55, 1], 1) is none
  expect Numbering.new([1 << 28, 1 << 28], 2) is not none
  expect Numbering.new([257, 5153, 54_410_972_897], 3) is none  // Their product is 2^56 + 1.
}

// The claims count groups by a formula, and Numbering is proved to follow it. This checks that the
// formula is right.
test "the count of whole groups is the size of a list of them" (seed: u32) {
  var rng = random.new(seed)
  sizes = random_problem(edit rng).sizes
  strength = Size(1 + rng.below(sizes.size))
  numbering = Numbering.new(sizes, strength) else panic("it's small")
  expect numbering.counts[strength][sizes.size]
    == groups_of(legal_rows(Problem { sizes, exclusions: [] }), strength).size
}
