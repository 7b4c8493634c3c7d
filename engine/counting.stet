// Says how many groups a problem has, for the claims about its limit. None of this is compiled.

// The number of ways to give values to `strength` different parameters. A group either leaves the
// last parameter out, or has one of its values.
pub spec fn group_count(sizes: [Size], strength: Int) -> Int {
  claim result >= 0
  claim if strength < 0 { result == 0 }

  if strength == 0 { return 1 }
  last = sizes.last() else return 0
  others = sizes[..sizes.size - 1]
  group_count(others, strength) + last * group_count(others, strength - 1)
}

// This is the limit that README.md states.
pub spec fn has_too_many_groups(sizes: [Size], strength: Int) -> Bool {
  group_count(sizes, strength) > 1 << 56
}

// Each smaller group among the first parameters can be finished with the later ones.
pub proof fn parts_are_fewer(sizes: [Size], strength: Int, end: Int, picks: Int) {
  require every size in sizes { size > 0 }
  require 0 <= picks <= strength, 0 <= end <= sizes.size - (strength - picks)
  claim group_count(sizes[..end], picks) <= group_count(sizes, strength)
  decreases sizes.size - end

  if end < sizes.size {
    parts_are_fewer(sizes, strength, end + 1, min(picks + 1, strength))
  }
}

// Any parameter can play the part of the last one.
proof fn count_without(sizes: [Size], strength: Int, at: Int) {
  require 0 <= at < sizes.size
  claim group_count(sizes, strength)
    == group_count(sizes.without(at), strength)
      + sizes[at] * group_count(sizes.without(at), strength - 1)
  decreases sizes.size

  others = sizes[..sizes.size - 1]
  if at < others.size {
    count_without(others, strength, at)
    count_without(others, strength - 1, at)
  }
}

pub proof fn order_is_ignored(a: [Size], b: [Size], strength: Int) {
  require is_permutation(a, b)
  claim group_count(a, strength) == group_count(b, strength)
  decreases a.size

  if a.last() is some(last) {
    if b.find(last) is some(at) {
      others = a[..a.size - 1]
      count_without(b, strength, at)
      order_is_ignored(others, b.without(at), strength)
      order_is_ignored(others, b.without(at), strength - 1)
    }
  }
}
