// The order in which the grower and the thinner walk through the groups, for their claims. Both
// list a group from its highest parameter down, and reach it by adding picks to a prefix. None of
// this is compiled.

import ./problem { Pick }

pub spec fn is_falling_group(sizes: [Size], strength: Int, picks: [Pick]) -> Bool {
  picks.size == strength and descends(picks) and every pick in picks {
    pick.parameter < sizes.size and pick.value < sizes[pick.parameter]
  }
}

pub spec fn descends(picks: [Pick]) -> Bool {
  every at in 1..picks.size { picks[at].parameter < picks[at - 1].parameter }
}

// The picks are a group that begins with the prefix, and is longer.
pub spec fn continues(sizes: [Size], strength: Int, prefix: [Pick], picks: [Pick]) -> Bool {
  is_falling_group(sizes, strength, picks)
    and prefix.size < picks.size
    and prefix.is_prefix_of(picks)
}

// The prefix may begin a group, whose next pick may be for any parameter below `end`.
pub spec fn can_continue(sizes: [Size], prefix: [Pick], end: Int) -> Bool {
  is_falling_group(sizes, prefix.size, prefix)
    and end <= if prefix.last() is some(last) { last.parameter } else { sizes.size }
}

// A pick's parameter has to be high enough for the picks after it to have lower ones.
pub proof fn leaves_room(picks: [Pick], at: Int) {
  require descends(picks), 0 <= at < picks.size
  claim picks[at].parameter >= picks.size - 1 - at
  decreases picks.size - at

  if at + 1 < picks.size { leaves_room(picks, at + 1) }
}
