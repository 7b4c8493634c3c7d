// Lists of picks that no row may have all of, indexed by pick.

import ./problem { Pick, has_picks, shows }

// mentions[parameter][value] has the positions in all of the bans that have that pick.
pub type Bans { pub readonly all: List<List<Pick>>, mentions: List<List<List<Size>>> }
  claim every at, ban in @all {
    every pick in ban { is_mentioned(@mentions, pick, at) }
  }
  claim are_true(@mentions, @all)

spec fn is_mentioned(mentions: [List<List<Size>>], pick: Pick, at: Int) -> Bool {
  pick.parameter < mentions.size
    and pick.value < mentions[pick.parameter].size
    and any each in mentions[pick.parameter][pick.value] { each == at }
}

// Each mention is of a ban that exists.
spec fn are_true(mentions: [List<List<Size>>], all: [List<Pick>]) -> Bool {
  every lists in mentions {
    every list in lists {
      every at in list { at < all.size }
    }
  }
}

// There's a list of mentions for just the values that exist.
pub spec fn Bans.fits(self, sizes: [Size]) -> Bool {
  @mentions.size == sizes.size
    and every parameter, size in sizes { @mentions[parameter].size == size }
}

pub fn Bans.new(sizes: [Size]) -> Bans {
  claim result.all.is_empty() and result.fits(sizes)

  Bans { all: [], mentions: sizes.map(size => List.filled(size, List<Size>())) }
}

pub fn Bans.add(edit self, picks: [Pick]) {
  claim @all == old @all + [picks]
  claim @mentions.size == old @mentions.size
  claim every parameter, lists in @mentions { lists.size == (old @mentions)[parameter].size }

  for place, pick in picks {
    invariant @all == old @all and are_true(@mentions, @all + [picks])
    invariant every at, ban in @all {
      every each in ban { is_mentioned(@mentions, each, at) }
    }

    invariant every each in picks[..place] { is_mentioned(@mentions, each, @all.size) }

    @mentions[pick.parameter][pick.value].push(@all.size)
  }

  @all.push(picks)
}

// Returns the positions of the bans that have the pick, and that the row breaks.
pub fn Bans.broken_with(self, row: [Size], pick: Pick) -> List<Size> {
  proved require row.size == @mentions.size
  proved require pick.parameter < @mentions.size and pick.value < @mentions[pick.parameter].size
  claim never panics
  claim every at in result { at < @all.size and shows(row, @all[at]) }
  claim every at, ban in @all {
    if ban.has(pick) and shows(row, ban) { result.has(at) }
  }

  @mentions[pick.parameter][pick.value].filter(at => has_picks(row, @all[at]))
}

// Counts the bans that have the pick, and whose other picks all pass the test.
pub fn Bans.count_with(self, pick: Pick, is_held: pure fn(Pick) -> Bool) -> Int {
  @mentions[pick.parameter][pick.value].count(at => {
    @all[at].all(other => other == pick or is_held(other))
  })
}
