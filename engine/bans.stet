// Lists of picks that no row may have all of, indexed by pick.

import ./problem { Pick, has_picks, shows }

// mentions[parameter][value] has the positions in all of the bans that have that pick.
pub type Bans { pub readonly all: List<List<Pick>>, pub readonly mentions: List<List<List<Size>>> }
  claim every at, ban in @all {
    every pick in ban { is_mentioned(@mentions, pick, at) }
  }

pub spec fn is_mentioned(mentions: [List<List<Size>>], pick: Pick, at: Int) -> Bool {
  pick.parameter < mentions.size
    and pick.value < mentions[pick.parameter].size
    and any each in mentions[pick.parameter][pick.value] { each == at }
}

// There's a list of mentions for just the values that exist.
pub spec fn Bans.fits(self, sizes: [Size]) -> Bool {
  @mentions.size == sizes.size
    and every parameter, size in sizes { @mentions[parameter].size == size }
}

pub fn Bans.new(sizes: [Size]) -> Bans {
  claim result.all.is_empty() and result.fits(sizes)

  Bans { all: [], mentions: sizes.map(size => List.filled(size, List<Size>())) }
}

pub fn Bans.add(edit self, picks: [Pick]) {
  claim @all == old @all + [picks]
  claim @mentions.size == old @mentions.size
  claim every parameter, lists in @mentions { lists.size == (old @mentions)[parameter].size }

  for pick in picks { @mentions[pick.parameter][pick.value].push(@all.size) }

  @all.push(picks)
}

// Returns the positions of those suspects that the row breaks.
pub fn Bans.broken_among(self, row: [Size], suspects: [Size]) -> List<Size> {
  claim every at in result { at < @all.size and shows(row, @all[at]) }
  claim every at in suspects {
    if at < @all.size and shows(row, @all[at]) { result.has(at) }
  }

  suspects.filter(at => has_picks(row, @all[at]))
}
