// Lists of picks that no row may have all of, indexed by pick.

import ./problem { Pick, has_picks }

// mentions[parameter][value] has the positions in all of the bans that have that pick.
pub type Bans { pub readonly all: List<List<Pick>>, pub readonly mentions: List<List<List<Size>>> }

pub fn Bans.new(sizes: [Size]) -> Bans {
  Bans { all: [], mentions: sizes.map(size => List.filled(size, List<Size>())) }
}

pub fn Bans.add(edit self, picks: [Pick]) {
  for pick in picks { @mentions[pick.parameter][pick.value].push(@all.size) }
  @all.push(picks)
}

// Returns the positions of those suspects that the row breaks.
pub fn Bans.broken_among(self, row: [Size], suspects: [Size]) -> List<Size> {
  suspects.filter(at => has_picks(row, @all[at]))
}
