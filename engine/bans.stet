// Lists of picks that no row may have all of, indexed by pick.

import ./problem { Pick }

// Fewer mentions than this are passed over faster one by one than by a binary search.
const min_skip = 16

// mentions[parameter][value] has an entry for each ban that has that pick.
pub type Bans {
  pub readonly all: List<List<Pick>>,
  mentions: List<List<List<Mention>>>,

  // The mentions of this many bans come first in each list, and are sorted.
  sorted_count: Size = 0,
}
  claim every at, ban in @all {
    every pick in ban { is_mentioned(@mentions, pick, at) }
  }
  claim are_true(@mentions, @all)
  claim @sorted_count <= @all.size and are_sorted(@mentions, @sorted_count)

// Another of a ban's picks if it has one, and the ban's position in all.
data Mention { other: Pick, at: Size }

pub fn Bans.new(sizes: [Size]) -> Bans {
  claim result.all.is_empty() and result.fits(sizes)

  Bans { all: [], mentions: sizes.map(size => List.filled(size, List<Mention>())) }
}

pub fn Bans.add(edit self, picks: [Pick]) {
  claim @all == old @all + [picks]
  claim @mentions.size == old @mentions.size
  claim every parameter, lists in @mentions { lists.size == (old @mentions)[parameter].size }

  // The earliest parameters have the most values, so their picks are the likeliest to be missing.
  earliest = picks.min()
  for place, pick in picks {
    invariant @all == old @all and are_true(@mentions, @all + [picks])
    invariant @sorted_count == old @sorted_count and are_sorted(@mentions, @sorted_count)
    invariant every at, ban in @all {
      every each in ban { is_mentioned(@mentions, each, at) }
    }

    invariant every each in picks[..place] { is_mentioned(@mentions, each, @all.size) }

    other = if earliest is some(first) and first != pick {
      first
    } else {
      picks.get(place + 1) else picks[0]
    }

    @mentions[pick.parameter][pick.value].push(Mention { other, at: @all.size })
  }

  @all.push(picks)
}

// Lets a scan skip the bans so far that a row can't break, even if there's one for each of 2,000
// values. Keeping the lists sorted as each ban is added would take quadratic time.
pub fn Bans.sort(edit self) {
  claim @all == old @all and @mentions.size == old @mentions.size
  claim every parameter, lists in @mentions { lists.size == (old @mentions)[parameter].size }

  @mentions = @mentions.map(lists => lists.map(list => sorted_mentions(list)))
  @sorted_count = @all.size
}

fn sorted_mentions(mentions: [Mention]) -> List<Mention> {
  claim every each in mentions { result.has(each) }
  claim every each in result { mentions.has(each) }
  claim every later, mention in result {
    every at in 0..later { result[at].other <= mention.other }
  }

  mentions.list().sorted_by(each => each.other)
}

// Returns the positions of the bans that have the pick, and that the row would break if it had it.
pub fn Bans.broken_with(self, row: [Size], pick: Pick) -> List<Size> {
  proved require row.size == @mentions.size
  proved require pick.parameter < @mentions.size and pick.value < @mentions[pick.parameter].size
  claim never panics
  claim every at in result { at < @all.size and would_break(row, pick, @all[at]) }
  claim every at, ban in @all {
    if ban.has(pick) and would_break(row, pick, ban) { result.has(at) }
  }

  mentions = @mentions[pick.parameter][pick.value]
  var broken = List<Size>(), place = 0
  while place < mentions.size {
    invariant every each in mentions[..place] {
      if would_break(row, pick, @all[each.at]) { broken.has(each.at) }
    }

    Mention { other, at } = mentions[place]
    place += 1
    if other == pick or row[other.parameter] == other.value {
      if @all[at].all(each => each == pick or row[each.parameter] == each.value) { broken.push(at) }
    } else if other.parameter != pick.parameter
        and mentions.get(place + min_skip)?.other.parameter == other.parameter {
      // This goes to the row's value of that parameter, or if that's behind, to the next parameter.
      value = row[other.parameter]
      place += mentions[place..].partition_point(each => {
        each.at < @sorted_count
          and each.other.parameter == other.parameter
          and (each.other.value < value or other.value > value)
      })
    }
  }

  broken
}

// The claims are written in these terms, which are never compiled.

// There's a list of mentions for just the values that exist.
pub spec fn Bans.fits(self, sizes: [Size]) -> Bool {
  @mentions.size == sizes.size
    and every parameter, size in sizes { @mentions[parameter].size == size }
}

pub spec fn would_break(row: [Size], pick: Pick, ban: [Pick]) -> Bool {
  every each in ban {
    each == pick or (each.parameter < row.size and row[each.parameter] == each.value)
  }
}

spec fn is_mentioned(mentions: [List<List<Mention>>], pick: Pick, at: Int) -> Bool {
  pick.parameter < mentions.size
    and pick.value < mentions[pick.parameter].size
    and any each in mentions[pick.parameter][pick.value] { each.at == at }
}

// Each mention is of a ban that has its other pick.
spec fn are_true(mentions: [List<List<Mention>>], all: [List<Pick>]) -> Bool {
  every lists in mentions {
    every list in lists {
      every mention in list { mention.at < all.size and all[mention.at].has(mention.other) }
    }
  }
}

spec fn are_sorted(mentions: [List<List<Mention>>], count: Int) -> Bool {
  every lists in mentions {
    every list in lists { is_sorted_below(list, count) }
  }
}

spec fn is_sorted_below(list: [Mention], count: Int) -> Bool {
  every later, mention in list {
    if mention.at < count {
      every at in 0..later { list[at].at < count and list[at].other <= mention.other }
    }
  }
}
