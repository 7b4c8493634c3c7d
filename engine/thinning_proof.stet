// Shows that the walk through the groups keeps just the rows that it should.

part of thinning

spec fn are_holders(rows: [List<Size>], picks: [Pick], holders: [Size]) -> Bool {
  are_positions(holders, rows.size)
    and (every at in holders { shows(rows[at], picks) })
    and every at, row in rows {
      if shows(row, picks) { holders.has(at) }
    }
}

// These are all the holders of some group.
spec fn hold_a_group(sizes: [Size], strength: Int, rows: [List<Size>], holders: [Size]) -> Bool {
  opaque

  any group: List<Pick> {
    is_group(sizes, strength, group) and are_holders(rows, group, holders)
  }
}

// The task is the same, and nothing that was kept or listed has been lost.
spec fn Thinner.grew_from(self, earlier: Thinner) -> Bool {
  @sizes == earlier.sizes
    and @strength == earlier.strength
    and @rows == earlier.rows
    and @required == earlier.required
    and earlier.shared.is_prefix_of(@shared)
    and every at, flag in earlier.is_kept {
      if flag { @is_kept[at] }
    }
}

// No row has the group, or a kept one does, or one will be kept from a list of rows that do.
spec fn Thinner.has_settled(self, group: [Pick]) -> Bool {
  (every row in @rows { not shows(row, group) })
    or (any at, row in @rows { @is_kept[at] and shows(row, group) })
    or any holders in @shared {
      every at in holders { shows(@rows[at], group) }
    }
}

// Every group is settled that goes on from the prefix with a parameter in low..high.
spec fn Thinner.has_settled_all(self, prefix: [Pick], low: Int, high: Int) -> Bool {
  every group: List<Pick> {
    if continues(@sizes, @strength, prefix, group) and low <= group[prefix.size].parameter < high {
      @has_settled(group)
    }
  }
}

// Every group is settled that goes on from the prefix with one of the parameter's first few values.
spec fn Thinner.has_settled_values(self, prefix: [Pick], parameter: Int, count: Int) -> Bool {
  every group: List<Pick> {
    if continues(@sizes, @strength, prefix, group)
        and group[prefix.size].parameter == parameter
        and group[prefix.size].value < count {
      @has_settled(group)
    }
  }
}

// Each list has a kept row, and each row that was added is the first of a list that has no other.
spec fn are_added_rightly(was_kept: [Bool], shared: [List<Size>], is_kept: [Bool]) -> Bool {
  is_kept.size == was_kept.size
    and (every holders in shared {
      any at in holders { is_kept.get(at) == true }
    })
    and every at, flag in is_kept {
      if was_kept[at] {
        flag
      } else if flag {
        any holders in shared {
          holders.first() == at
            and every other in holders { other == at or is_kept.get(other) == false }
        }
      }
    }
}

proof fn begins_with_all(positions: [Size], count: Int, first: Int) {
  require are_positions(positions, count), 0 <= first <= count
  require every at in 0..first {
    any each in positions { each == at }
  }

  claim first <= positions.size and every at in 0..first { positions[at] == at }
  decreases first

  if first > 0 { begins_with_all(positions, count, first - 1) }
}

proof fn is_not_lost(thinner: Thinner, is_kept: [Bool], kept: [Size], group: List<Pick>) {
  require group.size <= Size.max_items(), thinner.strength >= 1
  require thinner.has_settled_all([], 0, thinner.sizes.size)
  require are_added_rightly(thinner.is_kept, thinner.shared, is_kept)
  require are_positions(kept, is_kept.size), every at, flag in is_kept { flag == kept.has(at) }
  require is_group(thinner.sizes, thinner.strength, group)
  require any row in thinner.rows { shows(row, group) }
  claim any at in kept { shows(thinner.rows[at], group) }

  falling = group.sorted_by(pick => -pick.parameter)

  // The thinner only settles groups that are listed from the highest parameter down, but the order
  // doesn't change which rows have one.
  prove every row in thinner.rows { shows(row, falling) == shows(row, group) }
  prove thinner.has_settled(falling)
}

proof fn is_not_spare(thinner: Thinner, is_kept: [Bool], kept: [Size], at: Size) {
  require are_added_rightly(thinner.is_kept, thinner.shared, is_kept)
  require are_positions(kept, is_kept.size), every each, flag in is_kept { flag == kept.has(each) }
  require kept.has(at)
  claim at < thinner.required
    or has_own_group(thinner.sizes, thinner.strength, thinner.rows, kept, at)

  // A row that the walk kept is required, or is a group's only holder.
  if not thinner.is_kept[at] {
    found = thinner.shared.first_where(holders => {
      holders.first() == at
        and every other in holders { other == at or is_kept.get(other) == false }
    })

    if found is some(holders) {
      first_has_own_group(thinner.sizes, thinner.strength, thinner.rows, kept, holders)
    }
  }
}

proof fn first_has_own_group(
  sizes: [Size],
  strength: Int,
  rows: [List<Size>],
  kept: [Size],
  holders: [Size],
) {
  require holders.size > 0, hold_a_group(sizes, strength, rows, holders)
  require every other in holders { other == holders[0] or not kept.has(other) }
  claim has_own_group(sizes, strength, rows, kept, holders[0])
}

proof fn ends_after(rows: [List<Size>], prefix: [Pick], group: [Pick]) {
  require prefix.is_prefix_of(group), group.size == prefix.size + 1
  claim every row in rows {
    shows(row, group) == (shows(row, prefix) and shows(row, [group[prefix.size]]))
  }
}
