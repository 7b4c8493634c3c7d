// Finds the rows of a table that aren't spare. A row is spare if each of its groups is also in some
// other row.
//
// A group's holders are the positions of the rows that have it, in order. Counting them for every
// group would take about as long as growing the table, and far more memory. So this walks through
// the groups as the grower does, and turns back wherever every holder is already kept.

part thinning_proof

import ./groups { can_continue, continues, is_falling_group }
import ./problem { Pick, is_group, is_row, shows }

// shared has the holders of the groups that several rows have, and no kept row had when it was
// listed.
type Thinner {
  sizes: [Size],
  strength: Size,
  rows: [List<Size>],
  required: Size,
  is_kept: List<Bool>,
  shared: List<List<Size>> = [],
}
  claim @is_kept.size == @rows.size and every row in @rows { is_row(@sizes, row) }
  claim every at, flag in @is_kept {
    if flag {
      at < @required or hold_a_group(@sizes, @strength, @rows, [at])
    }
  }
  claim every holders in @shared {
    holders.size > 0
      and are_positions(holders, @rows.size)
      and hold_a_group(@sizes, @strength, @rows, holders)
  }

// Both passes keep each row that's a group's only holder. That's nearly every row, so the first
// pass leaves the second few groups to list.
type Pass = sole_holders | shared_groups

// Returns the positions of the rows that stay, in order. The first `required` rows always do. The
// others are taken from the last to the first, and each goes if it's spare among those still there.
pub fn kept_positions(
  sizes: [Size],
  strength: Size,
  rows: [List<Size>],
  required: Size,
) -> List<Size> {
  proved require strength >= 1 and required <= rows.size
  proved require every row in rows { is_row(sizes, row) }
  claim terminates
  claim are_kept_rightly(sizes, strength, rows, required, result)

  positions = List.filled_by(rows.size, at => Size(at))
  var thinner = Thinner {
    sizes,
    strength,
    rows,
    required,
    is_kept: positions.map(at => at < required),
  }

  thinner.walk(:sole_holders, [], sizes.size, positions)
  thinner.walk(:shared_groups, [], sizes.size, positions)

  is_kept = with_first_holders(thinner.is_kept, thinner.shared)
  kept = positions.filter(at => is_kept[at])
  proof begins_with_all(kept, rows.size, required)
  prove every group: List<Pick> {
    if is_group(sizes, strength, group) and any row in rows { shows(row, group) } {
      any at in kept { shows(rows[at], group) }
    }
  } by {
    is_not_lost(thinner, is_kept, kept, group)
  }

  prove every at in kept {
    at < required or has_own_group(sizes, strength, rows, kept, at)
  } by {
    is_not_spare(thinner, is_kept, kept, at)
  }

  kept
}

// Visits each group that begins with the prefix, and goes on with parameters below `end`.
fn Thinner.walk(edit self, pass: Pass, prefix: [Pick], end: Size, holders: [Size]) {
  proved require prefix.size < @strength and can_continue(@sizes, prefix, end)
  proved require are_holders(@rows, prefix, holders)
  claim @grew_from(old self)
  claim if pass is :shared_groups { @has_settled_all(prefix, 0, end) }
  decreases end

  if holders.all(at => @is_kept[at]) { return }
  if prefix.size + 1 == @strength { return @walk_last(pass, prefix, end, holders) }

  // A lower parameter than this would leave too few to finish the group.
  low = @strength - prefix.size - 1
  prove every group: List<Pick> {
    if continues(@sizes, @strength, prefix, group) { group[prefix.size].parameter >= low }
  }

  // The late parameters have the most groups below them, so this finds sole holders soonest.
  for parameter in reverse low..end {
    invariant if pass is :shared_groups { @has_settled_all(prefix, parameter, end) }

    for value, narrowed in @split(holders, parameter) {
      invariant if pass is :shared_groups {
        @has_settled_all(prefix, parameter + 1, end)
          and @has_settled_values(prefix, parameter, value)
      }

      pick = Pick { parameter, value }
      prove are_holders(@rows, prefix + [pick], narrowed)

      // allow(deep-input): it goes no deeper than the strength.
      @walk(pass, prefix + [pick], parameter, narrowed)
      prove every group: List<Pick> {
        if pass is :shared_groups
            and continues(@sizes, @strength, prefix, group)
            and group[prefix.size] == pick {
          @has_settled(group)
        }
      }
    }
  }
}

// Does the same for a prefix that lacks just one pick. Nearly all groups are in a kept row, and one
// pass over the holders confirms that for all of a parameter's values.
fn Thinner.walk_last(edit self, pass: Pass, prefix: [Pick], end: Size, holders: [Size]) {
  proved require prefix.size + 1 == @strength and can_continue(@sizes, prefix, end)
  proved require are_holders(@rows, prefix, holders)
  claim @grew_from(old self)
  claim if pass is :shared_groups { @has_settled_all(prefix, 0, end) }

  var kept = holders.filter(at => @is_kept[at]), others = holders.filter(at => not @is_kept[at])
  var is_covered = List<Bool>()
  for parameter in 0..end {
    invariant @grew_from(old self)
    invariant if pass is :shared_groups { @has_settled_all(prefix, 0, parameter) }
    invariant every at in kept { holders.has(at) and @is_kept[at] }
    invariant are_positions(others, @rows.size) and every at in others { holders.has(at) }
    invariant every at in holders { kept.has(at) or others.has(at) }

    @mark_values(kept, parameter, edit is_covered)
    if others.all(at => is_covered[@rows[at][parameter]]) {
      prove every at in holders { is_covered[@rows[at][parameter]] }
      prove every group: List<Pick> {
        if continues(@sizes, @strength, prefix, group)
            and group[prefix.size].parameter == parameter {
          @has_settled(group)
        }
      } by {
        ends_after(@rows, prefix, group)
        if is_covered[group[prefix.size].value] {
          prove any at in kept { shows(@rows[at], group) }
        } else {
          prove every at, row in @rows { not shows(row, group) }
        }
      }

      continue
    }

    for value, narrowed in @split(others, parameter) {
      invariant @grew_from(old self) and every at in kept { @is_kept[at] }
      invariant if pass is :shared_groups {
        @has_settled_all(prefix, 0, parameter) and @has_settled_values(prefix, parameter, value)
      }

      spec group = prefix + [Pick { parameter, value }]
      proof ends_after(@rows, prefix, group)
      prove if is_covered[value] {
        any at in kept { shows(@rows[at], group) }
      }

      if not is_covered[value] { @record(pass, proof_only(group), narrowed) }
      prove if pass is :shared_groups { @has_settled(group) }
      prove every each: List<Pick> {
        if continues(@sizes, @strength, prefix, each) and each[prefix.size] == group[prefix.size] {
          each == group
        }
      }
    }

    kept = holders.filter(at => @is_kept[at])
    others = holders.filter(at => not @is_kept[at])
    if others.is_empty() { return }
  }
}

// Deals with a group that no kept row has.
fn Thinner.record(edit self, pass: Pass, group: ProofOnly<List<Pick>>, holders: [Size]) {
  proved require is_falling_group(@sizes, @strength, group) and are_holders(@rows, group, holders)
  claim @grew_from(old self)
  claim if pass is :shared_groups { @has_settled(group) }

  if holders.size == 1 { @is_kept[holders[0]] = true }
  if holders.size > 1 and pass is :shared_groups { @shared.push(holders) }
}

// Returns, for each of the parameter's values, the holders that have it.
fn Thinner.split(self, holders: [Size], parameter: Size) -> List<List<Size>> {
  proved require parameter < @sizes.size and are_positions(holders, @rows.size)
  claim result.size == @sizes[parameter]
  claim every value, part in result {
    are_positions(part, @rows.size)
      and (every at in part { holders.has(at) and @rows[at][parameter] == value })
  }

  claim every at in holders { result[@rows[at][parameter]].has(at) }

  var parts = List.filled(@sizes[parameter], List<Size>())
  for done, at in holders {
    invariant every value, part in parts {
      are_positions(part, @rows.size)
        and (every each in part {
          holders[..done].has(each) and @rows[each][parameter] == value
        })
    }

    parts[@rows[at][parameter]].push(at)
  }

  parts
}

// Sets a flag for each of the parameter's values, which says whether one of these rows has it.
fn Thinner.mark_values(self, holders: [Size], parameter: Size, edit is_covered: List<Bool>) {
  proved require parameter < @sizes.size and every at in holders { at < @rows.size }
  claim is_covered.size == @sizes[parameter]
  claim every value, flag in is_covered {
    flag == any at in holders { @rows[at][parameter] == value }
  }

  is_covered.clear()
  is_covered.grow_by(@sizes[parameter], false)
  for at in holders { is_covered[@rows[at][parameter]] = true }
}

// The later of two rows is the one to go, so a shared group falls to its first holder unless a
// later one has to stay. That's why the later rows are decided first.
fn with_first_holders(was_kept: [Bool], shared: [List<Size>]) -> List<Bool> {
  proved require every holders in shared {
    holders.size > 0 and are_positions(holders, was_kept.size)
  }

  claim are_added_rightly(was_kept, shared, result)

  var is_kept = copy was_kept
  latest_first = shared.sorted_by(holders => -holders[0])
  for done, holders in latest_first {
    invariant are_added_rightly(was_kept, latest_first[..done], is_kept)

    if not holders.any(at => is_kept[at]) { is_kept[holders[0]] = true }
  }

  is_kept
}

// The claims are written in these terms, which are never compiled.

// The required rows stay, and no group is lost. Each other row that stays has a group of its own.
// Only one list of positions is like that.
pub spec fn are_kept_rightly(
  sizes: [Size],
  strength: Int,
  rows: [List<Size>],
  required: Int,
  kept: [Size],
) -> Bool {
  are_positions(kept, rows.size)
    and required <= kept.size
    and (every at in 0..required { kept[at] == at })
    and (every group: List<Pick> {
      if is_group(sizes, strength, group) and any row in rows { shows(row, group) } {
        any at in kept { shows(rows[at], group) }
      }
    })
    and every at in kept {
      at < required or has_own_group(sizes, strength, rows, kept, at)
    }
}

// The row has a group that's otherwise only in later rows that went.
pub spec fn has_own_group(
  sizes: [Size],
  strength: Int,
  rows: [List<Size>],
  kept: [Size],
  at: Size,
) -> Bool {
  any group: List<Pick> {
    is_group(sizes, strength, group) and is_own_group(rows, kept, at, group)
  }
}

pub spec fn is_own_group(rows: [List<Size>], kept: [Size], at: Size, group: [Pick]) -> Bool {
  at < rows.size and shows(rows[at], group) and every other, row in rows {
    if shows(row, group) { other == at or (other > at and not kept.has(other)) }
  }
}

// They're all below the count, and go up.
pub spec fn are_positions(positions: [Size], count: Int) -> Bool {
  every later, position in positions {
    position < count and every at in 0..later { positions[at] < position }
  }
}
