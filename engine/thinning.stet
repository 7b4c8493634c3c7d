// Finds the rows of a table that aren't spare. A row is spare if each of its groups is also in some
// other row.
//
// A group's holders are the positions of the rows that have it, in order. Counting them for every
// group would take about as long as growing the table, and far more memory. So this walks through
// the groups as the grower does, and turns back wherever every holder is already kept.

import ./problem { Pick }

// shared has the holders of the groups that several rows have, and no kept row had when it was
// listed.
type Thinner {
  sizes: [Size],
  strength: Size,
  rows: [List<Size>],
  is_kept: List<Bool>,
  shared: List<List<Size>> = [],
}

// Both passes keep each row that's a group's only holder. That's nearly every row, so the first
// pass leaves the second few groups to list.
type Pass = sole_holders | shared_groups

// Returns the positions of the rows that stay, in order. The first `required` rows always do. The
// others are taken from the last to the first, and each goes if it's spare among those still there.
pub fn kept_positions(
  sizes: [Size],
  strength: Size,
  rows: [List<Size>],
  required: Size,
) -> List<Size> {
  positions = List.filled_by(rows.size, at => Size(at))
  var thinner = Thinner { sizes, strength, rows, is_kept: positions.map(at => at < required) }
  thinner.walk(:sole_holders, [], sizes.size, positions)
  thinner.walk(:shared_groups, [], sizes.size, positions)
  thinner.keep_first_holders()
  positions.filter(at => thinner.is_kept[at])
}

// Visits each group that begins with the prefix, and goes on with parameters below `end`.
fn Thinner.walk(edit self, pass: Pass, prefix: [Pick], end: Size, holders: [Size]) {
  decreases end

  if holders.all(at => @is_kept[at]) { return }
  if prefix.size + 1 == @strength { return @walk_last(pass, end, holders) }

  // The late parameters have the most groups below them, so this finds sole holders soonest.
  for parameter in reverse @strength - prefix.size - 1..end {
    for value, narrowed in @split(holders, parameter) {
      // allow(deep-input): it goes no deeper than the strength.
      @walk(pass, prefix + [Pick { parameter, value }], parameter, narrowed)
    }
  }
}

// Does the same for a prefix that lacks just one pick. Nearly all groups are in a kept row, and one
// pass over the holders confirms that for all of a parameter's values.
fn Thinner.walk_last(edit self, pass: Pass, end: Size, holders: [Size]) {
  var kept = holders.filter(at => @is_kept[at]), others = holders.filter(at => not @is_kept[at])
  var is_covered = List<Bool>()
  for parameter in 0..end {
    @mark_values(kept, parameter, edit is_covered)
    if others.all(at => is_covered[@rows[at][parameter]]) { continue }

    for value, narrowed in @split(others, parameter) {
      if not is_covered[value] { @record(pass, narrowed) }
    }

    kept = holders.filter(at => @is_kept[at])
    others = holders.filter(at => not @is_kept[at])
    if others.is_empty() { return }
  }
}

// Deals with a group that no kept row has.
fn Thinner.record(edit self, pass: Pass, holders: [Size]) {
  if holders.size == 1 { @is_kept[holders[0]] = true }
  if holders.size > 1 and pass is :shared_groups { @shared.push(holders) }
}

// The later of two rows is the one to go, so a shared group falls to its first holder unless a
// later one has to stay. That's why the later rows are decided first.
fn Thinner.keep_first_holders(edit self) {
  for holders in @shared.sorted_by(each => -each[0]) {
    if not holders.any(at => @is_kept[at]) { @is_kept[holders[0]] = true }
  }
}

// Returns, for each of the parameter's values, the holders that have it.
fn Thinner.split(self, holders: [Size], parameter: Size) -> List<List<Size>> {
  var parts = List.filled(@sizes[parameter], List<Size>())
  for at in holders { parts[@rows[at][parameter]].push(at) }
  parts
}

// Sets a flag for each of the parameter's values, which says whether one of these rows has it.
fn Thinner.mark_values(self, holders: [Size], parameter: Size, edit is_covered: List<Bool>) {
  is_covered.clear()
  is_covered.grow_by(@sizes[parameter], false)
  for at in holders { is_covered[@rows[at][parameter]] = true }
}
