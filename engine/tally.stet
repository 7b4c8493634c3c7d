// Tracks which groups the rows still lack while they're given values for a new parameter.
//
// Each such group is a value of the new parameter and a stem, which is the group's other picks. The
// tally only guides the choice of values, so a mistake here would cost rows, but not coverage.

import ./counting { group_count, has_too_many_groups, parts_are_fewer }
import ./draft { Draft }

// counts[k][p] is the number of ways to make k picks for different parameters below p. That numbers
// the stems without gaps: by the highest parameter, then its value, and then the rest likewise.
pub type Numbering { sizes: List<Size>, counts: List<List<Size>> }

// Each stem has stride bytes in is_missing, with a bit for each value of the new parameter.
pub type Tally {
  numbering: Numbering,
  parameter: Size,
  stem_size: Size,
  stride: Size,
  is_missing: List<u8>,
}

// Returns none if there are too many groups to number.
pub fn Numbering.new(sizes: [Size], strength: Size) -> Numbering? {
  require strength <= sizes.size, every size in sizes { size > 0 }
  claim (result is none) == has_too_many_groups(sizes, strength)

  var counts: List<List<Size>> = [List.filled(sizes.size + 1, Size(1))]
  for picks in 1..strength + 1 {
    invariant counts.size == picks and counts[picks - 1].size > sizes.size - (strength - picks + 1)
    invariant every end, count in counts[picks - 1] {
      end <= sizes.size and count == group_count(sizes[..end], picks - 1)
    }

    // It stops where too few parameters would be left to finish a group, since the counts beyond
    // that can overflow even if the number of groups is small.
    var row: List<Size> = [0]
    for parameter in 0..sizes.size - (strength - picks) {
      invariant row.size == parameter + 1

      // Each count is the number of groups of that size among the first parameters.
      invariant every end, count in row { count == group_count(sizes[..end], picks) }

      // So if this one is too large, the number of whole groups is too.
      proof parts_are_fewer(sizes, strength, parameter + 1, picks)
      with_parameter = try sizes[parameter].checked_mul(counts[picks - 1][parameter])
      row.push(try Size.of(try with_parameter.checked_add(row[parameter])))
    }

    counts.push(row)
  }

  Numbering { sizes, counts }
}

// At first every group is missing.
pub fn Tally.new(take numbering: Numbering, parameter: Size) -> Tally {
  stem_size = numbering.counts.size - 2
  size = numbering.sizes[parameter]
  var every_value = List.filled(size / 8, u8(0xff))
  if size % 8 > 0 { every_value.push(u8((1 << (size % 8)) - 1)) }
  is_missing = every_value.repeat(numbering.counts[stem_size][parameter])
  Tally { numbering, parameter, stem_size, stride: every_value.size, is_missing }
}

// Returns the numbers of the stems that are fixed in the row and still lack some value.
pub fn Tally.open_stems(self, row: Draft) -> List<Size> {
  var stems = List<Size>()
  @find_stems(row, @stem_size, @parameter, 0, edit stems)
  stems
}

// Finishes a stem whose number so far is base, in each way that makes `left` more picks below
// `end`.
fn Tally.find_stems(self, row: Draft, left: Size, end: Size, base: Size, edit stems: List<Size>) {
  decreases left

  if left == 0 {
    if @is_missing.chunk(base, @stride).any(bits => bits != 0) { stems.push(base) }
    return
  }

  counts = @numbering.counts
  for parameter in left - 1..end {
    if not row.is_fixed[parameter] { continue }
    offset = counts[left][parameter] + row.values[parameter] * counts[left - 1][parameter]

    // allow(deep-input): it goes no deeper than the strength.
    @find_stems(row, left - 1, parameter, base + offset, edit stems)
  }
}

// Returns how many missing groups each value of the new parameter would add to these stems.
pub fn Tally.gains(self, stems: [Size]) -> List<Int> {
  var gains = List.filled(@numbering.sizes[@parameter], 0)
  for stem in stems {
    for value, edit gain in gains {
      gain += (@is_missing[stem * @stride + value / 8] >> (value % 8)) & 1
    }
  }

  gains
}

pub fn Tally.record(edit self, stems: [Size], value: Size) {
  for stem in stems {
    @is_missing[stem * @stride + value / 8] &= ~(u8(1) << (value % 8))
  }
}
