// The problem as the engine sees it, with parameters and their values numbered from 0. A row is a
// list with one value for each parameter.

// One parameter, set to one of its values.
pub data Pick { parameter: Size, value: Size }

Pick is Ordered

// sizes says how many values each parameter has. A row breaks an exclusion if it has all its picks.
// A required row may leave parameters out. No list of picks names a parameter twice.
pub data Problem {
  sizes: List<Size>,
  exclusions: List<List<Pick>>,
  required: List<List<Pick>> = [],
}

pub fn has_picks(row: [Size], picks: [Pick]) -> Bool {
  picks.all(pick => row[pick.parameter] == pick.value)
}
