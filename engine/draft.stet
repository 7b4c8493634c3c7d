import ./problem { Pick, Problem }

// A row that's still being decided. Its fixed values are final. The others may yet change, and
// meanwhile they show that the fixed ones can be completed to a legal row.
pub data Draft { values: List<Size>, is_fixed: List<Bool> }

pub fn Draft.has(self, pick: Pick) -> Bool {
  @is_fixed[pick.parameter] and @values[pick.parameter] == pick.value
}

pub fn Draft.has_all(self, picks: [Pick]) -> Bool { picks.all(pick => @has(pick)) }

// Whether the pick agrees with what's fixed. An exclusion may still rule it out.
pub fn Draft.has_room_for(self, pick: Pick) -> Bool {
  not @is_fixed[pick.parameter] or @values[pick.parameter] == pick.value
}
