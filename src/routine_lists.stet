// Small jobs on lists of startup routines.

import ./footprint { Routine }

pub fn is_among(routine: Routine, sorted: [Routine]) -> Bool {
  sorted.get(sorted.partition_point(other => other < routine)) == routine
}

pub fn without(routines: [Routine], others: [Routine]) -> List<Routine> {
  is_other = Set.of(others)
  routines.filter(routine => not is_other.has(routine))
}

pub fn split(
  routines: [Routine],
  goes_first: fn(Routine) -> Bool,
) -> (List<Routine>, List<Routine>) {
  (routines.filter(goes_first), routines.filter(routine => not goes_first(routine)))
}

// For each routine, its position in an order.
pub fn turns_in(routines: [Routine]) -> List<Int> {
  var turns = List.filled(routines.size, 0)
  for turn, routine in routines { turns[routine] = turn }
  turns
}
