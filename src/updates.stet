// Lets readers wait for updates, wherever that can't make a cycle.

import ./footprint { Routine }
import ./schedule { Barrier }

// In these barriers, the routines that update a global take the place of its initializers.
pub data UpdateWaits { kept: List<Barrier> = [], dropped: List<Barrier> = [] }

// Drops each wanted wait that lies on a ring of required and wanted ones.
pub fn choose(count: Size, required: [Barrier], wanted: [Barrier]) -> UpdateWaits {
  var waits = UpdateWaits {}
  if wanted.is_empty() { return waits }
  groups = schedule.groups(count, wanted + required)
  for index, barrier in wanted {
    // A wait is on a ring if both of its routines are on one with its barrier.
    ring = groups[count + index]
    (ring_readers, other_readers) = split(barrier.readers, routine => groups[routine] == ring)
    (ring_writers, other_writers) = split(barrier.initializers, routine => groups[routine] == ring)
    schedule.add_barrier(edit waits.kept, barrier.global, barrier.initializers, other_readers)
    schedule.add_barrier(edit waits.kept, barrier.global, other_writers, ring_readers)
    schedule.add_barrier(edit waits.dropped, barrier.global, ring_writers, ring_readers)
  }

  waits
}

pub fn split(
  routines: [Routine],
  goes_first: fn(Routine) -> Bool,
) -> (List<Routine>, List<Routine>) {
  (routines.filter(goes_first), routines.filter(routine => not goes_first(routine)))
}
