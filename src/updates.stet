// Lets readers wait for updates, wherever that can't make a cycle.

import ./footprint { Routine }
import ./program { Span }
import ./schedule { Barrier }

pub data UpdateWaits { kept: List<Barrier> = [], dropped: List<Barrier> = [] }

// Bytes of a global that a routine may load, or store to.
pub data Portion { routine: Routine, span: Span }

// Makes each reader wait for those that write its bytes. The reads are in link order, and each
// write is within a word, or else is of the whole global.
pub fn add_by_byte(edit wanted: List<Barrier>, whole: Span, reads: [Portion], writes: [Portion]) {
  var readers = Map<Span, List<Portion>>()
  for each in reads {
    for block in blocks(each.span) { readers.get_or_insert(block, []).push(each) }
  }

  unplaced = writes.filter(write => write.span == whole)
  schedule.add_barrier(edit wanted, whole.global, routines_of(unplaced), routines_of(reads))
  placed = writes.filter(write => write.span != whole).sorted_by(write => write.span.start)
  for block, waiting in readers {
    first = placed.partition_point(write => write.span.start < block.start.round_down(4))
    near = placed[first..placed.partition_point(write => write.span.start < block.end)]
    writers = routines_of(near.filter(write => write.span.end > block.start))
    schedule.add_barrier(edit wanted, whole.global, writers, routines_of(waiting))
  }
}

// Cuts a span into blocks whose sizes are powers of two, each starting at a multiple of its size.
// Readers share these, so a writer is in few barriers however many spans have its bytes.
fn blocks(span: Span) -> List<Span> {
  var found = List<Span>(), start = span.start
  while start < span.end {
    var size: u32 = 1
    while start % (2 * size) == 0 and start + 2 * size <= span.end { size *= 2 }
    found.push(Span { global: span.global, start, end: start + size })
    start += size
  }

  found
}

fn routines_of(all: [Portion]) -> List<Routine> {
  var routines = all.map(each => each.routine).sorted()
  routines.dedup()
  routines
}

// Drops each wanted wait that lies on a ring of required and wanted ones.
pub fn choose(count: Size, required: [Barrier], wanted: [Barrier]) -> UpdateWaits {
  var waits = UpdateWaits {}
  if wanted.is_empty() { return waits }
  groups = schedule.groups(count, wanted + required)
  for index, barrier in wanted {
    // A wait is on a ring if both of its routines are on one with its barrier.
    ring = groups[count + index]
    (ring_readers, other_readers) = split(barrier.waiters, routine => groups[routine] == ring)
    (ring_writers, other_writers) = split(barrier.awaited, routine => groups[routine] == ring)
    schedule.add_barrier(edit waits.kept, barrier.global, barrier.awaited, other_readers)
    schedule.add_barrier(edit waits.kept, barrier.global, other_writers, ring_readers)
    schedule.add_barrier(edit waits.dropped, barrier.global, ring_writers, ring_readers)
  }

  waits
}

pub fn split(
  routines: [Routine],
  goes_first: fn(Routine) -> Bool,
) -> (List<Routine>, List<Routine>) {
  (routines.filter(goes_first), routines.filter(routine => not goes_first(routine)))
}
