// Lets readers wait for updates, wherever that can't make a cycle, and finds those that they may
// then miss.
//
// A reader that can't write a global waits by global, for all of its writers. One that may write it
// waits by byte, for the writers of the bytes that it only reads. The two kinds are warned of
// differently, so they're kept apart throughout.

import ./analysis { Analysis }
import ./footprint { Routine }
import ./initializers { Initializers }
import ./linker { Linked }
import ./only_read
import ./order_file { Rules }
import ./program { Program, Span }
import ./routine_lists { is_among, split, turns_in, without }
import ./schedule { Barrier }
import ./spans { ByteSet }
import ./usage { Usage }
import ./word { SymbolId }

// The waits for updates, before those on a ring are dropped.
pub type Wanted {
  by_global: List<Barrier>,
  by_byte: List<Barrier>,
  only_read: Map<Routine, ByteSet>,
}

// These leave out the waits for initializers, which are given in the order of their globals. So
// they can't bring back one that a `trusts` line drops.
pub fn Wanted.new(
  linked: Linked,
  analysis: Analysis,
  usages: [Usage],
  initializers: Initializers,
  for_initializers: [Barrier],
) -> Wanted {
  bytes = only_read.find(linked.program, analysis, usages)
  Wanted {
    by_global: waits_by_global(linked, usages, initializers),
    by_byte: waits_by_byte(linked.program, usages, bytes, for_initializers),
    only_read: bytes,
  }
}

fn waits_by_global(linked: Linked, usages: [Usage], initializers: Initializers) -> List<Barrier> {
  var waits = List<Barrier>()
  for each in usages {
    if not each.has_outside_writer(linked) { continue }
    writers = each.writers()
    overriders = without(writers, initializers.of(linked, each))
    schedule.add_barrier(edit waits, each.global, overriders, without(each.readers, writers))
  }

  waits
}

// Bytes of a global that a routine may load, or store to.
type Portion { routine: Routine, span: Span }

fn waits_by_byte(
  program: Program,
  usages: [Usage],
  only_read: Map<Routine, ByteSet>,
  for_initializers: [Barrier],
) -> List<Barrier> {
  var reads = Map<SymbolId, List<Portion>>(), waits = List<Barrier>()
  for routine, bytes in only_read {
    for span in bytes.runs() {
      reads.get_or_insert(span.global, []).push(Portion { routine, span })
    }
  }

  for each in usages {
    portions = reads.get(each.global) else continue
    firm = barriers_of(each.global, for_initializers)
    whole = spans.around(program, :anywhere_in(each.global))
    groups = portions.group_by(own => firm.map(barrier => is_among(own.routine, barrier.waiters)))
    for is_held_by, group in groups {
      var awaited = Set<Routine>()
      for at, barrier in firm {
        if is_held_by[at] { awaited.extend(barrier.awaited) }
      }

      writes = each.writes
        .filter(write => not awaited.has(write.0))
        .map(((routine, place)) => Portion { routine, span: spans.around(program, place) })
      add_by_byte(edit waits, whole, group, writes)
    }
  }

  waits
}

fn barriers_of(global: SymbolId, sorted: [Barrier]) -> [Barrier] {
  rest = sorted[sorted.partition_point(each => each.global is some(other) and other < global)..]
  rest[..rest.partition_point(each => each.global == global)]
}

// Makes each reader wait for those that write its bytes. The reads are in link order, and each
// write is within a word, or else is of the whole global.
fn add_by_byte(edit wanted: List<Barrier>, whole: Span, reads: [Portion], writes: [Portion]) {
  var readers = Map<Span, List<Portion>>()
  for each in reads {
    for block in blocks(each.span) { readers.get_or_insert(block, []).push(each) }
  }

  unplaced = writes.filter(write => write.span == whole)
  schedule.add_barrier(edit wanted, whole.global, routines_of(unplaced), routines_of(reads))
  placed = writes.filter(write => write.span != whole).sorted_by(write => write.span.start)
  for block, waiting in readers {
    first = placed.partition_point(write => write.span.start < block.start.round_down(4))
    near = placed[first..placed.partition_point(write => write.span.start < block.end)]
    writers = routines_of(near.filter(write => write.span.end > block.start))
    schedule.add_barrier(edit wanted, whole.global, writers, routines_of(waiting))
  }
}

// Cuts a span into blocks whose sizes are powers of two, each starting at a multiple of its size.
// Readers share these, so a writer is in few barriers however many spans have its bytes.
fn blocks(span: Span) -> List<Span> {
  var found = List<Span>(), start = span.start
  while start < span.end {
    var size: u32 = 1
    while start % (2 * size) == 0 and start + 2 * size <= span.end { size *= 2 }
    found.push(Span { global: span.global, start, end: start + size })
    start += size
  }

  found
}

fn routines_of(all: [Portion]) -> List<Routine> {
  var routines = all.map(each => each.routine).sorted()
  routines.dedup()
  routines
}

pub type UpdateWaits {
  pub readonly kept: List<Barrier> = [],
  dropped_by_global: List<Barrier> = [],
  dropped_by_byte: List<Barrier> = [],
  // The bytes that a routine only reads, in globals that it may also write.
  pub readonly only_read: Map<Routine, ByteSet>,
}

// Drops each wanted wait that lies on a ring of wanted and firm ones.
pub fn Wanted.choose(take self, count: Size, firm: [Barrier]) -> UpdateWaits {
  Wanted { by_global, by_byte, only_read } = take self
  if by_global.is_empty() and by_byte.is_empty() { return UpdateWaits { only_read } }
  groups = schedule.groups(count, by_global + by_byte + firm)
  var kept = List<Barrier>()
  dropped_by_global = drop_rings(by_global, groups, count, edit kept)
  dropped_by_byte = drop_rings(by_byte, groups, count + by_global.size, edit kept)
  UpdateWaits { kept, dropped_by_global, dropped_by_byte, only_read }
}

// Returns the waits that are on a ring, and keeps the others. The barriers' own labels in `groups`
// begin at `first`.
fn drop_rings(
  wanted: [Barrier],
  groups: [u32],
  first: Int,
  edit kept: List<Barrier>,
) -> List<Barrier> {
  var dropped = List<Barrier>()
  for index, barrier in wanted {
    // A wait is on a ring if both of its routines are on one with its barrier.
    ring = groups[first + index]
    (ring_readers, other_readers) = split(barrier.waiters, routine => groups[routine] == ring)
    (ring_writers, other_writers) = split(barrier.awaited, routine => groups[routine] == ring)
    schedule.add_barrier(edit kept, barrier.global, barrier.awaited, other_readers)
    schedule.add_barrier(edit kept, barrier.global, other_writers, ring_readers)
    schedule.add_barrier(edit dropped, barrier.global, ring_writers, ring_readers)
  }

  dropped
}

pub data MissedUpdate { reader: Routine, global: SymbolId, writer: Routine }

// Visits each reader and global that it can't write, with the first writer that comes too late.
pub fn UpdateWaits.each_missed_by_global(
  self,
  rules: Rules,
  order: [Routine],
  visit: fn(MissedUpdate),
) {
  each_late_writer(@dropped_by_global, rules, turns_in(order), visit)
}

// For each reader, the first update that it may miss in any of the globals that it may write.
pub fn UpdateWaits.missed_by_byte(self, rules: Rules, order: [Routine]) -> List<MissedUpdate> {
  turns = turns_in(order)
  var found = Map<Routine, MissedUpdate>()
  each_late_writer(@dropped_by_byte, rules, turns, missed => {
    edit first = found.get_or_insert(missed.reader, missed)
    if turns[missed.writer] < turns[first.writer] { first = missed }
  })

  found.values().sorted_by(missed => missed.reader)
}

// Visits each reader of each barrier with the first writer that comes too late for it, apart from
// those that an `after` line puts there.
fn each_late_writer(dropped: [Barrier], rules: Rules, turns: [Int], visit: fn(MissedUpdate)) {
  for barrier in dropped {
    global = barrier.global else panic("an update is of a global")
    writers = barrier.awaited.sorted_by(writer => turns[writer])
    for reader in barrier.waiters {
      later = writers[writers.partition_point(each => turns[each] <= turns[reader])..]
      if later.first_where(writer => not rules.puts_after(writer, reader)) is some(writer) {
        visit(MissedUpdate { reader, global, writer })
      }
    }
  }
}
