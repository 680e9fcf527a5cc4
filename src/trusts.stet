// Drops the waits on a ring that a `trusts` line covers.

import ./footprint { Routine }
import ./order_file { Rules }
import ./schedule { Barrier }
import ./updates { split }
import ./word { SymbolId }

// `excused` has each routine and global for which a wait was dropped.
pub data Remaining { kept: List<Barrier> = [], excused: Set<(Routine, SymbolId)> = Set() }

pub fn drop_waits(count: Size, take barriers: List<Barrier>, rules: Rules) -> Remaining {
  if rules.trusts.is_empty() { return Remaining { kept: barriers } }
  groups = schedule.groups(count, barriers)
  var remaining = Remaining {}
  for index, barrier in barriers {
    remaining.add(barrier, rules, routine => groups[routine] == groups[count + index])
  }

  remaining
}

// A wait is on a ring if both of its routines are on one with its barrier, but an initializer
// doesn't wait for itself.
fn Remaining.add(edit self, barrier: Barrier, rules: Rules, is_on_ring: fn(Routine) -> Bool) {
  global = barrier.global else return @kept.push(barrier)
  (ring_writers, other_writers) = split(barrier.initializers, is_on_ring)
  (freed, held) = split(barrier.readers, reader => {
    is_on_ring(reader)
      and ring_writers.any(writer => writer != reader)
      and rules.trusts_line(reader, global) is not none
  })

  schedule.add_barrier(edit @kept, global, barrier.initializers, held)
  schedule.add_barrier(edit @kept, global, other_writers, freed)
  for reader in freed { @excused.add((reader, global)) }
}
