// What the sorter's counts mean, and why a sorter that's stuck has met a cycle.

part of schedule

spec fn is_left(has_run: [Bool], routine: Routine) -> Bool {
  routine < has_run.size and not has_run[routine]
}

spec fn count_left(has_run: [Bool], routines: [Routine]) -> Int {
  routines.count(routine => is_left(has_run, routine))
}

proof fn running_one_counts(has_run: [Bool], routines: [Routine], routine: Routine) {
  require is_left(has_run, routine)
  claim count_left(has_run, routines)
    == count_left(has_run.with_item_at(routine, true), routines) + routines.count_of(routine)
}

// Whether a barrier with this many awaited routines left holds up a routine that hasn't run.
spec fn Barrier.holds(self, left: Int, routine: Routine) -> Bool {
  @waiters.has(routine) and left > Int(@awaited.has(routine))
}

// How many of the first `end` barriers hold a routine up.
spec fn waits_of(barriers: [Barrier], left: [Int], end: Int, routine: Routine) -> Int {
  claim result >= 0

  if end <= 0 or end > barriers.size or end > left.size { return 0 }
  waits_of(barriers, left, end - 1, routine) + Int(barriers[end - 1].holds(left[end - 1], routine))
}

proof fn no_waits(barriers: [Barrier], left: [Int], end: Int, routine: Routine) {
  require 0 <= end <= barriers.size and left.size == barriers.size
  claim (waits_of(barriers, left, end, routine) == 0)
    == every at in 0..end { not barriers[at].holds(left[at], routine) }

  if end > 0 { no_waits(barriers, left, end - 1, routine) }
}

proof fn counting_down(barriers: [Barrier], left: [Int], end: Int, routine: Routine, at: Int) {
  require 0 <= end <= barriers.size and left.size == barriers.size and 0 <= at < left.size

  spec is_released =
    barriers[at].holds(left[at], routine) and not barriers[at].holds(left[at] - 1, routine)
  claim waits_of(barriers, left.with_item_at(at, left[at] - 1), end, routine)
    == waits_of(barriers, left, end, routine) - Int(at < end and is_released)

  if end > 0 { counting_down(barriers, left, end - 1, routine, at) }
}

spec fn Sorter.has_sizes(self) -> Bool {
  @waits_left.size == @has_run.size
    and @holds_up.size == @has_run.size
    and @awaited_left.size == @barriers.size
    and every barrier in @barriers {
      every routine in barrier.awaited { routine < @has_run.size }
    }
}

spec fn Sorter.knows_ready(self) -> Bool {
  is_heap(@ready.items(), links_first) and every routine: Routine {
    @ready.items().count_of(routine)
      == Int(is_left(@has_run, routine) and (@waits_left.get(routine) else 0) <= 0)
  }
}

spec fn Sorter.knows_waits(self) -> Bool {
  every routine: Routine {
    if is_left(@has_run, routine) {
      @waits_left.get(routine) is some(waits)
        and waits == waits_of(@barriers, @awaited_left, @barriers.size, routine)
    }
  }
}

// `pending` has the barriers that are still to be counted down for the latest routine.
spec fn Sorter.knows_awaited(self, pending: [Int]) -> Bool {
  every at, barrier in @barriers {
    @awaited_left.get(at) is some(left)
      and left == count_left(@has_run, barrier.awaited) + pending.count_of(at)
  }
}

spec fn Sorter.knows_barriers(self) -> Bool {
  every routine: Routine {
    if is_left(@has_run, routine) and routine < @holds_up.size {
      every at, barrier in @barriers {
        @holds_up[routine].count_of(at) == barrier.awaited.count_of(routine)
      }
    }
  }
}

// The lists have the barriers before `end`, and that one for the routines in `partly`.
spec fn has_listed(lists: [List<Int>], barriers: [Barrier], end: Int, partly: [Routine]) -> Bool {
  every routine: Routine {
    every at, barrier in barriers {
      expected = if at < end {
        barrier.awaited.count_of(routine)
      } else if at == end {
        partly.count_of(routine)
      } else {
        0
      }

      if routine < lists.size { lists[routine].count_of(at) == expected }
    }
  }
}

spec fn Sorter.has_released(self, waits_before: [Int], waiters: [Routine]) -> Bool {
  @waits_left.size == waits_before.size and every routine: Routine {
    if is_left(@has_run, routine) and routine < waits_before.size {
      @waits_left[routine] == waits_before[routine] - Int(waiters.has(routine))
    }
  }
}

// This holds between turns, when the routines in `done` have run.
spec fn Sorter.is_after(self, done: [Routine]) -> Bool {
  @has_sizes()
    and @knows_ready()
    and @knows_waits()
    and @knows_awaited([])
    and @knows_barriers()
    and every routine: Routine {
      done.has(routine) == (routine < @has_run.size and @has_run[routine])
    }
}

proof fn only_one_left(has_run: [Bool], routines: [Routine], routine: Routine) {
  require is_left(has_run, routine)
  require every at in 1..routines.size { routines[at - 1] < routines[at] }
  claim count_left(has_run, routines) >= Int(routines.has(routine))
  claim (count_left(has_run, routines) == Int(routines.has(routine)))
    == every other in routines { other == routine or not is_left(has_run, other) }

  if routines.size > 0 {
    only_one_left(has_run, routines[..routines.size - 1], routine)
  }
}

proof fn ready_means_free(sorter: Sorter, done: [Routine], routine: Routine) {
  require sorter.is_after(done) and routine < sorter.has_run.size
  claim sorter.ready.items().has(routine) == is_free(sorter.barriers, done, routine)

  if not done.has(routine) {
    no_waits(sorter.barriers, sorter.awaited_left, sorter.barriers.size, routine)
    prove every at, barrier in sorter.barriers {
      barrier.holds(sorter.awaited_left[at], routine) == not barrier.lets_run(done, routine)
    } by {
      only_one_left(sorter.has_run, barrier.awaited, routine)
    }
  }
}

// In a safe order, the first routine that isn't in `done` would be free.
proof fn stuck_means_no_order(count: Int, barriers: [Barrier], done: [Routine], other: [Routine]) {
  require is_stuck(count, barriers, done) and done.size < count
  require every barrier in barriers {
    every routine in barrier.awaited { routine < count }
  }

  claim not is_safe_order(count, barriers, other)

  if is_safe_order(count, barriers, other) {
    if other.find_where(routine => not done.has(routine)) is some(turn) {
      pigeonhole_in_range(other, routine => routine, 0, count)
      prove every barrier in barriers { barrier.lets_run(done, other[turn]) } by {
        prove every routine in barrier.awaited { other.has(routine) }
      }
    } else {
      pigeonhole(other, routine => routine, done)
    }
  }
}

spec fn lists_waiters(waits_at: [List<u32>], barriers: [Barrier]) -> Bool {
  every waiter: Routine {
    if waiter < waits_at.size {
      every node in waits_at[waiter] {
        barriers.get(node - waits_at.size) is some(barrier) and barrier.waiters.has(waiter)
      }
    }
  }
}

spec fn has_real_waits(reached_by: Map<Routine, Wait>, barriers: [Barrier]) -> Bool {
  every routine, wait in reached_by { wait.awaited == routine and is_real(barriers, wait) }
}
