// Orders the startup routines, or finds the cycles that prevent it.

part proofs/schedule

import graph
import ./footprint { Routine }
import ./word { SymbolId }

// Each waiter has to run after all of the awaited routines, apart from itself. This takes far less
// room than an edge for each pair. The waiters read the global, and the others initialize or update
// it. A barrier that comes from `after` lines has no global.
pub data Barrier { global: SymbolId?, awaited: InLinkOrder, waiters: InLinkOrder }

pub type InLinkOrder = List<Routine> where every at in 1..it.size { it[at - 1] < it[at] }

pub fn add_barrier(
  edit barriers: List<Barrier>,
  global: SymbolId?,
  awaited: [Routine],
  waiters: [Routine],
) {
  claim every wait: Wait {
    is_added = wait.waiter != wait.awaited
      and wait.global == global
      and waiters.has(wait.waiter)
      and awaited.has(wait.awaited)
    is_real(barriers, wait) == (is_real(old barriers, wait) or is_added)
  }

  if awaited.is_empty() or waiters.is_empty() { return }

  // allow(slow-guard): Checking that the lists are in order costs no more than copying them.
  barriers.push(Barrier { global, awaited, waiters })
}

pub data Wait { waiter: Routine, global: SymbolId?, awaited: Routine }

// In a cycle, each wait is for the next one's waiter.
pub data Circular { cycles: List<List<Wait>> }

// At each turn this chooses the first routine, in link order, that has nothing left to wait for.
pub fn order(count: Size, barriers: [Barrier]) -> List<Routine> {
  claim if succeeds { is_safe_order(count, barriers, result) }
  claim if succeeds { breaks_ties_by_link_order(barriers, result) }

  // A program is only refused if no order at all would be safe.
  claim if fails {
    every other: List<Routine> { not is_safe_order(count, barriers, other) }
  }

  claim if fails circular {
    every cycle in circular.cycles { is_cycle(barriers, cycle) }
  }

  var sorter = Sorter(count, barriers)
  routines = sorter.run()
  if routines.size < count {
    prove every other: List<Routine> { not is_safe_order(count, barriers, other) } by {
      stuck_means_no_order(count, barriers, routines, other)
    }

    fail Circular { cycles: find_cycles(count, barriers) }
  }

  proof pigeonhole_in_range(routines, routine => routine, 0, count)
  routines
}

// Each routine runs once, and none waits for a later one.
spec fn is_safe_order(count: Int, barriers: [Barrier], routines: [Routine]) -> Bool {
  routines.size == count
    and every routine in routines { routine < count }
    and every late in 0..routines.size {
      every early in 0..late {
        routines[early] != routines[late] and every barrier in barriers {
          not (barrier.waiters.has(routines[early]) and barrier.awaited.has(routines[late]))
        }
      }
    }
}

spec fn breaks_ties_by_link_order(barriers: [Barrier], routines: [Routine]) -> Bool {
  every turn, routine in routines { is_first_free(barriers, routines[..turn], routine) }
}

spec fn is_first_free(barriers: [Barrier], done: [Routine], routine: Routine) -> Bool {
  is_free(barriers, done, routine) and every other: Routine {
    if is_free(barriers, done, other) { routine <= other }
  }
}

// The routine hasn't run yet, but all that it waits for have.
spec fn is_free(barriers: [Barrier], done: [Routine], routine: Routine) -> Bool {
  not done.has(routine) and every barrier in barriers { barrier.lets_run(done, routine) }
}

spec fn Barrier.lets_run(self, done: [Routine], routine: Routine) -> Bool {
  not @waiters.has(routine) or every other in @awaited { other == routine or done.has(other) }
}

spec fn is_stuck(count: Int, barriers: [Barrier], done: [Routine]) -> Bool {
  every routine: Routine { routine >= count or not is_free(barriers, done, routine) }
}

spec fn is_cycle(barriers: [Barrier], waits: [Wait]) -> Bool {
  is_ring(waits) and every wait in waits { is_real(barriers, wait) }
}

spec fn is_ring(waits: [Wait]) -> Bool {
  waits.size > 0
    and waits[waits.size - 1].awaited == waits[0].waiter
    and every at in 1..waits.size { waits[at - 1].awaited == waits[at].waiter }
}

pub spec fn is_real(barriers: [Barrier], wait: Wait) -> Bool {
  wait.waiter != wait.awaited and any barrier in barriers {
    barrier.global == wait.global
      and barrier.waiters.has(wait.waiter)
      and barrier.awaited.has(wait.awaited)
  }
}

// Kahn's algorithm, with the routines that are ready in a heap.
type Sorter {
  barriers: [Barrier],
  awaited_left: List<Int>,    // for each barrier
  waits_left: List<Int>,      // for each routine
  holds_up: List<List<Int>>,  // for each routine, the barriers that await it
  has_run: List<Bool>,
  ready: Heap<Routine>,
}

fn links_first(a: Routine, b: Routine) -> Bool { a < b }

fn Sorter.new(count: Size, barriers: [Barrier]) -> Sorter {
  claim result.barriers == barriers and result.has_run.size == count and result.is_after([])

  waits_left = count_waits(count, barriers)
  awaited_left: List<Int> = barriers.map(barrier => barrier.awaited.size)
  Sorter {
    barriers,
    awaited_left,
    ready: without_waits(waits_left),
    waits_left,
    holds_up: barriers_by_awaited(count, barriers),
    has_run: List.filled(count, false),
  }
}

fn count_waits(count: Size, barriers: [Barrier]) -> List<Int> {
  spec sizes = barriers.map(barrier => Int(barrier.awaited.size))
  claim result.size == count
  claim every routine: Routine {
    if routine < count {
      result[routine] == waits_of(barriers, sizes, barriers.size, routine)
    }
  }

  var waits = List.filled(count, 0)
  for index, barrier in barriers {
    for at, waiter in barrier.waiters {
      invariant every routine: Routine {
        is_counted = barrier.waiters[..at].has(routine) and barrier.holds(sizes[index], routine)
        if routine < count {
          waits[routine] == waits_of(barriers, sizes, index, routine) + Int(is_counted)
        }
      }

      if not barrier.awaited.is_empty() and barrier.awaited != [waiter] { waits[waiter] += 1 }
    }
  }

  waits
}

fn barriers_by_awaited(count: Size, barriers: [Barrier]) -> List<List<Int>> {
  claim result.size == count
  claim every barrier in barriers {
    every routine in barrier.awaited { routine < count }
  }

  claim every routine: Routine {
    every index, barrier in barriers {
      if routine < count {
        result[routine].count_of(index) == barrier.awaited.count_of(routine)
      }
    }
  }

  var lists = List.filled(count, List<Int>())
  for index, barrier in barriers {
    invariant has_listed(lists, barriers, index, [])

    for at, awaited in barrier.awaited {
      invariant every routine in barrier.awaited[..at] { routine < count }
      invariant has_listed(lists, barriers, index, barrier.awaited[..at])

      lists[awaited].push(index)
    }
  }

  lists
}

fn without_waits(waits: [Int]) -> Heap<Routine> {
  claim is_heap(result.items(), links_first)
  claim every routine: Routine {
    result.items().count_of(routine) == Int(waits.get(routine) == 0)
  }

  var ready = Heap<Routine>()
  for at, count in waits {
    if count == 0 { ready.push(Routine(at), links_first) }
  }

  ready
}

// Leaves out the routines that are in a cycle, or wait for one.
fn Sorter.run(edit self) -> List<Routine> {
  proved require @is_after([])
  claim every routine in result { routine < old @has_run.size }
  claim breaks_ties_by_link_order(old @barriers, result)
  claim is_stuck(old @has_run.size, old @barriers, result)

  var routines = List<Routine>()
  loop {
    // The counts are right, so the heap has just the routines that are free.
    invariant @is_after(routines) and breaks_ties_by_link_order(@barriers, routines)

    prove every routine: Routine {
      if routine < @has_run.size {
        @ready.items().has(routine) == is_free(@barriers, routines, routine)
      }
    } by {
      ready_means_free(self, routines, routine)
    }

    routine = @take_turn(proof_only(routines)) else return routines
    routines.push(routine)
  }
}

fn Sorter.take_turn(edit self, done: ProofOnly<List<Routine>>) -> Routine? {
  proved require @is_after(done)
  claim @has_run.size == old @has_run.size
  claim if result is some(routine) {
    @is_after(done + [routine])
      and routine < @has_run.size
      and (old @ready).items().has(routine)
      and every other in (old @ready).items() { routine <= other }
  } else {
    (old @ready).items().is_empty()
  }

  routine = try @ready.pop(links_first)
  prove every barrier in @barriers {
    count_left(@has_run, barrier.awaited)
      == count_left(@has_run.with_item_at(routine, true), barrier.awaited)
        + barrier.awaited.count_of(routine)
  } by {
    running_one_counts(@has_run, barrier.awaited, routine)
  }

  @has_run[routine] = true
  held_up = replace(edit @holds_up[routine], [])
  for at, index in held_up {
    invariant @has_sizes()
    invariant @knows_ready()
    invariant @knows_waits()
    invariant @knows_awaited(held_up[at..])

    @count_down(index)
  }

  routine
}

// The last awaited routine is released before the other waiters, as it doesn't wait for itself.
fn Sorter.count_down(edit self, index: Int) {
  proved require @has_sizes() and @knows_ready() and @knows_waits()
  proved require if @barriers.get(index) is some(counted) {
    @awaited_left[index] > count_left(@has_run, counted.awaited)
  }

  claim @has_sizes() and @knows_ready() and @knows_waits()
  claim @awaited_left == (old @awaited_left).with_item_at(index, old @awaited_left[index] - 1)

  barriers = @barriers
  barrier = barriers[index]
  @awaited_left[index] -= 1
  match @awaited_left[index] {
    0 => @release(barrier.waiters)
    1 => if barrier.awaited.first_where(routine => not @has_run[routine]) is some(last) {
      proof only_one_left(@has_run, barrier.awaited, last)
      if barrier.waiters.has(last) { @release([last]) }
    }
    else => {}
  }

  prove every routine: Routine {
    if is_left(@has_run, routine) {
      @waits_left[routine] == waits_of(barriers, @awaited_left, barriers.size, routine)
    }
  } by {
    counting_down(barriers, old @awaited_left, barriers.size, routine, index)
  }
}

fn Sorter.release(edit self, waiters: [Routine]) {
  proved require @waits_left.size == @has_run.size and @knows_ready()
  proved require every at in 1..waiters.size { waiters[at - 1] < waiters[at] }
  claim @knows_ready() and @has_released(old @waits_left, waiters)

  for waiter in waiters {
    if @has_run[waiter] { continue }
    @waits_left[waiter] -= 1
    if @waits_left[waiter] == 0 { @ready.push(waiter, links_first) }
  }
}

// Returns one cycle for each group of routines that all wait for each other: a shortest one through
// the group's first routine.
fn find_cycles(count: Size, barriers: [Barrier]) -> List<List<Wait>> {
  claim every cycle in result { is_cycle(barriers, cycle) }

  waits = WaitGraph(count, barriers)
  var cycles = List<List<Wait>>(), seen = Set<u32>()
  for start in 0..count {
    if seen.add(waits.groups[start]) and waits.shortest_cycle(Routine(start)) is some(cycle) {
      cycles.push(cycle)
    }
  }

  cycles
}

// Labels each routine, and then each barrier. Those that a ring of waits joins share a label.
pub fn groups(count: Size, barriers: [Barrier]) -> List<u32> { WaitGraph(count, barriers).groups }

// The nodes are the routines and then the barriers.
type WaitGraph {
  barriers: [Barrier],
  waits_at: List<List<u32>>,  // for each routine, the nodes of the barriers that it waits at
  groups: List<u32>,          // for each node, its strongly connected component
}
  claim lists_waiters(@waits_at, @barriers)

fn WaitGraph.new(count: Size, barriers: [Barrier]) -> WaitGraph {
  claim result.barriers == barriers

  var waits_at = List.filled(count, List<u32>())
  for index, barrier in barriers {
    for waiter in barrier.waiters { waits_at[waiter].push(u32(count + index)) }
  }

  edges = graph.Graph.of_u32_lists(waits_at + barriers.map(barrier => copy barrier.awaited[..]))
  WaitGraph { barriers, waits_at, groups: edges.strongly_connected_components().labels }
}

fn WaitGraph.shortest_cycle(self, start: Routine) -> List<Wait>? {
  claim if result is some(cycle) { is_cycle(@barriers, cycle) }

  group = @groups[start]
  var reached_by = Map<Routine, Wait>(), crossed = Set<u32>(), queue = Deque.of([start])
  while queue.pop_front() is some(waiter) {
    invariant has_real_waits(reached_by, @barriers)

    for node in @waits_at[waiter] {
      // The start's own barriers stay open, since one may be another routine's way back to it.
      if @groups[node] != group or (waiter != start and not crossed.add(node)) { continue }
      barrier = @barriers[node - @waits_at.size]
      for awaited in barrier.awaited {
        if @groups[awaited] != group or awaited == waiter or reached_by.has(awaited) { continue }

        reached_by[awaited] = Wait { waiter, global: barrier.global, awaited }

        if awaited == start { return trace_back(reached_by, start) }
        queue.push_back(awaited)
      }
    }
  }

  none
}

fn trace_back(reached_by: Map<Routine, Wait>, start: Routine) -> List<Wait> {
  proved require every routine, wait in reached_by { wait.awaited == routine }
  claim is_ring(result) and every wait in result { reached_by.get(wait.awaited) == wait }

  var cycle = List<Wait>(), routine = start
  loop {
    invariant every wait in cycle { reached_by.get(wait.awaited) == wait }
    invariant every at in 1..cycle.size { cycle[at].awaited == cycle[at - 1].waiter }
    invariant routine == (cycle.last()?.waiter else start)
    invariant start == (cycle.first()?.awaited else start)

    wait = reached_by.get(routine) else panic("the search reached each routine on the way")
    cycle.push(wait)
    routine = wait.waiter
    if routine == start { return cycle.reversed() }
  }
}
