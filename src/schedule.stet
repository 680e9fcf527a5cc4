// Orders the startup routines, or finds the cycles that prevent it.

import graph
import ./footprint { Routine }
import ./word { SymbolId }

// Each reader has to wait for all of the initializers, apart from itself. This takes far less room
// than an edge for each pair. Neither list has a routine twice.
pub data Barrier { global: SymbolId, initializers: List<Routine>, readers: List<Routine> }

pub data Wait { reader: Routine, global: SymbolId, initializer: Routine }

// In a cycle, each wait's initializer is the next one's reader.
pub data Circular { cycles: List<List<Wait>> }

// At each turn this chooses the first routine, in link order, that has nothing left to wait for.
pub fn order(count: Size, barriers: [Barrier]) -> List<Routine> {
  claim if succeeds { is_safe_order(count, barriers, result) }

  var sorter = Sorter(count, barriers)
  routines = sorter.run()
  if routines.size < count { fail Circular { cycles: find_cycles(count, barriers) } }
  if not check_order(count, barriers, routines) { panic("the sorter made an unsafe order") }
  routines
}

// Each routine runs once, and none reads a global that a later one initializes.
spec fn is_safe_order(count: Int, barriers: [Barrier], routines: [Routine]) -> Bool {
  routines.size == count
    and every routine in routines { routine < count }
    and every late in 0..routines.size {
      every early in 0..late {
        routines[early] != routines[late] and every barrier in barriers {
          not (barrier.readers.has(routines[early]) and barrier.initializers.has(routines[late]))
        }
      }
    }
}

fn check_order(count: Size, barriers: [Barrier], routines: [Routine]) -> Bool {
  claim if result { is_safe_order(count, barriers, routines) }

  if routines.size != count or routines.any(routine => routine >= count) { return false }
  var turns = List.filled(count, 0)
  for turn, routine in routines { turns[routine] = turn }
  for turn, routine in routines {
    if turns[routine] != turn { return false }
  }

  barriers.all(barrier => barrier.is_kept(turns))
}

fn Barrier.is_kept(self, turns: [Int]) -> Bool {
  claim if result {
    every reader in @readers {
      every initializer in @initializers { turns[initializer] <= turns[reader] }
    }
  }

  var latest = 0
  for at, initializer in @initializers {
    invariant every earlier in @initializers[..at] { turns[earlier] <= latest }

    latest = max(latest, turns[initializer])
  }

  @readers.all(reader => latest <= turns[reader])
}

// Kahn's algorithm, with the routines that are ready in a heap.
type Sorter {
  barriers: [Barrier],
  initializers_left: List<Int>,  // for each barrier
  waits_left: List<Int>,         // for each routine
  holds_up: List<List<Int>>,     // for each routine, the barriers that it's an initializer of
  has_run: List<Bool>,
  ready: Heap<Routine> = Heap(),
}

fn links_first(a: Routine, b: Routine) -> Bool { a < b }

fn Sorter.new(count: Size, barriers: [Barrier]) -> Sorter {
  var waits_left = List.filled(count, 0), holds_up = List.filled(count, List<Int>())
  for index, barrier in barriers {
    for reader in barrier.readers { waits_left[reader] += 1 }
    for initializer in barrier.initializers { holds_up[initializer].push(index) }
  }

  initializers_left: List<Int> = barriers.map(barrier => barrier.initializers.size)
  Sorter { barriers, initializers_left, waits_left, holds_up, has_run: List.filled(count, false) }
}

// Leaves out the routines that are in a cycle, or wait for one.
fn Sorter.run(edit self) -> List<Routine> {
  for routine, waits in @waits_left {
    if waits == 0 { @ready.push(Routine(routine), links_first) }
  }

  for index in 0..@barriers.size { @release_readers(index) }
  var routines = List<Routine>()
  while @ready.pop(links_first) is some(routine) {
    routines.push(routine)
    @has_run[routine] = true
    for index in replace(edit @holds_up[routine], []) {
      @initializers_left[index] -= 1
      @release_readers(index)
    }
  }

  routines
}

// The last initializer is released before the other readers, as it doesn't wait for itself.
fn Sorter.release_readers(edit self, index: Int) {
  barriers = @barriers
  barrier = barriers[index]
  match @initializers_left[index] {
    0 => for reader in barrier.readers {
      if not @has_run[reader] { @release(reader) }
    }
    1 => for last in barrier.initializers {
      if not @has_run[last] and barrier.readers.has(last) { @release(last) }
    }
    else => {}
  }
}

fn Sorter.release(edit self, reader: Routine) {
  @waits_left[reader] -= 1
  if @waits_left[reader] == 0 { @ready.push(reader, links_first) }
}

// Returns one cycle for each group of routines that all wait for each other: a shortest one through
// the group's first routine.
fn find_cycles(count: Size, barriers: [Barrier]) -> List<List<Wait>> {
  // The nodes are the routines and then the barriers.
  var successors = List.filled(count, List<u32>())
  for index, barrier in barriers {
    for reader in barrier.readers { successors[reader].push(u32(count + index)) }
    successors.push(barrier.initializers)
  }

  waits = graph.Graph.of_u32_lists(successors)
  groups = waits.strongly_connected_components().labels
  within_groups = waits.filter_edges((from, edge) => groups[from] == groups[edge.target])
  var cycles = List<List<Wait>>(), seen = Set<u32>()
  for start in 0..count {
    if seen.add(groups[start])
        and shortest_cycle(within_groups, barriers, Routine(start)) is some(cycle) {
      cycles.push(cycle)
    }
  }

  cycles
}

fn shortest_cycle(waits: graph.Graph, barriers: [Barrier], start: Routine) -> List<Wait>? {
  first_barrier = waits.node_count - barriers.size
  var reached_by = Map<Routine, Wait>(), crossed = Set<u32>(), queue = Deque.of([start])
  while queue.pop_front() is some(reader) {
    for node in waits.successors(reader) {
      // The start's own barriers stay open, since one may be another routine's way back to it.
      if reader != start and not crossed.add(node) { continue }
      for initializer in waits.successors(node) {
        if initializer == reader or reached_by.has(initializer) { continue }
        reached_by[initializer] = Wait {
          reader,
          global: barriers[node - first_barrier].global,
          initializer,
        }

        if initializer == start { return trace_back(reached_by, start) }
        queue.push_back(initializer)
      }
    }
  }

  none
}

fn trace_back(reached_by: Map<Routine, Wait>, start: Routine) -> List<Wait> {
  var cycle = List<Wait>(), routine = start
  loop {
    wait = reached_by.get(routine) else panic("the search reached each routine on the way")
    cycle.push(wait)
    routine = wait.reader
    if routine == start { return cycle.reversed() }
  }
}
