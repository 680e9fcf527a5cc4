import random

const routine_count = 6
type Few = Routine where it < routine_count
type Members = List<Few> where it.size <= 3
type Pairs = List<(Members, Members)> where it.size <= 6

fn barriers_of(pairs: Pairs) -> List<Barrier> {
  List.filled_by(pairs.size, at => {
    Barrier {
      global: u32(at),
      awaited: without_repeats(pairs[at].0),
      waiters: without_repeats(pairs[at].1),
    }
  })
}

fn without_repeats(members: Members) -> List<Routine> {
  Set.of(members.map(member => Routine(member))).keys().sorted()
}

fn waits_for(barriers: [Barrier], reader: Routine, other: Routine) -> Bool {
  reader != other and barriers.any(each => each.waiters.has(reader) and each.awaited.has(other))
}

// The rule as SPEC.md gives it.
fn plain_order(count: Size, barriers: [Barrier]) -> List<Routine>? {
  var left = List.filled_by(count, at => Routine(at)), done = List<Routine>()
  while not left.is_empty() {
    at = try left.find_where(reader => not left.any(other => waits_for(barriers, reader, other)))
    done.push(left.remove(at))
  }

  done
}

// How many waits lead from a routine to each that it reaches, which may include itself.
fn distances_from(start: Routine, barriers: [Barrier]) -> Map<Routine, Int> {
  var distances = Map<Routine, Int>(), queue = Deque.of([(start, 0)])
  while queue.pop_front() is some((reader, distance)) {
    for barrier in barriers {
      if not barrier.waiters.has(reader) { continue }
      for other in barrier.awaited {
        if other == reader or distances.has(other) { continue }
        distances[other] = distance + 1
        queue.push_back((other, distance + 1))
      }
    }
  }

  distances
}

// The first routine of each group that wait for each other, and the length of its shortest cycle.
fn plain_cycles(count: Size, barriers: [Barrier]) -> List<(Routine, Int)> {
  distances = List.filled_by(count, start => distances_from(Routine(start), barriers))
  var cycles = List<(Routine, Int)>()
  for start in 0..Routine(count) {
    length = distances[start].get(start) else continue
    if not cycles.any(((first, _)) => distances[start].has(first) and distances[first].has(start)) {
      cycles.push((start, length))
    }
  }

  cycles
}

fn check_against_plain(count: Size, barriers: [Barrier]) {
  routines = order(count, barriers) catch circular {
    expect plain_order(count, barriers) is none and not circular.cycles.is_empty()
    expect circular.cycles.map(cycle => (cycle[0].waiter, Int(cycle.size)))
      == plain_cycles(count, barriers)
    for cycle in circular.cycles {
      for at, wait in cycle {
        expect wait.global is some(id) and waits_for([barriers[id]], wait.waiter, wait.awaited)
        expect wait.awaited == cycle[(at + 1) % cycle.size].waiter
      }
    }

    return
  }

  expect plain_order(count, barriers) == routines
}

test "the order is the plain version's, or else each cycle is real" (pairs: Pairs) {
  check_against_plain(routine_count, barriers_of(pairs))
}

test "for up to 80 routines, the order is the plain version's, or else each cycle is real" (
  seed: u32,
) {
  var rng = random.new(seed)
  routines = List.filled_by(4 + rng.below(77), at => Routine(at))
  barriers = List.filled_by(rng.below(routines.size), at => {
    (writers, readers) = (rng.below(4), rng.below(5))
    Barrier {
      global: u32(at),
      awaited: rng.sample(routines, writers).sorted(),
      waiters: rng.sample(routines, readers).sorted(),
    }
  })

  check_against_plain(routines.size, barriers)
}

test "a reader is held back, and the rest keep link order" {
  expect order(4, barriers_of([([2], [0, 2])])) == [1, 2, 0, 3]
  expect order(0, []) == []
}

test "each separate cycle is reported, without the routines that just wait for it" {
  expect order(6, barriers_of([([1], [0, 2]), ([2], [1]), ([3, 4, 5], [3, 4, 5])])) fails Circular {
    cycles: [
      [Wait { waiter: 1, global: 1, awaited: 2 }, Wait { waiter: 2, global: 0, awaited: 1 }],
      [Wait { waiter: 3, global: 2, awaited: 4 }, Wait { waiter: 4, global: 2, awaited: 3 }],
    ],
  }
}
