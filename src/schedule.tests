const routine_count = 6
type Few = Routine where it < routine_count
type Members = List<Few> where it.size <= 3
type Pairs = List<(Members, Members)> where it.size <= 6

fn barriers_of(pairs: Pairs) -> List<Barrier> {
  List.filled_by(pairs.size, at => {
    Barrier {
      global: u32(at),
      initializers: without_repeats(pairs[at].0),
      readers: without_repeats(pairs[at].1),
    }
  })
}

fn without_repeats(members: Members) -> List<Routine> {
  Set.of(members.map(member => Routine(member))).keys().sorted()
}

fn waits_for(barriers: [Barrier], reader: Routine, other: Routine) -> Bool {
  reader != other
    and barriers.any(each => each.readers.has(reader) and each.initializers.has(other))
}

// The rule as SPEC.md gives it.
fn plain_order(barriers: [Barrier]) -> List<Routine>? {
  var left = List.filled_by(routine_count, at => Routine(at)), done = List<Routine>()
  while not left.is_empty() {
    at = try left.find_where(reader => not left.any(other => waits_for(barriers, reader, other)))
    done.push(left.remove(at))
  }

  done
}

test "the order is the plain version's, or else each cycle is real" (pairs: Pairs) {
  barriers = barriers_of(pairs)
  routines = order(routine_count, barriers) catch circular {
    expect plain_order(barriers) is none and not circular.cycles.is_empty()
    for cycle in circular.cycles {
      for at, wait in cycle {
        expect waits_for([barriers[wait.global]], wait.reader, wait.initializer)
        expect wait.initializer == cycle[(at + 1) % cycle.size].reader
      }
    }

    return
  }

  expect plain_order(barriers) == routines
}

test "a reader is held back, and the rest keep link order" {
  expect order(4, barriers_of([([2], [0, 2])])) == [1, 2, 0, 3]
  expect order(0, []) == []
}

test "each separate cycle is reported, without the routines that just wait for it" {
  expect order(6, barriers_of([([1], [0, 2]), ([2], [1]), ([3, 4, 5], [3, 4, 5])])) fails Circular {
    cycles: [
      [
        Wait { reader: 1, global: 1, initializer: 2 },
        Wait { reader: 2, global: 0, initializer: 1 },
      ],
      [
        Wait { reader: 3, global: 2, initializer: 4 },
        Wait { reader: 4, global: 2, initializer: 3 },
      ],
    ],
  }
}
