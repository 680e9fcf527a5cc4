// Finds the writes to a global that a later routine may undo. Only a read makes a routine wait, so
// the order doesn't prevent that.

import ./footprint { Routine }
import ./memory { Location }
import ./places { Place }

pub type Store = (Routine, Place)

// One routine's writes to one global.
pub data Writer {
  routine: Routine,
  turn: Int,
  stores: [Store],
  is_at_home: Bool,
  only_overrides: Bool,  // It's in another module, and the global's own may write all that it does.
}

pub type Kind = initializes | overwrites

pub data Overwrite { early: Store, late: Store, kind: Kind }

// A routine that builds on the global's value undoes nothing. Telling whether one does may be slow,
// so `updates` is only asked of those that run later than expected.
pub fn find(take writers: List<Writer>, updates: fn(Routine) -> Bool) -> List<Overwrite> {
  // This is the order that users expect. A writer's position in it is its rank.
  writers.sort_by(writer => (not writer.is_at_home, writer.routine))
  initializer = writers.max_by(writer => (not writer.only_overrides, writer.turn)) else return []
  var found = List<Overwrite>(), initialized = Stores {}
  initialized.add(initializer.stores, 0)
  for rank, swapped in against_rank(writers, updates) {
    writer = writers[rank]
    if writer.only_overrides and writer.turn < initializer.turn {
      clash = initialized.clash(writer.stores, below: 1)
      (early, late) = clash else (writer.stores[0], initializer.stores[0])
      found.push(Overwrite { early, late, kind: :initializes })
      if clash is not none { continue }
    }

    if swapped is some(overwrite) { found.push(overwrite) }
  }

  found
}

// For each writer, a store that may undo it, by a routine that was expected to run first.
fn against_rank(writers: [Writer], updates: fn(Routine) -> Bool) -> List<Overwrite?> {
  var found: List<Overwrite?> = List.filled(writers.size, none), later = Stores {}
  ranks = List.filled_by(writers.size, rank => Int(rank)).sorted_by(rank => writers[rank].turn)
  if ranks.is_sorted() { return found }
  is_late = overtaken(ranks)
  for rank in reverse ranks {
    writer = writers[rank]
    if later.clash(writer.stores, below: rank) is some((early, late)) {
      found[rank] = Overwrite { early, late, kind: :overwrites }
    }

    if is_late[rank] and not updates(writer.routine) { later.add(writer.stores, rank) }
  }

  found
}

// Says of each rank whether a higher one comes before it.
fn overtaken(ranks: [Int]) -> List<Bool> {
  var found = List.filled(ranks.size, false), highest = 0
  for rank in ranks {
    found[rank] = rank < highest
    highest = max(highest, rank)
  }

  found
}

// For each slot, the store with the lowest rank.
type Stores { lowest: Map<Slot, (Int, Store)> = Map() }

type Slot =
  | byte(u32)  // the stores to this very byte
  | unplaced   // those at unknown offsets
  | any_byte   // all of them together

fn byte_slots(location: Location) -> List<Slot> {
  first = location.offset.round_down(location.width.bytes)
  List.filled_by(location.width.bytes, lane => Slot.byte(first + u32(lane)))
}

fn Stores.add(edit self, stores: [Store], rank: Int) {
  for store in stores {
    slots = if store.1 is :exactly(location) { byte_slots(location) } else { [Slot.unplaced] }
    for slot in slots + [Slot.any_byte] {
      edit lowest = @lowest.get_or_insert(slot, (rank, store))
      if rank < lowest.0 { lowest = (rank, store) }
    }
  }
}

// One of the given stores, and one below a rank that may write the same byte.
fn Stores.clash(self, stores: [Store], below: Int) -> (Store, Store)? {
  for store in stores {
    slots = if store.1 is :exactly(location) { byte_slots(location) } else { [Slot.any_byte] }
    for slot in slots + [Slot.unplaced] {
      if @lowest.get(slot) is some((rank, other)) and rank < below { return (store, other) }
    }
  }

  none
}
