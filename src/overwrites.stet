// Finds the writes to a global that a later routine may undo. Only a read makes a routine wait, so
// the order doesn't prevent that. An `after` line says that it's meant, for its own two routines.

import sorted { SortedMap }
import ./analysis { Analysis }
import ./certainty { Certainty }
import ./footprint { Routine }
import ./linker { Linked }
import ./memory { Location }
import ./order_file { Rules }
import ./places { Region }
import ./program { Program }
import ./routine_lists { turns_in }
import ./spans { ByteSet }
import ./usage { Store, Usage, is_at_home }
import ./word { SymbolId }

pub type Kind = initializes | overwrites

pub data Overwrite { early: Store, late: Store, kind: Kind }

// The globals that several routines write. For some of their readers, it's already known whether
// they only read back what they've stored.
pub type Contested { usages: List<Usage>, reads_back: Map<(Routine, SymbolId), Bool> }

pub fn Contested.new(
  take usages: List<Usage>,
  take reads_back: Map<(Routine, SymbolId), Bool>,
) -> Contested {
  usages.retain(each => each.writers().size > 1)
  Contested { usages, reads_back }
}

pub fn Contested.overwrites(
  self,
  linked: Linked,
  analysis: Analysis,
  rules: Rules,
  order: [Routine],
) -> List<Overwrite> {
  turns = turns_in(order)
  var sure = Certainty(linked.program, analysis, Set.of(@usages.map(each => each.global)))
  var needs = Map<Routine, Set<SymbolId>>(), found = List<Overwrite>()
  for each in @usages {
    found.append(among(writers_of(linked, each, turns), rules, routine => {
      if not each.has_reader(routine) { return false }
      if @reads_back.get((routine, each.global)) is some(reads_back) { return not reads_back }
      needs.get_or_insert_by(routine, () => sure.of(routine).needed_globals()).has(each.global)
    }))
  }

  found
}

// One routine's writes to one global.
type Writer {
  routine: Routine,
  turn: Int,
  stores: [Store],
  is_at_home: Bool,
  // It's in another module, and the global's own may write all that it does.
  only_overrides: Bool = false,
}

fn writers_of(linked: Linked, contested: Usage, turns: [Int]) -> List<Writer> {
  var writers = List<Writer>()
  for stores in contested.writes.chunks_by(store => store.0) {
    routine = stores[0].0
    at_home = is_at_home(linked, routine, contested.global)
    writers.push(Writer { routine, turn: turns[routine], stores, is_at_home: at_home })
  }

  if contested.has_outside_writer(linked) { mark_overrides(linked.program, edit writers) }
  writers
}

fn mark_overrides(program: Program, edit writers: List<Writer>) {
  // A store past the global's end has none of its bytes, so it only stands for the same store.
  var written_at_home = ByteSet(), past_the_end = Region()
  for writer in writers {
    if not writer.is_at_home { continue }
    for (_, place) in writer.stores {
      if spans.is_outside(program, place) {
        past_the_end.add(place)
      } else {
        written_at_home.add(spans.around(program, place))
      }
    }
  }

  for edit writer in writers {
    writer.only_overrides = not writer.is_at_home and writer.stores.all(((_, place)) => {
      written_at_home.covers(spans.around(program, place)) or past_the_end.covers(place)
    })
  }
}

// A routine that builds on the global's value undoes nothing. Telling whether one does may be slow,
// so `updates` is only asked of those that run later than expected.
fn among(
  take writers: List<Writer>,
  rules: Rules,
  updates: fn(Routine) -> Bool,
) -> List<Overwrite> {
  // This is the order that users expect. A writer's position in it is its rank.
  writers.sort_by(writer => (not writer.is_at_home, writer.routine))
  initializers = writers.filter(writer => not writer.only_overrides).sorted_by(each => each.turn)
  var found = List<Overwrite>(), initialized = Map<Routine, Stores>()
  for rank, swapped in against_rank(writers, rules, updates) {
    writer = writers[rank]
    if writer.only_overrides
        and initializers.last_where(each => not rules.puts_after(each.routine, writer.routine))
          is some(initializer)
        and writer.turn < initializer.turn {
      stores = initialized.get_or_insert_by(initializer.routine, () => Stores.of(initializer))
      clash = stores.clash(writer.stores, 1, rules)
      (early, late) = clash else (writer.stores[0], initializer.stores[0])
      found.push(Overwrite { early, late, kind: :initializes })
      if clash is not none { continue }
    }

    if swapped is some(overwrite) { found.push(overwrite) }
  }

  found
}

// For each writer, a store that may undo it, by a routine that was expected to run first.
fn against_rank(writers: [Writer], rules: Rules, updates: fn(Routine) -> Bool) -> List<Overwrite?> {
  var found: List<Overwrite?> = List.filled(writers.size, none), later = Stores {}
  ranks = List.filled_by(writers.size, rank => Int(rank)).sorted_by(rank => writers[rank].turn)
  if ranks.is_sorted() { return found }
  is_late = overtaken(ranks)
  for rank in reverse ranks {
    writer = writers[rank]
    if later.clash(writer.stores, rank, rules) is some((early, late)) {
      found[rank] = Overwrite { early, late, kind: :overwrites }
    }

    if is_late[rank] and not updates(writer.routine) { later.add(writer.stores, rank) }
  }

  found
}

// Says of each rank whether a higher one comes before it.
fn overtaken(ranks: [Int]) -> List<Bool> {
  var found = List.filled(ranks.size, false), highest = 0
  for rank in ranks {
    found[rank] = rank < highest
    highest = max(highest, rank)
  }

  found
}

// For each slot and rank, the first store.
type Stores { by_rank: SortedMap<(Slot, Int), Store> = SortedMap() }

fn Stores.of(writer: Writer) -> Stores {
  var stores = Stores {}
  stores.add(writer.stores, 0)
  stores
}

// A byte's offset for the stores to that very byte, or one of the two below.
type Slot = Int
const unplaced: Slot = -1  // the stores at unknown offsets
const any_byte: Slot = -2  // all of them together

fn byte_slots(location: Location) -> List<Slot> {
  first = location.offset.round_down(location.width.bytes)
  List.filled_by(location.width.bytes, lane => Slot(first) + lane)
}

fn Stores.add(edit self, stores: [Store], rank: Int) {
  for store in stores {
    slots: List<Slot> = if store.1 is :exactly(location) {
      byte_slots(location)
    } else {
      [unplaced]
    }

    for slot in slots + [any_byte] { _ = @by_rank.get_or_insert((slot, rank), store) }
  }
}

// One of the given stores, and one below a rank that may write the same byte and isn't silenced.
fn Stores.clash(self, stores: [Store], below: Int, rules: Rules) -> (Store, Store)? {
  var tried = Set<Slot>()
  for store in stores {
    slots: List<Slot> = if store.1 is :exactly(location) {
      byte_slots(location)
    } else {
      [any_byte]
    }

    for slot in slots + [unplaced] {
      if not tried.add(slot) { continue }
      for other in @by_rank.iter().at_least((slot, 0)) {
        if other.key >= (slot, below) { break }
        if not rules.puts_after(other.value.0, store.0) { return (store, other.value) }
      }
    }
  }

  none
}
