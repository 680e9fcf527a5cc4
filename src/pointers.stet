// The addresses that each word of memory may hold at any time during startup.
//
// Stores only ever add to this, so it holds for every order of the routines. Any word may also hold
// any number. Tracking numbers would hide circular reads, since code such as "if a is set, set b"
// would look dead just because of the cycle that it's in.

import ./memory { Location }
import ./places { Place }
import ./program { Program }
import ./values { Shape, Table, Value }
import ./word { SymbolId }

type Slot =
  | word(SymbolId, index: u32)  // what's stored at this very word
  | unplaced(SymbolId)          // what's stored at unknown offsets
  | every_word(SymbolId)        // all of those together

// `watchers` have loaded the value since it last grew.
type Cell { value: Value, pending: List<Value> = [], watchers: List<u32> = [] }

pub type Pointers { cells: Map<Slot, Cell> = Map(), unsettled: List<Slot> = [] }

pub fn Pointers.new(program: Program, edit table: Table) -> Pointers {
  var pointers = Pointers {}
  for id, symbol in program.symbols {
    global = symbol.global() else continue
    for index, initial in global.words {
      if initial.symbol is none { continue }
      location = Location { global: SymbolId(id), offset: u32(4 * index), width: :word }
      pointers.store(:exactly(location), table.exactly(initial))
    }
  }

  _ = pointers.settle(edit table)
  pointers
}

// Adds what the place may hold to `found`. `settle` returns the watcher if that grows.
pub fn Pointers.load(edit self, place: Place, watcher: u32, edit found: List<Value>) {
  match place {
    :anywhere_in(global) => found.push(@watch(:every_word(global), watcher))
    :exactly(location) => {
      found.push(@watch(:word(location.global, location.offset / 4), watcher))
      found.push(@watch(:unplaced(location.global), watcher))
    }
  }
}

fn Pointers.watch(edit self, slot: Slot, watcher: u32) -> Value {
  edit cell = @cells.get_or_insert(slot, Cell { value: values.any_number })
  cell.watchers.push(watcher)
  cell.value
}

// Loads don't see a store until `settle`. So if a thousand routines each add themselves to a list,
// that makes one set and not a thousand.
pub fn Pointers.store(edit self, place: Place, value: Value) {
  @add_pending(:every_word(place.global()), value)
  match place {
    :anywhere_in(global) => @add_pending(:unplaced(global), value)
    :exactly(location) => @add_pending(:word(location.global, location.offset / 4), value)
  }
}

fn Pointers.add_pending(edit self, slot: Slot, value: Value) {
  edit cell = @cells.get_or_insert(slot, Cell { value: values.any_number })
  if cell.pending.is_empty() { @unsettled.push(slot) }
  cell.pending.push(value)
}

// Applies the pending stores, and returns the watchers that have to load again.
pub fn Pointers.settle(edit self, edit table: Table) -> List<u32> {
  var stale = List<u32>()
  for slot in replace(edit @unsettled, []) {
    edit cell = @cells.get(slot) else panic("an unsettled slot has a cell")
    grown = table.union(replace(edit cell.pending, []) + [cell.value])
    if grown != cell.value { stale.append(replace(edit cell.watchers, [])) }
    cell.value = grown
  }

  stale
}
