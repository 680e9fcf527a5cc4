// Gathers, for each global, the startup routines that may read it and the stores that may write it.

import ./analysis { Analysis }
import ./footprint { Footprint, Routine }
import ./linker { Linked }
import ./places { Place }
import ./routine_lists { is_among }
import ./word { SymbolId }

pub type Store = (Routine, Place)

// The lists are in link order.
pub data Usage { global: SymbolId, readers: List<Routine> = [], writes: List<Store> = [] }

// There's one for each symbol, and a function's is empty.
pub fn find(linked: Linked, analysis: Analysis) -> List<Usage> {
  var usages = List.filled_by(linked.program.symbols.size, id => Usage { global: SymbolId(id) })
  for routine in 0..Routine(analysis.roots.size) {
    touched = Footprint(analysis, routine)
    for load in touched.loads {
      edit readers = usages[load.place.global()].readers
      if readers.last() != routine { readers.push(routine) }
    }

    for write in touched.writes {
      usages[write.place.global()].writes.push((routine, write.place))
    }
  }

  usages
}

pub fn is_at_home(linked: Linked, routine: Routine, global: SymbolId) -> Bool {
  linked.module_of[linked.program.startup[routine]] == linked.module_of[global]
}

pub fn Usage.writers(self) -> List<Routine> { @writers_where((_, _) => true) }

pub fn Usage.writers_where(self, counts: fn(Routine, Place) -> Bool) -> List<Routine> {
  var writers = List<Routine>()
  for (writer, place) in @writes {
    if writers.last() != writer and counts(writer, place) { writers.push(writer) }
  }

  writers
}

pub fn Usage.has_reader(self, routine: Routine) -> Bool { is_among(routine, @readers) }

pub fn Usage.has_outside_writer(self, linked: Linked) -> Bool {
  @writes.any(write => not is_at_home(linked, write.0, @global))
}

// Whether several routines each read and write the global, as they would a counter.
pub fn Usage.is_shared(self) -> Bool { @writers_where((writer, _) => @has_reader(writer)).size > 1 }
