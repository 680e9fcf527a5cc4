// Tells a global's initializers from the routines that only override what they set.

import ./certainty { Certainty }
import ./footprint { Routine }
import ./linker { Linked }
import ./places { Place }
import ./spans { ByteSet }
import ./usage { Usage, is_at_home }
import ./word { SymbolId }

// This has the bytes that the routines of a global's own module are sure to set.
pub type Initializers { set_at_home: ByteSet = ByteSet() }

// `sure` has to track each global that may be overridden.
pub fn Initializers.new(linked: Linked, usages: [Usage], edit sure: Certainty) -> Initializers {
  var found = Initializers {}
  for routine in Set.of(usages.flat_map(each => overridden_writers(linked, each))) {
    for span in sure.of(routine).stored {
      if is_at_home(linked, routine, span.global) { found.set_at_home.add(span) }
    }
  }

  found
}

pub fn may_be_overridden(linked: Linked, used: Usage) -> Bool {
  not overridden_writers(linked, used).is_empty()
}

// The writers in a global's own module, if another module writes it too.
fn overridden_writers(linked: Linked, used: Usage) -> List<Routine> {
  if not used.has_outside_writer(linked) { return [] }
  used.writers_where((writer, _) => is_at_home(linked, writer, used.global))
}

// Overwriting what another module sets in its own global is an update, and not part of the setup.
// That module has to be sure to set those bytes, or a reader could find them blank.
pub fn Initializers.has_store(self, linked: Linked, writer: Routine, place: Place) -> Bool {
  is_at_home(linked, writer, place.global())
    or not @set_at_home.covers(spans.around(linked.program, place))
}

pub fn Initializers.of(self, linked: Linked, used: Usage) -> List<Routine> {
  used.writers_where((writer, place) => @has_store(linked, writer, place))
}

pub data UnfilledRead { reader: Routine, global: SymbolId }

// The first reader of each blank global that has no initializer.
pub fn Initializers.unfilled_reads(self, linked: Linked, usages: [Usage]) -> List<UnfilledRead> {
  usages.filter_map(each => {
    reader = try each.readers.first()
    is_unfilled = linked.program.global(each.global).is_blank
      and not each.writes.any(((writer, place)) => @has_store(linked, writer, place))
    if is_unfilled { UnfilledRead { reader, global: each.global } } else { none }
  })
}
