// Decides which routines initialize each global, and who has to wait for them.

import ./analysis { Analysis }
import ./certainty
import ./footprint { Footprint, Routine }
import ./linker { Linked }
import ./places { Place, Region }
import ./program { Global }
import ./schedule { Barrier, Wait }
import ./word { SymbolId }

pub data UnfilledRead { reader: Routine, global: SymbolId }

pub type Dependencies {
  pub readonly barriers: List<Barrier> = [],
  // The first reader of each blank global that no startup routine writes.
  pub readonly unfilled_reads: List<UnfilledRead> = [],
  // The bytes that the routines of a global's own module may write, and those that they're sure to.
  written_at_home: Region = Region(),
  set_at_home: Region = Region(),
  overrides: List<Override> = [],
}

// The `writers` are in other modules, and all that they write, the global's own may write too.
type Override { global: SymbolId, initializers: List<Routine>, writers: List<Routine> }

pub data EarlyWrite { writer: Routine, global: SymbolId, initializer: Routine }

// Both lists are in link order.
type Uses { readers: List<Routine> = [], writes: List<(Routine, Place)> = [] }

pub fn find(linked: Linked, analysis: Analysis) -> Dependencies {
  var found = Dependencies {}, all_uses = List.filled(linked.program.symbols.size, Uses {})
  for routine in 0..Routine(analysis.roots.size) {
    touched = Footprint(analysis, routine)
    for global, _ in touched.reads { all_uses[global].readers.push(routine) }
    for write in touched.writes {
      all_uses[write.place.global()].writes.push((routine, write.place))
      if is_at_home(linked, routine, write.place.global()) {
        found.written_at_home.add(write.place)
      }
    }
  }

  found.set_at_home = surely_set_at_home(linked, analysis, all_uses)
  for global, uses in all_uses { found.add_global(linked, SymbolId(global), uses) }
  found
}

// To save time, this leaves out a routine if no other module writes any of its globals.
fn surely_set_at_home(linked: Linked, analysis: Analysis, all_uses: [Uses]) -> Region {
  var contested = Set<Routine>(), region = Region()
  for global in 0..SymbolId(all_uses.size) {
    writes = all_uses[global].writes
    if writes.all(write => is_at_home(linked, write.0, global)) { continue }
    for (writer, _) in writes {
      if is_at_home(linked, writer, global) { contested.add(writer) }
    }
  }

  if contested.is_empty() { return region }
  sure = certainty.sure_effects(linked.program, analysis)
  for routine in contested {
    for write in Footprint(sure, routine).writes {
      if is_at_home(linked, routine, write.place.global()) { region.add(write.place) }
    }
  }

  region
}

fn definition_of(linked: Linked, global: SymbolId) -> read Global {
  linked.program.symbols[global].global() else panic("only a global is read or written")
}

fn is_at_home(linked: Linked, routine: Routine, global: SymbolId) -> Bool {
  linked.module_of[linked.program.startup[routine]] == linked.module_of[global]
}

// Overwriting what another module sets in its own global is an update, and not part of the setup.
// That module has to be sure to set those bytes, or a reader could find them blank.
pub fn Dependencies.initializes(self, linked: Linked, writer: Routine, place: Place) -> Bool {
  is_at_home(linked, writer, place.global()) or not @set_at_home.covers(place)
}

fn Uses.writers(self, counts: fn(Routine, Place) -> Bool) -> List<Routine> {
  var writers = List<Routine>()
  for (writer, place) in @writes {
    if writers.last() != writer and counts(writer, place) { writers.push(writer) }
  }

  writers
}

fn Dependencies.add_global(edit self, linked: Linked, global: SymbolId, uses: Uses) {
  if uses.writes.any(write => not is_at_home(linked, write.0, global)) {
    word_count = definition_of(linked, global).word_count
    @written_at_home.merge_words(global, word_count)
    @set_at_home.merge_words(global, word_count)
    @add_override(linked, global, uses)
  }

  if uses.readers.is_empty() { return }
  initializers = uses.writers((writer, place) => @initializes(linked, writer, place))
  @add_waits(linked, global, initializers, uses)
}

fn Dependencies.add_override(edit self, linked: Linked, global: SymbolId, uses: Uses) {
  initializers = uses.writers((writer, place) => {
    is_at_home(linked, writer, global) or not @written_at_home.covers(place)
  })

  is_initializer = Set.of(initializers)
  writers = uses.writers((writer, _) => not is_initializer.has(writer))
  if not writers.is_empty() { @overrides.push(Override { global, initializers, writers }) }
}

fn Dependencies.add_waits(
  edit self,
  linked: Linked,
  global: SymbolId,
  initializers: [Routine],
  uses: Uses,
) {
  if definition_of(linked, global).is_blank {
    if initializers.is_empty() {
      @unfilled_reads.push(UnfilledRead { reader: uses.readers[0], global })
    }

    return @add_barrier(global, initializers, uses.readers)
  }

  // The global has a value from the start, so initializers that also read it, as they would a
  // shared counter, only wait for those of an earlier rank.
  readers = Set.of(uses.readers)
  var waiting = copy uses.readers
  for rank in Rank.all {
    peers = initializers.filter(
      routine => rank_of(readers.has(routine), is_at_home(linked, routine, global)) == rank
    )
    is_peer = Set.of(peers)
    waiting.retain(reader => not is_peer.has(reader))
    @add_barrier(global, peers, waiting)
  }
}

type Rank = setter | home_updater | outside_updater

table rank_of(also_reads: Bool, at_home: Bool) -> Rank {
  false | _     => :setter
  true  | true  => :home_updater
  true  | false => :outside_updater
}

fn Dependencies.add_barrier(
  edit self,
  global: SymbolId,
  initializers: [Routine],
  readers: [Routine],
) {
  if initializers.is_empty() or readers.is_empty() { return }

  // allow(slow-guard): Checking that the lists are in order costs no more than copying them.
  @barriers.push(Barrier { global, initializers, readers })
}

// For each routine that would read too early if the routines ran in link order, one such read.
pub fn Dependencies.early_reads(self) -> Map<Routine, Wait> {
  var early = Map<Routine, Wait>()
  for barrier in @barriers {
    initializer = barrier.initializers.last() else panic("a barrier has an initializer")
    for reader in barrier.readers {
      if reader < initializer {
        _ = early.get_or_insert(reader, Wait { reader, global: barrier.global, initializer })
      }
    }
  }

  early
}

// Only a read makes a routine wait, so an initializer may run after an override, and undo it.
pub fn Dependencies.early_writes(self, order: [Routine]) -> List<EarlyWrite> {
  var turns = List.filled(order.size, 0), early = List<EarlyWrite>()
  for turn, routine in order { turns[routine] = turn }
  for each in @overrides {
    initializer = each.initializers.max_by(routine => turns[routine])
      else panic("what's overridden has an initializer")
    for writer in each.writers {
      if turns[writer] < turns[initializer] {
        early.push(EarlyWrite { writer, global: each.global, initializer })
      }
    }
  }

  early
}
