// Chooses the loads and stores that the messages show.
//
// Each kind of message has a rule for which instructions fit it. Of those, it shows the first in
// the routine's footprint, which is one that's reached by the fewest calls. The indexes, and the
// keeping of them between warnings, are only for speed.

import ./accesses { Lister, Origin }
import ./analysis { Analysis }
import ./dependencies { Dependencies }
import ./footprint { Footprint, Routine, Step, Touch }
import ./initializers { UnfilledRead }
import ./linker { Linked }
import ./machine { Site }
import ./overwrites { Overwrite }
import ./places { Place }
import ./program { Span }
import ./schedule { Wait }
import ./spans { ByteSet }
import ./updates { MissedUpdate }
import ./word { SymbolId }

// The calls that lead from a routine to an instruction, and then that instruction.
pub type Trail = List<Site>

pub data Evidence { linked: read Linked, analysis: read Analysis, dependencies: read Dependencies }

fn Evidence.span(self, place: Place) -> Span { spans.around(@linked.program, place) }

// The first that may touch one of the wanted bytes, or else the first of all.
fn Evidence.best_of(self, touches: [Touch], wanted: ByteSet) -> Touch {
  touches.first_where(each => wanted.overlaps(@span(each.place))) else touches[0]
}

fn Evidence.best_load(self, reader: Footprint, global: SymbolId, wanted: ByteSet) -> Touch {
  @best_of(reader.loads.filter(load => load.place.global() == global), wanted)
}

// An early read is shown by any load of its global.
pub fn any_load(reader: Footprint, global: SymbolId) -> Trail {
  load = reader.loads.first_where(each => each.place.global() == global)
  reader.path_to(load?.step else panic("a reader loads its global"))
}

// Shows the waits of some cycles.
pub type Causes { evidence: Evidence, lister: Lister }

pub fn Evidence.causes(self, cycles: [List<Wait>]) -> Causes {
  globals = Set.of(cycles.flat_map(cycle => cycle.filter_map(wait => wait.global)))
  Causes { evidence: self, lister: Lister(@linked.program, @analysis, globals) }
}

// A wait is shown by a load, and by a store that initializes. They share a byte if any do.
pub fn Causes.of(edit self, reader: Routine, global: SymbolId, writer: Routine) -> (Trail, Trail) {
  evidence = @evidence
  touched = Footprint(evidence.analysis, writer)
  stores = touched.writes.filter(write => {
    write.place.global() == global
      and evidence.dependencies.initializers.has_store(evidence.linked, writer, write.place)
  })

  (load, loaded) = @load(reader, global, ByteSet.of(stores.map(each => evidence.span(each.place))))
  (load, touched.path_to(evidence.best_of(stores, loaded).step))
}

// The load that best explains a wait, and the bytes to show a store for. One that only reads back
// is the last choice. Only following the routine can tell that, so it's done if it may write.
fn Causes.load(edit self, reader: Routine, global: SymbolId, written: ByteSet) -> (Trail, ByteSet) {
  touched = Footprint(@evidence.analysis, reader)
  if touched.writes.any(write => write.place.global() == global)
      and @lister.of(reader).best_load(global, written) is some((origin, bytes)) {
    return (@evidence.trail_of(origin), bytes)
  }

  load = @evidence.best_load(touched, global, written)
  (touched.path_to(load.step), ByteSet.of([@evidence.span(load.place)]))
}

fn Evidence.trail_of(self, origin: Origin) -> Trail {
  (callee, place) = origin.below else return origin.path
  inner = Footprint.of_context(@analysis, callee)
  load = inner.loads.first_where(each => each.place == place) else panic("the callee loads it")
  origin.path + inner.path_to(load.step)
}

// An unfilled read is shown by any load of its global.
pub fn Evidence.each_unfilled_read(self, visit: fn(UnfilledRead, Trail)) {
  for reader, reads in @dependencies.unfilled_reads.group_by(each => each.reader) {
    loads = @index_loads(reader)
    for each in reads { visit(each, loads.first(each.global)) }
  }
}

// If the reader can't write the global, a missed update is shown by any load and store of it.
pub fn Evidence.each_missed_by_global(
  self,
  order: [Routine],
  visit: fn(MissedUpdate, Trail, Trail),
) {
  var loads = Map<Routine, Index<SymbolId>>(), stores = Map<Routine, Index<SymbolId>>()
  @dependencies.update_waits.each_missed_by_global(@dependencies.rules, order, missed => {
    MissedUpdate { reader, global, writer } = missed
    read = loads.get_or_insert_by(reader, () => @index_loads(reader))
    written = stores.get_or_insert_by(writer, () => @index_stores(writer, place => place.global()))
    visit(missed, read.first(global), written.first(global))
  })
}

// Otherwise it's shown by the first byte that the reader only reads and the writer may write: a
// load of that byte, and the narrowest store to it.
pub fn Evidence.each_missed_by_byte(self, order: [Routine], visit: fn(MissedUpdate, Trail, Trail)) {
  waits = @dependencies.update_waits
  all = waits.missed_by_byte(@dependencies.rules, order)
  for writer, misses in all.group_by(missed => missed.writer) {
    stores = @index_stores(writer, place => @span(place))
    written = ByteSet.of(stores.steps.keys())
    for missed in misses {
      only_read = waits.only_read.get(missed.reader) else panic("it waits by byte")
      in_global = only_read.runs().filter(span => span.global == missed.global)
      byte = in_global.filter_map(span => written.first_byte_in(span))[0]
      its_word = Span { ..byte, start: byte.start.round_down(4), end: byte.end.round_up(4) }
      covering = [byte, its_word, @span(:anywhere_in(byte.global))]
      narrowest = covering.first_where(span => stores.steps.has(span)) else panic("it's written")
      reader = Footprint(@analysis, missed.reader)
      load = @best_load(reader, missed.global, ByteSet.of([byte]))
      visit(missed, reader.path_to(load.step), stores.first(narrowest))
    }
  }
}

// An overwrite is shown by a store to each of its two places, the early one first.
pub fn Evidence.each_overwrite(self, order: [Routine], visit: fn(Overwrite, Trail, Trail)) {
  var stores = Map<Routine, Index<Place>>()
  for each in @dependencies.contested.overwrites(@linked, @analysis, @dependencies.rules, order) {
    trails = [each.early, each.late].map(((writer, place)) => {
      stores.get_or_insert_by(writer, () => @index_stores(writer, own => own)).first(place)
    })

    visit(each, trails[0], trails[1])
  }
}

// A routine's first load, or first store, for each key. One routine may be in thousands of
// warnings.
type Index<K: Key> { footprint: Footprint, steps: Map<K, Step> }

fn Evidence.index_loads(self, routine: Routine) -> Index<SymbolId> {
  footprint = Footprint(@analysis, routine)
  Index { steps: first_steps(footprint.loads, place => place.global()), footprint }
}

fn Evidence.index_stores<K: Key + Plain>(self, routine: Routine, key: fn(Place) -> K) -> Index<K> {
  footprint = Footprint(@analysis, routine)
  Index { steps: first_steps(footprint.writes, key), footprint }
}

fn first_steps<K: Key + Plain>(touches: [Touch], key: fn(Place) -> K) -> Map<K, Step> {
  var steps = Map<K, Step>()
  for each in touches { _ = steps.get_or_insert(key(each.place), each.step) }
  steps
}

fn Index.first(self, key: K) -> Trail {
  @footprint.path_to(@steps.get(key) else panic("a warning is about its routine's own access"))
}
