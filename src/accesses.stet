// The loads and stores that are met in following a call by its constants.

import ./analysis { ContextId }
import ./machine { Site }
import ./places { Place }
import ./program { Span }
import ./spans { ByteSet }
import ./word { SymbolId }

// `path` has the calls that lead to a load, and then the load. If the last call wasn't followed,
// the path ends there, and `below` has the callee and the place that's loaded somewhere in it.
pub data Origin { path: List<Site>, below: (ContextId, Place)? = none }

// The bytes that a load may get, and those of them that it may not just be reading back.
pub data Loaded { bytes: List<Span>, unstored: List<Span> }

pub data Accesses {
  // Those with the fewest calls come first. Of those that are alike, just the first is kept.
  loads: Map<Loaded, Origin> = Map(),
  // For each place where the analysis sees a store to just one global, the bytes that it reaches.
  stores: Map<Place, ByteSet> = Map(),
  // Some call wasn't followed. All of its loads are here, but only the stores that it can't skip.
  is_rough: Bool = false,
}

pub fn Accesses.only_read(self) -> ByteSet {
  loaded = ByteSet.of(@loads.keys().flat_map(each => each.bytes))
  loaded.without(ByteSet.of(@stores.values().flat_map(bytes => bytes.runs())))
}

// The load of a global that best explains a wait for the written bytes, and its bytes that do so.
pub fn Accesses.best_load(self, global: SymbolId, written: ByteSet) -> (Origin, ByteSet)? {
  choices = @loads.entry_list().filter(each => each.key.bytes.any(span => span.global == global))
  best = try choices.min_by(each => {
    reads_back = each.key.unstored.all(span => span.global != global)
    (reads_back, misses(each.key.unstored, written), misses(each.key.bytes, written))
  })

  Loaded { bytes, unstored } = best.key
  (best.value, ByteSet.of(if misses(unstored, written) { bytes } else { unstored }))
}

fn misses(bytes: [Span], written: ByteSet) -> Bool { not bytes.any(span => written.overlaps(span)) }

// Gathers a call's accesses. Each load has one entry for all the turns of its loops.
pub type Gatherer {
  loads: Map<Origin, (ByteSet, ByteSet)> = Map(),
  stores: Map<Place, ByteSet> = Map(),
  pub is_rough: Bool = false,
}

pub fn Gatherer.new() -> Gatherer { Gatherer {} }

pub fn Gatherer.add_load(edit self, origin: Origin, loaded: Loaded) {
  edit entry = @loads.get_or_insert(origin, (ByteSet(), ByteSet()))
  entry.0.extend(loaded.bytes)
  entry.1.extend(loaded.unstored)
}

pub fn Gatherer.add_store(edit self, place: Place, bytes: [Span]) {
  @stores.get_or_insert(place, ByteSet()).extend(bytes)
}

pub fn Gatherer.accesses(self) -> Accesses {
  var found = Accesses { stores: @stores, is_rough: @is_rough }
  origins = @loads.keys()
    .sorted_by(each => (each.below is not none, each.path.size, each.path.map(site => site.at)))
  for origin in origins {
    (bytes, unstored) = @loads.get(origin) else panic("a key has a value")
    _ = found.loads.get_or_insert(Loaded { bytes: bytes.runs(), unstored: unstored.runs() }, origin)
  }

  found
}
