// Lists the loads and stores that are met in following a routine by its constants.

import ./analysis { Analysis, ContextId, Effect }
import ./certainty { Certainty }
import ./footprint { Routine }
import ./listeners { Budget, Listener, Point, Scope }
import ./machine { Site }
import ./places { Place }
import ./program { Program, Span }
import ./spans { ByteSet }
import ./word { SymbolId }

pub type Lister { sure: Certainty<Gatherer> }

// The lists leave out the globals that aren't tracked.
pub fn Lister.new(program: Program, analysis: Analysis, take tracked: Set<SymbolId>) -> Lister {
  Lister { sure: Certainty(program, analysis, tracked) }
}

pub fn Lister.of(edit self, routine: Routine) -> Frozen<Accesses> { @sure.notes_of(routine) }

// `path` has the calls that lead to a load, and then the load. If the last call wasn't followed,
// the path ends there, and `below` has the callee and the place that's loaded somewhere in it.
pub data Origin { path: List<Site>, below: (ContextId, Place)? = none }

// The bytes that a load may get, and those of them that it may not just be reading back.
pub data Loaded { bytes: List<Span>, unstored: List<Span> }

pub data Accesses {
  // Those with the fewest calls come first. Of those that are alike, just the first is kept.
  loads: Map<Loaded, Origin> = Map(),
  // For each place where the analysis sees a store to just one global, the bytes that it reaches.
  stores: Map<Place, ByteSet> = Map(),
  // Some call wasn't followed. All of its loads are here, but only the stores that it can't skip.
  is_rough: Bool = false,
}

pub fn Accesses.only_read(self) -> ByteSet {
  loaded = ByteSet.of(@loads.keys().flat_map(each => each.bytes))
  loaded.without(ByteSet.of(@stores.values().flat_map(bytes => bytes.runs())))
}

// The load of a global that best explains a wait for the written bytes, and its bytes that do so.
pub fn Accesses.best_load(self, global: SymbolId, written: ByteSet) -> (Origin, ByteSet)? {
  choices = @loads.entry_list().filter(each => each.key.bytes.any(span => span.global == global))
  best = try choices.min_by(each => {
    reads_back = each.key.unstored.all(span => span.global != global)
    (reads_back, misses(each.key.unstored, written), misses(each.key.bytes, written))
  })

  Loaded { bytes, unstored } = best.key
  (best.value, ByteSet.of(if misses(unstored, written) { bytes } else { unstored }))
}

fn misses(bytes: [Span], written: ByteSet) -> Bool { not bytes.any(span => written.overlaps(span)) }

// Gathers a call's accesses. Each load has one entry for all the turns of its loops.
type Gatherer {
  loads: Map<Origin, (ByteSet, ByteSet)> = Map(),
  stores: Map<Place, ByteSet> = Map(),
  is_rough: Bool = false,
}

Gatherer is Listener {
  fn new() -> Gatherer { Gatherer {} }

  fn on_load(edit self, scope: Scope, point: Point, sources: [Place]) {
    // The analysis may know that no run gets here, where constants alone can't tell.
    if scope.analysis.effects_at(point.context, point.site.at).is_empty() { return }
    bytes = sources.filter_map(source => scope.possible_span(source))
    if not bytes.is_empty() {
      @add_load(point, Origin { path: [] }, Loaded { bytes, unstored: bytes })
    }
  }

  fn on_store(edit self, scope: Scope, point: Point, targets: [Place]) {
    effect = scope.analysis.effects_at(point.context, point.site.at).first() else return
    if not effect.is_sole or spans.is_outside(scope.program, targets[0]) { return }
    if effect.action is :write(place) and scope.possible_span(targets[0]) is some(span) {
      @add_store(place, [span])
    }
  }

  fn on_call(edit self, point: Point, callee: Frozen<Accesses>, edit budget: Budget) {
    for loaded, origin in callee.loads {
      budget.spend(origin.path.size + loaded.bytes.size)
      @add_load(point, origin, loaded)
    }

    for place, bytes in callee.stores {
      budget.spend(bytes.run_count())
      @add_store(place, bytes.runs())
    }

    if callee.is_rough { @is_rough = true }
  }

  fn notes(self) -> Frozen<Accesses> {
    var found = Accesses { stores: @stores, is_rough: @is_rough }
    origins = @loads.keys()
      .sorted_by(each => (each.below is not none, each.path.size, each.path.map(site => site.at)))
    for origin in origins {
      (bytes, unstored) = @loads.get(origin) else panic("a key has a value")
      loaded = Loaded { bytes: bytes.runs(), unstored: unstored.runs() }
      _ = found.loads.get_or_insert(loaded, origin)
    }

    Frozen.of(found)
  }

  fn rough_notes(
    scope: Scope,
    callee: ContextId,
    possible: [Effect],
    sure: [Effect],
  ) -> Frozen<Accesses> {
    var found = Accesses { is_rough: true }
    for place in sure.filter_map(effect => effect.written_place()) {
      if scope.possible_span(place) is some(span) { found.stores[place] = ByteSet.of([span]) }
    }

    for place in possible.filter_map(effect => effect.read_place()) {
      span = scope.possible_span(place) else continue
      origin = Origin { path: [], below: (callee, place) }
      _ = found.loads.get_or_insert(Loaded { bytes: [span], unstored: [span] }, origin)
    }

    Frozen.of(found)
  }
}

// Adds a load that an instruction leads to, or is.
fn Gatherer.add_load(edit self, point: Point, take origin: Origin, loaded: Loaded) {
  origin.path.insert(0, point.site)
  edit entry = @loads.get_or_insert(origin, (ByteSet(), ByteSet()))
  entry.0.extend(loaded.bytes)
  entry.1.extend(point.unstored(loaded.unstored))
}

fn Gatherer.add_store(edit self, place: Place, bytes: [Span]) {
  @stores.get_or_insert(place, ByteSet()).extend(bytes)
}
