// Finds the bytes that a routine may load and has no store to, in globals that it seems to write.

import graph
import ./accesses { Lister }
import ./analysis { Analysis, callees_of }
import ./footprint { Footprint, Routine }
import ./places { Place }
import ./program { Program }
import ./spans { ByteSet }
import ./usage { Usage }
import ./word { SymbolId }

// Leaves out the globals that have just one writer, and the routines that have no such byte.
pub fn find(program: Program, analysis: Analysis, usages: [Usage]) -> Map<Routine, ByteSet> {
  var routines = Set<Routine>(), globals = Set<SymbolId>()
  for each in usages {
    writers = each.writers()
    readers = writers.filter(writer => each.has_reader(writer))
    if writers.size < 2 or readers.is_empty() { continue }
    routines.extend(readers)
    globals.add(each.global)
  }

  find_among(program, analysis, routines.keys().sorted(), globals)
}

fn find_among(
  program: Program,
  analysis: Analysis,
  routines: [Routine],
  globals: Set<SymbolId>,
) -> Map<Routine, ByteSet> {
  var found = Map<Routine, ByteSet>()
  var lister = Lister(program, analysis, globals)
  for routine in routines {
    touched = Footprint(analysis, routine)
    written =
      Set.of(touched.writes.map(write => write.place.global()).filter(each => globals.has(each)))
    var loaded = bytes_of(program, touched.loads.map(load => load.place), written)
    var stores =
      plain_stores(analysis, routine).filter(place => not spans.is_outside(program, place))
    if touched.forgets_arguments {
      // Following the calls by their constants shows what would be seen if nothing were forgotten.
      met = lister.of(routine)
      loaded = loaded.intersection(met.only_read())
      if not met.is_rough { stores.retain(place => met.stores.has(place)) }
    }

    bytes = loaded.without(bytes_of(program, stores, written))
    if bytes.byte_count > 0 { found[routine] = bytes }
  }

  found
}

fn bytes_of(program: Program, all: [Place], globals: Set<SymbolId>) -> ByteSet {
  ByteSet.of(
    all.filter(place => globals.has(place.global())).map(place => spans.around(program, place))
  )
}

// The stores that can go to just one global, and that are reached with no argument forgotten.
fn plain_stores(analysis: Analysis, routine: Routine) -> List<Place> {
  var stores = List<Place>()
  _ = graph.reachable([analysis.roots[routine]], context => {
    effects = analysis.effects[context]
    for effect in effects {
      if effect.is_sole and effect.action is :write(place) { stores.push(place) }
    }

    callees_of(effects.filter(effect => not effect.forgets_arguments))
  })

  stores
}
