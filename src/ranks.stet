// Ranks a global's initializers, from those that only set it to those that update it, and makes its
// readers wait for them.

import ./certainty { Certainty }
import ./footprint { Routine }
import ./initializers { Initializers }
import ./linker { Linked }
import ./program { Span }
import ./routine_lists { without }
import ./schedule { Barrier }
import ./spans { ByteSet }
import ./usage { Usage, is_at_home }
import ./word { SymbolId }

type Rank = setter | home_reading_setter | outside_reading_setter | home_updater | outside_updater

table rank_of(reads: Bool, only_reads_back: Bool, at_home: Bool) -> Rank {
  false | _     | _     => :setter
  true  | true  | true  => :home_reading_setter
  true  | true  | false => :outside_reading_setter
  true  | false | true  => :home_updater
  true  | false | false => :outside_updater
}

pub type Ranks {
  // For each initializer that reads a shared global, whether that's only where it has stored
  // already.
  pub readonly reads_back: Map<(Routine, SymbolId), Bool> = Map(),
  // The shared globals in which the setters are sure to set each byte that an initializer updates.
  set_before_updates: Set<SymbolId> = Set(),
}

// `sure` has to track the shared globals.
pub fn Ranks.new(
  linked: Linked,
  usages: [Usage],
  shared: [SymbolId],
  initializers: Initializers,
  edit sure: Certainty,
) -> Ranks {
  var initialized = Map<Routine, List<Span>>()
  for global in shared {
    for (writer, place) in usages[global].writes {
      if not initializers.has_store(linked, writer, place) { continue }
      initialized.get_or_insert(writer, []).push(spans.around(linked.program, place))
    }
  }

  var ranks = Ranks {}, set_by_setters = ByteSet(), updated = List<Span>()
  for routine, written in initialized {
    summary = sure.of(routine)
    needed = summary.needed_globals()
    var set = ByteSet()
    for span in written {
      reads = usages[span.global].has_reader(routine)
      if reads {
        ranks.reads_back[(routine, span.global)] = not needed.has(span.global)
      }

      if reads and needed.has(span.global) { updated.push(span) } else { set.add(span) }
    }

    set_by_setters.extend(set.intersection(ByteSet.of(summary.stored)).runs())
  }

  ranks.set_before_updates = Set.of(shared)
  for span in updated {
    if not set_by_setters.covers(span) { _ = ranks.set_before_updates.swap_remove(span.global) }
  }

  ranks
}

// The waits of each global's readers for its initializers, in the order of the globals.
pub fn Ranks.waits(
  self,
  linked: Linked,
  usages: [Usage],
  initializers: Initializers,
) -> List<Barrier> {
  var waits = List<Barrier>()
  for each in usages {
    if each.readers.is_empty() { continue }
    @add_waits(edit waits, linked, each, initializers.of(linked, each))
  }

  waits
}

fn Ranks.add_waits(
  self,
  edit waits: List<Barrier>,
  linked: Linked,
  used: Usage,
  initializers: [Routine],
) {
  global = used.global
  var waiting = copy used.readers
  if linked.program.global(global).is_blank and not @set_before_updates.has(global) {
    // Any initializer may be the first to fill in a byte, so even the updaters wait for them all.
    waiting.retain(reader => @only_reads_back(reader, global))
    schedule.add_barrier(edit waits, global, initializers, without(used.readers, waiting))
  }

  // What these read has a value from the start or from a setter, so those that are initializers
  // only wait for the earlier ranks.
  for rank in Rank.all {
    if waiting.is_empty() { return }
    peers = initializers.filter(routine => @rank(linked, routine, used) == rank)
    waiting = without(waiting, peers)
    schedule.add_barrier(edit waits, global, peers, waiting)
  }
}

fn Ranks.only_reads_back(self, routine: Routine, global: SymbolId) -> Bool {
  @reads_back.get((routine, global)) == true
}

fn Ranks.rank(self, linked: Linked, routine: Routine, used: Usage) -> Rank {
  at_home = is_at_home(linked, routine, used.global)
  rank_of(used.has_reader(routine), @only_reads_back(routine, used.global), at_home)
}
