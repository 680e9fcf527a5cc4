// Decides which routines initialize each global, and who has to wait for them.

import ./analysis { Analysis }
import ./certainty { Certainty }
import ./footprint { Routine }
import ./linker { Linked }
import ./only_read
import ./order_file { Citation, Rules }
import ./overwrites { Contested }
import ./places { Place }
import ./program { Checks, Program, Span }
import ./schedule { Barrier }
import ./spans { ByteSet }
import ./trusts
import ./updates { Portion, UpdateWaits }
import ./usage { Usage, is_among, is_at_home, without }
import ./word { SymbolId }

pub data UnfilledRead { reader: Routine, global: SymbolId }

pub type Dependencies {
  pub readonly rules: Rules,
  // The waits for initializers and those of `after` lines. A ring of these is a cycle, while a wait
  // for an update gives way.
  firm_waits: List<Barrier> = [],
  update_waits: UpdateWaits = UpdateWaits {},
  // What the image checks, in place of the firm waits that were dropped.
  pub readonly checks: Checks = Checks {},
  // The `trusts` lines that cover no dropped wait.
  pub readonly needless_trusts: List<Citation> = [],
  // The first reader of each blank global that no startup routine writes.
  pub readonly unfilled_reads: List<UnfilledRead> = [],
  // The bytes that the routines of a global's own module are sure to set.
  set_at_home: ByteSet = ByteSet(),
  // For each initializer that reads a shared global, whether that's only where it has stored
  // already.
  reads_back: Map<(Routine, SymbolId), Bool> = Map(),
  // The bytes of shared globals that an initializer which doesn't update them is sure to set.
  set_by_setters: ByteSet = ByteSet(),
  // The bytes that a routine only reads, in globals that it may also write.
  pub readonly only_read: Map<Routine, ByteSet> = Map(),
  pub readonly contested: Contested = Contested([], Map()),
}

pub fn find(linked: Linked, analysis: Analysis, take rules: Rules = Rules {}) -> Dependencies {
  var found = Dependencies { rules }
  usages = usage.find(linked, analysis)
  found.find_sure_stores(linked, analysis, usages)
  found.only_read = only_read.find(linked.program, analysis, usages)
  var portions = List.filled(usages.size, List<Portion>())
  for routine, bytes in found.only_read {
    for span in bytes.runs() { portions[span.global].push(Portion { routine, span }) }
  }

  var by_byte = List<Barrier>()
  for global, uses in usages {
    first = found.firm_waits.size
    found.add_global(linked, SymbolId(global), uses)
    add_wanted_bytes(
      linked.program,
      uses,
      portions[global],
      found.firm_waits[first..],
      edit by_byte,
    )
  }

  all_waits = replace(edit found.firm_waits, []) + found.rules.barriers()
  trusts.Applied { kept, checks, needless } =
    trusts.apply(linked.program, usages, all_waits, found.rules)
  found.firm_waits = kept
  found.checks = checks
  found.needless_trusts = needless
  wanted = found.wanted_updates(linked, usages) + by_byte
  found.update_waits = updates.choose(analysis.roots.size, found.firm_waits, wanted)
  found.contested = Contested(usages, found.reads_back)
  found
}

pub fn Dependencies.barriers(self) -> List<Barrier> { @firm_waits + @update_waits.kept }

// What's sure only matters for a global that several modules write, or several routines update.
fn Dependencies.find_sure_stores(edit self, linked: Linked, analysis: Analysis, usages: [Usage]) {
  var tracked = Set<SymbolId>(), shared = List<SymbolId>(), home_writers = Set<Routine>()
  for global in 0..SymbolId(usages.size) {
    uses = usages[global]
    if uses.is_shared() { shared.push(global) }
    if not uses.has_outside_writer(linked) { continue }
    at_home = uses.writers_where((writer, _) => is_at_home(linked, writer, global))
    home_writers.extend(at_home)
    if not at_home.is_empty() { tracked.add(global) }
  }

  tracked.extend(shared)
  var sure = Certainty(linked.program, analysis, tracked)
  for routine in home_writers {
    for span in sure.of(routine).stored {
      if is_at_home(linked, routine, span.global) { @set_at_home.add(span) }
    }
  }

  @find_setters(linked, usages, shared, edit sure)
}

// Tells the initializers that set a shared global from those that update it.
fn Dependencies.find_setters(
  edit self,
  linked: Linked,
  usages: [Usage],
  shared: [SymbolId],
  edit sure: Certainty,
) {
  var initialized = Map<Routine, List<Span>>()
  for global in shared {
    for (writer, place) in usages[global].writes {
      if not @initializes(linked, writer, place) { continue }
      initialized.get_or_insert(writer, []).push(spans.around(linked.program, place))
    }
  }

  for routine, written in initialized {
    summary = sure.of(routine)
    needed = summary.needed_globals()
    var set = ByteSet()
    for span in written {
      if usages[span.global].has_reader(routine) {
        @reads_back[(routine, span.global)] = not needed.has(span.global)
        if needed.has(span.global) { continue }
      }

      set.add(span)
    }

    @set_by_setters.extend(set.intersection(ByteSet.of(summary.stored)).runs())
  }
}

// Overwriting what another module sets in its own global is an update, and not part of the setup.
// That module has to be sure to set those bytes, or a reader could find them blank.
pub fn Dependencies.initializes(self, linked: Linked, writer: Routine, place: Place) -> Bool {
  is_at_home(linked, writer, place.global())
    or not @set_at_home.covers(spans.around(linked.program, place))
}

fn Dependencies.initializers(self, linked: Linked, uses: Usage) -> List<Routine> {
  uses.writers_where((writer, place) => @initializes(linked, writer, place))
}

// Whether each byte of a shared global has a value before any initializer updates it.
fn Dependencies.is_set_before_updates(self, linked: Linked, uses: Usage) -> Bool {
  uses.is_shared() and not uses.writes.any(((writer, place)) => {
    @rank(linked, writer, place.global(), uses).updates
      and @initializes(linked, writer, place)
      and not @set_by_setters.covers(spans.around(linked.program, place))
  })
}

fn Dependencies.add_global(edit self, linked: Linked, global: SymbolId, uses: Usage) {
  if uses.readers.is_empty() { return }
  @add_waits(linked, global, @initializers(linked, uses), uses)
}

fn Dependencies.add_waits(
  edit self,
  linked: Linked,
  global: SymbolId,
  initializers: [Routine],
  uses: Usage,
) {
  var waiting = copy uses.readers
  if linked.program.global(global).is_blank {
    if initializers.is_empty() {
      @unfilled_reads.push(UnfilledRead { reader: uses.readers[0], global })
    }

    // Any initializer may be the first to fill in a byte, so even the updaters wait for them all.
    if not @is_set_before_updates(linked, uses) {
      waiting.retain(reader => @reads_back.get((reader, global)) == true)
      others = without(uses.readers, waiting)
      schedule.add_barrier(edit @firm_waits, global, initializers, others)
    }
  }

  // What these read has a value from the start or from a setter, so those that are initializers
  // only wait for the earlier ranks.
  for rank in Rank.all {
    if waiting.is_empty() { return }
    peers = initializers.filter(routine => @rank(linked, routine, global, uses) == rank)
    waiting = without(waiting, peers)
    schedule.add_barrier(edit @firm_waits, global, peers, waiting)
  }
}

table Rank               | updates: Bool {
  setter                 | false
  home_reading_setter    | false
  outside_reading_setter | false
  home_updater           | true
  outside_updater        | true
}

table rank_of(reads: Bool, only_reads_back: Bool, at_home: Bool) -> Rank {
  false | _     | _     => :setter
  true  | true  | true  => :home_reading_setter
  true  | true  | false => :outside_reading_setter
  true  | false | true  => :home_updater
  true  | false | false => :outside_updater
}

fn Dependencies.rank(
  self,
  linked: Linked,
  routine: Routine,
  global: SymbolId,
  uses: Usage,
) -> Rank {
  only_reads_back = @reads_back.get((routine, global)) == true
  rank_of(uses.has_reader(routine), only_reads_back, is_at_home(linked, routine, global))
}

// A routine that only reads a global also wants to wait for the writers that aren't initializers.
fn Dependencies.wanted_updates(self, linked: Linked, usages: [Usage]) -> List<Barrier> {
  var wanted = List<Barrier>()
  for global, uses in usages {
    if not uses.has_outside_writer(linked) { continue }
    writers = uses.writers()
    overriders = without(writers, @initializers(linked, uses))
    schedule.add_barrier(edit wanted, SymbolId(global), overriders, without(uses.readers, writers))
  }

  wanted
}

// One that may write the global wants to wait for the writers of the bytes that it only reads.
// Those that it waits for firmly are left out, so this can't bring back a wait that `trusts` drops.
fn add_wanted_bytes(
  program: Program,
  uses: Usage,
  portions: [Portion],
  firm: [Barrier],
  edit wanted: List<Barrier>,
) {
  groups = portions.group_by(each => firm.map(barrier => is_among(each.routine, barrier.waiters)))
  for is_held_by, reads in groups {
    var awaited = Set<Routine>()
    for at, barrier in firm {
      if is_held_by[at] { awaited.extend(barrier.awaited) }
    }

    writes = uses.writes
      .filter(write => not awaited.has(write.0))
      .map(((routine, place)) => Portion { routine, span: spans.around(program, place) })
    whole = spans.around(program, :anywhere_in(reads[0].span.global))
    updates.add_by_byte(edit wanted, whole, reads, writes)
  }
}

pub data EarlyRead { global: SymbolId, writer: Routine, is_for_update: Bool }

// For each routine that would read too early if the routines ran in link order, one such read.
pub fn Dependencies.early_reads(self) -> Map<Routine, EarlyRead> {
  var early = Map<Routine, EarlyRead>()
  for index, barrier in @barriers() {
    global = barrier.global else continue
    initializer = barrier.awaited.last() else panic("a barrier has an initializer")
    is_for_update = index >= @firm_waits.size
    for reader in barrier.waiters {
      if reader < initializer {
        _ = early.get_or_insert(reader, EarlyRead { global, writer: initializer, is_for_update })
      }
    }
  }

  early
}

pub data MissedUpdate { reader: Routine, global: SymbolId, writer: Routine }

// Visits each reader and global that it can't write, with the first writer that comes too late.
pub fn Dependencies.each_missed_update(self, order: [Routine], visit: fn(MissedUpdate)) {
  @each_late_writer(schedule.turns_in(order), missed => if not @is_by_byte(missed) {
    visit(missed)
  })
}

// For each reader, the first update that it may miss in any of the globals that it may write.
pub fn Dependencies.missed_bytes(self, order: [Routine]) -> List<MissedUpdate> {
  turns = schedule.turns_in(order)
  var found = Map<Routine, MissedUpdate>()
  @each_late_writer(turns, missed => if @is_by_byte(missed) {
    edit first = found.get_or_insert(missed.reader, missed)
    if turns[missed.writer] < turns[first.writer] { first = missed }
  })

  found.values().sorted_by(missed => missed.reader)
}

fn Dependencies.is_by_byte(self, missed: MissedUpdate) -> Bool {
  @only_read.get(missed.reader) is some(bytes) and bytes.has_any_of(missed.global)
}

// Visits each reader of each dropped barrier with the first writer that comes too late for it,
// apart from those that an `after` line puts there.
fn Dependencies.each_late_writer(self, turns: [Int], visit: fn(MissedUpdate)) {
  for barrier in @update_waits.dropped {
    global = barrier.global else panic("an update is of a global")
    writers = barrier.awaited.sorted_by(writer => turns[writer])
    for reader in barrier.waiters {
      later = writers[writers.partition_point(each => turns[each] <= turns[reader])..]
      if later.first_where(writer => not @rules.puts_after(writer, reader)) is some(writer) {
        visit(MissedUpdate { reader, global, writer })
      }
    }
  }
}
