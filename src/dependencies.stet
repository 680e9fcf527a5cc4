// Decides who has to wait for whom. Each step has a module of its own.

import ./analysis { Analysis }
import ./certainty { Certainty }
import ./footprint { Routine }
import ./initializers { Initializers, UnfilledRead, may_be_overridden }
import ./linker { Linked }
import ./only_read
import ./order_file { Citation, Rules }
import ./overwrites { Contested }
import ./program { Checks, Program }
import ./ranks { Ranks }
import ./schedule { Barrier }
import ./spans { ByteSet }
import ./trusts
import ./updates { Portion, UpdateWaits }
import ./usage { Usage, is_among, without }
import ./word { SymbolId }

pub type Dependencies {
  pub readonly rules: Rules,
  pub readonly initializers: Initializers,
  // The waits for initializers and those of `after` lines. A ring of these is a cycle, while a wait
  // for an update gives way.
  firm_waits: List<Barrier>,
  update_waits: UpdateWaits,
  // The bytes that a routine only reads, in globals that it may also write.
  pub readonly only_read: Map<Routine, ByteSet>,
  // What the image checks, in place of the firm waits that were dropped.
  pub readonly checks: Checks,
  // The rest is for the warnings.
  pub readonly needless_trusts: List<Citation>,
  pub readonly unfilled_reads: List<UnfilledRead>,
  pub readonly contested: Contested,
}

pub fn find(linked: Linked, analysis: Analysis, take rules: Rules = Rules {}) -> Dependencies {
  usages = usage.find(linked, analysis)
  (initializers, ranks) = ranked_initializers(linked, analysis, usages)
  for_initializers = ranks.waits(linked, usages, initializers)
  only_read_bytes = only_read.find(linked.program, analysis, usages)
  var portions = List.filled(usages.size, List<Portion>()), by_byte = List<Barrier>()
  for routine, bytes in only_read_bytes {
    for span in bytes.runs() { portions[span.global].push(Portion { routine, span }) }
  }

  for global, uses in usages {
    start = for_initializers.partition_point(each => (each.global else 0) < global)
    end = for_initializers.partition_point(each => (each.global else 0) <= global)
    add_wanted_bytes(
      linked.program,
      uses,
      portions[global],
      for_initializers[start..end],
      edit by_byte,
    )
  }

  wanted = wanted_updates(linked, usages, initializers) + by_byte
  trusts.Applied { kept, checks, needless } =
    trusts.apply(linked.program, usages, for_initializers + rules.barriers(), rules)
  Dependencies {
    update_waits: updates.choose(analysis.roots.size, kept, wanted),
    only_read: only_read_bytes,
    firm_waits: kept,
    checks,
    needless_trusts: needless,
    unfilled_reads: initializers.unfilled_reads(linked, usages),
    contested: Contested(usages, ranks.reads_back),
    initializers,
    rules,
  }
}

// What's sure only matters for a global that several modules write, or several routines update.
// Both steps use one Certainty, so they share its summaries and its limit on steps.
fn ranked_initializers(
  linked: Linked,
  analysis: Analysis,
  usages: [Usage],
) -> (Initializers, Ranks) {
  var shared = List<SymbolId>(), tracked = Set<SymbolId>()
  for each in usages {
    if each.is_shared() { shared.push(each.global) }
    if may_be_overridden(linked, each) { tracked.add(each.global) }
  }

  tracked.extend(shared)
  var sure = Certainty(linked.program, analysis, tracked)
  initializers = Initializers(linked, usages, edit sure)
  ranks = Ranks(linked, usages, shared, initializers, edit sure)
  (initializers, ranks)
}

pub fn Dependencies.barriers(self) -> List<Barrier> { @firm_waits + @update_waits.kept }

// A routine that only reads a global also wants to wait for the writers that aren't initializers.
fn wanted_updates(linked: Linked, usages: [Usage], initializers: Initializers) -> List<Barrier> {
  var wanted = List<Barrier>()
  for global, uses in usages {
    if not uses.has_outside_writer(linked) { continue }
    writers = uses.writers()
    overriders = without(writers, initializers.of(linked, uses))
    schedule.add_barrier(edit wanted, SymbolId(global), overriders, without(uses.readers, writers))
  }

  wanted
}

// One that may write the global wants to wait for the writers of the bytes that it only reads.
// Those that it waits for firmly are left out, so this can't bring back a wait that `trusts` drops.
fn add_wanted_bytes(
  program: Program,
  uses: Usage,
  portions: [Portion],
  firm: [Barrier],
  edit wanted: List<Barrier>,
) {
  groups = portions.group_by(each => firm.map(barrier => is_among(each.routine, barrier.waiters)))
  for is_held_by, reads in groups {
    var awaited = Set<Routine>()
    for at, barrier in firm {
      if is_held_by[at] { awaited.extend(barrier.awaited) }
    }

    writes = uses.writes
      .filter(write => not awaited.has(write.0))
      .map(((routine, place)) => Portion { routine, span: spans.around(program, place) })
    whole = spans.around(program, :anywhere_in(reads[0].span.global))
    updates.add_by_byte(edit wanted, whole, reads, writes)
  }
}

pub data EarlyRead { global: SymbolId, writer: Routine, is_for_update: Bool }

// For each routine that would read too early if the routines ran in link order, one such read.
pub fn Dependencies.early_reads(self) -> Map<Routine, EarlyRead> {
  var early = Map<Routine, EarlyRead>()
  for index, barrier in @barriers() {
    global = barrier.global else continue
    initializer = barrier.awaited.last() else panic("a barrier has an initializer")
    is_for_update = index >= @firm_waits.size
    for reader in barrier.waiters {
      if reader < initializer {
        _ = early.get_or_insert(reader, EarlyRead { global, writer: initializer, is_for_update })
      }
    }
  }

  early
}

pub data MissedUpdate { reader: Routine, global: SymbolId, writer: Routine }

// Visits each reader and global that it can't write, with the first writer that comes too late.
pub fn Dependencies.each_missed_update(self, order: [Routine], visit: fn(MissedUpdate)) {
  @each_late_writer(schedule.turns_in(order), missed => if not @is_by_byte(missed) {
    visit(missed)
  })
}

// For each reader, the first update that it may miss in any of the globals that it may write.
pub fn Dependencies.missed_bytes(self, order: [Routine]) -> List<MissedUpdate> {
  turns = schedule.turns_in(order)
  var found = Map<Routine, MissedUpdate>()
  @each_late_writer(turns, missed => if @is_by_byte(missed) {
    edit first = found.get_or_insert(missed.reader, missed)
    if turns[missed.writer] < turns[first.writer] { first = missed }
  })

  found.values().sorted_by(missed => missed.reader)
}

fn Dependencies.is_by_byte(self, missed: MissedUpdate) -> Bool {
  @only_read.get(missed.reader) is some(bytes) and bytes.has_any_of(missed.global)
}

// Visits each reader of each dropped barrier with the first writer that comes too late for it,
// apart from those that an `after` line puts there.
fn Dependencies.each_late_writer(self, turns: [Int], visit: fn(MissedUpdate)) {
  for barrier in @update_waits.dropped {
    global = barrier.global else panic("an update is of a global")
    writers = barrier.awaited.sorted_by(writer => turns[writer])
    for reader in barrier.waiters {
      later = writers[writers.partition_point(each => turns[each] <= turns[reader])..]
      if later.first_where(writer => not @rules.puts_after(writer, reader)) is some(writer) {
        visit(MissedUpdate { reader, global, writer })
      }
    }
  }
}
