// Decides who has to wait for whom. Each step has a module of its own.

import ./analysis { Analysis }
import ./certainty { Certainty }
import ./footprint { Routine }
import ./initializers { Initializers, UnfilledRead, may_be_overridden }
import ./linker { Linked }
import ./order_file { Citation, Rules }
import ./overwrites { Contested }
import ./program { Checks }
import ./ranks { Ranks }
import ./schedule { Barrier }
import ./trusts
import ./updates { UpdateWaits }
import ./usage { Usage }
import ./word { SymbolId }

pub type Dependencies {
  pub readonly rules: Rules,
  pub readonly initializers: Initializers,
  // The waits for initializers and those of `after` lines. A ring of these is a cycle, while a wait
  // for an update gives way.
  firm_waits: List<Barrier>,
  pub readonly update_waits: UpdateWaits,
  // What the image checks, in place of the firm waits that were dropped.
  pub readonly checks: Checks,
  // The rest is for the warnings.
  pub readonly needless_trusts: List<Citation>,
  pub readonly unfilled_reads: List<UnfilledRead>,
  pub readonly contested: Contested,
}

pub fn find(linked: Linked, analysis: Analysis, take rules: Rules = Rules {}) -> Dependencies {
  usages = usage.find(linked, analysis)
  (initializers, ranks) = ranked_initializers(linked, analysis, usages)
  for_initializers = ranks.waits(linked, usages, initializers)
  wanted = updates.Wanted(linked, analysis, usages, initializers, for_initializers)
  trusts.Applied { kept, checks, needless } =
    trusts.apply(linked.program, usages, for_initializers + rules.barriers(), rules)
  Dependencies {
    update_waits: wanted.choose(analysis.roots.size, kept),
    firm_waits: kept,
    checks,
    needless_trusts: needless,
    unfilled_reads: initializers.unfilled_reads(linked, usages),
    contested: Contested(usages, ranks.reads_back),
    initializers,
    rules,
  }
}

// What's sure only matters for a global that several modules write, or several routines update.
// Both steps use one Certainty, so they share its summaries and its limit on steps.
fn ranked_initializers(
  linked: Linked,
  analysis: Analysis,
  usages: [Usage],
) -> (Initializers, Ranks) {
  var shared = List<SymbolId>(), tracked = Set<SymbolId>()
  for each in usages {
    if each.is_shared() { shared.push(each.global) }
    if may_be_overridden(linked, each) { tracked.add(each.global) }
  }

  tracked.extend(shared)
  var sure = Certainty(linked.program, analysis, tracked)
  initializers = Initializers(linked, usages, edit sure)
  ranks = Ranks(linked, usages, shared, initializers, edit sure)
  (initializers, ranks)
}

pub fn Dependencies.barriers(self) -> List<Barrier> { @firm_waits + @update_waits.kept }

pub data EarlyRead { global: SymbolId, writer: Routine, is_for_update: Bool }

// For each routine that would read too early if the routines ran in link order, one such read.
pub fn Dependencies.early_reads(self) -> Map<Routine, EarlyRead> {
  var early = Map<Routine, EarlyRead>()
  for index, barrier in @barriers() {
    global = barrier.global else continue
    writer = barrier.awaited.last() else panic("a barrier awaits a routine")
    is_for_update = index >= @firm_waits.size
    for reader in barrier.waiters {
      if reader < writer {
        _ = early.get_or_insert(reader, EarlyRead { global, writer, is_for_update })
      }
    }
  }

  early
}
