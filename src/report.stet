// Puts what the tool finds into words.

import ./analysis { Analysis }
import ./dependencies { Dependencies }
import ./evaluator { Obstacle }
import ./evidence { Causes, Evidence, Trail }
import ./footprint { Footprint, Routine }
import ./initializers { UnfilledRead }
import ./linker { Linked }
import ./listing
import ./machine { BrokenPromise, Site }
import ./overwrites { Overwrite }
import ./preload { Outcome }
import ./program { Program, Trusted }
import ./schedule { Wait }
import ./updates { MissedUpdate }
import ./word { SymbolId }

// As in "setup+3: load r1, [level]".
pub fn site_text(program: Program, site: Site) -> Text {
  instruction = listing.instruction_text(program, machine.fetch(program, site))
  "{program.symbols[site.function].name}+{site.at}: {instruction}"
}

pub fn broken_text(program: Program, broken: BrokenPromise) -> Text {
  promise = listing.promise_text(program, broken.promise)
  "{promise}, but loads offset {broken.offset} before byte {broken.gap} is filled"
}

pub data Reporter { linked: read Linked, analysis: read Analysis, dependencies: read Dependencies }

fn Reporter.evidence(self) -> Evidence {
  Evidence { linked: @linked, analysis: @analysis, dependencies: @dependencies }
}

pub fn Reporter.cycles(self, cycles: [List<Wait>]) -> Text {
  var causes = @evidence().causes(cycles)
  var text = "the startup routines can't be ordered"
  for cycle in cycles {
    names = cycle.map(wait => @routine_name(wait.waiter))
    text.add("\ncircular reads: {names.join(" -> ")} -> {names[0]}")
    for wait in cycle { text.add("\n  {@reason(wait, edit causes)}") }
    if cycle[0].global is some(global) and cycle.all(wait => wait.global == global) {
      text.add("\n  if {@name(global)} is meant to start as zeros, declare it as data")
    }
  }

  text
}

fn Reporter.wait_text(self, reader: Routine, global: SymbolId, writer: Routine, verb: Str) -> Text {
  "{@routine_name(reader)} reads {@name(global)}, which {@routine_name(writer)} {verb}"
}

fn Reporter.reason(self, wait: Wait, edit causes: Causes) -> Text {
  global = wait.global else {
    line = @dependencies.rules.after_line(wait.waiter, wait.awaited)
    return line else panic("a wait is for a global, or comes from a line")
  }

  (load, store) = causes.of(wait.waiter, global, wait.awaited)
  @wait_text(wait.waiter, global, wait.awaited, "initializes")
    + @trail_text("read", load)
    + @trail_text("write", store)
}

// Each instruction starts a new line, and the first has the label.
fn Reporter.trail_text(self, label: Str, trail: Trail) -> Text {
  var text = ""
  for depth, site in trail {
    margin = (if depth == 0 { label } else { "" }).pad_end(6)
    text.add("\n    {margin} {@module_name(site.function)}: {site_text(@linked.program, site)}")
  }

  text
}

// These don't depend on the order, and may be why there is none.
pub fn Reporter.trust_warnings(self) -> List<Text> {
  @dependencies.needless_trusts.map(line => "{line}, but that drops no wait")
}

pub fn Reporter.each_warning(self, order: [Routine], warn: fn(Str)) {
  found = @evidence()
  found.each_unfilled_read((each, load) => warn(@unfilled_text(each, load)))
  found.each_missed_by_global(order, (each, load, store) => warn(@missed_text(each, load, store)))
  found.each_missed_by_byte(order, (each, load, store) => warn(@missed_text(each, load, store)))
  found.each_overwrite(order, (each, early, late) => warn(@overwrite_text(each, early, late)))
}

fn Reporter.unfilled_text(self, unfilled: UnfilledRead, load: Trail) -> Text {
  (reader, global) = (@routine_name(unfilled.reader), @name(unfilled.global))
  "{reader} reads {global}, which no startup routine fills in" + @trail_text("read", load)
}

fn Reporter.missed_text(self, missed: MissedUpdate, load: Trail, store: Trail) -> Text {
  (reader, writer) = (@routine_name(missed.reader), @routine_name(missed.writer))
  "{reader} reads {@name(missed.global)} before {writer} writes it, and may miss the update"
    + @trail_text("read", load)
    + @trail_text("write", store)
}

fn Reporter.overwrite_text(self, overwrite: Overwrite, lost: Trail, kept: Trail) -> Text {
  (early, late) = (@routine_name(overwrite.early.0), @routine_name(overwrite.late.0))
  "{early} writes {@name(overwrite.early.1.global())} before {late} {overwrite.kind.name} it"
    + @trail_text("write", lost)
    + @trail_text("write", kept)
}

// There's an outcome for each routine, or none at all if preloading is off.
pub fn Reporter.explanation(self, routines: [Routine], outcomes: [Outcome]) -> Text {
  (early_reads, promises) = (@dependencies.early_reads(), @dependencies.checks.by_entry())
  var text = ""
  for turn, routine in routines {
    text.add(
      "{turn + 1}. {@routine_name(routine)} ({@module_name(@linked.program.startup[routine])})\n"
    )
    touched = Footprint(@analysis, routine)
    text.add(@globals_line("reads", touched.loads.map(load => load.place.global())))
    text.add(@globals_line("writes", touched.writes.map(write => write.place.global())))
    text.add(@rules_text(routine, promises.get(@linked.program.startup[routine]) else Map()))
    if early_reads.get(routine) is some(early) {
      verb = if early.is_for_update { "updates" } else { "initializes" }
      text.add("  too early in link order: {@wait_text(routine, early.global, early.writer, verb)}")
      text.add("{@trail_text("read", evidence.any_load(touched, early.global))}\n")
    }

    if outcomes.get(turn) is some(outcome) { text.add(@outcome_text(outcome)) }
  }

  text
}

fn Reporter.rules_text(self, routine: Routine, trusted: Trusted) -> Text {
  rules = @dependencies.rules
  var text = ""
  if rules.after.get(routine) is some(earlier) {
    for other, line in earlier { text.add("  waits for {@routine_name(other)} ({line})\n") }
  }

  for global, _ in trusted {
    line = rules.trusts_line(routine, global) else panic("a promise comes from a line")
    text.add("  checked for {@name(global)} ({line})\n")
  }

  text
}

fn Reporter.outcome_text(self, outcome: Outcome) -> Text {
  stores = outcome.preloaded_stores.with_noun("store", "stores")
  var text = @globals_line("preloaded {stores} into", outcome.preloaded_globals.keys())
  for kept in outcome.kept_stores {
    text.add("  kept {site_text(@linked.program, kept.site)} ({@obstacle_text(kept.obstacle)})\n")
  }

  left = outcome.remainder.size
  text
    + if left == 0 {
      "  nothing left to run\n"
    } else {
      "  {left.with_noun("instruction", "instructions")} left\n"
    }
}

fn Reporter.obstacle_text(self, obstacle: Obstacle) -> Text {
  match obstacle {
    :input_or_output => "goes with input or output"
    :unknown_register => "needs a value from run time"
    :read_earlier(global) => "earlier code may read {@name(global)}"
    :written_earlier(global) if @linked.program.symbols[global].is_setting() =>
      "{@name(global)} is a setting"
    :written_earlier(global) => "earlier code may write {@name(global)}"
    :would_fault => "leads to a fault"
    :too_long => "takes too long to run while linking"
  }
}

fn Reporter.globals_line(self, verb: Str, take globals: List<SymbolId>) -> Text {
  if globals.is_empty() { return "" }
  globals.sort()
  globals.dedup()
  "  {verb} {globals.map(global => @name(global)).join(", ")}\n"
}

fn Reporter.name(self, symbol: SymbolId) -> Str { @linked.program.symbols[symbol].name }

fn Reporter.routine_name(self, routine: Routine) -> Str { @name(@linked.program.startup[routine]) }

fn Reporter.module_name(self, symbol: SymbolId) -> Str {
  @linked.module_names[@linked.module_of[symbol]]
}
