// Puts what the tool finds into words.

import ./accesses { Lister, Origin }
import ./analysis { Analysis }
import ./dependencies { Dependencies }
import ./evaluator { Obstacle }
import ./footprint { Footprint, Routine, Step }
import ./linker { Linked }
import ./listing
import ./machine { BrokenPromise, Site }
import ./places { Place }
import ./preload { Outcome }
import ./program { Program, Span, Trusted }
import ./schedule { Wait }
import ./spans { ByteSet }
import ./updates { MissedUpdate }
import ./word { SymbolId }

// As in "setup+3: load r1, [level]".
pub fn site_text(program: Program, site: Site) -> Text {
  instruction = listing.instruction_text(program, machine.fetch(program, site))
  "{program.symbols[site.function].name}+{site.at}: {instruction}"
}

pub fn broken_text(program: Program, broken: BrokenPromise) -> Text {
  promise = listing.promise_text(program, broken.promise)
  "{promise}, but loads offset {broken.offset} before byte {broken.gap} is filled"
}

pub data Reporter { linked: read Linked, analysis: read Analysis, dependencies: read Dependencies }

pub fn Reporter.cycles(self, cycles: [List<Wait>]) -> Text {
  globals = Set.of(cycles.flat_map(cycle => cycle.filter_map(wait => wait.global)))
  var lister = Lister(@linked.program, @analysis, globals)
  var text = "the startup routines can't be ordered"
  for cycle in cycles {
    names = cycle.map(wait => @routine_name(wait.waiter))
    text.add("\ncircular reads: {names.join(" -> ")} -> {names[0]}")
    for wait in cycle { text.add("\n  {@reason(wait, edit lister)}") }
    if cycle[0].global is some(global) and cycle.all(wait => wait.global == global) {
      text.add("\n  if {@name(global)} is meant to start as zeros, declare it as data")
    }
  }

  text
}

fn Reporter.wait_text(self, reader: Routine, global: SymbolId, writer: Routine, verb: Str) -> Text {
  "{@routine_name(reader)} reads {@name(global)}, which {@routine_name(writer)} {verb}"
}

fn Reporter.reason(self, wait: Wait, edit lister: Lister) -> Text {
  global = wait.global else {
    line = @dependencies.rules.after_line(wait.waiter, wait.awaited)
    return line else panic("a wait is for a global, or comes from a line")
  }

  writer = Footprint(@analysis, wait.awaited)
  writes = writer.writes.filter(write => {
    write.place.global() == global
      and @dependencies.initializers.has_store(@linked, wait.awaited, write.place)
  })

  written = ByteSet.of(writes.map(write => @span(write.place)))
  (read, loaded) = @cause_text(wait.waiter, global, written, edit lister)
  write = writes.first_where(each => loaded.overlaps(@span(each.place))) else writes[0]
  @wait_text(wait.waiter, global, wait.awaited, "initializes")
    + read
    + @path_text("write", writer.path_to(write.step))
}

fn Reporter.span(self, place: Place) -> Span { spans.around(@linked.program, place) }

// The load that best explains a wait, and the bytes to show a store for.
fn Reporter.cause_text(
  self,
  reader: Routine,
  global: SymbolId,
  written: ByteSet,
  edit lister: Lister,
) -> (Text, ByteSet) {
  may_read_back = Footprint(@analysis, reader).writes.any(write => write.place.global() == global)
  if may_read_back and lister.of(reader).best_load(global, written) is some((origin, bytes)) {
    return (@path_text("read", @path_of(origin)), bytes)
  }

  @first_load_text(reader, global, written)
}

// The first load that may get one of the wanted bytes, or else any of the global's, with its bytes.
fn Reporter.first_load_text(
  self,
  reader: Routine,
  global: SymbolId,
  wanted: ByteSet,
) -> (Text, ByteSet) {
  touched = Footprint(@analysis, reader)
  loads = touched.loads.filter(each => each.place.global() == global)
  load = loads.first_where(each => wanted.overlaps(@span(each.place))) else loads[0]
  (@path_text("read", touched.path_to(load.step)), ByteSet.of([@span(load.place)]))
}

fn Reporter.path_of(self, origin: Origin) -> List<Site> {
  (callee, place) = origin.below else return origin.path
  inner = Footprint.of_context(@analysis, callee)
  load = inner.loads.first_where(each => each.place == place) else panic("the callee loads it")
  origin.path + inner.path_to(load.step)
}

fn Reporter.read_text(self, reader: Footprint, global: SymbolId) -> Text {
  @path_text(
    "read",
    reader.path_to(reader.reads.get(global) else panic("a reader reads its global")),
  )
}

// Each instruction starts a new line, and the first has the label.
fn Reporter.path_text(self, label: Str, path: [Site]) -> Text {
  var text = ""
  for depth, site in path {
    margin = (if depth == 0 { label } else { "" }).pad_end(6)
    text.add("\n    {margin} {@module_name(site.function)}: {site_text(@linked.program, site)}")
  }

  text
}

// A footprint with an index of its writes, since one routine may be in thousands of warnings.
type Trace {
  footprint: Footprint,
  write_by_global: Map<SymbolId, Step>,
  write_by_place: Map<Place, Step>,
}

fn Trace.new(analysis: Analysis, routine: Routine) -> Trace {
  footprint = Footprint(analysis, routine)
  writes = footprint.writes.reversed()  // The first one wins.
  Trace {
    footprint,
    write_by_global: Map.of(writes, write => (write.place.global(), write.step)),
    write_by_place: Map.of(writes, write => (write.place, write.step)),
  }
}

fn Reporter.traced_text(
  self,
  edit traces: Map<Routine, Trace>,
  label: Str,
  routine: Routine,
  find: fn(Trace) -> Step?,
) -> Text {
  traced = traces.get_or_insert_by(routine, () => Trace(@analysis, routine))
  step = find(traced) else panic("a warning is about its routine's own access")
  @path_text(label, traced.footprint.path_to(step))
}

// These don't depend on the order, and may be why there is none.
pub fn Reporter.trust_warnings(self) -> List<Text> {
  @dependencies.needless_trusts.map(line => "{line}, but that drops no wait")
}

pub fn Reporter.each_warning(self, order: [Routine], warn: fn(Str)) {
  for reader, reads in @dependencies.unfilled_reads.group_by(each => each.reader) {
    touched = Footprint(@analysis, reader)
    for each in reads {
      problem =
        "{@routine_name(reader)} reads {@name(each.global)}, which no startup routine fills in"
      warn(problem + @read_text(touched, each.global))
    }
  }

  var traces = Map<Routine, Trace>()
  @dependencies.update_waits.each_missed_by_global(@dependencies.rules, order, missed => {
    global = missed.global
    warn(
      @missed_text(missed)
        + @traced_text(edit traces, "read", missed.reader, own => own.footprint.reads.get(global))
        + @traced_text(edit traces, "write", missed.writer, own => own.write_by_global.get(global))
    )
  })

  for writer, misses in @dependencies.update_waits.missed_by_byte(@dependencies.rules, order)
      .group_by(missed => missed.writer) {
    @warn_of_bytes(Footprint(@analysis, writer), misses, warn)
  }

  for each in @dependencies.contested.overwrites(@linked, @analysis, @dependencies.rules, order) {
    (early, late) = (@routine_name(each.early.0), @routine_name(each.late.0))
    var text = "{early} writes {@name(each.early.1.global())} before {late} {each.kind.name} it"
    for (writer, place) in [each.early, each.late] {
      text.add(@traced_text(edit traces, "write", writer, own => own.write_by_place.get(place)))
    }

    warn(text)
  }
}

fn Reporter.missed_text(self, missed: MissedUpdate) -> Text {
  (reader, writer) = (@routine_name(missed.reader), @routine_name(missed.writer))
  "{reader} reads {@name(missed.global)} before {writer} writes it, and may miss the update"
}

// Each warning shows a load of a byte that its routine only reads, and the writer's store to it.
fn Reporter.warn_of_bytes(self, writer: Footprint, misses: [MissedUpdate], warn: fn(Str)) {
  stores = Map.of(writer.writes.reversed(), write => (@span(write.place), write.step))
  written = ByteSet.of(stores.keys())
  for missed in misses {
    only_read =
      @dependencies.update_waits.only_read.get(missed.reader) else panic("it waits by byte")
    in_global = only_read.runs().filter(span => span.global == missed.global)
    byte = in_global.filter_map(span => written.first_byte_in(span))[0]
    its_word = Span { ..byte, start: byte.start.round_down(4), end: byte.end.round_up(4) }
    covering = [byte, its_word, @span(:anywhere_in(byte.global))]
    store = covering.filter_map(span => copy stores.get(span))[0]
    warn(
      @missed_text(missed)
        + @first_load_text(missed.reader, byte.global, ByteSet.of([byte])).0
        + @path_text("write", writer.path_to(store))
    )
  }
}

// There's an outcome for each routine, or none at all if preloading is off.
pub fn Reporter.explanation(self, routines: [Routine], outcomes: [Outcome]) -> Text {
  (early_reads, promises) = (@dependencies.early_reads(), @dependencies.checks.by_entry())
  var text = ""
  for turn, routine in routines {
    text.add(
      "{turn + 1}. {@routine_name(routine)} ({@module_name(@linked.program.startup[routine])})\n"
    )
    touched = Footprint(@analysis, routine)
    text.add(@globals_line("reads", touched.reads.keys()))
    text.add(@globals_line("writes", touched.writes.map(write => write.place.global())))
    text.add(@rules_text(routine, promises.get(@linked.program.startup[routine]) else Map()))
    if early_reads.get(routine) is some(early) {
      verb = if early.is_for_update { "updates" } else { "initializes" }
      text.add("  too early in link order: {@wait_text(routine, early.global, early.writer, verb)}")
      text.add("{@read_text(touched, early.global)}\n")
    }

    if outcomes.get(turn) is some(outcome) { text.add(@outcome_text(outcome)) }
  }

  text
}

fn Reporter.rules_text(self, routine: Routine, trusted: Trusted) -> Text {
  rules = @dependencies.rules
  var text = ""
  if rules.after.get(routine) is some(earlier) {
    for other, line in earlier { text.add("  waits for {@routine_name(other)} ({line})\n") }
  }

  for global, _ in trusted {
    line = rules.trusts_line(routine, global) else panic("a promise comes from a line")
    text.add("  checked for {@name(global)} ({line})\n")
  }

  text
}

fn Reporter.outcome_text(self, outcome: Outcome) -> Text {
  stores = outcome.preloaded_stores.with_noun("store", "stores")
  var text = @globals_line("preloaded {stores} into", outcome.preloaded_globals.keys())
  for kept in outcome.kept_stores {
    text.add("  kept {site_text(@linked.program, kept.site)} ({@obstacle_text(kept.obstacle)})\n")
  }

  left = outcome.remainder.size
  text
    + if left == 0 {
      "  nothing left to run\n"
    } else {
      "  {left.with_noun("instruction", "instructions")} left\n"
    }
}

fn Reporter.obstacle_text(self, obstacle: Obstacle) -> Text {
  match obstacle {
    :input_or_output => "goes with input or output"
    :unknown_register => "needs a value from run time"
    :read_earlier(global) => "earlier code may read {@name(global)}"
    :written_earlier(global) if @linked.program.symbols[global].is_setting() =>
      "{@name(global)} is a setting"
    :written_earlier(global) => "earlier code may write {@name(global)}"
    :would_fault => "leads to a fault"
    :too_long => "takes too long to run while linking"
  }
}

fn Reporter.globals_line(self, verb: Str, take globals: List<SymbolId>) -> Text {
  if globals.is_empty() { return "" }
  globals.sort()
  globals.dedup()
  "  {verb} {globals.map(global => @name(global)).join(", ")}\n"
}

fn Reporter.name(self, symbol: SymbolId) -> Str { @linked.program.symbols[symbol].name }

fn Reporter.routine_name(self, routine: Routine) -> Str { @name(@linked.program.startup[routine]) }

fn Reporter.module_name(self, symbol: SymbolId) -> Str {
  @linked.module_names[@linked.module_of[symbol]]
}
