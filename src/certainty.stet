// Finds the bytes that a routine is sure to store, and those that it may load before storing them.
//
// This runs a function on the registers that follow from constants. At a branch that they don't
// decide it takes both paths, and where paths meet it keeps what they have in common. A loop is run
// turn by turn, until one in which it may end.

import graph
import ./accesses { Accesses, Gatherer, Loaded, Origin }
import ./analysis { Analysis, ContextId, Effect, callees_of }
import ./flow { Position, Way }
import ./footprint { Routine }
import ./machine { Site }
import ./memory { Location }
import ./places { Place, Region }
import ./program { Address, Program, Span }
import ./routes { Registers, Route, zeroed }
import ./spans { ByteSet }
import ./turns { Turns }
import ./word { SymbolId, Width, Word }

// The routines share these steps. Each may take a third of what's left, or else the minimum. One
// that takes more, and a call that's too deep, only get a rough summary.
const shared_steps = 90_000_000
const min_routine_steps = 100_000
const max_depth = 200

// A call that takes fewer steps is quicker to repeat than to remember.
const memorable_steps = 64

pub data Summary {
  stored: List<Span> = [],  // what a call is sure to have stored if it returns
  needed: List<Span> = [],  // what it may load before it has stored it
  answer: Word? = none,
  may_return: Bool = true,
  accesses: Frozen<Accesses>? = none,  // only if they're listed
}

pub fn Summary.needed_globals(self) -> Set<SymbolId> { Set.of(@needed.map(span => span.global)) }

pub type Certainty {
  program: read Program,
  analysis: read Analysis,
  tracked: Set<SymbolId>,  // The summaries leave out the other globals.
  lists_accesses: Bool,
  changed_data: Region,  // what startup may write, of the globals that have initial words
  positions: Map<(SymbolId, List<u32>), Frozen<List<Position>>> = Map(),  // by function and halts
  summaries: Map<(ContextId, Registers), Summary> = Map(),
  rough_summaries: Map<ContextId, Summary> = Map(),
  // The calls that are in progress, or were when a routine ran out of steps.
  unfinished: Set<ContextId> = Set(),
  steps: Int = 0,
  last_step: Int = 0,  // where the current routine runs out
}

pub fn Certainty.new(
  program: Program,
  analysis: Analysis,
  take tracked: Set<SymbolId>,
  lists_accesses: Bool = false,
) -> Certainty {
  var changed_data = Region()
  for effects in analysis.effects {
    for effect in effects {
      place = effect.written_place() else continue
      if not program.global(place.global()).words.is_empty() { changed_data.add(place) }
    }
  }

  Certainty { program, analysis, tracked, lists_accesses, changed_data }
}

pub fn Certainty.of(edit self, routine: Routine) -> Summary {
  @within_steps(routine, max((shared_steps - @steps) / 3, min_routine_steps))
}

pub fn Certainty.accesses_of(edit self, routine: Routine) -> Frozen<Accesses> {
  @of(routine).accesses else panic("this was made to list accesses")
}

fn Certainty.within_steps(edit self, routine: Routine, limit: Int) -> Summary {
  root = @analysis.roots[routine]
  @last_step = @steps + limit
  summary = @summarize(root, zeroed, 0) catch _ { return @rough_summary(root) }
  if summary.may_return { summary } else { @rough_summary(root) }
}

type OutOfSteps {}

// One call of a function.
type Walk {
  context: ContextId,
  function: SymbolId,
  positions: Frozen<List<Position>>,
  depth: Int,
  common: ByteSet = ByteSet(),  // Every route has stored these, so a branch needn't copy them.
  needed: ByteSet = ByteSet(),
  gatherer: Gatherer = Gatherer(),
  pending: List<Route>,
  turns: Turns = Turns(),
}

fn Certainty.summarize(edit self, context: ContextId, registers: Registers, depth: Int) -> Summary
    fails OutOfSteps {
  if @summaries.get((context, registers)) is some(known) { return known }
  if depth > max_depth or not @unfinished.add(context) { return @rough_summary(context) }

  (function, began) = (@analysis.functions[context], @steps)
  (code, halts) = (machine.code_of(@program, function), @analysis.halts[context])
  positions =
    @positions.get_or_insert_by((function, halts), () => Frozen.of(flow.positions(code, halts)))
  var walk = Walk { context, function, positions, depth, pending: [Route { at: 0, registers }] }
  var summary = @finish(edit walk)
  if @lists_accesses { summary.accesses = Frozen.of(walk.gatherer.accesses()) }
  _ = @unfinished.swap_remove(context)
  if @steps - began >= memorable_steps { @summaries[(context, registers)] = summary }
  summary
}

fn Certainty.finish(edit self, edit walk: Walk) -> Summary fails OutOfSteps {
  while walk.next_route() is some(next) {
    if walk.pending[next].around is some(around) {
      walk.turns.begin(around, edit walk.pending, walk.positions, walk.common.byte_count, @steps)
      continue
    }

    var route = walk.pending.swap_remove(next)
    if walk.pending.is_empty() {
      walk.common.extend(replace(edit route.stored, ByteSet()).runs())
    }

    if route.at == machine.code_of(@program, walk.function).size {
      return Summary {
        stored: walk.common.runs(),
        needed: walk.needed.runs(),
        answer: route.registers[0],
      }
    }

    @advance(edit walk, route)
  }

  Summary { needed: walk.needed.runs(), may_return: false }
}

fn Certainty.spend(edit self, steps: Int) {
  @steps += steps
  if @steps > @last_step { fail OutOfSteps {} }
}

// A route that's bound to halt runs before the next turn, so it isn't taken for the loop's end.
fn Walk.next_route(self) -> Int? {
  first = try @pending.find_min_by(route => route.priority)
  if @pending[first].around is none { return first }
  try @pending.find_min_by(route => (@positions[route.at].may_return, route.priority))
}

// Moves a route on. One that goes round a loop waits until the rest of the turn is done.
fn Certainty.send(edit self, edit walk: Walk, take route: Route, way: Way?) {
  Way { to, around } = way else return
  @spend(walk.pending.size)
  route.around = around
  route.priority = around?.end else walk.positions[to].rank
  route.sender = walk.positions[route.at].rank
  route.at = to
  route.arrived = @steps
  if walk.pending.find_where(other => other.at == to and other.priority == route.priority)
      is some(same) {
    route.merge(walk.pending.swap_remove(same))
  }

  walk.pending.push(route)
}

// Runs a route up to the next branch, call, join or turn.
fn Certainty.advance(edit self, edit walk: Walk, take route: Route) fails OutOfSteps {
  code = machine.code_of(@program, walk.function)
  loop {
    @spend(1)
    ways = walk.positions[route.at].ways
    match code[route.at] {
      :set(to, value) => route.registers[to] = route.value(value)
      :compute(operator, to, left, right) =>
        route.registers[to] = route.compute(operator, left, right)
      :input(to) => route.registers[to] = none
      :output(_) | :jump(_) | :ret => {}
      :load(width, to, from) => {
        sources = @places(walk, route, from, width)
        for source in sources {
          if @possible_span(source) is some(span) { @note_load(edit walk, route, span) }
        }

        if @lists_accesses { @list_load(edit walk, route, sources) }
        route.registers[to] = @fixed_pointer(sources)
      }
      :store(width, to, _) => {
        targets = @places(walk, route, to, width)
        if @lists_accesses { @list_store(edit walk, route, targets) }
        if targets is [only] and @sure_span(only) is some(span) {
          @note_store(edit walk, edit route, span)
        }
      }
      :call(callee, count) => return @call(edit walk, route, route.value(callee), count)
      :branch(_, tested, _) => {
        is_zero = route.registers[tested].map(value => value.is_zero())
        if is_zero is none {
          @spend(route.stored.run_count())  // This pays for the copy, and for merging it later.
          @send(edit walk, route, ways[0])
        }

        return @send(edit walk, route, ways[if is_zero == true { 0 } else { 1 }])
      }
    }

    Way { to, around } = ways[0] else return
    if around is not none or walk.positions[to].is_join { return @send(edit walk, route, ways[0]) }
    route.at = to
  }
}

fn Certainty.call(edit self, edit walk: Walk, route: Route, target: Word?, count: Int)
    fails OutOfSteps {
  effects = @analysis.effects_at(walk.context, route.at)
  callees = callees_of(effects)
    .filter(callee => target is none or target?.symbol == @analysis.functions[callee])
  @spend(effects.size)

  // As in the analysis, a call that would fault goes on.
  if callees.is_empty() { @resume(edit walk, route, Summary {}) }
  var arguments = zeroed
  arguments[..count].copy_from(route.registers[..count])
  for callee in callees {
    @resume(edit walk, route, @summarize(callee, arguments, walk.depth + 1))
  }
}

fn Certainty.resume(edit self, edit walk: Walk, take route: Route, callee: Summary) {
  @spend(route.stored.run_count() + callee.stored.size)
  if callee.accesses is some(inner) { @list_call(edit walk, route, inner) }
  for span in callee.needed { @note_load(edit walk, route, span) }
  for span in callee.stored { @note_store(edit walk, edit route, span) }
  route.registers[0] = callee.answer
  next = walk.positions[route.at].ways[0]
  if callee.may_return { @send(edit walk, route, next) }
}

fn Certainty.note_store(self, edit walk: Walk, edit route: Route, stored: Span) {
  route.stored.add(stored)
  if not walk.needed.covers(stored) { walk.turns.note_set(@steps) }
}

fn Certainty.note_load(edit self, edit walk: Walk, route: Route, loaded: Span) {
  @spend(1)
  for gap in walk.common.gaps(loaded) {
    unstored = route.stored.gaps(gap)
    @spend(1 + unstored.size)
    walk.needed.extend(unstored)
  }
}

fn Certainty.list_load(self, edit walk: Walk, route: Route, sources: [Place]) {
  // The analysis may know that no run gets here, where constants alone can't tell.
  if @analysis.effects_at(walk.context, route.at).is_empty() { return }
  bytes = sources.filter_map(source => @possible_span(source))
  if not bytes.is_empty() {
    walk.gather(route, Origin { path: [] }, Loaded { bytes, unstored: bytes })
  }
}

fn Certainty.list_store(self, edit walk: Walk, route: Route, targets: [Place]) {
  effect = @analysis.effects_at(walk.context, route.at).first() else return
  if not effect.is_sole or spans.is_outside(@program, targets[0]) { return }
  if effect.action is :write(place) and @possible_span(targets[0]) is some(span) {
    walk.gatherer.add_store(place, [span])
  }
}

fn Certainty.list_call(edit self, edit walk: Walk, route: Route, callee: Accesses) {
  for loaded, origin in callee.loads {
    @spend(origin.path.size + loaded.bytes.size)
    walk.gather(route, origin, loaded)
  }

  for place, bytes in callee.stores {
    @spend(bytes.run_count())
    walk.gatherer.add_store(place, bytes.runs())
  }

  if callee.is_rough { walk.gatherer.is_rough = true }
}

// Adds a load that a route's instruction leads to, or is.
fn Walk.gather(edit self, route: Route, take origin: Origin, loaded: Loaded) {
  origin.path.insert(0, Site { function: @function, at: route.at })
  unstored =
    loaded.unstored.flat_map(span => @common.gaps(span)).flat_map(gap => route.stored.gaps(gap))
  @gatherer.add_load(origin, Loaded { bytes: loaded.bytes, unstored })
}

// Where a load or a store may go. If its address isn't known here, the analysis says.
fn Certainty.places(
  edit self,
  walk: Walk,
  route: Route,
  address: Address,
  width: Width,
) -> List<Place> {
  if route.compute(:add, address.base, address.index) is some(known)
      and known.symbol is some(global)
      and @program.symbols[global].global() is not none {
    return [:exactly(Location { global, offset: known.bits, width })]
  }

  effects = @analysis.effects_at(walk.context, route.at)
  @spend(effects.size)
  effects.filter_map(effect => effect.read_place() else effect.written_place())
}

fn Certainty.sure_span(self, place: Place) -> Span? {
  if @tracked.has(place.global()) { spans.exactly(@program, place) } else { none }
}

fn Certainty.possible_span(self, place: Place) -> Span? {
  if @tracked.has(place.global()) { spans.around(@program, place) } else { none }
}

// An address that's given as data, and that nothing changes. A number in memory is unknown.
fn Certainty.fixed_pointer(self, sources: [Place]) -> Word? {
  [:exactly(source)] = sources else return none
  initial = @program.global(source.global).word(source.offset / 4)
  is_address = source.width is :word and initial.symbol is not none
  if is_address and not @changed_data.overlaps(:exactly(source)) { initial } else { none }
}

// Counts every load, and just the stores that have one address and that no path to the end skips.
fn Certainty.rough_summary(edit self, start: ContextId) -> Summary {
  if @rough_summaries.get(start) is some(known) { return known }
  possible = through_calls(start, context => copy @analysis.effects[context])
  sure = through_calls(start, context => @sure_effects(context))
  @steps += possible.size
  stored = ByteSet.of(sure.filter_map(effect => @sure_span(try effect.written_place())))
  needed = ByteSet.of(possible.filter_map(effect => @possible_span(try effect.read_place())))
  var summary = Summary { stored: stored.runs(), needed: needed.runs() }
  if @lists_accesses {
    summary.accesses = Frozen.of(@rough_accesses(start, possible, sure))
  }

  @rough_summaries[start] = summary
  summary
}

fn Certainty.rough_accesses(
  self,
  start: ContextId,
  possible: [Effect],
  sure: [Effect],
) -> Accesses {
  var found = Accesses { is_rough: true }
  for place in sure.filter_map(effect => effect.written_place()) {
    if @possible_span(place) is some(span) { found.stores[place] = ByteSet.of([span]) }
  }

  for place in possible.filter_map(effect => effect.read_place()) {
    span = @possible_span(place) else continue
    origin = Origin { path: [], below: (start, place) }
    _ = found.loads.get_or_insert(Loaded { bytes: [span], unstored: [span] }, origin)
  }

  found
}

// A context's effects, and those of all that they call.
fn through_calls(start: ContextId, effects_of: fn(ContextId) -> List<Effect>) -> List<Effect> {
  var found = List<Effect>()
  _ = graph.reachable([start], context => {
    effects = effects_of(context)
    found.extend(effects)
    callees_of(effects)
  })

  found
}

// An effect is sure if its instruction can't be skipped, and could have no other effect.
fn Certainty.sure_effects(self, context: ContextId) -> List<Effect> {
  code = machine.code_of(@program, @analysis.functions[context])
  is_unskippable = flow.unskippable(code, @analysis.halts[context])
  @analysis.effects[context].filter(effect => effect.is_sole and is_unskippable[effect.site.at])
}
