// Finds the bytes that a routine is sure to store, and those that it may load before storing them.
//
// This runs a function on the registers that follow from constants. At a branch that they don't
// decide it takes both paths, and where paths meet it keeps what they have in common. A loop is run
// turn by turn, until one in which it may end.

import graph
import ./analysis { Analysis, ContextId, Effect, callees_of }
import ./flow { Position, Way }
import ./footprint { Routine }
import ./listeners { Budget, Listener, Nobody, OutOfSteps, Point, Scope }
import ./machine { Site }
import ./memory { Location }
import ./places { Place, Region }
import ./program { Address, Program, Span }
import ./routes { Registers, Route, zeroed }
import ./spans { ByteSet }
import ./turns { Turns }
import ./word { SymbolId, Width, Word }

// The routines share these steps. Each may take a third of what's left, or else the minimum. One
// that takes more, and a call that's too deep, only get a rough summary.
const shared_steps = 90_000_000
const min_routine_steps = 100_000
const max_depth = 200

// A call that takes fewer steps is quicker to repeat than to remember.
const memorable_steps = 64

pub data Summary {
  stored: List<Span> = [],  // what a call is sure to have stored if it returns
  needed: List<Span> = [],  // what it may load before it has stored it
  answer: Word? = none,
  may_return: Bool = true,
}

pub fn Summary.needed_globals(self) -> Set<SymbolId> { Set.of(@needed.map(span => span.global)) }

// A call's summary, and what its listener noted.
type Findings<N> = (Summary, N)

// A caller that wants to hear of the accesses that are met chooses a listener.
pub type Certainty<L: Listener = Nobody> {
  scope: Scope,
  changed_data: Region,  // what startup may write, of the globals that have initial words
  positions: Map<(SymbolId, List<u32>), Frozen<List<Position>>> = Map(),  // by function and halts
  summaries: Map<(ContextId, Registers), Findings<L.Notes>> = Map(),
  rough_summaries: Map<ContextId, Findings<L.Notes>> = Map(),
  // The calls that are in progress, or were when a routine ran out of steps.
  unfinished: Set<ContextId> = Set(),
  budget: Budget = Budget {},
}

// The summaries leave out the globals that aren't tracked.
pub fn Certainty.new(
  program: Program,
  analysis: Analysis,
  take tracked: Set<SymbolId>,
) -> Certainty<L> {
  var changed_data = Region()
  for effects in analysis.effects {
    for effect in effects {
      place = effect.written_place() else continue
      if not program.global(place.global()).words.is_empty() { changed_data.add(place) }
    }
  }

  Certainty { scope: Scope { program, analysis, tracked }, changed_data }
}

pub fn Certainty.of(edit self, routine: Routine) -> Summary { @within_steps(routine, @share()).0 }

pub fn Certainty.notes_of(edit self, routine: Routine) -> L.Notes {
  @within_steps(routine, @share()).1
}

// How many steps the next routine may take.
fn Certainty.share(self) -> Int { max((shared_steps - @budget.steps) / 3, min_routine_steps) }

fn Certainty.within_steps(edit self, routine: Routine, limit: Int) -> Findings<L.Notes> {
  root = @scope.analysis.roots[routine]
  @budget.last_step = @budget.steps + limit
  found = @summarize(root, zeroed, 0) catch _ { return @rough_summary(root) }
  if found.0.may_return { found } else { @rough_summary(root) }
}

// One call of a function.
type Walk {
  context: ContextId,
  function: SymbolId,
  positions: Frozen<List<Position>>,
  depth: Int,
  common: ByteSet = ByteSet(),  // Every route has stored these, so a branch needn't copy them.
  needed: ByteSet = ByteSet(),
  pending: List<Route>,
  turns: Turns = Turns(),
}

fn Walk.point(self, route: Route) -> Point {
  site = Site { function: @function, at: route.at }
  Point { context: @context, site, common: @common, stored: route.stored }
}

fn Certainty.summarize(
  edit self,
  context: ContextId,
  registers: Registers,
  depth: Int,
) -> Findings<L.Notes> fails OutOfSteps {
  if @summaries.get((context, registers)) is some(known) { return known }
  if depth > max_depth or not @unfinished.add(context) { return @rough_summary(context) }

  (function, began) = (@scope.analysis.functions[context], @budget.steps)
  (code, halts) = (machine.code_of(@scope.program, function), @scope.analysis.halts[context])
  positions =
    @positions.get_or_insert_by((function, halts), () => Frozen.of(flow.positions(code, halts)))
  var walk = Walk { context, function, positions, depth, pending: [Route { at: 0, registers }] }
  var listener = L.new()
  summary = @finish(edit walk, edit listener)
  found = (summary, listener.notes())
  _ = @unfinished.swap_remove(context)
  if @budget.steps - began >= memorable_steps { @summaries[(context, registers)] = found }
  found
}

fn Certainty.finish(edit self, edit walk: Walk, edit listener: L) -> Summary fails OutOfSteps {
  while walk.next_route() is some(next) {
    if walk.pending[next].around is some(around) {
      walk.turns.begin(
        around,
        edit walk.pending,
        walk.positions,
        walk.common.byte_count,
        @budget.steps,
      )
      continue
    }

    var route = walk.pending.swap_remove(next)
    if walk.pending.is_empty() {
      walk.common.extend(replace(edit route.stored, ByteSet()).runs())
    }

    if route.at == machine.code_of(@scope.program, walk.function).size {
      return Summary {
        stored: walk.common.runs(),
        needed: walk.needed.runs(),
        answer: route.registers[0],
      }
    }

    @advance(edit walk, edit listener, route)
  }

  Summary { needed: walk.needed.runs(), may_return: false }
}

// A route that's bound to halt runs before the next turn, so it isn't taken for the loop's end.
fn Walk.next_route(self) -> Int? {
  first = try @pending.find_min_by(route => route.priority)
  if @pending[first].around is none { return first }
  try @pending.find_min_by(route => (@positions[route.at].may_return, route.priority))
}

// Moves a route on. One that goes round a loop waits until the rest of the turn is done.
fn Certainty.send(edit self, edit walk: Walk, take route: Route, way: Way?) {
  Way { to, around } = way else return
  @budget.spend(walk.pending.size)
  route.around = around
  route.priority = around?.end else walk.positions[to].rank
  route.sender = walk.positions[route.at].rank
  route.at = to
  route.arrived = @budget.steps
  if walk.pending.find_where(other => other.at == to and other.priority == route.priority)
      is some(same) {
    route.merge(walk.pending.swap_remove(same))
  }

  walk.pending.push(route)
}

// Runs a route up to the next branch, call, join or turn.
fn Certainty.advance(edit self, edit walk: Walk, edit listener: L, take route: Route)
    fails OutOfSteps {
  code = machine.code_of(@scope.program, walk.function)
  loop {
    @budget.spend(1)
    ways = walk.positions[route.at].ways
    match code[route.at] {
      :set(to, value) => route.registers[to] = route.value(value)
      :compute(operator, to, left, right) =>
        route.registers[to] = route.compute(operator, left, right)
      :input(to) => route.registers[to] = none
      :output(_) | :jump(_) | :ret => {}
      :load(width, to, from) => {
        sources = @places(walk, route, from, width)
        for source in sources {
          if @scope.possible_span(source) is some(span) { @note_load(edit walk, route, span) }
        }

        listener.on_load(@scope, walk.point(route), sources)
        route.registers[to] = @fixed_pointer(sources)
      }
      :store(width, to, _) => {
        targets = @places(walk, route, to, width)
        listener.on_store(@scope, walk.point(route), targets)
        if targets is [only] and @scope.sure_span(only) is some(span) {
          @note_store(edit walk, edit route, span)
        }
      }
      :call(callee, count) =>
        return @call(edit walk, edit listener, route, route.value(callee), count)
      :branch(_, tested, _) => {
        is_zero = route.registers[tested].map(value => value.is_zero())
        if is_zero is none {
          // This pays for the copy, and for merging it later.
          @budget.spend(route.stored.run_count())
          @send(edit walk, route, ways[0])
        }

        return @send(edit walk, route, ways[if is_zero == true { 0 } else { 1 }])
      }
    }

    Way { to, around } = ways[0] else return
    if around is not none or walk.positions[to].is_join { return @send(edit walk, route, ways[0]) }
    route.at = to
  }
}

fn Certainty.call(
  edit self,
  edit walk: Walk,
  edit listener: L,
  route: Route,
  target: Word?,
  count: Int,
) fails OutOfSteps {
  effects = @scope.analysis.effects_at(walk.context, route.at)
  callees = callees_of(effects)
    .filter(callee => target is none or target?.symbol == @scope.analysis.functions[callee])
  @budget.spend(effects.size)

  // As in the analysis, a call that would fault goes on.
  if callees.is_empty() {
    @budget.spend(route.stored.run_count())
    return @resume(edit walk, route, Summary {})
  }

  var arguments = zeroed
  arguments[..count].copy_from(route.registers[..count])
  for callee in callees {
    (summary, notes) = @summarize(callee, arguments, walk.depth + 1)
    @budget.spend(route.stored.run_count() + summary.stored.size)
    listener.on_call(walk.point(route), notes, edit @budget)
    @resume(edit walk, route, summary)
  }
}

fn Certainty.resume(edit self, edit walk: Walk, take route: Route, callee: Summary) {
  for span in callee.needed { @note_load(edit walk, route, span) }
  for span in callee.stored { @note_store(edit walk, edit route, span) }
  route.registers[0] = callee.answer
  next = walk.positions[route.at].ways[0]
  if callee.may_return { @send(edit walk, route, next) }
}

fn Certainty.note_store(self, edit walk: Walk, edit route: Route, stored: Span) {
  route.stored.add(stored)
  if not walk.needed.covers(stored) { walk.turns.note_set(@budget.steps) }
}

fn Certainty.note_load(edit self, edit walk: Walk, route: Route, loaded: Span) {
  @budget.spend(1)
  for gap in walk.common.gaps(loaded) {
    unstored = route.stored.gaps(gap)
    @budget.spend(1 + unstored.size)
    walk.needed.extend(unstored)
  }
}

// Where a load or a store may go. If its address isn't known here, the analysis says.
fn Certainty.places(
  edit self,
  walk: Walk,
  route: Route,
  address: Address,
  width: Width,
) -> List<Place> {
  if route.compute(:add, address.base, address.index) is some(known)
      and known.symbol is some(global)
      and @scope.program.symbols[global].global() is not none {
    return [:exactly(Location { global, offset: known.bits, width })]
  }

  effects = @scope.analysis.effects_at(walk.context, route.at)
  @budget.spend(effects.size)
  effects.filter_map(effect => effect.read_place() else effect.written_place())
}

// An address that's given as data, and that nothing changes. A number in memory is unknown.
fn Certainty.fixed_pointer(self, sources: [Place]) -> Word? {
  [:exactly(source)] = sources else return none
  initial = @scope.program.global(source.global).word(source.offset / 4)
  is_address = source.width is :word and initial.symbol is not none
  if is_address and not @changed_data.overlaps(:exactly(source)) { initial } else { none }
}

// Counts every load, and just the stores that have one address and that no path to the end skips.
fn Certainty.rough_summary(edit self, start: ContextId) -> Findings<L.Notes> {
  if @rough_summaries.get(start) is some(known) { return known }
  possible = through_calls(start, context => copy @scope.analysis.effects[context])
  sure = through_calls(start, context => @sure_effects(context))
  @budget.steps += possible.size
  stored = ByteSet.of(sure.filter_map(effect => @scope.sure_span(try effect.written_place())))
  needed = ByteSet.of(possible.filter_map(effect => @scope.possible_span(try effect.read_place())))
  summary = Summary { stored: stored.runs(), needed: needed.runs() }
  found = (summary, L.rough_notes(@scope, start, possible, sure))
  @rough_summaries[start] = found
  found
}

// A context's effects, and those of all that they call.
fn through_calls(start: ContextId, effects_of: fn(ContextId) -> List<Effect>) -> List<Effect> {
  var found = List<Effect>()
  _ = graph.reachable([start], context => {
    effects = effects_of(context)
    found.extend(effects)
    callees_of(effects)
  })

  found
}

// An effect is sure if its instruction can't be skipped, and could have no other effect.
fn Certainty.sure_effects(self, context: ContextId) -> List<Effect> {
  code = machine.code_of(@scope.program, @scope.analysis.functions[context])
  is_unskippable = flow.unskippable(code, @scope.analysis.halts[context])
  @scope.analysis.effects[context].filter(
    effect => effect.is_sole and is_unskippable[effect.site.at]
  )
}
