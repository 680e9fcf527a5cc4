// Follows the startup routines through their calls and address calculations.
//
// This is an abstract interpreter. It runs the code on sets of words until no set grows. A function
// is analyzed once for each different list of arguments, so two routines that pass their own
// globals to one helper aren't confused with each other.

import bitset { BitSet }
import ./flow
import ./machine { Site }
import ./memory { Location }
import ./places { Place }
import ./pointers { Pointers }
import ./program { Address, Instruction, Operand, Program, register_count }
import ./values { Shape, Table, Value }
import ./word { SymbolId, Width, Word }

// Stands for a function together with what's known of its arguments.
pub type ContextId = u32

pub type Action = read(Place) | write(Place) | call(ContextId)

pub data Effect {
  site: Site,
  action: Action,
  forgets_arguments: Bool = false,
  is_sole: Bool = true,  // Its instruction has no other possible effect in this context.
}

pub fn Effect.read_place(self) -> Place? {
  if @action is :read(place) { place } else { none }
}

pub fn Effect.written_place(self) -> Place? {
  if @action is :write(place) { place } else { none }
}

pub fn callees_of(effects: [Effect]) -> List<ContextId> {
  effects.filter_map(effect => if effect.action is :call(callee) { callee } else { none })
}

// `effects` has all that each context may do, in the order of its instructions. `roots` has each
// startup routine's context, and `functions` has each context's function.
pub data Analysis {
  effects: List<List<Effect>>,
  roots: List<ContextId>,
  functions: List<SymbolId>,
  halts: List<List<u32>>,  // the positions of each context's calls that never return
}

pub fn effects_between(effects: [Effect], start: Int, end: Int) -> [Effect] {
  first = effects.partition_point(effect => effect.site.at < start)
  effects[first..effects.partition_point(effect => effect.site.at < end)]
}

pub fn Analysis.effects_at(self, context: ContextId, at: u32) -> [Effect] {
  effects_between(@effects[context], at, at + 1)
}

// One call may create this many contexts for one routine before its arguments lose their numbers
// and offsets. That ends the analysis of a recursion such as f(n + 1).
const exact_context_limit = 32

// Past this many, plus one for each symbol, an argument may be any address. Otherwise a recursion
// that shuffles its arguments would need a context for each permutation.
const blurred_context_limit = 1000

// A load that has led back to this many of its own sources is taken to be walking a list.
const long_list = 64

type Registers = [Value; register_count]
const zeroed: Registers = [values.zero; register_count]

type BlockId = u32

type Context {
  function: SymbolId,
  origin: SymbolId,             // the routine that reached it first
  answer: Value? = none,        // none until it's seen to return
  callers: List<BlockId> = [],  // to run again if the answer grows
}

// Straight code in one context. It ends at a jump or a label, and also after a load or a call, so
// that little is repeated when their answers grow.
type Block {
  context: ContextId,
  start: u32,
  registers: Registers,
  incoming: List<Registers> = [],  // still to be merged into `registers`
  is_stale: Bool = true,
  is_queued: Bool = false,
  has_many_callees: Bool = false,
  halt: u32? = none,  // its call, until that's seen to return
  effects: List<Effect> = [],
}

// The newest context goes first, and in it the block of lowest rank, so that a block tends to run
// after all that feeds it. Going by position would let layout decide which arguments are forgotten.
type Turn { context: ContextId, rank: u32, block: BlockId }

fn goes_first(a: Turn, b: Turn) -> Bool { (b.context, a.rank) < (a.context, b.rank) }

type Solver {
  program: read Program,
  labels: List<BitSet>,
  ranks: List<List<u32>?>,  // none for a function that has no jumps
  table: Table,
  pointers: Pointers,
  any_word: Value,
  contexts: List<Context> = [],
  context_ids: Map<(SymbolId, Registers), ContextId> = Map(),
  // How many contexts have been made for an origin, a call and a callee.
  context_counts: Map<(SymbolId, Site, SymbolId), Int> = Map(),
  blocks: List<Block> = [],
  block_ids: Map<(ContextId, u32), BlockId> = Map(),
  queue: Heap<Turn> = Heap(),
  // Blocks with many callees wait here until the queue is empty, to take in many answers at once.
  postponed: Set<BlockId> = Set(),
}

pub fn analyze(program: Program) -> Analysis {
  var table = Table()
  pointers = Pointers(program, edit table)
  any_word = table.any_word(program.symbols.size)
  var solver = Solver {
    program,
    labels: program.symbols.map(symbol => labels_of(symbol.code() else [])),
    ranks: program.symbols.map(symbol => ranks_of(symbol.code() else [])),
    table,
    pointers,
    any_word,
  }

  roots = program.startup.map(routine => solver.context(routine, zeroed, routine))
  solver.solve()
  var effects = List.filled(solver.contexts.size, List<Effect>())
  var halts = List.filled(solver.contexts.size, List<u32>())
  for block in solver.blocks {
    effects[block.context].extend(block.effects)
    if block.halt is some(at) { halts[block.context].push(at) }
  }

  for edit list in effects { arrange(edit list) }
  Analysis { effects, roots, functions: solver.contexts.map(context => context.function), halts }
}

// Puts a context's effects in the order of its instructions, and marks those that share one.
fn arrange(edit effects: List<Effect>) {
  effects.sort_by(effect => effect.site.at)
  for at in 1..effects.size {
    if effects[at - 1].site.at != effects[at].site.at { continue }
    effects[at - 1].is_sole = false
    effects[at].is_sole = false
  }
}

// A function's end counts as a label, where all of its returns meet.
fn labels_of(code: [Instruction]) -> BitSet {
  var labels = BitSet.of([code.size])
  for instruction in code {
    if instruction.target() is some(target) { labels.add(target) }
  }

  labels
}

fn ranks_of(code: [Instruction]) -> List<u32>? {
  if code.all(instruction => instruction.target() is none) { return none }
  flow.positions(code, []).map(position => u32(position.rank))
}

fn Solver.solve(edit self) {
  while not @queue.is_empty() {
    while @queue.pop(goes_first) is some(turn) {
      if @merge_incoming(turn.block) { @run(turn.block) }
    }

    for block in replace(edit @postponed, Set()) { @wake(block) }
    for block in @pointers.settle(edit @table) { @wake(block) }
  }
}

fn Solver.wake(edit self, id: BlockId) {
  @blocks[id].is_stale = true
  @enqueue(id)
}

fn Solver.enqueue(edit self, id: BlockId) {
  edit block = @blocks[id]
  if block.is_queued { return }
  block.is_queued = true
  function = @contexts[block.context].function
  rank = if @ranks[function] is some(ranks) { ranks[block.start] } else { block.start }
  @queue.push(Turn { context: block.context, rank, block: id }, goes_first)
}

// Records that control may reach an instruction with these registers.
fn Solver.flow(edit self, context: ContextId, start: u32, registers: Registers) {
  id: BlockId = @block_ids.get_or_insert((context, start), BlockId(@blocks.size))
  if id == @blocks.size {
    @blocks.push(Block { context, start, registers })
  } else {
    @blocks[id].incoming.push(registers)
  }

  @enqueue(id)
}

// Takes a block off the queue, and returns whether it has to be run.
fn Solver.merge_incoming(edit self, id: BlockId) -> Bool {
  edit block = @blocks[id]
  block.is_queued = false
  incoming = replace(edit block.incoming, [])
  for register, edit value in block.registers {
    if incoming.all(other => other[register] == value) { continue }
    merged = @table.union(incoming.map(other => other[register]) + [value])
    if merged != value { block.is_stale = true }
    value = merged
  }

  replace(edit block.is_stale, false)
}

fn Solver.run(edit self, id: BlockId) {
  context = @blocks[id].context
  var registers = copy @blocks[id].registers
  var site = Site { function: @contexts[context].function, at: @blocks[id].start }
  if site.at == @end_of(site.function) { return @set_answer(context, registers[0]) }

  @blocks[id].effects.clear()
  while @interpret(id, site, edit registers) {
    site.at += 1
    if @labels[site.function].has(site.at) { return @flow(context, site.at, registers) }
  }
}

fn Solver.end_of(self, function: SymbolId) -> u32 { u32(machine.code_of(@program, function).size) }

fn Solver.set_answer(edit self, context: ContextId, answer: Value) {
  if @contexts[context].answer == answer { return }
  @contexts[context].answer = answer
  for caller in replace(edit @contexts[context].callers, []) {
    if @blocks[caller].has_many_callees { @postponed.add(caller) } else { @wake(caller) }
  }
}

// Applies one instruction, and returns whether the block goes on after it.
fn Solver.interpret(edit self, id: BlockId, site: Site, edit registers: Registers) -> Bool {
  context = @blocks[id].context
  instruction = machine.fetch(@program, site)
  match instruction {
    :set(to, value) => registers[to] = @value(value, registers)
    :compute(operator, to, left, right) => {
      (a, b) = (@value(left, registers), @value(right, registers))
      registers[to] = @table.compute(operator, a, b)
    }
    :input(to) => registers[to] = values.any_number
    :output(_) => {}
    :store(width, to, value) =>
      @store(id, site, @places(to, width, registers), width, @value(value, registers))
    :load(width, to, from) => {
      registers[to] = @load(id, site, @places(from, width, registers), width)
      @flow(context, site.at + 1, registers)
    }
    :call(callee, count) => {
      answer = @call(id, site, @value(callee, registers), registers[..count])
      @blocks[id].halt = if answer is none { site.at } else { none }
      registers[0] = answer else return false
      @flow(context, site.at + 1, registers)
    }
    :branch(if_zero, tested, target) => {
      (on_zero, otherwise) = if if_zero { (target, site.at + 1) } else { (site.at + 1, target) }
      if @table.may_be_zero(registers[tested]) { @flow(context, on_zero, registers) }
      if registers[tested] != values.zero { @flow(context, otherwise, registers) }
    }
    :jump(target) => @flow(context, target, registers)
    :ret => @flow(context, @end_of(site.function), registers)
  }

  instruction is :set(_, _) | :compute(_, _, _, _) | :input(_) | :output(_) | :store(_, _, _)
}

fn Solver.value(edit self, operand: Operand, registers: Registers) -> Value {
  match operand {
    :register(register) => registers[register]
    :constant(constant) => @table.exactly(constant)
  }
}

fn Solver.places(edit self, address: Address, width: Width, registers: Registers) -> List<Place> {
  (base, index) = (@value(address.base, registers), @value(address.index, registers))
  sum = if index == values.zero { base } else { @table.compute(:add, base, index) }
  @places_at(sum, width)
}

// An address that isn't a global's is left out, since using it faults.
fn Solver.places_at(self, address: Value, width: Width) -> List<Place> {
  @table.shapes(address).filter_map(shape => @place(shape, width))
}

fn Solver.place(self, shape: Shape, width: Width) -> Place? {
  global = try shape.symbol
  if @program.symbols[global].global() is none { return none }
  offset = shape.bits else return :anywhere_in(global)
  :exactly(Location { global, offset, width })
}

fn Solver.load(edit self, id: BlockId, site: Site, sources: [Place], width: Width) -> Value {
  var found: List<Value> = [values.any_number]
  for place in sources {
    @blocks[id].effects.push(Effect { site, action: :read(place) })
    if width is :word { @pointers.load(place, id, edit found) }
  }

  loaded = @table.union(found)
  if sources.size < long_list { loaded } else { @with_rest_of_list(id, sources, loaded) }
}

// Each turn of a loop that walks a list finds just one more node, and makes a new set of them all.
// So if a load is doing that, this adds at once what its later turns would find.
fn Solver.with_rest_of_list(edit self, id: BlockId, sources: [Place], loaded: Value) -> Value {
  var visited = Map.of(sources, place => (place.global(), place))
  var ahead = List<Shape>(), steps = List<Value>()
  for pointer in copy @table.shapes(loaded) {
    node = pointer.symbol else continue
    if visited.get(node) is some(link) {
      steps.push(@distance(pointer, link))
    } else {
      ahead.push(pointer)
    }
  }

  if steps.size < long_list or ahead.is_empty() { return loaded }
  step = @table.union(steps)
  var found: List<Value> = [loaded], nodes = @table.one_of(ahead)
  loop {
    var next = List<Value>()
    for link in @places_at(@table.compute(:add, nodes, step), :word) {
      if visited.has(link.global()) { continue }
      visited[link.global()] = link
      @pointers.load(link, id, edit next)
    }

    if next.is_empty() { return @table.union(found) }
    nodes = @table.union(next)
    found.push(nodes)
  }
}

fn Solver.distance(edit self, from: Shape, to: Place) -> Value {
  (some(start), :exactly(end)) = (from.bits, to) else return values.any_number
  @table.exactly(Word { bits: end.offset -% start })
}

fn Solver.store(edit self, id: BlockId, site: Site, targets: [Place], width: Width, value: Value) {
  may_be_address = width is :word and @table.shapes(value).any(shape => shape.symbol is not none)
  for place in targets {
    @blocks[id].effects.push(Effect { site, action: :write(place) })
    if may_be_address { @pointers.store(place, value) }
  }
}

// Returns what the call may answer, or none if no callee has been seen to return.
fn Solver.call(edit self, id: BlockId, site: Site, callee: Value, arguments: [Value]) -> Value? {
  origin = @contexts[@blocks[id].context].origin
  @blocks[id].has_many_callees = @table.shapes(callee).count(shape => shape.symbol is not none) > 1
  var answers = List<Value>()
  for shape in copy @table.shapes(callee) {
    if shape.symbol is some(function) and @program.symbols[function].code() is not none {
      registers = @callee_registers(origin, site, function, arguments)
      context = @context(function, registers, origin)
      forgets_arguments = registers[..arguments.size] != arguments
      @blocks[id].effects.push(Effect { site, action: :call(context), forgets_arguments })
      @contexts[context].callers.push(id)
      if @contexts[context].answer is some(answer) { answers.push(answer) }
    } else {
      // This call would fault, perhaps just because a cycle keeps its pointer from being set. Going
      // on finds that cycle.
      answers.push(values.any_number)
    }
  }

  if answers.is_empty() { none } else { @table.union(answers) }
}

fn Solver.callee_registers(
  edit self,
  origin: SymbolId,
  site: Site,
  function: SymbolId,
  arguments: [Value],
) -> Registers {
  var registers = zeroed
  registers[..arguments.size].copy_from(arguments)
  if @context_ids.has((function, registers)) { return registers }

  edit count = @context_counts.get_or_insert((origin, site, function), 0)
  if count >= exact_context_limit {
    for at, argument in arguments { registers[at] = @table.without_bits(argument) }
    if @context_ids.has((function, registers)) { return registers }
  }

  count += 1
  if count > blurred_context_limit + @program.symbols.size {
    registers[..arguments.size].fill(@any_word)
  }

  registers
}

fn Solver.context(
  edit self,
  function: SymbolId,
  registers: Registers,
  origin: SymbolId,
) -> ContextId {
  id: ContextId = @context_ids.get_or_insert((function, registers), ContextId(@contexts.size))
  if id == @contexts.size {
    @contexts.push(Context { function, origin })
    @flow(id, 0, registers)
  }

  id
}
