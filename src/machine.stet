// The emulator, which defines what each instruction does.

part proofs/machine

import ./filled { Filled }
import ./memory { Fault, Location, Memory }
import ./program {
  Address, Instruction, Operand, Program, Promise, Register, Trusted, has_register, register_count,
}
import ./word { SymbolId, Width, Word }

// How many calls can be in progress at once.
const max_call_depth = 1 << 16

// An instruction's position.
pub data Site { function: SymbolId, at: u32 }

pub fn code_of(program: Program, function: SymbolId) -> [Instruction] {
  program.symbols[function].code() else panic("only a function is run")
}

pub fn fetch(program: Program, site: Site) -> Instruction {
  code = code_of(program, site.function)
  if site.at == code.size { :ret } else { code[site.at] }
}

// Each call has registers of its own.
pub data Frame { site: Site, registers: [Word; register_count] = [word.zero; register_count] }

// The state of one routine that's being run.
pub type Processor { pub frame: Frame, pub readonly callers: List<Frame> = [] }

pub fn Processor.new(frame: Frame) -> Processor { Processor { frame } }

pub fn Processor.at_start(function: SymbolId) -> Processor {
  Processor(Frame { site: Site { function, at: 0 } })
}

pub type Event = continued | printed(u32) | finished

// Runs one instruction. After a fault, the processor is still at that instruction.
pub fn Processor.step(
  edit self,
  program: Program,
  edit memory: Memory,
  edit input: Deque<u32>,
) -> Event {
  // Only the registers that `registers_written` names can change. A call sets the caller's aside,
  // and a return brings them back with a new r0.
  spec instruction = fetch(program, old @frame.site)
  claim if succeeds and instruction is not :call(_, _) | :ret {
    @callers == old @callers and keeps_others(old @frame, @frame, instruction)
  }

  claim if succeeds and instruction is :call(_, _) { @callers == old @callers + [old @frame] }
  claim if instruction is :ret and (old @callers).last() is some(caller) {
    @callers + [caller] == old @callers and every call: Instruction {
      if call is :call(_, _) { keeps_others(caller, @frame, call) }
    }
  }

  var next = @frame.site.at + 1, event: Event = :continued
  match fetch(program, @frame.site) {
    :set(to, value) => @frame.registers[to] = @value(value)
    :compute(operator, to, left, right) => {
      @frame.registers[to] = word.compute(operator, @value(left), @value(right))
    }
    :load(width, to, from) => @frame.registers[to] = memory.load(@locate(memory, from, width))
    :store(width, to, value) => memory.store(@locate(memory, to, width), @value(value))
    :jump(target) => next = target
    :branch(if_zero, tested, target) => if @frame.registers[tested].is_zero() == if_zero {
      next = target
    }
    :call(callee, arguments) => {
      @enter(program, @value(callee), arguments)
      next = 0
    }
    :ret => {
      answer = @frame.registers[0]
      @frame = @callers.pop() else return :finished
      @frame.registers[0] = answer
      next = @frame.site.at + 1
    }
    :input(to) => @frame.registers[to] = Word { bits: input.pop_front() else fail Fault.no_input }
    :output(value) => event = :printed(@value(value).bits)
  }

  @frame.site.at = next
  event
}

spec fn keeps_others(before: Frame, after: Frame, instruction: Instruction) -> Bool {
  every register: Register {
    has_register(instruction.registers_written(), register)
      or after.registers[register] == before.registers[register]
  }
}

fn Processor.value(self, operand: Operand) -> Word {
  match operand {
    :register(register) => @frame.registers[register]
    :constant(constant) => constant
  }
}

pub fn Processor.resolve(self, address: Address) -> Word {
  word.compute(:add, @value(address.base), @value(address.index))
}

pub fn Processor.locate(self, memory: Memory, address: Address, width: Width) -> Location {
  memory.locate(@resolve(address), width)
}

pub spec fn Processor.loads(self, instruction: Instruction, global: SymbolId, offset: Int) -> Bool {
  instruction is :load(width, _, from) and covers(@resolve(from), width, global, offset)
}

pub spec fn Processor.stores(
  self,
  instruction: Instruction,
  global: SymbolId,
  offset: Int,
) -> Bool {
  instruction is :store(width, to, _) and covers(@resolve(to), width, global, offset)
}

spec fn covers(address: Word, width: Width, global: SymbolId, offset: Int) -> Bool {
  address.symbol == global and address.bits <= offset < address.bits + width.bytes
}

fn Processor.enter(edit self, program: Program, callee: Word, arguments: Int) {
  function = callee.symbol else fail Fault.not_a_function
  if callee.bits != 0 or program.symbols[function].code() is none { fail Fault.not_a_function }
  if @callers.size == max_call_depth { fail Fault.too_deep }
  @callers.push(@frame)
  @frame.site = Site { function, at: 0 }
  @frame.registers[arguments..].fill(word.zero)
}

pub data Crash { fault: Fault, site: Site }

// The fault of a routine that trusts a global. `gap` is the offset of the load's first unfilled
// byte.
pub data BrokenPromise { promise: Promise, site: Site, offset: u32, gap: u32 }

// What lasts from one routine to the next.
pub data Machine { memory: Memory, input: Deque<u32>, steps: Int = 0, filled: Filled = Filled() }

pub fn Machine.new(program: Program, input: [u32]) -> Machine {
  Machine { memory: Memory(program), input: Deque.of(input) }
}

// Gives each startup routine its turn, and holds it to its promises.
pub fn Machine.start_up(edit self, program: Program, print: fn(u32)) {
  promises = program.checks.by_entry()
  @filled = Filled.at_start(program, program.checks)
  for entry in program.startup { @run(program, entry, print, promises.get(entry) else Map()) }
  @filled = Filled()
}

// Runs a function until it returns.
pub fn Machine.run(
  edit self,
  program: Program,
  function: SymbolId,
  print: fn(u32),
  trusted: Trusted = Map(),
) {
  // No instruction of a routine that has made a promise gets past the watch.
  claim before Processor.step(processor, _, _, _) {
    trusted.is_empty()
      or (last Machine.watch(_, watched, _, promises) returned _
        and watched == processor
        and identical(promises, trusted))
  }

  is_watched = not (trusted.is_empty() and @filled.tracks_nothing())
  var processor = Processor.at_start(function)
  loop {
    @steps += 1
    event = {
      if is_watched { @watch(processor, program, trusted) }
      processor.step(program, edit @memory, edit @input)
    } catch Fault(fault) {
      fail Crash { fault, site: processor.frame.site }
    }

    match event {
      :continued => {}
      :printed(number) => print(number)
      :finished => return
    }
  }
}

// Notes what the next instruction stores, and fails if it would break a promise.
fn Machine.watch(edit self, processor: Processor, program: Program, trusted: Trusted) {
  spec next = fetch(program, processor.frame.site)
  claim if succeeds {
    every global: SymbolId {
      every offset: u32 {
        was_filled = (old @filled).has(global, offset)
        (was_filled or not trusted.has(global) or not processor.loads(next, global, offset))
          and (was_filled
            or not @filled.has(global, offset)
            or processor.stores(next, global, offset))
      }
    }
  }

  claim if fails BrokenPromise(broken) {
    any global, _ in trusted {
      processor.loads(next, global, broken.gap) and not (old @filled).has(global, broken.gap)
    }
  }

  site = processor.frame.site
  instruction = fetch(program, site)
  if instruction is :store(width, to, _) { @filled.add(processor.locate(@memory, to, width)) }
  if instruction is :load(width, _, from) {
    source = processor.locate(@memory, from, width)
    if trusted.get(source.global) is some(promise) and @filled.first_gap(source) is some(gap) {
      fail BrokenPromise { promise, site, offset: source.offset, gap }
    }
  }
}
