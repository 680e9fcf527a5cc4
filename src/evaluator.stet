// Runs stages of the startup routines at link time, where nothing could tell the difference.
//
// The stages are offered in the order that they'd run. Running one now moves it ahead of the
// earlier stages that were left for run time. That's safe if it does no input or output, doesn't
// fault, uses nothing that those stages may write, and writes nothing that they may read or write.
//
// A run may write a setting before any stage, so a stage that loads or stores one has to wait too.
//
// A broken promise is a fault like any other. No earlier stage may read what's stored now, so none
// can tell that those bytes count as filled from the start.

import ./analysis { Analysis, ContextId, Effect }
import ./filled { Filled }
import ./machine { Frame, Processor }
import ./memory { Location, Memory }
import ./places { Byte, Place, Region }
import ./program {
  Address, Checks, Instruction, Program, Register, RegisterSet, Trusted, has_register,
}
import ./word { SymbolId, Width, Word }

// A stage that takes longer is left for run time, so that linking ends even if the stage doesn't.
const max_steps = 100_000

// Why a stage has to be left for run time.
pub type Obstacle =
  | input_or_output
  | unknown_register
  | read_earlier(SymbolId)
  | written_earlier(SymbolId)
  | would_fault
  | too_long

// How far a routine has got.
pub data Progress {
  frame: Frame,
  unknown: RegisterSet = 0,  // set at run time, so the frame's values mean nothing
  unsaved: RegisterSet = 0,  // set at link time, so only the frame has their values
}

pub type Evaluator {
  program: read Program,
  analysis: read Analysis,
  pub readonly memory: Memory,
  pub readonly filled: Filled,
  // What the stages that were left for run time may touch. The settings count as written.
  reads: Region = Region(),
  writes: Region,
  deferred_calls: Set<ContextId> = Set(),
}
  claim every byte: Byte { @writes.has(byte) or not is_in_setting(byte, @program) }

spec fn is_in_setting(byte: Byte, program: Program) -> Bool {
  byte.global < program.symbols.size and program.symbols[byte.global].is_setting()
}

pub fn Evaluator.new(program: Program, analysis: Analysis, checks: Checks) -> Evaluator {
  var writes = Region()
  for id, symbol in program.symbols {
    if symbol.is_setting() { writes.add(:anywhere_in(SymbolId(id))) }
  }

  filled = Filled.at_start(program, checks)
  Evaluator { program, analysis, memory: Memory(program), filled, writes }
}

// The word that a store changed, what it held before, and the store's own bytes.
type Overwrite { location: Location, previous: Word, stored: Location }

// What a word that holds `now` would hold if the overwrites were undone.
spec fn undone(overwrites: [Overwrite], id: SymbolId, index: u32, now: Word) -> Word {
  last = overwrites.last() else return now
  is_hit = last.location.global == id and last.location.offset / 4 == index
  undone(overwrites[..overwrites.size - 1], id, index, if is_hit { last.previous } else { now })
}

spec fn leads_back(overwrites: [Overwrite], now: Memory, start: Memory) -> Bool {
  overwrites.all(overwrite => overwrite.location.width is :word) and every id: SymbolId {
    every index: u32 {
      undone(overwrites, id, index, now.word_at(id, index)) == start.word_at(id, index)
    }
  }
}

// Runs the stage that ends at `end`, and returns the global of each store that it made. If it fails
// with an obstacle, nothing has changed.
pub fn Evaluator.run(
  edit self,
  edit progress: Progress,
  end: Int,
  trusted: Trusted,
) -> List<SymbolId> fails Obstacle {
  claim if fails {
    progress == old progress and identical(@filled, old @filled) and every id: SymbolId {
      every index: u32 {
        @memory.word_at(id, index) == (old @memory).word_at(id, index)
      }
    }
  }

  var overwrites = List<Overwrite>()
  progress = @attempt(progress, end, trusted, edit overwrites) catch e {
    for at, overwrite in reverse overwrites {
      invariant leads_back(overwrites[..at], @memory, old @memory)

      @memory.store(overwrite.location, overwrite.previous)
    }

    match e {
      Obstacle(obstacle) => fail obstacle
      memory.Fault(_) => fail :would_fault
    }
  }

  for overwrite in overwrites { @filled.add(overwrite.stored) }
  overwrites.map(overwrite => overwrite.location.global)
}

fn Evaluator.attempt(
  edit self,
  start: Progress,
  end: Int,
  trusted: Trusted,
  edit overwrites: List<Overwrite>,
) -> Progress {
  proved require overwrites.is_empty()
  claim leads_back(overwrites, @memory, old @memory)
  claim before Processor.step(processor, _, _, _) { (old self).may_run_early(processor) }
  claim before Processor.step(processor, _, _, _) { avoids_settings(processor, old @program) }
  claim before Processor.step(processor, _, _, _) {
    if processor.callers.is_empty() {
      last Progress.track_registers(_, tracked) returned _
        and tracked == machine.fetch(old @program, processor.frame.site)
    }
  }

  claim before Processor.step(processor, _, _, _) {
    trusted.is_empty()
      or (last Evaluator.check_promises(_, checked, next, promises, _) returned _
        and checked == processor
        and next == machine.fetch(old @program, processor.frame.site)
        and identical(promises, trusted))
  }

  // No byte changes that a stage left for run time could see or overwrite.
  claim every byte: Byte {
    if @reads.has(byte) or @writes.has(byte) {
      value_of(byte, @memory) == value_of(byte, old @memory)
    }
  }

  var progress = start, processor = Processor(start.frame), no_input = Deque<u32>()
  var stored = Region()
  for _ in 0..max_steps {
    invariant leads_back(overwrites, @memory, old @memory)
    invariant every byte: Byte {
      if @reads.has(byte) or @writes.has(byte) {
        value_of(byte, @memory) == value_of(byte, old @memory)
      }
    }

    instruction = machine.fetch(@program, processor.frame.site)

    // A callee's registers are all known, since its arguments were.
    if processor.callers.is_empty() { progress.track_registers(instruction) }
    @admit(processor, instruction, edit overwrites)
    if not trusted.is_empty() {
      @check_promises(processor, instruction, trusted, edit stored)
    }

    event = processor.step(@program, edit @memory, edit no_input)
    if event is :finished or (processor.callers.is_empty() and processor.frame.site.at == end) {
      return Progress { ..progress, frame: processor.frame }
    }
  }

  fail Obstacle.too_long
}

spec fn value_of(byte: Byte, memory: Memory) -> u8 {
  memory.word_at(byte.global, byte.index).byte(byte.lane)
}

// The next instruction does no input or output, loads nothing that the stages left for run time may
// write, and stores nothing that they may read or write.
spec fn Evaluator.may_run_early(self, processor: Processor) -> Bool {
  match machine.fetch(@program, processor.frame.site) {
    :input(_) | :output(_) => false
    :load(width, _, from) => every byte: Byte {
      if touches(processor, from, width, byte) { not @writes.has(byte) }
    }
    :store(width, to, _) => every byte: Byte {
      if touches(processor, to, width, byte) { not @writes.has(byte) and not @reads.has(byte) }
    }
    else => true
  }
}

// The next instruction neither loads nor stores a byte of a setting.
spec fn avoids_settings(processor: Processor, program: Program) -> Bool {
  instruction = machine.fetch(program, processor.frame.site)
  :load(width, _, address) | :store(width, address, _) = instruction else return true
  every byte: Byte {
    not (touches(processor, address, width, byte) and is_in_setting(byte, program))
  }
}

spec fn touches(processor: Processor, address: Address, width: Width, byte: Byte) -> Bool {
  target = processor.resolve(address)
  target.symbol is some(global)
    and Place.exactly(Location { global, offset: target.bits, width }).has(byte)
}

fn Progress.track_registers(edit self, instruction: Instruction) {
  claim if succeeds {
    every register: Register {
      is_read = has_register(instruction.registers_read(), register)
      is_written = has_register(instruction.registers_written(), register)
      was_unknown = has_register(old @unknown, register)
      not (is_read and was_unknown)
        and has_register(@unknown, register) == (was_unknown and not is_written)
        and has_register(@unsaved, register) == (has_register(old @unsaved, register) or is_written)
    }
  }

  if instruction.registers_read() & @unknown != 0 { fail Obstacle.unknown_register }
  @unknown &= ~instruction.registers_written()
  @unsaved |= instruction.registers_written()
}

// Fails unless the instruction may run now, and notes what it will overwrite.
fn Evaluator.admit(
  self,
  processor: Processor,
  instruction: Instruction,
  edit overwrites: List<Overwrite>,
) {
  match instruction {
    :input(_) | :output(_) => fail Obstacle.input_or_output
    :load(width, _, from) => {
      source = processor.locate(@memory, from, width)
      if @writes.overlaps(:exactly(source)) { fail Obstacle.written_earlier(source.global) }
    }
    :store(width, to, _) => {
      target = processor.locate(@memory, to, width)
      if @writes.overlaps(:exactly(target)) { fail Obstacle.written_earlier(target.global) }
      if @reads.overlaps(:exactly(target)) { fail Obstacle.read_earlier(target.global) }

      // Storing even a byte can lose a tag, so the whole word is saved.
      location = Location {
        global: target.global,
        offset: target.offset.round_down(4),
        width: :word,
      }

      overwrites.push(Overwrite { location, previous: @memory.load(location), stored: target })
    }
    :set(_, _) | :compute(_, _, _, _) | :jump(_) | :branch(_, _, _) | :call(_, _) | :ret => {}
  }
}

// `stored` has the stage's own stores to the trusted globals, which aren't in `filled` until it
// ends.
fn Evaluator.check_promises(
  self,
  processor: Processor,
  instruction: Instruction,
  trusted: Trusted,
  edit stored: Region,
) {
  claim if succeeds {
    every global: SymbolId {
      every offset: u32 {
        byte = Byte { global, index: offset / 4, lane: offset % 4 }
        is_filled = @filled.has(global, offset) or (old stored).has(byte)
        (is_filled or not trusted.has(global) or not processor.loads(instruction, global, offset))
          and ((old stored).has(byte)
            or not stored.has(byte)
            or processor.stores(instruction, global, offset))
      }
    }
  }

  :load(width, _, address) | :store(width, address, _) = instruction else return
  location = processor.locate(@memory, address, width)
  if not trusted.has(location.global) { return }
  if instruction is :store(_, _, _) { return stored.add(:exactly(location)) }
  for offset in location.offset..location.offset + width.bytes {
    is_own = stored.covers(:exactly(Location { global: location.global, offset, width: :byte }))
    if not is_own and not @filled.has(location.global, offset) { fail Obstacle.would_fault }
  }
}

// Records the effects of a stage that's left for run time, along with those of all that it calls.
pub fn Evaluator.defer(edit self, effects: [Effect]) {
  claim @has_recorded(effects) and @has_all_of(old self)
  claim every callee in @deferred_calls {
    (old @deferred_calls).has(callee) or @has_followed(callee)
  }

  analysis = @analysis
  var callees = List<ContextId>()
  @record(effects, edit callees)
  while callees.pop() is some(callee) {
    invariant @has_recorded(effects) and @has_all_of(old self)
    invariant every other in @deferred_calls {
      (old @deferred_calls).has(other) or callees.has(other) or @has_followed(other)
    }

    @record(analysis.effects[callee], edit callees)
  }
}

spec fn Evaluator.has_recorded(self, effects: [Effect]) -> Bool {
  every effect in effects {
    match effect.action {
      :read(place) => every byte: Byte { @reads.has(byte) or not place.has(byte) }
      :write(place) => every byte: Byte { @writes.has(byte) or not place.has(byte) }
      :call(callee) => @deferred_calls.has(callee)
    }
  }
}

spec fn Evaluator.has_followed(self, callee: ContextId) -> Bool {
  callee < @analysis.effects.size and @has_recorded(@analysis.effects[callee])
}

spec fn Evaluator.has_all_of(self, earlier: Evaluator) -> Bool {
  every callee in earlier.deferred_calls { @deferred_calls.has(callee) }
    and every byte: Byte { @reads.has(byte) or not earlier.reads.has(byte) }
    and every byte: Byte { @writes.has(byte) or not earlier.writes.has(byte) }
}

fn Evaluator.record(edit self, effects: [Effect], edit callees: List<ContextId>) {
  claim @has_recorded(effects) and @has_all_of(old self)
  claim every callee in old callees { callees.has(callee) }
  claim every callee in @deferred_calls { (old @deferred_calls).has(callee) or callees.has(callee) }

  for effect in effects {
    match effect.action {
      :read(place) => @reads.add(place)
      :write(place) => @writes.add(place)
      :call(callee) => if @deferred_calls.add(callee) { callees.push(callee) }
    }
  }
}
