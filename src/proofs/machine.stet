// Shows that an instruction depends on no register but those that `registers_read` names.

part of machine

// All that there is after one step.
type Aftermath {
  processor: Processor,
  memory: Memory,
  input: Deque<u32>,
  event: Event = :continued,
  fault: Fault? = none,
}

fn after_step(start: Processor, program: Program, memory: Memory, input: Deque<u32>) -> Aftermath {
  var after = Aftermath { processor: start, memory, input }
  after.event = after.processor.step(program, edit after.memory, edit after.input) catch fault {
    after.fault = fault
    return after
  }

  after
}

// Preloading runs an instruction while the registers that it doesn't read hold the wrong values. It
// then trusts those that it writes, and all of a callee's.
pub proof fn unread_registers_are_ignored(
  a: Processor,
  b: Processor,
  program: Program,
  memory: Memory,
  input: Deque<u32>,
  instruction: Instruction,
) {
  require a.callers.is_empty() and b.callers.is_empty() and a.frame.site == b.frame.site
  require fetch(program, a.frame.site) == instruction
  require every register: Register {
    if has_register(instruction.registers_read(), register) {
      a.frame.registers[register] == b.frame.registers[register]
    }
  }

  claim if after_step(a, program, memory, input) returns first
      and after_step(b, program, memory, input) returns second {
    agree(first, second, instruction)
  } by {
    cases instruction
  }

  match instruction {
    :set(_, value) | :output(value) => prove a.value(value) == b.value(value)
    :compute(_, _, left, right) => prove a.value(left) == b.value(left) and a.value(right) == b.value(right)
    :load(_, _, from) => prove a.value(from.base) == b.value(from.base) and a.value(from.index) == b.value(from.index)
    :store(_, to, value) => {
      prove a.value(to.base) == b.value(to.base) and a.value(to.index) == b.value(to.index)
      prove a.value(value) == b.value(value)
    }
    :branch(_, tested, _) => prove a.frame.registers[tested] == b.frame.registers[tested]
    :call(callee, arguments) => {
      prove a.value(callee) == b.value(callee)
      prove every register: Register {
        if register < arguments { a.frame.registers[register] == b.frame.registers[register] }
      }
    }
    :jump(_) | :ret | :input(_) => {}
  }
}

spec fn agree(a: Aftermath, b: Aftermath, instruction: Instruction) -> Bool {
  a.fault == b.fault
    and a.event == b.event
    and identical(a.memory, b.memory)
    and identical(a.input, b.input)
    and a.processor.frame.site == b.processor.frame.site
    and every register: Register {
      if a.fault is none
          and (instruction is :call(_, _)
            or has_register(instruction.registers_written(), register)) {
        a.processor.frame.registers[register] == b.processor.frame.registers[register]
      }
    }
}
