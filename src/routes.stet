// What's known at an instruction, in following a function by its constants.

import ./flow { Loop }
import ./program { Operand, register_count }
import ./spans { ByteSet }
import ./word { Word }

// A register is none unless it's the same on every path.
pub type Registers = [Word?; register_count]
pub const zeroed: Registers = [word.zero; register_count]

// All the ways to an instruction, merged.
pub data Route {
  at: u32,
  registers: Registers,
  stored: ByteSet = ByteSet(),  // besides the walk's `common`
  around: Loop? = none,         // It's waiting for this loop's next turn.
  priority: Int = 0,            // The lowest runs next.
  sender: Int = 0,              // the rank of the instruction that it last came from
  arrived: Int = 0,             // when it got here, as a count of steps
}

pub fn Route.merge(edit self, other: Route) {
  for at, edit register in @registers {
    if register != other.registers[at] { register = none }
  }

  @stored = @stored.intersection(other.stored)
}

pub fn Route.value(self, operand: Operand) -> Word? {
  match operand {
    :register(register) => @registers[register]
    :constant(constant) => constant
  }
}

pub fn Route.compute(self, operator: word.Operator, left: Operand, right: Operand) -> Word? {
  word.compute(operator, try @value(left), try @value(right))
}
