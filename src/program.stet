// The machine's instructions, and the programs that object files and images hold.

must not panic

import ./word { Operator, SymbolId, Width, Word }

pub const register_count = 16

// The size of the machine's data memory, in bytes. All of a program's globals have to fit in it.
pub const memory_size = 64 << 20

pub type Register = u8 where it < register_count
pub type ArgumentCount = u8 where it <= register_count

pub type Operand = register(Register) | constant(Word)

// The address `base + index`.
pub data Address { base: Operand, index: Operand }

// A jump's target is a position in its own function. Running off the function's end returns.
pub type Instruction =
  | set(to: Register, value: Operand)
  | compute(operator: Operator, to: Register, left: Operand, right: Operand)
  | load(width: Width, to: Register, from: Address)
  | store(width: Width, to: Address, value: Operand)
  | jump(target: u32)
  | branch(if_zero: Bool, tested: Register, target: u32)
  | call(callee: Operand, arguments: ArgumentCount)
  | ret
  | input(to: Register)
  | output(value: Operand)

pub fn Instruction.target(self) -> u32? {
  if self is :jump(target) | :branch(_, _, target) { target } else { none }
}

pub fn Instruction.with_target(self, target: u32) -> Instruction {
  require @target() is not none

  if self is :branch(if_zero, tested, _) { :branch(if_zero, tested, target) } else { :jump(target) }
}

// A bit for each register.
pub type RegisterSet = u32

pub spec fn has_register(set: RegisterSet, register: Register) -> Bool {
  (set >> register) & 1 == 1
}

// This leaves out the r0 that a `ret` hands back.
pub fn Instruction.registers_read(self) -> RegisterSet {
  var registers: RegisterSet = 0
  if self is :branch(_, tested, _) { registers = u32(1) << tested }
  if self is :call(_, arguments) { registers = (u32(1) << arguments) - 1 }
  @each_operand(operand => if operand is :register(register) { registers |= u32(1) << register })
  registers
}

pub fn Instruction.registers_written(self) -> RegisterSet {
  match self {
    :set(to, _) | :compute(_, to, _, _) | :load(_, to, _) | :input(to) => u32(1) << to
    :call(_, _) => 1
    :store(_, _, _) | :jump(_) | :branch(_, _, _) | :ret | :output(_) => 0
  }
}

// Visits the operands in the order that they're written.
pub fn Instruction.each_operand(self, visit: fn(Operand)) {
  match self {
    :set(_, value) | :call(value, _) | :output(value) => visit(value)
    :compute(_, _, left, right) => for operand in [left, right] { visit(operand) }
    :load(_, _, from) => for operand in [from.base, from.index] { visit(operand) }
    :store(_, to, value) => for operand in [to.base, to.index, value] { visit(operand) }
    :jump(_) | :branch(_, _, _) | :ret | :input(_) => {}
  }
}

// `words` holds the start of the global, and the rest is zeros. A blank global has no meaningful
// value until a routine fills it in. A run may start a setting with another number.
pub data Global {
  word_count: u32,
  is_blank: Bool = false,
  is_setting: Bool = false,
  words: List<Word> = [],
}

pub fn Global.byte_count(self) -> Int { 4 * Int(@word_count) }

pub fn Global.word(self, index: u32) -> Word { @words.get(index) else word.zero }

// An external symbol is one that another object defines.
pub type Definition = external | global(Global) | function(List<Instruction>)

pub data Symbol { name: Text, is_public: Bool = false, definition: Definition }

pub fn Symbol.global(self) -> read Global? {
  if @definition is :global(global) { global } else { none }
}

pub fn Symbol.code(self) -> [Instruction]? {
  if @definition is :function(code) { code } else { none }
}

pub fn Symbol.is_setting(self) -> Bool { @definition is :global(global) and global.is_setting }

pub fn Symbol.can_be_setting(self) -> Bool {
  :global(global) = @definition else return false
  @is_public and not global.is_blank and global.word_count == 1 and global.word(0).symbol is none
}

// A global's bytes from `start` up to `end`.
pub data Span { global: SymbolId, start: u32, end: u32 }

// While `entry` has its turn at startup, a load of an unfilled byte of the global is a fault.
// `entry` is the routine that made the promise, or what preloading left of it.
pub data Promise { entry: SymbolId, routine: SymbolId, global: SymbolId }

// `filled` has the bytes of the promises' globals that are filled from the start, in order.
pub data Checks { promises: List<Promise> = [], filled: List<Span> = [] }

// One turn's promises, by their globals.
pub type Trusted = Map<SymbolId, Promise>

pub fn Checks.by_entry(self) -> Map<SymbolId, Trusted> {
  var found = Map<SymbolId, Trusted>()
  for promise in @promises {
    found.get_or_insert(promise.entry, Map())[promise.global] = promise
  }

  found
}

// `startup` lists the functions that run before main, in order. Only an image has checks, and
// only a link marks settings.
pub data Program {
  symbols: List<Symbol> = [],
  startup: List<SymbolId> = [],
  checks: Checks = Checks {},
}

// Each symbol and jump target exists, each global's words fit in it, each startup routine is a
// function that's listed once, and each check is of a global and stays inside it.
pub spec fn Program.is_well_formed(self) -> Bool {
  every symbol in @symbols { symbol.definition.is_well_formed(@symbols.size) }
    and every id in @startup {
      id < @symbols.size and @symbols[id].definition is :function(_)
    }
    and @startup.all_distinct(id => id)
    and @checks.is_well_formed(@symbols)
}

pub spec fn Checks.is_well_formed(self, symbols: [Symbol]) -> Bool {
  every promise in @promises {
    promise.entry < symbols.size
      and promise.routine < symbols.size
      and has_bytes(symbols, promise.global, 0)
  }
    and every span in @filled {
      span.start < span.end and has_bytes(symbols, span.global, span.end)
    }
}

spec fn has_bytes(symbols: [Symbol], id: SymbolId, count: Int) -> Bool {
  id < symbols.size and symbols[id].definition is :global(global) and count <= 4 * global.word_count
}

pub spec fn Definition.is_well_formed(self, symbol_count: Int) -> Bool {
  match self {
    :external => true
    :global(global) => global.words.size <= global.word_count
      and every value in global.words { exists(:constant(value), symbol_count) }
    :function(code) => every each in code { each.is_well_formed(symbol_count, code.size) }
  }
}

pub spec fn Instruction.is_well_formed(self, symbol_count: Int, code_size: Int) -> Bool {
  match self {
    :set(_, value) | :call(value, _) | :output(value) => exists(value, symbol_count)
    :compute(_, _, left, right) => exists(left, symbol_count) and exists(right, symbol_count)
    :load(_, _, from) => exists(from.base, symbol_count) and exists(from.index, symbol_count)
    :store(_, to, value) => every each in [to.base, to.index, value] { exists(each, symbol_count) }
    :jump(target) | :branch(_, _, target) => target <= code_size
    :ret | :input(_) => true
  }
}

spec fn exists(operand: Operand, symbol_count: Int) -> Bool {
  if operand is :constant(value) and value.symbol is some(id) { id < symbol_count } else { true }
}

pub fn Program.global(self, id: SymbolId) -> read Global {
  require id < @symbols.size and @symbols[id].global() is not none

  @symbols[id].global() else panic("the symbol is a global")
}

// The image that runs each routine whole. `order` has positions in `startup`.
pub fn Program.in_order(self, order: [u32], take checks: Checks = Checks {}) -> Program {
  require order.all(routine => routine < @startup.size)

  Program { symbols: @symbols, startup: order.map(routine => @startup[routine]), checks }
}

const name_characters = ascii_set_where(c => c is 'a'..='z' | 'A'..='Z' | '0'..='9' | '_' | '.')

pub fn is_name(text: Str) -> Bool {
  text.get(0) is some(first) and not first.is_digit() and text.skip(0, name_characters) == text.size
}

pub fn Program.fits_in_memory(self) -> Bool {
  var free: Size = memory_size
  for symbol in @symbols {
    :global(global) = symbol.definition else continue
    free = Size.of(free - global.byte_count()) else return false
  }

  true
}

expect is_name("log.level_2") and not is_name("") and not is_name("2x") and not is_name("a b")
