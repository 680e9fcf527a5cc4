// Writes and reads object files and images. MACHINE.md has the layout.

must not panic

import crc
import cursor { Cursor }
import leb128
import ./program {
  Address, ArgumentCount, Checks, Definition, Global, Instruction, Operand, Program, Promise,
  Register, Span, Symbol,
}
import ./word { Operator, SymbolId, Width, Word }

pub table Kind | magic: Str {
  object       | "PIO1"
  image        | "PII1"
}

pub data File { kind: Kind, program: Program }

pub type Damage = wrong_magic | wrong_checksum | malformed(offset: Size)

Damage is Shown {
  fn text(self) -> Text {
    match self {
      :wrong_magic => "not an object file or an image"
      :wrong_checksum => "the file is damaged: its checksum is wrong"
      :malformed(offset) => "the file is malformed near byte {offset}"
    }
  }
}

const magic_size = 4
const header_size = 8

// An operand's first byte is a register, or one of these.
const number_marker = 16
const address_marker = 17

const first_operator_opcode = 16

pub fn encode(kind: Kind, program: Program) -> List<u8> {
  var body = List<u8>()
  put_number(edit body, program.symbols.size)
  for symbol in program.symbols { put_symbol(edit body, symbol) }
  put_number(edit body, program.startup.size)
  for id in program.startup { put_number(edit body, id) }
  if not program.checks.promises.is_empty() { put_checks(edit body, program.checks) }
  with_header(kind, body)
}

fn with_header(kind: Kind, body: [u8]) -> List<u8> {
  concat([kind.magic, crc.crc32(0, body).le_bytes(), body])
}

fn put_number(edit out: List<u8>, number: Size) { leb128.put(edit out, u64(number)) }

fn put_symbol(edit out: List<u8>, symbol: Symbol) {
  cursor.put_length_prefixed(edit out, symbol.name)
  out.push(u8(Int(symbol.is_public)))
  match symbol.definition {
    :external => out.push(0)
    :function(code) => {
      out.push(1)
      put_number(edit out, code.size)
      for instruction in code { put_instruction(edit out, instruction) }
    }
    :global(global) => {
      out.push(if global.is_blank { 2 } else if global.is_setting { 4 } else { 3 })
      put_number(edit out, global.word_count)
      if global.is_blank { return }
      put_number(edit out, global.words.size)
      for value in global.words { put_word(edit out, value) }
    }
  }
}

fn put_checks(edit out: List<u8>, checks: Checks) {
  put_number(edit out, checks.promises.size)
  for each in checks.promises {
    for id in [each.entry, each.routine, each.global] { put_number(edit out, id) }
  }

  put_number(edit out, checks.filled.size)
  for span in checks.filled {
    for number in [span.global, span.start, span.end] { put_number(edit out, number) }
  }
}

fn put_instruction(edit out: List<u8>, instruction: Instruction) {
  match instruction {
    :set(to, _) => out.extend([0, to])
    :load(width, to, _) => out.extend([if width is :word { 1 } else { 2 }, to])
    :store(width, _, _) => out.push(if width is :word { 3 } else { 4 })
    :jump(_) => out.push(5)
    :branch(if_zero, tested, _) => out.extend([if if_zero { 6 } else { 7 }, tested])
    :call(_, arguments) => out.extend([8, arguments])
    :ret => out.push(9)
    :input(to) => out.extend([10, to])
    :output(_) => out.push(11)
    :compute(operator, to, _, _) => out.extend([u8(first_operator_opcode + Int(operator)), to])
  }

  instruction.each_operand(operand => match operand {
    :register(register) => out.push(register)
    :constant(value) => put_word(edit out, value)
  })

  if instruction.target() is some(target) { put_number(edit out, target) }
}

fn put_word(edit out: List<u8>, value: Word) {
  out.push(if value.symbol is none { number_marker } else { address_marker })
  if value.symbol is some(id) { put_number(edit out, id) }
  put_number(edit out, value.bits)
}

pub fn decode(input: [u8]) -> File fails Damage {
  // The rest of the tool relies on this.
  claim if succeeds { result.program.is_well_formed() }
  claim if succeeds {
    result.program.symbols.all(symbol => may_hold(result.kind, symbol))
  }

  kind = Kind.all.first_where(each => input.starts_with(each.magic)) else fail :wrong_magic
  if input.size < header_size or input.le32(magic_size) != crc.crc32(0, input[header_size..]) {
    fail :wrong_checksum
  }

  var reader = Reader { input: cursor.new(input) }
  program = reader.program(kind) catch cursor.Error(e) { fail :malformed(e.offset) }
  File { kind, program }
}

// An object can't bring a setting of its own to a link.
spec fn may_hold(kind: Kind, symbol: Symbol) -> Bool {
  not symbol.is_setting() or (kind is :image and symbol.can_be_setting())
}

type Reader { input: Cursor, symbol_count: u32 = 0 }

fn Reader.malformed(self) -> Damage { :malformed(@input.position()) }

fn Reader.program(edit self, kind: Kind) -> Program {
  claim if succeeds { result.is_well_formed() }
  claim if succeeds { result.symbols.all(symbol => may_hold(kind, symbol)) }

  _ = @input.bytes(header_size)
  var program = Program {}, listed = Set<SymbolId>()
  @symbol_count = @number()
  for _ in 0..@symbol_count { program.symbols.push(@symbol(kind)) }
  for _ in 0..@number() {
    id = @number()
    if program.symbols.get(id)?.definition is not some(:function(_)) or listed.has(id) {
      fail @malformed()
    }

    listed.add(id)
    program.startup.push(id)
  }

  if kind is :image and not @input.is_at_end() { program.checks = @checks(program.symbols, listed) }
  if not @input.is_at_end() { fail @malformed() }
  program
}

fn Reader.checks(edit self, symbols: [Symbol], startup: Set<SymbolId>) -> Checks {
  claim if succeeds { result.is_well_formed(symbols) }

  var checks = Checks {}
  for _ in 0..@number() {
    promise = Promise { entry: @number(), routine: @number(), global: @number() }
    is_function =
      [promise.entry, promise.routine].all(id => symbols.get(id)?.definition is some(:function(_)))
    is_global = symbols.get(promise.global)?.definition is some(:global(_))
    if not (is_function and is_global and startup.has(promise.entry)) { fail @malformed() }
    checks.promises.push(promise)
  }

  if checks.promises.is_empty() { fail @malformed() }
  for _ in 0..@number() {
    span = Span { global: @number(), start: @number(), end: @number() }
    some(:global(global)) = symbols.get(span.global)?.definition else fail @malformed()
    overlaps =
      checks.filled.last() is some(last) and (span.global, span.start) < (last.global, last.end)
    if overlaps or not (span.start < span.end <= global.byte_count()) { fail @malformed() }
    checks.filled.push(span)
  }

  checks
}

fn Reader.number(edit self) -> u32 { u32.of(@input.varint()) else fail @malformed() }

fn Reader.at_most(edit self, limit: Int) -> u32 {
  number = @number()
  if number > limit { fail @malformed() }
  number
}

fn Reader.symbol(edit self, kind: Kind) -> Symbol {
  claim if succeeds {
    result.definition.is_well_formed(@symbol_count) and may_hold(kind, result)
  }

  name: Text = @input.length_prefixed().utf8() else fail @malformed()
  if not program.is_name(name) { fail @malformed() }
  is_public = @at_most(1) == 1
  definition: Definition = match @input.u8() {
    0 if not is_public => :external
    1 => :function(@code())
    2 => :global(Global { word_count: @number(), is_blank: true })
    3 => :global(@initialized_global())
    4 if kind is :image => :global(Global { ..@initialized_global(), is_setting: true })
    else => fail @malformed()
  }

  symbol = Symbol { name, is_public, definition }
  if symbol.is_setting() and not symbol.can_be_setting() { fail @malformed() }
  symbol
}

fn Reader.initialized_global(edit self) -> Global {
  claim if succeeds {
    not result.is_setting and Definition.global(result).is_well_formed(@symbol_count)
  }

  var global = Global { word_count: @number() }
  for _ in 0..@at_most(global.word_count) { global.words.push(@word(@input.u8())) }
  global
}

fn Reader.code(edit self) -> List<Instruction> {
  size = @number()
  var code = List<Instruction>()
  for _ in 0..size { code.push(@instruction(size)) }
  code
}

fn Reader.instruction(edit self, code_size: u32) -> Instruction {
  claim if succeeds { result.is_well_formed(@symbol_count, code_size) }

  opcode = @input.u8()
  match opcode {
    0 => :set(@register(), @operand())
    1 => :load(:word, @register(), @address())
    2 => :load(:byte, @register(), @address())
    3 => :store(:word, @address(), @operand())
    4 => :store(:byte, @address(), @operand())
    5 => :jump(@at_most(code_size))
    6 | 7 => :branch(opcode == 6, @register(), @at_most(code_size))
    8 => {
      arguments = ArgumentCount.of(@input.u8()) else fail @malformed()
      :call(@operand(), arguments)
    }
    9 => :ret
    10 => :input(@register())
    11 => :output(@operand())
    else => {
      operator = Operator.all.get(Int(opcode) - first_operator_opcode) else fail @malformed()
      :compute(operator, @register(), @operand(), @operand())
    }
  }
}

fn Reader.register(edit self) -> Register { Register.of(@input.u8()) else fail @malformed() }

fn Reader.address(edit self) -> Address { Address { base: @operand(), index: @operand() } }

fn Reader.operand(edit self) -> Operand {
  marker = @input.u8()
  if Register.of(marker) is some(register) { :register(register) } else { :constant(@word(marker)) }
}

fn Reader.word(edit self, marker: u8) -> Word {
  if marker == number_marker { return Word { bits: @number() } }
  if marker != address_marker { fail @malformed() }
  symbol = @at_most(Int(@symbol_count) - 1)
  Word { bits: @number(), symbol }
}
