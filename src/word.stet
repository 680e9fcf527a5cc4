// The machine's words, and its arithmetic on them.

must not panic

// A position in a program's table of symbols.
pub type SymbolId = u32

// A number, or an address if it's tagged with a symbol. An address's bits are its offset from the
// start of that symbol.
pub data Word { bits: u32, symbol: SymbolId? = none }

pub const zero = Word { bits: 0 }

pub table Width | bytes: u32 | suffix: Str {
  byte          | 1          | "b"
  word          | 4          | ""
}

pub type Operator = add | sub | mul | div | rem | bit_and | bit_or | bit_xor | shl | shr | eq | lt

pub fn Operator.mnemonic(self) -> Str { @name.trim_prefix("bit_") }

// The tag of an operator's result. Only moving an address by a number gives an address.
pub fn result_symbol(operator: Operator, left: SymbolId?, right: SymbolId?) -> SymbolId? {
  if operator is :add | :sub and right is none { return left }
  if operator is :add and left is none { return right }
  none
}

// Arithmetic is unsigned, wraps at 32 bits and never faults.
pub fn compute(operator: Operator, left: Word, right: Word) -> Word {
  // No calculation reaches a symbol that it wasn't given.
  claim result.symbol is none or result.symbol == left.symbol or result.symbol == right.symbol

  (a, b) = (left.bits, right.bits)
  bits: u32 = match operator {
    :add => a +% b
    :sub => a -% b
    :mul => a *% b
    :div => if b == 0 { u32.max_value() } else { a / b }
    :rem => if b == 0 { a } else { a % b }
    :bit_and => a & b
    :bit_or => a | b
    :bit_xor => a ^ b
    :shl => a <<% (b % 32)
    :shr => a >> (b % 32)
    :eq => if left == right { 1 } else { 0 }
    :lt => if a < b { 1 } else { 0 }
  }

  Word { bits, symbol: result_symbol(operator, left.symbol, right.symbol) }
}

// An address is never zero, even at offset 0.
pub fn Word.is_zero(self) -> Bool { self == zero }

// The position of a byte in its word, counted from the least significant.
pub type Lane = u32 where it < 4

pub fn Word.byte(self, lane: Lane) -> u8 { u8.wrap(@bits >> (8 * lane)) }

// Changing a byte of an address leaves a number, so addresses can't be forged in memory.
pub fn Word.with_byte(self, lane: Lane, byte: u8) -> Word {
  claim result.symbol is none
  claim every other: Lane {
    result.byte(other) == if other == lane { byte } else { @byte(other) }
  }

  shift = 8 * lane
  Word { bits: (@bits & ~(u32(0xff) <<% shift)) | (u32(byte) <<% shift) }
}
