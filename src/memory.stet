// The machine's data memory.

import ./program { Global, Program }
import ./word { SymbolId, Width, Word }

pub table Fault  | message: Str {
  not_a_global   | "that isn't the address of a global"
  out_of_bounds  | "the address is outside its global"
  misaligned     | "a word's offset has to be a multiple of 4"
  not_a_function | "that isn't the address of a function"
  too_deep       | "calls are nested too deeply"
  no_input       | "there's no more input"
}

// A byte or an aligned word inside a global.
pub data Location { global: SymbolId, offset: u32, width: Width }

pub spec fn Location.spans(self, offset: Int) -> Bool { @offset <= offset < @offset + @width.bytes }

// There's an entry for each symbol.
pub type Memory { pub readonly globals: List<Global?> }

pub fn Memory.new(program: Program) -> Memory {
  Memory { globals: program.symbols.map(symbol => copy symbol.global()) }
}

pub spec fn Memory.word_at(self, id: SymbolId, index: u32) -> Word {
  if id < @globals.size and @globals[id] is some(global) and index < global.words.size {
    global.words[index]
  } else {
    word.zero
  }
}

pub fn Memory.locate(self, address: Word, width: Width) -> Location {
  id = address.symbol else fail Fault.not_a_global
  global = @globals[id] else fail Fault.not_a_global
  if address.bits / 4 >= global.word_count { fail Fault.out_of_bounds }
  if address.bits % width.bytes != 0 { fail Fault.misaligned }
  Location { global: id, offset: address.bits, width }
}

pub fn Memory.load(self, from: Location) -> Word {
  global = @globals[from.global] else panic("a location is in a global")
  whole = global.word(from.offset / 4)
  if from.width is :word { whole } else { Word { bits: whole.byte(from.offset % 4) } }
}

pub fn Memory.store(edit self, to: Location, value: Word) {
  claim every id: SymbolId {
    every index: u32 {
      @word_at(id, index) == after_store(to, value, id, index, (old self).word_at(id, index))
    }
  }

  edit global = @globals[to.global] else panic("a location is in a global")
  index = Int(to.offset / 4)
  if index >= global.words.size { global.words.grow_to(index + 1, word.zero) }
  edit whole = global.words[index]
  whole = if to.width is :word { value } else { whole.with_byte(to.offset % 4, value.byte(0)) }
}

// What a word that held `before` holds after a store, which may be to another word.
pub spec fn after_store(to: Location, value: Word, id: SymbolId, index: u32, before: Word) -> Word {
  if id != to.global or index != to.offset / 4 { return before }
  if to.width is :word { value } else { before.with_byte(to.offset % 4, value.byte(0)) }
}
