// Sources that several modules' tests share.

import ./assembler
import ./linker { Linked, Module }
import ./program { Checks, Program, Promise, Span }

// The modules are called a.o, b.o and so on.
pub fn object_name(module: Int) -> Text { "{Char(u8('a' + module))}.o" }

// Links a module for each source. A `|` stands for a new line.
pub fn linked(sources: [Str]) -> Linked {
  linker.link(List.filled_by(sources.size, index => {
    object = assembler.assemble(sources[index].replace("|", "\n"))
    Module { name: object_name(index), object }
  }))
}

// An image in which the routine s trusts x, whose bytes 8 to 10 are filled from the start.
pub fn checked(source: Str) -> Program {
  image = linked(["blank x 12 | {source}"]).program
  s = u32(image.symbols.find_where(symbol => symbol.name == "s") else panic("the source has s"))
  promises: List<Promise> = [Promise { entry: s, routine: s, global: 0 }]
  Program { ..image, checks: Checks { promises, filled: [Span { global: 0, start: 8, end: 11 }] } }
}

// This has every kind of declaration, instruction and operand, spelled as a listing spells them.
pub const every_form = """
  pub blank buffer 16
  data table 12 = 7, buffer+4
  data empty 4
  pub startup setup
    set r1, table
  L1:
    load r2, [r1+4]
    loadb r3, [table+r2]
    xor r15, r2, 4294967295
    store [buffer], helper
    storeb [r2+1], r3
    jz r3, L8
    jnz r2, L1
  L8:
    call helper
    call r1, 16
    jump L11
  L11:
  func helper
    in r0
    out elsewhere+8
    ret
  ; elsewhere is external

  """

pub const echo =
  "blank x 4 | startup setup | in r0 | store [x], r0 | pub func main | load r0, [x] | out r0"

pub const needs_y =
  "pub blank x 4 | startup make_x | call get_y | store [x], r0 | out r0 | pub func main"

pub const has_y = "blank y 4 | pub func get_y | load r0, [y] | startup make_y"

// Both writers need the parser's result, and `second` runs first.
pub const parser_and_two_writers = """
  blank setting 4 | blank ready 4 | pub func main
  startup parse | load r0, [level] | store [setting], 9
  startup first | load r0, [ready] | store [level], r0
  startup second | load r0, [setting] | store [level], r0 | store [ready], 1
  """

pub const log_level = "pub blank level 4 | startup default_level | store [level], 1"
