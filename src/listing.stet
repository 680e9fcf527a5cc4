// Shows a program as assembly text.

import ./program { Address, Global, Instruction, Operand, Program, Promise }
import ./word { SymbolId, Word }

pub fn program_text(program: Program) -> Text {
  startup = Set.of(program.startup)
  var text = ""
  for id, symbol in program.symbols {
    visibility = if symbol.is_public { "pub " } else { "" }
    match symbol.definition {
      :external => text.add("; {symbol.name} is external\n")
      :global(global) => text.add("{visibility}{global_text(program, symbol.name, global)}\n")
      :function(code) => {
        keyword = if startup.has(SymbolId(id)) { "startup" } else { "func" }
        text.add("{visibility}{keyword} {symbol.name}\n{code_text(program, code)}")
      }
    }
  }

  text
}

// What an image checks, as comments.
pub fn checks_text(program: Program) -> Text {
  var text = ""
  for promise in program.checks.promises {
    entry = program.symbols[promise.entry].name
    text.add("; checked while {entry} starts up: {promise_text(program, promise)}\n")
  }

  for span in program.checks.filled {
    global = program.symbols[span.global].name
    text.add("; filled from the start: {global}, bytes {span.start} to {span.end - 1}\n")
  }

  text
}

pub fn settings_text(program: Program) -> Text {
  var text = ""
  for symbol in program.symbols {
    if symbol.is_setting() { text.add("; setting {symbol.name}\n") }
  }

  text
}

pub fn promise_text(program: Program, promise: Promise) -> Text {
  "{program.symbols[promise.routine].name} trusts {program.symbols[promise.global].name}"
}

fn global_text(program: Program, name: Str, global: Global) -> Text {
  head = "{if global.is_blank { "blank" } else { "data" }} {name} {global.byte_count()}"
  if global.words.is_empty() { return head }
  "{head} = {global.words.map(each => word_text(program, each)).join(", ")}"
}

// Each label is named for its position, which is how messages refer to an instruction.
fn code_text(program: Program, code: [Instruction]) -> Text {
  targets = Set.of(code.filter_map(instruction => instruction.target()))
  var text = ""
  for at in 0..=code.size {
    if targets.has(u32(at)) { text.add("L{at}:\n") }
    if at < code.size { text.add("  {instruction_text(program, code[at])}\n") }
  }

  text
}

pub fn instruction_text(program: Program, instruction: Instruction) -> Text {
  match instruction {
    :set(to, value) => "set r{to}, {operand_text(program, value)}"
    :compute(operator, to, left, right) => {
      "{operator.mnemonic()} r{to}, {operand_text(program, left)}, {operand_text(program, right)}"
    }
    :load(width, to, from) => "load{width.suffix} r{to}, {address_text(program, from)}"
    :store(width, to, value) => {
      "store{width.suffix} {address_text(program, to)}, {operand_text(program, value)}"
    }
    :jump(target) => "jump L{target}"
    :branch(if_zero, tested, target) => "{if if_zero { "jz" } else { "jnz" }} r{tested}, L{target}"
    :call(callee, 0) => "call {operand_text(program, callee)}"
    :call(callee, count) => "call {operand_text(program, callee)}, {count}"
    :ret => "ret"
    :input(to) => "in r{to}"
    :output(value) => "out {operand_text(program, value)}"
  }
}

fn address_text(program: Program, address: Address) -> Text {
  base = operand_text(program, address.base)
  if address.index == :constant(word.zero) { return "[{base}]" }
  "[{base}+{operand_text(program, address.index)}]"
}

fn operand_text(program: Program, operand: Operand) -> Text {
  match operand {
    :register(register) => "r{register}"
    :constant(constant) => word_text(program, constant)
  }
}

fn word_text(program: Program, value: Word) -> Text {
  symbol = value.symbol else return "{value.bits}"
  name = program.symbols[symbol].name
  if value.bits == 0 { name } else { "{name}+{value.bits}" }
}
