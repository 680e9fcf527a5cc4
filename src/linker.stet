// Joins objects into one program, with its startup routines in link order.

import ./program {
  Address, Checks, Definition, Global, Instruction, Operand, Program, Promise, Span, Symbol,
}
import ./word { SymbolId, Word }

pub data Module { name: Text, object: Program }

// A program with no external symbols. `module_of` has an index into `module_names` for each symbol.
pub data Linked { program: Program, main: SymbolId, module_names: List<Text>, module_of: List<Int> }

pub type Error =
  | defined_twice(name: Text, first: Text, second: Text)
  | undefined(name: Text, user: Text)
  | no_main
  | too_large

Error is Shown {
  fn text(self) -> Text {
    match self {
      :defined_twice(name, first, second) => "{name} is defined in both {first} and {second}"
      :undefined(name, user) => "{user} uses {name}, which no object makes public"
      :no_main => "there's no public function called main"
      :too_large => "the globals don't fit in the machine's {program.memory_size >> 20} MiB"
    }
  }
}

type Export { module: Int, id: SymbolId }

pub fn link(modules: [Module]) -> Linked {
  exports = find_exports(modules)
  var joined = Program {}, module_of = List<Int>()
  for index, module in modules {
    ids = new_ids(module, SymbolId(joined.symbols.size), exports)
    for symbol in module.object.symbols {
      if symbol.definition is :external { continue }
      definition = relocate(symbol.definition, ids)
      joined.symbols.push(Symbol { name: symbol.name, is_public: symbol.is_public, definition })
      module_of.push(index)
    }

    for id in module.object.startup { joined.startup.push(ids[id]) }
    add_checks(edit joined.checks, module.object.checks, ids)
  }

  main = exports.get("main")?.id else fail Error.no_main
  if joined.symbols[main].definition is not :function(_) { fail Error.no_main }
  if not joined.fits_in_memory() { fail Error.too_large }
  Linked { program: joined, main, module_names: modules.map(module => module.name), module_of }
}

// Definitions are numbered in the order that they're met, here and in `new_ids`.
fn find_exports(modules: [Module]) -> Map<Text, Export> {
  var exports = Map<Text, Export>(), id: SymbolId = 0
  for index, module in modules {
    for symbol in module.object.symbols {
      if symbol.definition is :external { continue }
      if symbol.is_public {
        if exports.get(symbol.name) is some(first) {
          fail Error.defined_twice(symbol.name, modules[first.module].name, module.name)
        }

        exports[symbol.name] = Export { module: index, id }
      }

      id += 1
    }
  }

  exports
}

// Returns what each of a module's symbols is called in the joined program.
fn new_ids(module: Module, first: SymbolId, exports: Map<Text, Export>) -> List<SymbolId> {
  var ids = List<SymbolId>(), next = first
  for symbol in module.object.symbols {
    if symbol.definition is :external {
      ids.push(exports.get(symbol.name)?.id else fail Error.undefined(symbol.name, module.name))
    } else {
      ids.push(next)
      next += 1
    }
  }

  ids
}

fn add_checks(edit joined: Checks, checks: Checks, ids: [SymbolId]) {
  for each in checks.promises {
    joined.promises.push(Promise {
      entry: ids[each.entry],
      routine: ids[each.routine],
      global: ids[each.global],
    })
  }

  for span in checks.filled {
    joined.filled.push(Span { ..span, global: ids[span.global] })
  }
}

fn relocate(definition: Definition, ids: [SymbolId]) -> Definition {
  match definition {
    :external => :external
    :global(global) =>
      :global(Global { ..global, words: global.words.map(each => relocate_word(each, ids)) })
    :function(code) => :function(code.map(each => relocate_instruction(each, ids)))
  }
}

fn relocate_instruction(instruction: Instruction, ids: [SymbolId]) -> Instruction {
  match instruction {
    :set(to, value) => :set(to, relocate_operand(value, ids))
    :compute(operator, to, left, right) => {
      :compute(operator, to, relocate_operand(left, ids), relocate_operand(right, ids))
    }
    :load(width, to, from) => :load(width, to, relocate_address(from, ids))
    :store(width, to, value) =>
      :store(width, relocate_address(to, ids), relocate_operand(value, ids))
    :call(callee, arguments) => :call(relocate_operand(callee, ids), arguments)
    :output(value) => :output(relocate_operand(value, ids))
    :jump(_) | :branch(_, _, _) | :ret | :input(_) => instruction
  }
}

fn relocate_address(address: Address, ids: [SymbolId]) -> Address {
  Address { base: relocate_operand(address.base, ids), index: relocate_operand(address.index, ids) }
}

fn relocate_operand(operand: Operand, ids: [SymbolId]) -> Operand {
  if operand is :constant(value) { :constant(relocate_word(value, ids)) } else { operand }
}

fn relocate_word(value: Word, ids: [SymbolId]) -> Word {
  Word { bits: value.bits, symbol: value.symbol.map(id => ids[id]) }
}

// Renames private symbols whose names are taken, so that an image's listing is unambiguous.
pub fn make_names_distinct(edit image: Program) {
  var taken = Set<Text>()
  for symbol in image.symbols {
    if symbol.is_public { taken.add(symbol.name) }
  }

  for id, edit symbol in image.symbols {
    if symbol.is_public { continue }
    while taken.has(symbol.name) { symbol.name.add(".{id}") }
    taken.add(symbol.name)
  }
}
