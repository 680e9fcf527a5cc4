// Turns constant setup into data, and rewrites each routine to do only what's left.

import ./analysis { Analysis, Effect, effects_between }
import ./evaluator { Evaluator, Obstacle, Progress }
import ./footprint { Routine }
import ./linker { Linked }
import ./machine { Frame, Site }
import ./memory { Memory }
import ./program {
  Checks, Global, Instruction, Program, Promise, Register, RegisterSet, Symbol, Trusted,
  has_register,
}
import ./stages
import ./word { SymbolId }

// The first store or call in a stage that is left for run time.
pub data KeptStore { site: Site, obstacle: Obstacle }

// What became of one routine.
pub data Outcome {
  preloaded_stores: Int = 0,
  preloaded_globals: Set<SymbolId> = Set(),
  kept_stores: List<KeptStore> = [],
  remainder: List<Instruction> = [],
}

// The outcomes are in the order that the routines run.
pub data Preloaded { image: Program, outcomes: List<Outcome> }

pub fn preload(
  linked: Linked,
  analysis: Analysis,
  order: [Routine],
  checks: Checks = Checks {},
) -> Preloaded {
  var evaluator = Evaluator(linked.program, analysis, checks), outcomes = List<Outcome>()
  var image = Program { symbols: linked.program.symbols }, changed = Set<SymbolId>()
  (referenced, promises) = (referenced_symbols(linked), checks.by_entry())
  for routine in order {
    function = linked.program.startup[routine]
    code = machine.code_of(linked.program, function)
    trusted = promises.get(function) else Map()
    effects = analysis.effects[analysis.roots[routine]]
    outcome = reduce(edit evaluator, function, code, effects, trusted)
    install_remainder(edit image, function, outcome.remainder, referenced.has(function), trusted)
    changed.add_all(outcome.preloaded_globals)
    outcomes.push(outcome)
  }

  for id in changed {
    image.symbols[id].definition = :global(as_data(evaluator.memory, id))
  }

  checked = Set.of(image.checks.promises.map(promise => promise.global))
  image.checks.filled = checked.keys().sorted().flat_map(global => evaluator.filled.runs(global))
  Preloaded { image, outcomes }
}

fn reduce(
  edit evaluator: Evaluator,
  function: SymbolId,
  code: [Instruction],
  effects: [Effect],
  trusted: Trusted,
) -> Outcome {
  var outcome = Outcome {}, progress = Progress { frame: Frame { site: Site { function, at: 0 } } }
  for end in stages.ends(code) {
    stores = evaluator.run(edit progress, end, trusted) catch obstacle {
      deferred = effects_between(effects, progress.frame.site.at, end)
      evaluator.defer(deferred)
      if deferred.first_where(effect => effect.action is not :read(_)) is some(effect) {
        outcome.kept_stores.push(KeptStore { site: effect.site, obstacle })
      }

      keep_stage(code, end, edit progress, edit outcome.remainder)
      continue
    }

    outcome.preloaded_stores += stores.size
    outcome.preloaded_globals.extend(stores)
  }

  outcome
}

// Copies a stage to the remainder, after setting the registers that it needs. Each `set` stands in
// for an instruction that was run at link time, so the remainder is never more work.
fn keep_stage(
  code: [Instruction],
  end: Int,
  edit progress: Progress,
  edit remainder: List<Instruction>,
) {
  // Each register that the stage may write is marked as known only at run time.
  claim every instruction in code[old progress.frame.site.at..end] {
    every register: Register {
      if has_register(instruction.registers_written(), register) {
        has_register(progress.unknown, register) and not has_register(progress.unsaved, register)
      }
    }
  }

  start = progress.frame.site.at
  stage = code[start..end]
  var needed: RegisterSet = 0, written: RegisterSet = 0
  for instruction in stage {
    needed |= instruction.registers_read()
    written |= instruction.registers_written()
  }

  // A longer stage may skip a write, and then later stages see the register's earlier value.
  if stage.size > 1 { needed |= written }
  for register, value in progress.frame.registers {
    if ((needed & progress.unsaved) >> register) & 1 == 1 {
      remainder.push(:set(u8(register), :constant(value)))
    }
  }

  new_start = u32(remainder.size)
  for instruction in stage {
    moved = instruction.target().map(target => instruction.with_target(target - start + new_start))
    remainder.push(moved else instruction)
  }

  progress.unsaved &= ~(needed | written)
  progress.unknown |= written
  progress.frame.site.at = u32(end)
}

// A routine that other code may call has to keep its body, so its remainder is a new function.
fn install_remainder(
  edit image: Program,
  function: SymbolId,
  remainder: [Instruction],
  is_referenced: Bool,
  trusted: Trusted,
) {
  code = machine.code_of(image, function)
  is_unchanged = code == remainder or (code.last() == :ret and code[..code.size - 1] == remainder)
  var entry = function
  if not is_referenced {
    image.symbols[function].definition = :function(remainder)
  } else if not is_unchanged and not remainder.is_empty() {
    entry = SymbolId(image.symbols.size)
    image.symbols.push(Symbol {
      name: "{image.symbols[function].name}.rest",
      definition: :function(remainder),
    })
  }

  if remainder.is_empty() { return }
  image.startup.push(entry)
  for _, promise in trusted { image.checks.promises.push(Promise { ..promise, entry }) }
}

fn referenced_symbols(linked: Linked) -> Set<SymbolId> {
  var referenced = Set.of([linked.main])
  for symbol in linked.program.symbols {
    if symbol.global() is some(global) {
      referenced.extend(global.words.filter_map(each => each.symbol))
    }

    for instruction in symbol.code() else [] {
      instruction.each_operand(operand => {
        if operand is :constant(value) and value.symbol is some(id) { referenced.add(id) }
      })
    }
  }

  referenced
}

// Zeros at the end take no room in the image.
fn as_data(memory: Memory, id: SymbolId) -> Global {
  global = memory.globals[id] else panic("only a global is stored to")
  used = global.words.find_last_where(each => not each.is_zero()).map(last => last + 1) else 0
  Global { word_count: global.word_count, words: global.words[..used] }
}
