// Makes random programs, and records what they really do on the emulator.

import random { Rng }
import ./linker { Linked }
import ./machine { Machine, Processor }
import ./memory { Fault, Location }
import ./program { Program }
import ./samples
import ./word { Operator, SymbolId, Word }

const module_count = 4

// So that most programs get a long way before any fault, r0, r3 and each `p` mostly hold addresses
// of globals, and each `h` a function's. A function mostly calls ones with higher numbers.
pub fn generate(seed: Int) -> Linked {
  var rng = random.new(seed), sources = List<Text>()
  for n in 0..module_count {
    sources.push("""
      pub blank g{n} 16 | pub data g{n + module_count} 16 = 1, 2
      pub data p{n} = g{n}, g{n}+4 | pub data h{n} = f{module_count}
      pub startup s{n} | set r0, g{n} | set r3, r0 | {statements(edit rng, 0, 0)}
      pub func f{n} | set r3, r0 | {statements(edit rng, n + 1, 0)}
      """)
  }

  sources.push("pub func f{module_count} | pub func main | call s{rng.below(module_count)}")
  samples.linked(sources.map(source => source[..]))
}

pub fn shuffled_order(seed: Int) -> List<u32> {
  var rng = random.stream(seed, 2), order = List.filled_by(module_count, routine => u32(routine))
  rng.shuffle(edit order)
  order
}

fn statements(edit rng: Rng, first_callee: Int, depth: Int) -> Text {
  var parts = List<Text>()
  for _ in 0..rng.below(8 - 2 * depth) { parts.push(statement(edit rng, first_callee, depth)) }
  parts.join(" | ")
}

fn pick(edit rng: Rng, choices: [Text]) -> Text { choices[rng.below(choices.size)] }

fn statement(edit rng: Rng, first_callee: Int, depth: Int) -> Text {
  register = pick(edit rng, ["r1", "r2"])
  number = pick(edit rng, ["r1", "r2", "0", "3", "260"])
  global = "g{rng.below(2 * module_count)}"
  pointer = pick(edit rng, ["r0", "r3"])
  base = pick(edit rng, ["r0", "r3", global])
  offset = pick(edit rng, ["0", "4", "r4"])
  n = rng.below(module_count)
  callee = "f{first_callee + rng.below(module_count + 1 - first_callee)}"
  label = "l{rng.next()}"
  match rng.below(if depth < 2 { 24 } else { 20 }) {
    0 => "{Operator.all[rng.below(Operator.all.size)].mnemonic()} {register}, r1, {number}"
    1 => pick(edit rng, ["in {register}", "set {register}, 5"])
    2 => "out {number}"
    3 => "and r4, {number}, 4"
    4 => "add {pointer}, {offset}, {global}"
    5 | 6 => "load {register}, [{base}+{offset}]"
    7..=9 => "store [{base}+{offset}], {number}"
    10 => "loadb {register}, [{base}+{rng.below(8)}]"
    11 => "storeb [{base}+{rng.below(8)}], {number}"
    12 => "store [p{n}+{offset}], {base}"
    13 => "load {pointer}, [p{n}+{offset}]"
    14 => "store [h{n}], {callee}"
    15 => if first_callee == 0 { "load r5, [h{n}] | call r5, 2" } else { "out r1" }
    16..=18 => "call {callee}, {1 + rng.below(3)}"
    19 => pick(edit rng, ["ret", "set {register}, {global}", "storeb [p{n}+1], 0"])
    20..=22 => {
      test = pick(edit rng, ["jz", "jnz"])
      "{test} {register}, {label} | {statements(edit rng, first_callee, depth + 1)} | {label}:"
    }
    else => {
      (counter, body) = ("r{8 + depth}", statements(edit rng, first_callee, depth + 1))
      "set {counter}, 3 | {label}: | {body} | sub {counter}, {counter}, 1 | jnz {counter}, {label}"
    }
  }
}

// `turn` is the routine's position in the program's startup list.
pub data Access { turn: Int, is_write: Bool, location: Location }

// All that can be seen from outside. `memory` is what main finds, if it's reached.
pub data Behavior {
  output: List<u32> = [],
  input_left: Int = 0,
  fault: Fault? = none,
  memory: List<Word> = [],
}

pub data Recording {
  behavior: Behavior = Behavior {},
  startup_steps: Int = 0,
  accesses: List<Access> = [],
}

pub fn record(program: Program, main: SymbolId, seed: Int) -> Recording {
  var rng = random.stream(seed, 1), recording = Recording {}
  var emulator = Machine(program, List.filled_by(30, _ => u32(rng.below(3) * 2)))
  recording.run_all(program, main, edit emulator) catch fault { recording.behavior.fault = fault }
  recording.behavior.input_left = emulator.input.size
  recording
}

fn Recording.run_all(edit self, program: Program, main: SymbolId, edit emulator: Machine) {
  for turn, routine in program.startup { @run(program, routine, turn, edit emulator) }
  for entry in emulator.memory.globals {
    global = entry else continue
    for index in 0..global.word_count { @behavior.memory.push(global.word(index)) }
  }

  @run(program, main, none, edit emulator)
}

fn Recording.run(
  edit self,
  program: Program,
  function: SymbolId,
  startup_turn: Int?,
  edit emulator: Machine,
) {
  var processor = Processor.at_start(function)
  loop {
    if startup_turn is some(turn) {
      @startup_steps += 1
      instruction = machine.fetch(program, processor.frame.site)
      if instruction is :load(width, _, address) | :store(width, address, _) {
        location = processor.locate(emulator.memory, address, width)
        @accesses.push(Access { turn, is_write: instruction is :store(_, _, _), location })
      }
    }

    match processor.step(program, edit emulator.memory, edit emulator.input) {
      :continued => {}
      :printed(number) => @behavior.output.push(number)
      :finished => return
    }
  }
}
