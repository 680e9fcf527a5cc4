// Makes random programs, and records what they really do on the emulator.

import crc
import random { Rng }
import ./binary
import ./linker { Linked, Module }
import ./machine { Machine, Processor, Site }
import ./memory { Fault, Location }
import ./program { Checks, Program, Promise, Span }
import ./samples
import ./word { Operator, SymbolId, Word }

// The names that one function's code chooses from.
type Scope {
  globals: List<Text>,
  modules: List<Int>,   // whose `p` and `h` it uses
  callees: List<Text>,  // these lead back to it only through `unusual_statement`
  is_startup: Bool,
  // Every function that it can name. If there are none, it has no unusual statements.
  functions: List<Text> = [],
  knob_count: Int = 0,
}

// Checks ten dense programs, ten varied ones and a damaged one, and passes on the seed of each.
pub fn for_each<E>(seed: u32, check: fn(Linked, u32) fails E) {
  for offset in 0..u32(10) {
    own_seed = seed *% 10 +% offset
    check(dense(own_seed), own_seed)
    check(varied(own_seed), own_seed)
  }

  check(damaged(seed), seed)
}

// Four modules, with one startup routine each, that all use each other's globals.
//
// So that most programs get a long way before any fault, r0, r3 and each `p` mostly hold addresses
// of globals, and each `h` a function's. A function mostly calls ones with higher numbers.
//
// Each knob is the value of a one-word global, k0, k1 and so on. The code doesn't depend on them.
pub fn dense(seed: Int, knobs: [u32] = []) -> Linked {
  var rng = random.new(seed), sources = List<Text>()
  globals = List.filled_by(8, n => "g{n}")
  functions = List.filled_by(5, n => "f{n}")
  for n in 0..4 {
    routine = Scope {
      globals,
      modules: [0, 1, 2, 3],
      callees: functions,
      is_startup: true,
      knob_count: knobs.size,
    }

    helper = Scope { ..routine, callees: functions[n + 1..], is_startup: false }
    sources.push("""
      pub blank g{n} 16 | pub data g{n + 4} 16 = 1, 2
      pub data p{n} = g{n}, g{n}+4 | pub data h{n} = f4
      pub startup s{n} | set r0, g{n} | set r3, r0 | {routine.statements(edit rng, 0)}
      pub func f{n} | set r3, r0 | {helper.statements(edit rng, 0)}
      """)
  }

  sources.push("pub func f4 | pub func main | call s{rng.below(4)}")
  for n, knob in knobs {
    sources.push("pub data k{n} = {knob} | pub data to_k{n} = k{n}")
  }

  samples.linked(sources.map(source => source[..]))
}

// Up to eight modules in any order, with up to three startup routines each. They have recursion,
// and private names that every module repeats.
pub fn varied(seed: Int) -> Linked {
  var rng = random.new(seed)
  count = 1 + rng.below(8)
  var sources = List.filled_by(count, n => varied_module(edit rng, n, count))
  sources.push("pub func f{count} | pub func main | set r0, g0 | call f{rng.below(count)}, 1")
  rng.shuffle(edit sources)
  samples.linked(sources.map(source => source[..]))
}

fn varied_module(edit rng: Rng, n: Int, count: Int) -> Text {
  other = rng.below(count)
  routines = List.filled_by(rng.below(4), at => "setup{at}")
  var scope = Scope {
    globals: ["g{n}", "d{n}", "own", "g{other}", "d{rng.below(count)}"],
    modules: [n, n, other],
    callees: ["f{count}", "f{n + 1 + rng.below(count - n)}"],
    is_startup: false,
    functions: routines + ["helper", "f{n}", "f{other}"],
  }

  // `walk` calls itself r6 times, and swaps its two pointers each time.
  var source = """
    pub blank g{n} 16 | pub data d{n} 16 = 1, 2 | {pick(edit rng, ["blank", "data"])} own 16
    pub data p{n} = g{n}, own+4 | pub data h{n} = helper
    func helper | set r3, r0 | {scope.statements(edit rng, 1)}
    func walk | jz r6, bottom | sub r6, r6, 1 | set r7, r0 | set r0, r3 | set r3, r7
    call walk, 7 | ret | bottom: | {Scope { ..scope, functions: [] }.statements(edit rng, 2)}
    """
  scope.callees.push("helper")
  source.add("\npub func f{n} | set r3, r0 | {scope.statements(edit rng, 1)}")
  scope.is_startup = true
  for name in routines {
    home = pick(edit rng, scope.globals)
    source.add("\nstartup {name} | set r0, {home} | set r3, r0 | {scope.statements(edit rng, 0)}")
  }

  source
}

// A varied program whose file has had bytes changed, where that left one that can still be linked.
// It may jump anywhere, use any word as an address, and never end.
pub fn damaged(seed: Int) -> Linked {
  var rng = random.stream(seed, 3), linked = varied(seed)
  for _ in 0..40 {
    file = binary.decode(damage(edit rng, binary.encode(:object, linked.program))) catch _ {
      continue
    }

    linked = linker.link([Module { name: "a.o", object: file.program }]) catch _ { continue }
  }

  linked
}

// Changes one byte after a file's header, and mends the checksum.
pub fn damage(edit rng: Rng, file: [u8]) -> List<u8> {
  var body = copy file[8..]
  at = rng.below(body.size)
  limit = if rng.chance(0.75) { 28 } else { 256 }  // The small ones are opcodes and registers.
  body[at] = u8(rng.below(limit))
  concat([file[..4], crc.crc32(0, body).le_bytes(), body])
}

pub fn shuffled_order(linked: Linked, seed: Int) -> List<u32> {
  var rng = random.stream(seed, 2)
  var order = List.filled_by(linked.program.startup.size, routine => u32(routine))
  rng.shuffle(edit order)
  order
}

// Promises about any globals, each of which has some bytes filled from the start.
pub fn any_checks(program: Program, seed: Int) -> Checks {
  var rng = random.stream(seed, 4), checks = Checks {}
  for id, symbol in program.symbols {
    size = symbol.global()?.byte_count() else continue
    routines = program.startup.filter(_ => rng.chance(0.3))
    if routines.is_empty() { continue }
    global = SymbolId(id)
    checks.promises.extend(routines.map(routine => Promise { entry: routine, routine, global }))
    end = if rng.chance(0.7) { size } else { rng.below(size + 1) }
    if end > 0 { checks.filled.push(Span { global, start: 0, end: u32(end) }) }
  }

  checks
}

fn Scope.statements(self, edit rng: Rng, depth: Int) -> Text {
  var parts = List<Text>()
  for _ in 0..rng.below(8 - 2 * depth) {
    is_unusual = not @functions.is_empty() and rng.below(4) == 0
    parts.push(if is_unusual { @unusual_statement(edit rng) } else { @statement(edit rng, depth) })
  }

  parts.join(" | ")
}

fn pick(edit rng: Rng, choices: [Text]) -> Text { choices[rng.below(choices.size)] }

fn Scope.knob_statement(self, edit rng: Rng) -> Text {
  (knob, register) = ("k{rng.below(@knob_count)}", pick(edit rng, ["r1", "r2"]))
  (suffix, offset) = if rng.chance(0.7) { ("", 0) } else { ("b", rng.below(4)) }
  address = "[{pick(edit rng, [knob, "r11"])}+{offset}]"
  access = if rng.chance(0.7) {
    then =
      pick(edit rng, ["", "out {register}", "store [{pick(edit rng, @globals)}+8], {register}"])
    "load{suffix} {register}, {address} | {then}"
  } else {
    "store{suffix} {address}, {pick(edit rng, [register, "3"])}"
  }

  "load r11, [to_{knob}] | {access}"
}

fn Scope.statement(self, edit rng: Rng, depth: Int) -> Text {
  if @knob_count > 0 and rng.chance(0.25) { return @knob_statement(edit rng) }
  register = pick(edit rng, ["r1", "r2"])
  number = pick(edit rng, ["r1", "r2", "0", "3", "260"])
  global = pick(edit rng, @globals)
  pointer = pick(edit rng, ["r0", "r3"])
  base = pick(edit rng, ["r0", "r3", global])
  offset = pick(edit rng, ["0", "4", "r4"])
  n = @modules[rng.below(@modules.size)]
  callee = pick(edit rng, @callees)
  label = "l{rng.next()}"
  match rng.below(if depth < 2 { 24 } else { 20 }) {
    0 => "{Operator.all[rng.below(Operator.all.size)].mnemonic()} {register}, r1, {number}"
    1 => pick(edit rng, ["in {register}", "set {register}, 5"])
    2 => "out {number}"
    3 => "and r4, {number}, 4"
    4 => "add {pointer}, {offset}, {global}"
    5 | 6 => "load {register}, [{base}+{offset}]"
    7..=9 => "store [{base}+{offset}], {number}"
    10 => "loadb {register}, [{base}+{rng.below(8)}]"
    11 => "storeb [{base}+{rng.below(8)}], {number}"
    12 => "store [p{n}+{offset}], {base}"
    13 => "load {pointer}, [p{n}+{offset}]"
    14 => "store [h{n}], {callee}"
    15 => if @is_startup { "load r5, [h{n}] | call r5, 2" } else { "out r1" }
    16..=18 => "call {callee}, {1 + rng.below(3)}"
    19 => pick(edit rng, ["ret", "set {register}, {global}", "storeb [p{n}+1], 0"])
    20..=22 => {
      test = pick(edit rng, ["jz", "jnz"])
      "{test} {register}, {label} | {@statements(edit rng, depth + 1)} | {label}:"
    }
    else => {
      (counter, body) = ("r{8 + depth}", @statements(edit rng, depth + 1))
      "set {counter}, 3 | {label}: | {body} | sub {counter}, {counter}, 1 | jnz {counter}, {label}"
    }
  }
}

fn Scope.unusual_statement(self, edit rng: Rng) -> Text {
  (first, second) = (pick(edit rng, @globals), pick(edit rng, @globals))
  (label, end) = ("l{rng.next()}", "l{rng.next()}")
  function = pick(edit rng, @functions)
  match rng.below(7) {
    // These two may recurse, and end because the input does.
    0 => "in r7 | jnz r7, {end} | call {function}, {1 + rng.below(16)} | {end}:"
    1 => """
      set r5, {function} | jz r1, {label} | load r5, [h{@modules[0]}] | {label}:
      in r7 | jnz r7, {end} | call r5, 4 | {end}:
      """
    // The deeper ones pass the analysis's limit on exact contexts.
    2 => "set r3, {first} | set r6, {pick(edit rng, ["1", "2", "40", "41"])} | call walk, 7"
    3 => "set r3, {first} | in r7 | jz r7, {end} | set r3, {second} | {end}:"
    4 => """
      set r15, {4 + 4 * rng.below(4)} | {label}: | sub r15, r15, 4 | store [{first}+r15], r1
      lt r7, 4, r15 | jnz r7, {label}
      """
    5 => """
      in r1 | jz r1, {label} | {@statement(edit rng, 2)} | jump {end}
      {label}: | {@statement(edit rng, 2)} | {end}:
      """
    // A loop that's entered at its test.
    else => "jump {end} | {label}: | {@statement(edit rng, 2)} | {end}: | in r7 | jz r7, {label}"
  }
}

// `turn` is the routine's position in the program's startup list. `path` has the calls that were in
// progress, and then the load or store.
pub data Access { turn: Int, is_write: Bool, location: Location, path: List<Site> }

pub fn Access.bytes(self) -> List<Location> {
  List.filled_by(@location.width.bytes, lane => {
    Location { ..@location, offset: @location.offset + u32(lane), width: :byte }
  })
}

// All that can be seen from outside. `memory` is what main finds, if it's reached.
pub data Behavior {
  output: List<u32> = [],
  input_left: Int = 0,
  fault: Fault? = none,
  memory: List<Word> = [],
}

pub data Recording {
  behavior: Behavior = Behavior {},
  startup_steps: Int = 0,
  accesses: List<Access> = [],
  steps_left: Int = 50_000,
}

pub fn Recording.is_cut_off(self) -> Bool { @steps_left <= 0 }

pub fn input(seed: Int) -> List<u32> {
  var rng = random.stream(seed, 1)
  List.filled_by(30, _ => u32(rng.below(3) * 2))
}

pub fn record(program: Program, main: SymbolId, seed: Int) -> Recording {
  var recording = Recording {}, emulator = Machine(program, input(seed))
  recording.run_all(program, main, edit emulator) catch fault { recording.behavior.fault = fault }
  recording.behavior.input_left = emulator.input.size
  recording
}

fn Recording.run_all(edit self, program: Program, main: SymbolId, edit emulator: Machine) {
  for turn, routine in program.startup { @run(program, routine, turn, edit emulator) }
  @behavior.note_memory(emulator)
  @run(program, main, none, edit emulator)
}

fn Behavior.note_memory(edit self, emulator: Machine) {
  for entry in emulator.memory.globals {
    global = entry else continue
    for index in 0..global.word_count { @memory.push(global.word(index)) }
  }
}

fn Recording.run(
  edit self,
  program: Program,
  function: SymbolId,
  startup_turn: Int?,
  edit emulator: Machine,
) {
  var processor = Processor.at_start(function)
  while not @is_cut_off() {
    @steps_left -= 1
    if startup_turn is some(turn) {
      @startup_steps += 1
      instruction = machine.fetch(program, processor.frame.site)
      if instruction is :load(width, _, address) | :store(width, address, _) {
        location = processor.locate(emulator.memory, address, width)
        path = processor.callers.map(caller => caller.site) + [processor.frame.site]
        @steps_left -= path.size  // Or an endless recursion would fill memory with its paths.
        @accesses.push(Access { turn, is_write: instruction is :store(_, _, _), location, path })
      }
    }

    match processor.step(program, edit emulator.memory, edit emulator.input) {
      :continued => {}
      :printed(number) => @behavior.output.push(number)
      :finished => return
    }
  }
}

// A load of an unfilled byte, by a routine that trusts the global.
pub data Breach { routine: SymbolId, global: SymbolId, offset: u32, gap: u32 }

// The first in a recording, which ignores promises and so goes on past it.
pub fn Recording.first_breach(self, image: Program) -> Breach? {
  var stored = Set<Location>()
  for access in @accesses {
    Location { global, offset, .. } = access.location
    routine = image.startup[access.turn]
    is_trusted = image.checks.promises.any(each => each.entry == routine and each.global == global)
    for byte in access.bytes() {
      if access.is_write { stored.add(byte) }
      if is_trusted and not is_filled_from_start(image, byte) and not stored.has(byte) {
        return Breach { routine, global, offset, gap: byte.offset }
      }
    }
  }

  none
}

pub fn is_filled_from_start(image: Program, byte: Location) -> Bool {
  image.checks.filled.any(
    span => span.global == byte.global and span.start <= byte.offset < span.end
  )
}

// How an image that's known to end behaves on the emulator, which checks its promises.
pub fn run_checked(image: Program, main: SymbolId, seed: Int) -> (Behavior, Breach?) {
  var behavior = Behavior {}, breach: Breach? = none, emulator = Machine(image, input(seed))
  {
    emulator.start_up(image, number => behavior.output.push(number))
    behavior.note_memory(emulator)
    emulator.run(image, main, number => behavior.output.push(number))
  } catch e {
    match e {
      machine.Crash(crash) => behavior.fault = crash.fault
      machine.BrokenPromise(broken) => {
        Promise { routine, global, .. } = broken.promise
        breach = Breach { routine, global, offset: broken.offset, gap: broken.gap }
      }
    }
  }

  behavior.input_left = emulator.input.size
  (behavior, breach)
}

// A program that faults at once would pass every check.
test "most programs run to their end" {
  for linked in [
    List.filled_by(100, seed => dense(seed)),
    List.filled_by(100, seed => varied(seed)),
  ] {
    recordings = linked.map(each => record(each.program, each.main, 0))
    expect not recordings.any(recording => recording.is_cut_off())
    expect recordings.count(recording => recording.behavior.fault is none) >= 75
  }
}

test "damage gets past the decoder" {
  for seed in 0..20 { expect damaged(seed).program != varied(seed).program }
}

test "many programs break their promises, and many keep them" {
  broken = List.filled_by(100, seed => seed).count(seed => {
    linked = dense(seed)
    image = Program { ..linked.program, checks: any_checks(linked.program, seed) }
    record(image, linked.main, 0).first_breach(image) is not none
  })

  expect 15 <= broken <= 85
}
