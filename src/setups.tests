// Draws routines that set up a table `t`, and learns the truth about each by running every path.

import graph
import random { Rng }
import ./machine { Machine, Processor }
import ./samples

pub const table_size = 16

// `code` is a routine's body, followed by its helpers. All of it is within RULES.md's limits.
pub data Setup { code: Text, sure_bytes: u32, may_store: Bool, may_load_unstored: Bool }

pub fn Setup.new(seed: Int, has_loads: Bool = false) -> Setup {
  var writer = Writer { rng: random.new(seed), has_loads }
  body = writer.statements(0, "0")
  rest = "data to_t = t | func put | store [r0], 1 | func get | load r0, [r0] {writer.helpers}"
  setup = explore("{body} | {rest}")
  if not has_loads { return setup }

  // It ends with a load, which is mostly of a byte that's sure.
  bytes = List.filled_by(5, _ => writer.rng.below(table_size))
  byte = bytes.first_where(each => (setup.sure_bytes >> each) & 1 == 1) else bytes[0]
  explore("{body} | loadb r1, [t+{byte}] | {rest}")
}

type Writer { rng: Rng, has_loads: Bool, helpers: Text = "" }

// `index` is 0, or inside a counted loop it's a register that holds 0, 4, 8 or 12.
fn Writer.statements(edit self, depth: Int, index: Str) -> Text {
  var parts = List<Text>()
  for _ in 0..1 + @rng.below(3) {
    is_simple = depth == 3 or @rng.chance(0.5)
    parts.push(if is_simple { @access(index) } else { @compound(depth + 1, index) })
  }

  parts.join(" | ")
}

fn Writer.access(edit self, index: Str) -> Text {
  offset = if @rng.chance(0.5) { "{index}" } else { "{4 * @rng.below(4)}" }
  match @rng.below(if @has_loads and @rng.chance(0.2) { 7 } else { 4 }) {
    0 => "store [t+{offset}], r1"
    1 => "add r0, {offset}, {@rng.below(4)} | storeb [t+r0], 1"
    2 => "add r0, t, {offset} | call put, 1"
    3 => "load r0, [to_t] | store [r0+{offset}], 1"
    4 => "store [t+{offset}], 1 | add r0, t, {offset} | call get, 1"
    5 => "loadb r1, [t+{offset}]"
    else => "set r0, t | call get, 1"
  }
}

fn Writer.compound(edit self, depth: Int, index: Str) -> Text {
  (a, b, c) = ("l{@rng.next()}", "l{@rng.next()}", "l{@rng.next()}")
  match @rng.below(9) {
    0 => "in r1 | jz r1, {a} | {@statements(depth, index)} | {a}:"
    1 | 2 => """
      in r1 | jz r1, {a} | {@statements(depth, index)} | jump {b}
      {a}: | {@statements(depth, index)} | {b}:
      """
    // One arm is out of line, so it's reached by a jump back that isn't a loop.
    3 => """
      jump {b} | {a}: | {@statements(depth, index)} | jump {c}
      {b}: | in r1 | jz r1, {a} | {@statements(depth, index)} | {c}:
      """
    4 => "{a}: | {@statements(depth, index)} | in r1 | jnz r1, {a}"
    5 => "call {@helper(depth, index)}, 16"
    6 => """
      set r2, {@helper(depth, index)} | in r1 | jz r1, {a} | set r2, {@helper(depth, index)}
      {a}: | call r2, 16
      """
    else => @counted_loop(depth, a, b)
  }
}

// Adds a function that may return early, and gives its name.
fn Writer.helper(edit self, depth: Int, index: Str) -> Text {
  (name, first, second) = ("f{@rng.next()}", @statements(depth, index), @access(index))
  @helpers.add("| func {name} | {first} | in r1 | jz r1, on | ret | on: | {second}")
  name
}

fn Writer.counted_loop(edit self, depth: Int, top: Str, end: Str) -> Text {
  (at, low) = ("r{8 + depth}", 4 * @rng.below(3))
  high = low + 4 + 4 * @rng.below(4 - low / 4)
  body = @statements(depth, at)
  (start, step, test) = ("set {at}, {low}", "add {at}, {at}, 4", "lt r2, {at}, {high}")
  match @rng.below(4) {
    0 => "{start} | {top}: | {body} | {step} | {test} | jnz r2, {top}"
    1 => "{start} | {top}: | {test} | jz r2, {end} | {body} | {step} | jump {top} | {end}:"
    2 => "{start} | jump {end} | {top}: | {body} | {step} | {end}: | {test} | jnz r2, {top}"
    else => "set {at}, {high} | {top}: | sub {at}, {at}, 4 | {body} | jnz {at}, {top}"
  }
}

// A run so far. `stored` has a bit for each byte of `t`. What's in `t` never affects a run.
type Run {
  processor: Processor,
  stored: u32 = 0,
  has_loaded_unstored: Bool = false,
  is_finished: Bool = false,
}

// Tries both 0 and 1 at each `in`, on the emulator.
fn explore(code: Str) -> Setup {
  linked = samples.linked(["blank t {table_size} | pub func main | {code}"])
  (program, start) = (linked.program, Run { processor: Processor.at_start(linked.main) })
  var memory = Machine(program, []).memory
  runs = graph.reachable([start], run => {
    if run.is_finished { return [] }
    instruction = machine.fetch(program, run.processor.frame.site)
    List.filled_by(if instruction is :input(_) { 2 } else { 1 }, number => {
      var next = copy run, input = Deque.of([u32(number)])
      if instruction is :store(width, address, _) | :load(width, _, address)
          and run.processor.resolve(address).symbol == 0 {
        bytes = ((u32(1) << width.bytes) - 1) << run.processor.resolve(address).bits
        if instruction is :store(_, _, _) { next.stored |= bytes }
        if bytes & ~next.stored != 0 { next.has_loaded_unstored = true }
      }

      event = next.processor.step(program, edit memory, edit input) catch _ { panic("none faults") }
      next.is_finished = event is :finished
      next
    })
  })

  var sure_bytes = u32.max_value()
  for run in runs {
    if run.is_finished { sure_bytes &= run.stored }
  }

  Setup {
    code,
    sure_bytes,
    may_store: runs.any(run => run.stored != 0),
    may_load_unstored: runs.any(run => run.has_loaded_unstored),
  }
}

test "most setups are sure of some bytes, and not of all" {
  setups = List.filled_by(40, seed => Setup(seed))
  expect setups.count(setup => 0 < setup.sure_bytes < 0xffff) >= 25
}

test "many setups load just what they've stored, and many don't" {
  setups = List.filled_by(40, seed => Setup(seed, has_loads: true))
  expect 10 <= setups.count(setup => setup.may_load_unstored) <= 30
}
