// Lays code out in other ways, and draws loops that wait.

import random { Rng }
import ./program { Instruction, Program }

// The same program, with each function cut into blocks that come in any order.
pub fn shuffled(take program: Program, seed: Int) -> Program {
  var rng = random.stream(seed, 6)
  for edit symbol in program.symbols {
    code = symbol.code() else continue
    symbol.definition = :function(shuffled_code(code, edit rng))
  }

  program
}

fn shuffled_code(code: [Instruction], edit rng: Rng) -> List<Instruction> {
  var blocks = List<(Int, Int)>()
  for end in 1..=code.size {
    if end == code.size or rng.chance(0.4) { blocks.push((blocks.last()?.1 else 0, end)) }
  }

  rng.shuffle(edit blocks)
  var moved: List<Instruction> = [:jump(0)], new_positions = List.filled(code.size + 1, u32(0))
  for (start, end) in blocks {
    for at in start..end {
      new_positions[at] = u32(moved.size)
      if code[at] is :branch(if_zero, tested, target) and rng.chance(0.5) {
        moved.extend([:branch(not if_zero, tested, u32(at + 1)), :jump(target)])
      } else {
        moved.push(code[at])
      }
    }

    moved.push(:jump(u32(end)))
  }

  new_positions[code.size] = u32(moved.size)
  moved.map(each => if each.target() is some(to) {
    each.with_target(new_positions[to])
  } else {
    each
  })
}

// A routine's body, and its helpers. Every path to its end stores all 32 bytes of `t`.
pub fn waiting_loop(seed: Int) -> Text {
  var rng = random.new(seed)
  steps = [
    "add r1, r1, 4",
    "add r4, r1, 4 | set r1, r4",
    "set r0, r1 | call next, 1 | set r1, r0",
    "in r3 | jz r3, other | add r1, r1, 4 | jump on | other: | add r1, r1, 3 | add r1, r1, 1 | on:",
  ]
  (store, step, test) = ("store [t+r1], 0", steps[rng.below(4)], "lt r2, r1, 32 | jz r2, end")
  parts = if rng.chance(0.5) { [test, "out 0", store, step] } else { ["out 0", store, step, test] }
  stepped = (parts.find(step) else panic("it has a step")) + 1
  var code = if rng.chance(0.3) { "in r3 | jz r3, p1" } else { "" }
  for at, part in parts {
    code.add("| p{at}:")
    while rng.chance(0.5) {
      // A wait may go back to any part, so long as it doesn't repeat the step.
      first = if at < stepped { 0 } else { stepped }
      (own, earlier) = ("w{rng.next()}", "p{first + rng.below(at + 1 - first)}")
      delays = ["", "call nap", "add r5, r5, 1 | set r0, r5 | call nap, 1", "call halt | ret"]
      code.add("| {own}: | in r3 | jz r3, {own}.done | {delays[rng.below(4)]}")
      code.add("| jump {if rng.chance(0.5) { own } else { earlier }} | {own}.done:")
    }

    code.add("| {part}")
  }

  "{code} | jump p0 | end: | func nap | func next | add r0, r0, 4 | func halt | stop: | jump stop"
}
