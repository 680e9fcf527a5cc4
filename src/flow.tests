import random
import ./machine
import ./random_programs
import ./samples

fn positions_of(body: Str) -> List<Position> {
  positions(machine.code_of(samples.linked(["pub func main | {body}"]).program, 0), [])
}

// Each instruction after which a turn begins, with that loop.
fn turns_of(body: Str) -> List<(Int, Loop)> {
  var turns = List<(Int, Loop)>()
  for at, position in positions_of(body) {
    for way in position.ways {
      if way?.around is some(around) { turns.push((at, around)) }
    }
  }

  turns
}

test "an arm that's out of line ranks before the place where it rejoins, and isn't a loop" {
  body = "jz r0, cold | back: | out 2 | ret | cold: | out 1 | jump back"
  expect [0, 3, 1].map(at => positions_of(body)[at].rank) == [0, 1, 2]
  expect turns_of(body) == []
}

test "with no counter, a turn begins where the loop is entered, after all of its ways round" {
  both = Loop { start: 0, end: 2 }
  expect turns_of("jump test | more: | out 1 | test: | jnz r0, more")
    == [(1, Loop { start: 1, end: 3 })]
  expect turns_of("more: | jz r0, more | jz r1, more | out 1")
    == [(0, Loop { start: 0, end: 1 }), (1, Loop { start: 0, end: 3 })]
  expect turns_of("more: | jz r0, more | out 1 | jump more") == [(0, both), (1, both)]
}

test "a turn begins at the counter's step, and a wait at the top is a loop inside it" {
  expect turns_of("more: | in r0 | jz r0, more | sub r1, r1, 1 | jnz r1, more")
    == [(1, Loop { start: 1, end: 3 }), (2, Loop { start: 0, end: 5 })]
}

fn check_unskippable(code: [Instruction], halts: [u32]) {
  answers = unskippable(code, halts)
  expect answers.size == code.size
  for avoided, is_unskippable in answers {
    reached = graph.reachable([0], at => match code.get(at) {
      _ if at == avoided or halts.any(halt => halt == at) => []
      none => []
      some(:ret) => [code.size]
      some(:jump(to)) => [to]
      some(:branch(_, _, to)) => [to, at + 1]
      else => [at + 1]
    })

    expect is_unskippable != reached.has(code.size)
  }
}

test "an instruction is unskippable just if no path to the end avoids it" (seed: u32) {
  var rng = random.new(seed)
  for symbol in random_programs.damaged(seed).program.symbols {
    code = symbol.code() else continue
    calls = List.filled_by(code.size, at => u32(at)).filter(at => code[at] is :call(_, _))
    check_unskippable(code, [])
    check_unskippable(code, calls.filter(_ => rng.chance(0.5)))
  }
}

test "a store is unskippable if the only way round it halts" {
  source = "pub func main | jz r0, bad | store [x], 1 | ret | bad: | call main | blank x 4"
  code = machine.code_of(samples.linked([source]).program, 0)
  expect unskippable(code, []) == [true, false, false, false]
  expect unskippable(code, [3]) == [true, true, true, false]
}
