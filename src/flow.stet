// Ranks a function's instructions so that each comes after all that leads to it, apart from the
// jumps that go round a loop. That doesn't depend on how the code is laid out.

import graph { Graph }
import ./program { Instruction }

pub data Position {
  rank: Int = 0,
  is_label: Bool = false,
  loop_end: Int? = none,  // At a loop's head, this is the highest rank that leads back to it.
}

// There's a position for each instruction, and one for the function's end, which ranks last.
pub fn positions(code: [Instruction]) -> List<Position> {
  edges = Graph.filled_by(code.size + 1, (edit next, at) => {
    instruction = code.get(at) else return
    next.add_all(successors(instruction, at, code.size))
  })

  order = edges.postorder([code.size, 0]).reversed()
  var found = List.filled(code.size + 1, Position {})
  found[code.size].is_label = true
  for rank, at in order { found[at].rank = rank }
  for rank, at in order {
    for to in edges.successors(at) {
      if to != at + 1 { found[to].is_label = true }
      if found[to].rank <= rank { found[to].loop_end = rank }
    }
  }

  found
}

// The later one comes first, so that the ranks follow the code's own order where they can.
fn successors(instruction: Instruction, at: Int, end: Int) -> List<Int> {
  match instruction {
    :ret => [end]
    :jump(to) => [to]
    :branch(_, _, to) => [max(to, at + 1), min(to, at + 1)]
    else => [at + 1]
  }
}
