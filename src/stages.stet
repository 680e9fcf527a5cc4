// Cuts a routine into stages that run one after another, once each. A stage is a single
// instruction, or a whole loop or conditional.

import ./program { Instruction }

// Returns the position at which each stage ends.
pub fn ends(code: [Instruction]) -> List<Int> {
  // Control never skips over a stage's end, or comes back across it.
  claim every end in result {
    every at in 0..code.size {
      match code[at] {
        :jump(to) | :branch(_, _, to) => if at < end { to <= end } else { to >= end }
        :ret => at >= end or end == code.size
        else => true
      }
    }
  }

  // The stage that has an instruction goes at least as far as its reach.
  var reach = List.filled(code.size, 0)
  for at in 0..code.size {
    invariant every done in 0..at { is_spanned(code, reach, done) }

    to = destination(code, at)
    first = min(at, to)
    reach[first] = max(reach[first], max(at + 1, to))
  }

  var found = List<Int>(), furthest = 0
  for at in 0..code.size {
    invariant every done in 0..at { reach[done] <= furthest }

    furthest = max(furthest, reach[at])
    if furthest <= at + 1 { found.push(at + 1) }
  }

  found
}

spec fn is_spanned(code: [Instruction], reach: [Int], at: Int) -> Bool {
  to = destination(code, at)
  reach[min(at, to)] >= max(at + 1, to)
}

// Where an instruction may jump to, or else the next position. Returning is a jump to the end.
fn destination(code: [Instruction], at: Size) -> Size {
  if code[at] is :ret { return code.size }
  if code[at].target() is some(target) { target } else { at + 1 }
}
