// Counts the turns of the loops in one call, and decides when to stop running them one by one. From
// then on a loop's turns are merged, so it's sure of no more bytes. Times are counts of steps.

import ./flow { Loop, Position }
import ./routes { Route }

// A loop that takes more steps than these, in all or since it set a new byte, is treated from
// then on as one that may end at any turn.
const max_loop_steps = 10_000_000
const max_idle_steps = 10_000

pub type Turns {
  loops: List<Progress> = [],  // Each follows the one before.
  last_set: Int = 0,           // when the call last stored to bytes that it hadn't needed
}

// A loop that's being run.
type Progress {
  around: Loop,
  entered: Int,
  last_turn: Int,
  last_gain: Int,   // when a turn last set a new byte
  byte_count: Int,  // how much had been stored at the last turn
  // Once the turns aren't run one by one, this has them merged, by where they begin.
  any_turn: Map<u32, Route> = Map(),
}

pub fn Turns.new() -> Turns { Turns {} }

pub fn Turns.note_set(edit self, now: Int) { @last_set = now }

// Lets the routes that have come round a loop go on, apart from those with nothing new to run.
// They have all stored `common_bytes` more than they list.
pub fn Turns.begin(
  edit self,
  around: Loop,
  edit pending: List<Route>,
  positions: [Position],
  common_bytes: Int,
  now: Int,
) {
  merges_turns = @count(around, pending, common_bytes, now)
  edit current = @loops.last() else panic("the turn was counted")
  for index in reverse 0..pending.size {
    edit route = pending[index]
    if route.around != around { continue }
    route.around = none
    route.priority = positions[route.at].rank
    if merges_turns and not current.merge_turn(edit route) { _ = pending.swap_remove(index) }
  }
}

// Leaves the loop last in `loops`, and returns whether its turns are merged from now on.
fn Turns.count(edit self, around: Loop, pending: [Route], common_bytes: Int, now: Int) -> Bool {
  var byte_count = Int.max_value()
  for route in pending {
    if route.around != around { continue }
    byte_count = min(byte_count, common_bytes + route.stored.byte_count)
  }

  while @loops.last() is some(other) and other.around.follows(around) { _ = @loops.pop() }
  if @loops.last()?.around != around {
    last_turn = @loops.last()?.last_turn else 0  // It has been entered just once since then.
    @loops.push(Progress { around, entered: now, last_turn, last_gain: now, byte_count })
  }

  edit current = @loops.last() else panic("the loop is listed")
  if byte_count > current.byte_count and @last_set > current.last_turn { current.last_gain = now }
  may_have_ended = pending.any(other => {
    other.around != around and other.sender >= around.start and other.arrived > current.last_turn
  })

  is_too_long = now - current.entered > max_loop_steps or now - current.last_gain > max_idle_steps
  current.last_turn = now
  current.byte_count = byte_count
  not current.any_turn.is_empty() or may_have_ended or is_too_long
}

// Makes a route stand for the earlier turns too, and returns whether it differs from them.
fn Progress.merge_turn(edit self, edit route: Route) -> Bool {
  if @any_turn.get(route.at) is some(earlier) {
    route.merge(earlier)
    if route.registers == earlier.registers
        and route.stored.byte_count == earlier.stored.byte_count {
      return false
    }
  }

  @any_turn[route.at] = route
  true
}
