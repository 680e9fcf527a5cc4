// Finds a function's loops, and ranks its instructions so that each comes after all that leads to
// it, apart from the ways that begin a loop's next turn. It also finds the instructions that can't
// be skipped. Only the paths through the code matter, and not how it's laid out.

part proofs/flow

import graph { Components, Graph }
import ./program { Instruction, RegisterSet }

// Each level takes another pass over its code, so deeper loops aren't told apart.
const max_nesting = 32

// A loop's instructions have the ranks from `start` up to `end`. Its next turn ranks at `end`.
pub data Loop { start: Int, end: Int }

// Whether this is inside the other loop, or comes after it.
pub fn Loop.follows(self, other: Loop) -> Bool { (other.start, @end) < (@start, other.end) }

// Where control goes, once it has followed any jumps.
pub data Way { to: u32, around: Loop? = none }

pub data Position {
  // A branch takes the first on zero, and else the second. A way that can only halt is none.
  ways: [Way?; 2] = [none, none],
  rank: Int = 0,
  is_join: Bool = false,
  may_return: Bool = false,
}

// There's a position for each instruction, and one for the function's end, which ranks last.
// `halts` has the calls that never return.
pub fn positions(code: [Instruction], halts: [u32]) -> List<Position> {
  var found = with_ways(code, halts)
  edges = graph_of(found)
  is_reached = edges.reached([0])
  sources = edges.filter_edges((from, _) => is_reached[from]).reversed()
  for at, may_return in sources.reached([code.size]) {
    found[at].may_return = may_return
    found[at].is_join = sources.successors(at).size > 1 or at == code.size
  }

  var ranker = Ranker { code, sources, positions: found }
  ranker.rank(edges.reachable([0]), 0)
  ranker.positions[code.size].rank = ranker.next_rank
  take ranker.positions
}

// Says of each instruction whether every path from the start to the end passes through it.
//
// This searches from the start, and always goes on from the position that's furthest from the end.
// So it only goes past an unskippable instruction when no other position is left to try.
pub fn unskippable(code: [Instruction], halts: [u32]) -> List<Bool> {
  // There's an answer for each instruction, and no path to the end avoids one that's marked.
  claim result.size == code.size
  claim every at in 0..code.size {
    if result[at] { is_on_every_path(code, halts, at) }
  }

  var is_halt = List.filled(code.size, false)
  for index, at in halts {
    invariant every other in 0..code.size {
      is_halt[other] == halts[..index].any(halt => halt == other)
    }

    is_halt[at] = true
  }

  var found = List.filled(code.size, false), search = Search(remoteness_of(code, is_halt))
  search.visit(0)
  loop {
    // Each path to the end crosses the frontier, so a position that's alone there is on them all.
    invariant search.cuts_off_end(code, halts)
    invariant every done in 0..code.size {
      if found[done] { is_on_every_path(code, halts, done) }
    }

    proof paths_cross(code, halts, search)

    // If no path reaches the end, none avoids anything.
    at = search.next() else return List.filled(code.size, true)
    if at == code.size { return found }
    found[at] = search.frontier.is_empty()
    if is_halt[at] { continue }
    (first, second) = successors(code, at)
    search.visit(first)
    search.visit(second)
  }
}

// The frontier has the positions that have been seen, and that the search has yet to go on from.
type Search { remoteness: List<Int>, is_seen: List<Bool>, frontier: Heap<Size> = Heap() }

fn Search.new(take remoteness: List<Int>) -> Search {
  claim every at: Size { not result.has_seen(at) }

  Search { is_seen: List.filled(remoteness.size, false), remoteness }
}

fn Search.visit(edit self, at: Size) {
  claim every other: Size {
    @has_seen(other) == ((old self).has_seen(other) or other == at)
  }

  claim every other: Size { @is_past(other) == (old self).is_past(other) }

  if @is_seen[at] { return }
  @is_seen[at] = true
  remoteness = @remoteness
  @frontier.push(at, (a, b) => remoteness[a] > remoteness[b])
}

fn Search.next(edit self) -> Size? {
  claim every other: Size { @has_seen(other) == (old self).has_seen(other) }
  claim every other: Size {
    if (old self).is_at(other) { result == other or @is_at(other) }
  }

  claim if result is none {
    every other: Size { not (old self).is_at(other) }
  }

  remoteness = @remoteness
  @frontier.pop((a, b) => remoteness[a] > remoteness[b])
}

// The two are the same unless the instruction is a branch.
fn successors(code: [Instruction], at: Size) -> (Size, Size) {
  match code[at] {
    :ret => (code.size, code.size)
    :jump(to) => (to, to)
    :branch(_, _, to) => (to, at + 1)
    else => (at + 1, at + 1)
  }
}

// Numbers the positions by their distance from the end. Those that can't reach it get the highest.
fn remoteness_of(code: [Instruction], is_halt: [Bool]) -> List<Int> {
  sources = Graph
    .filled_by(code.size + 1, (edit next, at) => {
      if at == code.size or is_halt[at] { return }
      (first, second) = successors(code, at)
      next.add(first)
      if second != first { next.add(second) }
    })
    .reversed()

  var found = List.filled(code.size + 1, Int.max_value())
  for index, at in sources.reachable([code.size]) { found[at] = index }
  found
}

fn with_ways(code: [Instruction], halts: [u32]) -> List<Position> {
  claim result.size == code.size + 1

  ways = ways_past_jumps(code)
  var found = List.filled(code.size + 1, Position {})
  for at, instruction in code {
    found[at].ways = match instruction {
      :ret | :jump(_) => [ways[at], none]
      :branch(true, _, to) => [ways[to], ways[at + 1]]
      :branch(false, _, to) => [ways[at + 1], ways[to]]
      else => [ways[at + 1], none]
    }
  }

  for at in halts { found[at].ways = [none, none] }
  found
}

// Where going to each position leads, or none if that's a ring of jumps.
fn ways_past_jumps(code: [Instruction]) -> List<Way?> {
  jumps = Graph.filled_by(code.size + 1, (edit next, at) => {
    if code.get(at) is some(:jump(to)) { next.add(to) }
    if code.get(at) is some(:ret) { next.add(code.size) }
  })

  var ways: List<Way?> = List.filled(code.size + 1, none)
  for at in jumps.postorder(List.filled_by(code.size + 1, each => Int(each))) {
    ways[at] = if jumps.successors(at) is [to] { ways[to] } else { Way { to: at } }
  }

  ways
}

fn graph_of(all: [Position]) -> Graph {
  claim result.node_count == all.size

  Graph.of(
    all,
    (edit next, position) => for way in position.ways {
      if way is some(open) { next.add(open.to) }
    },
  )
}

// Some of a function's positions. `edges` joins their indexes, by the ways that begin no turn yet.
type Part { members: List<u32>, indexes: Map<u32, Int>, edges: Graph }

fn Part.select(self, keep: fn(Int, u32) -> Bool) -> List<Int> {
  @indexes.filter_map((at, index) => if keep(index, at) { index } else { none })
}

type Ranker {
  code: [Instruction],
  sources: Graph,  // leads from each position to those that come just before it
  positions: List<Position>,
  next_rank: Int = 0,
}

fn Ranker.part(self, members: [u32]) -> Part {
  var indexes = Map<u32, Int>()
  for index, at in members { indexes[at] = index }
  edges = Graph.of(
    members,
    (edit next, at) => for way in @positions[at].ways {
      if way is some(Way { to, around: none }) and indexes.get(to) is some(index) {
        next.add(index)
      }
    },
  )

  Part { members, indexes, edges }
}

// Positions that all lead to each other are a loop. Those that still do, once the ways to its next
// turn are left out, are the loops inside it.
fn Ranker.rank(edit self, members: [u32], depth: Int) {
  edges = @part(members).edges
  groups = edges.strongly_connected_components()
  for group in in_order(edges, groups) {
    first = groups.members(group)[0]
    if edges.is_on_cycle(groups, first) {
      @rank_loop(@part(groups.members(group).map(index => members[index])), depth)
    } else {
      @positions[members[first]].rank = @next_rank
    }

    @next_rank += 1
  }
}

// Each group comes after all that lead to it. A branch's shorter arm goes first, so that few paths
// are under way at once.
fn in_order(edges: Graph, groups: Components) -> List<u32> {
  var between = Graph(), heights = List<Int>()
  for group in 0..groups.count {
    var next = List<Int>()
    for member in groups.members(group) {
      for to in edges.successors(member) {
        if groups.labels[to] != group { next.push(groups.labels[to]) }
      }
    }

    next.sort_by(other => -heights[other])
    heights.push(if next is [tallest, ..] { heights[tallest] + 1 } else { 0 })
    between.add_all(next)
    between.end_node()
  }

  between.postorder(List.filled_by(groups.count, at => groups.count - 1 - at)).reversed()
}

fn Ranker.rank_loop(edit self, body: Part, depth: Int) {
  (start, turns) = (@next_rank, @turns(body, depth))
  @mark(turns, Loop { start, end: start })  // Its end isn't known until its inside is ranked.
  @rank(body.members, depth + 1)
  @mark(turns, Loop { start, end: @next_rank })
}

fn Ranker.mark(edit self, turns: [(u32, u32)], around: Loop) {
  for (from, to) in turns {
    for edit way in @positions[from].ways {
      if way?.to == to { way = Way { to, around } }
    }
  }
}

// The ways that begin a loop's next turn. Going round without stepping the counter is a wait, and
// is left to be an inner loop. Otherwise it would meet the next turn, and the counter would be
// lost.
fn Ranker.turns(self, body: Part, depth: Int) -> List<(u32, u32)> {
  if depth == max_nesting { return body.ways_where((_, _) => true) }
  entries = body.select((_, at) => {
    at == 0 or @sources.successors(at).any(source => not body.indexes.has(source))
  })

  exits = body.select((_, at) => @is_exit(body, at))
  steps = @counter_steps(body, entries, exits)
  if steps is [only] { return body.ways_where((from, _) => from == only) }

  // Paths may differ in how many steps they take, so a turn is a return to the loop's top after any
  // number of them. The top is all that lies between entries with no step on the way. With no
  // counter, a test for the loop's end stands in for a step.
  var is_step = List.filled(body.members.size, exits.is_empty())
  for index in if steps.is_empty() { exits } else { steps } { is_step[index] = true }

  // allow(slow-guard): Checking that the entries are in the graph costs less than the search.
  is_early = body.edges.reached_along(entries, (from, _) => not is_step[from])
  is_top =
    body.edges.reversed().reached_along(entries, (_, from) => is_early[from] and not is_step[from])
  body.ways_where((from, to) => is_top[to] and (is_step[from] or not is_top[from]))
}

fn Part.ways_where(self, keep: fn(Int, Int) -> Bool) -> List<(u32, u32)> {
  var found = List<(u32, u32)>()
  for from, at in @members {
    for to in @edges.successors(from) {
      if keep(from, to) { found.push((at, @members[to])) }
    }
  }

  found
}

// A check that halts if it fails isn't one.
fn Ranker.is_exit(self, body: Part, at: u32) -> Bool {
  @positions[at].ways.any(way => {
    way is some(open)
      and not body.indexes.has(open.to)
      and @positions[open.to].may_return == @positions[at].may_return
  })
}

// A counter is a register that a loop is entered with, and that decides when it ends. A `set` may
// only be restoring one after a call, so it's a step only if there's no other kind.
fn Ranker.counter_steps(self, body: Part, entries: [Int], exits: [Int]) -> List<Int> {
  // The registers that the exits depend on, on each side of each instruction.
  var before: List<RegisterSet> = List.filled(body.members.size, 0)
  var after = copy before, stale = copy exits
  for index in exits { before[index] = @code[body.members[index]].registers_read() }
  sources = body.edges.reversed()
  while stale.pop() is some(index) {
    for source in sources.successors(index) {
      if before[index] & ~after[source] == 0 { continue }
      instruction = @code[body.members[source]]
      written = instruction.registers_written()
      after[source] |= before[index]
      before[source] |= after[source] & ~written
      if after[source] & written != 0 { before[source] |= instruction.registers_read() }
      stale.push(source)
    }
  }

  var counters: RegisterSet = 0
  for index in entries { counters |= before[index] }
  steps = body.select((index, at) => @code[at].registers_written() & after[index] & counters != 0)
  computed = steps.filter(index => @code[body.members[index]] is not :set(_, _))
  if computed.is_empty() { steps } else { computed }
}
