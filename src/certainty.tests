import ./layouts
import ./linker { Linked }
import ./random_programs
import ./samples

fn tracking_all(program: Program, found: Analysis) -> Certainty {
  Certainty(program, found, Set.of(List.filled_by(program.symbols.size, id => SymbolId(id))))
}

fn check_summaries(linked: Linked, seed: u32) {
  recording = random_programs.record(linked.program, linked.main, seed)
  has_finished = recording.behavior.fault is none and not recording.is_cut_off()
  found = analysis.analyze(linked.program)
  var sure = tracking_all(linked.program, found)
  step_limit = if seed % 5 == 0 { 20 } else { shared_steps }
  for routine in 0..found.roots.size {
    summary = sure.within_steps(Routine(routine), step_limit).0
    needed = ByteSet.of(summary.needed)
    var made = ByteSet()
    for access in recording.accesses.filter(access => access.turn == routine) {
      Location { global, offset, width } = access.location
      span = Span { global, start: offset, end: offset + width.bytes }
      if access.is_write { made.add(span) }
      expect made.gaps(span).all(gap => needed.covers(gap))
    }

    expect not has_finished or summary.stored.all(span => made.covers(span))
  }
}

test "a real run makes each write that was called sure, and needs no unforeseen byte" (seed: u32) {
  random_programs.for_each(seed, check_summaries)
}

// The bytes of `t` that a routine is sure to store, as in "0..4 8..12".
fn stored(body: Str, step_limit: Int = shared_steps) -> Text {
  stored_by(with_table(body), step_limit)
}

fn with_table(body: Str) -> Program {
  samples.linked(["blank t 65536 | pub startup main | {body}"]).program
}

fn stored_by(program: Program, step_limit: Int = shared_steps) -> Text {
  found = analysis.analyze(program)
  var sure = Certainty(program, found, Set.of([SymbolId(0)]))
  sure.within_steps(0, step_limit).0.stored.map(span => "{span.start}..{span.end}").join(" ")
}

// Fills r1 bytes from r0 on.
const fill = "func fill | more: | store [r0+r2], 0 | add r2, r2, 4 | lt r3, r2, r1 | jnz r3, more"

test "a loop is sure of just the bytes that its constants take it to" {
  expect stored("set r0, t+8 | set r1, 60000 | call fill, 2 | {fill}") == "8..60008"
  expect stored("""
    more: | set r0, r5 | call put, 1 | add r5, r5, 4 | lt r2, r5, 60000 | jnz r2, more
    func put | store [t+r0], 0
    """)
    == "0..60000"
  expect stored("set r0, t | more: | storeb [r0], 1 | add r0, r0, 3 | eq r1, r0, t+9 | jz r1, more")
    == "0..1 3..4 6..7"
  expect stored(
    "call size | set r1, r0 | set r0, t | call fill, 2 | func size | set r0, 12 | {fill}"
  ) == "0..12"
}

test "a loop that may end at any turn is only sure of its first" {
  expect stored("set r0, t | in r1 | call fill, 2 | {fill}") == "0..4"
  expect stored("set r0, t | load r1, [n] | call fill, 2 | data n = 16 | {fill}") == "0..4"
  exit = each("jz r0, end", "jnz r0, on | ret | on:")
  expect stored("""
    more: | store [t+r1], 0 | in r0 | {exit} | add r1, r1, 4 | lt r2, r1, 16 | jnz r2, more | end:
    """)
    == "0..4"
}

test "a loop is sure of every turn, wherever it waits and however it's laid out" (seed: u32) {
  for own_seed in 10 * Int(seed)..10 * Int(seed) + 10 {
    program = with_table(layouts.waiting_loop(own_seed))
    expect stored_by(program) == "0..32"
    expect stored_by(layouts.shuffled(program, own_seed)) == "0..32"
  }
}

test "a check that would halt costs a loop nothing, and may read back the turn's store" {
  check = each("jz r3, bad", "jnz r3, good | load r0, [t+r1] | set r0, r1 | call halt, 1 | good:")
  program = with_table("""
    more: | store [t+r1], 0 | in r3 | {check} | add r1, r1, 4 | lt r2, r1, 65536 | jnz r2, more
    ret | bad: | load r0, [t+r1] | call halt, 1 | func halt | out r0 | stop: | jump stop
    """)
  expect stored_by(program) == "0..65536" and summaries(program, shared_steps)[0].needed == []
}

test "a wait may go round the loop, share its top with a third, or save its counter" {
  (body, test) = ("store [t+r0], 0 | add r0, r0, 4", "lt r2, r0, 16")
  wait = "wait: | in r3 | jnz r3, wait"
  expect stored(
    each(
      "{wait} | more: | {body} | {test} | jz r2, end | in r3 | jz r3, more | jump wait | end:",
      "{wait} | {body} | {test} | jnz r2, wait | set r0, 0 | in r3 | jnz r3, wait",
      """
        more: | in r3 | jnz r3, slow | {body} | {body} | {test} | jnz r2, more | ret
        slow: | set r9, r0 | call nap | set r0, r9 | jump more | func nap
        """,
    )
  ) == "0..16"
}

test "loops that nest too deep to tell apart are still followed by their constants" {
  var body = "set r1, 0 | more: | store [t+r1], 0 | add r1, r1, 4 | lt r2, r1, 16 | jnz r2, more"
  for depth in 0..40 { body = "top{depth}: | out 0 | {body} | jnz r9, top{depth}" }
  expect stored(body) == "0..16"
}

fn summaries(program: Program, step_limit: Int) -> List<Summary> {
  found = analysis.analyze(program)
  var sure = tracking_all(program, found)
  List.filled_by(found.roots.size, routine => sure.within_steps(Routine(routine), step_limit).0)
}

fn check_layout(linked: Linked, seed: u32) {
  limit = if seed % 5 == 0 { 0 } else { shared_steps }
  expect summaries(layouts.shuffled(linked.program, seed), limit)
    == summaries(linked.program, limit)
}

test "layout doesn't change what's sure, even of a routine that runs out of steps" (seed: u32) {
  random_programs.for_each(seed, check_layout)
}

test "layout doesn't change what's sure by changing which arguments are forgotten" {
  check_layout(random_programs.varied(159353), 159353)
}

test "a pointer that startup may change isn't a constant" {
  body = "load r0, [p] | set r1, 8 | call fill, 2 | {fill} | data p = t"
  expect stored(body) == "0..8"
  expect stored("{body} | startup other | store [p], t+8") == ""
}

test "a path that never returns doesn't count" {
  expect stored("in r0 | jz r0, bad | store [t], 1 | ret | bad: | call f | func f | a: | jump a")
    == "0..4"
}

test "a long delay or a recursion doesn't hide the loop that follows it" {
  delay = each("wait: | add r5, r5, 1 | jnz r5, wait", "call f")
  recursion = "func f | add r0, r0, 1 | in r1 | jz r1, end | call f, 1 | call f, 1 | end:"
  expect stored("{delay} | set r0, t | set r1, 16 | call fill, 2 | {fill} | {recursion}") == "0..16"
}

test "past its limits, a routine is still sure of the stores that nothing can skip" {
  body = "store [t+40], 1 | set r0, t | set r1, 16 | call fill, 2 | {fill}"
  expect stored(body, step_limit: 10) == "40..44"
  wrappers = List.filled_by(max_depth + 1, at => "call f{at} | func f{at}").join(" | ")
  expect stored("{wrappers} | {body}") == "40..44"
}

fn needs_a_value(body: Str) -> Bool {
  program = samples.linked(["blank t 16 | pub startup main | {body} | {fill}"]).program
  found = analysis.analyze(program)
  var sure = tracking_all(program, found)
  not sure.of(0).needed.is_empty()
}

test "a load at an unknown index needs a value, unless the whole global has been stored" {
  expect not needs_a_value("set r0, t | set r1, 16 | call fill, 2 | in r1 | load r0, [t+r1]")
  expect needs_a_value("set r0, t | set r1, 12 | call fill, 2 | in r1 | load r0, [t+r1]")
  expect needs_a_value("in r1 | store [t+r1], 1 | load r0, [t+r1]")
}

test "a recursion may read back what was stored before it" {
  recursion = "func f | in r1 | jz r1, end | call f | load r0, [t] | end:"
  expect not needs_a_value("store [t], 1 | call f | {recursion}")
  expect needs_a_value("storeb [t], 1 | call f | store [t], 1 | {recursion}")
}
