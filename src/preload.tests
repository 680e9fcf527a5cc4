import ./listing
import ./binary
import ./random_programs
import ./samples

// Preloads in link order, and lists the image's routines after the global x, on one line.
fn after(source: Str) -> Text {
  linked = samples.linked(["pub func main | blank x 16 | {source}"])
  order = List.filled_by(linked.program.startup.size, at => Routine(at))
  image = preload(linked, analysis.analyze(linked.program), order).image
  text = listing.program_text(image)
  text.lines()[1..].map(line => line.trim()).join(" | ")
}

fn is_left_alone(source: Str) -> Bool { after(source) == "blank x 16 | {source}" }

test "numbers, bytes and addresses become data, and the routine leaves the startup list" {
  expect after("startup s | set r1, x | store [r1], 5 | storeb [r1+5], 1 | store [x+8], r1 | ret")
    == "data x 16 = 5, 256, x | func s"
  expect after("startup s | store [x], 5 | store [x], 0") == "data x 16 | func s"
}

test "loops, calls and values from earlier routines become data" {
  expect after(
    "startup s | more: | store [x+r1], r1 | add r1, r1, 4 | lt r2, r1, 16 | jnz r2, more"
  ) == "data x 16 = 0, 4, 8, 12 | func s"
  expect after(
    "startup s | store [x], 3 | startup t | load r0, [x] | call f, 1 | func f | store [x+4], r0"
  ) == "data x 16 = 3, 3 | func s | func t | func f | store [x+4], r0"
}

test "a store moves ahead of code that can't see it" {
  expect after("startup s | in r0 | storeb [x], r0 | storeb [x+1], 1 | out r0")
    == "data x 16 = 256 | startup s | in r0 | storeb [x], r0 | out r0"
}

test "a store stays behind code that may read or write its bytes" {
  expect is_left_alone("startup s | call f | store [x], 1 | func f | loadb r0, [x+3] | out r0")
  expect is_left_alone("startup s | in r0 | store [x], r0 | startup t | storeb [x+2], 1")
  expect is_left_alone("startup s | in r0 | load r0, [x+r0] | store [x+12], 1")
  expect is_left_alone(
    "data p 4 = x | startup s | call f | store [x], 1 | func f | load r0, [p] | load r0, [r0] | out r0"
  )
}

test "a read that comes first keeps the old value" {
  expect after("startup s | load r1, [x] | store [x], 9 | out r1")
    == "data x 16 = 9 | startup s | set r1, 0 | out r1"
}

test "what depends on input, faults or doesn't end is kept" {
  expect is_left_alone("startup s | in r0 | jz r0, L3 | store [x], 1 | L3:")
  expect is_left_alone("startup s | in r0 | store [x], r0 | load r1, [x] | store [x+4], r1")
  expect is_left_alone("startup s | store [x+16], 1")
  expect is_left_alone("startup s | L0: | store [x], 1 | jump L0")
}

test "a stage that's given up leaves no trace" {
  expect after(
    "startup s | store [x], x | call f | func f | storeb [x], 1 | store [x+4], 2 | out 0"
  ) == "data x 16 = x | startup s | call f | func f | storeb [x], 1 | store [x+4], 2 | out 0"
}

test "the remainder gets its registers, and its jumps are moved" {
  expect after("startup s | set r3, 1 | set r1, 7 | in r0 | jz r0, end | set r1, 8 | end: | out r1")
    == "blank x 16 | startup s | in r0 | set r1, 7 | jz r0, L4 | set r1, 8 | L4: | out r1"
}

test "a routine that can be called again keeps its stores" {
  user = each("func f | call s", "data p 4 = s")
  expect after("{user} | startup s | store [x], 1 | out 2")
    == "data x 16 = 1 | {user} | func s | store [x], 1 | out 2 | startup s.rest | out 2"
}

test "main keeps its stores if it's a startup routine too" {
  linked = samples.linked(["pub startup main | store [x], 1 | blank x 4"])
  image = preload(linked, analysis.analyze(linked.program), [0]).image
  expect image.startup.is_empty() and image.symbols[0] == linked.program.symbols[0]
}

fn check_unobservable(linked: Linked, seed: u32) {
  order = random_programs.shuffled_order(linked, seed)
  image = preload(linked, analysis.analyze(linked.program), order).image
  for input_seed in 0..3 {
    plain = random_programs.record(linked.program.in_order(order), linked.main, input_seed)
    preloaded = random_programs.record(image, linked.main, input_seed)
    if plain.is_cut_off() {
      // The preloaded program has less to do, so it gets at least as far.
      expect preloaded.behavior.output.first_items(plain.behavior.output.size)
        == plain.behavior.output
      continue
    }

    expect preloaded.behavior == plain.behavior
    expect preloaded.startup_steps <= plain.startup_steps
  }
}

test "preloading can't be observed and adds no work, whatever the order" (seed: u32) {
  random_programs.for_each(seed, check_unobservable)
}

test "a word that's stored twice in a stage that's given up gets its first value back" {
  expect after("startup s | store [x], 7 | call f | func f | store [x], 1 | store [x], 2 | out 0")
    .starts_with("data x 16 = 7 |")
}

test "a call is kept if any argument comes from run time" {
  expect is_left_alone("startup s | in r2 | call f, 3 | func f | store [x], r2")
}

test "a read holds back a later store even if the analysis finds it last" {
  expect after("""
    startup s | more: | jz r2, first | load r0, [x] | out r0
    first: | set r2, 1 | in r1 | jnz r1, more | store [x], 1
    """)
    .starts_with("blank x 16 |")
}

test "a routine that can be called again doesn't repeat a last store that was preloaded" {
  source = "data p = s | startup s | out 1 | store [x], 1 | startup t | store [x], 2"
  check_unobservable(samples.linked(["pub func main | blank x 4 | {source}"]), 0)
}

test "a stage doesn't end when a recursive call of its routine gets to the same place" {
  source = "startup s | load r1, [x] | store [x], 1 | jnz r1, on | call s | on: | out r1"
  check_unobservable(samples.linked(["pub func main | blank x 4 | {source}"]), 0)
}

// Preloads a program in which s trusts x, and lists x and what's checked.
fn after_trusting(source: Str) -> Text {
  checked = samples.checked("pub func main | {source}")
  linked = samples.linked(["blank x 12 | pub func main | {source}"])
  order = List.filled_by(checked.startup.size, at => Routine(at))
  image = preload(linked, analysis.analyze(linked.program), order, checked.checks).image
  lines = [listing.program_text(image).lines()[0]] + listing.checks_text(image).lines()
  lines.join(" ").replace("; filled from the start:", ";").replace("checked while ", "")
}

test "setup that keeps its promise becomes data, and needs no check" {
  expect after_trusting("startup t | store [x], 5 | startup s | load r0, [x] | store [x+4], r0")
    == "data x 12 = 5, 5"
  expect after_trusting("startup s | call f | func f | store [x], 5 | load r0, [x]")
    == "data x 12 = 5"
}

test "a preloaded zero fills its bytes, and what's left of a routine is checked" {
  expect after_trusting("data p = s | startup s | storeb [x+1], 0 | in r0 | loadb r0, [x+r0]")
    == "data x 12 ; s.rest starts up: s trusts x ; x, bytes 1 to 1 ; x, bytes 8 to 10"
}

test "a broken promise is left for run time, and nothing fills its bytes early" {
  source = each(
    "startup s | load r0, [x] | startup t | store [x], 5",
    "startup s | call f | func f | store [x+4], 5 | load r0, [x]",
  )
  expect after_trusting(source) == "blank x 12 ; s starts up: s trusts x ; x, bytes 8 to 10"
}

fn check_promises_alike(linked: Linked, seed: u32) {
  order = random_programs.shuffled_order(linked, seed)
  checks = random_programs.any_checks(linked.program, seed)
  plain = linked.program.in_order(order, checks)
  image = preload(linked, analysis.analyze(linked.program), order, checks).image
  expect binary.decode(binary.encode(:image, image)).program == image
  recording = random_programs.record(plain, linked.main, seed)
  if recording.is_cut_off() { return }
  (behavior, breach) = random_programs.run_checked(plain, linked.main, seed)
  expect breach == recording.first_breach(plain)
  expect breach is not none or behavior == recording.behavior
  expect random_programs.run_checked(image, linked.main, seed) == (behavior, breach)
}

test "a run faults just at the first broken promise, with or without preloading" (seed: u32) {
  random_programs.for_each(seed, check_promises_alike)
}
