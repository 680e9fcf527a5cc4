import ./samples

// Runs a main with this body.
fn printed(body: Str, input: [u32] = []) -> List<u32> {
  linked = samples.linked(["blank x 8 | pub func main | {body}"])
  var machine = Machine(linked.program, input), output = List<u32>()
  machine.run(linked.program, linked.main, number => output.push(number))
  output
}

test "a program can read input, loop and branch" {
  expect printed("in r1 | again: | out r1 | sub r1, r1, 1 | jnz r1, again", [3]) == [3, 2, 1]
  expect printed("set r1, x | jz r1, end | out 1 | jump end | out 2 | end:") == [1]
}

test "memory starts as zeros, and is little-endian" {
  expect printed("load r1, [x+4] | out r1") == [0]
  expect printed(
    "store [x], 0x0201 | storeb [x+3], 0x1ff | load r1, [x] | loadb r2, [x+1] | out r1 | out r2"
  ) == [0xff00_0201, 2]
}

test "an address survives in memory until one of its bytes is stored" {
  expect printed("store [x], x+4 | store [x+4], 9 | load r1, [x] | load r1, [r1] | out r1") == [9]
  expect printed("store [x], x+4 | storeb [x+3], 0 | load r1, [x] | load r1, [r1]") fails Crash {
    fault: :not_a_global,
    ..,
  }
}

test "a callee gets just its arguments, and changes just r0" {
  expect printed("""
    set r0, 5 | set r1, 6 | set r2, f | call r2, 1 | out r0 | out r1
    func f | out r0 | out r1 | set r0, 7 | set r1, 8 | ret | out 99
    """)
    == [5, 0, 7, 6]
}

test "each kind of fault stops the machine" {
  expect printed("out 1 | load r0, [0]") fails Crash {
    fault: :not_a_global,
    site: Site { function: 1, at: 1 },
  }

  expect printed("load r0, [main]") fails Crash { fault: :not_a_global, .. }
  expect printed("loadb r0, [x+{each(8, -1)}]") fails Crash { fault: :out_of_bounds, .. }
  expect printed("store [x+2], 1") fails Crash { fault: :misaligned, .. }
  expect printed("call {each("x", "1", "main+1")}") fails Crash { fault: :not_a_function, .. }
  expect printed("call main") fails Crash { fault: :too_deep, .. }
  expect printed("in r0") fails Crash { fault: :no_input, .. }
}

// How a program in which s trusts x ends.
fn ending(source: Str) -> Text {
  image = samples.checked("{source} | pub func main | call s")
  var machine = Machine(image, [])
  {
    machine.start_up(image, _ => {})
    machine.run(image, u32(image.symbols.size - 1), _ => {})
  } catch BrokenPromise(broken) {
    return "{image.symbols[broken.site.function].name}: {broken.offset} {broken.gap}"
  }

  "kept"
}

test "a routine that trusts a global faults on a load of any unfilled byte, calls included" {
  expect ending("startup s | load r0, [x+4]") == "s: 4 4"
  expect ending("startup s | storeb [x+4], 1 | call f | func f | load r0, [x+4]") == "f: 4 5"
  expect ending("startup s | loadb r0, [x+10] | load r0, [x+8]") == "s: 8 11"
  expect ending("startup s | loadb r0, [x+1] | startup t | store [x], 1") == "s: 1 1"
  expect ending("startup s | load r0, [x+12]") fails Crash { fault: :out_of_bounds, .. }
}

test "any routine's store fills a byte, even with a zero" {
  expect ending("startup t | store [x], 0 | startup s | load r0, [x]") == "kept"
  expect ending("startup s | storeb [x+11], 0 | load r0, [x+8]") == "kept"
}

test "no other global or turn is checked, and nor is main" {
  expect ending("blank y 4 | startup s | load r0, [y] | startup t | load r0, [x]") == "kept"
  later_calls_load =
    "blank y 4 | startup s | load r0, [y] | store [y], 1 | jz r0, end | load r0, [x]"
  expect ending("{later_calls_load} | end: | startup t | call s") == "kept"
}
