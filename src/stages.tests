import ./machine
import ./samples

fn ends_of(body: Str) -> List<Int> {
  ends(machine.code_of(samples.linked(["pub func main | {body}"]).program, 0))
}

test "straight code has a stage for each instruction" {
  expect ends_of("") == []
  expect ends_of("out 1 | call main | ret") == [1, 2, 3]
}

test "a loop, a conditional and all that follows an early return are one stage each" {
  expect ends_of("out 1 | more: | in r0 | jnz r0, more | out 2") == [1, 3, 4]
  expect ends_of("jz r0, no | out 1 | jump end | no: | out 2 | end: | out 3") == [4, 5]
  expect ends_of("out 1 | jz r0, on | ret | on: | out 2 | out 3") == [1, 5]
}
