import ./machine
import ./samples

fn positions_of(body: Str) -> List<Position> {
  positions(machine.code_of(samples.linked(["pub func main | {body}"]).program, 0))
}

test "an arm that's out of line ranks before the place where it rejoins, and isn't a loop" {
  found = positions_of("jz r0, cold | back: | ret | cold: | out 1 | jump back")
  expect found.map(each => each.rank) == [0, 3, 1, 2, 4]
  expect found.all(each => each.loop_end is none)
}

test "a loop's head is where it's entered, and it ends at its last way round" {
  expect positions_of("jump test | more: | out 1 | test: | jnz r0, more").map(each => each.loop_end)
    == [none, none, 2, none]
  expect positions_of("more: | jz r0, more | jz r1, more | out 1")[0].loop_end == 1
}
