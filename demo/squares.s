; A private table that a loop fills in.

blank squares 256

startup setup_squares
next:
  mul r2, r1, r1
  shl r3, r1, 2
  store [squares+r3], r2
  add r1, r1, 1
  lt r4, r1, 64
  jnz r4, next

pub func square
  shl r0, r0, 2
  load r0, [squares+r0]
