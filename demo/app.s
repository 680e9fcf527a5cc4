; This module is linked first, but its setup needs both of the others.

blank area 4
blank price 4

startup setup_app
  set r0, 12
  call square, 1
  store [area], r0
  load r1, [config+4]       ; the rate, which comes from the input
  mul r0, r0, r1
  load r1, [config]         ; the fee
  add r0, r0, r1
  store [price], r0

pub func main
  load r0, [area]
  out r0
  load r0, [price]
  out r0
