blank area 4

startup set_area
  load r0, [side]
  mul r0, r0, r0
  store [area], r0

pub func main
  load r0, [area]
  out r0
