; One image for many boards, each of which works out its address from its own serial number.

pub data serial = 100
pub data channel = 7
blank address 4

startup choose_address
  load r0, [serial]
  add r0, r0, 5000
  store [address], r0

pub func main
  load r0, [address]
  out r0
  load r0, [channel]
  out r0
