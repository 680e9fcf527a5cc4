; The probe logs, and the clock needs the probe's result. The logger reads the clock only on
; request, so no run needs to meet the cycle.

blank memory 4
blank clock 4

startup probe
  in r0
  call log, 1
  store [memory], 64

startup start_clock
  load r0, [memory]
  store [clock], r0

startup console
  out 1

func log
  jz r0, plain
  load r1, [clock]
  out r1
plain:
  out 7

pub func main
  load r0, [clock]
  out r0
