; The log asks the clock for the time, through a pointer, and the clock's setup writes to the log.

blank log_start 4
blank clock 4
data time_source = now

startup setup_log
  load r1, [time_source]
  call r1
  store [log_start], r0

startup setup_clock
  store [clock], 100
  load r0, [log_start]
  out r0

func now
  load r0, [clock]

pub func main
