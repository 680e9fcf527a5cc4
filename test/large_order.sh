#!/bin/sh
# Links large programs with order files whose shapes would expose a quadratic step in $PROGRAM.
set -eu

. "$(dirname "$0")/generate.sh"

# Links the arguments after $3 by the rules in $1. The image has to print $2, after $3 warnings.
expect_output() {
  lines "$1" > rules
  expected=$2 warnings=$3
  shift 3
  timeout 20 "$PROGRAM" link "$@" --order rules -o image --explain > explained 2> messages ||
    { echo "$* wasn't linked"; head messages; exit 1; }
  printed=$(timeout 20 "$PROGRAM" run image -i 8 --steps 2> steps)
  test "$printed" = "$expected" || { echo "$* printed $printed, not $expected"; exit 1; }
  test "$(grep -c '^preinit: warning' messages)" = "$warnings"
}

# Each routine overwrites one word, and the lines reverse their order. Only neighbors are silenced.
generate writers '
  print "data last 4|pub func main|load r0, [last]|out r0"
  for (i = 0; i < n; i++) print "startup s" i "|store [last], " i'
reversed='for (i = 1; i < n; i++) print "s" i - 1 " after s" i'
expect_output "$reversed" 0 $((count - 2)) writers.o

lines "$reversed"'; print "s" n - 1 " after s0"' > ring
if timeout 20 "$PROGRAM" link writers.o --order ring -o never 2> ring.err; then exit 1; fi
test "$(grep -c '^  ring:' ring.err)" = $count

# One routine overrides each word of a table and reads a level, before all the others undo and
# update them. It's warned of the one that no line silences.
generate level 'print "pub blank level 4|startup zero|store [level], 0"'
generate early '
  print "pub data done 4|startup early|load r0, [level]|store [done], 1"
  for (i = 0; i < n; i++) print "store [t+" 4 * i "], 1"'
generate late '
  print "pub blank t " 4 * n "|data index 4|pub func main|load r0, [t]|out r0"
  for (i = 0; i < n; i++) print "startup s" i "|load r0, [index]|store [t+r0], 2|store [level], 3"
  print "load r0, [done]"'
expect_output 'for (i = 0; i < n; i++) print "s" i " after early"' 2 0 level.o early.o late.o
expect_output 'for (i = 0; i < n - 1; i++) print "s" i " after early"' 2 2 level.o early.o late.o
test "$(grep -c "^preinit: warning: early .* before s$((count - 1)) " messages)" = 2

# Each routine takes a word from one heap, which is as large as memory allows.
generate heap '
  print "blank heap 0x3fffff0|data top = heap|data sum 4|pub func main|load r0, [sum]|out r0"
  print "func alloc|load r0, [top]|add r1, r0, 4|store [top], r1"
  for (i = 0; i < n; i++) {
    print "startup s" i "|call alloc|store [r0], 1|load r1, [r0]"
    print "load r2, [sum]|add r2, r2, r1|store [sum], r2"
  }'
expect_output 'print "* trusts heap"' $count 0 heap.o
grep -qx 'startup took 0 steps' steps
expect_output 'for (i = 0; i < n; i++) print "s" i " trusts heap"' $count 0 heap.o --no-preload
test "$("$PROGRAM" dump image | grep -c 'trusts heap$')" = $count

# Each routine is on one ring, which it never meets, and every global is trusted by all.
generate ring '
  print "data never 4|pub func main|load r0, [g0]|out r0"
  for (i = 0; i < n; i++) {
    print "blank g" i " 4|startup s" i "|load r1, [never]|jz r1, on|load r0, [g" (i + 1) % n "]"
    print "on:|store [g" i "], 5"
  }'
expect_output 'for (i = 0; i < n; i++) print "* trusts g" i' 5 0 ring.o
