#!/bin/sh
# Takes the demo through each command of the built tool, $PROGRAM.
set -eu

for module in area side app squares config cycle logger board; do
  "$PROGRAM" asm "$(dirname "$0")/../demo/$module.s" -o $module.o
done

"$PROGRAM" link area.o side.o -o area --explain > explained
grep -qx '1. set_side (side.o)' explained
test "$("$PROGRAM" run area --steps 2> area.steps)" = 144
grep -qx 'startup took 0 steps' area.steps

"$PROGRAM" link app.o squares.o config.o -o fast
"$PROGRAM" link app.o squares.o config.o -o slow --no-preload
"$PROGRAM" dump fast > listing
grep -qx 'data area 4 = 144' listing

printf '144\n437\n' > expected
for image in fast slow; do
  "$PROGRAM" run $image -i 3 --steps > out 2> $image.steps
  diff expected out
done
grep -qx 'startup took 10 steps' fast.steps
grep -qx 'startup took 401 steps' slow.steps

code=0
"$PROGRAM" link cycle.o -o never 2> err || code=$?
test $code = 1
test ! -e never
grep -qx 'circular reads: setup_log -> setup_clock -> setup_log' err

"$PROGRAM" link logger.o -o never 2> err && exit 1
grep -qx 'circular reads: probe -> start_clock -> probe' err
"$PROGRAM" link logger.o --order "$(dirname "$0")/../demo/logger.order" -o cured
"$PROGRAM" run cured -i 0 > out
printf '1\n7\n64\n' | diff - out

code=0
"$PROGRAM" run cured -i 1 > out 2> err || code=$?
test $code = 3
grep -q 'load r1, \[clock\]: probe trusts clock, but loads offset 0' err

"$PROGRAM" link board.o --setting serial --setting channel -o board
"$PROGRAM" run board --set serial=1 > out
"$PROGRAM" run board --set serial=2 --set channel=11 >> out
printf '5001\n7\n5002\n11\n' | diff - out
