#!/bin/sh
# Links and runs 100,000 routines that use settings, to expose a quadratic step in $PROGRAM.
set -eu

. "$(dirname "$0")/generate.sh"

settings=25000  # A command line has room for this many.

# Each routine adds one setting to a sum, and makes one store that can still be preloaded.
generate many "k = $settings"'
  print "data sum 4|pub func main|load r0, [sum]|out r0"
  for (i = 0; i < k; i++) print "pub data k" i " = 1"
  print "func count|load r1, [sum]|add r1, r1, r0|store [sum], r1"
  for (i = 0; i < n; i++)
    print "blank g" i " 4|startup s" i "|load r0, [k" i % k "]|call count, 1|store [g" i "], 5"'

timeout 20 "$PROGRAM" link many.o -o image --explain \
  $(lines 'for (i = 0; i < '$settings'; i++) print "--setting=k" i') > explained
test "$(grep -c '^  preloaded 1 store into g' explained)" = $count
test "$("$PROGRAM" dump image | grep -c '^; setting k')" = $settings

printed=$(timeout 20 "$PROGRAM" run image \
  $(lines 'for (i = 0; i < '$settings'; i++) print "--set=k" i "=3"'))
test "$printed" = $((3 * count))
test "$("$PROGRAM" run image)" = $count
