#!/bin/sh
# Takes a program through each command of the built tool, $PROGRAM.
set -eu

printf 'pub func main\n  out 7\n' > a.s
"$PROGRAM" asm a.s -o a.o
"$PROGRAM" link a.o -o image
"$PROGRAM" dump image | diff a.s -
test "$("$PROGRAM" run image)" = 7
