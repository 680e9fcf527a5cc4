#!/bin/sh
# Links large programs whose shapes would expose a quadratic step or a deep recursion in $PROGRAM.
set -eu

. "$(dirname "$0")/generate.sh"

# Links $1.o, and then the object $3 if there is one.
expect_output() {
  timeout 20 "$PROGRAM" link "$1.o" ${3-} -o "$1.image" --explain > "$1.explained" 2> "$1.warnings" ||
    { echo "$1 wasn't linked"; head "$1.warnings"; exit 1; }
  printed=$("$PROGRAM" run "$1.image" -i 8 --steps 2> "$1.steps")
  test "$printed" = "$2" || { echo "$1 printed $printed, not $2"; exit 1; }
}

# Each routine needs the next one's global, and reaches it through a shared helper.
chain='
  for (i = 0; i < n; i++)
    print "blank g" i " 4|startup s" i "|set r0, g" i "|set r1, g" i + 1 "|call step, 2"
  print "func step|load r1, [r1]|add r1, r1, 1|store [r0], r1"
  print "blank g" n " 4|pub func main|load r0, [g0]|out r0|startup last"'
generate chain "$chain"'; print "store [g" n "], 0"'
expect_output chain $count
grep -qx 'startup took 0 steps' chain.steps

generate ring "$chain"'; print "load r0, [g0]|store [g" n "], r0"'
if "$PROGRAM" link ring.o -o ring.image 2> ring.err; then exit 1; fi
test "$(grep -c 'initializes$' ring.err)" = $((count + 1))

# Each routine adds a node to one linked list, and the routine that's linked first counts them.
generate registry '
  print "data head = 0|blank total 4|pub func main|load r0, [total]|out r0"
  print "startup tally|load r1, [head]|more:|add r2, r2, 1|load r1, [r1]|jnz r1, more"
  print "store [total], r2|func register|load r1, [head]|store [r0], r1|store [head], r0"
  for (i = 0; i < n; i++) print "blank node" i " 4|startup s" i "|set r0, node" i "|call register, 1"'
expect_output registry $count

# Half of the routines read a counter that the others, linked later, add to.
generate home 'print "pub blank total 4|startup zero|store [total], 0"'
generate plugins '
  print "data seen = 0|pub func main|load r0, [seen]|out r0"
  for (i = 0; i < n / 2; i++) print "startup read" i "|load r0, [total]|store [seen], r0"
  for (i = 0; i < n / 2; i++) print "startup add" i "|load r0, [total]|add r0, r0, 1|store [total], r0"'
expect_output plugins $((count / 2)) home.o

# The one routine that overrides it needs every reader's result, so each of them gets a warning.
generate missed '
  print "data seen = 0|pub func main|load r0, [total]|out r0"
  for (i = 0; i < n; i++) print "startup read" i "|load r0, [total]|store [seen], 7"
  print "startup apply|load r0, [seen]"
  for (i = 0; i < n; i++) print "store [total], r0"'
expect_output missed 7 home.o
test "$(grep -c 'may miss the update$' missed.warnings)" = $count

# Each routine fills its own word of a table from the next one's, so they have to run in reverse.
generate fields '
  print "data t " 4 * n + 4 "|pub func main|load r0, [t]|out r0"
  for (i = 0; i < n; i++)
    print "startup s" i "|load r0, [t+" 4 * i + 4 "]|add r0, r0, 1|store [t+" 4 * i "], r0"'
expect_output fields $count
test ! -s fields.warnings

# Each may load any word of the table instead, so all but the last get one warning.
generate scans '
  print "data t " 4 * n "|data index = 0|pub func main|load r0, [t+4]|out r0"
  for (i = 0; i < n; i++)
    print "startup s" i "|load r0, [index]|load r0, [t+r0]|add r0, r0, 1|store [t+" 4 * i "], r0"'
expect_output scans 2
test "$(grep -c 'may miss the update$' scans.warnings)" = $((count - 1))

# Each routine overrides its own word of a table, before one routine gives them all defaults.
generate defaults '
  print "pub blank settings " 8 * n "|startup defaults"
  for (i = 0; i < n; i++) print "store [settings+" 8 * i "], 1"'
generate undone '
  print "pub func main|load r0, [settings]|out r0"
  for (i = 0; i < n; i++)
    print "startup s" i "|store [settings+" 8 * i "], 9|store [settings+" 8 * i + 4 "], 9"'
expect_output undone 1 defaults.o
test "$(grep -c 'before defaults overwrites it$' undone.warnings)" = $count

# Two routines add flags to a table of $1 bytes, which another module clears with the code in $2.
generate flags '
  for (i = 1; i <= 2; i++)
    print "startup flag" i "|load r0, [t+" 4 * n "]|or r0, r0, " i "|store [t+" 4 * n "], r0"
  print "pub func main|load r0, [t+" 4 * n "]|out r0"'
add_flags() {
  generate clear 'print "pub blank t '"$1"'|data choice = 0|startup clear"; '"$2"
  expect_output flags 3 clear.o
}

add_flags 0x3fffffc 'print "more:|store [t+r1], 0|add r1, r1, 4|lt r2, r1, 0x3fffffc|jnz r2, more"'
add_flags 1600000 'print "set r1, 1600000|more:|sub r1, r1, 8|store [t+r1], 0|jnz r1, more"'
add_flags 800000 '
  print "load r0, [choice]"
  for (i = 0; i < n; i++)
    print "jz r0, a" i "|store [t+" 8 * i "], 0|jump b" i "|a" i ":|store [t+" 8 * i "], 0|b" i ":"'
# Each turn waits at its top, and makes a check that would halt.
add_flags 800000 '
  print "more:|load r3, [choice]|jnz r3, more|store [t+r1], 0|load r3, [choice]|jnz r3, stop"
  print "add r1, r1, 4|lt r2, r1, 800000|jnz r2, more|ret|stop:|jump stop"'
# Each wait goes back to the one before, so they nest as deep as the count.
add_flags 800000 '
  print "store [t+" 4 * n "], 0|load r0, [choice]|a0:"
  for (i = 0; i < n; i++) print "a" i + 1 ":|jnz r0, a" i'
# Following these calls one by one would take 2^60 steps.
add_flags 800000 '
  print "store [t+" 4 * n "], 0|call f0"
  for (i = 0; i < 60; i++) {
    print "func f" i "|load r1, [choice]|jz r1, end|shl r2, r0, 1|set r0, r2|call f" i + 1 ", 1"
    print "add r0, r2, 1|call f" i + 1 ", 1|end:"
  }
  print "func f60"'

# Each of 2,000 routines adds 1 to every word of a table, so none is worth following to its end.
generate sweeps '
  print "data t " 4 * n "|pub func main"
  for (i = 0; i < 2000; i++) {
    print "startup s" i "|more:|load r0, [t+r1]|add r0, r0, 1|store [t+r1], r0"
    print "add r1, r1, 4|lt r2, r1, " 4 * n "|jnz r2, more"
  }
  print "startup fill|more:|store [t+r1], 1|add r1, r1, 4|lt r2, r1, " 4 * n "|jnz r2, more"
  print "load r0, [t+8]"'
timeout 20 "$PROGRAM" link sweeps.o -o sweeps.image --explain > sweeps.explained
grep -qx '1. fill (sweeps.o)' sweeps.explained

# One routine counts the nodes of a list that's given as data. Each has a pointer to x, and then its
# link, which points $1 bytes into the next node. $2 moves r0 from one node to the next.
count_nodes() {
  generate list '
    for (i = 1; i < n; i++) print "data node" i " = x, node" i + 1 "+'"$1"'"
    print "data node" n " = x, 0|data x 8|blank cursor 4|func next|load r0, [r0+4]|pub func main"
    print "startup s|set r0, node1+'"$1"'|store [cursor], r0"
    print "more:|'"$2"'|add r2, r2, 1|jnz r0, more|out r2"'
  expect_output list $count
}

count_nodes 0 'load r0, [r0+4]'
count_nodes 4 'load r0, [r0]'
count_nodes 8 'sub r1, r0, 4|load r0, [r1]'
count_nodes 0 'call next, 1'
count_nodes 0 'load r0, [cursor]|load r0, [r0+4]|store [cursor], r0'
count_nodes 0 'load r1, [r0]|store [r1], r2|load r0, [r0+4]'

# One call through a table that the input indexes.
generate table '
  printf "data table = f0"
  for (i = 1; i < n; i++) printf ", f" i
  for (i = 0; i < n; i++) print "|data g" i " = " i "|func f" i "|set r0, g" i
  print "startup s|in r1|load r1, [table+r1]|call r1|load r0, [r0]|out r0|pub func main"'
expect_output table 2

# Each of a table's 1,200 functions may call any other through it. $1 is the code of function i.
call_methods() {
  generate methods '
    printf "data table = f0"
    for (i = 1; i < 1200; i++) printf ", f" i
    print "|data choice = 0|pub func main|startup s|call f1|out r0"
    dispatch = "load r1, [choice]|jz r1, end|load r1, [table+r1]|call r1|end:"
    print "func dispatch|" dispatch "|func f1200"
    for (i = 0; i < 1200; i++) print "func f" i "|" '"$1"
  expect_output methods 1
}

call_methods 'dispatch "|add r0, r0, " i'
call_methods '"set r0, " i "|call dispatch, 1"'
call_methods 'dispatch "|call f" i + 1 "|set r0, " i'

# One routine that passes a pointer along through memory.
generate relay '
  print "data x = 7|data p0 = x"
  for (i = 1; i <= n; i++) print "blank p" i " 4"
  print "pub func main|startup s"
  for (i = 1; i <= n; i++) print "load r0, [p" i - 1 "]|store [p" i "], r0"
  print "load r0, [r0]|out r0"'
expect_output relay 7

# Calls that nest half as deep as the count.
generate nest '
  for (i = 0; i < n / 2; i++) print "func f" i "|call f" i + 1 ", 1"
  print "func f" i "|load r0, [r0]|blank x 4|pub func main"
  print "startup s|set r0, x|call f0, 1|out r0|startup t|in r0|store [x], r0"'
expect_output nest 8

# The last word of the whole memory.
generate full '
  print "blank all 0x4000000|startup s|store [all+0x3fffffc], 9"
  print "pub func main|load r0, [all+0x3fffffc]|out r0"'
expect_output full 9
