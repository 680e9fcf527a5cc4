# Reviews

## 2027-01-08, at 8bbcfc8
I found four bugs. None gives a wrong image. Below, `|` stands for a new line.

### What I tried
- About 15,000 random programs, with settings and order files, on the built tool and on an emulator
  of my own. Output agreed, with and without preloading. No access was missed, no blank byte was
  read before another routine first filled it in, no promise was broken unnoticed, and marking
  changed no order or warning.
- 19 spellings of a number for `-i` and `--set`, which agreed, and wrong names for both new options.
- Files that are cut short, of the wrong kind, given twice, piped or reached through links, text
  with a BOM or CRLF, and a full disk for standard output.
- 15 shapes of program with 2,000 to 8,000 routines or globals, and failure paths that halt.

### Bugs
**1. Checks that would halt on failure make a link take minutes.** Each routine here adds to a
counter and makes 8 checks, none of which fails:

    awk 'BEGIN { print "data count = 0|data ok = 1|pub func main|func halt|out r0|stop:|jump stop"
      for (i = 0; i < 20000; i++) {
        print "startup s" i "|load r1, [count]|add r1, r1, 1|store [count], r1"
        for (j = 0; j < 8; j++)
          print "load r1, [ok]|jnz r1, g" j "|set r0, " 8 * i + j "|call halt, 1|g" j ":"
      } }' | tr '|' '\n' > h.s

It should link in seconds. README.md says that 100,000 routines take about a second, and that
finding what's sure adds 4 to 10 s. With `ret` in place of `jump stop`, it takes 0.5 s. As written,
it took 77 s, and 100,000 routines with 3 checks each took 147 s. The machine has no other way to
halt on purpose than such a loop or a fault.

**2. A cycle's report shows an instruction that doesn't cause it, and leaves out the one that
does.**

    blank t 12 | pub func main
    startup left | store [t], 1 | load r0, [t] | load r1, [t+4] | store [t+8], r1
    startup right | load r0, [t+8] | store [t+4], r0

The report should show `left+2: load r1, [t+4]`, since SPEC.md and rule 6 ask for the instructions
that cause the cycle. It shows `left+1: load r0, [t]`, which only reads back, and never mentions
`left+2`. Delete the load that's shown, and the cycle stays. Delete the other, and the program
links.

**3. A check that would halt, in a loop that clears a table, gives a false cycle.**

    blank t 16 | data ok = 1 | func halt | stop: | jump stop
    startup clear | more: | load r3, [ok] | jz r3, bad
      store [t+r1], 0 | add r1, r1, 4 | lt r2, r1, 16 | jnz r2, more | ret | bad: | call halt
    startup f1 | load r0, [t+12] | or r0, r0, 1 | store [t+12], r0
    startup f2 | load r0, [t+12] | or r0, r0, 2 | store [t+12], r0
    pub func main | load r0, [t+12] | out r0

It should link and print 3, since every path to the end of `clear` stores all of `t`, which is
README.md's rule for what's sure. The link exits with 1 and `circular reads: f1 -> f2 -> f1`. One
could read the limit on a loop that "may end" as covering this, but the same check links if it's
laid out in line, as `jnz r3, good | call halt | good:`.

In line, it fails for a larger table. With `jnz r3, good | set r0, r1 | call halt, 1 | good:`, 4096
for each 16 and 4092 for each 12, it's the same cycle, though the loop has just 1,024 short turns.
With 2048 and 2044, it prints 3.

**4. A loop that clears two globals gives a false cycle, within README.md's limits.** With `f1`,
`f2` and `main` as in 3:

    blank heap 65536 | blank t 16
    startup clear | more: | store [heap+r1], 0 | and r2, r1, 16383 | jnz r2, next
      shr r3, r1, 12 | store [t+r3], 0 | next: | add r1, r1, 4 | lt r2, r1, 65536 | jnz r2, more

It should print 3. The loop follows from constants, takes about 100,000 steps, and stores a new byte
at each turn, so it never goes "10,000 without storing a new byte". The link exits with 1 and the
same cycle. Adding two unrelated routines that each update `heap` makes it link.

### For the owner to decide
Each of these looks deliberate or is documented, but could hurt. I ran each, and only the last gives
any message.
1. **A second `--order` replaces the first.** `--order a.order --order b.order` exits with 0, and
   the image ignores a.order's `after` lines, even if that file doesn't exist. Should it be refused,
   or should both be read?
2. **A startup store overrides `--set`.** With `pub data serial = 1 | startup d |
   store [serial], 100`, `--set serial=7` runs with 100, on every board. Should the link warn?
3. **A routine that writes one field misses an override of another.** One module's defaults store
   9600 in `uart` and 0 in `uart+4`. A driver elsewhere loads `uart` and stores the divisor in
   `uart+4`, and a module that's linked later stores 115200 in `uart`. The divisor is that of 9600.
4. **Updaters of one global don't wait for each other.** In `data t 12 | startup b |
   load r0, [t+4] | store [t+8], r0 | startup a | load r0, [t] | add r0, r0, 5 | store [t+4], r0`,
   `b` gets 0 and not 5.
5. **A default that reads another field undoes an override.** One module has `pub blank port 8 |
   startup defaults | load r0, [port+4] | store [port], 80`. A later one stores 9 in `port` and 1
   in `port+4`. `main` finds 80.
6. **Clearing a global defeats the check of a promise.** If one routine stores 0 in `clock` first,
   a probe that wrongly trusts `clock` loads that 0 before the clock starts, and doesn't fault.
7. **Blank bytes that nothing fills in are read as zeros**, by a startup routine if another field is
   filled, and by `main` always.
8. **A trusted setting faults even when it's set**, if a later routine may write it. This is open
   question 2 in NOTES.md.
