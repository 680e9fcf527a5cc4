# Reviews

## 2027-01-08, at 8bbcfc8
I found four bugs. None gives a wrong image. Below, `|` stands for a new line.

### What I tried
- About 15,000 random programs, with settings and order files, on the built tool and on an emulator
  of my own. Output agreed, with and without preloading. No access was missed, no blank byte was
  read before another routine first filled it in, no promise was broken unnoticed, and marking
  changed no order or warning.
- 19 spellings of a number for `-i` and `--set`, which agreed, and wrong names for both new options.
- Files that are cut short, of the wrong kind, given twice, piped or reached through links, text
  with a BOM or CRLF, and a full disk for standard output.
- 15 shapes of program with 2,000 to 8,000 routines or globals, and failure paths that halt.

### Bugs
**1. Checks that would halt on failure make a link take minutes.** Each routine here adds to a
counter and makes 8 checks, none of which fails:

    awk 'BEGIN { print "data count = 0|data ok = 1|pub func main|func halt|out r0|stop:|jump stop"
      for (i = 0; i < 20000; i++) {
        print "startup s" i "|load r1, [count]|add r1, r1, 1|store [count], r1"
        for (j = 0; j < 8; j++)
          print "load r1, [ok]|jnz r1, g" j "|set r0, " 8 * i + j "|call halt, 1|g" j ":"
      } }' | tr '|' '\n' > h.s

It should link in seconds. README.md says that 100,000 routines take about a second, and that
finding what's sure adds 4 to 10 s. With `ret` in place of `jump stop`, it takes 0.5 s. As written,
it took 77 s, and 100,000 routines with 3 checks each took 147 s. The machine has no other way to
halt on purpose than such a loop or a fault.

**2. A cycle's report shows an instruction that doesn't cause it, and leaves out the one that
does.**

    blank t 12 | pub func main
    startup left | store [t], 1 | load r0, [t] | load r1, [t+4] | store [t+8], r1
    startup right | load r0, [t+8] | store [t+4], r0

The report should show `left+2: load r1, [t+4]`, since SPEC.md and rule 6 ask for the instructions
that cause the cycle. It shows `left+1: load r0, [t]`, which only reads back, and never mentions
`left+2`. Delete the load that's shown, and the cycle stays. Delete the other, and the program
links.

**3. A check that would halt, in a loop that clears a table, gives a false cycle.**

    blank t 16 | data ok = 1 | func halt | stop: | jump stop
    startup clear | more: | load r3, [ok] | jz r3, bad
      store [t+r1], 0 | add r1, r1, 4 | lt r2, r1, 16 | jnz r2, more | ret | bad: | call halt
    startup f1 | load r0, [t+12] | or r0, r0, 1 | store [t+12], r0
    startup f2 | load r0, [t+12] | or r0, r0, 2 | store [t+12], r0
    pub func main | load r0, [t+12] | out r0

It should link and print 3, since every path to the end of `clear` stores all of `t`, which is
README.md's rule for what's sure. The link exits with 1 and `circular reads: f1 -> f2 -> f1`. One
could read the limit on a loop that "may end" as covering this, but the same check links if it's
laid out in line, as `jnz r3, good | call halt | good:`.

In line, it fails for a larger table. With `jnz r3, good | set r0, r1 | call halt, 1 | good:`, 4096
for each 16 and 4092 for each 12, it's the same cycle, though the loop has just 1,024 short turns.
With 2048 and 2044, it prints 3.

**4. A loop that clears two globals gives a false cycle, within README.md's limits.** With `f1`,
`f2` and `main` as in 3:

    blank heap 65536 | blank t 16
    startup clear | more: | store [heap+r1], 0 | and r2, r1, 16383 | jnz r2, next
      shr r3, r1, 12 | store [t+r3], 0 | next: | add r1, r1, 4 | lt r2, r1, 65536 | jnz r2, more

It should print 3. The loop follows from constants, takes about 100,000 steps, and stores a new byte
at each turn, so it never goes "10,000 without storing a new byte". The link exits with 1 and the
same cycle. Adding two unrelated routines that each update `heap` makes it link.

### For the owner to decide
Each of these looks deliberate or is documented, but could hurt. I ran each, and only the last gives
any message.
1. **A second `--order` replaces the first.** `--order a.order --order b.order` exits with 0, and
   the image ignores a.order's `after` lines, even if that file doesn't exist. Should it be refused,
   or should both be read?
2. **A startup store overrides `--set`.** With `pub data serial = 1 | startup d |
   store [serial], 100`, `--set serial=7` runs with 100, on every board. Should the link warn?
3. **A routine that writes one field misses an override of another.** One module's defaults store
   9600 in `uart` and 0 in `uart+4`. A driver elsewhere loads `uart` and stores the divisor in
   `uart+4`, and a module that's linked later stores 115200 in `uart`. The divisor is that of 9600.
4. **Updaters of one global don't wait for each other.** In `data t 12 | startup b |
   load r0, [t+4] | store [t+8], r0 | startup a | load r0, [t] | add r0, r0, 5 | store [t+4], r0`,
   `b` gets 0 and not 5.
5. **A default that reads another field undoes an override.** One module has `pub blank port 8 |
   startup defaults | load r0, [port+4] | store [port], 80`. A later one stores 9 in `port` and 1
   in `port+4`. `main` finds 80.
6. **Clearing a global defeats the check of a promise.** If one routine stores 0 in `clock` first,
   a probe that wrongly trusts `clock` loads that 0 before the clock starts, and doesn't fault.
7. **Blank bytes that nothing fills in are read as zeros**, by a startup routine if another field is
   filled, and by `main` always.
8. **A trusted setting faults even when it's set**, if a later routine may write it. This is open
   question 2 in NOTES.md.

## 2027-01-08, a second review, at 6535337
I found six more bugs. The first gives a wrong image with no warning. The code hasn't changed since
the review above, and `|` again stands for a new line.

### What I tried
- Programs in which the analysis sees a load or a store that no run makes.
- 2,500 random table-clearing loops with waits and branches in them, each in three layouts.
- Large programs with out-of-line paths, a long dispatch loop, trees, recursive helpers and a shared
  run-once helper, and 10,000 objects with the same private names, dumped and linked again.
- Odd object names in order files, odd assembly text, odd outputs, and stopping a halted run.

### Bugs
**1. A routine that only reads a global runs before its initializer, with no warning.** `copy` walks
a table of sources and destinations, and never stores to `baud`:

    data baud = 9600 | data parity = 1 | blank uart 8 | data copies = baud, uart, parity, uart+4
    startup copy | more: | load r2, [copies+r1] | load r3, [copies+4+r1]
      load r0, [r2] | store [r3], r0 | add r1, r1, 8 | lt r4, r1, 16 | jnz r4, more
    startup fast | load r0, [baud] | mul r0, r0, 12 | store [baud], r0
    pub func main | load r0, [uart] | out r0

It should print 115200, since SPEC.md says that an initializer "always runs before any other routine
that reads it". Rule 8 asks at least for a warning. The link is silent, and the image prints 9600,
with or without preloading. With the sources and destinations in two tables, it prints 115200.
README.md says that the analysis errs toward "may", but gives only a false cycle as the price.

The same silent wrong answer comes in these cases:
- Another module overrides `baud` with a plain store, after its own module has set it.
- The reader and `fast` each store to a different global through one pointer in memory.
- A reader calls `get` for 33 words of a `data` table that a later routine updates, and `get` calls
  a read-or-write helper with the flag for reading. With 32 words, the answer is right.

And if `baud` is blank and nothing fills it in, `copy` gets no warning of that.

**2. One routine with a few thousand branches takes minutes to link.** Each check here would log its
own message, out of line, and go on:

    awk 'BEGIN { n = 3000; print "data ok = 1|pub func main|func log|load r1, [r0]|out r1"
      print "startup check"
      for (i = 0; i < n; i++) print "load r1, [ok]|jz r1, bad" i "|back" i ":"
      print "ret"
      for (i = 0; i < n; i++) print "bad" i ":|set r0, m" i "|call log, 1|jump back" i
      for (i = 0; i < n; i++) print "data m" i " = " i }' | tr '|' '\n' > cold.s

It should link in about a second, since the same checks take 0.3 s in line. The object has 113 KB,
and took 247 s. With 500 and 1,000 checks it takes 0.9 s and 8.6 s, so time grows with the cube, and
README.md admits only the square. A loop that reads a command and has 2,000 cases, each like
`eq r2, r1, 7 | jz r2, n7 | set r3, g7 | store [r3], 1 | jump top | n7:`, took 76 s.

**3. A program that halts loses its output, if that goes to a file or a pipe.**

    pub func main | out 42 | stop: | jump stop

`timeout -s INT 10 tmp/main run s.image > log` should leave 42 in the log, as a terminal shows it at
once. The log is empty, and so it is after SIGTERM. A pipe's reader gets nothing while it runs. Such
a run can only be ended by a signal, so a script never sees the code that a failed check prints
before it halts.

**4. A loop that clears a table gives a false cycle if it waits out of line.** With `f1`, `f2` and
`main` as in bug 3 of the first review:

    blank t 16 | data busy = 0 | func nap
    startup clear | more: | store [t+r1], 0 | wait: | load r3, [busy] | jnz r3, slow
      add r1, r1, 4 | lt r2, r1, 16 | jnz r2, more | ret | slow: | call nap | jump wait

It should print 3. Every path to the end of `clear` stores all of `t`, and unlike in that bug,
nothing halts or leaves the loop early. The link exits with 1 and `circular reads: f1 -> f2 -> f1`.
In line, as `jz r3, ready | call nap | jump wait | ready:`, it prints 3. A wait at the very top of
the loop, as `more: | load r3, [busy] | jnz r3, more | store [t+r1], 0`, gives the cycle too. Of my
7,500 shuffled layouts, all of which store the whole table, 3,064 were refused.

**5. One routine's calls give another a false cycle.**

    blank clock 4 | blank id 4 | pub func main
    func log | set r1, 0 | call emit, 2
    func emit | jz r1, plain | load r2, [clock] | plain: | out r0
    startup start_clock | load r0, [id] | store [clock], r0
    startup probe | set r0, 32 | call log, 1 | store [id], 1

This links. Now add `startup banner` at the end, with `set r0, N | call log, 1` for each N from 0 to
32. It should still link, since NOTES.md's limit of 32 lists of arguments is for each routine,
`probe` makes one call, and nothing waits for `banner`. The link exits with 1 and
`start_clock -> probe -> start_clock`, in a report that never names `banner`. It links again if
`probe` logs 99, or if `banner` is linked before `probe`.

**6. Only the first reader of a global that nothing fills in is warned.**

    blank x 4 | pub func main | startup a | load r0, [x] | startup b | load r0, [x]

NOTES.md says that a startup routine that reads such a global "gets a warning", so both should. Only
`a` does. This looks deliberate, so it may be the note that needs to change.

### For the owner to decide
1. **A small recursive helper makes a large link take gigabytes.** 100,000 routines that each pass
   their own two-letter string to a recursive `strlen` took 13 s and 4.7 GB, against 1 s and 300 MB
   with a loop. With a helper that calls itself twice, I stopped it at 25 s and 6.7 GB. README.md
   warns of recursion only for long lists. Should it be cheaper, or be listed as a limit?
2. **`-o` replaces a source or an object that isn't an input.** If the image's name is forgotten, as
   in `link -o a.o b.o`, and b.o links alone, a.o becomes an image with no message. `asm a.s -o b.s`
   does the same to a source. Should that be refused?
3. **A link that fails leaves the earlier image in place**, and `run` then runs the old program.
   Should it be removed?
