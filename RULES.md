# The finer rules, and their limits
[README.md](README.md) has all that's needed to start. Come here when a link's order, a warning or a
cycle surprises you.

## Order
A global's initializers are the startup routines that may write it, apart from those of other
modules that only overwrite bytes which its own module is sure to set. Every other reader waits for
all of them, unless an order file drops that wait. Of the routines that are free to run, the first
in link order goes next.

An initializer *sets* its global if it reads only bytes of it that it's sure to have stored already,
and otherwise it *updates* it. A setter that reads back waits for those that don't read the global,
and an updater waits for every setter. Two that read back don't wait for each other, and nor do two
updaters, except that those of other modules wait for the global's own. But several updaters, as of
a shared counter, are a cycle unless the global is `data`, or setters are sure to initialize each
byte that they update. Any of these may also wait for an update, as follows.

A routine *only reads* each byte that it may load and has no store to. It waits for every other
routine that may write such a byte, and if it can't write the global at all, for all of that
global's writers. Such a wait for an update is dropped if it lies on a ring of waits, of any kind,
so it never makes a cycle. If the reader then runs before that writer, the link warns that it may
miss the update. So a parser may read the default log level, and yield the setting that overrides
it.

In telling what a routine only reads, a store is left out if it may go to several globals, or if
it's seen only because the analysis forgot a call's arguments. Any other store counts, even one that
a run may skip, and at an unknown offset it covers its whole global. So conditional updates of a
shared counter keep their order, with no warning. The limit is that a routine may silently miss a
write to a byte that it has a store to, even in a run that doesn't store there.

## What's sure
A routine is sure to store a byte if every path to its end does, itself or through calls. That
includes a loop whose turns and addresses follow from constants alone, as far as the loop reaches. A
turn ends when the loop steps its counter, so it may wait or retry anywhere, or make a check that
would halt. How the code is laid out doesn't matter. Where the tool can't tell, the byte isn't sure.
A routine that reads it is then an updater, and the answer may be a cycle. These are the limits:
- Constants are followed through registers, arguments and results. A register that differs between
  two paths is unknown once they meet. So is all that's loaded, apart from an address that's given
  as `data` and that startup never changes. A store through an unknown register counts only if it
  has just one possible address.
- A load at an unknown offset only reads back if the whole global is sure by then, even if it
  follows a store through the same register.
- A loop is only sure of the turns up to the first in which it may end.
- A loop with two entries, or one that steps its counter on only some turns, may not be sure of all
  that it stores.
- A loop is followed for 10 million steps, or until it has gone 10,000 without storing a new byte
  that it hasn't loaded. Only the bytes of a global that several routines update, or that its own
  module and another both write, count as new.
- Loops that nest over 32 deep in one function lose their counters at any branch that constants
  don't decide.
- In a call that's over 200 deep, or a recursion that doesn't end within 32 levels by constants
  alone, a store counts only if it has one possible address, and no path to the end skips it. A
  load there only reads back what was stored before the call.
- The same goes for a routine that runs out of steps, and for the calls that it was then in. The
  routines share 90 million, which include the work of merging paths. Each may take a third of
  what's left, or 100,000 if that's more.

## Writes that may be undone
A write alone makes no routine wait. But a global's own module is expected to write first, and the
others in link order. The link warns if two routines that may write the same byte run against that
order, and the later one doesn't read the global, or only reads back what it has stored. It also
warns if a routine writes only bytes that the global's own module may write, and runs before one of
that module, or one that fills in other bytes. Each warning shows both instructions, and the link
goes on:

    preinit: warning: override writes port before default_port overwrites it
        write  early.o: override+0: store [port], 9
        write  core.o: default_port+0: store [port], 80

A later routine that reads the global, and doesn't only read back, is taken to build on the earlier
write. So a default that reads another field of its global can undo an override with no warning.

## A cycle's report
Each wait is shown by a load and a store. A load that only reads back what its routine has stored is
shown just when the routine has no other load of that global. Beyond that, the report prefers a load
and a store that may touch the same byte.

## Order files
Each line of `link --order FILE` is blank or has one rule, and `;` starts a comment. Repeats and the
order of lines don't matter. A name may be private. If several objects define it, write
`OBJECT:NAME`, with the object as on the command line. A mistake is reported with `FILE:LINE`. With
several `--order` options, the files are read as if all their lines were in one, in the order given,
and messages name each line's own file.

**`A after B`** makes startup routine A wait for B, as firmly as for an initializer. It silences the
warnings that B may miss A's update or that A undoes B's write, for just that pair. A cycle's report
shows the line in place of instructions.

**`A trusts G`** promises that A loads only filled bytes of global G, and `* trusts G` says so of
every startup routine. A byte is filled once startup has stored to it, even a zero. A `data` byte
that no startup routine may write is filled from the start.
- Each of A's waits for G's initializers is dropped if it lies on a ring of waits for initializers
  and `after` waits. The others are kept. A line that covers no dropped wait gets a warning.
- Where a wait was dropped, the image checks the promise, in place of the order and of any warning
  of a missed write. During A's turn at startup, calls included, a load of an unfilled byte of G
  faults. Nothing else is checked.

`--explain` lists each routine's `after` waits and checks, and `dump` shows what an image checks.

## Settings
**`link --setting NAME`** marks a public `data` global of one word that holds a number. Any other
name exits with 1. Marking changes neither the order nor the warnings, and `dump` lists each mark as
`; setting NAME`. Setup that loads or stores a setting is left for run time, with what depends on
it.

**`run --set NAME=NUMBER`** starts a setting with NUMBER in place of its source's value, for that
run alone. A startup routine may still store over it. NUMBER is decimal, from 0 to 4294967295, as
for `-i`. A name that isn't marked, is set twice or has no valid number exits with 2, before
anything runs.

## Preloading
Each routine is cut into stages: single instructions, and whole loops and conditionals. A stage is
run at link time, calls and all, unless it does input or output, faults, takes over 100,000 steps,
loads or stores a setting, uses something that an earlier remaining stage may write, or writes bytes
that one may read or write. A routine with nothing left is dropped from the startup list.

## The analysis
The analysis errs toward "may". It takes a pointer in memory to be any that startup ever stores
there, and a number in memory to be unknown. So it can report a cycle that no real run would meet.

## Time and memory
Programs of 100,000 routines link in about a second (test/large.sh), even with a rule for each, or
all trusting one heap (test/large_order.sh), or with 25,000 settings (test/large_settings.sh). A
checked global takes as much memory again as its size. Time and memory grow with the square of the
size where thousands of routines or instructions may each reach thousands of globals or functions.
For example, 2,000 routines that append through one tail pointer take 0.5 s and 220 MB. They also do
for a long list that's walked by recursion, or by two loads for each step. A recursive helper is
analyzed some 32 times for each routine that passes it new arguments, so 100,000 such routines take
gigabytes.

Finding what's sure only looks at globals with several writers, and its 90 million steps take 4 to
10 s, so clearing all of memory by loops in such globals slows the link by that much. Each routine
still gets its 100,000 steps after that. So a link can take minutes if thousands use them up, as
when their failed checks would halt in a loop that's more than a `jump`. Three jobs may each take as
many steps again: telling which late writers only read back, choosing a cycle's loads, and telling
what a routine only reads if arguments were forgotten.
