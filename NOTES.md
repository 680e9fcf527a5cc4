# Notes

## Open questions
- **Which routine is a global's initializer, if several write it?** SPEC.md speaks of one. Here each
  startup routine that may write the global counts, and readers wait for them all. The exception is
  a routine of another module that only overwrites bytes which the global's own module is sure to
  set. A store is sure if it has one possible address, and no jump or return can skip it or the
  calls that lead to it. So a loop that fills a table isn't, and nor are stores in both arms of a
  conditional. If two other modules each read and update such a `blank` global, that's a cycle.
- **What if two initializers of a global both read it,** as with a shared counter? They can't both
  be first. That's a cycle, unless what they update already has a value: the global is `data`, or an
  initializer that doesn't read it is sure to set those bytes. Then they don't wait for each other,
  unless just one is in the global's own module, and that one goes first. Every other reader still
  waits for both.
- **Should a routine that only overwrites another module's global wait for its initializer?** SPEC.md
  orders just the readers, and leaves the rest to link order, so it doesn't. If it ends up first,
  the initializer may undo its write, and the link warns of that.

## Rules that must always hold
1. No startup routine reads a global before that global's initializer has run. So none reads a
   byte of a blank global that a later routine is the first to fill in.
2. Of the routines that are free to run, the one that was linked first runs first.
3. Nothing that a routine reads or writes is missed, whatever calls and addresses lead to it.
4. Preloading never changes what a program prints, how it ends, or the memory that `main` finds.
5. Preloading never adds startup work.
6. A cycle is reported with the instructions that cause it, and no image is written.
7. A damaged file is refused with a message, and never crashes the tool.

## Other rules
- Link order is the order of the objects on the command line, and then of the routines in each.
- A routine may read a global that it initializes, even before it writes it. It then sees zeros.
- Reading a blank global that no startup routine writes gets a warning, and the link goes on.
- Each group of routines that wait for each other gets one cycle in the report: a shortest one
  through its first routine.
- A startup routine that other code refers to keeps its body. What's left of its setup becomes a new
  function, `NAME.rest`.
- In an image, a private name that's already taken gets a number, as in `helper.7`.
- An output that's also an input is refused.
- If a routine reaches one call with over 32 different lists of arguments, the analysis forgets the
  later ones' numbers and offsets. It forgets their globals too only after 1,000 more combinations
  of globals than the program has symbols. The routine then seems to touch every global.
- A load that may give the addresses of 64 or more of the globals that it reads is taken to walk a
  list, and to go on to that list's end.
