# Notes

## Open questions
1. **Should a setter that reads back count as not reading, for the warning of an undone write?** The
   ticket warns only if the later routine "doesn't read the global", and that's taken literally. So
   if a default is stored and loaded again, it silently undoes an earlier routine's override, when
   that routine also fills in other bytes.
2. **Should a module's own update count as setting its global?** It does if the store is sure, which
   includes loops and both arms of a conditional. Another module's store to those bytes is then an
   override, so the updater doesn't wait for it, and two such updaters of a `blank` global are a cycle.
3. **Is one warning enough for each reader that may miss updates?** It gets one for each writer, so a
   ring through 1,000 readers and 1,000 writers of one global may print a million.

## Rules that must always hold
1. No startup routine reads a global before that global's initializer has run, unless it's an
   initializer too. None reads a byte of a blank global that a later routine is the first to fill in.
2. Of the routines that are free to run, the one that was linked first runs first.
3. Nothing that a routine reads or writes is missed, whatever calls and addresses lead to it.
4. Preloading never changes what a program prints, how it ends, or the memory that `main` finds.
5. Preloading never adds startup work.
6. A cycle is reported with the instructions that cause it, and no image is written.
7. A damaged file is refused with a message, and never crashes the tool.
8. A routine that only reads a global sees every startup write to it, or the link warns.
9. Waiting for updates never turns a link into a cycle.

## Other rules
- Link order is the order of the objects on the command line, and then of the routines in each.
- A routine may read a global that it initializes, even before it writes it. It then sees zeros.
- A startup routine that reads a blank global which none writes gets a warning, and the link goes on.
- Waits are by whole global, so reading a field that nothing fills in gets no warning.
- A module's update of its own global that needs a reader's result is a cycle.
- A routine whose write may be undone gets one warning for each global. It gets a second only if the
  first names an initializer that writes other bytes, and another routine overwrites its own.
- Each group of routines that wait for each other gets one cycle in the report: a shortest one
  through its first routine.
- A startup routine that other code refers to keeps its body. What's left of its setup becomes a new
  function, `NAME.rest`.
- In an image, a private name that's already taken gets a number, as in `helper.7`.
- An image holds a preloaded global up to its last word that isn't zero, so one store at the end of
  64 MiB makes an image of 32 MiB.
- An output that's also an input is refused.
- If a routine reaches one call with over 32 different lists of arguments, the analysis forgets the
  later ones' numbers and offsets. It forgets their globals too only after 1,000 more combinations
  of globals than the program has symbols. The routine then seems to touch every global.
- A load that may give the addresses of 64 or more of the globals that it reads is taken to walk a
  list, and to go on to that list's end.
