# Notes

## Open questions
- **Which routine is a global's initializer, if several write it?** SPEC.md speaks of one. Here each
  startup routine that may write the global counts, and readers wait for them all. The exception is
  a routine of another module that only overwrites bytes which the global's own module sets.
- **What if two initializers of a global both read it,** as with a shared counter? They can't both
  be first. If the global is `blank`, that's a cycle. If it's `data`, it has a value from the start,
  so they don't wait for each other, and every other reader still waits for both.

## Rules that must always hold
1. No startup routine reads a global before that global's initializer has run.
2. Of the routines that are free to run, the one that was linked first runs first.
3. Nothing that a routine reads or writes is missed, whatever calls and addresses lead to it.
4. Preloading never changes what a program prints, how it ends, or the memory that `main` finds.
5. Preloading never adds startup work.
6. A cycle is reported with the instructions that cause it, and no image is written.
7. A damaged file is refused with a message, and never crashes the tool.
