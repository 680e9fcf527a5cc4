# Notes

## Rules that must always hold
1. Every image obeys each `after` line of every order file, and each wait for an initializer that no
   `trusts` line dropped. So only a global's initializers read it before they have all run, and no
   routine gets a byte of a blank global that a later one is the first to fill in. Where a wait was
   dropped, the routine faults before it gets an unfilled byte of that global, with or without
   preloading.
2. Of the routines that are free to run, the one that was linked first runs first.
3. Nothing that a routine reads or writes is missed, whatever calls and addresses lead to it.
4. Preloading never adds startup work. It never changes what a program prints, how it ends, or the
   memory that `main` finds, whatever its settings are set to.
5. A cycle is reported with the instructions and `after` lines that cause it, and no image is
   written.
6. A damaged file is refused with a message, and never crashes the tool.
7. A routine sees every startup write to a byte that it only reads, or to a global that it can't
   write at all, or else the link warns of that routine. The exceptions are a write that an `after`
   line puts later, and one whose wait a `trusts` line dropped. Waiting for these writes never turns
   a link into a cycle.
8. If a program links without its `trusts` lines, adding them leaves its image the same.
9. Only a global that the link marked can be set, and marking it changes neither the order of the
   startup routines nor the warnings.
10. `run` never changes the image, so one run's settings don't reach the next.
11. How a function's code is laid out doesn't change what's sure.

## Other rules
These add to those of SPEC.md, README.md and RULES.md.

### Order
- Link order is the order of the objects on the command line, and then of the routines in each.
- A routine may read a global that it initializes, even before it writes it. It then sees zeros,
  unless it's checked for that global.
- A module's update of its own global initializes it. So it's a cycle if the update needs a reader's
  result. If its store is sure, another module's store to those bytes is an override.
- A wait for an update gives way to a wait for an initializer. So if a module's routine may write
  its own `data` global, it runs before another module's updater, and is warned if it only reads
  bytes that the updater writes.

### Warnings and cycles
- The first startup routine in link order that reads a blank global which none may write gets a
  warning, and the link goes on. Later readers get none. It goes by whole global, so there's none
  for one field that nothing fills in, or if some store may go to that global among others.
- A reader gets one warning of missed updates for each global that it can't write, and one for all
  those that it may. Each names the first such writer to run that no `after` line silences.
- A routine that may write its own module's global, and waits for an override of other bytes, still
  brings the warning that the override runs before an initializer. An `after` line silences it.
- A routine whose write may be undone gets one warning for each global. It gets a second only if the
  first names an initializer that writes other bytes, and another routine overwrites its own.
- An override that only reads back counts as not reading, like any other writer. So one that stores,
  loads the value again and so undoes another override brings the warning too.
- A dropped wait doesn't silence the warning of an undone write, since the image checks only loads.
- Each group of routines that wait for each other gets one cycle in the report: a shortest one
  through its first routine.
- A cycle's report shows a store that initializes, even if only an override has the load's bytes.

### Images
- A startup routine that other code refers to keeps its body. What's left of its setup becomes a new
  function, `NAME.rest`.
- In an image, a private name that's already taken gets a number, as in `helper.7`.
- An image holds a preloaded global up to its last word that isn't zero, so one store at the end of
  64 MiB makes an image of 32 MiB.

### Order files and promises
- In an order file, a name that several objects define is ambiguous whatever its kinds are, and even
  if one is public. An object's name may have spaces and colons, but not `;`.
- An order file that isn't UTF-8 counts as unreadable. One that's unreadable, or is the output, is
  reported before a mistake in any other. Only the first mistake in all the files is reported.
- A repeated rule is shown with its first line, and a routine's own `trusts` line is shown rather
  than a `*`. But each `trusts` line that covers no dropped wait gets a warning, even beside a
  cycle.
- A store at an offset that the analysis can't tell, as in a loop, may write its whole global. None
  of that global's bytes is then filled from the start.
- A broken promise's message gives the load's offset, and that of its first unfilled byte.
- A routine that's wholly preloaded has had its promises checked by the link, so the image has no
  check for it, though `--explain` lists one.

### Settings
- Settings are listed by the order of the objects and then of their declarations, whatever the order
  of the `--setting` options.
- `pub data x 4`, which gives no value, may be a setting, and starts as 0.
- `--set` doesn't fill a setting for a routine that trusts it. So if a startup routine may write the
  setting, a checked load before that store faults, set or not.
- Setting a name twice is refused even if both numbers are the same.
- Of several mistakes in `--setting` or `--set` options, just one is reported.

### The analysis
- If a routine reaches one call with over 32 different lists of arguments, the analysis forgets the
  later ones' numbers and offsets. It forgets their globals too only after 1,000 more combinations
  of globals than the program has symbols. The routine then seems to touch every global.
  Routines share the analysis of a call with the same arguments, so one that makes few calls may
  inherit what was forgotten for another, and get a false cycle that depends on link order.
- To tell what such a routine only reads, its calls are followed again by their constants, within
  RULES.md's limits on what's sure. Past those, a store is taken to be seen only by forgetting if
  it can be skipped and each way to it has a call whose arguments were forgotten.
- A load that may give the addresses of 64 or more of the globals that it reads is taken to walk a
  list, and to go on to that list's end.
