# The machine

## Words and memory
A word has 32 bits, and is either a number or an address. An address is tagged with the global or
function that it points into, and its bits are the offset. The tag goes with the word through
registers and memory, as on a capability machine, so an index can never stray into another global.

Memory is little-endian and holds 64 MiB. Storing a byte into an address turns it into a number.

Each call has its own registers, `r0` to `r15`, which start as zeros. The machine runs the startup
routines in the image's order, and then `main`.

A **fault** stops it. These fault: an access outside a global, a word at an offset that isn't a
multiple of 4, a call to anything but a function's start, more than 65,536 nested calls, and reading
past the end of the input.

An image may also hold **promises**, each of a startup routine and a global. During that routine's
turn, calls included, a load of an unfilled byte of the global faults. A byte is filled if the image
lists it as filled from the start, or once startup has stored to it.

An image may mark globals as **settings**. Each is a public `data` global of one word that holds a
number, and a run may start it with another.

## Assembly
Each declaration, label and instruction has a line to itself, and `;` starts a comment. A name has
letters, digits, `_` and `.`, and can't start with a digit or look like a register. One that the
file doesn't declare comes from another module, whose declaration has to begin with `pub`.

| Declaration | Meaning |
|-|-|
| `blank NAME SIZE` | A global that a routine has to fill in. Until then it holds zeros. |
| `data NAME = 1, f, x+4` | A global that starts with these words |
| `data NAME SIZE`, `data NAME SIZE = …` | The same, padded with zeros |
| `func NAME` | A function, whose code runs up to the next declaration |
| `startup NAME` | A function that's also run before `main` |

A size is in bytes, and is a multiple of 4. Below, `R` is a register. `A` and `B` are each a
register, a number (`7`, `-1`, `0xff`) or an address (`name`, `name+4`). `[A]` is short for `[A+0]`,
and a label is declared as `LABEL:`.

| Opcode | Instruction | Meaning |
|-|-|-|
| 0 | `set R, A` | Copies A. |
| 1, 2 | `load R, [A+B]`, `loadb` | Reads a word, or a byte. |
| 3, 4 | `store [A+B], A`, `storeb` | Writes a word, or its low byte. |
| 5 | `jump LABEL` | Jumps within the function. |
| 6, 7 | `jz R, LABEL`, `jnz` | Jumps if R is, or isn't, the number 0. |
| 8 | `call A, N` | Passes the first N registers (none without N), and gets the callee's `r0` in `r0`. |
| 9 | `ret` | Returns, as does reaching the function's end. |
| 10 | `in R` | Reads the next number of the input. |
| 11 | `out A` | Prints A's bits as a number. |
| 16 to 27 | `add R, A, B`, `sub mul div rem and or xor shl shr eq lt` | Computes. |

Arithmetic is unsigned and wraps. A shift count is taken modulo 32. Dividing by 0 gives all ones,
with A as the remainder. Adding a number to an address, or subtracting one from it, gives an
address, and all else gives a number. Only `eq` compares tags.

## Files
An object starts with `PIO1`, and an image with `PII1`. Next comes the little-endian CRC-32 of the
rest, in which every number is unsigned LEB128.

    body         count, symbols, count, the index of each startup routine's symbol, checks
    symbol       name's length, name, 1 if it's public or else 0, definition
    definition   0                               external
                 1, count, instructions          function
                 2, size in words                blank
                 3, size in words, count, words  data
                 4, size in words, count, words  data that's a setting, only in an image
    instruction  opcode, R or N if it has one, its operands, its target's position if it jumps
    operand      0 to 15 for a register, or a word
    word         16, bits                        number
                 17, symbol's index, offset      address
    checks       nothing                         in an object, or an image with no promises
                 count, promises, count, runs
    promise      the indexes of a startup function, the routine that it stands for, and a global
    run          a global's index, and the start and end of bytes that are filled from the start

The runs are sorted, and don't overlap.
