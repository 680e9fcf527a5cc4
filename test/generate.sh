# Helpers for the scripts that make large programs. This has no #! line, so it isn't run by itself.

count=100000

# Prints an awk program's lines. A `|` stands for a new line, and n is the count.
lines() { awk -v n=$count "BEGIN { $1 }" | tr '|' '\n'; }

# Assembles the lines of the awk program $2 into $1.o.
generate() {
  lines "$2" > "$1.s"
  "$PROGRAM" asm "$1.s" -o "$1.o"
}
