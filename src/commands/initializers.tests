// Waits for initializers, and the reports of their cycles.

import server/scenarios { CommandResult, read_file, run_command, write_file }
import ../main { refusal, with_objects }
import ../samples { has_y, needs_y }

fn flag_setter(bit: Int) -> Text {
  "startup flag{bit} | load r0, [table+4] | or r0, r0, {bit} | store [table+4], r0"
}

fn clearing_loop(size: Int) -> Text {
  "again: | store [table+r1], 0 | add r1, r1, 4 | lt r2, r1, {size} | jnz r2, again"
}

test "an early read is explained and put right" with scenarios {
  with_objects([needs_y, "{has_y} | in r1 | store [y], r1"], () => {
    expect run_command("link a.o b.o -o image --explain").stdout == """
      1. make_y (b.o)
        writes y
        kept make_y+1: store [y], r1 (needs a value from run time)
        2 instructions left
      2. make_x (a.o)
        reads y
        writes x
        too early in link order: make_x reads y, which make_y initializes
          read   a.o: make_x+0: call get_y
                 b.o: get_y+0: load r0, [y]
        kept make_x+0: call get_y (earlier code may write y)
        kept make_x+1: store [x], r0 (needs a value from run time)
        3 instructions left

      """
    expect run_command("run image -i 5") == CommandResult { stdout: "5\n" }
  })
}

test "reading a blank global that nothing fills in gets a warning" with scenarios {
  with_objects(
    ["blank x 4 | data y 4 | startup s | load r0, [y] | load r0, [x] | pub func main"],
    () => {
      expect run_command("link a.o -o image") == CommandResult {
        stderr: """
          preinit: warning: s reads x, which no startup routine fills in
              read   a.o: s+1: load r0, [x]

          """,
      }
    },
  )
}

test "flags may be added to a word that a loop clears, or both arms of a conditional"
    with scenarios {
  clear = each(
    clearing_loop(16),
    "in r0 | jz r0, plain | store [table+4], 8 | jump end | plain: | store [table+4], 0 | end:",
  )
  app = "{flag_setter(1)} | {flag_setter(2)} | pub func main | load r0, [table+4] | out r0"
  with_objects([app, "pub blank table 16 | startup clear | {clear}"], () => {
    expect run_command("link a.o b.o -o image") == CommandResult {}
    expect run_command("run image -i 0") == CommandResult { stdout: "3\n" }
  })
}

test "a loop that clears a table may poll a flag, at its top or out of line" with scenarios {
  step = "add r1, r1, 4 | lt r2, r1, 16 | jnz r2, more"
  clear = each(
    "more: | load r3, [busy] | jnz r3, more | store [table+r1], 0 | {step}",
    """
      more: | store [table+r1], 0 | wait: | load r3, [busy] | jnz r3, slow | {step} | ret
      slow: | call nap | jump wait
      """,
  )
  app = "{flag_setter(1)} | {flag_setter(2)} | pub func main | load r0, [table+4] | out r0"
  core = "pub blank table 16 | data busy = 0 | func nap | startup clear | {clear}"
  with_objects([app.replace("table+4", "table+12"), core], () => {
    expect run_command("link a.o b.o -o image") == CommandResult {}
    expect run_command("run image") == CommandResult { stdout: "3\n" }
  })
}

test "a setter that reads its value back runs before an updater" with scenarios {
  app = """
    startup bump | load r0, [base] | add r0, r0, 1 | store [base], r0
    startup choose | store [base], 100 | load r0, [base]
    pub func main | load r0, [base] | out r0
    """
  with_objects([app, each("pub data base = 0", "pub blank base 4")], () => {
    expect run_command("link a.o b.o -o image") == CommandResult {}
    expect run_command("run image") == CommandResult { stdout: "101\n" }
    expect run_command("link a.o b.o -o image --explain").stdout
      .starts_with("1. choose (a.o)\n  reads base\n  writes base\n")
  })
}

test "routines that need each other's words beyond a loop's reach are a cycle" with scenarios {
  half = """
    blank table 16 | pub func main | startup clear | {clearing_loop(8)}
    startup left | load r0, [table+8] | store [table+12], r0
    startup right | load r0, [table+12] | store [table+8], r0
    """
  with_objects([half], () => {
    linking = run_command("link a.o -o image")
    expect linking.exit_code == 1
      and linking.stderr.contains("circular reads: left -> right -> left")
  })
}

test "a cycle is reported with its instructions, and the old image is kept" with scenarios {
  with_objects([needs_y, "{has_y} | set r2, x | load r1, [r2] | store [y], r1"], () => {
    write_file("image", "old")
    expect run_command("link a.o b.o -o image") == refusal(1, """
      the startup routines can't be ordered
      circular reads: make_x -> make_y -> make_x
        make_x reads y, which make_y initializes
          read   a.o: make_x+0: call get_y
                 b.o: get_y+0: load r0, [y]
          write  b.o: make_y+2: store [y], r1
        make_y reads x, which make_x initializes
          read   b.o: make_y+1: load r1, [r2]
          write  a.o: make_x+1: store [x], r0
      """)
    expect read_file("image") == "old"
  })
}

test "a cycle's report passes over a load that only reads back" with scenarios {
  ring = """
    blank t 12 | pub func main
    startup left | store [t], 1 | load r0, [t] | load r1, [t+4] | store [t+8], r1
    startup right | load r0, [t+8] | store [t+4], r0
    """
  with_objects([ring], () => {
    expect run_command("link a.o -o image {each("", "--no-preload")}") == refusal(1, """
      the startup routines can't be ordered
      circular reads: left -> right -> left
        left reads t, which right initializes
          read   a.o: left+2: load r1, [t+4]
          write  a.o: right+1: store [t+4], r0
        right reads t, which left initializes
          read   a.o: right+0: load r0, [t+8]
          write  a.o: left+3: store [t+8], r1
        if t is meant to start as zeros, declare it as data
      """)
  })
}

test "a cycle through one shared counter comes with advice that works" with scenarios {
  users =
    "startup s | call count | startup t | call count | func count | load r0, [n] | store [n], r0"
  with_objects(["{users} | pub func main", "pub blank n 4", "pub data n 4"], () => {
    expect run_command("link a.o b.o -o image").stderr
      .ends_with("if n is meant to start as zeros, declare it as data\n")
    expect run_command("link a.o c.o -o image") == CommandResult {}
  })
}
