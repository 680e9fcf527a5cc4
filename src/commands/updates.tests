// Waits for updates, and the warnings of those that a reader may miss.

import server/scenarios { CommandResult, run_command }
import ../main { link_with, warning, with_objects }
import ../samples { log_level, parser_and_two_writers }

const copier = """
  data parity = 1 | blank line 8 | data copies = baud, line, parity, line+4
  pub func main | load r0, [line] | out r0
  startup copy | more: | load r2, [copies+r1] | load r3, [copies+4+r1] | load r0, [r2]
  store [r3], r0 | add r1, r1, 8 | lt r4, r1, 16 | jnz r4, more
  """

const uart = "pub blank uart 8 | startup defaults | store [uart], 9600 | store [uart+4], 0"

const driver = """
  pub func main | load r0, [uart+4] | out r0
  startup driver | load r1, [uart+4] | load r0, [uart] | div r0, 115200, r0 | store [uart+4], r0
  """

test "a reader sees what other modules add to a registry that's cleared at startup" with scenarios {
  registry = """
    pub blank count 4 | startup zero | store [count], 0 | pub func main
    pub func register | load r0, [count] | add r0, r0, 1 | store [count], r0
    """
  plugins = "startup plugin1 | call register | startup plugin2 | call register"
  with_objects(["startup tally | load r0, [count] | out r0 | {plugins}", registry], () => {
    expect run_command("link a.o b.o -o image") == CommandResult {}
    expect run_command("run image") == CommandResult { stdout: "2\n" }
    expect run_command("link a.o b.o -o image --explain").stdout
      .contains("too early in link order: tally reads count, which zero initializes\n")
    expect run_command("link b.o a.o -o image --explain").stdout
      .contains("too early in link order: tally reads count, which plugin2 updates\n")
  })
}

test "a parser may read the default that its own result overrides, with a warning" with scenarios {
  log = "pub blank level 4 | startup default_level | store [level], 1"
  app = """
    blank setting 4 | pub func main | load r0, [level] | out r0
    startup parse | load r0, [level] | out r0 | store [setting], 9
    startup apply | load r0, [setting] | store [level], r0
    """
  with_objects([app, log], () => {
    expect run_command("link a.o b.o -o image") == CommandResult {
      stderr: """
        preinit: warning: parse reads level before apply writes it, and may miss the update
            read   a.o: parse+0: load r0, [level]
            write  a.o: apply+1: store [level], r0

        """,
    }

    expect run_command("run image") == CommandResult { stdout: "1\n9\n" }
  })
}

test "a routine that walks a table of copies waits for an update or an override" with scenarios {
  (fast, home) = each(
    ("load r0, [baud] | mul r0, r0, 12 | store [baud], r0 | data baud = 9600", ""),
    ("store [baud], 115200", "pub blank baud 4 | startup slow | store [baud], 9600"),
  )
  with_objects([home, "{copier} | startup fast | {fast}"], () => {
    expect run_command("link a.o b.o -o image {each("", "--no-preload")}") == CommandResult {}
    expect run_command("run image") == CommandResult { stdout: "115200\n" }
  })
}

test "a routine that writes one field waits for an override of another" with scenarios {
  with_objects([uart, driver, "startup board | store [uart], 115200"], () => {
    expect run_command("link a.o b.o c.o -o image") == CommandResult {}
    expect run_command("run image") == CommandResult { stdout: "1\n" }
  })
}

test "a routine that misses an override of one field is shown that field's load and store"
    with scenarios {
  override = "startup board | load r0, [ready] | store [uart+4], 0 | store [uart], 115200"
  with_objects([uart, "{driver} | out r0 | store [ready], 1 | blank ready 4 | {override}"], () => {
    expect run_command("link a.o b.o -o image") == warning("""
      driver reads uart before board writes it, and may miss the update
          read   b.o: driver+1: load r0, [uart]
          write  b.o: board+2: store [uart], 115200
      """)
    expect link_with("board after driver", "a.o b.o") == CommandResult {}
    expect run_command("run image") == CommandResult { stdout: "12\n0\n" }
  })
}

test "a conditional update keeps its place, with no warning" with scenarios {
  counter = """
    data count = 0 | pub func main | load r0, [count] | out r0
    startup maybe | in r1 | jz r1, absent | load r0, [count] | add r0, r0, 1 | store [count], r0
    absent: | startup always | load r0, [count] | mul r0, r0, 10 | store [count], r0
    """
  with_objects([counter], () => {
    expect run_command("link a.o -o image") == CommandResult {}
    expect run_command("run image -i 1") == CommandResult { stdout: "10\n" }
  })
}

test "a reader is warned of just the first update that it may miss" with scenarios {
  with_objects([parser_and_two_writers, log_level], () => {
    expect run_command("link a.o b.o -o image") == warning("""
      parse reads level before second writes it, and may miss the update
          read   a.o: parse+0: load r0, [level]
          write  a.o: second+1: store [level], r0
      preinit: warning: second writes level before first overwrites it
          write  a.o: second+1: store [level], r0
          write  a.o: first+1: store [level], r0
      """)
  })
}
