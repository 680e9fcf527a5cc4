// These tests run the real main on a simulated machine.

import crc
import random
import server/scenarios {
  CommandResult, check_all_or_nothing, read_file, read_file_bytes, run_command, write_file,
}
import ./planned_programs { Plan }
import ./random_programs
import ./samples

// Assembles the sources into a.o, b.o and so on, and then runs a test's commands.
fn with_objects(sources: [Str], scene: fn()) {
  scenarios.run(main, autostart: false, () => {
    for index, source in sources {
      object = samples.object_name(index)
      file = object.replace(".o", ".s")
      write_file(file, source.replace("|", "\n"))
      expect run_command("asm {file} -o {object}") == CommandResult {}
    }

    scene()
  })
}

fn refusal(exit_code: u8, message: Str) -> CommandResult {
  CommandResult { exit_code, stderr: "preinit: {message}\n" }
}

fn warning(message: Str) -> CommandResult {
  CommandResult { stderr: "preinit: warning: {message}\n" }
}

const echo =
  "blank x 4 | startup setup | in r0 | store [x], r0 | pub func main | load r0, [x] | out r0"

test "assemble, link and run" with scenarios {
  with_objects([echo], () => {
    expect run_command("link a.o -o image") == CommandResult {}
    expect run_command("run image -i 42 --steps")
      == CommandResult { stdout: "42\n", stderr: "startup took 3 steps\n" }
    expect run_command("run image") == refusal(3, "fault at setup+0: in r0: there's no more input")
  })
}

test "dump lists an object" with scenarios {
  with_objects([samples.every_form], () => {
    expect run_command("dump a.o")
      == CommandResult { stdout: "{samples.every_form}; startup 1: setup\n" }
  })
}

test "each refusal has a message and an exit code" with scenarios {
  with_objects(["func f"], () => {
    write_file("bad.s", "func f\nfly")
    expect run_command("asm bad.s -o x")
      == refusal(1, "bad.s:2: expected an instruction, but found 'fly'")
    expect run_command("link a.s -o x") == refusal(1, "a.s: not an object file or an image")
    expect run_command("link a.o -o x") == refusal(1, "there's no public function called main")
    expect run_command("run a.o") == refusal(1, "a.o is an object, not an image")
    expect run_command("dump x") == refusal(2, "x: no such file or folder")
    expect run_command("asm a.s -o a.s") == refusal(2, "a.s is an input, so it can't be the output")
    expect read_file("a.s") == "func f"
    expect run_command("link -o x").exit_code == 2
  })
}

test "an image is written whole or not at all" with scenarios {
  with_objects([echo], () => check_all_or_nothing("link a.o -o image"))
}

const needs_y =
  "pub blank x 4 | startup make_x | call get_y | store [x], r0 | out r0 | pub func main"

const has_y = "blank y 4 | pub func get_y | load r0, [y] | startup make_y"

test "an early read is explained and put right" with scenarios {
  with_objects([needs_y, "{has_y} | in r1 | store [y], r1"], () => {
    expect run_command("link a.o b.o -o image --explain").stdout == """
      1. make_y (b.o)
        writes y
        kept make_y+1: store [y], r1 (needs a value from run time)
        2 instructions left
      2. make_x (a.o)
        reads y
        writes x
        too early in link order: make_x reads y, which make_y initializes
          read   a.o: make_x+0: call get_y
                 b.o: get_y+0: load r0, [y]
        kept make_x+0: call get_y (earlier code may write y)
        kept make_x+1: store [x], r0 (needs a value from run time)
        3 instructions left

      """
    expect run_command("run image -i 5") == CommandResult { stdout: "5\n" }
  })
}

test "a cycle is reported with its instructions, and the old image is kept" with scenarios {
  with_objects([needs_y, "{has_y} | set r2, x | load r1, [r2] | store [y], r1"], () => {
    write_file("image", "old")
    expect run_command("link a.o b.o -o image") == refusal(1, """
      the startup routines can't be ordered
      circular reads: make_x -> make_y -> make_x
        make_x reads y, which make_y initializes
          read   a.o: make_x+0: call get_y
                 b.o: get_y+0: load r0, [y]
          write  b.o: make_y+2: store [y], r1
        make_y reads x, which make_x initializes
          read   b.o: make_y+1: load r1, [r2]
          write  a.o: make_x+1: store [x], r0
      """)
    expect read_file("image") == "old"
  })
}

test "a cycle's report passes over a load that only reads back" with scenarios {
  ring = """
    blank t 12 | pub func main
    startup left | store [t], 1 | load r0, [t] | load r1, [t+4] | store [t+8], r1
    startup right | load r0, [t+8] | store [t+4], r0
    """
  with_objects([ring], () => {
    expect run_command("link a.o -o image {each("", "--no-preload")}") == refusal(1, """
      the startup routines can't be ordered
      circular reads: left -> right -> left
        left reads t, which right initializes
          read   a.o: left+2: load r1, [t+4]
          write  a.o: right+1: store [t+4], r0
        right reads t, which left initializes
          read   a.o: right+0: load r0, [t+8]
          write  a.o: left+3: store [t+8], r1
        if t is meant to start as zeros, declare it as data
      """)
  })
}

test "reading a blank global that nothing fills in gets a warning" with scenarios {
  with_objects(
    ["blank x 4 | data y 4 | startup s | load r0, [y] | load r0, [x] | pub func main"],
    () => {
      expect run_command("link a.o -o image") == CommandResult {
        stderr: """
          preinit: warning: s reads x, which no startup routine fills in
              read   a.o: s+1: load r0, [x]

          """,
      }
    },
  )
}

test "preloading saves steps unless it's turned off" with scenarios {
  with_objects([needs_y, "{has_y} | store [y], 6"], () => {
    expect run_command("link a.o b.o -o fast --explain").stdout
      .contains("  preloaded 1 store into y\n  nothing left to run\n")
    expect run_command("link a.o b.o -o slow --no-preload") == CommandResult {}
    expect run_command("run fast --steps")
      == CommandResult { stdout: "6\n", stderr: "startup took 3 steps\n" }
    expect run_command("run slow --steps")
      == CommandResult { stdout: "6\n", stderr: "startup took 8 steps\n" }
  })
}

test "a cycle through one shared counter comes with advice that works" with scenarios {
  users =
    "startup s | call count | startup t | call count | func count | load r0, [n] | store [n], r0"
  with_objects(["{users} | pub func main", "pub blank n 4", "pub data n 4"], () => {
    expect run_command("link a.o b.o -o image").stderr
      .ends_with("if n is meant to start as zeros, declare it as data\n")
    expect run_command("link a.o c.o -o image") == CommandResult {}
  })
}

test "an override that its initializer would undo gets a warning" with scenarios {
  (setup, setup_site) =
    each(("store [x], 1", "0: store [x], 1"), ("in r0 | store [x+r0], 1", "1: store [x+r0], 1"))
  home = "pub blank x 4 | startup setup | {setup} | pub func main"
  (tweak, tweak_site) = each(
    ("store [x], 2 | store [x], 3", "0: store [x], 2"),
    ("in r0 | storeb [x+r0], 2", "1: storeb [x+r0], 2"),
  )

  with_objects([home, "startup tweak | {tweak}"], () => {
    expect run_command("link a.o b.o -o image") == CommandResult {}
    expect run_command("link b.o a.o -o image") == warning("""
      tweak writes x before setup initializes it
          write  b.o: tweak+{tweak_site}
          write  a.o: setup+{setup_site}
      """)
  })
}

test "the warning is for an override before the last initializer, and not for other bytes"
    with scenarios {
  home = """
    pub blank x 12 | pub func main | startup early | store [x], 1
    startup late | load r0, [y] | store [x+4], r0
    """
  others = "startup tweak | store [x+4], 2 | startup extend | store [x+8], 3"
  with_objects([home, others, "pub blank y 4 | startup make_y | store [y], 1"], () => {
    expect run_command("link a.o b.o c.o -o image") == warning("""
      tweak writes x before late initializes it
          write  b.o: tweak+0: store [x+4], 2
          write  a.o: late+1: store [x+4], r0
      """)
  })
}

test "if the last initializer writes other bytes, a second warning shows the real clash"
    with scenarios {
  home = "pub blank x 8 | startup low | store [x], 1 | startup high | store [x+4], 1"
  with_objects(["startup tweak | storeb [x+3], 2 | pub func main", home], () => {
    expect run_command("link a.o b.o -o image") == warning("""
      tweak writes x before high initializes it
          write  a.o: tweak+0: storeb [x+3], 2
          write  b.o: high+0: store [x+4], 1
      preinit: warning: tweak writes x before low overwrites it
          write  a.o: tweak+0: storeb [x+3], 2
          write  b.o: low+0: store [x], 1
      """)
  })
}

test "writes to different bytes of one word get no warning" with scenarios {
  home = "pub blank x 4 | startup setup | storeb [x], 1 | pub func main"
  with_objects(["startup extend | storeb [x+1], 2", home], () => {
    expect run_command("link a.o b.o -o image") == CommandResult {}
  })
}

test "a store past a global's end only overrides one to the same bytes, or to all of the global"
    with scenarios {
  (setup, tweak, is_override) = each(
    ("store [x+8], 1", "storeb [x+9], 2", true),
    ("store [x+-4], 1", "store [x+-4], 2", true),
    ("store [x], 1 | store [x+4], 1", "store [x+8], 2", true),
    ("store [x+8], 1", "store [x+12], 2", false),
    ("store [x+8], 1", "store [x], 2", false),
  )
  home = "pub blank x 8 | startup setup | {setup} | pub func main"
  with_objects(["startup tweak | {tweak}", home], () => {
    linking = run_command("link a.o b.o -o image")
    expect linking.exit_code == 0
    expect linking.stderr.contains("tweak writes x before setup initializes it") == is_override
  })
}

test "an override at an unknown index is warned of if its own module writes each word"
    with scenarios {
  (last, is_override) = each(("store [x+4], 1", true), ("storeb [x+4], 1", false))
  home = "pub blank x 8 | startup setup | store [x], 1 | {last} | pub func main"
  with_objects(["startup tweak | in r0 | store [x+r0], 2", home], () => {
    verb = if is_override { "initializes" } else { "overwrites" }
    expect run_command("link a.o b.o -o image") == warning("""
      tweak writes x before setup {verb} it
          write  a.o: tweak+1: store [x+r0], 2
          write  b.o: setup+0: store [x], 1
      """)
  })
}

test "an override that's undone gets a warning, even if its routine fills in other bytes"
    with scenarios {
  home = "pub blank port 8 | startup init | store [port], 80 | pub func main"
  with_objects(["startup init | store [port+4], 5 | store [port], 9", home], () => {
    expect run_command("link b.o a.o -o image") == CommandResult {}
    expect run_command("link a.o b.o -o image") == warning("""
      init writes port before init overwrites it
          write  a.o: init+1: store [port], 9
          write  b.o: init+0: store [port], 80
      """)
  })
}

test "a default that's stored and loaded again undoes an override with a warning" with scenarios {
  home = "pub blank port 8 | pub func main | startup init | store [port], 80 | load r0, [port]"
  with_objects(["startup tweak | store [port+4], 5 | store [port], 9", home], () => {
    expect run_command("link {each("a.o b.o", "b.o a.o")} -o image") == warning("""
      tweak writes port before init overwrites it
          write  a.o: tweak+1: store [port], 9
          write  b.o: init+0: store [port], 80
      """)
  })
}

test "a routine that builds on an earlier write undoes nothing" with scenarios {
  home = "pub blank port 8 | pub func main | startup init | load r0, [port] | store [port], r0"
  with_objects(["startup tweak | store [port+4], 5 | store [port], 9", home], () => {
    expect run_command("link a.o b.o -o image") == CommandResult {}
  })
}

test "two overrides that a wait swaps get a warning" with scenarios {
  home = "pub blank port 4 | startup init | store [port], 80 | pub func main"
  first = "startup first | load r0, [y] | call put, 1 | func put | store [port], r0"
  second = "startup second | store [port], 2 | pub blank y 4 | startup make_y | store [y], 1"
  with_objects([home, first, second], () => {
    expect run_command("link a.o b.o c.o -o image") == warning("""
      second writes port before first overwrites it
          write  c.o: second+0: store [port], 2
          write  b.o: first+1: call put, 1
                 b.o: put+0: store [port], r0
      """)
  })
}

test "a reader sees what other modules add to a registry that's cleared at startup" with scenarios {
  registry = """
    pub blank count 4 | startup zero | store [count], 0 | pub func main
    pub func register | load r0, [count] | add r0, r0, 1 | store [count], r0
    """
  plugins = "startup plugin1 | call register | startup plugin2 | call register"
  with_objects(["startup tally | load r0, [count] | out r0 | {plugins}", registry], () => {
    expect run_command("link a.o b.o -o image") == CommandResult {}
    expect run_command("run image") == CommandResult { stdout: "2\n" }
    expect run_command("link a.o b.o -o image --explain").stdout
      .contains("too early in link order: tally reads count, which zero initializes\n")
    expect run_command("link b.o a.o -o image --explain").stdout
      .contains("too early in link order: tally reads count, which plugin2 updates\n")
  })
}

test "a parser may read the default that its own result overrides, with a warning" with scenarios {
  log = "pub blank level 4 | startup default_level | store [level], 1"
  app = """
    blank setting 4 | pub func main | load r0, [level] | out r0
    startup parse | load r0, [level] | out r0 | store [setting], 9
    startup apply | load r0, [setting] | store [level], r0
    """
  with_objects([app, log], () => {
    expect run_command("link a.o b.o -o image") == CommandResult {
      stderr: """
        preinit: warning: parse reads level before apply writes it, and may miss the update
            read   a.o: parse+0: load r0, [level]
            write  a.o: apply+1: store [level], r0

        """,
    }

    expect run_command("run image") == CommandResult { stdout: "1\n9\n" }
  })
}

const copier = """
  data parity = 1 | blank line 8 | data copies = baud, line, parity, line+4
  pub func main | load r0, [line] | out r0
  startup copy | more: | load r2, [copies+r1] | load r3, [copies+4+r1] | load r0, [r2]
  store [r3], r0 | add r1, r1, 8 | lt r4, r1, 16 | jnz r4, more
  """

test "a routine that walks a table of copies waits for an update or an override" with scenarios {
  (fast, home) = each(
    ("load r0, [baud] | mul r0, r0, 12 | store [baud], r0 | data baud = 9600", ""),
    ("store [baud], 115200", "pub blank baud 4 | startup slow | store [baud], 9600"),
  )
  with_objects([home, "{copier} | startup fast | {fast}"], () => {
    expect run_command("link a.o b.o -o image {each("", "--no-preload")}") == CommandResult {}
    expect run_command("run image") == CommandResult { stdout: "115200\n" }
  })
}

const uart = "pub blank uart 8 | startup defaults | store [uart], 9600 | store [uart+4], 0"

const driver = """
  pub func main | load r0, [uart+4] | out r0
  startup driver | load r1, [uart+4] | load r0, [uart] | div r0, 115200, r0 | store [uart+4], r0
  """

test "a routine that writes one field waits for an override of another" with scenarios {
  with_objects([uart, driver, "startup board | store [uart], 115200"], () => {
    expect run_command("link a.o b.o c.o -o image") == CommandResult {}
    expect run_command("run image") == CommandResult { stdout: "1\n" }
  })
}

test "if the override needs its result, it's warned by that field's instructions" with scenarios {
  override = "startup board | load r0, [ready] | store [uart+4], 0 | store [uart], 115200"
  with_objects([uart, "{driver} | out r0 | store [ready], 1 | blank ready 4 | {override}"], () => {
    expect run_command("link a.o b.o -o image") == warning("""
      driver reads uart before board writes it, and may miss the update
          read   b.o: driver+1: load r0, [uart]
          write  b.o: board+2: store [uart], 115200
      """)
    expect link_with("board after driver", "a.o b.o") == CommandResult {}
    expect run_command("run image") == CommandResult { stdout: "12\n0\n" }
  })
}

test "a conditional update keeps its place, with no warning" with scenarios {
  counter = """
    data count = 0 | pub func main | load r0, [count] | out r0
    startup maybe | in r1 | jz r1, absent | load r0, [count] | add r0, r0, 1 | store [count], r0
    absent: | startup always | load r0, [count] | mul r0, r0, 10 | store [count], r0
    """
  with_objects([counter], () => {
    expect run_command("link a.o -o image") == CommandResult {}
    expect run_command("run image -i 1") == CommandResult { stdout: "10\n" }
  })
}

// Both writers need the parser's result, and `second` runs first.
const parser_and_two_writers = """
  blank setting 4 | blank ready 4 | pub func main
  startup parse | load r0, [level] | store [setting], 9
  startup first | load r0, [ready] | store [level], r0
  startup second | load r0, [setting] | store [level], r0 | store [ready], 1
  """

const log_level = "pub blank level 4 | startup default_level | store [level], 1"

test "a reader is warned of just the first update that it may miss" with scenarios {
  with_objects([parser_and_two_writers, log_level], () => {
    expect run_command("link a.o b.o -o image") == warning("""
      parse reads level before second writes it, and may miss the update
          read   a.o: parse+0: load r0, [level]
          write  a.o: second+1: store [level], r0
      preinit: warning: second writes level before first overwrites it
          write  a.o: second+1: store [level], r0
          write  a.o: first+1: store [level], r0
      """)
  })
}

fn flag_setter(bit: Int) -> Text {
  "startup flag{bit} | load r0, [table+4] | or r0, r0, {bit} | store [table+4], r0"
}

fn clearing_loop(size: Int) -> Text {
  "again: | store [table+r1], 0 | add r1, r1, 4 | lt r2, r1, {size} | jnz r2, again"
}

test "flags may be added to a word that a loop clears, or both arms of a conditional"
    with scenarios {
  clear = each(
    clearing_loop(16),
    "in r0 | jz r0, plain | store [table+4], 8 | jump end | plain: | store [table+4], 0 | end:",
  )
  app = "{flag_setter(1)} | {flag_setter(2)} | pub func main | load r0, [table+4] | out r0"
  with_objects([app, "pub blank table 16 | startup clear | {clear}"], () => {
    expect run_command("link a.o b.o -o image") == CommandResult {}
    expect run_command("run image -i 0") == CommandResult { stdout: "3\n" }
  })
}

test "a loop that clears a table may poll a flag, at its top or out of line" with scenarios {
  step = "add r1, r1, 4 | lt r2, r1, 16 | jnz r2, more"
  clear = each(
    "more: | load r3, [busy] | jnz r3, more | store [table+r1], 0 | {step}",
    """
      more: | store [table+r1], 0 | wait: | load r3, [busy] | jnz r3, slow | {step} | ret
      slow: | call nap | jump wait
      """,
  )
  app = "{flag_setter(1)} | {flag_setter(2)} | pub func main | load r0, [table+4] | out r0"
  core = "pub blank table 16 | data busy = 0 | func nap | startup clear | {clear}"
  with_objects([app.replace("table+4", "table+12"), core], () => {
    expect run_command("link a.o b.o -o image") == CommandResult {}
    expect run_command("run image") == CommandResult { stdout: "3\n" }
  })
}

test "routines that need each other's words beyond a loop's reach are a cycle" with scenarios {
  half = """
    blank table 16 | pub func main | startup clear | {clearing_loop(8)}
    startup left | load r0, [table+8] | store [table+12], r0
    startup right | load r0, [table+12] | store [table+8], r0
    """
  with_objects([half], () => {
    linking = run_command("link a.o -o image")
    expect linking.exit_code == 1
      and linking.stderr.contains("circular reads: left -> right -> left")
  })
}

test "a setter that reads its value back runs before an updater" with scenarios {
  app = """
    startup bump | load r0, [base] | add r0, r0, 1 | store [base], r0
    startup choose | store [base], 100 | load r0, [base]
    pub func main | load r0, [base] | out r0
    """
  with_objects([app, each("pub data base = 0", "pub blank base 4")], () => {
    expect run_command("link a.o b.o -o image") == CommandResult {}
    expect run_command("run image") == CommandResult { stdout: "101\n" }
    expect run_command("link a.o b.o -o image --explain").stdout
      .starts_with("1. choose (a.o)\n  reads base\n  writes base\n")
  })
}

test "setters, a registry, a ring and flags all work in one program" with scenarios {
  core = """
    pub data base = 0
    pub blank count 4
    startup zero | store [count], 0
    pub func register | load r0, [count] | add r0, r0, 1 | store [count], r0
    pub blank level 4
    startup default_level | store [level], 1
    pub blank port 8
    startup default_port | store [port], 80
    pub blank table 16
    startup clear | again: | store [table+r1], 0 | add r1, r1, 4 | lt r2, r1, 16 | jnz r2, again
    pub blank mode 4
    startup pick | in r0 | jz r0, plain | store [mode], 8 | jump end | plain: | store [mode], 0
    end:
    """
  app = """
    startup bump | load r0, [base] | add r0, r0, 1 | store [base], r0
    startup choose | store [base], 100 | load r0, [base]
    blank seen 4
    startup tally | load r0, [count] | store [seen], r0
    startup plugin1 | call register
    startup plugin2 | call register
    blank setting 4
    blank logged 4
    startup parse | load r0, [level] | store [logged], r0 | store [setting], 9
    startup apply | load r0, [setting] | store [level], r0
    startup flag1 | load r0, [table+4] | or r0, r0, 1 | store [table+4], r0 | load r0, [mode]
    or r0, r0, 1 | store [mode], r0
    startup flag2 | load r0, [table+4] | or r0, r0, 2 | store [table+4], r0 | load r0, [mode]
    or r0, r0, 2 | store [mode], r0
    pub func main | load r0, [base] | out r0 | load r0, [seen] | out r0 | load r0, [logged]
    out r0 | load r0, [level] | out r0 | load r0, [table+4] | out r0 | load r0, [mode] | out r0
    """
  with_objects([app, core], () => {
    expect run_command("link a.o b.o -o image") == warning("""
      parse reads level before apply writes it, and may miss the update
          read   a.o: parse+0: load r0, [level]
          write  a.o: apply+1: store [level], r0
      """)
    expect run_command("run image -i 1") == CommandResult { stdout: "101\n2\n1\n9\n3\n11\n" }
  })
}

test "an image's private names are told apart" with scenarios {
  with_objects(["data own 4", "data own 4 | pub func main"], () => {
    expect run_command("link a.o b.o -o image") == CommandResult {}
    expect run_command("dump image").stdout == "data own 4\ndata own.1 4\npub func main\n"
  })
}

// Links with an order file, in which a `|` stands for a new line.
fn link_with(rules: Str, arguments: Str = "a.o") -> CommandResult {
  write_file("order", rules.replace("|", "\n"))
  run_command("link {arguments} --order order -o image")
}

const printers = "startup s | out 1 | startup t | out 2 | startup u | out 3 | pub func main"

test "an after line holds a routine back, and ties follow link order" with scenarios {
  with_objects([printers, "startup s | out 4"], () => {
    expect link_with("; why | a.o:s after b.o:s | a.o:s after u", "a.o b.o --explain").stdout
      .contains("""
        4. s (a.o)
          waits for s (order:2: a.o:s after b.o:s)
          waits for u (order:3: a.o:s after u)
        """)
    expect run_command("run image") == CommandResult { stdout: "2\n3\n4\n1\n" }
  })
}

test "a cycle shows each after line in place of instructions" with scenarios {
  with_objects([needs_y, "{has_y} | store [y], 6 | startup other"], () => {
    expect link_with("other after make_x | | make_y after other", "a.o b.o") == refusal(1, """
      the startup routines can't be ordered
      circular reads: make_x -> make_y -> other -> make_x
        make_x reads y, which make_y initializes
          read   a.o: make_x+0: call get_y
                 b.o: get_y+0: load r0, [y]
          write  b.o: make_y+0: store [y], 6
        order:3: make_y after other
        order:1: other after make_x
      """)
    expect link_with("other after make_y | make_y after other", "a.o b.o").stderr
      .ends_with("make_y\n  order:2: make_y after other\n  order:1: other after make_y\n")
    expect read_file_bytes("image") is none
  })
}

test "a wait for an update gives way to an after line" with scenarios {
  app = "startup apply | store [level], 2 | startup show | load r0, [level] | out r0"
  with_objects([log_level, "{app} | pub func main"], () => {
    expect link_with("apply after show", "a.o b.o") == CommandResult {}
    expect run_command("run image") == CommandResult { stdout: "1\n" }
  })
}

test "an after line silences a missed update for just its own pair" with scenarios {
  with_objects([parser_and_two_writers, log_level], () => {
    expect link_with("second after parse | first after second", "a.o b.o") == warning("""
      parse reads level before first writes it, and may miss the update
          read   a.o: parse+0: load r0, [level]
          write  a.o: first+1: store [level], r0
      """)
    expect link_with("second after parse | first after second | first after parse", "a.o b.o")
      == CommandResult {}
  })
}

test "an after line silences an undone write for just its own pair" with scenarios {
  (also, verb) = each(("", "initializes"), ("| store [x+4], 3", "overwrites"))
  home = "pub blank x 8 | startup s | store [x], 1 | startup t | store [x], 2 | pub func main"
  with_objects(["startup tweak | store [x], 3 {also}", home], () => {
    (silenced, other, value) = each(("s", "t", 2), ("t", "s", 1))
    expect link_with("{silenced} after tweak", "a.o b.o") == warning("""
      tweak writes x before {other} {verb} it
          write  a.o: tweak+0: store [x], 3
          write  b.o: {other}+0: store [x], {value}
      """)
    expect link_with("s after tweak | t after tweak", "a.o b.o") == CommandResult {}
  })
}

test "an order file that's wrong, unreadable or the output is refused" with scenarios {
  with_objects([printers], () => {
    expect link_with("s after t | s after v") == refusal(1, "order:2: v isn't defined")
    expect run_command("link a.o --order gone -o image")
      == refusal(2, "gone: no such file or folder")
    expect read_file_bytes("image") is none
    expect run_command("link a.o --order order -o ./order")
      == refusal(2, "./order is an input, so it can't be the output")
    expect read_file("order") == "s after t \n s after v"
  })
}

test "a second order file adds to the first" with scenarios {
  with_objects([printers], () => {
    write_file("a.order", "s after t\n")
    write_file("b.order", "t after u\n")
    expect run_command("link a.o --order a.order --order b.order -o image") == CommandResult {}
    expect run_command("run image") == CommandResult { stdout: "3\n2\n1\n" }
    expect run_command("link a.o --order missing.order --order b.order -o other")
      == refusal(2, "missing.order: no such file or folder")
  })
}

test "copies, fields, polling loops and two order files all work in one program" with scenarios {
  core = """
    pub blank uart 8
    startup defaults | store [uart], 9600 | store [uart+4], 0 | pub blank t 16 | data busy = 0
    func nap
    startup clear_t | more: | store [t+r1], 0 | wait: | load r3, [busy] | jnz r3, slow
    add r1, r1, 4 | lt r2, r1, 16 | jnz r2, more | ret | slow: | call nap | jump wait
    pub blank u 16
    startup clear_u | more: | load r3, [busy] | jnz r3, more | store [u+r1], 0 | add r1, r1, 4
    lt r2, r1, 16 | jnz r2, more
    """
  app = """
    startup banner | out 3
    startup console | out 2
    startup power | out 1 | data baud = 9600 | data parity = 1 | blank line 8
    data copies = baud, line, parity, line+4
    startup copy | more: | load r2, [copies+r1] | load r3, [copies+4+r1] | load r0, [r2]
    store [r3], r0 | add r1, r1, 8 | lt r4, r1, 16 | jnz r4, more
    startup fast | load r0, [baud] | mul r0, r0, 12 | store [baud], r0
    startup driver | load r0, [uart] | div r0, 115200, r0 | store [uart+4], r0
    startup board | store [uart], 115200 | data count = 0
    startup maybe | in r1 | jz r1, absent | load r0, [count] | add r0, r0, 1 | store [count], r0
    absent:
    startup always | load r0, [count] | mul r0, r0, 10 | store [count], r0
    startup f1 | load r0, [t+12] | or r0, r0, 1 | store [t+12], r0 | load r0, [u+12] | or r0, r0, 4
    store [u+12], r0
    startup f2 | load r0, [t+12] | or r0, r0, 2 | store [t+12], r0 | load r0, [u+12] | or r0, r0, 8
    store [u+12], r0
    pub func main | load r0, [line] | out r0 | load r0, [uart+4] | out r0 | load r0, [count]
    out r0 | load r0, [t+12] | out r0 | load r0, [u+12] | out r0
    """
  with_objects([core, app], () => {
    write_file("a.order", "banner after console\n")
    write_file("b.order", "console after power\n")
    expect run_command("link a.o b.o --order a.order --order b.order -o image") == CommandResult {}
    expect run_command("run image -i 1")
      == CommandResult { stdout: "1\n2\n3\n115200\n1\n10\n3\n12\n" }
  })
}

test "an image's checks are listed, and a fault says which promise was broken" with scenarios {
  with_objects([], () => {
    image = samples.checked("startup s | out 1 | call f | func f | load r0, [x+8] | pub func main")
    write_file("image", binary.encode(:image, image))
    expect run_command("dump image").stdout.ends_with("""
      ; startup 1: s
      ; checked while s starts up: s trusts x
      ; filled from the start: x, bytes 8 to 10

      """)
    message =
      "fault at f+0: load r0, [x+8]: s trusts x, but loads offset 8 before byte 11 is filled"
    expect run_command("run image") == CommandResult { ..refusal(3, message), stdout: "1\n" }
  })
}

test "damaged checks are refused, or else listed and run" (distance: u8, byte: u8) with scenarios {
  image = samples.checked("startup s | loadb r0, [x+8] | pub func main")
  var body = copy binary.encode(:image, image)[8..]
  body[body.size - 1 - distance % 8] = byte % 16
  with_objects([], () => {
    write_file("image", concat(["PII1", crc.crc32(0, body).le_bytes(), body]))
    (listed, ran) = (run_command("dump image"), run_command("run image"))
    expect (listed.exit_code, ran.exit_code) is (1, 1) | (0, 0) | (0, 3)
  })
}

const console_heap_and_logger = """
  startup init | out 1
  blank heap 64 | blank top 4 | startup heap_init | store [top], heap
  pub func alloc | load r1, [top] | add r2, r1, r0 | store [top], r2 | set r0, r1
  pub blank port 4 | startup default_port | store [port], 80
  pub func log | jz r0, plain | load r1, [clock] | out r1 | plain: | out 7
  """

const three_false_cycles = """
  startup init | out 2
  startup override | store [port], 9
  blank memory 4 | startup probe | in r0 | call log, 1 | store [memory], 64
  pub blank clock 4 | startup start_clock | load r0, [memory] | store [clock], r0
  blank cfg 8 | blank size 4
  startup sizing | in r1 | load r0, [cfg+r1] | add r0, r0, 8 | store [size], r0
  startup late | load r0, [size] | store [cfg+4], r0
  startup early | store [cfg], 0
  blank first 4 | startup user1 | set r0, 8 | call alloc, 1
  store [r0], 5 | load r1, [r0] | store [first], r1
  blank second 4 | startup user2 | set r0, 8 | call alloc, 1
  store [r0], 6 | load r1, [r0] | store [second], r1
  pub func main | load r0, [port] | out r0 | load r0, [clock] | out r0 | load r0, [cfg+4] | out r0
  load r0, [first] | out r0 | load r0, [second] | out r0
  """

const cures = "probe trusts clock  ; It logs without the time. | sizing trusts cfg | * trusts heap"

fn fault(printed: Str, message: Str) -> CommandResult {
  CommandResult { ..refusal(3, "fault at {message}"), stdout: printed }
}

test "a logger's rare path, a record's fields and a heap are linked on trust" with scenarios {
  with_objects([three_false_cycles, console_heap_and_logger], () => {
    rules = "a.o:init after b.o:init | override after default_port | {cures}"
    expect link_with(rules, each("a.o b.o", "a.o b.o --no-preload")) == CommandResult {}
    expect run_command("run image -i 0 -i 0")
      == CommandResult { stdout: "7\n1\n2\n9\n64\n8\n5\n6\n" }
    expect run_command("run image -i 1 -i 0") == fault(
      "",
      "log+1: load r1, [clock]: probe trusts clock, but loads offset 0 before byte 0 is filled",
    )
    expect run_command("run image -i 0 -i 4") == fault(
      "7\n",
      "sizing+1: load r0, [cfg+r1]: sizing trusts cfg, but loads offset 4 before byte 4 is filled",
    )
  })
}

test "an untrue promise links, and faults" with scenarios {
  with_objects([three_false_cycles, console_heap_and_logger], () => {
    rules = "probe trusts clock | late trusts size | * trusts heap"
    expect link_with(rules, each("a.o b.o", "a.o b.o --no-preload")).exit_code == 0
    expect run_command("run image -i 0 -i 0") == fault(
      "2\n7\n",
      "late+0: load r0, [size]: late trusts size, but loads offset 0 before byte 0 is filled",
    )
  })
}

test "trust doesn't drop an after line" with scenarios {
  with_objects([three_false_cycles, console_heap_and_logger], () => {
    linking = link_with("{cures} | probe after start_clock", "a.o b.o")
    expect linking.exit_code == 1 and read_file_bytes("image") is none
    expect linking.stderr.contains("probe\n  order:4: probe after start_clock\n")
  })
}

test "the explanation lists each check, even one that preloading has done" with scenarios {
  with_objects([three_false_cycles, console_heap_and_logger], () => {
    explained = link_with(cures, "a.o b.o --explain").stdout
    expect explained.lines().filter(line => line.starts_with("  checked")) == [
      "  checked for clock (order:1: probe trusts clock)",
      "  checked for cfg (order:2: sizing trusts cfg)",
      "  checked for heap (order:3: * trusts heap)",
      "  checked for heap (order:3: * trusts heap)",
    ]

    listed = run_command("dump image").stdout
    expect listed.contains("data heap 64 = 5, 0, 6\n") and listed.ends_with("""
      ; checked while probe starts up: probe trusts clock
      ; checked while sizing starts up: sizing trusts cfg
      ; filled from the start: cfg, bytes 0 to 3

      """)
  })
}

test "a trusts line that drops no wait gets a warning, and changes nothing" with scenarios {
  with_objects([needs_y, "{has_y} | store [y], 6"], () => {
    expect run_command("link a.o b.o -o plain") == CommandResult {}
    expect link_with("make_x trusts y | * trusts x", "a.o b.o") == warning("""
      order:1: make_x trusts y, but that drops no wait
      preinit: warning: order:2: * trusts x, but that drops no wait
      """)
    expect read_file_bytes("image") == read_file_bytes("plain")
    expect link_with("make_y trusts y | make_y after make_x", "a.o b.o").stderr.starts_with("""
      preinit: warning: order:1: make_y trusts y, but that drops no wait
      preinit: the startup routines can't be ordered
      """)
  })
}

test "a data byte is filled from the start unless a startup routine may write it" with scenarios {
  (store, filled) = each(("storeb [x+5], 1", [0, 4, 6]), ("storeb [x+r1], 1", [9, 9, 9]))
  reader = "startup s | in r0 | loadb r0, [x+r0] | out r0"
  writer = "startup t | in r1 | {store} | pub func main | store [x], 1"
  with_objects(["data x = 7, 0x070707 | {reader} | {writer}"], () => {
    expect link_with("s trusts x | t after s", each("a.o", "a.o --no-preload")) == CommandResult {}
    for offset in [0, 4, 5, 6] {
      ran = run_command("run image -i {offset} -i 0")
      expect (ran.exit_code, ran.stdout) == if filled.has(offset) { (0, "7\n") } else { (3, "") }
    }
  })
}

const two_settings = "pub data b = 1 | pub data a 4 | pub data unmarked = 3 | pub func main"

test "settings are listed once each, in link order" with scenarios {
  with_objects(["data a = 5 | pub data c = -1", two_settings], () => {
    marks = "--setting a --setting c --setting b --setting a {each("", "--no-preload")}"
    expect run_command("link a.o b.o -o image {marks}") == CommandResult {}
    expect run_command("dump image").stdout == """
      data a.0 4 = 5
      pub data c 4 = 4294967295
      pub data b 4 = 1
      pub data a 4
      pub data unmarked 4 = 3
      pub func main
      ; setting c
      ; setting b
      ; setting a

      """
  })
}

test "only a public data word that holds a number can be marked" with scenarios {
  others = """
    data private = 1 | pub blank unfilled 4 | pub data pair = 1, 2 | pub data padded 8 = 1
    pub data pointer = pair | pub startup setup | store [unfilled], 1
    """
  with_objects([two_settings, others], () => {
    for name in ["private", "unfilled", "pair", "padded", "pointer", "setup", "main", "gone", ""] {
      expect run_command("link a.o b.o -o image --setting a --setting={name}") == refusal(
        1,
        "--setting: '{name}' isn't a public data global of one word that holds a number",
      )
      expect read_file_bytes("image") is none
    }
  })
}

test "setup that loads or stores a setting is kept, and the rest is preloaded" with scenarios {
  setup = """
    blank x 12 | startup s | load r0, [a] | store [x], r0 | call f | store [b], 2
    load r1, [unmarked] | store [x+4], r1 | store [x+8], a | func f | loadb r0, [b+3]
    """
  with_objects([two_settings, setup], () => {
    expect run_command("link a.o b.o -o image --setting a --setting b --explain").stdout == """
      1. s (b.o)
        reads b, a, unmarked
        writes b, x
        preloaded 2 stores into x
        kept s+1: store [x], r0 (needs a value from run time)
        kept s+2: call f (b is a setting)
        kept s+3: store [b], 2 (b is a setting)
        4 instructions left

      """
    expect run_command("dump image").stdout.contains("data x 12 = 0, 3, a\n")
  })
}

test "marking changes neither the order nor the warnings" with scenarios {
  level = "pub data level = 0 | startup default_level | store [level], 1"
  with_objects([parser_and_two_writers, level], () => {
    plain = run_command("link a.o b.o -o plain --no-preload --explain")
    expect plain.stderr.count("warning") == 2 and plain.stdout.starts_with("1. default_level")
    expect run_command("link a.o b.o -o image --no-preload --explain --setting level") == plain
    expect run_command("dump image").stdout == "{run_command("dump plain").stdout}; setting level\n"
    expect run_command("link a.o b.o -o image --setting level").stderr == plain.stderr
  })
}

const board = """
  pub data serial = 100 | pub data channel = 7 | pub data revision = 3 | pub data pins = 1, 2
  blank limit 4 | startup set_limit | store [limit], 50
  pub func main | load r0, [serial] | out r0 | load r0, [channel] | out r0
  load r0, [revision] | out r0 | load r0, [limit] | out r0
  """

test "one image runs with different settings, and stays as it was" with scenarios {
  with_objects([board], () => {
    expect run_command("link a.o --setting serial --setting channel --setting serial -o image")
      == CommandResult {}
    linked = read_file_bytes("image")
    expect run_command("run image --set channel=0 --set serial=4294967295 --steps")
      == CommandResult { stdout: "4294967295\n0\n3\n50\n", stderr: "startup took 0 steps\n" }
    expect run_command("run image --set channel=9") == CommandResult { stdout: "100\n9\n3\n50\n" }
    expect run_command("run image") == CommandResult { stdout: "100\n7\n3\n50\n" }
    expect read_file_bytes("image") == linked
    expect run_command("link a.o --setting pins -o pins")
      == refusal(1, "--setting: 'pins' isn't a public data global of one word that holds a number")
  })
}

test "a wrong --set is refused before anything runs" with scenarios {
  with_objects([board, "startup greet | out 1"], () => {
    expect run_command("link a.o b.o --setting serial --setting channel -o image")
      == CommandResult {}
    for name in ["revision", "limit", "main", "gone", ""] {
      expect run_command("run image --set serial=1 --set {name}=4")
        == refusal(2, "--set: '{name}' isn't one of the image's settings")
    }

    for again in [1, 2] {
      expect run_command("run image --set serial=1 --set channel=1 --set serial={again}")
        == refusal(2, "--set: 'serial' is set twice")
    }

    for rest in ["", "=", "=4294967296", "=1=2", "=serial"] {
      expect run_command("run image --set channel{rest}")
        == refusal(2, "--set: 'channel' needs = and a number from 0 to 4294967295")
    }

    expect run_command("link a.o b.o -o plain") == CommandResult {}
    expect run_command("run plain --set serial=1")
      == refusal(2, "--set: 'serial' isn't one of the image's settings")
  })
}

test "a setting's number is written as for -i" with scenarios {
  show = "pub data n 4 | pub func main | load r0, [n] | in r1 | add r0, r0, r1 | out r0"
  with_objects([show], () => {
    expect run_command("link a.o --setting n -o image") == CommandResult {}
    for sign in ["", "+", "-", "+-"] {
      for digits in ["", "0", "007", "4294967295", "4294967296", "0x10", "1_0", "1e3", "5.0"] {
        set = run_command("run image --set n={sign}{digits} -i 0")
        given = run_command("run image --input={sign}{digits}")
        expect (set.exit_code, set.stdout) == (given.exit_code, given.stdout)
      }
    }
  })
}

test "startup finds the number that was set, and may replace it" with scenarios {
  setup = """
    pub data serial = 100 | pub data mode = 1 | data pointer = serial | blank address 4
    startup derive | load r0, [pointer] | load r0, [r0] | add r0, r0, 1 | store [address], r0
    startup force | storeb [mode], 1
    pub func main | load r0, [address] | out r0 | load r0, [mode] | out r0
    """
  with_objects(["data serial = 5 | startup own | load r0, [serial] | out r0", setup], () => {
    marks = "--setting serial --setting mode {each("", "--no-preload")}"
    expect run_command("link a.o b.o -o image {marks}") == CommandResult {}
    expect run_command("run image") == CommandResult { stdout: "5\n101\n1\n" }
    expect run_command("run image --set serial=7 --set mode=515")
      == CommandResult { stdout: "5\n8\n513\n" }
  })
}

test "a number that's set is filled just where its source's value would be" with scenarios {
  routines = "startup s | in r0 | loadb r0, [x+r0] | out r0 | startup t | storeb [x], 1"
  with_objects(["pub data x = 7 | {routines} | pub func main"], () => {
    expect link_with("s trusts x | t after s", "a.o --setting x {each("", "--no-preload")}")
      == CommandResult {}
    expect run_command("run image --set x=515 -i 1") == CommandResult { stdout: "2\n" }
    expect run_command("run image --set x=515 -i 0")
      == fault("", "s+1: loadb r0, [x+r0]: s trusts x, but loads offset 0 before byte 0 is filled")
  })
}

fn check_cycle_report(plan: Plan, text: Str) {
  var rest = text
  while rest.starts_with("preinit: warning: order:") { rest = rest.cut('\n').1 else "" }
  rest = rest.trim_prefix("preinit: the startup routines can't be ordered\n")
  expect not rest.is_empty()
  while not rest.is_empty() {
    (heading, below) = rest.cut('\n')
    names = heading.trim_prefix("circular reads: ").words().filter(name => name != "->")
    expect names.size >= 3 and names.first() == names.last()
    rest = below else ""
    for at in 1..names.size {
      given = plan.reasons(names[at - 1], names[at]).filter(reason => rest.starts_with(reason))
      expect given.size == 1
      rest = rest[given[0].size..]
    }

    if rest.starts_with("  if ") { rest = rest.cut('\n').1 else "" }  // Advice has its own test.
  }
}

test "a planned program gets its plan's order, or a report of its cycles' own instructions" (
  seed: u32,
) with scenarios {
  plan = each(Plan(seed), Plan(seed).with_rules(seed))
  (sources, objects) = (plan.sources(), "{plan.object_names().join(" ")} --order order")
  with_objects(sources.map(source => source[..]), () => {
    write_file("order", plan.order_file())
    linking = run_command("link {objects} -o fast")
    names = plan.order() else {
      expect linking.exit_code == 1 and read_file_bytes("fast") is none
      return check_cycle_report(plan, linking.stderr)
    }

    expect linking.exit_code == 0 and run_command("link {objects} -o slow --no-preload") == linking
    order = List.filled_by(names.size, at => "; startup {at + 1}: {names[at]}\n")
    listed = run_command("dump slow").stdout
    expect listed.cut_text("; checked while ").0.ends_with(order.join(""))
    for (writer, global) in plan.early_overrides(names) {
      expect linking.stderr.contains("warning: {writer} writes {global} before")
    }

    plain = run_command("run slow")
    fast = run_command("run fast")
    if plan.promises().any(promise => plain.stderr.contains(": {promise}, but loads")) {
      // Preloading may move the instruction, which the message names first.
      expect plain.exit_code == 3 and (fast.exit_code, fast.stdout) == (3, plain.stdout)
      expect fast.stderr.cut_last(':').1 == plain.stderr.cut_last(':').1
    } else {
      expect plain.exit_code == 0 and fast == plain
    }
  })
}

test "repeats and the order of lines don't change an image" (seed: u32) with scenarios {
  plan = Plan.crowded(seed).with_rules(seed)
  (sources, objects) = (plan.sources(), plan.object_names().join(" "))
  rules = plan.order_file()
  with_objects(sources.map(source => source[..]), () => {
    exit_code = link_with(rules, objects).exit_code
    image = read_file_bytes("image")
    expect link_with("{rules.lines().reversed().join("|")}|{rules}", objects).exit_code == exit_code
    expect read_file_bytes("image") == image
  })
}

test "order files act as one file of all their lines, and each line is cited by its own" (seed: u32)
    with scenarios {
  plan = Plan.crowded(seed).with_rules(seed)
  (sources, rules) = (plan.sources(), plan.order_file())
  arguments = "{plan.object_names().join(" ")} --no-preload --explain"
  with_objects(sources.map(source => source[..]), () => {
    var expected = link_with(rules, arguments), rng = random.stream(seed, 3)
    var files: List<List<Text>> = [[]], options = ""
    for at, line in rules.lines() {
      while rng.chance(0.4) { files.push([]) }
      last = files.size - 1
      files[last].push(line)
      (whole, own) = ("order:{at + 1}:", "part{last}:{files[last].size}:")
      expected.stdout = expected.stdout.replace(whole, own)
      expected.stderr = expected.stderr.replace(whole, own)
    }

    for at, lines in files {
      write_file("part{at}", lines.join("\n"))
      options.add(" --order part{at}")
    }

    expect run_command("link {arguments} {options} -o parts") == expected
    expect read_file_bytes("parts") == read_file_bytes("image")
    if expected.exit_code != 0 { return }
    listed = run_command("dump parts").stdout
    order = (listed.cut_text("; startup ").1 else "").words().list()
    for line in rules.lines() {
      [late, "after", early] = line.words().list() else continue
      expect order.first_where(name => name == late or name == early) == early
    }
  })
}

test "any order file that's unreadable or the output exits with 2, whatever the others say"
    with scenarios {
  with_objects([printers], () => {
    write_file("good", "s after t")
    write_file("wrong", "\ns after v")
    write_file("out", "t after u")
    (file, problem) = each(
      ("good", refusal(1, "wrong:2: v isn't defined")),
      ("gone", refusal(2, "gone: no such file or folder")),
      ("out", refusal(2, "out is an input, so it can't be the output")),
    )

    var files: List<Text> = ["wrong", "good"]
    files.insert(each(0..3), file)
    expect run_command("link a.o --order {files.join(" --order ")} -o out") == problem
    expect read_file("out") == "t after u"
  })
}

// Runs an image that may be damaged, unless it would take too long.
fn check_run(name: Str, bytes: [u8]) {
  file = binary.decode(bytes) catch damage {
    expect run_command("run {name}") == refusal(1, "{name}: {damage}")
    return
  }

  expect run_command("dump {name}").exit_code == 0
  image = linker.link([Module { name, object: file.program }]) catch e {
    expect run_command("run {name}") == refusal(1, "{e}")
    return
  }

  recording = random_programs.record(image.program, image.main, 0)
  if recording.is_cut_off() { return }
  input = random_programs.input(0).map(number => "-i {number}").join(" ")
  ran = run_command("run {name} {input}")
  expect ran.stdout == recording.behavior.output.map(number => "{number}\n").join("")
  if recording.behavior.fault is some(fault) {
    expect ran.exit_code == 3 and ran.stderr.ends_with(": {fault.message}\n")
  } else {
    expect ran.exit_code == 0
  }
}

test "a damaged file with a correct checksum is refused, or else links and runs" (seed: u32)
    with scenarios {
  var rng = random.new(seed)
  program = random_programs.damaged(seed).program
  object = random_programs.damage(edit rng, binary.encode(:object, program))
  image = random_programs.damage(edit rng, binary.encode(:image, program))
  with_objects([], () => {
    write_file("damaged", image)
    check_run("damaged", image)

    write_file("a.o", object)
    linking = run_command("link a.o -o image --explain")
    if read_file_bytes("image") is some(written) {
      expect linking.exit_code == 0 and binary.decode(written).kind == :image
      check_run("image", written)
    } else {
      expect linking.exit_code == 1 and linking.stderr.starts_with("preinit: ")
    }
  })
}
