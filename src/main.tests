// These tests run the real main on a simulated machine. This file has their helpers, and the tests
// of each command's plain use. The others are in commands/, with a file for each subject.

import crc
import random
import server/scenarios {
  CommandResult, check_all_or_nothing, read_file, read_file_bytes, run_command, write_file,
}
import ./planned_programs { Plan }
import ./random_programs
import ./samples { echo, has_y, log_level, needs_y, parser_and_two_writers }

// Assembles the sources into a.o, b.o and so on, and then runs a test's commands.
pub fn with_objects(sources: [Str], scene: fn()) {
  scenarios.run(main, autostart: false, () => {
    for index, source in sources {
      object = samples.object_name(index)
      file = object.replace(".o", ".s")
      write_file(file, source.replace("|", "\n"))
      expect run_command("asm {file} -o {object}") == CommandResult {}
    }

    scene()
  })
}

// Links with an order file, in which a `|` stands for a new line.
pub fn link_with(rules: Str, arguments: Str = "a.o") -> CommandResult {
  write_file("order", rules.replace("|", "\n"))
  run_command("link {arguments} --order order -o image")
}

pub fn refusal(exit_code: u8, message: Str) -> CommandResult {
  CommandResult { exit_code, stderr: "preinit: {message}\n" }
}

pub fn warning(message: Str) -> CommandResult {
  CommandResult { stderr: "preinit: warning: {message}\n" }
}

pub fn fault(printed: Str, message: Str) -> CommandResult {
  CommandResult { ..refusal(3, "fault at {message}"), stdout: printed }
}

test "assemble, link and run" with scenarios {
  with_objects([echo], () => {
    expect run_command("link a.o -o image") == CommandResult {}
    expect run_command("run image -i 42 --steps")
      == CommandResult { stdout: "42\n", stderr: "startup took 3 steps\n" }
    expect run_command("run image") == refusal(3, "fault at setup+0: in r0: there's no more input")
  })
}

test "dump lists an object" with scenarios {
  with_objects([samples.every_form], () => {
    expect run_command("dump a.o")
      == CommandResult { stdout: "{samples.every_form}; startup 1: setup\n" }
  })
}

test "each refusal has a message and an exit code" with scenarios {
  with_objects(["func f"], () => {
    write_file("bad.s", "func f\nfly")
    expect run_command("asm bad.s -o x")
      == refusal(1, "bad.s:2: expected an instruction, but found 'fly'")
    expect run_command("link a.s -o x") == refusal(1, "a.s: not an object file or an image")
    expect run_command("link a.o -o x") == refusal(1, "there's no public function called main")
    expect run_command("run a.o") == refusal(1, "a.o is an object, not an image")
    expect run_command("dump x") == refusal(2, "x: no such file or folder")
    expect run_command("asm a.s -o a.s") == refusal(2, "a.s is an input, so it can't be the output")
    expect read_file("a.s") == "func f"
    expect run_command("link -o x").exit_code == 2
  })
}

test "an image is written whole or not at all" with scenarios {
  with_objects([echo], () => check_all_or_nothing("link a.o -o image"))
}

test "an early read is explained and put right" with scenarios {
  with_objects([needs_y, "{has_y} | in r1 | store [y], r1"], () => {
    expect run_command("link a.o b.o -o image --explain").stdout == """
      1. make_y (b.o)
        writes y
        kept make_y+1: store [y], r1 (needs a value from run time)
        2 instructions left
      2. make_x (a.o)
        reads y
        writes x
        too early in link order: make_x reads y, which make_y initializes
          read   a.o: make_x+0: call get_y
                 b.o: get_y+0: load r0, [y]
        kept make_x+0: call get_y (earlier code may write y)
        kept make_x+1: store [x], r0 (needs a value from run time)
        3 instructions left

      """
    expect run_command("run image -i 5") == CommandResult { stdout: "5\n" }
  })
}

test "a cycle is reported with its instructions, and the old image is kept" with scenarios {
  with_objects([needs_y, "{has_y} | set r2, x | load r1, [r2] | store [y], r1"], () => {
    write_file("image", "old")
    expect run_command("link a.o b.o -o image") == refusal(1, """
      the startup routines can't be ordered
      circular reads: make_x -> make_y -> make_x
        make_x reads y, which make_y initializes
          read   a.o: make_x+0: call get_y
                 b.o: get_y+0: load r0, [y]
          write  b.o: make_y+2: store [y], r1
        make_y reads x, which make_x initializes
          read   b.o: make_y+1: load r1, [r2]
          write  a.o: make_x+1: store [x], r0
      """)
    expect read_file("image") == "old"
  })
}

test "a cycle's report passes over a load that only reads back" with scenarios {
  ring = """
    blank t 12 | pub func main
    startup left | store [t], 1 | load r0, [t] | load r1, [t+4] | store [t+8], r1
    startup right | load r0, [t+8] | store [t+4], r0
    """
  with_objects([ring], () => {
    expect run_command("link a.o -o image {each("", "--no-preload")}") == refusal(1, """
      the startup routines can't be ordered
      circular reads: left -> right -> left
        left reads t, which right initializes
          read   a.o: left+2: load r1, [t+4]
          write  a.o: right+1: store [t+4], r0
        right reads t, which left initializes
          read   a.o: right+0: load r0, [t+8]
          write  a.o: left+3: store [t+8], r1
        if t is meant to start as zeros, declare it as data
      """)
  })
}

test "reading a blank global that nothing fills in gets a warning" with scenarios {
  with_objects(
    ["blank x 4 | data y 4 | startup s | load r0, [y] | load r0, [x] | pub func main"],
    () => {
      expect run_command("link a.o -o image") == CommandResult {
        stderr: """
          preinit: warning: s reads x, which no startup routine fills in
              read   a.o: s+1: load r0, [x]

          """,
      }
    },
  )
}

test "preloading saves steps unless it's turned off" with scenarios {
  with_objects([needs_y, "{has_y} | store [y], 6"], () => {
    expect run_command("link a.o b.o -o fast --explain").stdout
      .contains("  preloaded 1 store into y\n  nothing left to run\n")
    expect run_command("link a.o b.o -o slow --no-preload") == CommandResult {}
    expect run_command("run fast --steps")
      == CommandResult { stdout: "6\n", stderr: "startup took 3 steps\n" }
    expect run_command("run slow --steps")
      == CommandResult { stdout: "6\n", stderr: "startup took 8 steps\n" }
  })
}

test "a cycle through one shared counter comes with advice that works" with scenarios {
  users =
    "startup s | call count | startup t | call count | func count | load r0, [n] | store [n], r0"
  with_objects(["{users} | pub func main", "pub blank n 4", "pub data n 4"], () => {
    expect run_command("link a.o b.o -o image").stderr
      .ends_with("if n is meant to start as zeros, declare it as data\n")
    expect run_command("link a.o c.o -o image") == CommandResult {}
  })
}

test "an override that its initializer would undo gets a warning" with scenarios {
  (setup, setup_site) =
    each(("store [x], 1", "0: store [x], 1"), ("in r0 | store [x+r0], 1", "1: store [x+r0], 1"))
  home = "pub blank x 4 | startup setup | {setup} | pub func main"
  (tweak, tweak_site) = each(
    ("store [x], 2 | store [x], 3", "0: store [x], 2"),
    ("in r0 | storeb [x+r0], 2", "1: storeb [x+r0], 2"),
  )

  with_objects([home, "startup tweak | {tweak}"], () => {
    expect run_command("link a.o b.o -o image") == CommandResult {}
    expect run_command("link b.o a.o -o image") == warning("""
      tweak writes x before setup initializes it
          write  b.o: tweak+{tweak_site}
          write  a.o: setup+{setup_site}
      """)
  })
}

test "the warning is for an override before the last initializer, and not for other bytes"
    with scenarios {
  home = """
    pub blank x 12 | pub func main | startup early | store [x], 1
    startup late | load r0, [y] | store [x+4], r0
    """
  others = "startup tweak | store [x+4], 2 | startup extend | store [x+8], 3"
  with_objects([home, others, "pub blank y 4 | startup make_y | store [y], 1"], () => {
    expect run_command("link a.o b.o c.o -o image") == warning("""
      tweak writes x before late initializes it
          write  b.o: tweak+0: store [x+4], 2
          write  a.o: late+1: store [x+4], r0
      """)
  })
}

test "if the last initializer writes other bytes, a second warning shows the real clash"
    with scenarios {
  home = "pub blank x 8 | startup low | store [x], 1 | startup high | store [x+4], 1"
  with_objects(["startup tweak | storeb [x+3], 2 | pub func main", home], () => {
    expect run_command("link a.o b.o -o image") == warning("""
      tweak writes x before high initializes it
          write  a.o: tweak+0: storeb [x+3], 2
          write  b.o: high+0: store [x+4], 1
      preinit: warning: tweak writes x before low overwrites it
          write  a.o: tweak+0: storeb [x+3], 2
          write  b.o: low+0: store [x], 1
      """)
  })
}

test "writes to different bytes of one word get no warning" with scenarios {
  home = "pub blank x 4 | startup setup | storeb [x], 1 | pub func main"
  with_objects(["startup extend | storeb [x+1], 2", home], () => {
    expect run_command("link a.o b.o -o image") == CommandResult {}
  })
}

test "a store past a global's end only overrides one to the same bytes, or to all of the global"
    with scenarios {
  (setup, tweak, is_override) = each(
    ("store [x+8], 1", "storeb [x+9], 2", true),
    ("store [x+-4], 1", "store [x+-4], 2", true),
    ("store [x], 1 | store [x+4], 1", "store [x+8], 2", true),
    ("store [x+8], 1", "store [x+12], 2", false),
    ("store [x+8], 1", "store [x], 2", false),
  )
  home = "pub blank x 8 | startup setup | {setup} | pub func main"
  with_objects(["startup tweak | {tweak}", home], () => {
    linking = run_command("link a.o b.o -o image")
    expect linking.exit_code == 0
    expect linking.stderr.contains("tweak writes x before setup initializes it") == is_override
  })
}

test "an override at an unknown index is warned of if its own module writes each word"
    with scenarios {
  (last, is_override) = each(("store [x+4], 1", true), ("storeb [x+4], 1", false))
  home = "pub blank x 8 | startup setup | store [x], 1 | {last} | pub func main"
  with_objects(["startup tweak | in r0 | store [x+r0], 2", home], () => {
    verb = if is_override { "initializes" } else { "overwrites" }
    expect run_command("link a.o b.o -o image") == warning("""
      tweak writes x before setup {verb} it
          write  a.o: tweak+1: store [x+r0], 2
          write  b.o: setup+0: store [x], 1
      """)
  })
}

test "an override that's undone gets a warning, even if its routine fills in other bytes"
    with scenarios {
  home = "pub blank port 8 | startup init | store [port], 80 | pub func main"
  with_objects(["startup init | store [port+4], 5 | store [port], 9", home], () => {
    expect run_command("link b.o a.o -o image") == CommandResult {}
    expect run_command("link a.o b.o -o image") == warning("""
      init writes port before init overwrites it
          write  a.o: init+1: store [port], 9
          write  b.o: init+0: store [port], 80
      """)
  })
}

test "a default that's stored and loaded again undoes an override with a warning" with scenarios {
  home = "pub blank port 8 | pub func main | startup init | store [port], 80 | load r0, [port]"
  with_objects(["startup tweak | store [port+4], 5 | store [port], 9", home], () => {
    expect run_command("link {each("a.o b.o", "b.o a.o")} -o image") == warning("""
      tweak writes port before init overwrites it
          write  a.o: tweak+1: store [port], 9
          write  b.o: init+0: store [port], 80
      """)
  })
}

test "a routine that builds on an earlier write undoes nothing" with scenarios {
  home = "pub blank port 8 | pub func main | startup init | load r0, [port] | store [port], r0"
  with_objects(["startup tweak | store [port+4], 5 | store [port], 9", home], () => {
    expect run_command("link a.o b.o -o image") == CommandResult {}
  })
}

test "two overrides that a wait swaps get a warning" with scenarios {
  home = "pub blank port 4 | startup init | store [port], 80 | pub func main"
  first = "startup first | load r0, [y] | call put, 1 | func put | store [port], r0"
  second = "startup second | store [port], 2 | pub blank y 4 | startup make_y | store [y], 1"
  with_objects([home, first, second], () => {
    expect run_command("link a.o b.o c.o -o image") == warning("""
      second writes port before first overwrites it
          write  c.o: second+0: store [port], 2
          write  b.o: first+1: call put, 1
                 b.o: put+0: store [port], r0
      """)
  })
}

test "a reader sees what other modules add to a registry that's cleared at startup" with scenarios {
  registry = """
    pub blank count 4 | startup zero | store [count], 0 | pub func main
    pub func register | load r0, [count] | add r0, r0, 1 | store [count], r0
    """
  plugins = "startup plugin1 | call register | startup plugin2 | call register"
  with_objects(["startup tally | load r0, [count] | out r0 | {plugins}", registry], () => {
    expect run_command("link a.o b.o -o image") == CommandResult {}
    expect run_command("run image") == CommandResult { stdout: "2\n" }
    expect run_command("link a.o b.o -o image --explain").stdout
      .contains("too early in link order: tally reads count, which zero initializes\n")
    expect run_command("link b.o a.o -o image --explain").stdout
      .contains("too early in link order: tally reads count, which plugin2 updates\n")
  })
}

test "a parser may read the default that its own result overrides, with a warning" with scenarios {
  log = "pub blank level 4 | startup default_level | store [level], 1"
  app = """
    blank setting 4 | pub func main | load r0, [level] | out r0
    startup parse | load r0, [level] | out r0 | store [setting], 9
    startup apply | load r0, [setting] | store [level], r0
    """
  with_objects([app, log], () => {
    expect run_command("link a.o b.o -o image") == CommandResult {
      stderr: """
        preinit: warning: parse reads level before apply writes it, and may miss the update
            read   a.o: parse+0: load r0, [level]
            write  a.o: apply+1: store [level], r0

        """,
    }

    expect run_command("run image") == CommandResult { stdout: "1\n9\n" }
  })
}

const copier = """
  data parity = 1 | blank line 8 | data copies = baud, line, parity, line+4
  pub func main | load r0, [line] | out r0
  startup copy | more: | load r2, [copies+r1] | load r3, [copies+4+r1] | load r0, [r2]
  store [r3], r0 | add r1, r1, 8 | lt r4, r1, 16 | jnz r4, more
  """

test "a routine that walks a table of copies waits for an update or an override" with scenarios {
  (fast, home) = each(
    ("load r0, [baud] | mul r0, r0, 12 | store [baud], r0 | data baud = 9600", ""),
    ("store [baud], 115200", "pub blank baud 4 | startup slow | store [baud], 9600"),
  )
  with_objects([home, "{copier} | startup fast | {fast}"], () => {
    expect run_command("link a.o b.o -o image {each("", "--no-preload")}") == CommandResult {}
    expect run_command("run image") == CommandResult { stdout: "115200\n" }
  })
}

const uart = "pub blank uart 8 | startup defaults | store [uart], 9600 | store [uart+4], 0"

const driver = """
  pub func main | load r0, [uart+4] | out r0
  startup driver | load r1, [uart+4] | load r0, [uart] | div r0, 115200, r0 | store [uart+4], r0
  """

test "a routine that writes one field waits for an override of another" with scenarios {
  with_objects([uart, driver, "startup board | store [uart], 115200"], () => {
    expect run_command("link a.o b.o c.o -o image") == CommandResult {}
    expect run_command("run image") == CommandResult { stdout: "1\n" }
  })
}

test "if the override needs its result, it's warned by that field's instructions" with scenarios {
  override = "startup board | load r0, [ready] | store [uart+4], 0 | store [uart], 115200"
  with_objects([uart, "{driver} | out r0 | store [ready], 1 | blank ready 4 | {override}"], () => {
    expect run_command("link a.o b.o -o image") == warning("""
      driver reads uart before board writes it, and may miss the update
          read   b.o: driver+1: load r0, [uart]
          write  b.o: board+2: store [uart], 115200
      """)
    expect link_with("board after driver", "a.o b.o") == CommandResult {}
    expect run_command("run image") == CommandResult { stdout: "12\n0\n" }
  })
}

test "a conditional update keeps its place, with no warning" with scenarios {
  counter = """
    data count = 0 | pub func main | load r0, [count] | out r0
    startup maybe | in r1 | jz r1, absent | load r0, [count] | add r0, r0, 1 | store [count], r0
    absent: | startup always | load r0, [count] | mul r0, r0, 10 | store [count], r0
    """
  with_objects([counter], () => {
    expect run_command("link a.o -o image") == CommandResult {}
    expect run_command("run image -i 1") == CommandResult { stdout: "10\n" }
  })
}

test "a reader is warned of just the first update that it may miss" with scenarios {
  with_objects([parser_and_two_writers, log_level], () => {
    expect run_command("link a.o b.o -o image") == warning("""
      parse reads level before second writes it, and may miss the update
          read   a.o: parse+0: load r0, [level]
          write  a.o: second+1: store [level], r0
      preinit: warning: second writes level before first overwrites it
          write  a.o: second+1: store [level], r0
          write  a.o: first+1: store [level], r0
      """)
  })
}

fn flag_setter(bit: Int) -> Text {
  "startup flag{bit} | load r0, [table+4] | or r0, r0, {bit} | store [table+4], r0"
}

fn clearing_loop(size: Int) -> Text {
  "again: | store [table+r1], 0 | add r1, r1, 4 | lt r2, r1, {size} | jnz r2, again"
}

test "flags may be added to a word that a loop clears, or both arms of a conditional"
    with scenarios {
  clear = each(
    clearing_loop(16),
    "in r0 | jz r0, plain | store [table+4], 8 | jump end | plain: | store [table+4], 0 | end:",
  )
  app = "{flag_setter(1)} | {flag_setter(2)} | pub func main | load r0, [table+4] | out r0"
  with_objects([app, "pub blank table 16 | startup clear | {clear}"], () => {
    expect run_command("link a.o b.o -o image") == CommandResult {}
    expect run_command("run image -i 0") == CommandResult { stdout: "3\n" }
  })
}

test "a loop that clears a table may poll a flag, at its top or out of line" with scenarios {
  step = "add r1, r1, 4 | lt r2, r1, 16 | jnz r2, more"
  clear = each(
    "more: | load r3, [busy] | jnz r3, more | store [table+r1], 0 | {step}",
    """
      more: | store [table+r1], 0 | wait: | load r3, [busy] | jnz r3, slow | {step} | ret
      slow: | call nap | jump wait
      """,
  )
  app = "{flag_setter(1)} | {flag_setter(2)} | pub func main | load r0, [table+4] | out r0"
  core = "pub blank table 16 | data busy = 0 | func nap | startup clear | {clear}"
  with_objects([app.replace("table+4", "table+12"), core], () => {
    expect run_command("link a.o b.o -o image") == CommandResult {}
    expect run_command("run image") == CommandResult { stdout: "3\n" }
  })
}

test "routines that need each other's words beyond a loop's reach are a cycle" with scenarios {
  half = """
    blank table 16 | pub func main | startup clear | {clearing_loop(8)}
    startup left | load r0, [table+8] | store [table+12], r0
    startup right | load r0, [table+12] | store [table+8], r0
    """
  with_objects([half], () => {
    linking = run_command("link a.o -o image")
    expect linking.exit_code == 1
      and linking.stderr.contains("circular reads: left -> right -> left")
  })
}

test "a setter that reads its value back runs before an updater" with scenarios {
  app = """
    startup bump | load r0, [base] | add r0, r0, 1 | store [base], r0
    startup choose | store [base], 100 | load r0, [base]
    pub func main | load r0, [base] | out r0
    """
  with_objects([app, each("pub data base = 0", "pub blank base 4")], () => {
    expect run_command("link a.o b.o -o image") == CommandResult {}
    expect run_command("run image") == CommandResult { stdout: "101\n" }
    expect run_command("link a.o b.o -o image --explain").stdout
      .starts_with("1. choose (a.o)\n  reads base\n  writes base\n")
  })
}

test "setters, a registry, a ring and flags all work in one program" with scenarios {
  core = """
    pub data base = 0
    pub blank count 4
    startup zero | store [count], 0
    pub func register | load r0, [count] | add r0, r0, 1 | store [count], r0
    pub blank level 4
    startup default_level | store [level], 1
    pub blank port 8
    startup default_port | store [port], 80
    pub blank table 16
    startup clear | again: | store [table+r1], 0 | add r1, r1, 4 | lt r2, r1, 16 | jnz r2, again
    pub blank mode 4
    startup pick | in r0 | jz r0, plain | store [mode], 8 | jump end | plain: | store [mode], 0
    end:
    """
  app = """
    startup bump | load r0, [base] | add r0, r0, 1 | store [base], r0
    startup choose | store [base], 100 | load r0, [base]
    blank seen 4
    startup tally | load r0, [count] | store [seen], r0
    startup plugin1 | call register
    startup plugin2 | call register
    blank setting 4
    blank logged 4
    startup parse | load r0, [level] | store [logged], r0 | store [setting], 9
    startup apply | load r0, [setting] | store [level], r0
    startup flag1 | load r0, [table+4] | or r0, r0, 1 | store [table+4], r0 | load r0, [mode]
    or r0, r0, 1 | store [mode], r0
    startup flag2 | load r0, [table+4] | or r0, r0, 2 | store [table+4], r0 | load r0, [mode]
    or r0, r0, 2 | store [mode], r0
    pub func main | load r0, [base] | out r0 | load r0, [seen] | out r0 | load r0, [logged]
    out r0 | load r0, [level] | out r0 | load r0, [table+4] | out r0 | load r0, [mode] | out r0
    """
  with_objects([app, core], () => {
    expect run_command("link a.o b.o -o image") == warning("""
      parse reads level before apply writes it, and may miss the update
          read   a.o: parse+0: load r0, [level]
          write  a.o: apply+1: store [level], r0
      """)
    expect run_command("run image -i 1") == CommandResult { stdout: "101\n2\n1\n9\n3\n11\n" }
  })
}

test "an image's private names are told apart" with scenarios {
  with_objects(["data own 4", "data own 4 | pub func main"], () => {
    expect run_command("link a.o b.o -o image") == CommandResult {}
    expect run_command("dump image").stdout == "data own 4\ndata own.1 4\npub func main\n"
  })
}

test "copies, fields, polling loops and two order files all work in one program" with scenarios {
  core = """
    pub blank uart 8
    startup defaults | store [uart], 9600 | store [uart+4], 0 | pub blank t 16 | data busy = 0
    func nap
    startup clear_t | more: | store [t+r1], 0 | wait: | load r3, [busy] | jnz r3, slow
    add r1, r1, 4 | lt r2, r1, 16 | jnz r2, more | ret | slow: | call nap | jump wait
    pub blank u 16
    startup clear_u | more: | load r3, [busy] | jnz r3, more | store [u+r1], 0 | add r1, r1, 4
    lt r2, r1, 16 | jnz r2, more
    """
  app = """
    startup banner | out 3
    startup console | out 2
    startup power | out 1 | data baud = 9600 | data parity = 1 | blank line 8
    data copies = baud, line, parity, line+4
    startup copy | more: | load r2, [copies+r1] | load r3, [copies+4+r1] | load r0, [r2]
    store [r3], r0 | add r1, r1, 8 | lt r4, r1, 16 | jnz r4, more
    startup fast | load r0, [baud] | mul r0, r0, 12 | store [baud], r0
    startup driver | load r0, [uart] | div r0, 115200, r0 | store [uart+4], r0
    startup board | store [uart], 115200 | data count = 0
    startup maybe | in r1 | jz r1, absent | load r0, [count] | add r0, r0, 1 | store [count], r0
    absent:
    startup always | load r0, [count] | mul r0, r0, 10 | store [count], r0
    startup f1 | load r0, [t+12] | or r0, r0, 1 | store [t+12], r0 | load r0, [u+12] | or r0, r0, 4
    store [u+12], r0
    startup f2 | load r0, [t+12] | or r0, r0, 2 | store [t+12], r0 | load r0, [u+12] | or r0, r0, 8
    store [u+12], r0
    pub func main | load r0, [line] | out r0 | load r0, [uart+4] | out r0 | load r0, [count]
    out r0 | load r0, [t+12] | out r0 | load r0, [u+12] | out r0
    """
  with_objects([core, app], () => {
    write_file("a.order", "banner after console\n")
    write_file("b.order", "console after power\n")
    expect run_command("link a.o b.o --order a.order --order b.order -o image") == CommandResult {}
    expect run_command("run image -i 1")
      == CommandResult { stdout: "1\n2\n3\n115200\n1\n10\n3\n12\n" }
  })
}

test "damaged checks are refused, or else listed and run" (distance: u8, byte: u8) with scenarios {
  image = samples.checked("startup s | loadb r0, [x+8] | pub func main")
  var body = copy binary.encode(:image, image)[8..]
  body[body.size - 1 - distance % 8] = byte % 16
  with_objects([], () => {
    write_file("image", concat(["PII1", crc.crc32(0, body).le_bytes(), body]))
    (listed, ran) = (run_command("dump image"), run_command("run image"))
    expect (listed.exit_code, ran.exit_code) is (1, 1) | (0, 0) | (0, 3)
  })
}

fn check_cycle_report(plan: Plan, text: Str) {
  var rest = text
  while rest.starts_with("preinit: warning: order:") { rest = rest.cut('\n').1 else "" }
  rest = rest.trim_prefix("preinit: the startup routines can't be ordered\n")
  expect not rest.is_empty()
  while not rest.is_empty() {
    (heading, below) = rest.cut('\n')
    names = heading.trim_prefix("circular reads: ").words().filter(name => name != "->")
    expect names.size >= 3 and names.first() == names.last()
    rest = below else ""
    for at in 1..names.size {
      given = plan.reasons(names[at - 1], names[at]).filter(reason => rest.starts_with(reason))
      expect given.size == 1
      rest = rest[given[0].size..]
    }

    if rest.starts_with("  if ") { rest = rest.cut('\n').1 else "" }  // Advice has its own test.
  }
}

test "a planned program gets its plan's order, or a report of its cycles' own instructions" (
  seed: u32,
) with scenarios {
  plan = each(Plan(seed), Plan(seed).with_rules(seed))
  (sources, objects) = (plan.sources(), "{plan.object_names().join(" ")} --order order")
  with_objects(sources.map(source => source[..]), () => {
    write_file("order", plan.order_file())
    linking = run_command("link {objects} -o fast")
    names = plan.order() else {
      expect linking.exit_code == 1 and read_file_bytes("fast") is none
      return check_cycle_report(plan, linking.stderr)
    }

    expect linking.exit_code == 0 and run_command("link {objects} -o slow --no-preload") == linking
    order = List.filled_by(names.size, at => "; startup {at + 1}: {names[at]}\n")
    listed = run_command("dump slow").stdout
    expect listed.cut_text("; checked while ").0.ends_with(order.join(""))
    for (writer, global) in plan.early_overrides(names) {
      expect linking.stderr.contains("warning: {writer} writes {global} before")
    }

    plain = run_command("run slow")
    fast = run_command("run fast")
    if plan.promises().any(promise => plain.stderr.contains(": {promise}, but loads")) {
      // Preloading may move the instruction, which the message names first.
      expect plain.exit_code == 3 and (fast.exit_code, fast.stdout) == (3, plain.stdout)
      expect fast.stderr.cut_last(':').1 == plain.stderr.cut_last(':').1
    } else {
      expect plain.exit_code == 0 and fast == plain
    }
  })
}

// Runs an image that may be damaged, unless it would take too long.
fn check_run(name: Str, bytes: [u8]) {
  file = binary.decode(bytes) catch damage {
    expect run_command("run {name}") == refusal(1, "{name}: {damage}")
    return
  }

  expect run_command("dump {name}").exit_code == 0
  image = linker.link([Module { name, object: file.program }]) catch e {
    expect run_command("run {name}") == refusal(1, "{e}")
    return
  }

  recording = random_programs.record(image.program, image.main, 0)
  if recording.is_cut_off() { return }
  input = random_programs.input(0).map(number => "-i {number}").join(" ")
  ran = run_command("run {name} {input}")
  expect ran.stdout == recording.behavior.output.map(number => "{number}\n").join("")
  if recording.behavior.fault is some(fault) {
    expect ran.exit_code == 3 and ran.stderr.ends_with(": {fault.message}\n")
  } else {
    expect ran.exit_code == 0
  }
}

test "a damaged file with a correct checksum is refused, or else links and runs" (seed: u32)
    with scenarios {
  var rng = random.new(seed)
  program = random_programs.damaged(seed).program
  object = random_programs.damage(edit rng, binary.encode(:object, program))
  image = random_programs.damage(edit rng, binary.encode(:image, program))
  with_objects([], () => {
    write_file("damaged", image)
    check_run("damaged", image)

    write_file("a.o", object)
    linking = run_command("link a.o -o image --explain")
    if read_file_bytes("image") is some(written) {
      expect linking.exit_code == 0 and binary.decode(written).kind == :image
      check_run("image", written)
    } else {
      expect linking.exit_code == 1 and linking.stderr.starts_with("preinit: ")
    }
  })
}
