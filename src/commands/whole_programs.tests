// Programs that use many rules at once, written by hand or made from a plan.

import server/scenarios { CommandResult, read_file_bytes, run_command, write_file }
import ../main { fault, link_with, warning, with_objects }
import ../planned_programs { Plan }

test "setters, a registry, a ring and flags all work in one program" with scenarios {
  core = """
    pub data base = 0
    pub blank count 4
    startup zero | store [count], 0
    pub func register | load r0, [count] | add r0, r0, 1 | store [count], r0
    pub blank level 4
    startup default_level | store [level], 1
    pub blank port 8
    startup default_port | store [port], 80
    pub blank table 16
    startup clear | again: | store [table+r1], 0 | add r1, r1, 4 | lt r2, r1, 16 | jnz r2, again
    pub blank mode 4
    startup pick | in r0 | jz r0, plain | store [mode], 8 | jump end | plain: | store [mode], 0
    end:
    """
  app = """
    startup bump | load r0, [base] | add r0, r0, 1 | store [base], r0
    startup choose | store [base], 100 | load r0, [base]
    blank seen 4
    startup tally | load r0, [count] | store [seen], r0
    startup plugin1 | call register
    startup plugin2 | call register
    blank setting 4
    blank logged 4
    startup parse | load r0, [level] | store [logged], r0 | store [setting], 9
    startup apply | load r0, [setting] | store [level], r0
    startup flag1 | load r0, [table+4] | or r0, r0, 1 | store [table+4], r0 | load r0, [mode]
    or r0, r0, 1 | store [mode], r0
    startup flag2 | load r0, [table+4] | or r0, r0, 2 | store [table+4], r0 | load r0, [mode]
    or r0, r0, 2 | store [mode], r0
    pub func main | load r0, [base] | out r0 | load r0, [seen] | out r0 | load r0, [logged]
    out r0 | load r0, [level] | out r0 | load r0, [table+4] | out r0 | load r0, [mode] | out r0
    """
  with_objects([app, core], () => {
    expect run_command("link a.o b.o -o image") == warning("""
      parse reads level before apply writes it, and may miss the update
          read   a.o: parse+0: load r0, [level]
          write  a.o: apply+1: store [level], r0
      """)
    expect run_command("run image -i 1") == CommandResult { stdout: "101\n2\n1\n9\n3\n11\n" }
  })
}

test "copies, fields, polling loops and two order files all work in one program" with scenarios {
  core = """
    pub blank uart 8
    startup defaults | store [uart], 9600 | store [uart+4], 0 | pub blank t 16 | data busy = 0
    func nap
    startup clear_t | more: | store [t+r1], 0 | wait: | load r3, [busy] | jnz r3, slow
    add r1, r1, 4 | lt r2, r1, 16 | jnz r2, more | ret | slow: | call nap | jump wait
    pub blank u 16
    startup clear_u | more: | load r3, [busy] | jnz r3, more | store [u+r1], 0 | add r1, r1, 4
    lt r2, r1, 16 | jnz r2, more
    """
  app = """
    startup banner | out 3
    startup console | out 2
    startup power | out 1 | data baud = 9600 | data parity = 1 | blank line 8
    data copies = baud, line, parity, line+4
    startup copy | more: | load r2, [copies+r1] | load r3, [copies+4+r1] | load r0, [r2]
    store [r3], r0 | add r1, r1, 8 | lt r4, r1, 16 | jnz r4, more
    startup fast | load r0, [baud] | mul r0, r0, 12 | store [baud], r0
    startup driver | load r0, [uart] | div r0, 115200, r0 | store [uart+4], r0
    startup board | store [uart], 115200 | data count = 0
    startup maybe | in r1 | jz r1, absent | load r0, [count] | add r0, r0, 1 | store [count], r0
    absent:
    startup always | load r0, [count] | mul r0, r0, 10 | store [count], r0
    startup f1 | load r0, [t+12] | or r0, r0, 1 | store [t+12], r0 | load r0, [u+12] | or r0, r0, 4
    store [u+12], r0
    startup f2 | load r0, [t+12] | or r0, r0, 2 | store [t+12], r0 | load r0, [u+12] | or r0, r0, 8
    store [u+12], r0
    pub func main | load r0, [line] | out r0 | load r0, [uart+4] | out r0 | load r0, [count]
    out r0 | load r0, [t+12] | out r0 | load r0, [u+12] | out r0
    """
  with_objects([core, app], () => {
    write_file("a.order", "banner after console\n")
    write_file("b.order", "console after power\n")
    expect run_command("link a.o b.o --order a.order --order b.order -o image") == CommandResult {}
    expect run_command("run image -i 1")
      == CommandResult { stdout: "1\n2\n3\n115200\n1\n10\n3\n12\n" }
  })
}

test "warnings, renaming and a routine that's called again all work in one program" with scenarios {
  app = """
    blank area 4 | startup setup | load r0, [side] | mul r0, r0, r0 | store [area], r0 | out r0
    pub func main | call setup
    """
  tape = """
    pub blank side 4 | blank area 4 | blank spare 4
    startup measure | store [side], 12 | load r0, [spare] | in r1 | store [area], r1
    """
  with_objects([app, tape], () => {
    unfilled = warning("""
      measure reads spare, which no startup routine fills in
          read   b.o: measure+1: load r0, [spare]
      """)
    explained = """
      1. measure (b.o)
        reads spare
        writes side, area
        preloaded 1 store into side
        kept measure+3: store [area], r1 (needs a value from run time)
        2 instructions left
      2. setup (a.o)
        reads side
        writes area
        too early in link order: setup reads side, which measure initializes
          read   a.o: setup+0: load r0, [side]
        preloaded 1 store into area
        2 instructions left

      """
    expect run_command("link a.o b.o -o fast --explain")
      == CommandResult { ..unfilled, stdout: explained }
    expect run_command("dump fast").stdout == """
      data area 4 = 144
      func setup
        load r0, [side]
        mul r0, r0, r0
        store [area], r0
        out r0
      pub func main
        call setup
      pub data side 4 = 12
      blank area.4 4
      blank spare 4
      startup measure
        in r1
        store [area.4], r1
      startup setup.rest
        set r0, 144
        out r0
      ; startup 1: measure
      ; startup 2: setup.rest

      """
    expect run_command("run fast -i 5 --steps")
      == CommandResult { stdout: "144\n144\n", stderr: "startup took 6 steps\n" }
    expect run_command("run fast") == fault("", "measure+0: in r1: there's no more input")

    needless = warning("order:2: setup trusts side, but that drops no wait")
    expect link_with("; This wait is on no ring. | setup trusts side", "a.o b.o --no-preload")
      == CommandResult { stderr: needless.stderr + unfilled.stderr }
    expect run_command("run image -i 5 --steps")
      == CommandResult { stdout: "144\n144\n", stderr: "startup took 10 steps\n" }
  })
}

fn check_cycle_report(plan: Plan, text: Str) {
  var rest = text
  while rest.starts_with("preinit: warning: order:") { rest = rest.cut('\n').1 else "" }
  rest = rest.trim_prefix("preinit: the startup routines can't be ordered\n")
  expect not rest.is_empty()
  while not rest.is_empty() {
    (heading, below) = rest.cut('\n')
    names = heading.trim_prefix("circular reads: ").words().filter(name => name != "->")
    expect names.size >= 3 and names.first() == names.last()
    rest = below else ""
    for at in 1..names.size {
      given = plan.reasons(names[at - 1], names[at]).filter(reason => rest.starts_with(reason))
      expect given.size == 1
      rest = rest[given[0].size..]
    }

    if rest.starts_with("  if ") { rest = rest.cut('\n').1 else "" }  // Advice has its own test.
  }
}

test "a planned program gets its plan's order, or a report of its cycles' own instructions" (
  seed: u32,
) with scenarios {
  plan = each(Plan(seed), Plan(seed).with_rules(seed))
  (sources, objects) = (plan.sources(), "{plan.object_names().join(" ")} --order order")
  with_objects(sources.map(source => source[..]), () => {
    write_file("order", plan.order_file())
    linking = run_command("link {objects} -o fast")
    names = plan.order() else {
      expect linking.exit_code == 1 and read_file_bytes("fast") is none
      return check_cycle_report(plan, linking.stderr)
    }

    expect linking.exit_code == 0 and run_command("link {objects} -o slow --no-preload") == linking
    order = List.filled_by(names.size, at => "; startup {at + 1}: {names[at]}\n")
    listed = run_command("dump slow").stdout
    expect listed.cut_text("; checked while ").0.ends_with(order.join(""))
    for (writer, global) in plan.early_overrides(names) {
      expect linking.stderr.contains("warning: {writer} writes {global} before")
    }

    plain = run_command("run slow")
    fast = run_command("run fast")
    if plan.promises().any(promise => plain.stderr.contains(": {promise}, but loads")) {
      // Preloading may move the instruction, which the message names first.
      expect plain.exit_code == 3 and (fast.exit_code, fast.stdout) == (3, plain.stdout)
      expect fast.stderr.cut_last(':').1 == plain.stderr.cut_last(':').1
    } else {
      expect plain.exit_code == 0 and fast == plain
    }
  })
}
