// What `trusts` lines drop, and how an image checks them.

import server/scenarios { CommandResult, read_file_bytes, run_command, write_file }
import ../binary
import ../main { fault, link_with, refusal, warning, with_objects }
import ../samples { has_y, needs_y }

const console_heap_and_logger = """
  startup init | out 1
  blank heap 64 | blank top 4 | startup heap_init | store [top], heap
  pub func alloc | load r1, [top] | add r2, r1, r0 | store [top], r2 | set r0, r1
  pub blank port 4 | startup default_port | store [port], 80
  pub func log | jz r0, plain | load r1, [clock] | out r1 | plain: | out 7
  """

const three_false_cycles = """
  startup init | out 2
  startup override | store [port], 9
  blank memory 4 | startup probe | in r0 | call log, 1 | store [memory], 64
  pub blank clock 4 | startup start_clock | load r0, [memory] | store [clock], r0
  blank cfg 8 | blank size 4
  startup sizing | in r1 | load r0, [cfg+r1] | add r0, r0, 8 | store [size], r0
  startup late | load r0, [size] | store [cfg+4], r0
  startup early | store [cfg], 0
  blank first 4 | startup user1 | set r0, 8 | call alloc, 1
  store [r0], 5 | load r1, [r0] | store [first], r1
  blank second 4 | startup user2 | set r0, 8 | call alloc, 1
  store [r0], 6 | load r1, [r0] | store [second], r1
  pub func main | load r0, [port] | out r0 | load r0, [clock] | out r0 | load r0, [cfg+4] | out r0
  load r0, [first] | out r0 | load r0, [second] | out r0
  """

const cures = "probe trusts clock  ; It logs without the time. | sizing trusts cfg | * trusts heap"

test "a logger's rare path, a record's fields and a heap are linked on trust" with scenarios {
  with_objects([three_false_cycles, console_heap_and_logger], () => {
    rules = "a.o:init after b.o:init | override after default_port | {cures}"
    expect link_with(rules, each("a.o b.o", "a.o b.o --no-preload")) == CommandResult {}
    expect run_command("run image -i 0 -i 0")
      == CommandResult { stdout: "7\n1\n2\n9\n64\n8\n5\n6\n" }
    expect run_command("run image -i 1 -i 0") == fault(
      "",
      "log+1: load r1, [clock]: probe trusts clock, but loads offset 0 before byte 0 is filled",
    )
    expect run_command("run image -i 0 -i 4") == fault(
      "7\n",
      "sizing+1: load r0, [cfg+r1]: sizing trusts cfg, but loads offset 4 before byte 4 is filled",
    )
  })
}

test "an untrue promise links, and faults" with scenarios {
  with_objects([three_false_cycles, console_heap_and_logger], () => {
    rules = "probe trusts clock | late trusts size | * trusts heap"
    expect link_with(rules, each("a.o b.o", "a.o b.o --no-preload")).exit_code == 0
    expect run_command("run image -i 0 -i 0") == fault(
      "2\n7\n",
      "late+0: load r0, [size]: late trusts size, but loads offset 0 before byte 0 is filled",
    )
  })
}

test "clearing a global fills it, so a checked load gets that zero" with scenarios {
  source = """
    blank clock 4 | blank memory 4 | pub func main | startup clear | store [clock], 0
    startup probe | load r0, [clock] | out r0 | store [memory], 64
    startup start_clock | load r0, [memory] | store [clock], r0
    """
  with_objects([source], () => {
    expect link_with("probe trusts clock", each("a.o", "a.o --no-preload")) == CommandResult {}
    expect run_command("run image") == CommandResult { stdout: "0\n" }
  })
}

test "trust doesn't drop an after line" with scenarios {
  with_objects([three_false_cycles, console_heap_and_logger], () => {
    linking = link_with("{cures} | probe after start_clock", "a.o b.o")
    expect linking.exit_code == 1 and read_file_bytes("image") is none
    expect linking.stderr.contains("probe\n  order:4: probe after start_clock\n")
  })
}

test "the explanation lists each check, even one that preloading has done" with scenarios {
  with_objects([three_false_cycles, console_heap_and_logger], () => {
    explained = link_with(cures, "a.o b.o --explain").stdout
    expect explained.lines().filter(line => line.starts_with("  checked")) == [
      "  checked for clock (order:1: probe trusts clock)",
      "  checked for cfg (order:2: sizing trusts cfg)",
      "  checked for heap (order:3: * trusts heap)",
      "  checked for heap (order:3: * trusts heap)",
    ]

    listed = run_command("dump image").stdout
    expect listed.contains("data heap 64 = 5, 0, 6\n") and listed.ends_with("""
      ; checked while probe starts up: probe trusts clock
      ; checked while sizing starts up: sizing trusts cfg
      ; filled from the start: cfg, bytes 0 to 3

      """)
  })
}

test "a trusts line that drops no wait gets a warning, and changes nothing" with scenarios {
  with_objects([needs_y, "{has_y} | store [y], 6"], () => {
    expect run_command("link a.o b.o -o plain") == CommandResult {}
    expect link_with("make_x trusts y | * trusts x", "a.o b.o") == warning("""
      order:1: make_x trusts y, but that drops no wait
      preinit: warning: order:2: * trusts x, but that drops no wait
      """)
    expect read_file_bytes("image") == read_file_bytes("plain")
    expect link_with("make_y trusts y | make_y after make_x", "a.o b.o").stderr.starts_with("""
      preinit: warning: order:1: make_y trusts y, but that drops no wait
      preinit: the startup routines can't be ordered
      """)
  })
}

test "a data byte is filled from the start unless a startup routine may write it" with scenarios {
  (store, filled) = each(("storeb [x+5], 1", [0, 4, 6]), ("storeb [x+r1], 1", [9, 9, 9]))
  reader = "startup s | in r0 | loadb r0, [x+r0] | out r0"
  writer = "startup t | in r1 | {store} | pub func main | store [x], 1"
  with_objects(["data x = 7, 0x070707 | {reader} | {writer}"], () => {
    expect link_with("s trusts x | t after s", each("a.o", "a.o --no-preload")) == CommandResult {}
    for offset in [0, 4, 5, 6] {
      ran = run_command("run image -i {offset} -i 0")
      expect (ran.exit_code, ran.stdout) == if filled.has(offset) { (0, "7\n") } else { (3, "") }
    }
  })
}

test "an image's checks are listed, and a fault says which promise was broken" with scenarios {
  with_objects([], () => {
    image = samples.checked("startup s | out 1 | call f | func f | load r0, [x+8] | pub func main")
    write_file("image", binary.encode(:image, image))
    expect run_command("dump image").stdout.ends_with("""
      ; startup 1: s
      ; checked while s starts up: s trusts x
      ; filled from the start: x, bytes 8 to 10

      """)
    message =
      "fault at f+0: load r0, [x+8]: s trusts x, but loads offset 8 before byte 11 is filled"
    expect run_command("run image") == CommandResult { ..refusal(3, message), stdout: "1\n" }
  })
}
