// Marking settings with `link --setting`, and giving them numbers with `run --set`.

import server/scenarios { CommandResult, read_file_bytes, run_command }
import ../main { fault, link_with, refusal, with_objects }
import ../samples { parser_and_two_writers }

const two_settings = "pub data b = 1 | pub data a 4 | pub data unmarked = 3 | pub func main"

const board = """
  pub data serial = 100 | pub data channel = 7 | pub data revision = 3 | pub data pins = 1, 2
  blank limit 4 | startup set_limit | store [limit], 50
  pub func main | load r0, [serial] | out r0 | load r0, [channel] | out r0
  load r0, [revision] | out r0 | load r0, [limit] | out r0
  """

test "settings are listed once each, in link order" with scenarios {
  with_objects(["data a = 5 | pub data c = -1", two_settings], () => {
    marks = "--setting a --setting c --setting b --setting a {each("", "--no-preload")}"
    expect run_command("link a.o b.o -o image {marks}") == CommandResult {}
    expect run_command("dump image").stdout == """
      data a.0 4 = 5
      pub data c 4 = 4294967295
      pub data b 4 = 1
      pub data a 4
      pub data unmarked 4 = 3
      pub func main
      ; setting c
      ; setting b
      ; setting a

      """
  })
}

test "only a public data word that holds a number can be marked" with scenarios {
  others = """
    data private = 1 | pub blank unfilled 4 | pub data pair = 1, 2 | pub data padded 8 = 1
    pub data pointer = pair | pub startup setup | store [unfilled], 1
    """
  with_objects([two_settings, others], () => {
    for name in ["private", "unfilled", "pair", "padded", "pointer", "setup", "main", "gone", ""] {
      expect run_command("link a.o b.o -o image --setting a --setting={name}") == refusal(
        1,
        "--setting: '{name}' isn't a public data global of one word that holds a number",
      )
      expect read_file_bytes("image") is none
    }
  })
}

test "setup that loads or stores a setting is kept, and the rest is preloaded" with scenarios {
  setup = """
    blank x 12 | startup s | load r0, [a] | store [x], r0 | call f | store [b], 2
    load r1, [unmarked] | store [x+4], r1 | store [x+8], a | func f | loadb r0, [b+3]
    """
  with_objects([two_settings, setup], () => {
    expect run_command("link a.o b.o -o image --setting a --setting b --explain").stdout == """
      1. s (b.o)
        reads b, a, unmarked
        writes b, x
        preloaded 2 stores into x
        kept s+1: store [x], r0 (needs a value from run time)
        kept s+2: call f (b is a setting)
        kept s+3: store [b], 2 (b is a setting)
        4 instructions left

      """
    expect run_command("dump image").stdout.contains("data x 12 = 0, 3, a\n")
  })
}

test "marking changes neither the order nor the warnings" with scenarios {
  level = "pub data level = 0 | startup default_level | store [level], 1"
  with_objects([parser_and_two_writers, level], () => {
    plain = run_command("link a.o b.o -o plain --no-preload --explain")
    expect plain.stderr.count("warning") == 2 and plain.stdout.starts_with("1. default_level")
    expect run_command("link a.o b.o -o image --no-preload --explain --setting level") == plain
    expect run_command("dump image").stdout == "{run_command("dump plain").stdout}; setting level\n"
    expect run_command("link a.o b.o -o image --setting level").stderr == plain.stderr
  })
}

test "one image runs with different settings, and stays as it was" with scenarios {
  with_objects([board], () => {
    expect run_command("link a.o --setting serial --setting channel --setting serial -o image")
      == CommandResult {}
    linked = read_file_bytes("image")
    expect run_command("run image --set channel=0 --set serial=4294967295 --steps")
      == CommandResult { stdout: "4294967295\n0\n3\n50\n", stderr: "startup took 0 steps\n" }
    expect run_command("run image --set channel=9") == CommandResult { stdout: "100\n9\n3\n50\n" }
    expect run_command("run image") == CommandResult { stdout: "100\n7\n3\n50\n" }
    expect read_file_bytes("image") == linked
    expect run_command("link a.o --setting pins -o pins")
      == refusal(1, "--setting: 'pins' isn't a public data global of one word that holds a number")
  })
}

test "a wrong --set is refused before anything runs" with scenarios {
  with_objects([board, "startup greet | out 1"], () => {
    expect run_command("link a.o b.o --setting serial --setting channel -o image")
      == CommandResult {}
    for name in ["revision", "limit", "main", "gone", ""] {
      expect run_command("run image --set serial=1 --set {name}=4")
        == refusal(2, "--set: '{name}' isn't one of the image's settings")
    }

    for again in [1, 2] {
      expect run_command("run image --set serial=1 --set channel=1 --set serial={again}")
        == refusal(2, "--set: 'serial' is set twice")
    }

    for rest in ["", "=", "=4294967296", "=1=2", "=serial"] {
      expect run_command("run image --set channel{rest}")
        == refusal(2, "--set: 'channel' needs = and a number from 0 to 4294967295")
    }

    expect run_command("link a.o b.o -o plain") == CommandResult {}
    expect run_command("run plain --set serial=1")
      == refusal(2, "--set: 'serial' isn't one of the image's settings")
  })
}

test "a setting's number is written as for -i" with scenarios {
  show = "pub data n 4 | pub func main | load r0, [n] | in r1 | add r0, r0, r1 | out r0"
  with_objects([show], () => {
    expect run_command("link a.o --setting n -o image") == CommandResult {}
    for sign in ["", "+", "-", "+-"] {
      for digits in ["", "0", "007", "4294967295", "4294967296", "0x10", "1_0", "1e3", "5.0"] {
        set = run_command("run image --set n={sign}{digits} -i 0")
        given = run_command("run image --input={sign}{digits}")
        expect (set.exit_code, set.stdout) == (given.exit_code, given.stdout)
      }
    }
  })
}

test "startup finds the number that was set, and may replace it" with scenarios {
  setup = """
    pub data serial = 100 | pub data mode = 1 | data pointer = serial | blank address 4
    startup derive | load r0, [pointer] | load r0, [r0] | add r0, r0, 1 | store [address], r0
    startup force | storeb [mode], 1
    pub func main | load r0, [address] | out r0 | load r0, [mode] | out r0
    """
  with_objects(["data serial = 5 | startup own | load r0, [serial] | out r0", setup], () => {
    marks = "--setting serial --setting mode {each("", "--no-preload")}"
    expect run_command("link a.o b.o -o image {marks}") == CommandResult {}
    expect run_command("run image") == CommandResult { stdout: "5\n101\n1\n" }
    expect run_command("run image --set serial=7 --set mode=515")
      == CommandResult { stdout: "5\n8\n513\n" }
  })
}

test "a number that's set is filled just where its source's value would be" with scenarios {
  routines = "startup s | in r0 | loadb r0, [x+r0] | out r0 | startup t | storeb [x], 1"
  with_objects(["pub data x = 7 | {routines} | pub func main"], () => {
    expect link_with("s trusts x | t after s", "a.o --setting x {each("", "--no-preload")}")
      == CommandResult {}
    expect run_command("run image --set x=515 -i 1") == CommandResult { stdout: "2\n" }
    expect run_command("run image --set x=515 -i 0")
      == fault("", "s+1: loadb r0, [x+r0]: s trusts x, but loads offset 0 before byte 0 is filled")
  })
}
