// These tests run the real main on a simulated machine.

import server/scenarios { CommandResult, check_all_or_nothing, read_file, run_command, write_file }
import ./samples

// Assembles the sources into a.o, b.o and so on, and then runs a test's commands.
fn with_objects(sources: [Str], scene: fn()) {
  scenarios.run(main, autostart: false, () => {
    for index, source in sources {
      name = Char(u8('a' + index))
      write_file("{name}.s", source.replace("|", "\n"))
      expect run_command("asm {name}.s -o {name}.o") == CommandResult {}
    }

    scene()
  })
}

fn refusal(exit_code: u8, message: Str) -> CommandResult {
  CommandResult { exit_code, stderr: "preinit: {message}\n" }
}

const echo =
  "blank x 4 | startup setup | in r0 | store [x], r0 | pub func main | load r0, [x] | out r0"

test "assemble, link and run" with scenarios {
  with_objects([echo], () => {
    expect run_command("link a.o -o image") == CommandResult {}
    expect run_command("run image -i 42 --steps")
      == CommandResult { stdout: "42\n", stderr: "startup took 3 steps\n" }
    expect run_command("run image") == refusal(3, "fault at setup+0: in r0: there's no more input")
  })
}

test "dump lists an object" with scenarios {
  with_objects([samples.every_form], () => {
    expect run_command("dump a.o")
      == CommandResult { stdout: "{samples.every_form}; startup 1: setup\n" }
  })
}

test "each refusal has a message and an exit code" with scenarios {
  with_objects(["func f"], () => {
    write_file("bad.s", "func f\nfly")
    expect run_command("asm bad.s -o x")
      == refusal(1, "bad.s:2: expected an instruction, but found 'fly'")
    expect run_command("link a.s -o x") == refusal(1, "a.s: not an object file or an image")
    expect run_command("link a.o -o x") == refusal(1, "there's no public function called main")
    expect run_command("run a.o") == refusal(1, "a.o is an object, not an image")
    expect run_command("dump x") == refusal(2, "x: no such file or folder")
    expect run_command("asm a.s -o a.s") == refusal(2, "a.s is an input, so it can't be the output")
    expect read_file("a.s") == "func f"
    expect run_command("link -o x").exit_code == 2
  })
}

test "an image is written whole or not at all" with scenarios {
  with_objects([echo], () => check_all_or_nothing("link a.o -o image"))
}
