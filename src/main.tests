// These tests run the real main on a simulated machine. This file has their helpers, and the tests
// of each command's plain use. The others are in commands/, with a file for each subject.

import server/scenarios { CommandResult, read_file, run_command, write_file }
import ./samples { echo, has_y, needs_y }

// Assembles the sources into a.o, b.o and so on, and then runs a test's commands.
pub fn with_objects(sources: [Str], scene: fn()) {
  scenarios.run(main, autostart: false, () => {
    for index, source in sources {
      object = samples.object_name(index)
      file = object.replace(".o", ".s")
      write_file(file, source.replace("|", "\n"))
      expect run_command("asm {file} -o {object}") == CommandResult {}
    }

    scene()
  })
}

// Links with an order file, in which a `|` stands for a new line.
pub fn link_with(rules: Str, arguments: Str = "a.o") -> CommandResult {
  write_file("order", rules.replace("|", "\n"))
  run_command("link {arguments} --order order -o image")
}

pub fn refusal(exit_code: u8, message: Str) -> CommandResult {
  CommandResult { exit_code, stderr: "preinit: {message}\n" }
}

pub fn warning(message: Str) -> CommandResult {
  CommandResult { stderr: "preinit: warning: {message}\n" }
}

pub fn fault(printed: Str, message: Str) -> CommandResult {
  CommandResult { ..refusal(3, "fault at {message}"), stdout: printed }
}

test "a source can be assembled, linked and run" with scenarios {
  with_objects([echo], () => {
    expect run_command("link a.o -o image") == CommandResult {}
    expect run_command("run image -i 42 --steps")
      == CommandResult { stdout: "42\n", stderr: "startup took 3 steps\n" }
    expect run_command("run image") == refusal(3, "fault at setup+0: in r0: there's no more input")
  })
}

test "dump lists an object" with scenarios {
  with_objects([samples.every_form], () => {
    expect run_command("dump a.o")
      == CommandResult { stdout: "{samples.every_form}; startup 1: setup\n" }
  })
}

test "each refusal has a message and an exit code" with scenarios {
  with_objects(["func f"], () => {
    write_file("bad.s", "func f\nfly")
    expect run_command("asm bad.s -o x")
      == refusal(1, "bad.s:2: expected an instruction, but found 'fly'")
    expect run_command("link a.s -o x") == refusal(1, "a.s: not an object file or an image")
    expect run_command("link a.o -o x") == refusal(1, "there's no public function called main")
    expect run_command("run a.o") == refusal(1, "a.o is an object, not an image")
    expect run_command("dump x") == refusal(2, "x: no such file or folder")
    expect run_command("asm a.s -o a.s") == refusal(2, "a.s is an input, so it can't be the output")
    expect read_file("a.s") == "func f"
    expect run_command("link -o x").exit_code == 2
  })
}

test "preloading saves steps unless it's turned off" with scenarios {
  with_objects([needs_y, "{has_y} | store [y], 6"], () => {
    expect run_command("link a.o b.o -o fast --explain").stdout
      .contains("  preloaded 1 store into y\n  nothing left to run\n")
    expect run_command("link a.o b.o -o slow --no-preload") == CommandResult {}
    expect run_command("run fast --steps")
      == CommandResult { stdout: "6\n", stderr: "startup took 3 steps\n" }
    expect run_command("run slow --steps")
      == CommandResult { stdout: "6\n", stderr: "startup took 8 steps\n" }
  })
}

test "an image's private names are told apart" with scenarios {
  with_objects(["data own 4", "data own 4 | pub func main"], () => {
    expect run_command("link a.o b.o -o image") == CommandResult {}
    expect run_command("dump image").stdout == "data own 4\ndata own.1 4\npub func main\n"
  })
}
