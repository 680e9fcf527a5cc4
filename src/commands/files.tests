// Writing an output, and reading a file that's damaged.

import crc
import random
import server/scenarios {
  CommandResult, check_all_or_nothing, read_file_bytes, run_command, write_file,
}
import ../binary
import ../linker { Module }
import ../main { refusal, with_objects }
import ../random_programs
import ../samples { echo }

test "an image is written whole or not at all" with scenarios {
  with_objects([echo], () => check_all_or_nothing("link a.o -o image"))
}

test "an output replaces any file that isn't an input" with scenarios {
  with_objects([echo, "func f"], () => {
    expect run_command("link a.o -o image") == CommandResult {}
    victim = each("b.o", "a.s")
    expect run_command("link a.o -o {victim}") == CommandResult {}
    expect read_file_bytes(victim) == read_file_bytes("image")
  })
}

test "damaged checks are refused, or else listed and run" (distance: u8, byte: u8) with scenarios {
  image = samples.checked("startup s | loadb r0, [x+8] | pub func main")
  var body = copy binary.encode(:image, image)[8..]
  body[body.size - 1 - distance % 8] = byte % 16
  with_objects([], () => {
    write_file("image", concat(["PII1", crc.crc32(0, body).le_bytes(), body]))
    (listed, ran) = (run_command("dump image"), run_command("run image"))
    expect (listed.exit_code, ran.exit_code) is (1, 1) | (0, 0) | (0, 3)
  })
}

// Runs an image that may be damaged, unless it would take too long.
fn check_run(name: Str, bytes: [u8]) {
  file = binary.decode(bytes) catch damage {
    expect run_command("run {name}") == refusal(1, "{name}: {damage}")
    return
  }

  expect run_command("dump {name}").exit_code == 0
  image = linker.link([Module { name, object: file.program }]) catch e {
    expect run_command("run {name}") == refusal(1, "{e}")
    return
  }

  recording = random_programs.record(image.program, image.main, 0)
  if recording.is_cut_off() { return }
  input = random_programs.input(0).map(number => "-i {number}").join(" ")
  ran = run_command("run {name} {input}")
  expect ran.stdout == recording.behavior.output.map(number => "{number}\n").join("")
  if recording.behavior.fault is some(fault) {
    expect ran.exit_code == 3 and ran.stderr.ends_with(": {fault.message}\n")
  } else {
    expect ran.exit_code == 0
  }
}

test "a damaged file with a correct checksum is refused, or else links and runs" (seed: u32)
    with scenarios {
  var rng = random.new(seed)
  program = random_programs.damaged(seed).program
  object = random_programs.damage(edit rng, binary.encode(:object, program))
  image = random_programs.damage(edit rng, binary.encode(:image, program))
  with_objects([], () => {
    write_file("damaged", image)
    check_run("damaged", image)

    write_file("a.o", object)
    linking = run_command("link a.o -o image --explain")
    if read_file_bytes("image") is some(written) {
      expect linking.exit_code == 0 and binary.decode(written).kind == :image
      check_run("image", written)
    } else {
      expect linking.exit_code == 1 and linking.stderr.starts_with("preinit: ")
    }
  })
}
