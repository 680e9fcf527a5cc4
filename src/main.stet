// The command line. This is the only module that touches files.

import cli
import io
import ./analysis
import ./assembler
import ./binary { Kind }
import ./dependencies
import ./linker { Linked, Module }
import ./listing
import ./machine { Machine }
import ./order_file { Rules }
import ./preload { Preloaded }
import ./report { Reporter }
import ./schedule
import ./settings

// Links object files so that each global is set up before it's read.
data Options { command: Command }

type Command =
  | asm(source: cli.File, Assemble)  // assemble a source file into an object
  | link(objects: Files, Link)       // order the startup routines, preload data and write an image
  | run(image: cli.File, Run)        // run an image on the emulator
  | dump(file: cli.File)             // list an object or an image

type Files = List<cli.File> where it.size > 0

data Assemble {
  out: cli.File,  // the object to write
}

data Link {
  out: cli.File,          // the image to write
  order: List<cli.File>,  // rules that add waits, or break false cycles
  setting: List<Text>,    // a global that each run may set
  explain: Bool,          // say what each routine touches, and what was done about it
  no_preload: Bool,       // only order the routines
}

data Run {
  input: List<u32>,  // a number for the program to read
  set: List<Text>,   // start a setting with this number
  steps: Bool,       // count the instructions that run before main
}

Options is cli.Cli { command as "COMMAND" }
Assemble is cli.Cli { out as "-o --out" }

Link is cli.Cli {
  out as "-o --out", order as "--order FILE", setting as "--setting NAME"
}

Run is cli.Cli { input as "-i --input", set as "--set NAME=NUMBER" }

table Cause | exit_code: u8 {
  bad_input | 1
  bad_usage | 2
  io_failed | 2
  crashed   | 3
}

type Failure { cause: Cause, message: Text }

fn bad_input(take message: Text) -> Failure { Failure { cause: :bad_input, message } }

fn read_binary(file: cli.File) -> binary.File {
  bytes = io.read(file.path())
  binary.decode(bytes) catch damage { fail bad_input("{file}: {damage}") }
}

fn read_module(file: cli.File, kind: Kind) -> Module {
  contents = read_binary(file)
  if contents.kind != kind {
    fail bad_input("{file} is an {contents.kind.name}, not an {kind.name}")
  }

  Module { name: "{file}", object: contents.program }
}

fn read_and_link(files: [cli.File], kind: Kind) -> Linked {
  modules = files.map(file => read_module(file, kind))
  linker.link(modules) catch e { fail bad_input("{e}") }
}

fn refuse_if_input(out: cli.File, inputs: [cli.File]) {
  if inputs.any(input => io.is_same_file(input.path(), out.path())) {
    fail Failure { cause: :bad_usage, message: "{out} is an input, so it can't be the output" }
  }
}

fn save(out: cli.File, bytes: [u8], inputs: [cli.File]) {
  refuse_if_input(out, inputs)
  io.save(out.path(), bytes)
}

// Every file is read before any is parsed, so that a mistake in one can't hide an unreadable one.
fn read_rules(options: Link, linked: Linked) -> Rules {
  if options.order.is_empty() { return Rules {} }
  refuse_if_input(options.out, options.order)
  files =
    options.order.map(file => order_file.File { name: "{file}", text: io.read_text(file.path()) })
  order_file.parse(files, linked) catch e {
    fail bad_input("{e.file}:{e.line_number}: {e.message}")
  }
}

fn assemble(source: cli.File, options: Assemble) {
  text = io.read_text(source.path())
  object = assembler.assemble(text) catch e {
    fail bad_input("{source}:{e.line_number}: {e.message}")
  }

  save(options.out, binary.encode(:object, object), [source])
}

fn warn(warning: Str) { io.print_error("preinit: warning: {warning}") }

fn link(objects: [cli.File], options: Link) {
  // No image is written if there's a cycle.
  claim before io.save(_, _, _) { schedule.order returned _ }
  claim never uses files except [files.read, io.is_same_file, io.save]

  var linked = read_and_link(objects, :object)
  rules = read_rules(options, linked)
  settings.mark(edit linked.program, options.setting) catch e { fail bad_input("--setting: {e}") }
  effects = analysis.analyze(linked.program)
  needs = dependencies.find(linked, effects, rules)
  reporter = Reporter { linked, analysis: effects, dependencies: needs }
  for warning in reporter.trust_warnings() { warn(warning) }
  order = schedule.order(linked.program.startup.size, needs.barriers()) catch circular {
    fail bad_input(reporter.cycles(circular.cycles))
  }

  reporter.each_warning(order, warn)
  var output = if options.no_preload {
    Preloaded { image: linked.program.in_order(order, needs.checks), outcomes: [] }
  } else {
    preload.preload(linked, effects, order, needs.checks)
  }

  linker.make_names_distinct(edit output.image)
  save(options.out, binary.encode(:image, output.image), objects)
  if options.explain {
    io.with_stdout(add => add(reporter.explanation(order, output.outcomes)))
  }
}

fn run(file: cli.File, options: Run) {
  // No file changes, and nothing runs unless the settings were accepted.
  claim never uses files except [files.read]
  claim before Machine.run(_, _, _, _, _) { settings.apply returned _ }

  // Linking an image by itself checks that it's complete, and finds its main.
  var image = read_and_link([file], :image)
  settings.apply(edit image.program, settings.parse(options.set)) catch e {
    fail Failure { cause: :bad_usage, message: "--set: {e}" }
  }

  var emulator = Machine(image.program, options.input)
  {
    emulator.start_up(image.program, print_number)
    if options.steps {
      io.print_error("startup took {emulator.steps.with_noun("step", "steps")}")
    }

    emulator.run(image.program, image.main, print_number)
  } catch e {
    (site, problem) = match e {
      machine.Crash(crash) => (crash.site, copy crash.fault.message)
      machine.BrokenPromise(broken) => (broken.site, report.broken_text(image.program, broken))
    }

    message = "fault at {report.site_text(image.program, site)}: {problem}"
    fail Failure { cause: :crashed, message }
  }
}

fn print_number(number: u32) { Console.print("{number}") }

fn dump(file: cli.File) {
  contents = read_binary(file).program
  var text = listing.program_text(contents)
  for at, routine in contents.startup {
    text.add("; startup {at + 1}: {contents.symbols[routine].name}\n")
  }

  text.add(listing.checks_text(contents))
  text.add(listing.settings_text(contents))
  io.with_stdout(add => add(text))
}

fn perform(command: Command) {
  match command {
    :asm(source, options) => assemble(source, options)
    :link(objects, options) => link(objects, options)
    :run(image, options) => run(image, options)
    :dump(file) => dump(file)
  }
}

fn complain(failure: Failure) -> u8 {
  io.print_error("preinit: {failure.message}")
  failure.cause.exit_code
}

fn main() -> u8 {
  options = cli.read<Options>("preinit") catch e { return cli.report(e) }
  perform(options.command) catch e {
    return match e {
      Failure(failure) => complain(failure)
      io.Error(error) => complain(Failure { cause: :io_failed, message: "{error.unquoted()}" })
    }
  }

  0
}
