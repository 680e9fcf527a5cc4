// Reading order files, and what their `after` lines do. promises.tests has `trusts` lines.

import random
import server/scenarios { CommandResult, read_file, read_file_bytes, run_command, write_file }
import ../main { link_with, refusal, warning, with_objects }
import ../planned_programs { Plan }
import ../samples { has_y, log_level, needs_y, parser_and_two_writers }

const printers = "startup s | out 1 | startup t | out 2 | startup u | out 3 | pub func main"

test "an after line holds a routine back, and ties follow link order" with scenarios {
  with_objects([printers, "startup s | out 4"], () => {
    expect link_with("; why | a.o:s after b.o:s | a.o:s after u", "a.o b.o --explain").stdout
      .contains("""
        4. s (a.o)
          waits for s (order:2: a.o:s after b.o:s)
          waits for u (order:3: a.o:s after u)
        """)
    expect run_command("run image") == CommandResult { stdout: "2\n3\n4\n1\n" }
  })
}

test "a cycle shows each after line in place of instructions" with scenarios {
  with_objects([needs_y, "{has_y} | store [y], 6 | startup other"], () => {
    expect link_with("other after make_x | | make_y after other", "a.o b.o") == refusal(1, """
      the startup routines can't be ordered
      circular reads: make_x -> make_y -> other -> make_x
        make_x reads y, which make_y initializes
          read   a.o: make_x+0: call get_y
                 b.o: get_y+0: load r0, [y]
          write  b.o: make_y+0: store [y], 6
        order:3: make_y after other
        order:1: other after make_x
      """)
    expect link_with("other after make_y | make_y after other", "a.o b.o").stderr
      .ends_with("make_y\n  order:2: make_y after other\n  order:1: other after make_y\n")
    expect read_file_bytes("image") is none
  })
}

test "a wait for an update gives way to an after line" with scenarios {
  app = "startup apply | store [level], 2 | startup show | load r0, [level] | out r0"
  with_objects([log_level, "{app} | pub func main"], () => {
    expect link_with("apply after show", "a.o b.o") == CommandResult {}
    expect run_command("run image") == CommandResult { stdout: "1\n" }
  })
}

test "an after line silences a missed update for just its own pair" with scenarios {
  with_objects([parser_and_two_writers, log_level], () => {
    expect link_with("second after parse | first after second", "a.o b.o") == warning("""
      parse reads level before first writes it, and may miss the update
          read   a.o: parse+0: load r0, [level]
          write  a.o: first+1: store [level], r0
      """)
    expect link_with("second after parse | first after second | first after parse", "a.o b.o")
      == CommandResult {}
  })
}

test "an after line silences an undone write for just its own pair" with scenarios {
  (also, verb) = each(("", "initializes"), ("| store [x+4], 3", "overwrites"))
  home = "pub blank x 8 | startup s | store [x], 1 | startup t | store [x], 2 | pub func main"
  with_objects(["startup tweak | store [x], 3 {also}", home], () => {
    (silenced, other, value) = each(("s", "t", 2), ("t", "s", 1))
    expect link_with("{silenced} after tweak", "a.o b.o") == warning("""
      tweak writes x before {other} {verb} it
          write  a.o: tweak+0: store [x], 3
          write  b.o: {other}+0: store [x], {value}
      """)
    expect link_with("s after tweak | t after tweak", "a.o b.o") == CommandResult {}
  })
}

test "an order file that's wrong, unreadable or the output is refused" with scenarios {
  with_objects([printers], () => {
    expect link_with("s after t | s after v") == refusal(1, "order:2: v isn't defined")
    expect run_command("link a.o --order gone -o image")
      == refusal(2, "gone: no such file or folder")
    expect read_file_bytes("image") is none
    expect run_command("link a.o --order order -o ./order")
      == refusal(2, "./order is an input, so it can't be the output")
    expect read_file("order") == "s after t \n s after v"
  })
}

test "a second order file adds to the first" with scenarios {
  with_objects([printers], () => {
    write_file("a.order", "s after t\n")
    write_file("b.order", "t after u\n")
    expect run_command("link a.o --order a.order --order b.order -o image") == CommandResult {}
    expect run_command("run image") == CommandResult { stdout: "3\n2\n1\n" }
    expect run_command("link a.o --order missing.order --order b.order -o other")
      == refusal(2, "missing.order: no such file or folder")
  })
}

test "any order file that's unreadable or the output exits with 2, whatever the others say"
    with scenarios {
  with_objects([printers], () => {
    write_file("good", "s after t")
    write_file("wrong", "\ns after v")
    write_file("out", "t after u")
    (file, problem) = each(
      ("good", refusal(1, "wrong:2: v isn't defined")),
      ("gone", refusal(2, "gone: no such file or folder")),
      ("out", refusal(2, "out is an input, so it can't be the output")),
    )

    var files: List<Text> = ["wrong", "good"]
    files.insert(each(0..3), file)
    expect run_command("link a.o --order {files.join(" --order ")} -o out") == problem
    expect read_file("out") == "t after u"
  })
}

test "repeats and the order of lines don't change an image" (seed: u32) with scenarios {
  plan = Plan.crowded(seed).with_rules(seed)
  (sources, objects) = (plan.sources(), plan.object_names().join(" "))
  rules = plan.order_file()
  with_objects(sources.map(source => source[..]), () => {
    exit_code = link_with(rules, objects).exit_code
    image = read_file_bytes("image")
    expect link_with("{rules.lines().reversed().join("|")}|{rules}", objects).exit_code == exit_code
    expect read_file_bytes("image") == image
  })
}

test "order files act as one file of all their lines, and each line is cited by its own" (seed: u32)
    with scenarios {
  plan = Plan.crowded(seed).with_rules(seed)
  (sources, rules) = (plan.sources(), plan.order_file())
  arguments = "{plan.object_names().join(" ")} --no-preload --explain"
  with_objects(sources.map(source => source[..]), () => {
    var expected = link_with(rules, arguments), rng = random.stream(seed, 3)
    var files: List<List<Text>> = [[]], options = ""
    for at, line in rules.lines() {
      while rng.chance(0.4) { files.push([]) }
      last = files.size - 1
      files[last].push(line)
      (whole, own) = ("order:{at + 1}:", "part{last}:{files[last].size}:")
      expected.stdout = expected.stdout.replace(whole, own)
      expected.stderr = expected.stderr.replace(whole, own)
    }

    for at, lines in files {
      write_file("part{at}", lines.join("\n"))
      options.add(" --order part{at}")
    }

    expect run_command("link {arguments} {options} -o parts") == expected
    expect read_file_bytes("parts") == read_file_bytes("image")
    if expected.exit_code != 0 { return }
    listed = run_command("dump parts").stdout
    order = (listed.cut_text("; startup ").1 else "").words().list()
    for line in rules.lines() {
      [late, "after", early] = line.words().list() else continue
      expect order.first_where(name => name == late or name == early) == early
    }
  })
}
