// The warnings of writes that a later routine may undo.

import server/scenarios { CommandResult, run_command }
import ../main { warning, with_objects }

test "an override that its initializer would undo gets a warning" with scenarios {
  (setup, setup_site) =
    each(("store [x], 1", "0: store [x], 1"), ("in r0 | store [x+r0], 1", "1: store [x+r0], 1"))
  home = "pub blank x 4 | startup setup | {setup} | pub func main"
  (tweak, tweak_site) = each(
    ("store [x], 2 | store [x], 3", "0: store [x], 2"),
    ("in r0 | storeb [x+r0], 2", "1: storeb [x+r0], 2"),
  )

  with_objects([home, "startup tweak | {tweak}"], () => {
    expect run_command("link a.o b.o -o image") == CommandResult {}
    expect run_command("link b.o a.o -o image") == warning("""
      tweak writes x before setup initializes it
          write  b.o: tweak+{tweak_site}
          write  a.o: setup+{setup_site}
      """)
  })
}

test "an override before the last initializer gets a warning, and a write to other bytes doesn't"
    with scenarios {
  home = """
    pub blank x 12 | pub func main | startup early | store [x], 1
    startup late | load r0, [y] | store [x+4], r0
    """
  others = "startup tweak | store [x+4], 2 | startup extend | store [x+8], 3"
  with_objects([home, others, "pub blank y 4 | startup make_y | store [y], 1"], () => {
    expect run_command("link a.o b.o c.o -o image") == warning("""
      tweak writes x before late initializes it
          write  b.o: tweak+0: store [x+4], 2
          write  a.o: late+1: store [x+4], r0
      """)
  })
}

test "an override gets a second warning if the first names an initializer of other bytes"
    with scenarios {
  home = "pub blank x 8 | startup low | store [x], 1 | startup high | store [x+4], 1"
  with_objects(["startup tweak | storeb [x+3], 2 | pub func main", home], () => {
    expect run_command("link a.o b.o -o image") == warning("""
      tweak writes x before high initializes it
          write  a.o: tweak+0: storeb [x+3], 2
          write  b.o: high+0: store [x+4], 1
      preinit: warning: tweak writes x before low overwrites it
          write  a.o: tweak+0: storeb [x+3], 2
          write  b.o: low+0: store [x], 1
      """)
  })
}

test "writes to different bytes of one word get no warning" with scenarios {
  home = "pub blank x 4 | startup setup | storeb [x], 1 | pub func main"
  with_objects(["startup extend | storeb [x+1], 2", home], () => {
    expect run_command("link a.o b.o -o image") == CommandResult {}
  })
}

test "a store past a global's end only overrides one to the same bytes, or to all of the global"
    with scenarios {
  (setup, tweak, is_override) = each(
    ("store [x+8], 1", "storeb [x+9], 2", true),
    ("store [x+-4], 1", "store [x+-4], 2", true),
    ("store [x], 1 | store [x+4], 1", "store [x+8], 2", true),
    ("store [x+8], 1", "store [x+12], 2", false),
    ("store [x+8], 1", "store [x], 2", false),
  )
  home = "pub blank x 8 | startup setup | {setup} | pub func main"
  with_objects(["startup tweak | {tweak}", home], () => {
    linking = run_command("link a.o b.o -o image")
    expect linking.exit_code == 0
    expect linking.stderr.contains("tweak writes x before setup initializes it") == is_override
  })
}

test "an override at an unknown index is warned of if its own module writes each word"
    with scenarios {
  (last, is_override) = each(("store [x+4], 1", true), ("storeb [x+4], 1", false))
  home = "pub blank x 8 | startup setup | store [x], 1 | {last} | pub func main"
  with_objects(["startup tweak | in r0 | store [x+r0], 2", home], () => {
    verb = if is_override { "initializes" } else { "overwrites" }
    expect run_command("link a.o b.o -o image") == warning("""
      tweak writes x before setup {verb} it
          write  a.o: tweak+1: store [x+r0], 2
          write  b.o: setup+0: store [x], 1
      """)
  })
}

test "an override that's undone gets a warning, even if its routine fills in other bytes"
    with scenarios {
  home = "pub blank port 8 | startup init | store [port], 80 | pub func main"
  with_objects(["startup init | store [port+4], 5 | store [port], 9", home], () => {
    expect run_command("link b.o a.o -o image") == CommandResult {}
    expect run_command("link a.o b.o -o image") == warning("""
      init writes port before init overwrites it
          write  a.o: init+1: store [port], 9
          write  b.o: init+0: store [port], 80
      """)
  })
}

test "a default that's stored and loaded again undoes an override with a warning" with scenarios {
  home = "pub blank port 8 | pub func main | startup init | store [port], 80 | load r0, [port]"
  with_objects(["startup tweak | store [port+4], 5 | store [port], 9", home], () => {
    expect run_command("link {each("a.o b.o", "b.o a.o")} -o image") == warning("""
      tweak writes port before init overwrites it
          write  a.o: tweak+1: store [port], 9
          write  b.o: init+0: store [port], 80
      """)
  })
}

test "a routine that builds on an earlier write undoes nothing" with scenarios {
  home = "pub blank port 8 | pub func main | startup init | load r0, [port] | store [port], r0"
  with_objects(["startup tweak | store [port+4], 5 | store [port], 9", home], () => {
    expect run_command("link a.o b.o -o image") == CommandResult {}
  })
}

test "a default that reads another field undoes an override with no warning" with scenarios {
  home = """
    pub blank port 8 | startup defaults | load r0, [port+4] | store [port], 80
    pub func main | load r0, [port] | out r0
    """
  with_objects([home, "startup tweak | store [port], 9 | store [port+4], 1"], () => {
    expect run_command("link a.o b.o -o image") == CommandResult {}
    expect run_command("run image") == CommandResult { stdout: "80\n" }
  })
}

test "two overrides that a wait swaps get a warning" with scenarios {
  home = "pub blank port 4 | startup init | store [port], 80 | pub func main"
  first = "startup first | load r0, [y] | call put, 1 | func put | store [port], r0"
  second = "startup second | store [port], 2 | pub blank y 4 | startup make_y | store [y], 1"
  with_objects([home, first, second], () => {
    expect run_command("link a.o b.o c.o -o image") == warning("""
      second writes port before first overwrites it
          write  c.o: second+0: store [port], 2
          write  b.o: first+1: call put, 1
                 b.o: put+0: store [port], r0
      """)
  })
}
