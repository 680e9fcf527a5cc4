import ./samples

fn parsed(text: Str) -> Rules {
  var linked = samples.linked([
    "startup init | startup after | pub startup setup | blank own 4 | func helper | pub func main",
    "startup init | startup last | blank setup 4 | startup own | call main",
  ])
  linked.module_names[1] = "my libs/c:b.o"
  parse([File { name: "f", text }], linked)
}

fn mistake(text: Str) -> Text {
  _ = parsed(text) catch Error(e) { return "{e.line_number}: {e.message}" }
  "none"
}

test "blank lines, comments and extra space are skipped, and a repeat is cited by its first line" {
  rules = parsed("; why\r\n\n  last \t after  after ; so\r\nlast after a.o:after\n")
  expect rules.after_line(4, 1) == "f:3: last after after" and rules.after_line(1, 4) is none
  expect rules.barriers() == [Barrier { global: none, awaited: [1], waiters: [4] }]
  expect parsed("") == Rules {}
}

test "an object is named as it was on the command line" {
  rules = parsed("my libs/c:b.o:init after a.o:init\nafter after my libs/c:b.o:init")
  expect rules.after_line(3, 0) is not none and rules.after_line(1, 3) is not none
}

test "an object's name may have a verb in it" {
  expect split_rule("the after party.o:init after last")
    == ("the after party.o:init", :after, "last")
}

test "a star stands for every routine, but a routine's own line is cited first" {
  rules = parsed("* trusts a.o:own\nlast trusts a.o:own\nlast trusts a.o:own")
  expect rules.trusts_line(4, 3) == "f:2: last trusts a.o:own"
  expect rules.trusts_line(0, 3) == "f:1: * trusts a.o:own" and rules.trusts_line(0, 8) is none
}

test "a malformed line of an order file is refused" {
  line = each(
    "last",
    "last after",
    "after last",
    "last before after",
    "last after after after",
    "last, after after last",
    "* after last",
    "last after *",
    "last after a.o:",
    "last trusts *",
    "last trusts own, setup",
    "a.o:* trusts a.o:own",
  )
  expect mistake("\n{line}") == "2: expected 'A after B' or 'A trusts G', but found '{line}'"
}

test "a name that's unknown, ambiguous or of the wrong kind is refused" {
  expect mistake("last after nothing") == "1: nothing isn't defined"
  expect mistake("a.o:last after after") == "1: a.o:last isn't defined"
  expect mistake("last after my libs/c:b.o:main") == "1: my libs/c:b.o:main isn't defined"
  expect mistake("init after last")
    == "1: init is ambiguous: it may be a.o:init or my libs/c:b.o:init"
  expect mistake("last after {each("setup", "own")}").contains("is ambiguous")
  expect mistake("* trusts main") == "1: main isn't a global"
  name = each("helper", "main", "a.o:own")
  expect mistake("last after {name}") == "1: {name} isn't a startup routine"
  expect mistake("{name} {each("after last", "trusts a.o:own")}")
    == "1: {name} isn't a startup routine"
}

test "a routine can't run after itself, however it's written" {
  expect mistake("after after {each("after", "a.o:after")}") == "1: after can't run after itself"
}

test "any text is read as an order file, or refused" (text: Text) {
  _ = parsed(text) catch Error(e) {
    expect 1 <= e.line_number <= text.lines().size
    return
  }
}
