import ./listing
import ./samples { linked }

test "public names are shared, and private ones aren't" {
  var image = linked([
    "data own = shared+4\nstartup first\nstore [shared], own",
    "pub blank shared 8\npub data own = 2\nstartup second\nout own\npub func main",
  ])

  expect image.module_of == [0, 0, 1, 1, 1, 1]
    and image.program.startup == [1, 4]
    and image.main == 5
  make_names_distinct(edit image.program)
  expect listing.program_text(image.program) == """
    data own.0 4 = shared+4
    startup first
      store [shared], own.0
    pub blank shared 8
    pub data own 4 = 2
    startup second
      out own
    pub func main

    """
}

test "every kind of operand is relocated" {
  image = linked(["pub blank elsewhere 4\npub func main", samples.every_form])
  expect listing.program_text(image.program) + "; elsewhere is external\n"
    == "pub blank elsewhere 4\npub func main\n{samples.every_form}"
}

test "a name that's missing or defined twice, or too much memory, stops a link" {
  expect linked(["pub func main", "pub func main"]) fails Error.defined_twice("main", "a.o", "b.o")
  expect linked(["pub func main\ncall f", "func f"]) fails Error.undefined("f", "a.o")
  expect linked([each("", "func main", "pub blank main 4")]) fails Error.no_main
  expect linked(["pub func main\nblank x 0x4000000"]).main == 0
  expect linked(["pub func main\nblank x 0x4000000", "blank y 4"]) fails Error.too_large
}
