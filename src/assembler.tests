import ./listing
import ./samples

fn listed(source: Str) -> Text { listing.program_text(assemble(source)) }

fn complaint(source: Str) -> Text {
  listed(source) catch e { "{e.line_number}: {e.message}" }
}

test "every form is listed as it was written" {
  expect listed(samples.every_form) == samples.every_form
  expect listed("") == ""
}

test "comments, spacing and other ways to write a number are accepted" {
  expect listed("\tdata\tx = 0x10 , -1,x + 4 ; three words\r\n\nfunc f\nload r0,[ x + -4 ]")
    == "data x 12 = 16, 4294967295, x+4\nfunc f\n  load r0, [x+4294967292]\n"
}

test "a mistake in a declaration is reported with its line" {
  expect complaint("\nret") == "2: expected data, blank, func or startup"
  expect complaint("blank x 4\nret") == "2: expected data, blank, func or startup"
  expect complaint("func f\nblank f 4") == "2: f is defined twice"
  expect complaint("func r1") == "1: expected a name, but found 'r1'"
  expect complaint("func f ret") == "1: expected the end of the line, but found 'ret'"
  expect complaint("blank x 6")
    == "1: expected a size that's a positive multiple of 4, but found '6'"
  expect complaint("blank x = 1") == "1: a blank global can't have values"
  expect complaint("data x 4 = 1, 2") == "1: the values don't fit in x"
  expect complaint("data x = 4294967296") == "1: expected a 32-bit number, but found '4294967296'"
}

test "a mistake in a function's code is reported with its line" {
  expect complaint("func f\nfly r1") == "2: expected an instruction, but found 'fly r1'"
  expect complaint("func f\nout r16") == "2: expected a register from r0 to r15, but found 'r16'"
  expect complaint("func f\nload r1, x") == "2: expected an address in brackets, but found 'x'"
  expect complaint("func f\nload r1, {each("[]", "[+]", "[r1+]")}")
    == "2: expected a name, but found ''"
  expect complaint("func f\na:\na:") == "3: a is defined twice"
  expect complaint("func f\na:\nfunc g\njump a")
    == "4: expected a label of this function, but found 'a'"
  expect complaint("func f\ncall f, 17")
    == "2: expected a count of arguments from 0 to 16, but found '17'"
}

test "an index may come before a name that has an offset" {
  expect listed("data x 8\nfunc f\nload r0, [r1+x+4]") == "data x 8\nfunc f\n  load r0, [r1+x+4]\n"
}

test "an address is the sum of any two operands" {
  forms: [Str] = ["r1", "7", "-1", "0xff", "x", "x+4", "x + -4"]
  (a, b) = (each(forms), each(forms))
  object = assemble("data x 8\nfunc f\nadd r0, {a}, {b}\nload r0, [{a}{each("+", " + ")}{b}]")
  some([:compute(_, _, base, index), load]) = object.symbols[1].code() else panic("f has both")
  expect load == :load(:word, 0, Address { base, index })
}
