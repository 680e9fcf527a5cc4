import ./assembler
import ./listing
import ./random_programs
import ./samples

fn sample() -> Program { assembler.assemble(samples.every_form) }

test "a file's bytes are the ones that were worked out by hand" {
  object = assembler.assemble("pub data x = 300\nstartup f\nstore [x+r2], 1")
  expect encode(:object, object)[header_size..] == concat([
    [2, 1, 'x', 1, 3, 1, 1, 16, 0xac, 2],
    [1, 'f', 0, 1, 1, 3, 17, 0, 0, 2, 16, 1],
    [1, 1],
  ])
}

test "every form reads back" {
  kind = each(Kind.all)
  expect decode(encode(kind, sample())) == File { kind, program: sample() }
}

test "a file that's cut short or has a flipped bit is refused" {
  bytes = encode(:object, sample())
  for at in 0..bytes.size {
    var flipped = copy bytes
    flipped[at] ^= 0x40
    expect decode(bytes[..at]) fails :wrong_magic | :wrong_checksum
    expect decode(flipped) fails :wrong_magic | :wrong_checksum
  }
}

fn decode_body(body: [u8]) -> Program { decode(with_header(:object, body)).program }

test "a correct checksum doesn't excuse a reference to nothing" {
  function: List<u8> = [1, 1, 'f', 0, 1, 1]
  expect decode_body(function + [5, 1, 1, 0]).startup == [0]
  expect decode_body(function + [5, 2, 0]) fails :malformed(_)  // a jump past the end
  expect decode_body(function + [11, 17, 1, 0, 0]) fails :malformed(_)  // a missing symbol
  expect decode_body(function + [9, 2, 0, 0]) fails :malformed(_)  // a routine listed twice
  expect decode_body([1, 1, 'x', 0, 2, 1, 1, 0]) fails :malformed(_)  // a global as a routine
  expect decode_body([1, 1, 'x', 0, 3, 0, 1, 16, 0, 0]) fails :malformed(_)  // too many words
}

test "whatever is accepted can be listed and written again" (position: u16, byte: u8) {
  var body = copy encode(:object, sample())[header_size..]
  body[Int(position) % body.size] = byte
  accepted = decode_body(body) catch _ { return }
  expect not listing.program_text(accepted).is_empty()
  expect decode(encode(:object, accepted)).program == accepted
}

test "a random program reads back" (seed: u32) {
  for linked in [random_programs.dense(seed), random_programs.varied(seed)] {
    expect decode(encode(:image, linked.program)).program == linked.program
  }
}

fn checked_sample() -> Program { samples.checked("startup s | pub func main") }

test "an image's checks follow its startup routines, and read back" {
  image = checked_sample()
  plain = encode(:image, Program { ..image, checks: Checks {} })[header_size..]
  expect encode(:image, image)[header_size..] == concat([plain, [1, 1, 1, 0], [1, 0, 8, 11]])
  expect decode(encode(:image, image)).program == image
  expect decode(encode(:object, image)) fails :malformed(_)
}

test "a check has to be of a startup routine and a global, and stay inside that" {
  plain = encode(:image, Program { ..checked_sample(), checks: Checks {} })[header_size..]
  checks: List<u8> = each(
    [0, 0],                             // no promise
    [1, 2, 2, 0, 0],                    // main's
    [1, 1, 3, 0, 0],                    // a missing routine
    [1, 1, 1, 1, 0],                    // a function as the global
    [1, 1, 1, 0, 1, 1, 0, 1],           // a function's bytes
    [1, 1, 1, 0, 1, 0, 8, 13],          // past the end
    [1, 1, 1, 0, 1, 0, 8, 7],           // backward
    [1, 1, 1, 0, 2, 0, 0, 8, 0, 7, 9],  // overlapping
  )
  expect decode(with_header(:image, plain + checks)) fails :malformed(_)
}

test "a setting reads back from an image, and an object can't have one" {
  body: List<u8> = [1, 1, 'x', 1, 4, 1, 1, 16, 7, 0]
  image = decode(with_header(:image, body)).program
  expect listing.program_text(image) == "pub data x 4 = 7\n"
  expect listing.settings_text(image) == "; setting x\n"
  expect encode(:image, image)[header_size..] == body
  expect decode(with_header(:object, body)) fails :malformed(_)
}

test "a setting has to be a public word that holds a number" {
  symbol: List<u8> = each(
    [0, 4, 1, 1, 16, 7],     // private
    [1, 4, 0, 0],            // no word
    [1, 4, 2, 1, 16, 7],     // two words
    [1, 4, 1, 1, 17, 0, 0],  // an address
  )
  expect decode(with_header(:image, concat([[1, 1, 'x'], symbol, [0]]))) fails :malformed(_)
}
