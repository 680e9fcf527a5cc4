import ./assembler
import ./listing
import ./random_programs
import ./samples

fn sample() -> Program { assembler.assemble(samples.every_form) }

test "the layout, worked by hand" {
  object = assembler.assemble("pub data x = 300\nstartup f\nstore [x+r2], 1")
  expect encode(:object, object)[header_size..] == concat([
    [2, 1, 'x', 1, 3, 1, 1, 16, 0xac, 2],
    [1, 'f', 0, 1, 1, 3, 17, 0, 0, 2, 16, 1],
    [1, 1],
  ])
}

test "every form reads back" {
  kind = each(Kind.all)
  expect decode(encode(kind, sample())) == File { kind, program: sample() }
}

test "a file that's cut short or has a flipped bit is refused" {
  bytes = encode(:object, sample())
  for at in 0..bytes.size {
    var flipped = copy bytes
    flipped[at] ^= 0x40
    expect decode(bytes[..at]) fails :wrong_magic | :wrong_checksum
    expect decode(flipped) fails :wrong_magic | :wrong_checksum
  }
}

fn decode_body(body: [u8]) -> Program { decode(with_header(:object, body)).program }

test "a correct checksum doesn't excuse a reference to nothing" {
  function: List<u8> = [1, 1, 'f', 0, 1, 1]
  expect decode_body(function + [5, 1, 1, 0]).startup == [0]
  expect decode_body(function + [5, 2, 0]) fails :malformed(_)  // a jump past the end
  expect decode_body(function + [11, 17, 1, 0, 0]) fails :malformed(_)  // a missing symbol
  expect decode_body(function + [9, 2, 0, 0]) fails :malformed(_)  // a routine listed twice
  expect decode_body([1, 1, 'x', 0, 2, 1, 1, 0]) fails :malformed(_)  // a global as a routine
  expect decode_body([1, 1, 'x', 0, 3, 0, 1, 16, 0, 0]) fails :malformed(_)  // too many words
}

test "whatever is accepted can be listed and written again" (position: u16, byte: u8) {
  var body = copy encode(:object, sample())[header_size..]
  body[Int(position) % body.size] = byte
  accepted = decode_body(body) catch _ { return }
  expect not listing.program_text(accepted).is_empty()
  expect decode(encode(:object, accepted)).program == accepted
}

test "a random program reads back" (seed: u32) {
  for linked in [random_programs.dense(seed), random_programs.varied(seed)] {
    expect decode(encode(:image, linked.program)).program == linked.program
  }
}
