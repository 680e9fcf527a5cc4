fn on_numbers(operator: Operator, a: u32, b: u32) -> u32 {
  compute(operator, Word { bits: a }, Word { bits: b }).bits
}

test "each operator gives its answer" {
  expect Operator.all.map(operator => on_numbers(operator, 14, 3))
    == [17, 11, 42, 4, 2, 2, 15, 13, 112, 1, 0, 0]
  expect on_numbers(:eq, 3, 3) == 1 and on_numbers(:lt, 2, 3) == 1 and on_numbers(:lt, 3, 3) == 0
}

test "arithmetic wraps, and dividing by zero has an answer" {
  expect on_numbers(:sub, 0, 1) == 0xffff_ffff and on_numbers(:shl, 3, 63) == 0x8000_0000
  expect on_numbers(:div, 7, 0) == 0xffff_ffff and on_numbers(:rem, 7, 0) == 7
}

test "an address stays one only when a number is added or subtracted" {
  address = Word { bits: 8, symbol: 5 }
  four = Word { bits: 4 }
  expect compute(:add, address, four) == Word { bits: 12, symbol: 5 }
  expect compute(:add, four, address) == Word { bits: 12, symbol: 5 }
  expect compute(:sub, address, four) == Word { bits: 4, symbol: 5 }
  expect compute(:sub, address, address) == zero
  expect compute(:sub, four, address).symbol is none
  expect compute(:mul, address, four) == Word { bits: 32 }
  expect compute(:eq, address, Word { bits: 8 }) == zero
}
