// With few tags and offsets, sets often share one.
type Small = u32 where it < 3
type Sample { bits: Small, symbol: Small? }
type Samples = List<Sample> where 1 <= it.size <= 5

fn Sample.word(self) -> Word { Word { bits: @bits, symbol: @symbol } }

fn Table.of_samples(edit self, samples: Samples) -> Value {
  @union(samples.map(sample => @exactly(sample.word())))
}

fn Table.covers(self, value: Value, actual: Word) -> Bool {
  @shapes(value).any(shape => shape.covers(actual))
}

test "an operation on two sets covers it on each pair" (
  operator: Operator,
  lefts: Samples,
  rights: Samples,
) {
  var table = Table()
  (left, right) = (table.of_samples(lefts), table.of_samples(rights))
  answer = table.compute(operator, left, right)
  blurred = table.without_bits(answer)
  for a in lefts {
    for b in rights {
      actual = word.compute(operator, a.word(), b.word())
      expect table.covers(answer, actual) and table.covers(blurred, actual)
      if actual.is_zero() { expect table.may_be_zero(answer) }
    }
  }
}

test "a union keeps each symbol's own offset" {
  var table = Table()
  value = table.of_samples([
    Sample { bits: 1, symbol: 2 },
    Sample { bits: 0, symbol: 1 },
    Sample { bits: 2, symbol: 1 },
  ])
  expect table.shapes(value) == [Shape { symbol: 1, bits: none }, Shape { symbol: 2, bits: 1 }]
  expect not table.may_be_zero(value)
  expect table.exactly(word.zero) == zero and table.without_bits(zero) == any_number
}
