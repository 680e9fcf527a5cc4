// What the analysis knows about a word: the symbols that it may point into, each with its offset if
// that's always the same.

import ./word { Operator, SymbolId, Word }

// The words that have this tag, and these bits if they're known.
pub data Shape { symbol: SymbolId?, bits: u32? }

pub fn Shape.of(exact: Word) -> Shape { Shape { symbol: exact.symbol, bits: exact.bits } }

pub fn Shape.covers(self, actual: Word) -> Bool {
  @symbol == actual.symbol and (@bits is none or @bits == actual.bits)
}

const number_shape = Shape { symbol: none, bits: none }

fn compute_shape(operator: Operator, left: Shape, right: Shape) -> Shape {
  // Whatever the machine really computes is among the words that were foreseen.
  claim every a: Word {
    every b: Word {
      if left.covers(a) and right.covers(b) { result.covers(word.compute(operator, a, b)) }
    }
  }

  if left.bits is some(a) and right.bits is some(b) {
    exact_left = Word { bits: a, symbol: left.symbol }
    exact_right = Word { bits: b, symbol: right.symbol }
    return Shape.of(word.compute(operator, exact_left, exact_right))
  }

  Shape { symbol: word.result_symbol(operator, left.symbol, right.symbol), bits: none }
}

// A set of shapes that's interned in a Table, so equal sets have equal values.
pub type Value = distinct u32

pub const zero = Value(0)
pub const any_number = Value(1)

// No set is empty. Each has one shape for a tag, and is sorted by tag, with numbers first.
// Operations are remembered, since a large set tends to go through the same ones many times.
pub type Table {
  sets: List<List<Shape>> = [],
  values: Map<List<Shape>, Value> = Map(),
  unions: Map<List<Value>, Value> = Map(),
  computed: Map<(Operator, Value, Value), Value> = Map(),
}

pub fn Table.new() -> Table {
  var table = Table {}
  _ = table.exactly(word.zero)
  _ = table.intern([number_shape])
  table
}

pub fn Table.shapes(self, value: Value) -> [Shape] { @sets[u32(value)] }

fn Table.intern(edit self, set: [Shape]) -> Value {
  if @values.get(set) is some(value) { return value }
  value = Value(u32(@sets.size))
  @sets.push(set)
  @values[set] = value
  value
}

pub fn Table.exactly(edit self, exact: Word) -> Value { @intern([Shape.of(exact)]) }

pub fn Table.any_word(edit self, symbol_count: Size) -> Value {
  @one_of(
    List.filled_by(symbol_count, id => Shape { symbol: SymbolId(id), bits: none }) + [number_shape]
  )
}

// Two offsets into the same symbol become an unknown one, which is why a loop's analysis ends.
pub fn Table.one_of(edit self, take shapes: List<Shape>) -> Value {
  require not shapes.is_empty()

  shapes.sort_by(shape => if shape.symbol is some(id) { Int(id) } else { -1 })
  var set = List<Shape>()
  for shape in shapes {
    if edit set.last() is some(last) and last.symbol == shape.symbol {
      if last.bits != shape.bits { last.bits = none }
    } else {
      set.push(shape)
    }
  }

  @intern(set)
}

pub fn Table.union(edit self, take members: List<Value>) -> Value {
  members.sort_by(member => u32(member))
  members.dedup()
  if members is [only] { return only }
  if @unions.get(members) is some(value) { return value }
  var shapes = List<Shape>()
  for member in members { shapes.extend(@shapes(member)) }
  value = @one_of(shapes)
  @unions[members] = value
  value
}

pub fn Table.compute(edit self, operator: Operator, left: Value, right: Value) -> Value {
  if @shapes(left) is [a] and @shapes(right) is [b] {
    return @intern([compute_shape(operator, a, b)])
  }

  if @computed.get((operator, left, right)) is some(value) { return value }

  // Only a set's first shape can be a number, so the pairs that are skipped here are two addresses,
  // which always give a number.
  (lefts, rights) = (@shapes(left), @shapes(right))
  var shapes = lefts.map(a => compute_shape(operator, a, rights[0]))
  for b in rights { shapes.push(compute_shape(operator, lefts[0], b)) }
  if lefts.size > 1 and rights.size > 1 { shapes.push(number_shape) }
  value = @one_of(shapes)
  @computed[(operator, left, right)] = value
  value
}

pub fn Table.without_bits(edit self, value: Value) -> Value {
  @intern(@shapes(value).map(shape => Shape { symbol: shape.symbol, bits: none }))
}

pub fn Table.may_be_zero(self, value: Value) -> Bool { @shapes(value)[0].covers(word.zero) }
