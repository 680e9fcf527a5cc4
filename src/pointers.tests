import ./assembler

fn word_of_table(index: u32) -> Place {
  :exactly(Location { global: 0, offset: 4 * index, width: :word })
}

fn Pointers.targets(
  edit self,
  edit table: Table,
  place: Place,
  watcher: u32 = 0,
) -> List<SymbolId> {
  var found = List<Value>()
  @load(place, watcher, edit found)
  value = table.union(found)
  table.shapes(value).filter_map(shape => shape.symbol)
}

test "words are kept apart unless an offset is unknown" {
  var table = Table()
  var pointers =
    Pointers(assembler.assemble("data table = f, g\nfunc f\nfunc g\nfunc h"), edit table)
  expect pointers.targets(edit table, word_of_table(1), 7) == [2]
  expect pointers.targets(edit table, :anywhere_in(0), 8) == [1, 2]

  pointers.store(word_of_table(0), table.exactly(word.Word { bits: 0, symbol: 3 }))
  expect pointers.settle(edit table) == [8]
  pointers.store(:anywhere_in(0), table.exactly(word.Word { bits: 0, symbol: 3 }))
  expect pointers.settle(edit table) == [7]
  expect pointers.targets(edit table, word_of_table(1)) == [2, 3]
}
