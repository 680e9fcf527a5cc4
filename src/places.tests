type Small = u32 where it < 2

// A place in one of two globals of 12 bytes. Only `anywhere` has the last four.
type Sample = byte(Small, Small, word.Lane) | whole_word(Small, Small) | anywhere(Small)

fn Sample.place(self) -> Place {
  match self {
    :byte(global, index, lane) =>
      :exactly(Location { global, offset: 4 * index + lane, width: :byte })
    :whole_word(global, index) => :exactly(Location { global, offset: 4 * index, width: :word })
    :anywhere(global) => :anywhere_in(global)
  }
}

fn Sample.bytes(self) -> List<Int> {
  match self {
    :byte(global, index, lane) => [12 * global + 4 * index + lane]
    :whole_word(global, index) => List.filled_by(4, lane => 12 * global + 4 * index + lane)
    :anywhere(global) => List.filled_by(12, offset => 12 * global + offset)
  }
}

test "a region acts as a set of bytes" (added: List<Sample>, asked: Sample) {
  var region = Region(), model = Set<Int>()
  for sample in added {
    region.add(sample.place())
    model.extend(sample.bytes())
    expect region.overlaps(asked.place()) == asked.bytes().any(byte => model.has(byte))
    expect region.covers(asked.place()) == asked.bytes().all(byte => model.has(byte))
  }
}
