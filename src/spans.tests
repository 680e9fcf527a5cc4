type Offset = u32 where it <= 12
type Sample { is_second: Bool, start: Offset, end: Offset }

fn Sample.span(self) -> Span {
  Span { global: u32(Int(@is_second)), start: @start, end: @end }
}

fn bytes_of(spans: [Span]) -> Set<(SymbolId, u32)> {
  var bytes = Set<(SymbolId, u32)>()
  for span in spans {
    for offset in span.start..span.end { bytes.add((span.global, offset)) }
  }

  bytes
}

test "a byte set acts as a set of bytes" (first: List<Sample>, second: List<Sample>) {
  (ours, theirs) = (first.map(each => each.span()), second.map(each => each.span()))
  (set, other) = (ByteSet.of(ours), ByteSet.of(theirs))
  model = bytes_of(ours)
  expect bytes_of(set.runs()) == model and set.byte_count == model.size
  expect bytes_of(set.intersection(other).runs()) == model.intersection(bytes_of(theirs))
  for span in theirs {
    expect set.covers(span) == model.has_all(bytes_of([span]))
    expect set.overlaps(span) == model.has_any(bytes_of([span]))
    expect bytes_of(set.gaps(span)) == bytes_of([span]).difference(model)
  }
}
