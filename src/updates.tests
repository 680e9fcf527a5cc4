type Offset = u32 where it < 20
type Store { routine: u8, offset: Offset, size: Extent }
type Extent = byte | word | whole

const record = Span { global: 0, start: 0, end: 20 }

fn Store.span(self) -> Span {
  match @size {
    :byte => Span { ..record, start: @offset, end: @offset + 1 }
    :word => Span { ..record, start: @offset.round_down(4), end: @offset.round_down(4) + 4 }
    :whole => record
  }
}

test "a reader waits for just those that write one of its bytes" (
  a: Offset,
  b: Offset,
  stores: List<Store>,
) {
  span = Span { ..record, start: min(a, b), end: max(a, b) + 1 }
  writes = stores.map(store => Portion { routine: store.routine, span: store.span() })
  var wanted = List<Barrier>()
  add_by_byte(edit wanted, record, [Portion { routine: 0, span }], writes)
  clashing = writes.filter(write => write.span.start < span.end and span.start < write.span.end)
  expect Set.of(wanted.flat_map(barrier => copy barrier.awaited[..]))
    == Set.of(clashing.map(write => write.routine))
}
