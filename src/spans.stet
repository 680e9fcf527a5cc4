// Sets of bytes that are kept as runs. Unlike a Region, one stays small as a loop fills a table, so
// it's cheap to copy and to intersect.

import sorted { SortedMap }
import ./places { Place }
import ./program { Program, Span }
import ./word { SymbolId }

// A place's bytes, or none if its offset is unknown or outside its global.
pub fn exactly(program: Program, place: Place) -> Span? {
  :exactly(location) = place else return none
  if location.offset >= program.global(location.global).byte_count() { return none }
  start = location.offset.round_down(location.width.bytes)
  Span { global: location.global, start, end: start + location.width.bytes }
}

// An access to such a place can only fault.
pub fn is_outside(program: Program, place: Place) -> Bool {
  place is :exactly(_) and exactly(program, place) is none
}

// All the bytes that a place may stand for.
pub fn around(program: Program, place: Place) -> Span {
  global = place.global()
  exactly(program, place)
    else Span { global, start: 0, end: u32(program.global(global).byte_count()) }
}

// No two runs touch.
pub type ByteSet {
  starts: SortedMap<(SymbolId, u32), u32> = SortedMap(),  // by each run's global and end
  pub readonly byte_count: Int = 0,
}

pub fn ByteSet.new() -> ByteSet { ByteSet {} }

pub fn ByteSet.of(spans: [Span]) -> ByteSet {
  var set = ByteSet()
  set.extend(spans)
  set
}

pub fn ByteSet.run_count(self) -> Int { @starts.size }

pub fn ByteSet.runs(self) -> List<Span> {
  @starts.iter().map((key, start) => Span { global: key.0, start, end: key.1 })
}

// The global's first run that ends at or after an offset.
fn ByteSet.run_from(self, global: SymbolId, offset: u32) -> Span? {
  var runs = @starts.iter().at_least((global, offset))
  run = try runs.next()
  if run.key.0 == global { Span { global, start: run.value, end: run.key.1 } } else { none }
}

pub fn ByteSet.add(edit self, span: Span) {
  if span.start >= span.end { return }
  var start = span.start, end = span.end
  while @run_from(span.global, start) is some(run) and run.start <= end {
    _ = @starts.remove((run.global, run.end))
    @byte_count -= run.end - run.start
    start = min(start, run.start)
    end = max(end, run.end)
  }

  _ = @starts.put((span.global, end), start)
  @byte_count += end - start
}

pub fn ByteSet.extend(edit self, spans: [Span]) {
  for span in spans { @add(span) }
}

// The parts of a span that aren't in the set.
pub fn ByteSet.gaps(self, span: Span) -> List<Span> {
  var gaps = List<Span>(), rest = span
  while rest.start < rest.end {
    run = @run_from(span.global, rest.start + 1) else break
    if run.start >= rest.end { break }
    if run.start > rest.start { gaps.push(Span { ..rest, end: run.start }) }
    rest.start = run.end
  }

  if rest.start < rest.end { gaps.push(rest) }
  gaps
}

pub fn ByteSet.covers(self, span: Span) -> Bool {
  span.start >= span.end
    or (@run_from(span.global, span.end) is some(run) and run.start <= span.start)
}

pub fn ByteSet.overlaps(self, span: Span) -> Bool { @first_byte_in(span) is not none }

pub fn ByteSet.first_byte_in(self, span: Span) -> Span? {
  start = max(span.start, (try @run_from(span.global, span.start + 1)).start)
  if start < span.end { Span { ..span, start, end: start + 1 } } else { none }
}

pub fn ByteSet.without(self, other: ByteSet) -> ByteSet {
  var rest = ByteSet()
  for run in @runs() { rest.extend(other.gaps(run)) }
  rest
}

pub fn ByteSet.intersection(self, other: ByteSet) -> ByteSet { @without(@without(other)) }
