// Keeps track of which bytes are filled, in the globals that a routine has made a promise about.

import ./memory { Location }
import ./program { Checks, Program, Span }
import ./word { SymbolId }

pub type Filled { flags: Map<SymbolId, List<Bool>> = Map() }

pub fn Filled.new() -> Filled { Filled {} }

pub fn Filled.at_start(program: Program, checks: Checks) -> Filled {
  var flags = Map<SymbolId, List<Bool>>()
  for promise in checks.promises {
    size = program.global(promise.global).byte_count()
    _ = flags.get_or_insert_by(promise.global, () => List.filled(size, false))
  }

  for span in checks.filled {
    if edit flags.get(span.global) is some(bytes) { bytes[span.start..span.end].fill(true) }
  }

  Filled { flags }
}

pub fn Filled.tracks_nothing(self) -> Bool { @flags.is_empty() }

pub fn Filled.has(self, global: SymbolId, offset: Int) -> Bool {
  @flags.get(global) is some(bytes) and bytes.get(offset) == true
}

pub fn Filled.add(edit self, stored: Location) {
  // A store fills its own bytes, and no others.
  claim every global: SymbolId {
    every offset: u32 {
      is_stored = global == stored.global and stored.spans(offset) and (old @flags).has(global)
      @has(global, offset) == ((old self).has(global, offset) or is_stored)
    }
  }

  edit bytes = @flags.get(stored.global) else return
  bytes[stored.offset..stored.offset + stored.width.bytes].fill(true)
}

// The offset of a location's first byte that isn't filled.
pub fn Filled.first_gap(self, loaded: Location) -> u32? {
  for offset in loaded.offset..loaded.offset + loaded.width.bytes {
    if not @has(loaded.global, offset) { return offset }
  }

  none
}

// A global's runs of filled bytes, in order.
pub fn Filled.runs(self, global: SymbolId) -> List<Span> {
  bytes = @flags.get(global) else panic("a promise's global is tracked")
  var runs = List<Span>(), end = 0
  while bytes[end..].find(true) is some(distance) {
    start = end + distance
    end = start + (bytes[start..].find(false) else bytes.size - start)
    runs.push(Span { global, start: u32(start), end: u32(end) })
  }

  runs
}
