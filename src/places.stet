// The parts of globals that an instruction may touch.

import ./memory { Location }
import ./word { Lane, SymbolId }

pub type Place = exactly(Location) | anywhere_in(SymbolId)

pub fn Place.global(self) -> SymbolId {
  match self {
    :exactly(location) => location.global
    :anywhere_in(global) => global
  }
}

// A byte is named by its global, the index of its word, and its lane in that word.
pub data Byte { global: SymbolId, index: u32, lane: Lane }

pub spec fn Place.has(self, byte: Byte) -> Bool {
  match self {
    :anywhere_in(global) => byte.global == global
    :exactly(location) => byte.global == location.global
      and byte.index == location.offset / 4
      and (location.width is :word or byte.lane == location.offset % 4)
  }
}

spec fn bytes_of_word(location: Location) -> [Byte] {
  first = Byte { global: location.global, index: location.offset / 4, lane: 0 }
  [first, Byte { ..first, lane: 1 }, Byte { ..first, lane: 2 }, Byte { ..first, lane: 3 }]
}

// A set of bytes.
pub type Region {
  whole_globals: Set<SymbolId> = Set(),
  partial_globals: Set<SymbolId> = Set(),
  // For a global and the index of a word in it, a bit for each of the word's bytes.
  masks: Map<(SymbolId, u32), u8> = Map(),
}
  claim every key, _ in @masks { @partial_globals.has(key.0) }

pub spec fn Region.has(self, byte: Byte) -> Bool {
  opaque
  @whole_globals.has(byte.global)
    or has_lane(@masks.get((byte.global, byte.index)) else 0, byte.lane)
}

spec fn has_lane(mask: u8, lane: Lane) -> Bool { (mask >> lane) & 1 == 1 }

pub fn Region.new() -> Region {
  claim every byte: Byte { not result.has(byte) }

  Region {}
}

fn mask_of(location: Location) -> u8 {
  if location.width is :word { 0b1111 } else { u8(1) << (location.offset % 4) }
}

pub fn Region.add(edit self, place: Place) {
  claim every byte: Byte { @has(byte) == ((old self).has(byte) or place.has(byte)) }

  match place {
    :anywhere_in(global) => @whole_globals.add(global)
    :exactly(location) => {
      @partial_globals.add(location.global)
      @masks.get_or_insert((location.global, location.offset / 4), 0) |= mask_of(location)
    }
  }
}

// Which of a location's bytes are in the region.
fn Region.shared_mask(self, location: Location) -> u8 {
  if @whole_globals.has(location.global) { return mask_of(location) }
  mask_of(location) & (@masks.get((location.global, location.offset / 4)) else 0)
}

pub fn Region.overlaps(self, place: Place) -> Bool {
  // No shared byte is missed, and for an exact place, none is made up.
  claim result or every byte: Byte { not (place.has(byte) and @has(byte)) }
  claim if result and place is :exactly(location) {
    any byte in bytes_of_word(location) { place.has(byte) and @has(byte) }
  }

  match place {
    :anywhere_in(global) => @whole_globals.has(global) or @partial_globals.has(global)
    :exactly(location) => @shared_mask(location) != 0
  }
}

// A whole global is only covered if it was added as one.
pub fn Region.covers(self, place: Place) -> Bool {
  claim if result {
    every byte: Byte { @has(byte) or not place.has(byte) }
  }

  match place {
    :anywhere_in(global) => @whole_globals.has(global)
    :exactly(location) => @shared_mask(location) == mask_of(location)
  }
}
