// The parts of globals that an instruction may touch.

import ./memory { Location }
import ./word { SymbolId }

pub type Place = exactly(Location) | anywhere_in(SymbolId)

pub fn Place.global(self) -> SymbolId {
  match self {
    :exactly(location) => location.global
    :anywhere_in(global) => global
  }
}

// A set of bytes.
pub type Region {
  whole_globals: Set<SymbolId> = Set(),
  partial_globals: Set<SymbolId> = Set(),
  // For a global and the index of a word in it, a bit for each of the word's bytes.
  masks: Map<(SymbolId, u32), u8> = Map(),
}

pub fn Region.new() -> Region { Region {} }

fn mask_of(location: Location) -> u8 {
  if location.width is :word { 0b1111 } else { u8(1) << (location.offset % 4) }
}

pub fn Region.add(edit self, place: Place) {
  match place {
    :anywhere_in(global) => @whole_globals.add(global)
    :exactly(location) => {
      @partial_globals.add(location.global)
      @masks.get_or_insert((location.global, location.offset / 4), 0) |= mask_of(location)
    }
  }
}

// Which of a location's bytes are in the region.
fn Region.shared_mask(self, location: Location) -> u8 {
  if @whole_globals.has(location.global) { return mask_of(location) }
  mask_of(location) & (@masks.get((location.global, location.offset / 4)) else 0)
}

pub fn Region.overlaps(self, place: Place) -> Bool {
  match place {
    :anywhere_in(global) => @whole_globals.has(global) or @partial_globals.has(global)
    :exactly(location) => @shared_mask(location) != 0
  }
}

// A whole global is only covered if it was added as one.
pub fn Region.covers(self, place: Place) -> Bool {
  match place {
    :anywhere_in(global) => @whole_globals.has(global)
    :exactly(location) => @shared_mask(location) == mask_of(location)
  }
}
