import ./word { SymbolId }

pub fn may_read(touched: Footprint, global: SymbolId) -> Bool {
  touched.loads.any(load => load.place.global() == global)
}

pub fn may_write(touched: Footprint, global: SymbolId) -> Bool {
  touched.writes.any(write => write.place.global() == global)
}
