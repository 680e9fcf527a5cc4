import ./footprint { Footprint }
import ./linker { Linked }
import ./random_programs

fn check_sure_writes(linked: Linked, seed: u32) {
  recording = random_programs.record(linked.program, linked.main, seed)
  if recording.behavior.fault is not none or recording.is_cut_off() { return }
  sure = sure_effects(linked.program, analysis.analyze(linked.program))
  for routine in 0..sure.roots.size {
    made = recording.accesses.filter(access => access.is_write and access.turn == routine)
    for write in Footprint(sure, u32(routine)).writes {
      expect made.any(access => write.place == :exactly(access.location))
    }
  }
}

test "a real run makes each write that was called sure" (seed: u32) {
  random_programs.for_each(seed, check_sure_writes)
}
