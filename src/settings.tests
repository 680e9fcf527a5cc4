import ./analysis
import ./binary
import ./linker { Linked }
import ./preload
import ./program { Checks }
import ./random_programs { dense }

// What a link writes and a run reads, where k0, k1 and k2 are marked and k3 isn't.
fn marked_image(take linked: Linked, order: [u32], checks: Checks) -> Program {
  mark(edit linked.program, ["k0", "k1", "k2"])
  image = preload.preload(linked, analysis.analyze(linked.program), order, checks).image
  binary.decode(binary.encode(:image, image)).program
}

fn check_like_editing(seed: u32, k0: u32, k2: u32) {
  (linked, edited) = (dense(seed, [0, 5, 260, 7]), dense(seed, [k0, 5, k2, 7]))
  order = random_programs.shuffled_order(linked, seed)
  for checks in [Checks {}, random_programs.any_checks(linked.program, seed)] {
    var image = marked_image(linked, order, checks)
    apply(edit image, parse(["k2={k2}", "k0={k0}"]))
    plain = edited.program.in_order(order, checks)
    recording = random_programs.record(plain, linked.main, seed)
    if recording.is_cut_off() { return }
    expect random_programs.run_checked(image, linked.main, seed)
      == random_programs.run_checked(plain, linked.main, seed)
    expect random_programs.record(image, linked.main, seed).startup_steps <= recording.startup_steps
  }
}

test "a preloaded image that's set runs as its edited source does" (seed: u32, k0: u32, k2: u32) {
  for offset in 0..u32(10) { check_like_editing(seed *% 10 +% offset, k0, k2) }
}

// A program that ignores its settings would pass that.
test "many programs depend on a setting" {
  differing = List.filled_by(100, seed => seed).count(seed => {
    runs = [dense(seed, [0, 5, 260, 7]), dense(seed, [9, 5, 0, 7])].map(linked => {
      // The knobs' own words come last, with their pointers.
      var behavior = random_programs.record(linked.program, linked.main, seed).behavior
      behavior.memory.truncate(max(behavior.memory.size - 8, 0))
      behavior
    })

    runs[0] != runs[1]
  })

  expect differing >= 25
}
