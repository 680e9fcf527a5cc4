import random
import ./linker { Linked }
import ./links { Link }
import ./memory { Location }
import ./preload
import ./random_programs

// Up to two `after` lines, and a `*` for most globals.
fn any_rules(linked: Linked, seed: u32) -> Rules {
  var rng = random.stream(seed, 5), rules = Rules {}
  routines = List.filled_by(linked.program.startup.size, at => Routine(at))
  for _ in 0..if routines.size < 2 { 0 } else { rng.below(3) } {
    pair = rng.sample(routines, 2)
    rules.after.get_or_insert(pair[0], Map())[pair[1]] = "a line"
  }

  for id, symbol in linked.program.symbols {
    if symbol.global() is none or rng.chance(0.05) { continue }
    rules.trusts[(none, SymbolId(id))] = ["a line"]
  }

  rules
}

type Images { order: List<Routine>, plain: Program, preloaded: Program }

// Returns none if there's a cycle.
fn images_of(linked: Linked, rules: Rules) -> Images? {
  link = Link(linked, rules)
  order = try link.order
  Images {
    order,
    plain: linked.program.in_order(order, link.needs.checks),
    preloaded: preload.preload(linked, link.effects, order, link.needs.checks).image,
  }
}

// This is the harm, with no regard to which waits were dropped: a routine loads a blank byte that a
// later one is the first to fill in. The run has to fault by then.
fn check_no_unnoticed_read(linked: Linked, seed: u32) {
  rules = any_rules(linked, seed)
  images = images_of(linked, rules) else return
  for late, earlier in rules.after {
    for early, _ in earlier {
      expect images.order.first_where(routine => routine == early or routine == late) == early
    }
  }

  recording = random_programs.record(images.plain, linked.main, seed)
  if recording.is_cut_off() { return }
  var first_writers = Map<Location, Int>()
  for write in recording.accesses.filter(access => access.is_write) {
    for byte in write.bytes() { _ = first_writers.get_or_insert(byte, write.turn) }
  }

  early_read = recording.accesses.first_where(access => {
    linked.program.global(access.location.global).is_blank
      and access.bytes().any(byte => first_writers.get(byte) is some(turn) and turn > access.turn)
  })

  (behavior, breach) = random_programs.run_checked(images.plain, linked.main, seed)
  expect random_programs.run_checked(images.preloaded, linked.main, seed) == (behavior, breach)
  expect early_read is none
    or (breach is some(found)
      and early_read is some(early)
      and images.plain.startup[..early.turn + 1].has(found.routine))
  for byte, _ in first_writers {
    expect not random_programs.is_filled_from_start(images.plain, byte)
  }
}

test "in a real run, after lines are obeyed, and a read that comes too early is a fault" (
  seed: u32,
) {
  random_programs.for_each(seed, check_no_unnoticed_read)
}

fn check_needless_trust(linked: Linked, seed: u32) {
  rules = any_rules(linked, seed)
  images = images_of(linked, Rules { after: rules.after }) else return
  expect images_of(linked, rules) == images
}

test "if a program links without its trusts lines, they leave its image the same" (seed: u32) {
  random_programs.for_each(seed, check_needless_trust)
}

test "many programs link only on trust, and of those some keep their promises and some don't" {
  var kept = 0, broken = 0
  for seed in 0..u32(100) {
    linked = random_programs.varied(seed)
    images = images_of(linked, any_rules(linked, seed)) else continue
    if images.plain.checks.promises.is_empty() { continue }
    (_, breach) = random_programs.run_checked(images.plain, linked.main, seed)
    if breach is none { kept += 1 } else { broken += 1 }
  }

  expect kept >= 5 and broken >= 5
}
