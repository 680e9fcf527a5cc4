import graph
import ./footprint { may_read, may_write }
import ./links { Link, name_of }
import ./memory { Location }
import ./order_file
import ./places { Region }
import ./planned_programs { Plan }
import ./random_programs
import ./samples

fn warnings_of(link: Link, order: [Routine]) -> List<Text> {
  var warnings = List<Text>()
  link.reporter().each_warning(order, warning => warnings.push(warning))
  warnings
}

fn check_trusts(plan: Plan, link: Link) {
  promises = link.needs.checks.promises.map(each => listing.promise_text(link.linked.program, each))
  expect promises.sorted() == plan.promises().keys().sorted()
  expect link.reporter().trust_warnings().sorted() == plan.needless_trusts().sorted()
}

fn check_plan(plan: Plan) {
  sources = plan.sources()
  linked = samples.linked(sources.map(source => source[..]))
  rules = order_file.parse([order_file.File { name: "order", text: plan.order_file() }], linked)
  link = Link(linked, rules)
  check_trusts(plan, link)
  order = link.order else {
    expect plan.order() is none
    return
  }

  warnings = warnings_of(link, order)
  names = order.map(routine => name_of(linked, routine))
  expect plan.order() == names
  headings: List<Text> = warnings.map(warning => copy warning.cut('\n').0)
  expect headings.filter(heading => heading.ends_with("may miss the update")).sorted()
    == plan.missed_updates(names).sorted()

  (early, overwrites) = (plan.early_overrides(names), plan.overwrites(names))
  var warned = Set<(Text, Text)>()
  for warning in warnings {
    [writer, "writes", global, "before", late, verb, ..] = warning.words().list() else continue
    expect not plan.says_after(late, writer)
    warned.add((writer, global))
    expect verb == "initializes" or overwrites.any(each => each.warning == warning)
    expect warning.count("\n    write  ") == 2
  }

  for each in overwrites { expect warned.has((each.writer, each.global)) }
  for each in early { expect warned.has(each) }
}

test "where many routines write one global, the order and the warnings are the plan's" (seed: u32) {
  for offset in 0..10 { check_plan(Plan.crowded(10 * Int(seed) + offset)) }
}

test "with an order file, the order, the checks and the warnings are the plan's" (seed: u32) {
  for own_seed in 10 * Int(seed)..10 * Int(seed) + 10 {
    check_plan(Plan.crowded(own_seed).with_rules(own_seed))
  }
}

test "where a store may go to either of two globals, the order and the warnings are the plan's" (
  seed: u32,
) {
  for own_seed in 10 * Int(seed)..10 * Int(seed) + 10 {
    plan = Plan.crowded(own_seed, is_vague: true)
    check_plan(if own_seed % 2 == 0 { plan } else { plan.with_rules(own_seed) })
  }
}

test "a setter's sure store counts if it also initializes those bytes at an unknown index" {
  check_plan(Plan(3145357844))
}

// The instructions that a cycle's report shows for s, which waits for another routine to fill t+4.
fn shown_load(body: Str) -> Text {
  linked = samples.linked([
    """
      blank t 16 | blank u 4 | pub func main | func get | load r0, [t+r0]
      startup s | {body} | store [u], 1 | startup other | load r0, [u] | store [t+4], r0
      func deep | in r1 | jz r1, end | set r0, 1 | call deep, 1 | ret
      end: | jz r0, none | load r0, [t+4] | none:
      """,
  ])
  text = Link(linked).reporter().cycles([[Wait { waiter: 0, global: 0, awaited: 1 }]])
  text.cut_text("write").0
    .words()
    .filter(word => word.contains("+") and word.ends_with(":"))
    .join(" ")
}

test "a load is shown by calls in which it doesn't read back" {
  get = "set r0, 4 | call get, 1"
  expect shown_load("in r1 | jz r1, on | store [t+4], 1 | {get} | on: | {get}") == "s+6: get+0:"
  expect shown_load("store [t], 1 | load r0, [t] | call deep") == "s+2: deep+3: deep+6:"

  // These calls are too deep to follow.
  wrappers = List.filled_by(210, at => "call f{at} | func f{at}").join(" | ")
  expect shown_load("{wrappers} | load r0, [t] | load r0, [t+4]")
    == "s+0: {List.filled_by(209, at => "f{at}+0: ").join("")}f209+1:"
}

test "a load that reads back is shown last of all, even if it has the store's bytes" {
  expect shown_load("store [t+4], 1 | load r0, [t+4] | load r0, [t+8]") == "s+2:"
  expect shown_load("store [t], 1 | load r0, [t] | store [t+4], 1 | load r0, [t+4]") == "s+3:"
  expect shown_load("""
    more: | store [t+r1], 0 | load r0, [t+r1] | add r1, r1, 4 | lt r2, r1, 8 | jnz r2, more
    load r0, [t+8]
    """)
    == "s+5:"
}

// Whether a warning names both routines, and shows an instruction of each with its object file.
fn warns(warnings: [Text], linked: Linked, early: Routine, access: Str, late: Routine) -> Bool {
  warnings.any(warning => {
    warning.starts_with("{name_of(linked, early)} {access} before {name_of(linked, late)} ")
      and [early, late].all(routine => warning.contains(first_site(linked, routine)))
  })
}

fn first_site(linked: Linked, routine: Routine) -> Text {
  module = linked.module_of[linked.program.startup[routine]]
  "{linked.module_names[module]}: {name_of(linked, routine)}+"
}

fn check_no_silent_miss(linked: Linked, seed: u32) {
  link = Link(linked)
  order = link.order else return
  warnings = warnings_of(link, order)
  footprints = order.map(routine => Footprint(link.effects, routine))
  run = random_programs.record(linked.program.in_order(order), linked.main, seed)
  uses = Set.of(run.accesses.map(each => (each.turn, each.location.global, each.is_write)))
  for (turn, global, _) in uses {
    if may_write(footprints[turn], global) { continue }
    access = "reads {linked.program.symbols[global].name}"
    first = footprints[turn..].find_where(touched => may_write(touched, global))
    for later in turn + 1..order.size {
      expect not uses.has((later, global, true))
        or (first is some(distance)
          and warns(warnings, linked, order[turn], access, order[turn + distance]))
    }
  }
}

test "in a real run, a routine that only reads a global sees each write, or the link warns" (
  seed: u32,
) {
  random_programs.for_each(seed, check_no_silent_miss)
}

// The places of a routine's stores that can go to just one global.
fn plain_stores(effects: Analysis, routine: Routine) -> Region {
  var stores = Region()
  _ = graph.reachable([effects.roots[routine]], context => {
    all = effects.effects[context]
    for effect in all {
      :write(place) = effect.action else continue
      if all.count(other => other.site == effect.site) == 1 { stores.add(place) }
    }

    all.filter_map(effect => if effect.action is :call(callee) { callee } else { none })
  })

  stores
}

fn check_no_stale_byte(linked: Linked, seed: u32) {
  link = Link(linked)
  order = link.order else return
  warnings = warnings_of(link, order)
  stores = order.map(routine => plain_stores(link.effects, routine))
  run = random_programs.record(linked.program.in_order(order), linked.main, seed)
  var readers = Map<Location, Set<Int>>()
  for access in run.accesses {
    for byte in access.bytes() {
      edit earlier = readers.get_or_insert(byte, Set())
      if not access.is_write {
        if not stores[access.turn].overlaps(:exactly(byte)) { earlier.add(access.turn) }
        continue
      }

      for turn in earlier {
        reader = order[turn]
        expect turn == access.turn or warnings.any(warning => {
          warning.contains("may miss the update\n    read   {first_site(linked, reader)}")
        })
      }
    }
  }
}

test "in a real run, a routine sees each write to a byte that it only reads, or the link warns" (
  seed: u32,
) {
  random_programs.for_each(seed, check_no_stale_byte)
}

test "programs that once had a stale read see each write to a byte that they only read" {
  random_programs.for_each(583732517, check_no_stale_byte)
}

fn check_no_silent_overwrite(linked: Linked, seed: u32) {
  link = Link(linked)
  order = link.order else return
  warnings = warnings_of(link, order)
  footprints = List.filled_by(order.size, routine => Footprint(link.effects, Routine(routine)))
  run = random_programs.record(linked.program.in_order(order), linked.main, seed)
  var writers = Map<Location, Set<Routine>>()
  for write in run.accesses.filter(access => access.is_write) {
    (late, global) = (order[write.turn], write.location.global)
    for byte in write.bytes() {
      edit earlier = writers.get_or_insert(byte, Set())
      if not earlier.add(late) or may_read(footprints[late], global) { continue }
      for early in earlier {
        if expected_turn(linked, early, global) <= expected_turn(linked, late, global) { continue }
        heading = "{name_of(linked, early)} writes {linked.program.symbols[global].name} before "
        expect warnings.any(
          warning => warning.starts_with(heading) and warning.contains(first_site(linked, early))
        )
      }
    }
  }
}

fn expected_turn(linked: Linked, routine: Routine, global: SymbolId) -> (Bool, Routine) {
  (linked.module_of[linked.program.startup[routine]] != linked.module_of[global], routine)
}

test "in a real run, no byte is overwritten against the expected order, or the link warns" (
  seed: u32,
) {
  random_programs.for_each(seed, check_no_silent_overwrite)
}
