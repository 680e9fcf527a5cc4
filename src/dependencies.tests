import random
import ./footprint { Footprint, may_read, may_write }
import ./links { Link, name_of }
import ./memory { Location }
import ./places { Region }
import ./random_programs { Access }
import ./samples
import ./setups { Setup, table_size }

// The routines' names in the order that they'd run. The first source defines x, y and `count`.
fn ordered(first: Str, others: [Str] = []) -> Text {
  home = "pub blank x 8 | pub blank y 8 | pub data count = 0 | pub func main | {first}"
  linked = samples.linked([home[..]] + others)
  routines = Link(linked).order else return "cycle"
  routines.map(routine => name_of(linked, routine)).join(" ")
}

test "a reader waits for each initializer, in any module" {
  expect ordered("startup r | load r0, [x] | startup free | startup w | store [x], 1") == "free w r"
  expect ordered("startup r | load r0, [x]", ["startup w | store [x], 1"]) == "w r"
  expect ordered("startup r | load r0, [x] | startup v | store [x], 1", [
    "startup w | store [x+4], 1",
  ]) == "v w r"
}

test "a routine may read its own global" {
  expect ordered("startup r | load r0, [x] | startup w | store [x], 1 | load r0, [x]") == "w r"
}

test "routines that only write keep link order" {
  expect ordered("startup v | store [x], 1 | startup w | store [x], 2") == "v w"
}

test "another module's update comes after the initializer, and before a reader" {
  home = "startup w | load r0, [y] | store [x], 1 | load r0, [x]"
  user = "startup r | load r0, [x] | startup u | load r0, [x] | store [x], 2"
  expect ordered(home, [user, "startup first | store [y], 1"]) == "first w u r"
}

fn updater(name: Str, global: Str) -> Text {
  "startup {name} | load r0, [{global}] | store [{global}], r0"
}

test "a shared counter needs a starting value" {
  expect ordered("startup r | load r0, [count]", [updater("u", "count"), updater("v", "count")])
    == "u v r"
  expect ordered("", [updater("u", "count"), "startup w | store [count], 5"]) == "w u"
  expect ordered("", [updater("u", "x"), updater("v", "x")]) == "cycle"
}

test "a cycle is found even if it keeps its own stores from running" {
  expect ordered("""
    startup a | load r0, [y] | jz r0, end | store [x], 1 | end:
    startup b | load r0, [x] | load r0, [r0] | store [y], 1
    """)
    == "cycle"
}

fn module_of(linked: Linked, routine: Routine) -> Int {
  linked.module_of[linked.program.startup[routine]]
}

fn may_update(found: Analysis, routine: Routine, global: SymbolId) -> Bool {
  touched = Footprint(found, routine)
  may_read(touched, global) and may_write(touched, global)
}

// RULES.md says that these don't wait for each other, if what they update has a value.
fn are_peers(linked: Linked, found: Analysis, a: Routine, b: Routine, global: SymbolId) -> Bool {
  home = linked.module_of[global]
  (module_of(linked, a) == home) == (module_of(linked, b) == home)
    and may_update(found, a, global)
    and may_update(found, b, global)
}

// Whether each byte has a value before this turn of a real run.
fn has_value(linked: Linked, accesses: [Access], location: Location, turn: Int) -> Bool {
  var filled = Region()
  for access in accesses {
    if access.is_write and access.turn < turn { filled.add(:exactly(access.location)) }
  }

  not linked.program.global(location.global).is_blank or filled.covers(:exactly(location))
}

// Whether a turn of a real run loads only those bytes of a global that it has stored already.
fn only_reads_back(accesses: [Access], global: SymbolId, turn: Int) -> Bool {
  var stored = Region()
  for access in accesses {
    if access.turn != turn or access.location.global != global { continue }
    if access.is_write { stored.add(:exactly(access.location)) }
    if not stored.covers(:exactly(access.location)) { return false }
  }

  true
}

fn check_no_early_read(linked: Linked, seed: u32) {
  link = Link(linked)
  order = link.order else return
  accesses = random_programs.record(linked.program.in_order(order), linked.main, seed).accesses
  for write in accesses {
    (writer, global) = (order[write.turn], write.location.global)
    if not write.is_write or module_of(linked, writer) != linked.module_of[global] { continue }
    for other in accesses {
      if other.is_write or other.location.global != global { continue }
      if write.turn <= other.turn { continue }
      if may_update(link.effects, writer, global)
          and only_reads_back(accesses, global, other.turn) {
        continue
      }

      expect are_peers(linked, link.effects, writer, order[other.turn], global)
      expect has_value(linked, accesses, write.location, other.turn)
    }
  }
}

test "in a real run, no module writes its global after another routine has read it" (seed: u32) {
  random_programs.for_each(seed, check_no_early_read)
}

test "an outsider that updates other bytes of a data global still waits for its own module" {
  outsider = "startup u | load r0, [pair] | store [pair+4], r0"
  expect ordered("", [outsider, "pub data pair 8 | {updater("home", "pair")}"]) == "home u"
  check_no_early_read(random_programs.dense(3588), 3588)
}

// This is the harm that SPEC.md describes, with no regard to who counts as an initializer.
fn check_no_unfilled_read(linked: Linked, seed: u32) {
  order = Link(linked).order else return
  var filled = Set<Location>(), first_reader = Map<Location, Int>()
  recording = random_programs.record(linked.program.in_order(order), linked.main, seed)
  for access in recording.accesses {
    if linked.program.symbols[access.location.global].global()?.is_blank == false { continue }
    for byte in access.bytes() {
      if not access.is_write {
        _ = first_reader.get_or_insert(byte, access.turn)
      } else if filled.add(byte) {
        expect (first_reader.get(byte) else access.turn) == access.turn
      }
    }
  }
}

test "in a real run, no routine reads a blank byte that a later one fills in" (seed: u32) {
  random_programs.for_each(seed, check_no_unfilled_read)
}

// v needs r's result, so these link only if v's store is an override.
const reader_and_late_writer =
  "startup r | load r0, [x+4] | store [y], r0 | startup v | load r0, [y] | storeb [x+5], r0"

test "another module is an initializer of the bytes that the global's own may leave blank" {
  home = each(
    "more: | storeb [x+r1], 1 | add r1, r1, 1 | lt r2, r1, 4 | jnz r2, more",
    "in r0 | jz r0, end | store [x+4], 1 | end:",
    "in r0 | jz r0, on | ret | on: | store [x+4], 1",
    "in r0 | jz r0, end | call f | end: | func f | store [x+4], 1",
    "set r1, y | in r0 | jz r0, on | set r1, x | on: | store [r1+4], 1",
    "set r1, main | in r0 | jz r0, on | set r1, f | on: | call r1 | func f | store [x+4], 1",
  )

  others = ["startup r | load r0, [x+4]", "startup v | store [x+4], 7"]
  expect ordered("startup w | {home}", others) == "w v r"
  expect ordered("startup w | {home}", [reader_and_late_writer]) == "cycle"
}

test "a store that every run reaches makes another module's an override" {
  home = each(
    "in r0 | jz r0, on | out 1 | on: | store [x+4], 1",
    "more: | store [x+4], 1 | in r0 | jz r0, more",
    "set r0, x | call f, 1 | func f | store [r0+4], 1 | in r1 | jz r1, end | call f, 1 | end:",
  )

  others = ["startup r | load r0, [x+4]", "startup v | storeb [x+5], 7"]
  expect ordered("startup w | {home}", others) == "w v r"
  expect ordered("startup w | {home}", [reader_and_late_writer]) == "w r v"
}

test "updates at an unknown index are overrides if the global's own module sets all of it" {
  update = "in r1 | load r0, [x+r1] | store [x+r1], r0"
  (u, v) = ("startup u | {update}", "startup v | {update}")
  expect ordered("startup w | store [x], 1 | store [x+4], 2", [u, v]) == "w u v"
  expect ordered("startup w | store [x], 1 | storeb [x+4], 2", [u, v]) == "cycle"
}

test "a blank counter that one routine sets may be updated by several, in any module" {
  (u, v, w) = (updater("u", "x"), updater("v", "x"), "startup w | store [x], 100")
  expect ordered("{w} | {u} | {v}") == "w u v"
  expect ordered("startup r | load r0, [x] | {v} | {u} | {w}") == "w v u r"
  expect ordered("", [u, w, v]) == "w u v"
  expect ordered("{u} | {v} | startup w | store [x+4], 100") == "cycle"
}

test "a reader waits for the updates of a global's own module, even if that makes a cycle" {
  home = "startup w | store [x], 1 | {updater("u", "x")} | load r0, [y]"
  expect ordered(home, ["startup r | load r0, [x] | store [y], r0"]) == "cycle"
}

// Each program is built around an order that works. A routine sets all of its own global, and reads
// or updates only those of the routines before it. A module's updates of its own global come first.
test "a program that has no circular reads is linked, with each global set before it's used" (
  seed: u32,
) {
  var rng = random.new(seed)
  count = 2 + rng.below(7)
  var sources: List<Text> = List.filled(1 + rng.below(3), "")
  modules = List.filled_by(count, _ => rng.below(sources.size))
  var routines = List<(Int, Text)>(), needs = List<(Int, Int)>(), finished = Set<Int>()
  for n in 0..count {
    var code = "| pub {["blank", "data"][rng.below(2)]} g{n} 8"
    code.add("| startup s{n} | in r1 | store [g{n}], 1 | store [g{n}+4], r1")
    for earlier in 0..n {
      if rng.chance(0.5) { continue }
      needs.push((n, earlier))
      address = "[g{earlier}+{["0", "4", "r1"][rng.below(3)]}]"
      code.add("| load r0, {address}")
      at_home = modules[n] == modules[earlier]
      updates = rng.chance(0.7) and not (at_home and finished.has(earlier))
      if updates {
        code.add("| {["store", "storeb"][rng.below(2)]} {address}, r0")
      }

      if not (at_home and updates) { finished.add(earlier) }
    }

    routines.push((modules[n], code))
  }

  rng.shuffle(edit routines)
  for (module, code) in routines { sources[module].add(code) }
  order = ordered("", sources.map(source => source[..]))
  names = order.words().list()
  expect names.size == count
  for (user, setter) in needs {
    expect names.first_where(name => name == "s{user}" or name == "s{setter}") == "s{setter}"
  }
}

test "only the waits for updates that lie on a ring are dropped" {
  others = ["startup other | load r0, [x]", reader_and_late_writer, "startup u | store [x+4], 2"]
  expect ordered("startup w | store [x+4], 1", others) == "w u r v other"
}

test "a ring of nothing but waits for updates loses them all" {
  others = ["startup a | load r0, [x] | store [y], 2", "startup b | load r0, [y] | store [x], 2"]
  expect ordered("startup w | store [x], 1 | store [y], 1", others) == "w a b"
}

test "several routines may update a blank byte just if every run of its setter stores to it" (
  seed: u32,
  are_at_home: Bool,
) {
  setup = Setup(seed)
  home = "pub blank t {table_size} | startup w | {setup.code}"
  for byte in 0..table_size {
    update = "loadb r0, [t+{byte}] | storeb [t+{byte}], r0"
    users = "startup u | {update} | startup v | {update}"
    order = if are_at_home { ordered("{users} | {home}") } else { ordered(users, [home]) }
    expect order == if (setup.sure_bytes >> byte) & 1 == 1 { "w u v" } else { "cycle" }
  }
}

test "an initializer goes before the updaters just if no run loads a byte that it hasn't stored" (
  seed: u32,
) {
  for offset in 0..4 {
    setup = Setup(4 * Int(seed) + offset, has_loads: true)
    routines = "{updater("u", "t")} | startup w | {setup.code}"
    sets = setup.may_store and not setup.may_load_unstored
    order = if sets { "w u" } else { "u w" }
    expect ordered("pub data t {table_size}", [routines]) == order
    expect ordered("pub blank t {table_size} | {routines}")
      == if setup.may_store and not sets { "cycle" } else { order }
  }
}

fn reading_setter(name: Str, address: Str) -> Text {
  "startup {name} | store [{address}], 1 | load r0, [{address}]"
}

test "setters that read back go between plain setters and updaters, their own module's first" {
  home = "pub {each("blank", "data")} t 8 | {updater("u", "t")} | {reading_setter("home", "t")}"
  others = [reading_setter("a", "t+4"), reading_setter("b", "t+4"), "startup w | store [t+4], 1"]
  expect ordered("", [others.join(" | "), home]) == "w home a b u"
}

test "two setters that read back don't wait for each other" {
  (a, b) = (reading_setter("a", "x"), reading_setter("b", each("x", "x+4")))
  expect ordered("{a} | {b}") == "a b"
  expect ordered("{a} | load r0, [y] | {b} | store [y], 1") == "b a"
}

// Each call loads the word of t at r0, and writes it back unless r1 is 0. Past 32 calls, the
// analysis forgets both numbers.
const accessors = [
  "call inner, 2 | func inner | load r2, [t+r0] | jz r1, end | store [t+r0], r2 | end:",
  """
    set r3, r0 | call mode, 2 | load r2, [t+r3] | jz r0, end | store [t+r3], r2 | end:
    func mode | set r0, r1
    """,
]

// The order of s, which visits a word for each flag, and of a later routine that updates one word.
fn order_of_visits(writes: [Bool], updated: Int, accessor: Str) -> Text {
  calls = List.filled_by(
    writes.size,
    at => "set r0, {4 * at} | set r1, {Int(writes[at])} | call visit, 2",
  )
  ordered("""
    data t 256 | startup s | {calls.join(" | ")} | {updater("u", "t+{4 * updated}")}
    func visit | {accessor}
    """)
}

test "a routine that reads 33 words through a helper that could write waits for their update" {
  expect order_of_visits(List.filled(each(32, 33), false), 5, accessors[0]) == "u s"
}

test "forgetting a call's arguments doesn't change which words a routine only reads" (seed: u32) {
  var rng = random.new(seed)
  writes = List.filled_by(30 + rng.below(20), at => at == 0 or rng.chance(0.5))
  for _ in 0..8 {
    updated = rng.below(64)
    expect order_of_visits(writes, updated, accessors[rng.below(2)])
      == if writes.get(updated) == false { "u s" } else { "s u" }
  }
}

test "in a recursion that isn't followed to its end, only a forgotten store is left out" {
  recursion = """
    func f | load r2, [count] | jz r1, on | store [count], r2
    on: | jz r0, end | sub r0, r0, 1 | call f, 2 | end:
    """
  (flag, order) = each(("set r1, 0", "u s"), ("set r1, 1", "s u"), ("in r1", "s u"))
  expect ordered(
    "startup s | set r0, 40 | {flag} | call f, 2 | {updater("u", "count")} | {recursion}"
  ) == order
}

test "a store past a global's end isn't to any of its bytes" {
  reader = "startup s | load r0, [count] | jnz r0, end | store [count+4], 0 | end:"
  expect ordered("{reader} | {updater("u", "count")}") == "u s"
}
