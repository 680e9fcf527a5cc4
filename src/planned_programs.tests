// Makes random programs from a plan of who reads and writes what. So the right order, and the
// instructions behind each cycle, are known without asking the linker.

import graph
import random { Rng }
import ./samples { object_name }

type Global { name: Text, module: Int, is_blank: Bool }

// How an access gets to its global. A sure one has a known offset, and every path makes it.
table Route      | is_sure: Bool {
  direct         | true
  arithmetic     | true
  stored_pointer | true
  private_helper | true
  shared_helper  | true
  call_table     | true
  callback       | true
  recursion      | true
  conditional    | false
  indexed        | false
  one_of_two     | false  // For all that the linker can tell, it may go to a spare global.
}

// `path` has the instructions that lead to it, as a report shows them.
type Access { global: Int, offset: Int, is_write: Bool, route: Route, path: List<Text> = [] }

// The words that it may touch, for all that the linker can tell.
fn Access.offsets(self) -> List<Int> {
  if @route is :indexed { [0, 4] } else { [@offset] }
}

type Routine {
  name: Text,
  module: Int,
  lines: List<Text> = [],
  own_globals: Text = "",
  accesses: List<Access> = [],
}

// The routines are in link order. `rules` has the lines of an order file.
pub type Plan {
  module_count: Size,
  globals: List<Global>,
  routines: List<Routine> = [],
  rules: List<Text> = [],
  dropped: Set<(Text, Text, Int)> = Set(),  // each such wait's reader, writer and global
}

pub fn Plan.new(
  seed: Int,
  max_globals: Int = 10,
  max_accesses: Int = 5,
  is_vague: Bool = false,
) -> Plan {
  var rng = random.new(seed), routes = Route.all.filter(route => route is not :one_of_two)
  if is_vague { routes.grow_by(6, :one_of_two) }
  module_count = 1 + rng.below(5)
  globals = List.filled_by(1 + rng.below(max_globals), at => {
    Global { name: "g{at}", module: rng.below(module_count), is_blank: rng.chance(0.5) }
  })

  var plan = Plan { module_count, globals }
  for module in 0..module_count {
    for _ in 0..rng.below(5) {
      var routine = Routine { name: "s{plan.routines.size}", module }
      for _ in 0..rng.below(max_accesses + 1) {
        routine.add_decoy(edit rng, rng.below(globals.size))
        routine.add_access(Access {
          global: rng.below(globals.size),
          offset: 4 * rng.below(2),
          is_write: rng.chance(0.6),
          route: routes[rng.below(routes.size)],
        })
      }

      plan.routines.push(routine)
    }
  }

  plan
}

// Short routines share a few globals, so each has many writers. Most get a default at home.
pub fn Plan.crowded(seed: Int, is_vague: Bool = false) -> Plan {
  var plan = Plan(seed, max_globals: 3, max_accesses: 3, is_vague: is_vague)
  var rng = random.stream(seed, 1)
  for global in 0..plan.globals.size {
    var routine = Routine { name: "default{global}", module: plan.globals[global].module }
    for offset in [0, 4] {
      if rng.chance(0.3) { continue }
      routine.add_access(Access { global, offset, is_write: true, route: :direct })
    }

    plan.routines.push(routine)
  }

  plan.routines.sort_by(routine => routine.module)
  plan
}

pub fn Plan.with_rules(take self, seed: Int) -> Plan {
  var rng = random.stream(seed, 2)
  if @routines.size < 2 { return self }
  for _ in 0..1 + rng.below(4) {
    pair = rng.sample(@routines, 2)
    @rules.push("{pair[0].name} after {pair[1].name}")
  }

  for global in @globals {
    if rng.chance(0.3) { @rules.push("* trusts {global.name}") }
    for routine in @routines {
      if rng.chance(0.3) { @rules.push("{routine.name} trusts {global.name}") }
    }
  }

  rng.shuffle(edit @rules)
  @dropped = @waits_to_drop()
  self
}

pub fn Plan.order_file(self) -> Text { @rules.join("\n") }

// Adds lines of code, and returns the last instruction as a report shows it.
fn Routine.add(edit self, code: Str) -> Text {
  for line in code.split('|') { @lines.push(line.trim()) }
  instructions = @lines.filter(line => not line.ends_with(":"))
  at = instructions.size - 1
  "{object_name(@module)}: {@name}+{at}: {instructions[at]}"
}

// These name a global, but don't touch it.
fn Routine.add_decoy(edit self, edit rng: Rng, global: Int) {
  label = "l{@lines.size}"
  _ = @add(match rng.below(3) {
    0 => "set r0, g{global}"
    1 => "jump {label} | load r1, [g{global}] | {label}:"
    else => "jz r9, {label} | store [g{global}], r1 | {label}:"
  })
}

fn Routine.add_access(edit self, access: Access) {
  (global, offset, label) = ("g{access.global}", access.offset, "l{@lines.size}")
  address = if offset == 0 { global } else { "{global}+{offset}" }
  verb = if access.is_write { "put" } else { "get" }
  (direct, indirect) = (instruction(verb, address), instruction(verb, "r0"))
  own_helper = "{object_name(@module)}: {verb}+0: {indirect}"
  path: List<Text> = match access.route {
    :direct => [@add(direct)]
    :arithmetic => [@add("set r0, {global}+9 | sub r0, r0, {9 - offset} | {indirect}")]
    :stored_pointer => [@add("load r0, [to_{global}+{offset}] | {indirect}")]
    :private_helper => [@add("set r0, {address} | call {verb}, 2"), own_helper]
    :shared_helper => [
      @add("set r0, {address} | call shared_{verb}, 2"),
      "a.o: shared_{verb}+0: call {verb}, 2",
      "a.o: {verb}+0: {indirect}",
    ]
    :call_table => [@add("set r0, {address} | load r2, [to_{verb}] | call r2, 2"), own_helper]
    :callback => [
      @add("set r0, {address} | set r2, {verb} | call apply, 3"),
      "a.o: apply+0: call r2, 2",
      own_helper,
    ]
    :recursion => [
      @add("set r0, {address} | set r2, 1 | call deep_{verb}, 3"),
      "a.o: deep_{verb}+1: call deep_{verb}, 2",
      "a.o: deep_{verb}+3: {indirect}",
    ]
    :conditional => [@add("load r2, [flag] | jz r2, {label} | {direct} | {label}:")]
    :indexed => [@add("load r0, [offsets+{offset}] | add r0, r0, {global} | {indirect}")]
    :one_of_two => {
      pair = "{@name}.{label}"
      @own_globals.add("| data {pair} = {address}, {pair}.spare | data {pair}.spare 4")
      [@add("load r0, [offsets] | load r0, [{pair}+r0] | {indirect}")]
    }
  }

  _ = @add(if access.is_write { "add r1, r1, 1" } else { "out r1" })
  @accesses.push(Access { ..access, path })
}

fn instruction(verb: Str, address: Str) -> Text {
  if verb == "put" { "store [{address}], r1" } else { "load r1, [{address}]" }
}

pub fn Plan.sources(self) -> List<Text> {
  var sources: List<Text> = List.filled(@module_count, "data flag = 1 | data offsets = 0, 4")
  for verb in ["get", "put"] {
    indirect = instruction(verb, "r0")
    for edit source in sources {
      source.add("| data to_{verb} = {verb} | func {verb} | {indirect}")
    }

    sources[0].add("""
      | pub func shared_{verb} | call {verb}, 2
      | pub func deep_{verb} | jz r2, bottom | call deep_{verb}, 2 | ret | bottom: | {indirect}
      """)
  }

  var main = "| pub func main"
  for global in @globals {
    (name, keyword) = (global.name, if global.is_blank { "blank" } else { "data" })
    sources[global.module].add("| pub {keyword} {name} 8 | pub data to_{name} = {name}, {name}+4")
    main.add("| load r0, [{name}] | out r0 | load r0, [{name}+4] | out r0")
  }

  sources[0].add("| pub func apply | call r2, 2 {main}")
  for routine in @routines {
    sources[routine.module].add("| startup {routine.name} | {routine.lines.join(" | ")}")
    sources[routine.module].add(routine.own_globals)
  }

  sources
}

pub fn Plan.object_names(self) -> List<Text> {
  List.filled_by(@module_count, at => object_name(at))
}

// The rest is a plain version of RULES.md's rule on order.

fn Routine.reads(self, global: Int) -> List<Access> {
  @accesses.filter(access => not access.is_write and access.global == global)
}

fn Routine.writes(self, global: Int) -> List<Access> {
  @accesses.filter(access => access.is_write and access.global == global)
}

// Its loads that may get a word of the global that it isn't sure to have stored already.
fn Routine.needs(self, global: Int) -> List<Access> {
  var stored = List<Access>(), needs = List<Access>()
  for access in @accesses.filter(access => access.global == global) {
    if not access.is_write and not access.is_within(stored) { needs.push(access) }
    if access.is_write and access.route.is_sure { stored.push(access) }
  }

  needs
}

fn Routine.needs_value(self, global: Int) -> Bool { not @needs(global).is_empty() }

fn Access.overlaps(self, other: Access) -> Bool {
  @offsets().any(offset => other.offsets().has(offset))
}

fn Access.is_within(self, others: [Access]) -> Bool {
  @offsets().all(offset => others.any(other => other.offsets().has(offset)))
}

fn Plan.writes_at_home(self, global: Int) -> List<Access> {
  at_home = @routines.filter(routine => routine.module == @globals[global].module)
  at_home.flat_map(routine => routine.writes(global))
}

fn Plan.initializing_writes(self, writer: Routine, global: Int) -> List<Access> {
  if writer.module == @globals[global].module { return writer.writes(global) }
  sure = @writes_at_home(global).filter(write => write.route.is_sure)
  writer.writes(global).filter(write => not write.is_within(sure))
}

fn Plan.has_value_before_updates(self, global: Int) -> Bool {
  var set = List<Access>(), updated = List<Access>()
  for routine in @routines {
    writes = @initializing_writes(routine, global)
    if not routine.needs_value(global) {
      sure = routine.writes(global).filter(write => write.route.is_sure)
      set.append(sure.filter(write => write.is_within(writes)))
    } else {
      updated.append(writes)
    }
  }

  not @globals[global].is_blank or updated.all(write => write.is_within(set))
}

fn Plan.waits_for(self, reader: Routine, writer: Routine, global: Int) -> Bool {
  if @dropped.has((reader.name, writer.name, global)) { return false }
  if reader.name == writer.name or reader.reads(global).is_empty() { return false }
  if @initializing_writes(writer, global).is_empty() { return false }
  if writer.reads(global).is_empty() or @initializing_writes(reader, global).is_empty() {
    return true
  }

  // Both initialize the global, and both read it.
  (reader_updates, writer_updates) = (reader.needs_value(global), writer.needs_value(global))
  if reader_updates != writer_updates { return reader_updates }
  home = @globals[global].module
  (reader_updates and not @has_value_before_updates(global))
    or (writer.module == home and reader.module != home)
}

fn Routine.only_reads(self, global: Int, offset: Int) -> Bool {
  @reads(global).any(load => load.offsets().has(offset))
    and not @writes(global)
      .any(store => store.route is not :one_of_two and store.offsets().has(offset))
}

pub fn Plan.says_after(self, late: Str, early: Str) -> Bool { @rules.has("{late} after {early}") }

fn Plan.must_wait(self, reader: Routine, writer: Routine) -> Bool {
  @says_after(reader.name, writer.name)
    or reader.accesses.any(each => @waits_for(reader, writer, each.global))
}

fn Plan.waits_to_drop(self) -> Set<(Text, Text, Int)> {
  all = List.filled_by(@routines.size, at => Int(at))
  needed = @routines.map(reader => all.filter(at => @must_wait(reader, @routines[at])))
  var dropped = Set<(Text, Text, Int)>()
  for start, writer in @routines {
    for at in graph.reachable([Int(start)], next => copy needed[next]) {
      reader = @routines[at]
      for id, global in @globals {
        trusts = [reader.name[..], "*"].any(who => @rules.has("{who} trusts {global.name}"))
        if trusts and @waits_for(reader, writer, id) { dropped.add((reader.name, writer.name, id)) }
      }
    }
  }

  dropped
}

// Each promise that the image has to check, as in "s1 trusts g2".
pub fn Plan.promises(self) -> Set<Text> {
  Set.of(@dropped.map(((reader, _, global)) => "{reader} trusts {@globals[global].name}"))
}

// The warning for each line that covers no dropped wait.
pub fn Plan.needless_trusts(self) -> List<Text> {
  var warnings = List<Text>()
  for at, rule in @rules {
    is_used =
      @promises().any(each => rule == each or rule == "* trusts {each.cut_last(' ').1 else ""}")
    if rule.contains(" trusts ") and not is_used {
      warnings.push("order:{at + 1}: {rule}, but that drops no wait")
    }
  }

  warnings
}

fn Plan.wants_update(self, reader: Routine, writer: Routine, global: Int) -> Bool {
  reader.name != writer.name
    and not reader.reads(global).is_empty()
    and writer.writes(global).any(store => {
      reader.writes(global).is_empty() or store.offsets().any(at => reader.only_reads(global, at))
    })
    and not @dropped.has((reader.name, writer.name, global))
}

// For each routine, the positions of those that it waits for.
fn Plan.waits(self) -> List<List<Int>> {
  all = List.filled_by(@routines.size, at => Int(at))
  needed = @routines.map(reader => all.filter(at => @must_wait(reader, @routines[at])))
  wanted = @routines.map(reader => {
    all.filter(at => reader.accesses.any(each => @wants_update(reader, @routines[at], each.global)))
  })

  reached = all.map(start => graph.reachable([start], at => needed[at] + wanted[at]))
  all.map(reader => needed[reader] + wanted[reader].filter(at => not reached[at].has(reader)))
}

// The routines' names in the order that they have to run, or none if there's a cycle.
pub fn Plan.order(self) -> List<Text>? {
  waits = @waits()
  var left = List.filled_by(@routines.size, at => Int(at)), names = List<Text>()
  while not left.is_empty() {
    at = try left.find_where(reader => not left.any(writer => waits[reader].has(writer)))
    names.push(@routines[left.remove(at)].name)
  }

  names
}

// Visits each two routines that no line silences, the one that runs earlier first, with each
// global.
fn Plan.each_pair(self, order: [Text], visit: fn(Routine, Routine, Int)) {
  routines = @routines.sorted_by(each => order.find(each.name) else panic("each routine runs"))
  globals = List.filled_by(@globals.size, id => Int(id)).sorted_by(id => @globals[id].module)
  for turn, early in routines {
    for late in routines[turn + 1..] {
      if @says_after(late.name, early.name) { continue }
      for global in globals { visit(early, late, global) }
    }
  }
}

// The first line of the warning for each routine that only reads a word, and runs before a write.
// It gets one for each global that it can't write, and one for all the others.
pub fn Plan.missed_updates(self, order: [Text]) -> List<Text> {
  var missed = List<Text>(), warned = Set<Text>()
  @each_pair(order, (early, late, global) => {
    if @wants_update(early, late, global) {
      access = "{early.name} reads {@globals[global].name}"
      if warned.add(if early.writes(global).is_empty() { access } else { early.name }) {
        missed.push("{access} before {late.name} writes it, and may miss the update")
      }
    }
  })

  missed
}

// Each routine, with a global, that only overwrites what the global's own module writes, and that
// runs before that module is done.
pub fn Plan.early_overrides(self, order: [Text]) -> List<(Text, Text)> {
  var early = List<(Text, Text)>()
  for id, global in @globals {
    writers = @routines.filter(routine => not routine.writes(id).is_empty())
    for writer in writers.filter(routine => routine.module != global.module) {
      later = order[(order.find(writer.name) else panic("each routine runs"))..]
      is_early = writers.any(other => {
        other.module == global.module
          and later.has(other.name)
          and not @says_after(other.name, writer.name)
      })

      if is_early and writer.writes(id).all(write => write.is_within(@writes_at_home(id))) {
        early.push((writer.name, global.name))
      }
    }
  }

  early
}

// A warning that could be given of a routine whose write may be undone.
pub data Overwrite { writer: Text, global: Text, warning: Text }

// Each two writes to one word that run against the expected order, unless the later is an update.
pub fn Plan.overwrites(self, order: [Text]) -> List<Overwrite> {
  var found = List<Overwrite>()
  names = @routines.map(routine => routine.name)
  @each_pair(order, (early, late, id) => {
    global = @globals[id]
    is_unexpected = if (early.module == global.module) == (late.module == global.module) {
      names.first_where(name => name == early.name or name == late.name) == late.name
    } else {
      late.module == global.module
    }

    if not is_unexpected or late.needs_value(id) { return }
    for lost in early.writes(id) {
      for kept in late.writes(id) {
        if not lost.overlaps(kept) { continue }
        warning = """
          {early.name} writes {global.name} before {late.name} overwrites it
              write  {lost.path.join(next_line)}
              write  {kept.path.join(next_line)}
          """
        found.push(Overwrite { writer: early.name, global: global.name, warning })
      }
    }
  })

  found
}

const next_line = "\n" + " ".repeat(11)

// Each true account that a report could give of why one routine waits for another.
pub fn Plan.reasons(self, reader_name: Str, writer_name: Str) -> List<Text> {
  reader = @routines.first_where(routine => routine.name == reader_name) else return []
  writer = @routines.first_where(routine => routine.name == writer_name) else return []
  var reasons = List<Text>()
  rule = "{reader_name} after {writer_name}"
  if @rules.find(rule) is some(at) { reasons.push("  order:{at + 1}: {rule}\n") }
  for id, global in @globals {
    if not @waits_for(reader, writer, id) { continue }
    loads = if reader.needs_value(id) { reader.needs(id) } else { reader.reads(id) }
    stores = @initializing_writes(writer, id)
    has_overlap = loads.any(load => stores.any(store => load.overlaps(store)))
    for load in loads {
      for store in stores {
        if has_overlap and not load.overlaps(store) { continue }
        reasons.push("""
            {reader_name} reads {global.name}, which {writer_name} initializes
              read   {load.path.join(next_line)}
              write  {store.path.join(next_line)}

          """)
      }
    }
  }

  reasons
}

test "many plans have a cycle, and many others need a new order" {
  plans = List.filled_by(100, seed => Plan(seed))
  expect plans.count(plan => plan.order() is none) >= 20
  expect plans.count(
    plan => plan.order() is some(names) and names != plan.routines.map(each => each.name)
  ) >= 20
}

test "many crowded plans have to drop a wait for an update" {
  plans = List.filled_by(200, seed => Plan.crowded(seed))
  expect plans.count(plan => plan.order() is some(names) and plan.missed_updates(names).size > 0)
    >= 5
}

test "many plans with an order file link only because a wait is dropped" {
  plans = List.filled_by(200, seed => Plan.crowded(seed).with_rules(seed))
  expect plans.count(plan => plan.order() is not none and not plan.dropped.is_empty()) >= 15
}
