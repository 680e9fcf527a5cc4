import ./footprint { Footprint, may_read }
import ./linker { Linked }
import ./random_programs { Access }
import ./samples

// Lists what each routine reads and writes, as in "a b > c".
fn touched(source: Str) -> List<Text> {
  globals = "blank a 64 | blank b 64 | blank c 64"
  program = samples.linked(["{globals} | {source} | pub func main"]).program
  analysis = analyze(program)
  List.filled_by(program.startup.size, routine => {
    found = Footprint(analysis, u32(routine))
    written = found.writes.map(write => write.place.global())
    "{names(program, found.loads.map(load => load.place.global()))} > {names(program, written)}".trim()
  })
}

fn names(program: Program, ids: [SymbolId]) -> Text {
  Set.of(ids).keys().sorted().map(id => program.symbols[id].name).join(" ")
}

test "taking an address isn't an access" {
  expect touched("startup s | set r1, c | out r1 | load r2, [a] | storeb [b+1], r2") == ["a > b"]
}

test "an address is followed through arithmetic and loops" {
  expect touched(
    "startup s | in r1 | shl r1, r1, 2 | add r1, r1, a | sub r1, r1, 4 | load r0, [r1]"
  ) == ["a >"]
  expect touched("startup s | set r1, b | more: | store [r1], 1 | add r1, r1, 4 | jump more")
    == ["> b"]
  expect touched("startup s | set r1, a | more: | load r0, [r1] | set r1, b | jump more")
    == ["a b >"]
}

test "callers of one helper are kept apart" {
  expect touched("""
    startup s | set r0, a | call outer, 1 | load r0, [r0]
    startup t | set r0, b | call outer, 1
    func outer | call fill, 1
    func fill | store [r0+4], 1
    """)
    == ["a > a", "> b"]
}

test "a constant argument chooses a branch" {
  expect touched("""
    startup s | set r0, 1 | call pick, 1
    startup t | set r0, 1 | call pick
    startup u | in r0 | call pick, 1
    func pick | jz r0, other | load r0, [a] | ret | other: | load r0, [b]
    """)
    == ["a >", "b >", "a b >"]
}

test "pointers that a later routine stores are followed" {
  expect touched("""
    startup s | load r1, [a] | load r1, [r1] | call r1
    startup t | store [b+8], f | store [a], b+8 | store [b], g
    func f | load r0, [c]
    func g | store [c], 0
    """)
    == ["a b c >", "> a b"]
}

test "a call through a table reaches the entries that it may" {
  expect touched("""
    data table = f, g
    startup s | load r1, [table+4] | call r1
    startup t | in r1 | load r1, [table+r1] | call r1
    func f | store [a], 0
    func g | store [b], 0
    """)
    == ["table > b", "table > a b"]
}

test "code after a call is dead only if the callee never returns" {
  expect touched("startup s | call f | store [a], 0 | func f | spin: | jump spin") == [">"]
  expect touched("startup s | load r0, [b] | call r0 | store [a], 0") == ["b > a"]
}

test "a recursion that counts keeps its globals" {
  expect touched("""
    startup s | set r0, a | call walk, 1
    startup t | set r0, b | call walk, 1
    func walk | load r1, [r0] | add r0, r0, 4 | call walk, 1
    """)
    == ["a >", "b >"]
}

test "a recursion that shuffles 16 arguments ends, and may touch anything" {
  setup = List.filled_by(16, at => "set r{at}, {["a", "b", "s", "f"][at % 4]}").join(" | ")
  rotate = List.filled_by(15, at => "set r{at}, r{at + 1}").join(" | ")
  expect touched("""
    startup s | {setup} | call f, 16
    func f | load r0, [r1] | jz r0, swap | {rotate} | set r15, r0 | call f, 16
    swap: | set r0, r1 | set r1, r2 | set r2, r0 | call f, 16
    """)
    == ["a b c >"]
}

// Preloading relies on more than a footprint has: which bytes are read, and by which instruction.
fn Analysis.foresees(self, root: ContextId, access: Access) -> Bool {
  var actions: List<Action> = [:call(root)]
  for site in access.path {
    callees = Set.of(actions.filter_map(action => if action is :call(id) { id } else { none }))
    effects = callees.keys().flat_map(id => @effects[id].filter(effect => effect.site == site))
    actions = effects.map(effect => effect.action)
  }

  places: List<Place> = [:exactly(access.location), :anywhere_in(access.location.global)]
  places.any(place => actions.has(if access.is_write { :write(place) } else { :read(place) }))
}

fn check_foreseen(linked: Linked, seed: u32) {
  found = analyze(linked.program)
  order = random_programs.shuffled_order(linked, seed)
  for access in random_programs.record(linked.program.in_order(order), linked.main, seed).accesses {
    expect found.foresees(found.roots[order[access.turn]], access)
    foreseen = Footprint(found, order[access.turn])
    if access.is_write {
      expect foreseen.writes.any(write => {
        write.place == :exactly(access.location)
          or write.place == :anywhere_in(access.location.global)
      })
    } else {
      expect may_read(foreseen, access.location.global)
    }
  }
}

test "each real access was foreseen, whatever the order" (seed: u32) {
  random_programs.for_each(seed, check_foreseen)
}

test "a caller sees an answer that grows after it has run" {
  expect touched(
    "startup s | call get | store [r0], 1 | func get | load r0, [a] | startup t | store [a], b"
  ) == ["a > b", "> a"]
}

test "effects are in the order of the code, even if they're found in another" {
  program = samples.linked([
    """
      blank a 4 | pub startup main | jump late
      early: | store [a], 1 | ret | late: | store [a], 2 | jump early
      """,
  ]).program
  expect analyze(program).effects[0].map(effect => effect.site.at) == [1, 3]
}

test "an effect is sole just if its instruction could have no other" {
  program = samples.linked([
    """
      blank a 4 | blank b 4 | pub startup main | set r0, a | store [r0], 1
      in r1 | jz r1, on | set r0, b | on: | store [r0], 2 | load r0, [b]
      """,
  ]).program
  expect analyze(program).effects[0].map(effect => (effect.site.at, effect.is_sole))
    == [(1, true), (5, false), (5, false), (6, true)]
}

test "a routine that fills a long table through a wrapper touches only that table" {
  calls = List.filled_by(1100, at => "set r0, table | set r1, {4 * at} | call add_entry, 2")
  expect touched("""
    blank table 4400 | startup s | {calls.join(" | ")}
    func add_entry | call put, 2
    func put | store [r0+r1], 1
    """)
    == ["> table"]
}

type CallCount = Int where 1 <= it <= 3000
type WrapperCount = Int where 0 <= it <= 3

test "however often a helper is called, it touches only the globals that it's given" (
  count: CallCount,
  wrappers: WrapperCount,
  has_many_globals: Bool,
  recurses: Bool,
) {
  globals = List.filled_by(if has_many_globals { count } else { 1 }, at => "g{at}")
  var source = globals.map(name => "blank {name} 4 | ").join("") + "startup s"
  for at in 0..count {
    source.add("| set r0, {globals[at % globals.size]} | set r1, {at} | call f0, 2")
  }

  for at in 0..wrappers { source.add("| func f{at} | call f{at + 1}, 2") }
  source.add("| func f{wrappers} | store [r0], r1")
  if recurses {
    source.add("| jz r1, end | shr r1, r1, 4 | call f0, 2 | end:")
  }

  expect touched(source) == ["> {globals.join(" ")}"]
}

type NodeCount = Int where 1 <= it <= 200

test "a walk of a list touches its nodes and what they point to, and nothing beyond" (
  count: NodeCount,
  is_ring: Bool,
  points_to_link: Bool,
) {
  offset = if points_to_link { 4 } else { 0 }
  var source = """
    startup s | set r0, n0+{offset} | more: | load r1, [r0+{-offset}] | store [r1], 1
    load r0, [r0+{4 - offset}] | jnz r0, more
    """
  for at in 0..count {
    link = if is_ring or at + 1 < count { "n{(at + 1) % count}+{offset}" } else { "0" }
    source.add("| data n{at} = item{at}, {link}, c | data item{at} = a, b")
  }

  nodes = List.filled_by(count, at => "n{at}").join(" ")
  expect touched(source) == ["{nodes} > {nodes.replace("n", "item")}"]
}
