// Reads order files, whose rules say what the analysis can't see.

import ./assembler
import ./footprint { Routine }
import ./linker { Linked }
import ./program
import ./schedule { Barrier, Wait, is_real }
import ./word { SymbolId }

pub data File { name: Text, text: Text }
pub data Error { file: Text, line_number: Int, message: Text }

// A rule and where it's written, as in "app.order:3: banner after console".
pub type Citation = Text

// A repeated rule is cited by its first line.
pub data Rules {
  // For a routine, those that it has to run after.
  after: Map<Routine, Map<Routine, Citation>> = Map(),
  // The lines that say that a routine trusts a global. For a `*`, the routine is none.
  trusts: Map<(Routine?, SymbolId), List<Citation>> = Map(),
}

pub fn Rules.after_line(self, late: Routine, early: Routine) -> read Citation? {
  (try @after.get(late)).get(early)
}

pub fn Rules.puts_after(self, late: Routine, early: Routine) -> Bool {
  @after_line(late, early) is not none
}

pub fn Rules.trusts_line(self, routine: Routine, global: SymbolId) -> read Citation? {
  if @trusts.get((routine, global)) is some(own) { return own.first() }
  (try @trusts.get((none, global))).first()
}

pub fn Rules.barriers(self) -> List<Barrier> {
  // There's a wait for each `after` line, and no other.
  claim every wait: Wait { is_real(result, wait) == @states(wait) }

  var barriers = List<Barrier>()
  for late, earlier in @after {
    invariant every wait: Wait {
      is_real(barriers, wait) == (@states(wait) and not _rest.has(wait.waiter))
    }

    schedule.add_barrier(edit barriers, none, earlier.keys().sorted(), [late])
  }

  barriers
}

spec fn Rules.states(self, wait: Wait) -> Bool {
  wait.global is none
    and wait.waiter != wait.awaited
    and @after.get(wait.waiter) is some(earlier)
    and earlier.has(wait.awaited)
}

pub fn parse(files: [File], linked: Linked) -> Rules {
  names = Names(linked)
  var rules = Rules {}
  for file in files {
    for line in assembler.significant_lines(file.text) {
      rules.add(line.text, "{file.name}:{line.number}", names) catch mistake {
        fail Error { file: file.name, line_number: line.number, message: mistake.message }
      }
    }
  }

  rules
}

// A mistake whose line isn't known yet.
type Mistake { message: Text }

fn Rules.add(edit self, line: Str, position: Str, names: Names) {
  (left, verb, right) = split_rule(line)
    else fail Mistake { message: "expected 'A after B' or 'A trusts G', but found '{line}'" }

  citation = "{position}: {left} {verb.name} {right}"
  match verb {
    :after => {
      (late, early) = (names.routine(left), names.routine(right))
      if late == early { fail Mistake { message: "{left} can't run after itself" } }
      _ = @after.get_or_insert(late, Map()).get_or_insert(early, citation)
    }
    :trusts => {
      routine: Routine? = if left == everyone { none } else { names.routine(left) }
      @trusts.get_or_insert((routine, names.global(right)), []).push(citation)
    }
  }
}

type Verb = after | trusts

const everyone = "*"
const spaces = ascii_set(" \t")

// An object's name may have spaces, and a routine may be called `after`. So the verb is the first
// word that could be one, and that has a name on each side.
fn split_rule(line: Str) -> (Str, Verb, Str)? {
  var start = 0
  for part in line.split_in(spaces) {
    end = start + part.size
    if Verb.from_name(part) is some(verb) {
      (left, right) = (line[..start].trim(), line[end..].trim())
      has_subject = is_reference(left) or (left == everyone and verb is :trusts)
      if has_subject and is_reference(right) { return (left, verb, right) }
    }

    start = end + 1
  }

  none
}

// `NAME` or `OBJECT:NAME`.
fn is_reference(text: Str) -> Bool { program.is_name(text.cut_last(':').1 else text) }

type Names {
  linked: read Linked,
  symbols: Map<Text, List<SymbolId>>,  // by each way of referring to them
  routines: Map<SymbolId, Routine>,
}

fn Names.new(linked: Linked) -> Names {
  var symbols = Map<Text, List<SymbolId>>(), routines = Map<SymbolId, Routine>()
  for id, symbol in linked.program.symbols {
    symbols.get_or_insert(symbol.name, []).push(SymbolId(id))
    symbols.get_or_insert(full_name(linked, SymbolId(id)), []).push(SymbolId(id))
  }

  for routine, id in linked.program.startup { routines[id] = Routine(routine) }
  Names { linked, symbols, routines }
}

fn full_name(linked: Linked, id: SymbolId) -> Text {
  "{linked.module_names[linked.module_of[id]]}:{linked.program.symbols[id].name}"
}

fn Names.symbol(self, name: Str) -> SymbolId {
  ids = @symbols.get(name) else fail Mistake { message: "{name} isn't defined" }
  if ids is [only] { return only }
  choices = ids.first_items(2).map(id => full_name(@linked, id))
  fail Mistake { message: "{name} is ambiguous: it may be {choices.join(" or ")}" }
}

fn Names.routine(self, name: Str) -> Routine {
  @routines.get(@symbol(name)) else fail Mistake { message: "{name} isn't a startup routine" }
}

fn Names.global(self, name: Str) -> SymbolId {
  id = @symbol(name)
  if @linked.program.symbols[id].global() is none {
    fail Mistake { message: "{name} isn't a global" }
  }

  id
}
