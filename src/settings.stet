// Marks the globals that each run of an image may start with a number of its own, and sets them.

import ./program { Program }
import ./word { Word }

pub data Error { name: Text, problem: Problem }

pub table Problem | message: Str {
  unsuitable      | "isn't a public data global of one word that holds a number"
  not_marked      | "isn't one of the image's settings"
  set_twice       | "is set twice"
  no_number       | "needs = and a number from 0 to 4294967295"
}

Error is Shown {
  fn text(self) -> Text { "'{@name}' {@problem.message}" }
}

pub fn mark(edit program: Program, names: [Text]) {
  // Just the suitable globals that were named get a mark, and any other name is refused.
  claim program.symbols.size == (old program).symbols.size
  claim every id, before in (old program).symbols {
    if before.can_be_setting() and names.has(before.name) {
      program.symbols[id].is_setting()
    } else {
      program.symbols[id] == before
    }
  }

  claim succeeds == every name in names {
    any symbol in (old program).symbols { symbol.name == name and symbol.can_be_setting() }
  }

  var marked = Set<Text>()
  wanted = Set.of(names)
  for at, edit symbol in program.symbols {
    invariant every done in (old program).symbols[..at] {
      if done.can_be_setting() and wanted.has(done.name) { marked.has(done.name) }
    }

    invariant every name in marked {
      any done in (old program).symbols { done.name == name and done.can_be_setting() }
    }

    if not (symbol.can_be_setting() and wanted.has(symbol.name)) { continue }
    if edit symbol.definition is :global(global) { global.is_setting = true }
    marked.add(symbol.name)
  }

  for name in names {
    if not marked.has(name) { fail Error { name, problem: :unsuitable } }
  }
}

// One run's numbers, by their settings' names.
pub type Numbers = Map<Text, u32>

// Each assignment is `NAME=NUMBER`.
pub fn parse(assignments: [Text]) -> Numbers {
  var numbers = Numbers()
  for assignment in assignments {
    (name, text) = assignment.cut('=')
    number = parse_number(text) else fail Error { name, problem: :no_number }
    if numbers.has(name) { fail Error { name, problem: :set_twice } }
    numbers[name] = number
  }

  numbers
}

fn parse_number(text: Str?) -> u32? { u32.of(try text?.to_int()) }

pub fn apply(edit image: Program, numbers: Numbers) {
  // Each setting that was named starts with its number, no other symbol changes, and any other name
  // is refused.
  claim image.symbols.size == (old image).symbols.size
  claim every id, before in (old image).symbols {
    if before.is_setting() and numbers.get(before.name) is some(bits) {
      image.symbols[id].definition is :global(global) and global.word(0) == Word { bits }
    } else {
      image.symbols[id] == before
    }
  }

  claim succeeds == every name, _ in numbers {
    any symbol in (old image).symbols { symbol.name == name and symbol.is_setting() }
  }

  var applied = Set<Text>()
  for at, edit symbol in image.symbols {
    invariant every done in (old image).symbols[..at] {
      if done.is_setting() and numbers.has(done.name) { applied.has(done.name) }
    }

    if not symbol.is_setting() { continue }
    bits = numbers.get(symbol.name) else continue
    if edit symbol.definition is :global(global) { global.words = [Word { bits }] }
    applied.add(symbol.name)
  }

  for name, _ in numbers {
    if not applied.has(name) { fail Error { name, problem: :not_marked } }
  }
}
