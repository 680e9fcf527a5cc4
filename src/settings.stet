// Marks the globals that each run of an image may start with a number of its own.

import ./program { Program }

pub data Error { name: Text, problem: Problem }

pub table Problem | message: Str {
  unsuitable      | "isn't a public data global of one word that holds a number"
}

Error is Shown {
  fn text(self) -> Text { "'{@name}' {@problem.message}" }
}

pub fn mark(edit program: Program, names: [Text]) {
  var marked = Set<Text>()
  wanted = Set.of(names)
  for edit symbol in program.symbols {
    if not (symbol.can_be_setting() and wanted.has(symbol.name)) { continue }
    if edit symbol.definition is :global(global) { global.is_setting = true }
    marked.add(symbol.name)
  }

  for name in names {
    if not marked.has(name) { fail Error { name, problem: :unsuitable } }
  }
}
