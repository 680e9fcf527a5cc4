// What a path through a function is, and why each one to the end crosses a search's frontier.

part of flow

// Whether a run can go from one position straight to another. The end is at `code.size`.
spec fn leads_to(code: [Instruction], halts: [u32], from: Size, to: Size) -> Bool {
  from < code.size and not halts.any(halt => halt == from) and match code[from] {
    :ret => to == code.size
    :jump(target) => to == target
    :branch(_, _, target) => to == target or to == from + 1
    else => to == from + 1
  }
}

spec fn is_path(code: [Instruction], halts: [u32], path: [Size]) -> Bool {
  path.size > 0
    and path[0] == 0
    and every step in 1..path.size { leads_to(code, halts, path[step - 1], path[step]) }
}

spec fn is_path_to_end(code: [Instruction], halts: [u32], path: [Size]) -> Bool {
  is_path(code, halts, path) and path[path.size - 1] == code.size
}

spec fn is_on_every_path(code: [Instruction], halts: [u32], at: Size) -> Bool {
  every path: List<Size> { path.has(at) or not is_path_to_end(code, halts, path) }
}

spec fn Search.has_seen(self, at: Size) -> Bool { at < @is_seen.size and @is_seen[at] }

spec fn Search.is_at(self, at: Size) -> Bool { @frontier.items().has(at) }

spec fn Search.is_past(self, at: Size) -> Bool { @has_seen(at) and not @is_at(at) }

// The search has seen all that follows each position that it's past, and it isn't past the end.
spec fn Search.cuts_off_end(self, code: [Instruction], halts: [u32]) -> Bool {
  @has_seen(0) and every from: Size {
    if @is_past(from) {
      from != code.size and every to: Size {
        if leads_to(code, halts, from, to) { @has_seen(to) }
      }
    }
  }
}

proof fn paths_cross(code: [Instruction], halts: [u32], search: Search) {
  require search.cuts_off_end(code, halts)
  claim every path: List<Size> {
    if is_path_to_end(code, halts, path) {
      any at in path { search.is_at(at) }
    }
  } by {
    if is_path_to_end(code, halts, path) { stays_seen(code, halts, search, path, path.size - 1) }
  }
}

proof fn stays_seen(code: [Instruction], halts: [u32], search: Search, path: [Size], step: Int) {
  require search.cuts_off_end(code, halts) and is_path(code, halts, path) and 0 <= step < path.size
  claim search.is_past(path[step]) or any at in path { search.is_at(at) }

  if step > 0 { stays_seen(code, halts, search, path, step - 1) }
}
