// Drops the waits on a ring that a `trusts` line covers, and has the image check those promises.

import ./footprint { Routine }
import ./order_file { Citation, Rules }
import ./program { Checks, Program, Promise, Span }
import ./routine_lists { split }
import ./schedule { Barrier, Wait, is_real }
import ./spans { ByteSet }
import ./usage { Usage }
import ./word { SymbolId }

// `needless` has the lines that cover no dropped wait.
pub data Applied { kept: List<Barrier>, checks: Checks, needless: List<Citation> }

pub fn apply(
  program: Program,
  usages: [Usage],
  take barriers: List<Barrier>,
  rules: Rules,
) -> Applied {
  Remaining { kept, excused } = drop_waits(program.startup.size, barriers, rules)
  var checks = Checks {}, globals = Set<SymbolId>(), needless = List<Citation>()
  for (reader, global) in excused {
    routine = program.startup[reader]
    checks.promises.push(Promise { entry: routine, routine, global })
    globals.add(global)
  }

  for global in globals.keys().sorted() {
    checks.filled.extend(filled_from_start(program, usages[global]))
  }

  for (truster, global), lines in rules.trusts {
    is_used = if truster is some(routine) {
      excused.has((routine, global))
    } else {
      globals.has(global)
    }

    if not is_used { needless.extend(lines) }
  }

  Applied { kept, checks, needless }
}

// The bytes of a `data` global that no startup routine may write.
fn filled_from_start(program: Program, trusted: Usage) -> List<Span> {
  if program.global(trusted.global).is_blank { return [] }
  if trusted.writes.any(write => write.1 is :anywhere_in(_)) { return [] }
  written = ByteSet.of(trusted.writes.filter_map(write => spans.exactly(program, write.1)))
  written.gaps(spans.around(program, :anywhere_in(trusted.global)))
}

// `excused` has each routine and global for which a wait was dropped.
type Remaining { kept: List<Barrier> = [], excused: Set<(Routine, SymbolId)> = Set() }

fn drop_waits(count: Size, take barriers: List<Barrier>, rules: Rules) -> Remaining {
  // No wait is lost unless it's excused, and none is made up.
  claim every wait: Wait { result.stands_for(old barriers, wait) }
  claim result.is_allowed_by(rules)

  if rules.trusts.is_empty() { return Remaining { kept: barriers } }
  groups = schedule.groups(count, barriers)
  var remaining = Remaining {}
  for index, barrier in barriers {
    remaining.add(barrier, rules, routine => groups[routine] == groups[count + index])
  }

  remaining
}

spec fn Remaining.stands_for(self, barriers: [Barrier], wait: Wait) -> Bool {
  if is_real(barriers, wait) { @accounts_for(wait) } else { not is_real(@kept, wait) }
}

spec fn Remaining.accounts_for(self, wait: Wait) -> Bool {
  is_real(@kept, wait) or (wait.global is some(global) and @excused.has((wait.waiter, global)))
}

spec fn Remaining.is_allowed_by(self, rules: Rules) -> Bool {
  every each in @excused {
    rules.trusts.has((each.0, each.1)) or rules.trusts.has((none, each.1))
  }
}

// A wait is on a ring if both of its routines are on one with its barrier, but an initializer
// doesn't wait for itself.
fn Remaining.add(edit self, barrier: Barrier, rules: Rules, is_on_ring: fn(Routine) -> Bool) {
  claim every wait: Wait {
    if is_real([barrier], wait) or (old self).accounts_for(wait) { @accounts_for(wait) }
  }

  claim every wait: Wait {
    if is_real(@kept, wait) { is_real([barrier], wait) or is_real(old @kept, wait) }
  }

  claim if (old self).is_allowed_by(rules) { @is_allowed_by(rules) }

  global = barrier.global else return @kept.push(barrier)
  (ring_writers, other_writers) = split(barrier.awaited, is_on_ring)
  (freed, held) = split(barrier.waiters, reader => {
    is_on_ring(reader)
      and ring_writers.any(writer => writer != reader)
      and rules.trusts_line(reader, global) is not none
  })

  schedule.add_barrier(edit @kept, global, barrier.awaited, held)
  schedule.add_barrier(edit @kept, global, other_writers, freed)
  for reader in freed { @excused.add((reader, global)) }
}
