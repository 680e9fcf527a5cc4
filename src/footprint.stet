// All that one startup routine may read and write, and the calls by which it gets there.

import ./analysis { Analysis, ContextId }
import ./machine { Site }
import ./places { Place }
import ./program { Program }
import ./spans { ByteSet }
import ./word { SymbolId }

// A startup routine's position in link order.
pub type Routine = u32

// An instruction, and the position in `Footprint.calls` of the call that led to its function.
pub type Step { site: Site, caller: u32? }

pub data Touch { place: Place, step: Step }

pub type Footprint {
  pub readonly reads: Map<SymbolId, Step> = Map(),  // one read of each global
  pub readonly loads: List<Touch> = [],
  pub readonly writes: List<Touch> = [],
  calls: List<Step> = [],
  sole_targets: List<Place> = [],  // of the stores that can go to just one global
}

pub fn Footprint.new(analysis: Analysis, routine: Routine) -> Footprint {
  Footprint.of_context(analysis, analysis.roots[routine])
}

// The search is breadth first, so each step is reached by as few calls as possible.
pub fn Footprint.of_context(analysis: Analysis, root: ContextId) -> Footprint {
  var footprint = Footprint {}, seen = Set.of([root]), queue = Deque<(ContextId, u32?)>()
  queue.push_back((root, none))
  while queue.pop_front() is some((context, caller)) {
    for choices in analysis.effects[context].chunks_by(effect => effect.site.at) {
      if choices is [only] and only.action is :write(place) { footprint.sole_targets.push(place) }
    }

    for effect in analysis.effects[context] {
      step = Step { site: effect.site, caller }
      match effect.action {
        :read(place) => {
          _ = footprint.reads.get_or_insert(place.global(), step)
          footprint.loads.push(Touch { place, step })
        }
        :write(place) => footprint.writes.push(Touch { place, step })
        :call(callee) => if seen.add(callee) {
          queue.push_back((callee, u32(footprint.calls.size)))
          footprint.calls.push(step)
        }
      }
    }
  }

  footprint
}

// In the globals that it may write, the bytes that it may load and has no store to. A store that
// may go to several globals is left out.
pub fn Footprint.only_read(self, program: Program) -> ByteSet {
  written = Set.of(@writes.map(write => write.place.global()))
  loads = @loads.filter(load => written.has(load.place.global()))
  loaded = ByteSet.of(loads.map(load => spans.around(program, load.place)))
  loaded.without(ByteSet.of(@sole_targets.map(place => spans.around(program, place))))
}

// The calls that lead from the routine to a step, and then the step's own instruction.
pub fn Footprint.path_to(self, last: Step) -> List<Site> {
  var path: List<Site> = [last.site], step = last
  while step.caller is some(caller) {
    step = @calls[caller]
    path.push(step.site)
  }

  path.reversed()
}
