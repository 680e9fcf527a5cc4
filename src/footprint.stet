// All that one startup routine may read and write, and the calls by which it gets there.

import ./analysis { Analysis, ContextId }
import ./machine { Site }
import ./places { Place }

// A startup routine's position in link order.
pub type Routine = u32

// An instruction, and the position in `Footprint.calls` of the call that led to its function.
pub type Step { site: Site, caller: u32? }

pub data Touch { place: Place, step: Step }

pub type Footprint {
  pub readonly loads: List<Touch> = [],
  pub readonly writes: List<Touch> = [],
  pub readonly forgets_arguments: Bool = false,  // whether the analysis did, at any of its calls
  calls: List<Step> = [],
}

pub fn Footprint.new(analysis: Analysis, routine: Routine) -> Footprint {
  Footprint.of_context(analysis, analysis.roots[routine])
}

// The search is breadth first, so each step is reached by as few calls as possible.
pub fn Footprint.of_context(analysis: Analysis, root: ContextId) -> Footprint {
  var footprint = Footprint {}, seen = Set.of([root]), queue = Deque<(ContextId, u32?)>()
  queue.push_back((root, none))
  while queue.pop_front() is some((context, caller)) {
    for effect in analysis.effects[context] {
      step = Step { site: effect.site, caller }
      if effect.forgets_arguments { footprint.forgets_arguments = true }
      match effect.action {
        :read(place) => footprint.loads.push(Touch { place, step })
        :write(place) => footprint.writes.push(Touch { place, step })
        :call(callee) => if seen.add(callee) {
          queue.push_back((callee, u32(footprint.calls.size)))
          footprint.calls.push(step)
        }
      }
    }
  }

  footprint
}

// The calls that lead from the routine to a step, and then the step's own instruction.
pub fn Footprint.path_to(self, last: Step) -> List<Site> {
  var path: List<Site> = [last.site], step = last
  while step.caller is some(caller) {
    step = @calls[caller]
    path.push(step.site)
  }

  path.reversed()
}
