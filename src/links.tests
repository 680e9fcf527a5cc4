// Takes the steps of a link, for the tests that look at what one of them finds.

import ./analysis { Analysis }
import ./dependencies { Dependencies }
import ./footprint { Routine }
import ./linker { Linked }
import ./order_file { Rules }
import ./report { Reporter }
import ./schedule

// There's no order if there's a cycle.
pub data Link { linked: read Linked, effects: Analysis, needs: Dependencies, order: List<Routine>? }

pub fn Link.new(linked: Linked, rules: Rules = Rules {}) -> Link {
  effects = analysis.analyze(linked.program)
  needs = dependencies.find(linked, effects, rules)
  order = schedule.order(linked.program.startup.size, needs.barriers()) catch _ {
    return Link { linked, effects, needs, order: none }
  }

  Link { linked, effects, needs, order }
}

pub fn Link.reporter(self) -> Reporter {
  Reporter { linked: @linked, analysis: @effects, dependencies: @needs }
}

pub fn name_of(linked: Linked, routine: Routine) -> Text {
  linked.program.symbols[linked.program.startup[routine]].name
}
