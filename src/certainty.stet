// Narrows what a routine may do to what it's sure to have done when it returns.

import ./analysis { Analysis, Effect }
import ./machine
import ./program { Program }
import ./stages

pub fn sure_effects(program: Program, analysis: Analysis) -> Analysis {
  Analysis {
    effects: analysis.effects.map(each => keep_sure(program, each)),
    roots: analysis.roots,
  }
}

// An effect is sure if its instruction can't be skipped, and could have no other effect.
fn keep_sure(program: Program, effects: [Effect]) -> List<Effect> {
  first = effects.first() else return []
  is_unskippable = stages.unskippable(machine.code_of(program, first.site.function))
  var sure = List<Effect>()
  for choices in effects.chunks_by(effect => effect.site.at) {
    [only] = choices else continue
    is_vague = only.action is :read(:anywhere_in(_)) | :write(:anywhere_in(_))
    if is_unskippable[only.site.at] and not is_vague { sure.push(only) }
  }

  sure
}
