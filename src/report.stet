// Puts what the tool finds into words.

import ./listing
import ./machine { Site }
import ./program { Program }

// As in "setup+3: load r1, [level]".
pub fn site_text(program: Program, site: Site) -> Text {
  instruction = listing.instruction_text(program, machine.fetch(program, site))
  "{program.symbols[site.function].name}+{site.at}: {instruction}"
}
