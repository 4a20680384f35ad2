import ./assembler { assemble }
import ./machine { Machine }

// Boots a suite in which `;` may stand for a line break.
pub fn boot(text: Str) -> Machine { Machine.boot(assemble(text.replace(";", "\n"))) }
