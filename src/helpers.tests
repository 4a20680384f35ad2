import ./assembler { assemble }
import ./machine { Machine }

// Boots a suite in which `;` may stand for a line break.
pub fn boot(text: Str) -> Machine { boot_verbatim(text.replace(";", "\n")) }

// For damaged suites, in which a stray `;` has to reach the assembler.
pub fn boot_verbatim(text: Str) -> Machine { Machine.boot(assemble(text)) }

pub fn after_label(line: Str, label: Str) -> Str {
  expect line.starts_with(label)
  line[label.size..]
}
