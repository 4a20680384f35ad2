import ./assembler { assemble }
import ./machine { Machine }

// Boots a suite in which `;` may stand for a line break.
pub fn boot(text: Str) -> Machine { Machine.boot(assemble(text.replace(";", "\n"))) }

pub fn after_label(line: Str, label: Str) -> Str {
  expect line.starts_with(label)
  line[label.size..]
}
