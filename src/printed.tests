// Takes apart what `find` and `explain` print, and expects it to be laid out exactly as it should.
import ./helpers { after_label }
import ./reference { words_of }

// A report on one victim. `text` is all of it, and the rest are its lines without their labels.
pub data PrintedReport {
  text: Text,
  heading: Text,
  variable: Text,
  via: List<Text>,
  order: List<Text>,
  outcome: Text,
  control: List<Text>,
  control_outcome: Text,
}

pub fn PrintedReport.parse(text: Str) -> PrintedReport {
  lines = text.lines()
  [heading, variable, .., order, outcome, control, control_outcome] =
    lines else panic("a report has at least six lines")
  PrintedReport {
    text,
    heading: after_label(heading, "confirmed: "),
    variable: after_label(variable, "  variable: "),
    via: lines[2..lines.size - 4].map(line => copy after_label(line, "  via:      ")),
    order: names_after(order, "  order:    "),
    outcome: after_label(outcome, "            -> "),
    control: names_after(control, "  control:  "),
    control_outcome: after_label(control_outcome, "            -> "),
  }
}

pub fn names_after(line: Str, label: Str) -> List<Text> {
  names = words_of(after_label(line, label))
  expect line == "{label}{names.join(" ")}"
  names
}

// Splits the output at its blank lines. No part ends with a line break.
pub fn paragraphs_of(output: Str) -> List<Text> {
  expect output.ends_with("\n")
  output[..output.size - 1].split_text("\n\n").map(paragraph => copy paragraph)
}

// What `find` prints without --grouped. `ending` has the remarks and the summary, as whole lines.
pub data PrintedFindings { reports: List<PrintedReport>, ending: Text }

pub fn PrintedFindings.parse(output: Str) -> PrintedFindings {
  var paragraphs = paragraphs_of(output)
  ending = paragraphs.pop() else panic("a split has at least one part")
  reports = paragraphs.map(paragraph => PrintedReport.parse(paragraph))
  PrintedFindings { reports, ending: "{ending}\n" }
}
