// Lays out all that `find` and `explain` print.
import ./dependency { Dependency, Trial }
import ./explainer { Explanation, Pollution }
import ./group { Group, keeps_own_report, merged_pairs }
import ./link { Link }
import ./machine { Machine }
import ./phrases { leak_text, outcome_text, variable_text }
import ./processor { Outcome }
import ./suite { TestId }
import ./verdict { LeftoverRead, Verdict }

fn add_order(edit output: Text, machine: Machine, label: Str, order: [TestId]) {
  output.add("  {label.pad_end(10)}{order.map(test => machine.name(test)).join(" ")}\n")
}

fn add_outcome(edit output: Text, machine: Machine, victim: TestId, outcome: Outcome) {
  output.add("            -> {outcome_text(machine, victim, outcome)}\n")
}

fn add_trial(edit output: Text, machine: Machine, label: Str, victim: TestId, trial: Trial) {
  add_order(edit output, machine, label, trial.order)
  add_outcome(edit output, machine, victim, trial.outcome)
}

fn link_text(machine: Machine, victim: TestId, link: Link) -> Text {
  text = leak_text(machine, link.leak)
  if link.reader == victim { text } else { "{text} by {machine.name(link.reader)}" }
}

// A report on one victim, from either command. The polluter is the writer of `cause`.
fn add_report(
  edit output: Text,
  machine: Machine,
  victim: TestId,
  cause: Link,
  via: [Link],
  polluted: Trial,
  control: Trial,
) {
  if polluted.outcome is :passed {
    output.add("confirmed: {machine.name(victim)} needs {machine.name(cause.writer)}\n")
  } else {
    output.add("confirmed: {machine.name(cause.writer)} pollutes {machine.name(victim)}\n")
  }

  output.add("  variable: {link_text(machine, victim, cause)}\n")
  for link in via {
    output.add("  via:      {machine.name(link.writer)}: {link_text(machine, victim, link)}\n")
  }

  add_trial(edit output, machine, "order:", victim, polluted)
  add_trial(edit output, machine, "control:", victim, control)
}

fn add_dependency(edit output: Text, machine: Machine, dependency: Dependency) {
  Dependency { polluter, victim, polluted, control, leak } = dependency
  cause = Link { writer: polluter, reader: victim, leak }
  add_report(edit output, machine, victim, cause, [], polluted, control)
}

fn add_group(edit output: Text, machine: Machine, group: Group) {
  (polluter, victims) = (machine.name(group.polluter), group.victims())
  output.add("confirmed: {polluter} pollutes {victims.size.with_noun("test")}\n")
  for member in group.members {
    if member.leak is some(leak) {
      output.add("  variable: {leak_text(machine, leak)} by {machine.name(member.victim)}\n")
    }
  }

  add_order(edit output, machine, "order:", [group.polluter] + victims)
  for member in group.members {
    add_outcome(edit output, machine, member.victim, member.outcome)
  }

  add_order(edit output, machine, "control:", victims)
  for victim in victims { add_outcome(edit output, machine, victim, :passed) }
}

fn alone_line(machine: Machine, test: TestId, verdict: Verdict) -> Text {
  "alone: {outcome_text(machine, test, verdict.alone)}\n"
}

fn leftover_text(machine: Machine, reader: TestId, leftover: LeftoverRead) -> Text {
  name = variable_text(machine, leftover.variable)
  source = machine.name(leftover.changed_by)
  "{machine.name(reader)} reads {name} at line {leftover.line}, left changed by {source}"
}

pub fn findings_text(
  machine: Machine,
  verdicts: [Verdict],
  groups: [Group],
  lists_unconfirmed: Bool,
) -> Text {
  var output = ""
  for group in groups {
    add_group(edit output, machine, group)
    output.add("\n")
  }

  merged = merged_pairs(groups)
  for verdict in verdicts {
    for dependency in verdict.dependencies {
      if not keeps_own_report(dependency, merged) { continue }
      add_dependency(edit output, machine, dependency)
      output.add("\n")
    }
  }

  for test, verdict in verdicts {
    if lists_unconfirmed and verdict.unconfirmed is some(leftover) {
      output.add("unconfirmed: {leftover_text(machine, test, leftover)}\n")
    }

    if verdict.dependencies.is_empty() and verdict.alone is not :passed {
      output.add(alone_line(machine, test, verdict))
    }
  }

  tried = verdicts.sum(verdict => verdict.orders_tried).with_noun("suggested order")
  confirmed = verdicts.sum(verdict => verdict.dependencies.size)
  output.add("{verdicts.size.with_noun("test")}, {tried} tried, ")
  output.add("{confirmed.with_noun("dependency", "dependencies")} confirmed\n")
  output
}

pub fn explanation_text(machine: Machine, victim: TestId, explanation: Explanation) -> Text {
  var output = "{outcome_text(machine, victim, explanation.outcome)}\n"
  match explanation.diagnosis {
    :healthy => {}
    :cured(pollutions) => {
      for pollution in pollutions {
        Pollution { cause, via, polluted, control, .. } = pollution
        output.add("\n")
        add_report(edit output, machine, victim, cause, via, polluted, control)
      }

      cure = pollutions.map(pollution => machine.name(pollution.polluter))
      output.add("\ncure: leave out {cure.join(" ")}\n")
    }
    :uncured(verdict) => {
      for dependency in verdict.dependencies {
        output.add("\n")
        add_dependency(edit output, machine, dependency)
      }

      if verdict.dependencies.is_empty() { output.add("\n{alone_line(machine, victim, verdict)}") }
    }
  }

  output
}
