// These tests compare what's printed for random suites with what the reference machine does.
import random
import ./finder { find }
import ./helpers { after_label, boot }
import ./printed { PrintedFindings, PrintedReport }
import ./random_suites { random_suite, relay_suite, wrapping_suite }
import ./reference { Change, Reference, Role }

// Runs a random order, in which tests may repeat, and returns its lines once they've been checked.
fn check_run(seed: u64) -> List<Text> {
  text = random_suite(seed)
  (machine, reference) = (boot(text), Reference.new(text))
  var rng = random.new(~seed)
  order: List<TestId> = List.filled_by(8, _ => rng.below(reference.tests.size))
  outcomes = machine.outcomes(order)
  printed = List.filled_by(order.size, at => outcome_text(machine, order[at], outcomes[at]))

  names = order.map(test => reference.tests[test])
  for at, line in printed { expect line == reference.outcome(names[..at + 1]) }
  printed
}

test "each test of an order ends as it does on the reference, at the same line" (seed: u64) {
  _ = check_run(seed)
}

test "outcomes agree on enough orders to meet every fault many times" {
  set_time_limit(120s)
  var printed = List<Text>()
  for seed in 0..2000 { printed.append(check_run(u64(seed))) }
  endings: List<Text> = [
    "passes", "is false", "pointer@", "has been freed", "is outside", "isn't a pointer",
    "used as a number", "can't have", "by zero", "stack is empty", "out of steps",
  ]

  expect endings.filter(ending => printed.count(line => line.contains(ending)) < 50) == []
}

// A report as it was read back from the output, with all the changes that it might have named.
data Report { victim: Text, order: List<Text>, variable: Text, role: Role, changes: List<Change> }

fn check_report(reference: Reference, report: PrintedReport) -> Report {
  PrintedReport { order, variable, .. } = report
  expect report.via.is_empty()
  (polluter, victim) = (order[order.size - 2], order[order.size - 1])
  control = order.filter(test => test != polluter)
  expect Set.of(order).size == order.size
  expect report.outcome == reference.outcome(order)
  expect report.control == control
  expect report.control_outcome == reference.outcome(control)

  passes = reference.passes(order)
  expect report.heading
    == if passes { "{victim} needs {polluter}" } else { "{polluter} pollutes {victim}" }
  expect reference.passes([victim]) != passes
  for dropped in order[..order.size - 1] {
    expect reference.passes(order.filter(test => test != dropped)) != passes
  }

  for kept in 0..order.size - 2 {
    expect reference.passes(order[..kept] + [polluter, victim]) != passes
  }

  changes = reference.changes(order)
  role = changes.first_where(change => change.description == variable)?.role else :bystander
  expect role != :bystander and changes.all(change => Int(change.role) <= Int(role))
  Report { victim, order, variable, role, changes }
}

// Returns the first run of all the others that changes the victim's result, unless it's passed
// over.
fn run_that_shows_last(reference: Reference, victim: Text) -> List<Text>? {
  alone = reference.passes([victim])
  if reference.passes([victim, victim]) != alone { return none }
  for whole in [reference.tests, reference.tests.reversed()] {
    if reference.passes(whole + [victim]) == alone { continue }
    moved = whole.filter(test => test != victim) + [victim]
    if reference.passes(moved) != alone { return moved }
  }

  none
}

// Returns how many of the victims only show when they're tried last.
fn check_none_is_missed(reference: Reference, reports: [Report]) -> Int {
  tests = reference.tests
  var found_last = 0
  expect reports.map(report => tests.find(report.victim) else -1).is_sorted()
  for at, victim in tests {
    alone = reference.passes([victim])
    orders = reports.filter(report => report.victim == victim).map(report => report.order)
    expect orders.filter(order => order.size == 2).map(order => order[0])
      == tests.filter(test => test != victim and reference.passes([test, victim]) != alone)

    // Each direction that changes the result accounts for at most one longer order.
    directions =
      [tests[..at + 1], tests[at..].reversed()].count(order => reference.passes(order) != alone)
    if directions > 0 or orders.any(order => order.size == 2) {
      expect orders.count(order => order.size > 2) <= directions and not orders.is_empty()
    } else if run_that_shows_last(reference, victim) is some(run) {
      expect orders.size == 1 and orders[0] == run.filter(test => orders[0].has(test))
      found_last += 1
    } else {
      expect orders.is_empty()
    }

    expect Set.of(orders.map(order => order[order.size - 2])).size == orders.size
  }

  found_last
}

// Returns the lines that should come between the reports and the summary.
fn expected_remarks(reference: Reference, reports: [Report]) -> List<Text> {
  tests = reference.tests
  var remarks = List<Text>()
  for at, test in tests {
    if reports.any(report => report.victim == test) { continue }
    leftover = reference.first_leftover(tests[..at + 1])
      else reference.first_leftover(tests[at..].reversed())
    if leftover is some(description) { remarks.push("unconfirmed: {description}") }
    if not reference.passes([test]) { remarks.push("alone: {reference.outcome([test])}") }
  }

  remarks
}

data Findings { reports: List<Report>, remarks: List<Text>, found_last: Int }

// Searches a suite, and returns what's printed once it has been checked.
fn check_find(text: Str) -> Findings {
  (machine, reference) = (boot(text), Reference.new(text))
  verdicts = find(machine)
  output = findings_text(machine, verdicts, [], true)
  printed = PrintedFindings.parse(output)
  reports = printed.reports.map(report => check_report(reference, report))
  found_last = check_none_is_missed(reference, reports)

  remarks = expected_remarks(reference, reports)
  summary = after_label(printed.ending, remarks.map(remark => "{remark}\n").join(""))
  expect summary.lines().size == 1 and summary.starts_with("{reference.tests.size} tests, ")
  expect summary.ends_with(" {reports.size.with_noun("dependency", "dependencies")} confirmed\n")
  expect findings_text(machine, verdicts, [], false).lines()
    == output.lines().filter(line => not line.starts_with("unconfirmed: "))
  Findings { reports, remarks, found_last }
}

test "every line that find prints is true of the reference, and no victim is missed" (seed: u64) {
  _ = check_find(random_suite(seed))
}

test "findings agree on enough suites to meet every kind many times" {
  set_time_limit(120s)
  all = List.filled_by(3000, seed => check_find(random_suite(u64(seed))))
  reports = all.flat_map(findings => findings.reports)
  expect reports.count(report => report.order.size > 2) >= 100
  expect reports.count(report => report.order.size > 3) >= 10
  expect all.sum(findings => findings.found_last) >= 10
  expect reports.count(report => report.variable.contains("][")) >= 100
  expect reports.count(report => report.variable.contains("freed")) >= 100
  expect reports.count(report => report.variable.contains("pointer@")) >= 100

  // Naming the first change that the victim read would be wrong for these, and so would the last.
  expect reports.count(report => report.changes[0].role != report.role) >= 100
  expect reports.count(report => report.changes.last()?.role != report.role) >= 100
  for role in [Role.tips, Role.causes, Role.cures] {
    expect reports.count(report => report.role == role) >= 25
  }

  remarks = all.flat_map(findings => findings.remarks)
  for part in ["alone: ", "reads a at", "][", "reads the block at"] {
    expect remarks.count(remark => remark.contains(part)) >= 100
  }
}

test "findings agree on suites where many victims only show when they're tried last" {
  set_time_limit(120s)
  all = List.filled_by(3000, seed => check_find(relay_suite(u64(seed))))
  expect all.sum(findings => findings.found_last) >= 200
}

test "findings agree on suites whose counters wrap, where whole stretches are needless" {
  set_time_limit(120s)
  all = List.filled_by(300, seed => check_find(wrapping_suite(u64(seed))))
  expect all.sum(findings => findings.reports.count(report => report.order.size > 3)) >= 100
}
