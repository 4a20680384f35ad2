// These tests check what explain prints for random orders against the reference machine.
import random
import ./finder { find }
import ./helpers { after_label, boot }
import ./printed { PrintedFindings, PrintedReport, names_after, paragraphs_of }
import ./random_suites { ledger_suite, random_suite, relay_suite, session_suite, wrapping_suite }
import ./reference { Reference }
import ./report { explanation_text, findings_text }

// A suite, the tests that ran before the victim, and what find prints about the victim.
type Case {
  reference: Reference,
  earlier: List<Text>,
  victim: Text,
  needs: List<PrintedReport>,
  alone_lines: List<Text>,
}

// Counts the kinds of answer that have been checked.
type Tally = Map<Text, Int>

fn Case.passes_after(self, tests: [Text]) -> Bool { @reference.passes(tests + [@victim]) }

fn Case.is_in_sequence(self, tests: [Text]) -> Bool {
  tests == @earlier.filter(test => tests.has(test))
}

fn omit(tests: [Text], left_out: [Text]) -> List<Text> {
  tests.filter(test => not left_out.has(test))
}

fn Case.has_cure(self) -> Bool {
  for size in 0..=@earlier.size {
    if @passes_after(@earlier[..size]) { return true }
  }

  @needs.any(report => @is_in_sequence(omit(report.order, [@victim])))
}

fn Case.check_report(self, polluter: Text, report: PrintedReport, edit tally: Tally) {
  order = report.order
  (tests, control) = (order[..order.size - 1], omit(order, [polluter]))
  others = omit(tests, [polluter])
  expect report.heading == "{polluter} pollutes {@victim}"
  expect order.last() == @victim and @is_in_sequence(tests)
  expect report.outcome == @reference.outcome(order)
  expect report.control == control
  expect report.control_outcome == "{@victim} passes"
  expect not @passes_after(tests) and @passes_after(others)
  for test in others {
    expect @passes_after(omit(tests, [test])) or not @passes_after(omit(others, [test]))
  }

  place = tests.find(polluter) else panic("the order has its polluter")
  for kept in 0..place {
    rest = tests[..kept] + tests[place..]
    expect @passes_after(rest) or not @passes_after(omit(rest, [polluter]))
  }

  if tests.last() != polluter {
    expect not @passes_after([])
    tally.increment("early polluter")
  }

  expect report.via.size == others.size
  @check_line(order, control, polluter, report.variable, edit tally)
  for at, test in others {
    @check_line(order, control, test, after_label(report.via[at], "{test}: "), edit tally)
  }
}

fn Case.check_line(self, order: [Text], control: [Text], test: Str, line: Str, edit tally: Tally) {
  clues = @reference.clues(order, control, test)
  deciding = clues.filter(clue => clue.removes_problem)
  faithful = deciding.filter(clue => clue.acts_like_leaving_out)
  best = if not faithful.is_empty() {
    if faithful.size < deciding.size { tally.increment("misleading word") }
    faithful
  } else if not deciding.is_empty() {
    tally.increment("no faithful word")
    deciding
  } else {
    tally.increment("no one word")
    clues
  }

  expect best.map(clue => clue.line).has(line)
  if best.size < clues.size { tally.increment("harmless word") }
  if best.all(clue => clue.is_from_control) { tally.increment("control") }
  for part in [" by ", "freed", "["] {
    if line.contains(part) { tally.increment(part) }
  }
}

fn Case.check(self, output: Str, edit tally: Tally) {
  parts = paragraphs_of(output)
  expect parts[0] == @reference.outcome(@earlier + [@victim])
  if @passes_after(@earlier) {
    expect parts.size == 1
  } else if not @has_cure() {
    expect parts[1..] == @needs.map(report => report.text) + @alone_lines
    tally.increment(if parts[1].starts_with("alone: ") { "alone" } else { "needs" })
  } else {
    cure = names_after(parts[parts.size - 1], "cure: leave out ")
    expect @is_in_sequence(cure) and parts.size == cure.size + 2
    expect @passes_after(omit(@earlier, cure))
    for at, polluter in cure {
      expect not @passes_after(omit(@earlier, omit(cure, [polluter])))
      @check_report(polluter, PrintedReport.parse(parts[at + 1]), edit tally)
    }

    if cure.size > 1 { tally.increment("several polluters") }
  }
}

// Explains each test of a shuffled suite.
fn check_explanations(text: Str, seed: u64, edit tally: Tally) {
  (machine, reference) = (boot(text), Reference.new(text))
  findings = PrintedFindings.parse(findings_text(machine, find(machine), [], false))
  var rng = random.new(~seed), order = machine.all_tests()
  rng.shuffle(edit order)
  for at, victim in order {
    name = reference.tests[victim]
    needs = findings.reports.filter(report => report.heading.starts_with("{name} needs "))
    alone = findings.ending.lines().filter(line => line.starts_with("alone: {name} "))
    earlier = order[..at].map(test => reference.tests[test])
    case = Case {
      reference,
      earlier,
      victim: name,
      needs,
      alone_lines: alone.map(line => copy line),
    }

    explanation = explain(machine, order[..at], victim)
    case.check(explanation_text(machine, victim, explanation), edit tally)
  }
}

test "every line that explain prints is true, and a cure is given just when it's due" (seed: u64) {
  var tally = Tally()
  check_explanations(random_suite(seed), seed, edit tally)
}

test "explanations agree on enough orders to meet every kind many times" {
  set_time_limit(120s)
  var tally = Tally()
  for seed in u64(0)..1500 {
    for text in [random_suite(seed, max_tests: 10), relay_suite(seed), session_suite(seed)] {
      check_explanations(text, seed, edit tally)
    }
  }

  kinds: List<Text> = [
    "alone", "needs", "several polluters", "early polluter", "no one word", "harmless word",
    "control", " by ", "freed", "[",
  ]

  expect kinds.filter(kind => (tally.get(kind) else 0) < 25) == []
}

test "a word that acts like leaving its test out is preferred, among many that don't" {
  set_time_limit(120s)
  var tally = Tally()
  for seed in u64(0)..1500 { check_explanations(ledger_suite(seed), seed, edit tally) }
  kinds: List<Text> = ["misleading word", "no faithful word", "early polluter", "control", "["]
  expect kinds.filter(kind => (tally.get(kind) else 0) < 25) == []
}

test "explanations agree on suites whose counters wrap, where whole stretches are needless" {
  set_time_limit(120s)
  var tally = Tally()
  for seed in u64(0)..500 { check_explanations(wrapping_suite(seed), seed, edit tally) }
  expect tally[" by "] >= 100 and tally["early polluter"] >= 10
}
