// Explains why a victim fails after the tests that really ran before it. None of them is repeated.
import parallel
import ./cure { Cure, is_cure, passing_start }
import ./dependency { Trial, reproduces, run_trial }
import ./finder { find_for }
import ./link { Link, find_link }
import ./machine { Machine }
import ./processor { Outcome }
import ./shrink { shrink_order }
import ./suite { TestId }
import ./verdict { Verdict, is_true_of }

// The report on one test of a cure. `via` has a link for each of the control's other tests.
//
// This isn't a Dependency, as other things are true of it. Its order keeps the user's sequence, so
// tests may run between the polluter and the victim, and one of those may be the leak's reader. The
// victim always fails in it, and needn't pass alone. So each shape has claims of its own.
pub data Pollution {
  polluter: TestId,
  polluted: Trial,
  control: Trial,
  cause: Link,
  via: List<Link>,
}

pub type Diagnosis =
  | healthy
  | cured(List<Pollution>)  // The cure is to leave out these polluters.
  | uncured(Verdict)

pub data Explanation { outcome: Outcome, diagnosis: Diagnosis }

pub fn explain(machine: Machine, earlier: [TestId], victim: TestId) -> Explanation {
  claim result.outcome == machine.run_after(earlier, victim).outcome
  claim (result.diagnosis is :healthy) == machine.passes_after(earlier, victim)
  claim is_sound(machine, earlier, victim, result.diagnosis)

  outcome = machine.probe(machine.after(earlier), victim).outcome
  if outcome is :passed { return Explanation { outcome, diagnosis: :healthy } }
  Explanation { outcome, diagnosis: diagnose(machine, earlier, victim) }
}

spec fn is_sound(
  machine: Machine,
  earlier: [TestId],
  victim: TestId,
  diagnosis: Diagnosis,
) -> Bool {
  match diagnosis {
    :healthy => true
    :cured(reports) => is_cure(machine, earlier, reports.map(report => report.polluter), victim)
      and every report in reports { holds(machine, victim, report) }
    :uncured(verdict) => is_true_of(machine, victim, verdict) and verdict.alone is not :passed
  }
}

spec fn holds(machine: Machine, victim: TestId, report: Pollution) -> Bool {
  opaque

  is_confirmed(machine, victim, report)
    and needs_each_test(machine, victim, report)
    and needs_each_stretch(machine, victim, report)
    and has_true_links(machine, report)
}

spec fn is_confirmed(machine: Machine, victim: TestId, report: Pollution) -> Bool {
  Pollution { polluter, polluted, control, .. } = report
  reproduces(machine, polluted)
    and reproduces(machine, control)
    and polluted.outcome is not :passed
    and control.outcome is :passed
    and polluted.order.last() == victim
    and control.order == omit(polluted.order[..polluted.order.size - 1], polluter) + [victim]
}

// Whether, once any one test is left out, the order passes or its control fails.
spec fn needs_each_test(machine: Machine, victim: TestId, report: Pollution) -> Bool {
  Pollution { polluter, polluted, .. } = report
  every at in 0..polluted.order.size - 1 {
    rest = polluted.order[..polluted.order.size - 1].without(at)
    machine.passes_after(rest, victim) or not machine.passes_after(omit(rest, polluter), victim)
  }
}

// Whether the same goes for any stretch of tests that ends just before the polluter.
spec fn needs_each_stretch(machine: Machine, victim: TestId, report: Pollution) -> Bool {
  Pollution { polluter, polluted, .. } = report
  earlier = polluted.order[..polluted.order.size - 1]
  at = earlier.find(polluter) else return false
  every kept in 0..at {
    rest = earlier[..kept] + earlier[at..]
    machine.passes_after(rest, victim) or not machine.passes_after(omit(rest, polluter), victim)
  }
}

spec fn has_true_links(machine: Machine, report: Pollution) -> Bool {
  Pollution { polluter, polluted, control, cause, via } = report
  cause.writer == polluter
    and (cause.is_true_in(machine, polluted.order) or cause.is_true_in(machine, control.order))
    and via.size == control.order.size - 1
    and every at, link in via {
      link.writer == control.order[at]
        and (link.is_true_in(machine, polluted.order) or link.is_true_in(machine, control.order))
    }
}

spec fn omit(tests: [TestId], polluter: TestId) -> [TestId] {
  tests.filter(test => test != polluter)
}

fn diagnose(machine: Machine, earlier: [TestId], victim: TestId) -> Diagnosis {
  claim result is not :healthy and is_sound(machine, earlier, victim, result)

  if passing_start(machine, earlier, victim) is some(start) {
    return :cured(pollutions(machine, earlier, start, victim))
  }

  // The victim fails alone, so each of its dependencies is an order that it needs.
  verdict = find_for(machine, victim)
  positions = Map.of_pairs(List.filled_by(earlier.size, at => (earlier[at], at)))
  for dependency in verdict.dependencies {
    needed = dependency.polluted.order.filter(test => test != victim)
    ran_at = needed.filter_map(test => positions.get(test))
    if ran_at.size == needed.size and ran_at.is_sorted() {
      return :cured(pollutions(machine, earlier, needed, victim))
    }
  }

  :uncured(verdict)
}

fn pollutions(
  machine: Machine,
  earlier: [TestId],
  base: [TestId],
  victim: TestId,
) -> List<Pollution> {
  claim is_cure(machine, earlier, result.map(report => report.polluter), victim)
  claim every report in result { holds(machine, victim, report) }

  cure = Cure.new(machine, earlier, base, victim)
  parallel.map(cure.tests, polluter => {
    pollution_by(machine, cure.evidence_against(polluter), polluter, victim)
  })
}

// Whether the victim fails after these tests, but passes if the polluter is left out.
fn shows_pollution(machine: Machine, earlier: [TestId], polluter: TestId, victim: TestId) -> Bool {
  claim result
    == (not machine.passes_after(earlier, victim)
      and machine.passes_after(omit(earlier, polluter), victim))

  earlier.has(polluter)
    and not machine.passes(machine.after(earlier), victim)
    and machine.passes(machine.after(earlier.filter(test => test != polluter)), victim)
}

// Shrinks the evidence to a short order, confirms it, and links each of its tests to the failure.
fn pollution_by(
  machine: Machine,
  take evidence: List<TestId>,
  polluter: TestId,
  victim: TestId,
) -> Pollution {
  claim result.polluter == polluter and holds(machine, victim, result)

  // Shrinking is slower, and could stop at two tests that only undo each other.
  if shows_pollution(machine, [polluter], polluter, victim) { evidence = [polluter] }
  earlier = shrink_order(
    evidence,
    order => order.find(polluter) else panic("the polluter is needed"),
    order => shows_pollution(machine, order, polluter, victim),
  ).tests

  spec needed = earlier
  others = earlier.filter(test => test != polluter)
  polluted = run_trial(machine, earlier + [victim])
  control = run_trial(machine, others + [victim])
  if polluted.outcome is :passed or control.outcome is not :passed { panic("a run is repeatable") }

  prove polluted.order[..polluted.order.size - 1] == needed
  cause = find_link(machine, polluted.order, control.order, polluter)
  via = others.map(test => find_link(machine, polluted.order, control.order, test))
  Pollution { polluter, polluted, control, cause, via }
}
