// Explains why a victim fails after the tests that really ran before it. None of them is repeated.
import parallel
import ./cure { Cure, passing_start }
import ./dependency { Trial, run_trial }
import ./finder { Verdict, find_for }
import ./link { Link, find_link }
import ./machine { Machine }
import ./processor { Outcome }
import ./shrink { shrink }
import ./suite { TestId }

// The report on one test of a cure. `via` has a link for each of the control's other tests.
pub data Pollution {
  polluter: TestId,
  polluted: Trial,
  control: Trial,
  cause: Link,
  via: List<Link>,
}

pub type Diagnosis =
  | healthy
  | cured(List<Pollution>)  // The cure is to leave out these polluters.
  | uncured(Verdict)

pub data Explanation { outcome: Outcome, diagnosis: Diagnosis }

pub fn explain(machine: Machine, earlier: [TestId], victim: TestId) -> Explanation {
  outcome = machine.probe(machine.after(earlier), victim).outcome
  if outcome is :passed { return Explanation { outcome, diagnosis: :healthy } }
  Explanation { outcome, diagnosis: diagnose(machine, earlier, victim) }
}

fn diagnose(machine: Machine, earlier: [TestId], victim: TestId) -> Diagnosis {
  if passing_start(machine, earlier, victim) is some(start) {
    return :cured(pollutions(machine, earlier, start, victim))
  }

  // The victim fails alone, so each of its dependencies is an order that it needs.
  verdict = find_for(machine, victim)
  positions = Map.of_pairs(List.filled_by(earlier.size, at => (earlier[at], at)))
  for dependency in verdict.dependencies {
    needed = dependency.polluted.order.filter(test => test != victim)
    ran_at = needed.filter_map(test => positions.get(test))
    if ran_at.size == needed.size and ran_at.is_sorted() {
      return :cured(pollutions(machine, earlier, needed, victim))
    }
  }

  :uncured(verdict)
}

fn pollutions(
  machine: Machine,
  earlier: [TestId],
  base: [TestId],
  victim: TestId,
) -> List<Pollution> {
  cure = Cure.new(machine, earlier, base, victim)
  parallel.map(cure.tests, polluter => {
    shrink_and_confirm(machine, cure.evidence_against(polluter), polluter, victim)
  })
}

// Whether the victim fails after these tests, but passes if the polluter is left out.
fn shows_pollution(machine: Machine, earlier: [TestId], polluter: TestId, victim: TestId) -> Bool {
  earlier.has(polluter)
    and not machine.passes(machine.after(earlier), victim)
    and machine.passes(machine.after(earlier.filter(test => test != polluter)), victim)
}

fn shrink_and_confirm(
  machine: Machine,
  take evidence: List<TestId>,
  polluter: TestId,
  victim: TestId,
) -> Pollution {
  // Shrinking is slower, and could stop at two tests that only undo each other.
  if shows_pollution(machine, [polluter], polluter, victim) { evidence = [polluter] }
  var uncounted = 0
  earlier =
    shrink(evidence, edit uncounted, order => { shows_pollution(machine, order, polluter, victim) })

  others = earlier.filter(test => test != polluter)
  polluted = run_trial(machine, earlier + [victim])
  control = run_trial(machine, others + [victim])
  if polluted.outcome is :passed or control.outcome is not :passed { panic("a run is repeatable") }

  cause = find_link(machine, polluted.order, control.order, polluter)
  via = others.map(test => find_link(machine, polluted.order, control.order, test))
  Pollution { polluter, polluted, control, cause, via }
}
