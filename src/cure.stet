// Finds tests to leave out of an order so that its victim passes. No test is in an order twice.
//
// It starts from a base: some of the earlier tests, after which the victim passes. The others are
// added to it from first to last, and each one that would fail the victim is set aside as a
// suspect. So each suspect has an order in which it alone makes the difference. A later test may
// undo what a suspect did, so the suspects are then shrunk to those that have to stay out.
import ./machine { Machine }
import ./shadow { Shadow, Trace }
import ./shrink { shrink_set }
import ./suite { TestId }

// Returns the shortest start of the order after which the victim passes, which may be empty.
pub fn passing_start(machine: Machine, earlier: [TestId], victim: TestId) -> [TestId]? {
  claim if machine.passes_after([], victim) { result is not none }

  var shadow = machine.fresh(), attempt = machine.probe(shadow, victim)
  if attempt.outcome is :passed { return earlier[..0] }
  for at, test in earlier {
    written = machine.run(edit shadow, test).trace
    if not changes_a_read(written, attempt.trace) { continue }
    attempt = machine.probe(shadow, victim)
    if attempt.outcome is :passed { return earlier[..at + 1] }
  }

  none
}

fn changes_a_read(written: Trace, seen: Trace) -> Bool {
  written.touches.any((address, touch) => {
    touch.after != touch.before and seen.has_read(address)
  })
}

// Returns what's still to come of the base once these tests have run.
fn base_after(base: [TestId], tests: [TestId]) -> [TestId] {
  var done = 0
  for test in tests {
    if base.get(done) == test { done += 1 }
  }

  base[done..]
}

// `shadow` is what the tests that have been kept so far leave behind.
type Sieve { machine: read Machine, victim: TestId, shadow: Shadow, suspects: Set<TestId> = Set() }

// Keeps the tests if the victim passes after them and the rest of the base, or else tries each
// half. `base` is what was still to come before them.
fn Sieve.sift(edit self, tests: [TestId], base: [TestId]) {
  if @passes_after(tests + base_after(base, tests)) {
    for test in tests { _ = @machine.run(edit @shadow, test) }
  } else if tests is [only] {
    @suspects.add(only)
  } else {
    if tests.is_empty() { panic("the victim passes after the base") }
    (first, second) = (tests[..tests.size / 2], tests[tests.size / 2..])
    @sift(first, base)
    @sift(second, base_after(base, first))
  }
}

fn Sieve.passes_after(self, tests: [TestId]) -> Bool {
  var shadow = copy @shadow
  for test in tests { _ = @machine.run(edit shadow, test) }
  @machine.passes(shadow, @victim)
}

pub type Cure {
  pub readonly tests: List<TestId>,  // These are in the given order.
  earlier: [TestId],
  base: Set<TestId>,
  suspects: Set<TestId>,
}

// Whether the victim passes without the cure's tests, and fails if any one of them is put back.
pub spec fn is_cure(machine: Machine, earlier: [TestId], cure: [TestId], victim: TestId) -> Bool {
  machine.passes_after(remaining(earlier, cure), victim) and every at in 0..cure.size {
    not machine.passes_after(remaining(earlier, cure.without(at)), victim)
  }
}

spec fn remaining(earlier: [TestId], cure: [TestId]) -> [TestId] {
  earlier.filter(test => not cure.has(test))
}

// The base has to be drawn from the earlier tests, and the victim has to pass after it.
pub fn Cure.new(machine: Machine, earlier: [TestId], base: [TestId], victim: TestId) -> Cure {
  claim is_cure(machine, earlier, result.tests, victim)

  var sieve = Sieve { machine, victim, shadow: machine.fresh() }
  sieve.sift(earlier, base)
  tests = shrink_set(
    sieve.suspects.keys(),
    left_out => passes_without(machine, earlier, left_out, victim),
  )
  if not passes_without(machine, earlier, tests, victim) { panic("a run is repeatable") }
  Cure { tests, earlier, base: Set.of(base), suspects: take sieve.suspects }
}

fn passes_without(machine: Machine, earlier: [TestId], left_out: [TestId], victim: TestId) -> Bool {
  claim result == machine.passes_after(remaining(earlier, left_out), victim)

  unwanted = Set.of(left_out)
  machine.passes(machine.after(earlier.filter(test => not unwanted.has(test))), victim)
}

// Returns earlier tests after which the victim fails, but passes without this test of the cure.
// Only tests of the base come after that one.
pub fn Cure.evidence_against(self, polluter: TestId) -> List<TestId> {
  at = @earlier.find(polluter) else panic("a cure has only earlier tests")
  before = @earlier[..at].filter(test => not @suspects.has(test))
  before + [polluter] + @earlier[at + 1..].filter(test => @base.has(test))
}
