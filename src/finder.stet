// Searches a whole suite, in three steps that each add to a test's verdict:
// 1. pairs.stet tries the test after each single suspect.
// 2. sweep.stet runs the suite forward and backward.
// 3. last.stet tries the test after all the others.
//
// The steps only propose orders. It takes `confirm`, in dependency.stet, to make a Dependency.
import parallel
import ./last { try_each_last }
import ./machine { Machine }
import ./pairs { Survey, try_pairs }
import ./suite { TestId }
import ./sweep { follow_sweeps, run_sweep }
import ./verdict { Verdict, are_true_from, is_true_of }

// Returns a verdict for each test, in the suite's order.
pub fn find(machine: Machine) -> List<Verdict> {
  claim result.size == machine.suite.tests.size
  claim every victim, verdict in result { is_true_of(machine, victim, verdict) }

  // No victim is missed whose result changes when the whole suite runs forward or backward.
  claim every victim, verdict in result {
    if verdict.dependencies.is_empty() { keeps_result_in_suite(machine, victim) }
  }

  search(machine, 0, machine.suite.tests.size)
}

// Returns the verdict that `find` gives this test, without the cost of searching for the others.
pub fn find_for(machine: Machine, victim: TestId) -> Verdict {
  claim is_true_of(machine, victim, result)

  search(machine, victim, 1)[0]
}

// Returns the verdicts on `count` of the suite's tests, from `first` on.
fn search(machine: Machine, first: TestId, count: Size) -> List<Verdict> {
  require first + count <= machine.suite.tests.size
  claim result.size == count and are_true_from(machine, first, result)
  claim every at, verdict in result {
    if verdict.dependencies.is_empty() { keeps_result_in_suite(machine, first + at) }
  }

  survey = Survey.new(machine)
  by_pairs = parallel.filled_by(count, at => try_pairs(machine, survey, first + at))

  tests = machine.all_tests()
  sweeps = [
    run_sweep(machine, tests, first, by_pairs),
    run_sweep(machine, tests.reversed(), first, by_pairs),
  ]
  var verdicts =
    parallel.filled_by(count, at => follow_sweeps(machine, sweeps, first + at, by_pairs[at]))

  try_each_last(machine, survey, sweeps[0], first, edit verdicts)
  try_each_last(machine, survey, sweeps[1], first, edit verdicts)
  verdicts
}

// Whether the test has the result that it has alone, when the whole suite runs in either direction.
spec fn keeps_result_in_suite(machine: Machine, victim: TestId) -> Bool {
  tests = machine.all_tests()
  passes_alone = machine.passes_after([], victim)
  machine.passes_after(tests[..victim], victim) == passes_alone
    and machine.passes_after(tests.reversed()[..tests.size - 1 - victim], victim) == passes_alone
}
