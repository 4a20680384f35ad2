// Searches a whole suite. The searches propose orders, and only `confirm` makes a Dependency.
import parallel
import ./dependency { Dependency, confirm, has_true_leak, is_confirmed }
import ./machine { Machine }
import ./pairs { Survey }
import ./processor { Outcome }
import ./shrink { shrink_order }
import ./suite { TestId }
import ./sweep { LeftoverRead, Sweep }
import ./timeline { Timeline }

// A timeline takes as long as dozens of whole runs, and keeps each word that each test touches. So
// up to this many tests are tried last without one. The reports are the same either way.
const max_whole_runs = 32

// Histories are shrunk on all cores, but in batches, since each can be as long as the suite.
const max_histories_held = 64

// What was learned about one test.
pub data Verdict {
  alone: Outcome,
  dependencies: List<Dependency> = [],  // This test is the victim of each.
  unconfirmed: LeftoverRead? = none,    // The first leftover that it read, if it's nobody's victim.
  orders_tried: Int = 0,                // NOTES.md says which orders are counted.
}

// Returns a verdict for each test, in the suite's order.
pub fn find(machine: Machine) -> List<Verdict> {
  claim result.size == machine.suite.tests.size
  claim every victim, verdict in result { is_true_of(machine, victim, verdict) }

  // No victim is missed whose result changes when the whole suite runs forward or backward.
  claim every victim, verdict in result {
    if verdict.dependencies.is_empty() { keeps_result_in_suite(machine, victim) }
  }

  search(machine, :all)
}

// Returns the verdict that `find` gives this test, without the cost of searching for the others.
pub fn find_for(machine: Machine, victim: TestId) -> Verdict {
  claim is_true_of(machine, victim, result)

  search(machine, :only(victim))[victim]
}

// The tests whose dependencies are sought.
type Victims = all | only(TestId)

fn Victims.has(self, test: TestId) -> Bool {
  match self {
    :all => true
    :only(victim) => test == victim
  }
}

// Returns a verdict for each test. That of one that isn't sought has just its outcome alone.
fn search(machine: Machine, victims: Victims) -> List<Verdict> {
  claim result.size == machine.suite.tests.size
  claim every victim, verdict in result { is_true_of(machine, victim, verdict) }
  claim every victim, verdict in result {
    if victims.has(victim) and verdict.dependencies.is_empty() {
      keeps_result_in_suite(machine, victim)
    }
  }

  survey = Survey.new(machine)
  tests = machine.all_tests()
  by_pairs = parallel.map(tests, test => {
    if victims.has(test) {
      try_pairs(machine, survey, test)
    } else {
      Verdict { alone: survey.solos[test].outcome }
    }
  })

  sweeps = [run_sweep(machine, tests, by_pairs), run_sweep(machine, tests.reversed(), by_pairs)]
  var verdicts = parallel.map(tests, test => {
    if victims.has(test) {
      follow_sweeps(machine, sweeps, test, by_pairs[test])
    } else {
      by_pairs[test]
    }
  })

  try_each_last(machine, survey, sweeps[0], victims, edit verdicts)
  try_each_last(machine, survey, sweeps[1], victims, edit verdicts)
  verdicts
}

// Whether the test has the result that it has alone, when the whole suite runs in either direction.
spec fn keeps_result_in_suite(machine: Machine, victim: TestId) -> Bool {
  tests = machine.all_tests()
  passes_alone = machine.passes_after([], victim)
  machine.passes_after(tests[..victim], victim) == passes_alone
    and machine.passes_after(tests.reversed()[..tests.size - 1 - victim], victim) == passes_alone
}

pub spec fn is_true_of(machine: Machine, victim: TestId, verdict: Verdict) -> Bool {
  verdict.alone == machine.run_after([], victim).outcome
    and (verdict.dependencies.is_empty() or verdict.unconfirmed is none)
    and all_hold(machine, victim, verdict.dependencies)
}

// Whether the later verdicts are true, and no victim has lost its reports.
spec fn adds_true_reports(machine: Machine, earlier: [Verdict], later: [Verdict]) -> Bool {
  later.size == earlier.size and every victim, verdict in later {
    is_true_of(machine, victim, verdict)
      and (earlier[victim].dependencies.is_empty() or not verdict.dependencies.is_empty())
  }
}

spec fn all_hold(machine: Machine, victim: TestId, dependencies: [Dependency]) -> Bool {
  every dependency in dependencies { holds(machine, victim, dependency) }
}

spec fn holds(machine: Machine, victim: TestId, dependency: Dependency) -> Bool {
  opaque

  dependency.victim == victim
    and is_confirmed(machine, dependency)
    and has_true_leak(machine, dependency)
    and needs_each_test(machine, dependency)
    and needs_each_stretch(machine, dependency)
}

// Whether the victim has the result that it has alone, once any one of the other tests is left out.
spec fn needs_each_test(machine: Machine, dependency: Dependency) -> Bool {
  Dependency { victim, polluted, .. } = dependency
  every at in 0..polluted.order.size - 1 {
    others = polluted.order[..polluted.order.size - 1].without(at)
    machine.passes_after(others, victim) == machine.passes_after([], victim)
  }
}

// Whether the same goes for any stretch of tests that ends just before the polluter.
spec fn needs_each_stretch(machine: Machine, dependency: Dependency) -> Bool {
  Dependency { polluter, victim, polluted, .. } = dependency
  every kept in 0..polluted.order.size - 2 {
    others = polluted.order[..kept] + [polluter]
    machine.passes_after(others, victim) == machine.passes_after([], victim)
  }
}

fn try_pairs(machine: Machine, survey: Survey, victim: TestId) -> Verdict {
  proved require survey.has_outcomes_of(machine)
  claim is_true_of(machine, victim, result)

  var dependencies = List<Dependency>(), orders_tried = 0
  for polluter in survey.polluters_of(machine, victim, edit orders_tried) {
    dependencies.push(confirm(machine, [], polluter, victim) else panic("a run is repeatable"))
  }

  Verdict { alone: survey.solos[victim].outcome, dependencies, unconfirmed: none, orders_tried }
}

fn run_sweep(machine: Machine, order: [TestId], by_pairs: [Verdict]) -> Sweep {
  proved require every later in 0..order.size {
    every at in 0..later { order[at] != order[later] }
  }

  Sweep.new(machine, order, (test, shadow, trace) => {
    by_pairs[test].dependencies.any(dependency => dependency.is_met_in(shadow, trace))
  })
}

// Adds a longer order for each sweep in which the victim's pairs don't account for its result.
fn follow_sweeps(machine: Machine, sweeps: [Sweep], victim: TestId, by_pairs: Verdict) -> Verdict {
  proved require is_true_of(machine, victim, by_pairs)
  claim is_true_of(machine, victim, result)
  claim if result.dependencies.is_empty() {
    every sweep in sweeps {
      sweep.steps.get(victim)?.passed == machine.passes_after([], victim)
    }
  }

  var dependencies = by_pairs.dependencies, orders_tried = by_pairs.orders_tried
  passes_alone = by_pairs.alone is :passed
  has_pairs = not dependencies.is_empty()
  known = Set.of(dependencies.map(dependency => dependency.polluter))
  for sweep in sweeps {
    step = sweep.steps[victim]
    if step.passed == passes_alone { continue }
    if step.reads_known_leak and has_pairs { continue }

    // The known polluters are left out if they can be, or the order might shrink to one of them.
    var suspects = sweep.history(victim)
    others = suspects.filter(test => not known.has(test))
    if others.size < suspects.size {
      orders_tried += 1
      if machine.passes(machine.after(others), victim) != passes_alone { suspects = others }
    }

    finding = shrink_and_confirm(machine, suspects, victim, passes_alone)
    orders_tried += finding.orders_tried
    if not known.has(finding.dependency.polluter) { dependencies.push(finding.dependency) }
  }

  leftovers = sweeps.filter_map(sweep => sweep.steps[victim].first_leftover)
  unconfirmed: LeftoverRead? = if dependencies.is_empty() { leftovers.first() } else { none }
  Verdict { alone: by_pairs.alone, dependencies, unconfirmed, orders_tried }
}

// Gives each test that has no report one, if its result changes after all the sweep's other tests.
fn try_each_last(
  machine: Machine,
  survey: Survey,
  sweep: Sweep,
  victims: Victims,
  edit verdicts: [Verdict],
) {
  proved require survey.has_outcomes_of(machine)
  proved require every victim, verdict in verdicts { is_true_of(machine, victim, verdict) }
  claim adds_true_reports(machine, old verdicts, verdicts)

  // The timeline's gap moves most cheaply between tests that make the same common changes.
  candidates = parallel.filter(survey.tests_by_crowd(), test => {
    victims.has(test)
      and verdicts[test].dependencies.is_empty()
      and is_worth_trying_last(machine, survey, sweep, test)
  })

  order = sweep.steps.keys()
  var timeline: Timeline? = if candidates.size > max_whole_runs {
    Timeline.new(machine, order)
  } else {
    none
  }

  for batch in candidates.chunks(max_histories_held) {
    histories = if edit timeline is some(run) {
      batch.map(victim => {
        run.move_gap(sweep.steps[victim].position)
        run.history_if_changed(survey.passes_alone(victim))
      })
    } else {
      parallel.map(batch, victim => sweep.try_last(machine, victim, survey.passes_alone(victim)))
    }

    add_reports(machine, survey, batch, histories, edit verdicts)
  }
}

// Reports each of the tests that has a history, which is one that changes its result.
fn add_reports(
  machine: Machine,
  survey: Survey,
  tests: [TestId],
  histories: [List<TestId>?],
  edit verdicts: [Verdict],
) {
  proved require survey.has_outcomes_of(machine)
  proved require every victim, verdict in verdicts { is_true_of(machine, victim, verdict) }
  claim adds_true_reports(machine, old verdicts, verdicts)

  found = parallel.filled_by(tests.size, at => {
    (victim, history) = (tests[at], try histories[at])
    some(shrink_and_confirm(machine, history, victim, survey.passes_alone(victim)).dependency)
  })

  for at, victim in tests {
    invariant adds_true_reports(machine, old verdicts, verdicts)

    dependency = found[at] else continue
    verdicts[victim].dependencies.push(dependency)
    verdicts[victim].unconfirmed = none
  }
}

// A test is passed over if it changes its own result, or keeps it when run again after the sweep.
fn is_worth_trying_last(machine: Machine, survey: Survey, sweep: Sweep, test: TestId) -> Bool {
  passes_alone = survey.passes_alone(test)
  machine.passes(sweep.end, test) != passes_alone
    and machine.passes(survey.solos[test].shadow, test) == passes_alone
}

// A dependency, and the number of suggested orders that it took to make its order short.
data Finding { dependency: Dependency, orders_tried: Int }

// The suspects have to change the victim's result when they all run before it.
fn shrink_and_confirm(
  machine: Machine,
  take suspects: List<TestId>,
  victim: TestId,
  passes_alone: Bool,
) -> Finding {
  proved require passes_alone == machine.passes_after([], victim)
  claim holds(machine, victim, result.dependency)

  short = shrink_order(
    suspects,
    order => order.size - 1,
    order => machine.passes(machine.after(order), victim) != passes_alone,
  )

  var earlier = take short.tests
  spec needed = earlier
  prove every at in 0..needed.size {
    machine.passes_after(needed.without(at), victim) == passes_alone
  }

  polluter = earlier.pop() else panic("the victim's result differs from its result alone")
  dependency = confirm(machine, earlier, polluter, victim) else panic("each test is needed")
  Finding { dependency, orders_tried: short.orders_tried }
}
