// Runs the whole suite in one order, and notes whose leftovers each test reads. This finds the
// dependencies that take several tests to bring about.
import ./machine { Machine }
import ./shadow { Shadow, Trace, fresh_value }
import ./suite { TestId }
import ./variable { variable_at }
import ./verdict { LeftoverRead, Verdict, dependency_among, is_true_of }

// A test's sources are the last changers of the words that it read.
pub data Step {
  position: Size,
  passed: Bool,
  reads_known_leak: Bool,
  sources: List<TestId>,
  first_leftover: LeftoverRead?,
}

// The steps are in the order in which they ran, and `end` is what they left behind.
pub type Sweep { pub readonly steps: Map<TestId, Step>, pub readonly end: Shadow }

// `reads_known_leak` says whether a test's run read a reported variable as its polluter left it.
pub fn Sweep.new(
  machine: Machine,
  order: [TestId],
  reads_known_leak: pure fn(TestId, Shadow, Trace) -> Bool,
) -> Sweep {
  proved require every later in 0..order.size {
    every at in 0..later { order[at] != order[later] }
  }

  claim every at, test in order {
    result.steps.get(test)?.passed == machine.passes_after(order[..at], test)
  }

  var shadow = machine.fresh(), steps = Map<TestId, Step>()
  for position, test in order {
    invariant identical(shadow, machine.memory_after(order[..position]))
    invariant every at in 0..position {
      steps.get(order[at])?.passed == machine.passes_after(order[..at], order[at])
    }

    run = machine.probe(shadow, test)
    var sources = Set<TestId>()
    for address, touch in run.trace.touches {
      if touch.was_read() and shadow.last_changer(address) is some(source) { sources.add(source) }
    }

    steps[test] = Step {
      position,
      passed: run.outcome is :passed,
      reads_known_leak: reads_known_leak(test, shadow, run.trace),
      sources: sources.keys(),
      first_leftover: first_leftover(machine, shadow, run.trace),
    }

    shadow.record(machine.image, test, run.trace)
  }

  Sweep { steps, end: shadow }
}

fn first_leftover(machine: Machine, shadow: Shadow, trace: Trace) -> LeftoverRead? {
  for address, touch in trace.touches {
    line = touch.read_at else continue
    changed_by = shadow.last_changer(address) else continue
    if touch.before != fresh_value(machine.image, address) {
      return LeftoverRead { variable: variable_at(trace, address), changed_by, line }
    }
  }

  none
}

// Returns the victim's sources, their sources and so on, in the sweep's order. If just those run,
// each of them reads the same values as it did in the sweep, and so does the victim. That's only so
// because a test that put a word back to its fresh value still counts as a source.
pub fn Sweep.history(self, victim: TestId) -> List<TestId> {
  var found = Set<TestId>(), pending: List<TestId> = [victim]
  while pending.pop() is some(test) {
    for source in @steps[test].sources {
      if found.add(source) { pending.push(source) }
    }
  }

  var history = found.keys()
  history.sort_by_int(test => @steps[test].position)
  history
}

// Runs the sweep again with this test moved to its end. If the test's result isn't `passes_alone`,
// returns its history in that run.
pub fn Sweep.try_last(self, machine: Machine, test: TestId, passes_alone: Bool) -> List<TestId>? {
  others = @steps.keys().filter(other => other != test)
  moved = Sweep.new(machine, others + [test], (_, _, _) => false)
  if moved.steps[test].passed == passes_alone { none } else { moved.history(test) }
}

// `by_pairs` has what the search for pairs concluded about the tests from `first` on.
pub fn run_sweep(machine: Machine, order: [TestId], first: TestId, by_pairs: [Verdict]) -> Sweep {
  proved require every later in 0..order.size {
    every at in 0..later { order[at] != order[later] }
  }

  Sweep.new(machine, order, (test, shadow, trace) => {
    by_pairs.get(test - first) is some(verdict)
      and verdict.dependencies.any(dependency => dependency.is_met_in(shadow, trace))
  })
}

// Adds a longer order for each sweep in which the victim's pairs don't account for its result.
pub fn follow_sweeps(
  machine: Machine,
  sweeps: [Sweep],
  victim: TestId,
  by_pairs: Verdict,
) -> Verdict {
  proved require is_true_of(machine, victim, by_pairs)
  claim is_true_of(machine, victim, result)
  claim if result.dependencies.is_empty() {
    every sweep in sweeps {
      sweep.steps.get(victim)?.passed == machine.passes_after([], victim)
    }
  }

  var dependencies = by_pairs.dependencies, orders_tried = by_pairs.orders_tried
  passes_alone = by_pairs.alone is :passed
  has_pairs = not dependencies.is_empty()
  known = Set.of(dependencies.map(dependency => dependency.polluter))
  for sweep in sweeps {
    step = sweep.steps[victim]
    if step.passed == passes_alone { continue }
    if step.reads_known_leak and has_pairs { continue }

    // The known polluters are left out if they can be, or the order might shrink to one of them.
    var suspects = sweep.history(victim)
    others = suspects.filter(test => not known.has(test))
    if others.size < suspects.size {
      orders_tried += 1
      if machine.passes(machine.after(others), victim) != passes_alone { suspects = others }
    }

    finding = dependency_among(machine, suspects, victim, passes_alone)
    orders_tried += finding.orders_tried
    if not known.has(finding.dependency.polluter) { dependencies.push(finding.dependency) }
  }

  leftovers = sweeps.filter_map(sweep => sweep.steps[victim].first_leftover)
  unconfirmed: LeftoverRead? = if dependencies.is_empty() { leftovers.first() } else { none }
  Verdict { alone: by_pairs.alone, dependencies, unconfirmed, orders_tried }
}
