// Runs the whole suite in one order, and notes whose leftovers each test reads. This finds the
// dependencies that take several tests to bring about.
import ./machine { Machine }
import ./shadow { Shadow, Trace, fresh_value }
import ./suite { TestId }
import ./variable { Variable, variable_at }

// A read of a word that doesn't have its fresh value.
pub data LeftoverRead { variable: Variable, changed_by: TestId, line: Size }

// A test's sources are the last changers of the words that it read.
pub data Step {
  position: Size,
  passed: Bool,
  reads_known_leak: Bool,
  sources: List<TestId>,
  first_leftover: LeftoverRead?,
}

// The steps are in the order in which they ran, and `end` is what they left behind.
pub type Sweep { pub readonly steps: Map<TestId, Step>, pub readonly end: Shadow }

// `reads_known_leak` says whether a test's run read a reported variable as its polluter left it.
pub fn Sweep.new(
  machine: Machine,
  order: [TestId],
  reads_known_leak: pure fn(TestId, Shadow, Trace) -> Bool,
) -> Sweep {
  proved require every later in 0..order.size {
    every at in 0..later { order[at] != order[later] }
  }

  claim every at, test in order {
    result.steps.get(test)?.passed == machine.passes_after(order[..at], test)
  }

  var shadow = machine.fresh(), steps = Map<TestId, Step>()
  for position, test in order {
    invariant identical(shadow, machine.memory_after(order[..position]))
    invariant every at in 0..position {
      steps.get(order[at])?.passed == machine.passes_after(order[..at], order[at])
    }

    run = machine.probe(shadow, test)
    var sources = Set<TestId>()
    for address, touch in run.trace.touches {
      if touch.read_at is not none and shadow.last_changer(address) is some(source) {
        sources.add(source)
      }
    }

    steps[test] = Step {
      position,
      passed: run.outcome is :passed,
      reads_known_leak: reads_known_leak(test, shadow, run.trace),
      sources: sources.keys(),
      first_leftover: first_leftover(machine, shadow, run.trace),
    }

    shadow.record(machine.image, test, run.trace)
  }

  Sweep { steps, end: shadow }
}

fn first_leftover(machine: Machine, shadow: Shadow, trace: Trace) -> LeftoverRead? {
  for address, touch in trace.touches {
    line = touch.read_at else continue
    changed_by = shadow.last_changer(address) else continue
    if touch.before != fresh_value(machine.image, address) {
      return LeftoverRead { variable: variable_at(trace, address), changed_by, line }
    }
  }

  none
}

// Returns the victim's sources, their sources and so on, in the sweep's order. If just those run,
// each of them reads the same values as it did in the sweep, and so does the victim. That's only so
// because a test that put a word back to its fresh value still counts as a source.
pub fn Sweep.history(self, victim: TestId) -> List<TestId> {
  var found = Set<TestId>(), pending: List<TestId> = [victim]
  while pending.pop() is some(test) {
    for source in @steps[test].sources {
      if found.add(source) { pending.push(source) }
    }
  }

  var history = found.keys()
  history.sort_by_int(test => @steps[test].position)
  history
}

// Runs the sweep again with this test moved to its end. If the test's result isn't `passes_alone`,
// returns its history in that run.
pub fn Sweep.try_last(self, machine: Machine, test: TestId, passes_alone: Bool) -> List<TestId>? {
  others = @steps.keys().filter(other => other != test)
  moved = Sweep.new(machine, others + [test], (_, _, _) => false)
  if moved.steps[test].passed == passes_alone { none } else { moved.history(test) }
}
