// Runs the whole suite in one order, and notes whose leftovers each test reads. This finds the
// dependencies that take several tests to bring about.
import ./machine { Machine }
import ./suite { TestId }

// A test's sources are the last changers of the words that it read.
pub data Step { passed: Bool, sources: List<TestId> }

pub type Sweep { order: List<TestId>, pub readonly steps: Map<TestId, Step> }

pub fn Sweep.new(machine: Machine, take order: List<TestId>) -> Sweep {
  var shadow = machine.fresh(), steps = Map<TestId, Step>()
  for test in order {
    run = machine.probe(shadow, test)
    var sources = Set<TestId>()
    for address, touch in run.trace.touches {
      if touch.read_at is not none and shadow.last_changer(address) is some(source) {
        sources.add(source)
      }
    }

    steps[test] = Step { passed: run.outcome is :passed, sources: sources.keys() }
    shadow.record(machine.image, test, run.trace)
  }

  Sweep { order, steps }
}

// Returns the victim's sources, their sources and so on, in the sweep's order. If just those run,
// each of them reads the same values as it did in the sweep, and so does the victim. That's only so
// because a test that put a word back to its fresh value still counts as a source.
pub fn Sweep.history(self, victim: TestId) -> List<TestId> {
  var found = Set<TestId>(), pending: List<TestId> = [victim]
  while pending.pop() is some(test) {
    for source in @steps[test].sources {
      if found.add(source) { pending.push(source) }
    }
  }

  @order.filter(test => found.has(test))
}
