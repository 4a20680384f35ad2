// A suite whose setup has run. A Machine never changes: all that tests leave behind is in a Shadow.
import ./processor { Fault, Outcome, execute }
import ./shadow { Shadow, Trace, Word, zero }
import ./suite { Suite, TestId }
import ./workspace { Workspace }

pub type Machine { pub readonly suite: Suite, pub readonly image: List<Word> }
pub data Run { outcome: Outcome, trace: Trace }
pub data SetupFailed { line: Size, fault: Fault }

pub fn Machine.boot(take suite: Suite) -> Machine fails SetupFailed {
  var image: List<Word> = suite.globals.map(global => Word.number(global.initial))
  if suite.setup is some(entry) {
    setup = run_at(suite, image, Shadow.fresh(image), entry)
    if setup.outcome is :failed(line, fault) { fail SetupFailed { line, fault } }
    image.grow_to(setup.trace.heap_end, zero)
    for address, touch in setup.trace.touches { image[address] = touch.after }
  }

  Machine { suite, image }
}

fn run_at(suite: Suite, image: [Word], shadow: Shadow, entry: Size) -> Run {
  claim result.trace.starts_from(image, shadow)

  var memory = Workspace.new(image, shadow)
  outcome = execute(suite, entry, edit memory)
  Run { outcome, trace: memory.finish() }
}

pub fn Machine.all_tests(self) -> List<TestId> { List.filled_by(@suite.tests.size, test => test) }

pub fn Machine.name(self, test: TestId) -> Str { @suite.tests[test].name }

pub fn Machine.fresh(self) -> Shadow { Shadow.fresh(@image) }

// Runs a test, but doesn't keep what it leaves behind.
pub fn Machine.probe(self, shadow: Shadow, test: TestId) -> Run {
  run_at(@suite, @image, shadow, @suite.tests[test].entry)
}

// Runs a test, and keeps what it leaves behind, whether or not it passes.
pub fn Machine.run(self, edit shadow: Shadow, test: TestId) -> Run {
  run = @probe(shadow, test)
  shadow.record(@image, test, run.trace)
  run
}

// Runs the tests on a fresh machine, and returns the outcome of each.
pub fn Machine.outcomes(self, order: [TestId]) -> List<Outcome> {
  claim result.size == order.size

  var shadow = @fresh(), outcomes = List<Outcome>()
  for test in order { outcomes.push(@run(edit shadow, test).outcome) }
  outcomes
}

// Runs the tests on a fresh machine, and returns what they leave behind.
pub fn Machine.after(self, order: [TestId]) -> Shadow {
  var shadow = @fresh()
  for test in order { _ = @run(edit shadow, test) }
  shadow
}

pub fn Machine.passes(self, shadow: Shadow, test: TestId) -> Bool {
  @probe(shadow, test).outcome is :passed
}
