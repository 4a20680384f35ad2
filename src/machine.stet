// A suite whose setup has run. A Machine never changes: all that tests leave behind is in a Shadow.
import ./processor { Fault, Outcome, execute }
import ./shadow { Address, Memory, Shadow, Trace, Word, zero }
import ./suite { Suite, TestId }
import ./workspace { Workspace }

pub type Machine { pub readonly suite: Suite, pub readonly image: List<Word> }
pub data Run { outcome: Outcome, trace: Trace }
pub data SetupFailed { line: Size, fault: Fault }

pub fn Machine.boot(take suite: Suite) -> Machine fails SetupFailed {
  var image: List<Word> = suite.globals.map(global => Word.number(global.initial))
  if suite.setup is some(entry) {
    setup = run_at(suite, image, Shadow.fresh(image), entry)
    if setup.outcome is :failed(line, fault) { fail SetupFailed { line, fault } }
    image.grow_to(setup.trace.heap_end, zero)
    for address, touch in setup.trace.touches { image[address] = touch.after }
  }

  Machine { suite, image }
}

fn run_at(suite: Suite, image: [Word], start: any Memory, entry: Size) -> Run {
  claim result.trace.starts_from(image, start)

  var memory = Workspace.new(image, start)
  outcome = execute(suite, entry, edit memory)
  Run { outcome, trace: memory.finish() }
}

pub fn Machine.all_tests(self) -> List<TestId> {
  claim result.size == @suite.tests.size and every at, test in result { test == at }

  List.filled_by(@suite.tests.size, test => test)
}

pub fn Machine.name(self, test: TestId) -> Str { @suite.tests[test].name }

pub fn Machine.fresh(self) -> Shadow {
  // Memory is as the setup left it, and no test is blamed for anything.
  claim result.heap_end == @image.size
  claim every address: Address {
    result.value(@image, address) == (@image.get(address) else zero)
      and result.last_changer(address) is none
  }

  Shadow.fresh(@image)
}

// Runs a test, but doesn't keep what it leaves behind.
pub fn Machine.probe(self, start: any Memory, test: TestId) -> Run {
  claim result.trace.starts_from(@image, start)

  run_at(@suite, @image, start, @suite.tests[test].entry)
}

// The memory that an order leaves on a fresh machine.
pub spec fn Machine.memory_after(self, order: [TestId]) -> Shadow {
  last = order.last() else return @fresh()
  before = @memory_after(order[..order.size - 1])
  before.recorded(@image, last, @probe(before, last).trace)
}

// How a test runs on a fresh machine, after these earlier ones.
pub spec fn Machine.run_after(self, earlier: [TestId], test: TestId) -> Run {
  @probe(@memory_after(earlier), test)
}

pub spec fn Machine.passes_after(self, earlier: [TestId], test: TestId) -> Bool {
  @run_after(earlier, test).outcome is :passed
}

// Runs a test, and keeps what it leaves behind, whether or not it passes.
pub fn Machine.run(self, edit shadow: Shadow, test: TestId) -> Run {
  claim identical(result, @probe(old shadow, test))
  claim identical(shadow, (old shadow).recorded(@image, test, result.trace))

  run = @probe(shadow, test)
  shadow.record(@image, test, run.trace)
  run
}

// Runs the tests on a fresh machine, and returns the outcome of each.
pub fn Machine.outcomes(self, order: [TestId]) -> List<Outcome> {
  claim result.size == order.size
  claim every at, test in order { result[at] == @run_after(order[..at], test).outcome }

  var shadow = @fresh(), outcomes = List<Outcome>()
  for at, test in order {
    invariant identical(shadow, @memory_after(order[..at]))

    outcomes.push(@run(edit shadow, test).outcome)
  }

  outcomes
}

// Runs the tests on a fresh machine, and returns what they leave behind.
pub fn Machine.after(self, order: [TestId]) -> Shadow {
  claim identical(result, @memory_after(order))

  var shadow = @fresh()
  for at, test in order {
    invariant identical(shadow, @memory_after(order[..at]))

    _ = @run(edit shadow, test)
  }

  shadow
}

pub fn Machine.passes(self, shadow: Shadow, test: TestId) -> Bool {
  @probe(shadow, test).outcome is :passed
}
