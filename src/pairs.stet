// Finds the tests that change a victim's result when they run just before it on a fresh machine.
//
// Two runs of a test are the same until it reads a word that differs. So only a test that changes
// a word which the victim reads when it's alone is a suspect. And after one suspect has been tried,
// so in effect has every other that leaves the same values in the words that the victim just read.
import ./crowds { Crowds, Suspect }
import ./dependency { Dependency, confirm }
import ./machine { Machine, Run }
import ./shadow { Address, Trace, Word }
import ./solo { Solo, run_each_alone }
import ./suite { TestId }
import ./verdict { Verdict, is_true_of }

// What each test does alone.
pub type Survey { pub readonly solos: List<Solo>, crowds: Crowds }

pub spec fn Survey.has_outcomes_of(self, machine: Machine) -> Bool {
  @solos.size == machine.suite.tests.size
    and every test, solo in @solos { solo.outcome == machine.run_after([], test).outcome }
}

pub fn Survey.new(machine: Machine) -> Survey {
  claim result.has_outcomes_of(machine)

  solos = run_each_alone(machine)
  crowds = Crowds.new(solos, machine.image.size)
  Survey { solos, crowds }
}

pub fn Survey.passes_alone(self, test: TestId) -> Bool { @solos[test].outcome is :passed }

pub fn Survey.tests_by_crowd(self) -> List<TestId> { @crowds.all_tests() }

// Returns the polluters in the suite's order, and counts each order that it tries.
pub fn Survey.polluters_of(
  self,
  machine: Machine,
  victim: TestId,
  edit tried: Int,
) -> List<TestId> {
  (alone, image_end) = (machine.probe(machine.fresh(), victim).trace, machine.image.size)
  var apart = Set.of([victim])  // A test isn't a suspect for its own result.
  var suspects = @crowds.split(@crowds.suspects(alone), alone, image_end, edit apart)
  suspects.retain(suspect => not @view(suspect.test, alone, image_end).is_empty())

  var polluters = List<TestId>(), pending: List<List<Suspect>> = [suspects]
  loop {
    var group = pending.pop() else break
    sample = group.first()?.test else continue
    Run { outcome, trace } = machine.probe(@solos[sample].shadow, victim)
    tried += 1

    // Every test's new blocks start at the same address, so only compare those of the suspects that
    // agree on the image. The others would be split up by blocks that the victim may never reach.
    for end in [image_end, trace.heap_start] {
      parts = @crowds.split(group, trace, end, edit apart)
      var by_view = parts.group_by(suspect => @view(suspect.test, trace, end))
      group =
        by_view.swap_remove(@view(sample, trace, end)) else panic("the sample is in its group")
      for _, others in take by_view { pending.push(others) }
      if end == trace.heap_start { break }
    }

    if (outcome is :passed) != @passes_alone(victim) {
      for suspect in group { polluters.append(@crowds.tests_of(suspect, apart)) }
    }
  }

  polluters.sort()
  polluters
}

// Returns what a test leaves behind alone in the words below `end` that a trace read, by address.
fn Survey.view(self, test: TestId, trace: Trace, end: Address) -> List<(Address, Word)> {
  var seen = List<(Address, Word)>()
  trace.each_read_in(@solos[test].shadow.leftovers, (address, leftover) => {
    if address < end { seen.push((address, leftover.value)) }
  })

  seen.sort_by(entry => entry.0)
  seen
}

// Starts the victim's verdict, with a dependency on each test that changes its result by itself.
pub fn try_pairs(machine: Machine, survey: Survey, victim: TestId) -> Verdict {
  proved require survey.has_outcomes_of(machine)
  claim is_true_of(machine, victim, result)

  var dependencies = List<Dependency>(), orders_tried = 0
  for polluter in survey.polluters_of(machine, victim, edit orders_tried) {
    dependencies.push(confirm(machine, [], polluter, victim) else panic("a run is repeatable"))
  }

  Verdict { alone: survey.solos[victim].outcome, dependencies, unconfirmed: none, orders_tried }
}
