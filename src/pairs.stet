// Finds the tests that change a victim's result when they run just before it on a fresh machine.
//
// Two runs of a test are the same until it reads a word that differs. So only a test that changes
// a word which the victim reads when it's alone is a suspect. And after one suspect has been tried,
// so in effect has every other that leaves the same values in the words that the victim just read.
import parallel
import ./crowds { Crowds, Suspect }
import ./dependency { Dependency, confirm }
import ./machine { Machine, Run }
import ./processor { Outcome }
import ./shadow { Address, Shadow, Trace, Word }
import ./suite { TestId }
import ./verdict { Verdict, is_true_of }

// Scratch blocks move the blocks after them, and each address then costs every victim an order. So
// past this many for one word, the solos are compacted. The reports are the same either way. It
// isn't always done, as it can also part blocks that lined up by chance, and so take more orders.
const max_addresses = 8

// The shadow gives a later test its true result, but may not have the true addresses.
pub data Solo { outcome: Outcome, shadow: Shadow }

// What each test does alone.
pub type Survey { pub readonly solos: List<Solo>, crowds: Crowds }

pub spec fn Survey.has_outcomes_of(self, machine: Machine) -> Bool {
  @solos.size == machine.suite.tests.size
    and every test, solo in @solos { solo.outcome == machine.run_after([], test).outcome }
}

pub fn Survey.new(machine: Machine) -> Survey {
  claim result.has_outcomes_of(machine)

  var solos = parallel.map(machine.all_tests(), test => {
    var shadow = machine.fresh()
    outcome = machine.run(edit shadow, test).outcome
    Solo { outcome, shadow }
  })

  image_end = machine.image.size
  if are_scattered(solos, image_end) {
    solos = parallel.map(solos, solo => Solo { ..solo, shadow: solo.shadow.compacted(image_end) })
  }

  crowds = Crowds.new(solos, image_end)
  Survey { solos, crowds }
}

// Whether the tests leave some word pointing to new blocks at many addresses.
fn are_scattered(solos: [Solo], image_end: Address) -> Bool {
  var pointers = Set<(Address, Address)>(), counts = Map<Address, Int>()
  for solo in solos {
    for address, leftover in solo.shadow.leftovers {
      if leftover.value is :pointer(block) and block >= image_end {
        if pointers.add((address, block)) { counts.increment(address) }
      }
    }
  }

  counts.any((_, count) => count > max_addresses)
}

pub fn Survey.passes_alone(self, test: TestId) -> Bool { @solos[test].outcome is :passed }

pub fn Survey.tests_by_crowd(self) -> List<TestId> { @crowds.all_tests() }

// Returns the polluters in the suite's order, and counts each order that it tries.
pub fn Survey.polluters_of(
  self,
  machine: Machine,
  victim: TestId,
  edit tried: Int,
) -> List<TestId> {
  (alone, image_end) = (machine.probe(machine.fresh(), victim).trace, machine.image.size)
  var apart = Set.of([victim])  // A test isn't a suspect for its own result.
  var suspects = @crowds.split(@crowds.suspects(alone), alone, image_end, edit apart)
  suspects.retain(suspect => not @view(suspect.test, alone, image_end).is_empty())

  var polluters = List<TestId>(), pending: List<List<Suspect>> = [suspects]
  loop {
    var group = pending.pop() else break
    sample = group.first()?.test else continue
    Run { outcome, trace } = machine.probe(@solos[sample].shadow, victim)
    tried += 1

    // Every test's new blocks start at the same address, so only compare those of the suspects that
    // agree on the image. The others would be split up by blocks that the victim may never reach.
    for end in [image_end, trace.heap_start] {
      parts = @crowds.split(group, trace, end, edit apart)
      var by_view = parts.group_by(suspect => @view(suspect.test, trace, end))
      group =
        by_view.swap_remove(@view(sample, trace, end)) else panic("the sample is in its group")
      for _, others in take by_view { pending.push(others) }
      if end == trace.heap_start { break }
    }

    if (outcome is :passed) != @passes_alone(victim) {
      for suspect in group { polluters.append(@crowds.tests_of(suspect, apart)) }
    }
  }

  polluters.sort()
  polluters
}

// Returns what a test leaves behind alone in the words below `end` that a trace read, by address.
fn Survey.view(self, test: TestId, trace: Trace, end: Address) -> List<(Address, Word)> {
  var seen = List<(Address, Word)>()
  trace.each_read_in(@solos[test].shadow.leftovers, (address, leftover) => {
    if address < end { seen.push((address, leftover.value)) }
  })

  seen.sort_by(entry => entry.0)
  seen
}

// Starts the victim's verdict, with a dependency on each test that changes its result by itself.
pub fn try_pairs(machine: Machine, survey: Survey, victim: TestId) -> Verdict {
  proved require survey.has_outcomes_of(machine)
  claim is_true_of(machine, victim, result)

  var dependencies = List<Dependency>(), orders_tried = 0
  for polluter in survey.polluters_of(machine, victim, edit orders_tried) {
    dependencies.push(confirm(machine, [], polluter, victim) else panic("a run is repeatable"))
  }

  Verdict { alone: survey.solos[victim].outcome, dependencies, unconfirmed: none, orders_tried }
}
