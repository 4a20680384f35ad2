// Finds the tests that change a victim's result when they run just before it on a fresh machine.
//
// Two runs of a test are the same until it reads a word that differs. So only a test that changes
// a word which the victim reads when it's alone is a suspect. And after one suspect has been tried,
// so in effect has every other that leaves the same values in the words that the victim just read.
import parallel
import ./machine { Machine }
import ./processor { Outcome }
import ./shadow { Address, Shadow, Trace, Word }
import ./suite { TestId }

pub data Solo { outcome: Outcome, shadow: Shadow }

// What each test does alone, and which tests then leave each word of the fresh image changed.
pub type Survey { pub readonly solos: List<Solo>, changers: Map<Address, List<TestId>> }

pub spec fn Survey.has_outcomes_of(self, machine: Machine) -> Bool {
  @solos.size == machine.suite.tests.size
    and every test, solo in @solos { solo.outcome == machine.run_after([], test).outcome }
}

pub fn Survey.new(machine: Machine) -> Survey {
  claim result.has_outcomes_of(machine)

  solos = parallel.map(machine.all_tests(), test => {
    var shadow = machine.fresh()
    outcome = machine.run(edit shadow, test).outcome
    Solo { outcome, shadow }
  })

  var changers = Map<Address, List<TestId>>()
  for test, solo in solos {
    for address, _ in solo.shadow.leftovers {
      if address < machine.image.size { changers.get_or_insert(address, []).push(test) }
    }
  }

  Survey { solos, changers }
}

pub fn Survey.passes_alone(self, test: TestId) -> Bool { @solos[test].outcome is :passed }

// Returns the polluters in the suite's order, and counts each order that it tries.
pub fn Survey.polluters_of(
  self,
  machine: Machine,
  victim: TestId,
  edit tried: Int,
) -> List<TestId> {
  var polluters = List<TestId>(), pending: List<List<TestId>> = [@suspects(machine, victim)]
  while pending.pop() is some(group) {
    sample = group.first() else continue
    run = machine.probe(@solos[sample].shadow, victim)
    tried += 1

    sample_view = view(@solos[sample].shadow, run.trace)
    for seen, tests in group.group_by(test => view(@solos[test].shadow, run.trace)) {
      if seen != sample_view {
        pending.push(tests)
      } else if (run.outcome is :passed) != @passes_alone(victim) {
        polluters.extend(tests)
      }
    }
  }

  polluters.sort()
  polluters
}

fn Survey.suspects(self, machine: Machine, victim: TestId) -> List<TestId> {
  var suspects = Set<TestId>()
  for address, touch in machine.probe(machine.fresh(), victim).trace.touches {
    if touch.read_at is not none and @changers.get(address) is some(tests) {
      suspects.extend(tests)
    }
  }

  suspects.swap_remove(victim)
  suspects.keys()
}

// Returns the leftovers in the words that a trace read, by address. It goes through the smaller of
// the two tables, so that one large test doesn't slow the search for every other.
fn view(shadow: Shadow, trace: Trace) -> List<(Address, Word)> {
  var seen = if shadow.leftovers.size <= trace.touches.size {
    shadow.leftovers.filter_map((address, _) => seen_at(shadow, trace, address))
  } else {
    trace.touches.filter_map((address, _) => seen_at(shadow, trace, address))
  }

  seen.sort_by(entry => entry.0)
  seen
}

fn seen_at(shadow: Shadow, trace: Trace, address: Address) -> (Address, Word)? {
  if trace.touches.get(address)?.read_at is none { return none }
  (address, (try shadow.leftovers.get(address)).value)
}
