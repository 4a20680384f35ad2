// Sorts tests into crowds by what they leave behind alone, so that a search can take a crowd as one
// suspect. Otherwise a shared counter would send each victim through the whole suite.
//
// A crowd's tests make the same common changes. Each may make rare ones too, and has to be taken
// apart from its crowd if the victim reads one of those words.
import ./shadow { Address, Trace, Word }
import ./solo { Solo }
import ./suite { TestId }

type Crowd { tests: List<TestId> = [], rare_changers: Map<Address, List<TestId>> = Map() }

// `changers` has the crowds in which some test changes each word of the fresh image.
pub type Crowds { crowds: List<Crowd>, changers: Map<Address, Set<Size>> }

// A test. If it has a crowd, it stands for all of that crowd's tests that haven't been taken apart.
pub type Suspect { pub readonly test: TestId, crowd: Size? }

pub fn Crowds.new(solos: [Solo], image_size: Size) -> Crowds {
  var counts = Map<(Address, Word), Int>()
  for solo in solos {
    for address, leftover in solo.shadow.leftovers { counts.increment((address, leftover.value)) }
  }

  // Any limit gives the same reports. A lower one makes more crowds, and a higher one takes more
  // tests apart.
  max_rare_count = solos.size.isqrt()
  var crowds = List<Crowd>(), changers = Map<Address, Set<Size>>()
  var crowd_with = Map<List<(Address, Word)>, Size>()
  for test, solo in solos {
    var common = List<(Address, Word)>(), rare = List<Address>()
    for address, leftover in solo.shadow.leftovers {
      change = (address, leftover.value)
      if counts[change] > max_rare_count { common.push(change) } else { rare.push(address) }
    }

    common.sort_by(change => change.0)
    crowd = crowd_with.get_or_insert(common, crowds.size)
    if crowd == crowds.size { crowds.push(Crowd {}) }
    crowds[crowd].tests.push(test)
    for address in rare {
      crowds[crowd].rare_changers.get_or_insert(address, []).push(test)
    }

    for address, _ in solo.shadow.leftovers {
      if address < image_size { changers.get_or_insert(address, Set()).add(crowd) }
    }
  }

  Crowds { crowds, changers }
}

// Returns every test, one crowd after another.
pub fn Crowds.all_tests(self) -> List<TestId> { @crowds.flat_map(crowd => crowd.tests) }

// Returns the crowds in which some test changes a word that the trace read.
pub fn Crowds.suspects(self, trace: Trace) -> List<Suspect> {
  var found = Set<Size>()
  trace.each_read_in(@changers, (_, crowds) => found.add_all(crowds))
  found.map(crowd => Suspect { test: @crowds[crowd].tests[0], crowd })
}

// Takes apart each test that makes a rare change to a word below `end` that the trace read. Then
// all the tests that a suspect stands for agree on those words.
pub fn Crowds.split(
  self,
  suspects: [Suspect],
  trace: Trace,
  end: Address,
  edit apart: Set<TestId>,
) -> List<Suspect> {
  var parts = List<Suspect>()
  for suspect in suspects {
    crowd = suspect.crowd else {
      parts.push(suspect)
      continue
    }

    trace.each_read_in(@crowds[crowd].rare_changers, (address, tests) => {
      if address >= end { return }
      for test in tests {
        if apart.add(test) { parts.push(Suspect { test, crowd: none }) }
      }
    })

    if @crowds[crowd].tests.first_where(test => not apart.has(test)) is some(test) {
      parts.push(Suspect { test, crowd })
    }
  }

  parts
}

pub fn Crowds.tests_of(self, suspect: Suspect, apart: Set<TestId>) -> List<TestId> {
  crowd = suspect.crowd else return [suspect.test]
  @crowds[crowd].tests.filter(test => not apart.has(test))
}
