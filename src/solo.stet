// Runs each test alone, and keeps what it leaves behind for the search for pairs to compare.
import parallel
import ./machine { Machine }
import ./processor { Outcome }
import ./shadow { Address, Leftover, Shadow, size_in, zero }

// Scratch blocks move the blocks after them, and each address then costs every victim an order. So
// past this many for one word, the solos are compacted. The reports are the same either way. It
// isn't always done, as it can also part blocks that lined up by chance, and so take more orders.
const max_addresses = 8

// A compacted block takes whole pages, so that its size seldom moves the next one. One test has too
// few steps to run out of addresses that way.
const page_size = 1 << 24

// The shadow gives a later test its true result, but may not have the true addresses.
pub data Solo { outcome: Outcome, shadow: Shadow }

pub fn run_each_alone(machine: Machine) -> List<Solo> {
  claim result.size == machine.suite.tests.size
  claim every test, solo in result { solo.outcome == machine.run_after([], test).outcome }

  var solos = parallel.map(machine.all_tests(), test => {
    var shadow = machine.fresh()
    outcome = machine.run(edit shadow, test).outcome
    Solo { outcome, shadow }
  })

  image_end = machine.image.size
  if are_scattered(solos, image_end) {
    solos = parallel.map(solos, solo => Solo { ..solo, shadow: compacted(solo.shadow, image_end) })
  }

  solos
}

// Whether the tests leave some word pointing to new blocks at many addresses.
fn are_scattered(solos: [Solo], image_end: Address) -> Bool {
  var pointers = Set<(Address, Address)>(), counts = Map<Address, Int>()
  for solo in solos {
    for address, leftover in solo.shadow.leftovers {
      if leftover.value is :pointer(block) and block >= image_end {
        if pointers.add((address, block)) { counts.increment(address) }
      }
    }
  }

  counts.any((_, count) => count > max_addresses)
}

// Returns what one test left on a fresh machine, with its new blocks moved to consecutive pages.
fn compacted(shadow: Shadow, image_end: Address) -> Shadow {
  var blocks = shadow.leftovers.filter_map((_, leftover) => {
    if leftover.value is :pointer(block) and block >= image_end { block } else { none }
  })

  blocks.sort()
  blocks.dedup()
  var places = List<Address>(), heap_end = image_end
  for block in blocks {
    places.push(heap_end)
    header = shadow.leftovers.get(block)?.value else zero  // A freed block leaves no words.
    heap_end += (1 + size_in(header)).round_up(page_size)
  }

  var leftovers = Map<Address, Leftover>()
  for address, leftover in shadow.leftovers {
    var value = leftover.value
    if value is :pointer(block) { value = :pointer(moved(block, blocks, places)) }
    leftovers[moved(address, blocks, places)] = Leftover { ..leftover, value }
  }

  Shadow.new(leftovers, heap_end)
}

// Returns a word's address once each of the sorted blocks has moved to its place.
fn moved(address: Address, blocks: [Address], places: [Address]) -> Address {
  at = Size.of(blocks.partition_point(block => block <= address) - 1) else return address
  places[at] + (address - blocks[at])
}
