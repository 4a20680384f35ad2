// Shows why a test is needed in a report, by a change that it left and a later test's read of it.
import ./culprit { Experiment }
import ./dependency { Leak }
import ./machine { Machine }
import ./shadow { Address, Shadow, Trace }
import ./suite { TestId }
import ./variable { variable_at }

pub data Link { writer: TestId, reader: TestId, leak: Leak }

// A place in an order.
type Position = Size

// What became of one test's changes in one run, which ends with the victim.
type Aftermath {
  machine: read Machine,
  order: [TestId],
  at: Position,
  start: Shadow,
  written: Trace,
  readers: Map<Address, Position>,  // For each change that's read: the victim, or else the first.
  suspects: List<Address>,          // The same changes, in the order of their last reads.
  victim_fails: Bool,
}

fn Aftermath.new(machine: Machine, order: [TestId], writer: TestId) -> Aftermath {
  at = order.find(writer) else panic("the writer is in the order")
  start = machine.after(order[..at])
  var shadow = copy start, readers = Map<Address, Position>(), reads = List<Address>()
  written = machine.run(edit shadow, writer).trace
  var victim_fails = false
  for position in at + 1..order.size {
    run = machine.probe(shadow, order[position])
    for address, touch in run.trace.touches {
      if touch.read_at is none or address >= written.heap_start { continue }
      if shadow.last_changer(address) != writer { continue }
      reads.push(address)
      if position == order.size - 1 or not readers.has(address) { readers[address] = position }
    }

    victim_fails = run.outcome is not :passed
    shadow.record(machine.image, order[position], run.trace)
  }

  suspects = Set.of(reads.reversed()).keys().reversed()
  Aftermath { machine, order, at, start, written, readers, suspects, victim_fails }
}

fn Aftermath.experiment(self) -> Experiment {
  Experiment {
    machine: @machine,
    start: @start,
    written: @written,
    polluter: @order[@at],
    between: @order[@at + 1..@order.size - 1],
    victim: @order[@order.size - 1],
    changes_fail: @victim_fails,
  }
}

fn Aftermath.decider(self) -> Address? { @experiment().decider(@suspects) }
fn Aftermath.contributor(self) -> Address? { @experiment().contributor(@suspects) }

fn Aftermath.link(self, address: Address) -> Link {
  position = @readers[address]
  seen = @machine.probe(@machine.after(@order[..position]), @order[position]).trace
  change = @written.touches[address]
  leak = Leak {
    variable: variable_at(seen, address),
    address,
    before: change.before,
    after: change.after,
    written_at: change.written_at else panic("a word only changes if it's written"),
    read_at: seen.touches[address].read_at else panic("each suspect was read"),
  }

  Link { writer: @order[@at], reader: @order[position], leak }
}

// The victim has to fail in the order and pass in the control, and the writer has to be needed for
// that. So its changes decide the result of at least one of them.
pub fn find_link(machine: Machine, order: [TestId], control: [TestId], writer: TestId) -> Link {
  failing = Aftermath.new(machine, order, writer)
  if failing.decider() is some(word) { return failing.link(word) }
  if not control.has(writer) {
    return failing.link(failing.contributor() else panic("the control lacks only the polluter"))
  }

  passing = Aftermath.new(machine, control, writer)
  deciding = passing.decider()
  if deciding is none and failing.contributor() is some(word) { return failing.link(word) }
  word = deciding else passing.contributor() else panic("each test is needed")

  // This word matters in the control, but it's shown by the order's read if there is one.
  same = address_in(failing, passing, word)
  if same is some(address) and failing.readers.has(address) { return failing.link(address) }
  passing.link(word)
}

// Returns where a word of the other run is in this one. A block moves if an earlier test allocates.
fn address_in(this: Aftermath, other: Aftermath, word: Address) -> Address? {
  if word < this.machine.image.size { return word }
  ours = this.allocations()
  for test, (start, end) in other.allocations() {
    if not start <= word < end { continue }
    (our_start, our_end) = try ours.get(test)
    return if word - start < our_end - our_start { our_start + (word - start) } else { none }
  }

  none
}

// Returns the range of addresses that each test before the writer allocated.
fn Aftermath.allocations(self) -> Map<TestId, (Address, Address)> {
  var shadow = @machine.fresh()
  Map.of(@order[..@at], test => {
    trace = @machine.run(edit shadow, test).trace
    (test, (trace.heap_start, trace.heap_end))
  })
}
