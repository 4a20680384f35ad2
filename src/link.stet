// Shows why a test is needed in a report, by a change that it left and a later test's read of it.
import ./culprit { Experiment }
import ./leak { Leak }
import ./machine { Machine }
import ./shadow { Address, Shadow, Trace }
import ./suite { TestId }

pub data Link { writer: TestId, reader: TestId, leak: Leak }

// A place in an order.
type Position = Size

// Whether the test at `at` left the word with another value than it found, and the one at
// `position` read that change, with the values and the lines that are stated.
spec fn is_true_at(machine: Machine, order: [TestId], at: Int, position: Int, leak: Leak) -> Bool {
  if not 0 <= at < position < order.size { return false }
  written = machine.run_after(order[..at], order[at]).trace
  seen = machine.run_after(order[..position], order[position]).trace
  address = leak.address
  leak.variable.address_in(seen) == address
    and leak.before != leak.after
    and machine.memory_after(order[..at]).value(machine.image, address) == leak.before
    and written.touches.get(address)?.after == leak.after
    and written.touches.get(address)?.written_at == leak.written_at
    and machine.memory_after(order[..position]).last_changer(address) == order[at]
    and seen.touches.get(address)?.before == leak.after
    and seen.touches.get(address)?.read_at == leak.read_at
}

pub spec fn Link.is_true_in(self, machine: Machine, order: [TestId]) -> Bool {
  opaque

  any at, writer in order {
    writer == @writer and any position, reader in order {
      reader == @reader and is_true_at(machine, order, at, position, @leak)
    }
  }
}

// What became of one test's changes in one run, which ends with the victim.
type Aftermath {
  machine: read Machine,
  order: [TestId],
  at: Position,
  start: Shadow,
  written: Trace,
  readers: Map<Address, Position>,  // For each change that's read: the victim, or else the first.
  suspects: List<Address>,          // The same changes, in the order of their last reads.
  victim_fails: Bool,
}
  claim @at < @order.size
    and identical(@written, @machine.run_after(@order[..@at], @order[@at]).trace)
  claim every address, position in @readers {
    reads_change(@machine, @order, @at, position, address)
  }

spec fn reads_change(
  machine: Machine,
  order: [TestId],
  at: Int,
  position: Int,
  address: Address,
) -> Bool {
  if not 0 <= at < position < order.size { return false }
  written = machine.run_after(order[..at], order[at]).trace
  change = written.touches.get(address) else return false
  memory = machine.memory_after(order[..position])
  address < written.heap_start <= memory.heap_end
    and change.before == machine.memory_after(order[..at]).value(machine.image, address)
    and change.before != change.after
    and memory.value(machine.image, address) == change.after
    and memory.last_changer(address) == order[at]
}

fn Aftermath.new(machine: Machine, order: [TestId], writer: TestId) -> Aftermath {
  claim identical(result.machine, machine) and result.order == order and order[result.at] == writer

  at = order.find_last_where(test => test == writer) else panic("the writer is in the order")
  start = machine.after(order[..at])
  var shadow = copy start, readers = Map<Address, Position>(), reads = List<Address>()
  written = machine.run(edit shadow, writer).trace
  changes = written.touches.filter((address, touch) => {
    address < written.heap_start and touch.after != touch.before
  })

  var victim_fails = false
  for position in at + 1..order.size {
    invariant identical(shadow, machine.memory_after(order[..position]))
    invariant written.heap_start <= shadow.heap_end
    invariant every address, change in changes {
      if shadow.last_changer(address) == writer {
        shadow.value(machine.image, address) == change.after
      }
    }

    invariant every address, reader in readers { reads_change(machine, order, at, reader, address) }

    run = machine.probe(shadow, order[position])
    for address, touch in run.trace.touches {
      invariant every word, reader in readers { reads_change(machine, order, at, reader, word) }

      if not touch.was_read() or not changes.has(address) { continue }
      if shadow.last_changer(address) != writer { continue }
      reads.push(address)
      if position == order.size - 1 or not readers.has(address) { readers[address] = position }
    }

    victim_fails = run.outcome is not :passed
    shadow.record(machine.image, order[position], run.trace)
  }

  suspects = Set.of(reads.reversed()).keys().reversed()
  Aftermath { machine, order, at, start, written, readers, suspects, victim_fails }
}

fn Aftermath.experiment(self) -> Experiment {
  Experiment {
    machine: @machine,
    start: @start,
    written: @written,
    writer: @order[@at],
    between: @order[@at + 1..@order.size - 1],
    victim: @order[@order.size - 1],
    changes_fail: @victim_fails,
  }
}

fn Aftermath.link(self, address: Address) -> Link {
  claim result.writer == @order[@at] and result.is_true_in(@machine, @order)

  position = @readers[address]
  seen = @machine.probe(@machine.after(@order[..position]), @order[position]).trace
  Link {
    writer: @order[@at],
    reader: @order[position],
    leak: Leak.between(@written, seen, address),
  }
}

// The kinds of word that a link may name, best first. Putting back one of two words that have to
// match can decide the result too, but only by breaking a later test as no real run does. That's
// why a word is preferred if it also acts like leaving the writer out.
type Preference = decides_like_leaving_out | decides | fallback

// The victim has to fail in the order and pass in the control, and the writer has to be needed for
// that. So its changes decide the result of at least one of them.
pub fn find_link(machine: Machine, order: [TestId], control: [TestId], writer: TestId) -> Link {
  claim result.writer == writer
  claim result.is_true_in(machine, order) or result.is_true_in(machine, control)

  // Every writer but the polluter is in the control too.
  in_order = Aftermath.new(machine, order, writer)
  in_control: Aftermath? = if control.has(writer) {
    Aftermath.new(machine, control, writer)
  } else {
    none
  }

  for preference in Preference.all {
    if in_order.word(preference, in_control) is some(word) { return in_order.link(word) }
    if in_control is some(passing) and passing.word(preference, in_order) is some(word) {
      return control_link(in_order, passing, word)
    }
  }

  panic("each test is needed")
}

// Returns a word of this kind from this run. `other` is the writer's other run, if it has one.
fn Aftermath.word(self, preference: Preference, other: read Aftermath?) -> Address? {
  experiment = @experiment()
  match preference {
    :decides_like_leaving_out =>
      experiment.deciding_word(@suspects, word => @acts_like_leaving_out(word, other))
    :decides => experiment.deciding_word(@suspects, _ => true)
    :fallback => experiment.fallback_for_explain(@suspects)
  }
}

// Whether putting back a word of this run acts like leaving the writer out, in each of its runs.
fn Aftermath.acts_like_leaving_out(self, word: Address, other: read Aftermath?) -> Bool {
  if not @experiment().acts_like_leaving_out(word) { return false }
  other_run = other else return true
  other_run.experiment().acts_like_leaving_out(address_in(other_run, self, word))
}

// This word matters in the control, but it's shown by the order's read if there is one.
fn control_link(failing: Aftermath, passing: Aftermath, word: Address) -> Link {
  same = address_in(failing, passing, word)
  if same is some(address) and failing.readers.has(address) { return failing.link(address) }
  passing.link(word)
}

// Returns where a word of the other run is in this one. A block moves if an earlier test allocates.
fn address_in(this: Aftermath, other: Aftermath, word: Address) -> Address? {
  if word < this.machine.image.size { return word }
  ours = this.allocations()
  for test, (start, end) in other.allocations() {
    if not start <= word < end { continue }
    (our_start, our_end) = try ours.get(test)
    return if word - start < our_end - our_start { our_start + (word - start) } else { none }
  }

  none
}

// Returns the range of addresses that each test before the writer allocated.
fn Aftermath.allocations(self) -> Map<TestId, (Address, Address)> {
  var shadow = @machine.fresh()
  Map.of(@order[..@at], test => {
    trace = @machine.run(edit shadow, test).trace
    (test, (trace.heap_start, trace.heap_end))
  })
}
