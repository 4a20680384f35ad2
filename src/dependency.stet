// Confirms a dependency by running the victim with and without its polluter, and finds the variable
// that makes the difference. However a search came by its suspicion, this has the last word.
import ./culprit { Experiment }
import ./leak { Leak }
import ./machine { Machine }
import ./processor { Outcome }
import ./shadow { Shadow, Trace }
import ./suite { TestId }

// An order, and the outcome of its last test.
pub data Trial { order: List<TestId>, outcome: Outcome }

// A report from `find`. The polluter runs just before the victim, which reads the leak itself, and
// may be polluted by it or need it. `explain` has a Pollution instead, whose comment says why.
pub data Dependency {
  polluter: TestId,
  victim: TestId,
  polluted: Trial,
  control: Trial,
  leak: Leak,
}

// Whether a run of the victim, from this memory, read the variable as the polluter left it.
pub fn Dependency.is_met_in(self, shadow: Shadow, trace: Trace) -> Bool {
  trace.has_read(@leak.address) and shadow.last_changer(@leak.address) == @polluter
}

// Whether the run command would print this outcome last, if it were given this order.
pub spec fn reproduces(machine: Machine, trial: Trial) -> Bool {
  machine.outcomes(trial.order).last() == trial.outcome
}

pub spec fn is_confirmed(machine: Machine, dependency: Dependency) -> Bool {
  Dependency { polluter, victim, polluted, control, .. } = dependency
  reproduces(machine, polluted)
    and reproduces(machine, control)
    and (polluted.outcome is :passed) != (control.outcome is :passed)
    and control.order.last() == victim
    and polluted.order == control.order[..control.order.size - 1] + [polluter, victim]
}

// Whether the word that's named is one that the polluter left with another value than it found, and
// that the victim then read, with the values and the lines that are stated.
spec fn is_true_leak(
  machine: Machine,
  start: Shadow,
  polluter: TestId,
  victim: TestId,
  leak: Leak,
) -> Bool {
  written = machine.probe(start, polluter).trace
  polluted = start.recorded(machine.image, polluter, written)
  seen = machine.probe(polluted, victim).trace
  address = leak.address
  leak.variable.address_in(seen) == address
    and leak.before != leak.after
    and start.value(machine.image, address) == leak.before
    and polluted.value(machine.image, address) == leak.after
    and polluted.last_changer(address) == polluter
    and written.touches.get(address)?.written_at == leak.written_at
    and seen.touches.get(address)?.before == leak.after
    and seen.touches.get(address)?.read_at == leak.read_at
}

pub spec fn has_true_leak(machine: Machine, dependency: Dependency) -> Bool {
  Dependency { polluter, victim, control, leak, .. } = dependency
  control.order.size > 0
    and is_true_leak(
      machine,
      machine.memory_after(control.order[..control.order.size - 1]),
      polluter,
      victim,
      leak,
    )
}

pub fn run_trial(machine: Machine, take order: List<TestId>) -> Trial {
  claim result.order == old order and reproduces(machine, result)

  outcome = machine.outcomes(order).last() else panic("an order ends with its victim")
  Trial { order, outcome }
}

// Returns the dependency if running the polluter between the earlier tests and the victim changes
// the victim's result.
pub fn confirm(
  machine: Machine,
  earlier: [TestId],
  polluter: TestId,
  victim: TestId,
) -> Dependency? {
  claim if result is some(dependency) {
    dependency.polluter == polluter
      and dependency.victim == victim
      and dependency.control.order == earlier + [victim]
      and is_confirmed(machine, dependency)
      and has_true_leak(machine, dependency)
  }

  // A real difference is never turned down.
  claim if result is none {
    (machine.outcomes(earlier + [polluter, victim]).last() is some(:passed))
      == (machine.outcomes(earlier + [victim]).last() is some(:passed))
  }

  polluted = run_trial(machine, earlier + [polluter, victim])
  control = run_trial(machine, earlier + [victim])
  if (polluted.outcome is :passed) == (control.outcome is :passed) { return none }
  leak = find_leak(machine, machine.after(earlier), polluter, victim)
  Dependency { polluter, victim, polluted, control, leak }
}

// The victim may read many of the polluter's changes, most of them harmless. This names one.
fn find_leak(machine: Machine, start: Shadow, polluter: TestId, victim: TestId) -> Leak {
  claim is_true_leak(machine, start, polluter, victim, result)

  written = machine.probe(start, polluter).trace
  polluted = start.recorded(machine.image, polluter, written)
  victim_run = machine.probe(polluted, victim)
  suspects = victim_run.trace.touches.filter_map((address, touch) => {
    is_changed =
      address < written.heap_start and touch.before != start.value(machine.image, address)
    if is_changed and touch.was_read() { address } else { none }
  })

  experiment = Experiment {
    machine,
    start,
    written,
    writer: polluter,
    between: [],
    victim,
    changes_fail: victim_run.outcome is not :passed,
  }

  Leak.between(written, victim_run.trace, experiment.word_for_find(suspects))
}
