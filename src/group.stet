// Merges the reports in which one test pollutes others single-handed.
//
// Each victim was confirmed by itself, but in one order they can disturb each other. So the merged
// order and its control are both run, and a victim that they don't show keeps its own report.
import parallel
import ./dependency { Dependency, Leak }
import ./finder { Verdict }
import ./machine { Machine, Run }
import ./processor { Outcome }
import ./shadow { Address, Trace, Word }
import ./suite { TestId }
import ./variable { Variable }

// A victim that passes in its group's control, and has this outcome in its order.
pub data Member {
  victim: TestId,
  outcome: Outcome,
  leak: Leak?,  // This is none if an earlier member has the same variable.
}

pub data Group { polluter: TestId, members: List<Member> }

pub fn Group.victims(self) -> List<TestId> { @members.map(member => member.victim) }

// Returns the groups by their polluters' places in the suite.
pub fn find_groups(machine: Machine, verdicts: [Verdict]) -> List<Group> {
  var pairs_by_polluter = List.filled(verdicts.size, List<Dependency>())
  for verdict in verdicts {
    for dependency in verdict.dependencies {
      if is_polluted_pair(dependency) { pairs_by_polluter[dependency.polluter].push(dependency) }
    }
  }

  groups = parallel.filled_by(verdicts.size, polluter => {
    merge_most(machine, verdicts, polluter, pairs_by_polluter[polluter])
  })

  groups.filter(group => group.members.size >= 2)
}

// Returns the dependencies that no group shows, in the verdicts' sequence.
pub fn unmerged(verdicts: [Verdict], groups: [Group]) -> List<Dependency> {
  var merged = Set<(TestId, TestId)>()
  for group in groups {
    for member in group.members { merged.add((group.polluter, member.victim)) }
  }

  var dependencies = verdicts.flat_map(verdict => verdict.dependencies)
  dependencies.retain(dependency => {
    not (is_polluted_pair(dependency) and merged.has((dependency.polluter, dependency.victim)))
  })

  dependencies
}

fn is_polluted_pair(dependency: Dependency) -> Bool {
  dependency.polluted.order.size == 2 and dependency.polluted.outcome is not :passed
}

// One early victim that tidies up can keep hundreds out, so this also tries without the likes of
// it.
fn merge_most(
  machine: Machine,
  verdicts: [Verdict],
  polluter: TestId,
  pairs: [Dependency],
) -> Group {
  if pairs.size < 2 { return Group { polluter, members: [] } }
  first = merge(machine, polluter, pairs)
  if first.members.size == pairs.size { return first }
  second = merge(machine, polluter, without_meddlers(machine, verdicts, pairs))
  if second.members.size > first.members.size { second } else { first }
}

// Leaves out each victim that pollutes a later one that's kept, or erases the change that it reads.
fn without_meddlers(
  machine: Machine,
  verdicts: [Verdict],
  pairs: [Dependency],
) -> List<Dependency> {
  var meddlers = Set<TestId>(), later_polluters = Set<TestId>(), later_words = Set<Address>()
  for pair in reverse pairs {
    if later_polluters.has(pair.victim) or erases_any(machine, pair, later_words) {
      meddlers.add(pair.victim)
      continue
    }

    later_words.add(pair.leak.address)
    for dependency in verdicts[pair.victim].dependencies {
      if is_polluted_pair(dependency) { later_polluters.add(dependency.polluter) }
    }
  }

  pairs.filter(pair => not meddlers.has(pair.victim))
}

// Whether the victim leaves one of the words with the same value in its order as in its control.
fn erases_any(machine: Machine, pair: Dependency, words: Set<Address>) -> Bool {
  (polluted, control) = (machine.after(pair.polluted.order), machine.after(pair.control.order))
  words.any(word => polluted.value(machine.image, word) == control.value(machine.image, word))
}

// Takes each victim that the order and the control show, after those that have been taken so far.
fn merge(machine: Machine, polluter: TestId, pairs: [Dependency]) -> Group {
  var polluted = machine.after([polluter]), control = machine.fresh()
  var members = List<Member>(), named = Set<Variable>()
  for pair in pairs {
    victim = pair.victim
    Run { outcome, trace } = machine.probe(polluted, victim)
    control_run = machine.probe(control, victim)
    if outcome is :passed or control_run.outcome is not :passed { continue }

    // The polluter runs alike in all of its pairs, so a name always stands for the same change.
    var leak: Leak? = none
    if not named.has(pair.leak.variable) {
      leak = as_read_in(trace, pair.leak, control.value(machine.image, pair.leak.address))
      if leak is none { continue }
      named.add(pair.leak.variable)
    }

    members.push(Member { victim, outcome, leak })
    polluted.record(machine.image, victim, trace)
    control.record(machine.image, victim, control_run.trace)
  }

  Group { polluter, members }
}

// Returns the leak with the line at which this trace read it. Earlier victims may have built on the
// change, as on a counter, but if they gave the word the control's value, nothing of it was read.
fn as_read_in(trace: Trace, leak: Leak, in_control: Word) -> Leak? {
  touch = try trace.touches.get(leak.address)
  if touch.before != leak.after and touch.before == in_control { return none }
  Leak { ..leak, read_at: try touch.read_at }
}
