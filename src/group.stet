// Merges the reports in which one test pollutes others single-handed.
//
// Each victim was confirmed by itself, but in one order they can disturb each other. So the merged
// order and its control are both run, and a victim that they don't show keeps its own report.
import parallel
import ./dependency { Dependency }
import ./leak { Leak }
import ./machine { Machine, Run }
import ./phrases { change_text }
import ./processor { Outcome }
import ./shadow { Address, Trace, Word }
import ./suite { TestId }
import ./verdict { Verdict }

// A victim that passes in its group's control, and has this outcome in its order.
pub data Member {
  victim: TestId,
  outcome: Outcome,
  leak: Leak?,  // This is none if an earlier member has a variable that looks the same.
}

pub data Group { polluter: TestId, members: List<Member> }

pub fn Group.victims(self) -> List<TestId> { @members.map(member => member.victim) }

spec fn victims_of(members: [Member]) -> [TestId] { members.map(member => member.victim) }

// Whether each victim fails in the merged order as stated, and passes in the control.
spec fn all_hold(machine: Machine, polluter: TestId, members: [Member]) -> Bool {
  every at, member in members { holds(machine, polluter, victims_of(members[..at]), member) }
}

spec fn holds(machine: Machine, polluter: TestId, earlier: [TestId], member: Member) -> Bool {
  run = machine.run_after([polluter] + earlier, member.victim)
  run.outcome == member.outcome
    and member.outcome is not :passed
    and machine.passes_after(earlier, member.victim)
    and if member.leak is some(leak) {
      run.trace.touches.get(leak.address)?.read_at == leak.read_at
        and run.trace.touches.get(leak.address)?.before == leak.after
    }
}

// Whether the member has this dependency's victim and its variable, but for the line of the read.
spec fn Member.stands_for(self, dependency: Dependency) -> Bool {
  dependency.victim == @victim
    and if @leak is some(leak) { leak == Leak { ..dependency.leak, read_at: leak.read_at } }
}

spec fn is_pair_of(polluter: TestId, dependency: Dependency) -> Bool {
  dependency.polluter == polluter
    and dependency.polluted.order.size == 2
    and dependency.polluted.outcome is not :passed
}

// Whether each member stands for one of the pairs, and no victim has more members than pairs.
spec fn is_drawn_from(members: [Member], pairs: [Dependency]) -> Bool {
  (every member in members {
    any pair in pairs { member.stands_for(pair) }
  })
    and every victim: TestId {
      members.count(it => it.victim == victim) <= pairs.count(it => it.victim == victim)
    }
}

spec fn Group.has(self, polluter: TestId, victim: TestId) -> Bool {
  @polluter == polluter and any member in @members { member.victim == victim }
}

spec fn is_merged(groups: [Group], dependency: Dependency) -> Bool {
  Dependency { polluter, victim, .. } = dependency
  is_pair_of(polluter, dependency) and any group in groups { group.has(polluter, victim) }
}

// Returns the groups by their polluters' places in the suite.
pub fn find_groups(machine: Machine, verdicts: [Verdict]) -> List<Group> {
  claim every group in result {
    group.members.size >= 2 and all_hold(machine, group.polluter, group.members)
  }

  // No dependency is made up, or merged twice.
  claim every group in result {
    reported = verdicts.flat_map(verdict => verdict.dependencies)
    is_drawn_from(group.members, reported.filter(it => is_pair_of(group.polluter, it)))
  }

  claim every at in 1..result.size { result[at - 1].polluter < result[at].polluter }

  dependencies = verdicts.flat_map(verdict => verdict.dependencies)
  var pairs_by_polluter = List.filled(verdicts.size, List<Dependency>())
  for at, dependency in dependencies {
    invariant every polluter, pairs in pairs_by_polluter {
      pairs == dependencies[..at].filter(it => is_pair_of(polluter, it))
    }

    if is_polluted_pair(dependency) { pairs_by_polluter[dependency.polluter].push(dependency) }
  }

  groups = parallel.filled_by(verdicts.size, polluter => {
    merge_most(machine, verdicts, polluter, pairs_by_polluter[polluter])
  })

  groups.filter(group => group.members.size >= 2)
}

// Returns the polluter and the victim of each dependency that a group shows.
pub fn merged_pairs(groups: [Group]) -> Set<(TestId, TestId)> {
  claim every dependency: Dependency {
    keeps_own_report(dependency, result) == not is_merged(groups, dependency)
  }

  var merged = Set<(TestId, TestId)>()
  for group in groups {
    merged.extend(group.members.map(member => (group.polluter, member.victim)))
  }

  merged
}

pub fn keeps_own_report(dependency: Dependency, merged: Set<(TestId, TestId)>) -> Bool {
  not (is_polluted_pair(dependency) and merged.has((dependency.polluter, dependency.victim)))
}

fn is_polluted_pair(dependency: Dependency) -> Bool {
  dependency.polluted.order.size == 2 and dependency.polluted.outcome is not :passed
}

// One early victim that tidies up can keep hundreds out, so this also tries without any such.
fn merge_most(
  machine: Machine,
  verdicts: [Verdict],
  polluter: TestId,
  pairs: [Dependency],
) -> Group {
  claim result.polluter == polluter and all_hold(machine, polluter, result.members)
  claim is_drawn_from(result.members, pairs)

  if pairs.size < 2 { return Group { polluter, members: [] } }
  first = merge(machine, polluter, pairs)
  if first.members.size == pairs.size { return first }
  second = merge(machine, polluter, without_meddlers(machine, verdicts, pairs))
  if second.members.size > first.members.size { second } else { first }
}

// Leaves out each victim that pollutes a later one that's kept, or erases the change that it reads.
fn without_meddlers(
  machine: Machine,
  verdicts: [Verdict],
  pairs: [Dependency],
) -> List<Dependency> {
  var meddlers = Set<TestId>(), later_polluters = Set<TestId>()
  var later_changes = Map<Address, Word>()
  for pair in reverse pairs {
    if later_polluters.has(pair.victim) or erases_any(machine, pair, later_changes) {
      meddlers.add(pair.victim)
      continue
    }

    later_changes[pair.leak.address] = pair.leak.after
    for dependency in verdicts[pair.victim].dependencies {
      if is_polluted_pair(dependency) { later_polluters.add(dependency.polluter) }
    }
  }

  pairs.filter(pair => not meddlers.has(pair.victim))
}

// Whether the victim leaves any other value in one of the words than the polluter did.
fn erases_any(machine: Machine, pair: Dependency, changes: Map<Address, Word>) -> Bool {
  left = machine.after(pair.polluted.order)
  changes.any((address, value) => left.value(machine.image, address) != value)
}

// Takes each victim that the order and the control show, after those that have been taken so far.
fn merge(machine: Machine, polluter: TestId, pairs: [Dependency]) -> Group {
  claim result.polluter == polluter and all_hold(machine, polluter, result.members)
  claim is_drawn_from(result.members, pairs)

  var polluted = machine.after([polluter]), control = machine.fresh()
  var members = List<Member>(), named = Set<Text>()
  for at, pair in pairs {
    invariant is_drawn_from(members, pairs[..at])
    invariant identical(polluted, machine.memory_after([polluter] + victims_of(members)))
    invariant identical(control, machine.memory_after(victims_of(members)))

    victim = pair.victim
    Run { outcome, trace } = machine.probe(polluted, victim)
    control_run = machine.probe(control, victim)
    if outcome is :passed or control_run.outcome is not :passed { continue }

    // Two variables share a line if their routes only differ in the part that's hidden.
    change = change_text(machine, pair.leak)
    var leak: Leak? = none
    if not named.has(change) {
      leak = as_read_in(trace, pair.leak)
      if leak is none { continue }
      named.add(change)
    }

    members.push(Member { victim, outcome, leak })
    polluted.record(machine.image, victim, trace)
    control.record(machine.image, victim, control_run.trace)
  }

  Group { polluter, members }
}

// Returns the leak with the line at which this trace read it, if it got the polluter's value.
fn as_read_in(trace: Trace, leak: Leak) -> Leak? {
  touch = try trace.touches.get(leak.address)
  if touch.before != leak.after { return none }
  Leak { ..leak, read_at: try touch.read_at }
}
