// What `find` concludes about one test, and what has to be true of that, whichever step found it.
import ./dependency { Dependency, confirm, has_true_leak, is_confirmed }
import ./machine { Machine }
import ./processor { Outcome }
import ./shrink { shrink_order }
import ./suite { TestId }
import ./variable { Variable }

// A read of a word that doesn't have its fresh value.
pub data LeftoverRead { variable: Variable, changed_by: TestId, line: Size }

// What was learned about one test.
pub data Verdict {
  alone: Outcome,
  dependencies: List<Dependency>,  // This test is the victim of each.
  unconfirmed: LeftoverRead?,      // The first leftover that it read, if it's nobody's victim.
  orders_tried: Int,               // NOTES.md says which orders are counted.
}

pub spec fn is_true_of(machine: Machine, victim: TestId, verdict: Verdict) -> Bool {
  verdict.alone == machine.run_after([], victim).outcome
    and (verdict.dependencies.is_empty() or verdict.unconfirmed is none)
    and all_hold(machine, victim, verdict.dependencies)
}

// Whether these are true verdicts on the suite's tests from `first` on.
pub spec fn are_true_from(machine: Machine, first: TestId, verdicts: [Verdict]) -> Bool {
  first + verdicts.size <= machine.suite.tests.size
    and every at, verdict in verdicts { is_true_of(machine, first + at, verdict) }
}

spec fn all_hold(machine: Machine, victim: TestId, dependencies: [Dependency]) -> Bool {
  every dependency in dependencies { holds(machine, victim, dependency) }
}

spec fn holds(machine: Machine, victim: TestId, dependency: Dependency) -> Bool {
  opaque

  dependency.victim == victim
    and is_confirmed(machine, dependency)
    and has_true_leak(machine, dependency)
    and needs_each_test(machine, dependency)
    and needs_each_stretch(machine, dependency)
}

// Whether the victim has the result that it has alone, once any one of the other tests is left out.
spec fn needs_each_test(machine: Machine, dependency: Dependency) -> Bool {
  Dependency { victim, polluted, .. } = dependency
  every at in 0..polluted.order.size - 1 {
    others = polluted.order[..polluted.order.size - 1].without(at)
    machine.passes_after(others, victim) == machine.passes_after([], victim)
  }
}

// Whether the same goes for any stretch of tests that ends just before the polluter.
spec fn needs_each_stretch(machine: Machine, dependency: Dependency) -> Bool {
  Dependency { polluter, victim, polluted, .. } = dependency
  every kept in 0..polluted.order.size - 2 {
    others = polluted.order[..kept] + [polluter]
    machine.passes_after(others, victim) == machine.passes_after([], victim)
  }
}

// A dependency, and the number of suggested orders that it took to make its order short.
pub data Finding { dependency: Dependency, orders_tried: Int }

// Shrinks the suspects to a short order, and confirms it. They have to change the victim's result
// when they all run before it.
pub fn dependency_among(
  machine: Machine,
  take suspects: List<TestId>,
  victim: TestId,
  passes_alone: Bool,
) -> Finding {
  proved require passes_alone == machine.passes_after([], victim)
  claim holds(machine, victim, result.dependency)

  short = shrink_order(
    suspects,
    order => order.size - 1,
    order => machine.passes(machine.after(order), victim) != passes_alone,
  )

  var earlier = take short.tests
  spec needed = earlier
  prove every at in 0..needed.size {
    machine.passes_after(needed.without(at), victim) == passes_alone
  }

  polluter = earlier.pop() else panic("the victim's result differs from its result alone")
  dependency = confirm(machine, earlier, polluter, victim) else panic("each test is needed")
  Finding { dependency, orders_tried: short.orders_tried }
}
