// Searches a whole suite. The searches propose orders, and only `confirm` makes a Dependency.
import parallel
import ./dependency { Dependency, confirm, has_true_leak, is_confirmed }
import ./machine { Machine }
import ./pairs { Survey }
import ./processor { Outcome }
import ./shrink { shrink }
import ./suite { TestId }
import ./sweep { LeftoverRead, Sweep }

// What was learned about one test.
pub data Verdict {
  alone: Outcome,
  dependencies: List<Dependency>,  // This test is the victim of each.
  unconfirmed: LeftoverRead?,  // If it's nobody's victim, this is the first leftover that it read.
  orders_tried: Int,  // This leaves out its run alone, and the runs that confirm a dependency.
}

// Returns a verdict for each test, in the suite's order.
pub fn find(machine: Machine) -> List<Verdict> {
  claim result.size == machine.suite.tests.size
  claim every victim, verdict in result { is_true_of(machine, victim, verdict) }

  // No victim is missed whose result changes when the whole suite runs forward or backward.
  claim every victim, verdict in result {
    if verdict.dependencies.is_empty() {
      tests = machine.all_tests()
      passes_alone = machine.passes_after([], victim)
      machine.passes_after(tests[..victim], victim) == passes_alone
        and machine.passes_after(tests.reversed()[..tests.size - 1 - victim], victim)
          == passes_alone
    }
  }

  survey = Survey.new(machine)
  tests = machine.all_tests()
  sweeps = [Sweep.new(machine, tests), Sweep.new(machine, tests.reversed())]
  parallel.map(tests, victim => investigate(machine, survey, sweeps, victim))
}

spec fn is_true_of(machine: Machine, victim: TestId, verdict: Verdict) -> Bool {
  verdict.alone == machine.run_after([], victim).outcome
    and (verdict.dependencies.is_empty() or verdict.unconfirmed is none)
    and all_hold(machine, victim, verdict.dependencies)
}

spec fn all_hold(machine: Machine, victim: TestId, dependencies: [Dependency]) -> Bool {
  every dependency in dependencies {
    dependency.victim == victim
      and is_confirmed(machine, dependency)
      and has_true_leak(machine, dependency)
      and needs_each_test(machine, dependency)
  }
}

// Whether the victim has the result that it has alone, once any one of the other tests is left out.
spec fn needs_each_test(machine: Machine, dependency: Dependency) -> Bool {
  Dependency { victim, polluted, .. } = dependency
  every at in 0..polluted.order.size - 1 {
    others = polluted.order[..polluted.order.size - 1].without(at)
    machine.passes_after(others, victim) == machine.passes_after([], victim)
  }
}

fn investigate(machine: Machine, survey: Survey, sweeps: [Sweep], victim: TestId) -> Verdict {
  proved require survey.has_outcomes_of(machine)
  claim is_true_of(machine, victim, result)
  claim if result.dependencies.is_empty() {
    every sweep in sweeps {
      sweep.steps.get(victim)?.passed == machine.passes_after([], victim)
    }
  }

  var dependencies = List<Dependency>(), orders_tried = 0
  for polluter in survey.polluters_of(machine, victim, edit orders_tried) {
    dependencies.push(confirm(machine, [], polluter, victim) else panic("a run is repeatable"))
  }

  passes_alone = survey.passes_alone(victim)
  for sweep in sweeps {
    invariant all_hold(machine, victim, dependencies)

    step = sweep.steps[victim]
    if step.passed == passes_alone { continue }

    // If the victim read from a known polluter, a longer order would most likely repeat that
    // report.
    polluters = Set.of(dependencies.map(dependency => dependency.polluter))
    if step.sources.any(source => polluters.has(source)) { continue }

    var earlier = shrink(sweep.history(victim), edit orders_tried, order => {
      machine.passes(machine.after(order), victim) != passes_alone
    })

    spec needed = earlier
    prove every at in 0..needed.size {
      machine.passes_after(needed.without(at), victim) == passes_alone
    }

    polluter = earlier.pop() else panic("the victim's result differs from its result alone")
    if polluters.has(polluter) { continue }
    dependencies.push(confirm(machine, earlier, polluter, victim) else panic("each test is needed"))
  }

  leftovers = sweeps.filter_map(sweep => sweep.steps[victim].first_leftover)
  unconfirmed: LeftoverRead? = if dependencies.is_empty() { leftovers.first() } else { none }
  Verdict { alone: survey.solos[victim].outcome, dependencies, unconfirmed, orders_tried }
}
