// Searches a whole suite. The searches propose orders, and only `confirm` makes a Dependency.
import parallel
import ./dependency { Dependency, confirm, is_confirmed }
import ./machine { Machine }
import ./pairs { Survey }
import ./processor { Outcome }
import ./shrink { shrink }
import ./suite { TestId }
import ./sweep { LeftoverRead, Sweep }

// What was learned about one test.
pub data Verdict {
  alone: Outcome,
  dependencies: List<Dependency>,  // This test is the victim of each.
  unconfirmed: LeftoverRead?,  // If it's nobody's victim, this is the first leftover that it read.
  orders_tried: Int,  // This leaves out its run alone, and the runs that confirm a dependency.
}

// Returns a verdict for each test, in the suite's order.
pub fn find(machine: Machine) -> List<Verdict> {
  claim every verdict in result { all_confirmed(machine, verdict.dependencies) }

  survey = Survey.new(machine)
  tests = machine.all_tests()
  sweeps = [Sweep.new(machine, tests), Sweep.new(machine, tests.reversed())]
  parallel.map(tests, victim => investigate(machine, survey, sweeps, victim))
}

spec fn all_confirmed(machine: Machine, dependencies: [Dependency]) -> Bool {
  every dependency in dependencies { is_confirmed(machine, dependency) }
}

fn investigate(machine: Machine, survey: Survey, sweeps: [Sweep], victim: TestId) -> Verdict {
  claim all_confirmed(machine, result.dependencies)

  var dependencies = List<Dependency>(), orders_tried = 0
  for polluter in survey.polluters_of(machine, victim, edit orders_tried) {
    dependencies.push(confirm(machine, [], polluter, victim) else panic("a run is repeatable"))
  }

  passes_alone = survey.passes_alone(victim)
  for sweep in sweeps {
    step = sweep.steps[victim]
    if step.passed == passes_alone { continue }

    // If the victim read from a known polluter, a longer order would most likely repeat that
    // report.
    polluters = Set.of(dependencies.map(dependency => dependency.polluter))
    if step.sources.any(source => polluters.has(source)) { continue }

    var earlier = shrink(sweep.history(victim), order => {
      orders_tried += 1
      machine.passes(machine.after(order), victim) != passes_alone
    })

    polluter = earlier.pop() else panic("the victim's result differs from its result alone")
    if polluters.has(polluter) { continue }
    dependencies.push(confirm(machine, earlier, polluter, victim) else panic("each test is needed"))
  }

  leftovers = sweeps.filter_map(sweep => sweep.steps[victim].first_leftover)
  unconfirmed: LeftoverRead? = if dependencies.is_empty() { leftovers.first() } else { none }
  Verdict { alone: survey.solos[victim].outcome, dependencies, unconfirmed, orders_tried }
}
