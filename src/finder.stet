// Searches a whole suite. The searches propose orders, and only `confirm` makes a Dependency.
import parallel
import ./dependency { Dependency, confirm, is_confirmed }
import ./machine { Machine }
import ./pairs { Survey }
import ./processor { Outcome }
import ./suite { TestId }

// What was learned about one test.
pub data Verdict {
  alone: Outcome,
  dependencies: List<Dependency>,  // This test is the victim of each.
  orders_tried: Int,  // This leaves out its run alone, and the runs that confirm a dependency.
}

// Returns a verdict for each test, in the suite's order.
pub fn find(machine: Machine) -> List<Verdict> {
  claim every verdict in result { all_confirmed(machine, verdict.dependencies) }

  survey = Survey.new(machine)
  parallel.map(machine.all_tests(), victim => investigate(machine, survey, victim))
}

spec fn all_confirmed(machine: Machine, dependencies: [Dependency]) -> Bool {
  every dependency in dependencies { is_confirmed(machine, dependency) }
}

fn investigate(machine: Machine, survey: Survey, victim: TestId) -> Verdict {
  claim all_confirmed(machine, result.dependencies)

  var dependencies = List<Dependency>(), orders_tried = 0
  for polluter in survey.polluters_of(machine, victim, edit orders_tried) {
    dependencies.push(confirm(machine, [], polluter, victim) else panic("a run is repeatable"))
  }

  Verdict { alone: survey.solos[victim].outcome, dependencies, orders_tried }
}
