// These tests compare what's printed for random suites with what the reference machine does.
import random
import ./assembler { assemble }
import ./random_suites { random_suite }
import ./reference { Reference }

// Runs a random order, in which tests may repeat, and returns its lines once they've been checked.
fn check_run(seed: u64) -> List<Text> {
  text = random_suite(seed)
  (machine, reference) = (Machine.boot(assemble(text)), Reference.new(text))
  var rng = random.new(~seed)
  order: List<TestId> = List.filled_by(8, _ => rng.below(reference.tests.size))
  outcomes = machine.outcomes(order)
  printed = List.filled_by(order.size, at => outcome_text(machine, order[at], outcomes[at]))

  names = order.map(test => reference.tests[test])
  for at, line in printed { expect line == reference.outcome(names[..at + 1]) }
  printed
}

test "each test of an order ends as it does on the reference, at the same line" (seed: u64) {
  _ = check_run(seed)
}

test "outcomes agree on enough orders to meet every fault many times" {
  set_time_limit(120s)
  var printed = List<Text>()
  for seed in 0..2000 { printed.append(check_run(u64(seed))) }
  endings: List<Text> = [
    "passes", "is false", "pointer@", "has been freed", "is outside", "isn't a pointer",
    "used as a number", "can't have", "by zero", "stack is empty", "out of steps",
  ]

  expect endings.filter(ending => printed.count(line => line.contains(ending)) < 50) == []
}
