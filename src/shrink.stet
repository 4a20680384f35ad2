// Shortens an order that shows a problem, by dropping ever smaller runs of tests from it.
import ./suite { TestId }

// Returns some of the tests, in their order, such that the problem shows with them but not if any
// one is left out. It has to show with the whole order. Each order that's tried is counted.
pub fn shrink(
  take order: List<TestId>,
  edit tried: Int,
  shows_problem: pure fn([TestId]) -> Bool,
) -> List<TestId> {
  claim every at in 0..result.size { is_needed(result, at, shows_problem) }

  var run_size = order.size
  loop {
    run_size = max(run_size / 2, 1)
    size_before = order.size
    var start = 0
    while start < order.size {
      invariant order.size <= size_before
      invariant if run_size == 1 and order.size == size_before {
        every at in 0..start { is_needed(order, at, shows_problem) }
      }

      tried += 1
      shorter = order[..start] + order[min(start + run_size, order.size)..]
      if shows(shorter, shows_problem) { order = shorter } else { start += run_size }
    }

    // Dropping one test can make an earlier one needless, so the last pass has to drop nothing.
    if run_size == 1 and order.size == size_before { return order }
  }
}

// Whether the order was tried without this test, and the problem went away.
spec fn is_needed(order: [TestId], at: Int, shows_problem: pure fn([TestId]) -> Bool) -> Bool {
  0 <= at < order.size
    and shows(order.without(at), shows_problem) returns _
    and not shows(order.without(at), shows_problem)
}

// A claim can say that a call of this returned, which it can't say of a call of the parameter.
fn shows(order: [TestId], shows_problem: pure fn([TestId]) -> Bool) -> Bool { shows_problem(order) }

test "just the tests that are needed are kept" (needed: Set<u8>) {
  order: List<TestId> = List.filled_by(256, test => test)
  var tried = 0
  shortest = shrink(order, edit tried, tests => needed.all(test => tests.has(test)))
  expect shortest == order.filter(test => needed.has(u8(test)))
}

test "a test is dropped if only a needless one needed it" {
  var tried = 0
  expect shrink([0, 1, 2], edit tried, tests => tests.has(2) and (tests.has(0) or not tests.has(1)))
    == [2]
}
