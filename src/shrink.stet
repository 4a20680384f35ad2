// Shortens an order that shows a problem, by dropping ever smaller runs of tests from it.
import ./suite { TestId }

// Returns some of the tests, in their order, such that the problem shows with them but not if any
// one is left out. It has to show with the whole order.
pub fn shrink(take order: List<TestId>, shows_problem: fn([TestId]) -> Bool) -> List<TestId> {
  var run_size = order.size
  loop {
    run_size = max(run_size / 2, 1)
    size_before = order.size
    var start = 0
    while start < order.size {
      shorter = order[..start] + order[min(start + run_size, order.size)..]
      if shows_problem(shorter) { order = shorter } else { start += run_size }
    }

    // Dropping one test can make an earlier one needless, so the last pass has to drop nothing.
    if run_size == 1 and order.size == size_before { return order }
  }
}

test "just the tests that are needed are kept" (needed: Set<u8>) {
  order: List<TestId> = List.filled_by(256, test => test)
  shortest = shrink(order, tests => needed.all(test => tests.has(test)))
  expect shortest == order.filter(test => needed.has(u8(test)))
}

test "a test is dropped if only a needless one needed it" {
  expect shrink([0, 1, 2], tests => tests.has(2) and (tests.has(0) or not tests.has(1))) == [2]
}
