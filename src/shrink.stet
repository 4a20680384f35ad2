// Shortens an order that shows a problem, by dropping ever smaller runs of tests from it.
import ./suite { TestId }

// A pass is slow if the orders that it tries add up to more tests than this.
const max_quick_pass = 1_000_000

// Returns some of the tests, in their order, such that the problem shows with them. It doesn't if
// any one is left out, or any stretch that ends at `stretch_end`. It has to show with the whole
// order. Each order that's tried is counted, but for the extra ones that the stretches take.
pub fn shrink(
  take order: List<TestId>,
  edit tried: Int,
  stretch_end: pure fn([TestId]) -> Int,
  shows_problem: pure fn([TestId]) -> Bool,
) -> List<TestId> {
  claim every at in 0..result.size { is_needed(result, at, shows_problem) }
  claim every start in 0..stretch_end(result) {
    is_stretch_needed(result, start, stretch_end(result), shows_problem)
  }

  var short = drop_runs(order, edit tried, stretch_end, shows_problem), uncounted = 0
  loop {
    end = stretch_end(short)
    shorter = cut_stretch(short, end, end, shows_problem) else return short
    short = drop_runs(shorter, edit uncounted, stretch_end, shows_problem)
  }
}

// Cuts out the longest needless stretch that starts before `start_limit` and ends at `end`.
fn cut_stretch(
  order: [TestId],
  start_limit: Int,
  end: Int,
  shows_problem: pure fn([TestId]) -> Bool,
) -> List<TestId>? {
  claim if result is none {
    every start in 0..start_limit { is_stretch_needed(order, start, end, shows_problem) }
  }

  for start in 0..start_limit {
    shorter = order[..start] + order[end..]
    if shows(shorter, shows_problem) { return shorter }
  }

  none
}

fn drop_runs(
  take order: List<TestId>,
  edit tried: Int,
  stretch_end: pure fn([TestId]) -> Int,
  shows_problem: pure fn([TestId]) -> Bool,
) -> List<TestId> {
  claim every at in 0..result.size { is_needed(result, at, shows_problem) }

  var run_size = order.size
  loop {
    run_size = max(run_size / 2, 1)
    size_before = order.size
    var start = 0
    while start < order.size {
      invariant order.size <= size_before
      invariant if run_size == 1 and order.size == size_before {
        every at in 0..start { is_needed(order, at, shows_problem) }
      }

      tried += 1
      shorter = order[..start] + order[min(start + run_size, order.size)..]
      if shows(shorter, shows_problem) { order = shorter } else { start += run_size }
    }

    // Dropping one test can make an earlier one needless, so the last pass has to drop nothing.
    if run_size == 1 and order.size == size_before { return order }

    // With a counter that wraps, only runs of certain sizes can go, so the order may stay long for
    // ever slower passes. A stretch of under two runs is no sign of that, so it's left to them.
    cost = order.size * (order.size / run_size)
    if cost > max_quick_pass {
      end = stretch_end(order)
      start_limit = min(cost.isqrt() / 2, end - 2 * run_size)  // This adds an eighth to the cost.
      if cut_stretch(order, start_limit, end, shows_problem) is some(shorter) { order = shorter }
    }
  }
}

// Whether the order was tried without this test, and the problem went away.
spec fn is_needed(order: [TestId], at: Int, shows_problem: pure fn([TestId]) -> Bool) -> Bool {
  0 <= at < order.size
    and shows(order.without(at), shows_problem) returns _
    and not shows(order.without(at), shows_problem)
}

spec fn is_stretch_needed(
  order: [TestId],
  start: Int,
  end: Int,
  shows_problem: pure fn([TestId]) -> Bool,
) -> Bool {
  0 <= start <= order.size
    and 0 <= end <= order.size
    and shows(order[..start] + order[end..], shows_problem) returns _
    and not shows(order[..start] + order[end..], shows_problem)
}

// A claim can say that a call of this returned, which it can't say of a call of the parameter.
fn shows(order: [TestId], shows_problem: pure fn([TestId]) -> Bool) -> Bool { shows_problem(order) }

test "just the tests that are needed are kept" (needed: Set<u8>) {
  order: List<TestId> = List.filled_by(256, test => test)
  var tried = 0
  shortest = shrink(order, edit tried, _ => 0, tests => needed.all(test => tests.has(test)))
  expect shortest == order.filter(test => needed.has(u8(test)))
}

test "a test is dropped if only a needless one needed it" {
  var tried = 0
  expect shrink(
    [0, 1, 2],
    edit tried,
    _ => 0,
    tests => tests.has(2) and (tests.has(0) or not tests.has(1)),
  ) == [2]
}

test "an order is shrunk again once a stretch is cut out, and none of that is counted" {
  showing: List<List<TestId>> = [[0, 1, 2, 3, 4, 5, 6], [0, 1, 6], [1, 6]]
  var tried = 0, tried_with_cuts = 0
  expect shrink(showing[0], edit tried, _ => 0, tests => showing.any(it => it == tests))
    == showing[0]
  shortest = shrink(
    showing[0],
    edit tried_with_cuts,
    tests => tests.size - 1,
    tests => showing.any(it => it == tests),
  )

  expect shortest == [1, 6] and tried_with_cuts == tried
}
