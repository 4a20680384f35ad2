// Shrinks a list of tests that shows a problem, and keeps the rest in sequence. There are two ways:
// - Dropping runs. A pass tries leaving out each run of tests of one size, and the next pass halves
//   that size. That's all that a set of tests, such as a cure, needs.
// - Cutting a stretch, which is any number of tests that end just before an order's polluter. If
//   the tests advance a counter that wraps at ten, they can only go in tens, and the runs may never
//   have such a size.
import ./suite { TestId }

// A pass is slow if the orders that it tries add up to more tests than this.
const max_quick_pass = 1_000_000

// `orders_tried` leaves out all that it takes to cut a stretch, and to shrink again at the end.
pub data ShortOrder { tests: List<TestId>, orders_tried: Int }

// Returns some of the tests, such that the problem shows with them, but not if any one is left out.
// It has to show with them all.
pub fn shrink_set(
  take tests: List<TestId>,
  shows_problem: pure fn([TestId]) -> Bool,
) -> List<TestId> {
  claim every at in 0..result.size { is_needed(result, at, shows_problem) }

  var passes = Passes.new(tests)
  while passes.drop_runs(shows_problem) {}
  passes.tests
}

// Like `shrink_set`, but the problem also goes away without any stretch that ends just before the
// polluter. `polluter_at` gives the polluter's place in an order that shows the problem.
pub fn shrink_order(
  take order: List<TestId>,
  polluter_at: pure fn([TestId]) -> Int,
  shows_problem: pure fn([TestId]) -> Bool,
) -> ShortOrder {
  claim every at in 0..result.tests.size { is_needed(result.tests, at, shows_problem) }
  claim every start in 0..polluter_at(result.tests) {
    is_stretch_needed(result.tests, start, polluter_at(result.tests), shows_problem)
  }

  var short = make_passes(order, polluter_at, shows_problem)
  loop {
    end = polluter_at(short.tests)
    shorter = cut_stretch(short.tests, end, end, shows_problem) else return short
    short.tests = make_passes(shorter, polluter_at, shows_problem).tests
  }
}

// Drops runs from an order until no single test can go. An order that stays long makes the passes
// ever slower, so after a slow one, this doesn't wait for the last to look for a stretch.
fn make_passes(
  take order: List<TestId>,
  polluter_at: pure fn([TestId]) -> Int,
  shows_problem: pure fn([TestId]) -> Bool,
) -> ShortOrder {
  claim every at in 0..result.tests.size { is_needed(result.tests, at, shows_problem) }

  var passes = Passes.new(order)
  while passes.drop_runs(shows_problem) {
    if passes.cost() > max_quick_pass { passes.cut_early(polluter_at(passes.tests), shows_problem) }
  }

  ShortOrder { orders_tried: passes.orders_tried, tests: passes.tests }
}

// `tests` is what the passes have left so far, and `run_size` is that of the latest.
type Passes { tests: List<TestId>, run_size: Size, orders_tried: Int = 0 }

fn Passes.new(take tests: List<TestId>) -> Passes { Passes { run_size: tests.size, tests } }

// Makes the next pass, and returns whether another is needed.
fn Passes.drop_runs(edit self, shows_problem: pure fn([TestId]) -> Bool) -> Bool {
  claim result or every at in 0..@tests.size { is_needed(@tests, at, shows_problem) }

  @run_size = max(@run_size / 2, 1)
  size_before = @tests.size
  var start = 0
  while start < @tests.size {
    invariant @tests.size <= size_before
    invariant if @run_size == 1 and @tests.size == size_before {
      every at in 0..start { is_needed(@tests, at, shows_problem) }
    }

    @orders_tried += 1
    shorter = @tests[..start] + @tests[min(start + @run_size, @tests.size)..]
    if shows(shorter, shows_problem) { @tests = shorter } else { start += @run_size }
  }

  // Dropping one test can make an earlier one needless, so the last pass has to drop nothing.
  @run_size > 1 or @tests.size < size_before
}

// About how many tests a pass like the latest would run now: one order for each run.
fn Passes.cost(self) -> Int { @tests.size * (@tests.size / @run_size) }

// Cuts out a long stretch that ends at `end`, if it can find one for an eighth of a pass's cost.
fn Passes.cut_early(edit self, end: Int, shows_problem: pure fn([TestId]) -> Bool) {
  // Each try runs the tests before its stretch, so the first n starts cost about n * n / 2. That's
  // cost / 8 when n is half the square root of the cost.
  affordable_starts = @cost().isqrt() / 2

  // A stretch of up to two runs is no sign that the passes are stuck, so it's left to them.
  long_starts = end - 2 * @run_size
  if cut_stretch(@tests, min(affordable_starts, long_starts), end, shows_problem) is some(shorter) {
    @tests = shorter
  }
}

// Cuts out the longest needless stretch that starts before `start_limit` and ends at `end`.
fn cut_stretch(
  order: [TestId],
  start_limit: Int,
  end: Int,
  shows_problem: pure fn([TestId]) -> Bool,
) -> List<TestId>? {
  claim if result is none {
    every start in 0..start_limit { is_stretch_needed(order, start, end, shows_problem) }
  }

  for start in 0..start_limit {
    shorter = order[..start] + order[end..]
    if shows(shorter, shows_problem) { return shorter }
  }

  none
}

// Whether the order was tried without this test, and the problem went away.
spec fn is_needed(order: [TestId], at: Int, shows_problem: pure fn([TestId]) -> Bool) -> Bool {
  0 <= at < order.size
    and shows(order.without(at), shows_problem) returns _
    and not shows(order.without(at), shows_problem)
}

spec fn is_stretch_needed(
  order: [TestId],
  start: Int,
  end: Int,
  shows_problem: pure fn([TestId]) -> Bool,
) -> Bool {
  0 <= start <= order.size
    and 0 <= end <= order.size
    and shows(order[..start] + order[end..], shows_problem) returns _
    and not shows(order[..start] + order[end..], shows_problem)
}

// A claim can say that a call of this returned, which it can't say of a call of the parameter.
fn shows(order: [TestId], shows_problem: pure fn([TestId]) -> Bool) -> Bool { shows_problem(order) }

test "just the tests that are needed are kept" (needed: Set<u8>) {
  order: List<TestId> = List.filled_by(256, test => test)
  shortest = shrink_set(order, tests => needed.all(test => tests.has(test)))
  expect shortest == order.filter(test => needed.has(u8(test)))
}

test "a test is dropped if only a needless one needed it" {
  expect shrink_set([0, 1, 2], tests => tests.has(2) and (tests.has(0) or not tests.has(1))) == [2]
}

test "an order is shrunk again once a stretch is cut out, and none of that is counted" {
  showing: List<List<TestId>> = [[0, 1, 2, 3, 4, 5, 6], [0, 1, 6], [1, 6]]
  var passes = Passes.new(showing[0])
  while passes.drop_runs(tests => showing.any(it => it == tests)) {}
  expect passes.tests == showing[0]
  expect shrink_order(showing[0], tests => tests.size - 1, tests => showing.any(it => it == tests))
    == ShortOrder { tests: [1, 6], orders_tried: passes.orders_tried }
}
