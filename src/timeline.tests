import random
import ./helpers { boot }
import ./random_suites { random_suite, relay_suite }
import ./sweep { Sweep }

// Moves the gap about at random, and compares each stop with a whole run on a fresh machine.
fn check_against_sweeps(text: Str, seed: u64) {
  machine = boot(text)
  var rng = random.new(~seed), order = machine.all_tests()
  rng.shuffle(edit order)
  var timeline = Timeline.new(machine, order)
  for _ in 0..12 {
    gap = rng.below(order.size)
    timeline.move_gap(gap)

    victim = order[gap]
    sweep = Sweep.new(machine, order[..gap] + order[gap + 1..] + [victim], (_, _, _) => false)
    passed = sweep.steps[victim].passed
    expect timeline.history_if_changed(passed) is none
    expect timeline.history_if_changed(not passed) == sweep.history(victim)
  }
}

test "wherever the gap has been, its test has the result and the history of a fresh run" {
  set_time_limit(120s)
  for seed in u64(0)..2000 {
    check_against_sweeps(random_suite(seed, max_tests: 16), seed)
    check_against_sweeps(relay_suite(seed), seed)
  }
}

test "a block that takes all of a test's steps doesn't run into the next test's" {
  machine = boot("""
    limit 10; global first; global second
    test victim; load r0, first; load r0, r0[7]; expect r0 == 0; end
    test a; alloc r0, 8; store first, r0; end
    test b; alloc r0, 8; store second, r0; end
    """)
  order = machine.all_tests()
  var timeline = Timeline.new(machine, order)
  timeline.move_gap(0)
  expect timeline.history_if_changed(false) == [1]
}
