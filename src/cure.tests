import random
import ./helpers { boot }
import ./random_suites { random_suite, relay_suite }
import ./reference { Reference }

test "a test that a later one cleans up after isn't part of the cure" {
  machine = boot("""
    global mode; global lock
    test sets_mode; store mode, 1; end
    test locks; store lock, 1; end
    test clears_mode; store mode, 0; end
    test victim; load r0, mode; load r1, lock; or r0, r0, r1; expect r0 == 0; end
    """)
  expect Cure.new(machine, [0, 1, 2], [], 3).tests == [1]
}

// Cures a random order from a random base, and returns the size of the cure.
fn check_cure(text: Str, seed: u64) -> Int {
  (machine, reference) = (boot(text), Reference.new(text))
  var rng = random.new(~seed), earlier = machine.all_tests()
  rng.shuffle(edit earlier)
  victim = earlier.pop() else panic("a random suite has tests")

  starts = List.filled_by(earlier.size + 1, size => copy earlier[..size])
  expect passing_start(machine, earlier, victim)?.size
    == starts.find_where(start => passes(reference, start, victim))

  base = earlier.filter(_ => rng.below(4) == 0)
  if not passes(reference, base, victim) { return 0 }
  cure = Cure.new(machine, earlier, base, victim)
  expect cure.tests == earlier.filter(test => cure.tests.has(test) and not base.has(test))
  expect passes(reference, earlier.filter(test => not cure.tests.has(test)), victim)
  for polluter in cure.tests {
    put_back = earlier.filter(test => test == polluter or not cure.tests.has(test))
    expect not passes(reference, put_back, victim)

    evidence = cure.evidence_against(polluter)
    expect not passes(reference, evidence, victim)
    expect passes(reference, evidence.filter(test => test != polluter), victim)
  }

  cure.tests.size
}

fn passes(reference: Reference, earlier: [TestId], victim: TestId) -> Bool {
  reference.passes((earlier + [victim]).map(test => reference.tests[test]))
}

test "from any base, the cure works on the reference, and there's evidence against each test" {
  set_time_limit(120s)
  var sizes = List<Int>()
  for seed in u64(0)..3000 {
    sizes.push(check_cure(random_suite(seed, max_tests: 16), seed))
    sizes.push(check_cure(relay_suite(seed), seed))
  }

  expect sizes.count(size => size == 1) >= 100 and sizes.count(size => size > 2) >= 25
}
