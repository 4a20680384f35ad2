import ./helpers { boot }
import ./random_suites { random_suite, with_unused_blocks }
import ./solo { scatterers }

// Returns the polluters of the suite's first test, and how many orders it took to find them.
fn search(text: Str) -> (List<TestId>, Int) {
  machine = boot(text)
  var tried = 0
  polluters = Survey.new(machine).polluters_of(machine, 0, edit tried)
  (polluters, tried)
}

test "no order is tried for a restored value, a word that isn't read, or a test's own change" {
  expect search("""
    global a; global b
    test victim; store b, 0; load r0, b; load r0, a; store a, 1; expect r0 == 0; end
    test tidy; load r0, a; store a, 5; store a, r0; end
    test unrelated; store b, 5; end
    """)
    == ([], 0)
}

test "one order settles all the tests that look the same to the victim" {
  var text = "global shared; global own; test victim; load r0, shared; expect r0 != 1; end"
  for n in 1..=6 {
    text.add("; test t{n}; store shared, {n % 2 + 1}; store own, {n}; end")
  }

  expect search(text) == ([2, 4, 6], 2)
}

test "tests that differ only in a word that the victim reads once it's polluted are told apart" {
  expect search("""
    global is_cached; global value
    test victim; load r0, is_cached; if r0 == 0 goto done; load r0, value; expect r0 == 1; done:; end
    test right; store is_cached, 1; store value, 1; end
    test wrong; store is_cached, 1; store value, 2; end
    test missing; store is_cached, 1; end
    test unseen; store value, 2; end
    """)
    == ([2, 3], 3)
}

test "tests that leave the same pointer to different contents are told apart" {
  expect search("""
    global cache
    test victim; load r0, cache; load r0, r0[0]; expect r0 == 1; end
    test wrong; alloc r0, 1; store r0[0], 2; store cache, r0; end
    test right; alloc r0, 1; store r0[0], 1; store cache, r0; end
    """)
    == ([2], 2)
}

test "one order settles the tests that fill a cache, whatever the sizes of their scratch blocks" {
  ending = each("free r1", "", "store last, r1", "store last, r1; free r1")
  var text = """
    global last; global cache
    func get; load r0, cache; if r0 != 0 goto hit; alloc r0, 1; store cache, r0; hit:; end
    """
  for n in 1..=9 {
    text.add("; test t{n}; alloc r1, {n}; call get; {ending}; end")
  }

  expect search(text) == ([], 1)
}

test "one block is told from two, and from the victim's own, even once they're freed" {
  (free_first, free_second) = each(("", ""), ("free r0", "free r1"))
  expect search("""
    global a; global b
    test victim; load r0, a; load r1, b; alloc r2, 1; expect r0 == r1; expect r1 != r2; end
    test one; alloc r9, 5; alloc r0, 1; store a, r0; store b, r0; {free_first}; end
    test two; alloc r0, 1; alloc r1, 1; store a, r0; store b, r1; {free_first}; {free_second}; end
    """)
    == ([2], 2)
}

test "a test is told from its crowd by a rare change that's only read once the victim is polluted" {
  odd_one = each(1..=9)
  var text = """
    global is_cached; global value
    test victim; load r0, is_cached; if r0 == 0 goto done; load r0, value; expect r0 == 0; done:; end
    """
  for n in 1..=9 {
    text.add(
      "; test t{n}; store is_cached, 1; store value, {if n == odd_one { 1 } else { 0 }}; end"
    )
  }

  expect search(text) == ([odd_one], 2)
}

test "suites that are large enough for crowds give the same polluters as trying every pair" {
  set_time_limit(120s)
  ending = each("", scatterers())
  for seed in 0..200 {
    machine = boot(random_suite(u64(seed), max_tests: 60) + ending)
    (survey, tests) = (Survey.new(machine), machine.all_tests())
    for victim in tests {
      var tried = 0
      alone = machine.passes(machine.fresh(), victim)
      expect survey.polluters_of(machine, victim, edit tried) == tests.filter(
        test => test != victim and machine.passes(machine.after([test]), victim) != alone
      )
    }
  }
}

test "unused blocks never change the polluters, nor the number of orders once there are many" {
  set_time_limit(120s)
  for seed in u64(0)..1000 {
    // The blocks take steps, so the suite's tight limit is replaced.
    tests = random_suite(seed, max_tests: 30).cut('\n').1 else panic("the limit has its own line")
    text = "limit 1000\n{tests}"
    padded = with_unused_blocks(text, seed)
    expect search(padded).0 == search(text).0
    expect search(padded + scatterers()) == search(text + scatterers())
  }
}
