import random
import ./report
import ./dependency { Dependency }
import ./helpers { boot, boot_verbatim }
import ./model { Plan }
import ./random_suites { random_suite, relay_suite }

// Returns the order that's reported for each dependency.
pub fn orders(text: Str) -> List<Text> {
  machine = boot(text)
  find(machine).flat_map(verdict => verdict.dependencies.map(dependency => {
    dependency.polluted.order.map(test => machine.name(test)).join(" ")
  }))
}

test "a polluter is found even if a cleaner hides it in both directions" {
  expect orders("""
    global g
    test polluter; store g, 1; end
    test cleaner; store g, 0; end
    test victim; load r0, g; expect r0 == 0; end
    """)
    == ["polluter victim"]
}

test "a value is followed through the tests that pass it on, in either direction" {
  tests: List<Str> = [
    "test first; store a, 1; end",
    "test noise; load r0, n; add r0, r0, 1; store n, r0; end",
    "test second; load r0, n; load r0, a; store b, r0; end",
    "test victim; load r0, n; load r0, b; expect r0 == 0; end",
  ]

  ordered = if each(false, true) { tests.reversed() } else { tests }
  expect orders("global a; global b; global n; {ordered.join(";")}") == ["first second victim"]
}

test "a pool that runs out takes just as many tests as it has places" {
  var text =
    "global free = 3; func lease; load r0, free; expect r0 > 0; sub r0, r0, 1; store free, r0; end"
  for name in ["a", "b", "c", "d"] { text.add("; test {name}; call lease; end") }
  expect orders(text) == ["d c b a", "a c d b", "a b d c", "a b c d"]
}

test "a test that puts back only half of what another changed is part of the order" {
  expect orders("""
    global x; global y
    test both; store x, 1; store y, 1; end
    test half; store x, 0; end
    test victim; load r0, x; load r1, y; expect r0 == r1; end
    """)
    == ["both half victim"]
}

test "a test that saves and restores a leftover isn't blamed for it" {
  expect orders("""
    global x; global y
    test a; store x, 1; end
    test b; store y, 1; end
    test tidy; load r0, x; store x, 7; store x, r0; end
    test victim; load r0, x; load r1, y; and r0, r0, r1; expect r0 == 0; end
    """)
    == ["a b victim"]
}

test "an equal copy of a block doesn't restore the pointer to it" {
  expect orders("""
    global g; global original
    setup; alloc r0, 1; store g, r0; store original, r0; end
    test copier; alloc r0, 1; store g, r0; end
    test tidy; load r0, g; alloc r1, 1; store g, r1; store g, r0; end
    test victim; load r0, g; load r1, original; expect r0 == r1; end
    """)
    == ["copier victim"]
}

test "a longer order is left out of a run in which the victim read a reported change" {
  expect orders("""
    global x; global y; global z
    test known; store z, 2; end
    test a; store x, 1; end
    test b; store y, 1; end
    test victim
      load r0, x; load r1, y; add r0, r0, r1; load r1, z; add r0, r0, r1; expect r0 < 2
    end
    """)
    == ["known victim"]
}

test "a longer order is left out of a run that only fails with a known polluter" {
  expect orders("""
    global x; global y
    test known; store x, 1; end
    test mover; load r0, x; store y, r0; store x, 0; end
    test victim; load r0, x; load r1, y; expect r0 == r1; end
    """)
    == ["known victim"]
}

test "a longer order is still sought if leaving out a known polluter hides the problem" {
  expect orders("""
    global x; global y; global z
    test a; store x, 1; end
    test b; store y, 1; end
    test known; store z, 2; end
    test cleaner; load r0, z; store z, 0; if r0 != 0 goto done; store x, 0; done:; end
    test victim
      load r0, x; load r1, y; add r0, r0, r1; load r1, z; add r0, r0, r1; expect r0 < 2
    end
    """)
    == ["known victim", "a b victim"]
}

test "a word that has its fresh value again isn't a leftover" {
  verdicts = find(boot("""
    global g
    test polluter; store g, 1; end
    test cleaner; store g, 0; end
    test reader; load r0, g; end
    """))
  expect verdicts.all(verdict => verdict.unconfirmed is none)
}

fn check_dependency(plan: Plan, dependency: Dependency) {
  Dependency { polluter, victim, polluted, control, leak } = dependency
  expect plan.passes(polluted.order) == (polluted.outcome is :passed)
  expect plan.passes(control.order) == (control.outcome is :passed)
  expect polluted.order.last_items(2) == [polluter, victim]
  expect Set.of(polluted.order).size == polluted.order.size

  earlier = polluted.order[..polluted.order.size - 1]
  for dropped in earlier {
    expect plan.passes(polluted.order.filter(test => test != dropped)) == plan.passes([victim])
  }

  expect plan.changes(earlier, leak.variable.global, leak.variable.indexes, leak.variable.is_header)
}

// Returns the dependencies that were found, once the model has agreed with them.
fn check_against_model(plan: Plan) -> List<Dependency> {
  verdicts = find(boot(plan.text()))
  tests: List<TestId> = List.filled_by(verdicts.size, test => test)
  for victim, verdict in verdicts {
    alone = plan.passes([victim])
    expect (verdict.alone is :passed) == alone
    for dependency in verdict.dependencies {
      expect dependency.victim == victim
      check_dependency(plan, dependency)
    }

    pairs = verdict.dependencies.filter(dependency => dependency.polluted.order.size == 2)
    expect pairs.map(dependency => dependency.polluter)
      == tests.filter(test => test != victim and plan.passes([test, victim]) != alone)
    if plan.passes(tests[..victim + 1]) != alone
        or plan.passes(tests[victim..].reversed()) != alone {
      expect not verdict.dependencies.is_empty()
    }
  }

  verdicts.flat_map(verdict => verdict.dependencies)
}

test "the finder agrees with trying every pair on a plain model" (seed: u64) {
  _ = check_against_model(Plan.random(seed))
}

test "the finder agrees with the plain model on many dependencies of every kind" {
  set_time_limit(120s)
  var found = List<Dependency>()
  for seed in 0..3000 { found.append(check_against_model(Plan.random(u64(seed)))) }
  expect found.count(dependency => dependency.polluted.order.size > 2) >= 100
  expect found.count(dependency => dependency.polluted.outcome is :passed) >= 100
  expect found.count(dependency => dependency.leak.variable.is_header) >= 100
  expect found.count(dependency => not dependency.leak.variable.indexes.is_empty()) >= 100
}

// Any text is either refused or searched to the end, and nothing on the way may panic.
fn search_and_report(text: Str) -> Bool {
  machine = boot_verbatim(text) catch _ { return false }
  report.findings_text(machine, find(machine), [], true).ends_with("confirmed\n")
}

const shop: [u8] = embed "../examples/shop.suite"

test "a damaged suite doesn't crash the finder" (position: u16, new_byte: u8?) {
  var text = copy shop
  at = Int(position) % text.size
  if new_byte is some(byte) { text[at] = byte } else { text.truncate(at) }
  _ = search_and_report(text.utf8_lossy())
}

// R stands for a register, X for an operand and G for a global.
const instruction_forms: List<Text> = [
  "set R, X", "add R, X, X", "mul R, X, X", "div R, X, X", "rem R, X, X", "alloc R, X", "free R",
  "load R, G", "load R, G", "load R, R[X]", "store G, X", "store G, R", "store R[X], X", "push X",
  "pop R", "if X != X goto top", "if X < X goto top", "call f", "ret", "expect X == X",
]

fn random_body(edit rng: random.Rng) -> Text {
  numbers = [0, 0, 1, 1, 2, -1, Int.min_value(), Int.max_value()]
  var body = "load r0, g0\ntop:\n"
  for _ in 0..rng.below(6) {
    for byte in instruction_forms[rng.below(instruction_forms.size)].bytes {
      body.add(match byte {
        'X' if rng.below(3) > 0 => "{numbers[rng.below(numbers.size)]}"
        'X' | 'R' => "r{rng.below(2)}"
        'G' => "g{rng.below(2)}"
        else => "{Char(byte)}"
      })
    }

    body.add("\n")
  }

  body + "end\n"
}

test "tests made of random instructions don't crash the finder" {
  set_time_limit(120s)
  var rng = random.new(1)
  for _ in 0..3000 {
    var text = "limit 60\nglobal g0\nglobal g1\nfunc f\n{random_body(edit rng)}"
    text.add("setup\nalloc r0, 2\nstore r0[0], r0\nstore g0, r0\nend\n")
    for test in 0..8 { text.add("test t{test}\n{random_body(edit rng)}") }
    expect search_and_report(text)
  }
}

test "a harmless read from a known polluter doesn't hide why the whole suite fails" {
  expect orders("""
    global x; global y; global z; global noise
    test known; store z, 2; store noise, 1; end
    test cleaner; store z, 0; end
    test a; store x, 1; end
    test b; store y, 1; end
    test victim
      load r0, x; load r1, y; add r0, r0, r1; load r1, z; add r0, r0, r1
      load r1, {each("x", "noise")}; expect r0 < 2
    end
    """)
    == ["known victim", "a b victim"]
}

// The victim fails if `known` ran since `cleaner` last did, or if both `a` and `b` have run.
test "the tests that fail a run are reported, in any order and whichever share a counter" {
  bodies: List<(Str, Str)> = [
    ("known", "store z, 2"),
    ("cleaner", "store z, 0"),
    ("a", "store x, 1"),
    ("b", "store y, 1"),
    ("victim", "load r0, x; load r1, y; load r2, z; add r0, r0, r1; add r0, r0, r2; expect r0 < 2"),
  ]

  var rng = random.new(1)
  for _ in 0..3000 {
    var tests = copy bodies, text = "global x; global y; global z; global n"
    rng.shuffle(edit tests)
    for (name, body) in tests {
      count = if rng.below(2) == 0 { "load r9, n; add r9, r9, 1; store n, r9" } else { "" }
      text.add("; test {name}; {count}; {body}; end")
    }

    found = orders(text)
    expect found.has("known victim")
    for run in [tests, tests.reversed()] {
      var is_dirty = false, order = ""
      for (name, _) in run {
        match name {
          "known" | "cleaner" => is_dirty = name == "known"
          "a" | "b" => order.add("{name} ")
          else => break
        }
      }

      if order is "a b " | "b a " and not is_dirty { expect found.has("{order}victim") }
    }
  }
}

test "a search for one test gives the verdict that it has in a search for all" {
  set_time_limit(120s)
  for seed in u64(0)..2000 {
    for text in [random_suite(seed), relay_suite(seed)] {
      machine = boot(text)
      expect machine.all_tests().map(test => find_for(machine, test)) == find(machine)
    }
  }
}
