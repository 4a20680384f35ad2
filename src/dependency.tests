import random
import ./helpers { boot }
import ./variable { Variable }

// Returns the variable by which the suite's first test changes the result of its second.
fn blamed(text: Str) -> Variable? { confirm(boot(text), [], 0, 1)?.leak.variable }

fn global(index: Size, indexes: [Int] = []) -> Variable {
  Variable { global: index, indexes, is_header: false }
}

test "a confirmed dependency has both runs, and the change between them" {
  machine = boot("global g = 3; test a; store g, 0; end; test b; load r0, g; expect r0 == 3; end")
  expect confirm(machine, [], 0, 1) == Dependency {
    polluter: 0,
    victim: 1,
    polluted: Trial {
      order: [0, 1],
      outcome: :failed(7, :expectation(:number(0), :equal, :number(3))),
    },
    control: Trial { order: [1], outcome: :passed },
    leak: Leak {
      variable: global(0),
      address: 0,
      before: :number(3),
      after: :number(0),
      written_at: 3,
      read_at: 6,
    },
  }

  expect confirm(machine, [], 1, 0) is none
}

test "a leftover that changes nothing, or only the reason for a failure, confirms nothing" {
  expect blamed("global g; test a; store g, 1; end; test b; load r0, g; end") is none
  expect blamed("global g; test a; store g, 1; end; test b; load r0, g; expect r0 == 2; end")
    is none
}

test "the variable that matters is picked out from harmless leftovers" {
  guilty = each(0..5)
  var text = "global g0; global g1; global g2; global g3; global g4; test a"
  for n in 0..5 { text.add("; store g{n}, 1") }
  text.add("; end; test b")
  for n in 0..5 { text.add("; load r{n}, g{n}") }
  expect blamed("{text}; expect r{guilty} == 0; end") == global(guilty)
}

test "a heap word is named by the victim's route to it, even through a cycle" {
  expect blamed("""
    global alias; global root
    setup
      alloc r0, 3; alloc r1, 2; store r0[0], r0; store r0[2], r1; store root, r0; store alias, r1
    end
    test a; load r0, alias; store r0[1], 9; end
    test b
      store alias, 0; load r0, root; load r0, r0[0]; load r0, r0[2]; load r0, r0[1]; expect r0 == 0
    end
    """)
    == global(1, [2, 1])
}

test "a new block is named by the older word that leads to it" {
  expect blamed("""
    global cache; global calls
    test a; alloc r0, 1; store r0[0], 5; store cache, r0; store calls, 1; end
    test b; load r0, cache; load r1, calls; load r0, r0[0]; expect r0 == 5; end
    """)
    == global(0)
}

test "freeing a shared block is a change to it" {
  expect blamed("""
    global g
    setup; alloc r0, 1; store g, r0; end
    test a; load r0, g; free r0; end
    test b; load r0, g; store r0[0], 1; end
    """)
    == Variable { global: 0, indexes: [], is_header: true }
}

test "two words that were changed in step aren't blamed for what a third one does" {
  expect blamed("""
    global opened; global closed; global debug
    test a; store opened, 1; store closed, 1; store debug, 1; end
    test b; load r0, opened; load r1, closed; expect r0 == r1; load r2, debug; expect r2 == 0; end
    """)
    == global(2)
}

// Ways for a victim to depend on g0 and g1, which start at 0, and the words that may be blamed.
// With `==` for R a polluter that sets them breaks it, and with `!=` it needs that polluter.
table Flaw | check: Str                       | guilty: Int {
  first    | "expect r0 R 0"                  | 1
  either   | "or r0, r0, r1; expect r0 R 0"   | 2
  both     | "and r0, r0, r1; expect r0 R 0"  | 2
  in_step  | "expect r0 == r1; expect r0 R 0" | 2
}

// The polluter sets every global to 1. Those after g1 come in pairs, which the victim only expects
// to be equal. It makes its checks in a random order, and may first read everything in another.
fn check_blame(seed: u64, flaw: Flaw, pair_count: Size, reads_ahead: Bool) {
  var rng = random.new(seed)
  flawed = flaw.check.replace("R", if rng.below(2) == 0 { "==" } else { "!=" })
  var checks = List.filled_by(1 + pair_count, pair => {
    check = if pair == 0 { flawed } else { "expect r0 == r1" }
    "load r0, g{2 * pair}; load r1, g{2 * pair + 1}; {check};"
  })

  var names = List.filled_by(2 * checks.size, n => "g{n}")
  var text = names.map(name => "global {name};").join("")
  text.add("test a; {names.map(name => "store {name}, 1;").join("")} end; test b;")
  rng.shuffle(edit names)
  rng.shuffle(edit checks)
  if reads_ahead { text.add(names.map(name => "load r0, {name};").join("")) }
  expect blamed("{text} {checks.join("")} end") is some(variable) and variable.global < flaw.guilty
}

test "a harmless change isn't blamed, however many there are" {
  flaw = each(Flaw.all)
  for seed in 0..200 { check_blame(u64(seed), flaw, seed % 50, reads_ahead: false) }
}

test "a word that decides the result by itself is blamed, in whatever order it's read" {
  flaw = each(Flaw.first, Flaw.either, Flaw.both)
  for seed in 0..200 { check_blame(u64(seed), flaw, seed % 16, reads_ahead: true) }
}
