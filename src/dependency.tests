import ./helpers { boot }

// Returns the variable by which the suite's first test changes the result of its second.
fn blamed(text: Str) -> Variable? { confirm(boot(text), [], 0, 1)?.leak.variable }

fn global(index: Size, indexes: [Int] = []) -> Variable {
  Variable { global: index, indexes, is_header: false }
}

test "a confirmed dependency has both runs, and the change between them" {
  machine = boot("global g = 3; test a; store g, 0; end; test b; load r0, g; expect r0 == 3; end")
  expect confirm(machine, [], 0, 1) == Dependency {
    polluter: 0,
    victim: 1,
    polluted: Trial {
      order: [0, 1],
      outcome: :failed(7, :expectation(:number(0), :equal, :number(3))),
    },
    control: Trial { order: [1], outcome: :passed },
    leak: Leak {
      variable: global(0),
      before: :number(3),
      after: :number(0),
      written_at: 3,
      read_at: 6,
    },
  }

  expect confirm(machine, [], 1, 0) is none
}

test "a leftover that changes nothing, or only the reason for a failure, confirms nothing" {
  expect blamed("global g; test a; store g, 1; end; test b; load r0, g; end") is none
  expect blamed("global g; test a; store g, 1; end; test b; load r0, g; expect r0 == 2; end")
    is none
}

test "the variable that matters is picked out from harmless leftovers" {
  guilty = each(0..5)
  var text = "global g0; global g1; global g2; global g3; global g4; test a"
  for n in 0..5 { text.add("; store g{n}, 1") }
  text.add("; end; test b")
  for n in 0..5 { text.add("; load r{n}, g{n}") }
  expect blamed("{text}; expect r{guilty} == 0; end") == global(guilty)
}

test "a heap word is named by the victim's route to it, even through a cycle" {
  expect blamed("""
    global alias; global root
    setup
      alloc r0, 3; alloc r1, 2; store r0[0], r0; store r0[2], r1; store root, r0; store alias, r1
    end
    test a; load r0, alias; store r0[1], 9; end
    test b
      store alias, 0; load r0, root; load r0, r0[0]; load r0, r0[2]; load r0, r0[1]; expect r0 == 0
    end
    """)
    == global(1, [2, 1])
}

test "a new block is named by the older word that leads to it" {
  expect blamed("""
    global cache; global calls
    test a; alloc r0, 1; store r0[0], 5; store cache, r0; store calls, 1; end
    test b; load r0, cache; load r1, calls; load r0, r0[0]; expect r0 == 5; end
    """)
    == global(0)
}

test "freeing a shared block is a change to it" {
  expect blamed("""
    global g
    setup; alloc r0, 1; store g, r0; end
    test a; load r0, g; free r0; end
    test b; load r0, g; store r0[0], 1; end
    """)
    == Variable { global: 0, indexes: [], is_header: true }
}

test "two words that were changed in step aren't blamed for what a third one does" {
  expect blamed("""
    global opened; global closed; global debug
    test a; store opened, 1; store closed, 1; store debug, 1; end
    test b; load r0, opened; load r1, closed; expect r0 == r1; load r2, debug; expect r2 == 0; end
    """)
    == global(2)
}
