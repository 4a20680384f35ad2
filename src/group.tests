import ./finder { find }
import ./helpers { boot }
import ./report { outcome_text }

// The polluter takes up lines 4 to 7.
const start = "global x; global y; global lock; test p; store x, 10; store y, 10; end"

// Describes each victim in p's group, with the line of its read if it names a variable.
fn merged(tests: Str) -> List<Text> {
  machine = boot("{start}\n{tests}")
  groups = find_groups(machine, find(machine))
  group = groups.first_where(it => machine.name(it.polluter) == "p") else return []
  group.members.map(member => {
    outcome = outcome_text(machine, member.victim, member.outcome)
    if member.leak is some(leak) { "{outcome}, read at {leak.read_at}" } else { outcome }
  })
}

test "a variable is named by the first of its victims" {
  expect merged("""
    test a; load r0, x; expect r0 == 0; end
    test b; load r0, y; expect r0 == 0; end
    test c; load r0, x; expect r0 == 0; end
    """)
    == [
      "a fails at line 10: 10 == 0 is false, read at 9",
      "b fails at line 14: 10 == 0 is false, read at 13",
      "c fails at line 18: 10 == 0 is false",
    ]
}

test "a victim isn't merged if it would pass in the order, or fail in the control" {
  ending = each("store x, 0; expect r0 == 0", "expect r0 == 0; store x, 1")
  expect merged("""
    test a; load r0, y; expect r0 == 0; end
    test b; load r0, x; {ending}; end
    test c; load r0, x; expect r0 == 0; end
    """)
      .map(line => line[..1])
    == ["a", "b"]
}

test "one victim doesn't make a group" {
  expect merged("""
    test a; load r0, x; store x, 0; expect r0 == 0; end
    test b; load r0, x; store x, 0; expect r0 == 0; end
    """)
    == []
}

test "a victim that's left out leaves nothing behind for the next" {
  expect merged("""
    test a; load r0, x; store x, 0; expect r0 == 0; end
    test b; load r0, x; store y, 0; expect r0 == 0; end
    test c; load r0, y; expect r0 == 0; end
    """)
      .map(line => line[..1])
    == ["a", "c"]
}

test "victims that add to a polluted counter are merged, with the values that they then see" {
  expect merged("""
    test a; load r0, y; add r0, r0, 1; store y, r0; load r0, x; expect r0 == 0; end
    test b; load r0, y; add r0, r0, 1; store y, r0; expect r0 < 5; end
    test c; load r0, y; expect r0 < 5; end
    """)
    == [
      "a fails at line 13: 10 == 0 is false, read at 12",
      "b fails at line 19: 12 < 5 is false, read at 16",
      "c fails at line 23: 12 < 5 is false",
    ]
}

// If it fails, it leaves the lock held.
const locker = "test a; store lock, 1; load r0, x; expect r0 == 0; store lock, 0; end"

test "a victim that fails before it reads its variable is merged only if that's already named" {
  waits = "{locker}; test b; load r0, lock; expect r0 == 0"
  expect merged("{waits}; load r0, y; expect r0 == 0; end") == []
  expect merged("{waits}; load r0, x; expect r0 == 0; end")
    == ["a fails at line 11: 10 == 0 is false, read at 10", "b fails at line 16: 1 == 0 is false"]
}

test "a read's line is the one in the merged order" {
  expect merged("""
    {locker}
    test b; load r0, lock; if r0 == 0 goto open; load r0, y; open:; load r0, y; expect r0 == 0; end
    """)[1]
    == "b fails at line 20: 10 == 0 is false, read at 17"
}

test "a change that an earlier victim has erased isn't named" {
  expect merged("""
    test a; store y, {each(0, 5)}; store lock, 1; load r0, x; expect r0 == 0; store lock, 0; end
    test b; load r0, y; expect r0 < 10; load r0, lock; expect r0 == 0; end
    """)
    == []
}

test "a victim that would keep several later ones out is left out itself, unless it's last" {
  ending = each(
    "store x, 0; expect r0 == 0",
    "store x, -1; expect r0 == 0",
    "expect r0 == 0; store lock, 1",
  )
  checks = "load r0, x; expect r0 < 10; load r0, lock; expect r0 == 0"
  expect merged("""
    test a; {checks}; end
    test b; load r0, x; {ending}; end
    test c; load r0, y; expect r0 == 0; end
    test d; {checks}; end
    test e; {checks}; end
    test f; load r0, x; {ending}; end
    """)
      .map(line => line[..1])
    == ["a", "c", "d", "e", "f"]
}
