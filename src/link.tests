import ./helpers { boot }

const counter = "global count; func bump; load r15, count; add r15, r15, 1; store count, r15; end"

// Describes a test's link, where the order is the whole suite.
fn link_of(text: Str, polluter: Str, writer: Str) -> Text {
  machine = boot("{counter}; {text}")
  order = machine.all_tests()
  control = order.filter(test => machine.name(test) != polluter)
  expect machine.outcomes(order).last() != :passed and machine.outcomes(control).last() == :passed

  test = order.find_where(test => machine.name(test) == writer) else panic("the writer is a test")
  Link { reader, leak, .. } = find_link(machine, order, control, test)
  name = machine.suite.globals[leak.variable.global].name
  "{name}{leak.variable.indexes.map(index => "[{index}]").join("")} by {machine.name(reader)}"
}

test "the victim's read is shown if there is one, and otherwise the first" {
  (victim_reads, reader) = each(("", "peeks"), ("load r1, mode", "victim"))
  suite = """
    global mode; global cache
    test sets; store mode, 1; call bump; end
    test peeks; load r0, mode; end
    test warms; load r0, mode; store cache, r0; end
    test victim; {victim_reads}; load r0, cache; call bump; expect r0 == 0; end
    """
  expect link_of(suite, "warms", "sets") == "mode by {reader}"
}

test "a word that only the control reads is named before a counter that the order reads" {
  suite = """
    global session
    test logs_in; store session, 1; call bump; end
    test logs_out; store session, 0; call bump; end
    test victim; load r0, session; call bump; expect r0 == 1; end
    """
  expect link_of(suite, "logs_out", "logs_in") == "session by victim"
}

test "a word is known in both runs, though the polluter's own block moves it" {
  suite = """
    global box
    test locks; alloc r0, 5; store count, 7; end
    test makes; alloc r0, 2; store box, r0; end
    test fills; load r0, box; store r0[1], 1; end
    test spoils; load r0, box; load r1, r0[1]; load r2, count; mul r1, r1, r2
      if r2 == 0 goto done; store r0[1], 0; done:
    end
    test victim; load r0, box; load r0, r0[1]; expect r0 == 1; end
    """
  expect link_of(suite, "locks", "fills") == "box[1] by spoils"
}

test "a counter isn't named even if it takes two words to remove the problem" {
  suite = """
    global a; global b; global cache
    test sets; call bump; store a, 1; store b, 1; end
    test warms; load r0, a; load r1, b; or r0, r0, r1; store cache, r0; call bump; end
    test victim; load r0, cache; expect r0 == 0; end
    """
  expect link_of(suite, "warms", "sets") == "b by warms"
}

test "the word that matters is found before many others that are read" {
  suite = """
    global mode; global cache; global table; setup; alloc r0, 100; store table, r0; end
    test sets; store mode, 1; load r0, table
      next:; store r0[r1], 1; add r1, r1, 1; if r1 < 100 goto next
    end
    test warms; load r0, mode; store cache, r0; end
    test victim; load r0, table; next:; load r2, r0[r1]; add r1, r1, 1; if r1 < 100 goto next
      load r0, cache; expect r0 == 0
    end
    """
  expect link_of(suite, "warms", "sets") == "mode by warms"
}
