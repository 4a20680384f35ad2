// What `pollution find` prints without --grouped, and how it exits.
import server/scenarios { CommandResult, run_command }
import ./main { with_tool, write_suite }
import ./random_suites { random_suite }
import ./reference { Reference, words_of }

// Runs find on a suite in which `;` may stand for a line break.
fn find_in(text: Str) -> CommandResult {
  write_suite("s", text)
  run_command("find s")
}

test "find reports the polluter, the victim, the variable and both orders" with scenarios {
  with_tool(() => {
    expect run_command("find shop") == CommandResult {
      exit_code: 1,
      stdout: """
        confirmed: fails_fast pollutes retries_by_default
          variable: retries, changed from 3 to 0 at line 21, read at line 32
          order:    fails_fast retries_by_default
                    -> retries_by_default fails at line 33: 0 == 3 is false
          control:  retries_by_default
                    -> retries_by_default passes

        confirmed: exports_are_tax_free pollutes charges_tax
          variable: config[0], changed from 20 to 0 at line 45, read at line 38
          order:    exports_are_tax_free charges_tax
                    -> charges_tax fails at line 39: 0 == 20 is false
          control:  charges_tax
                    -> charges_tax passes

        confirmed: shows_profile needs logs_in
          variable: session, changed from 0 to pointer@7 at line 51, read at line 55
          order:    logs_in shows_profile
                    -> shows_profile passes
          control:  shows_profile
                    -> shows_profile fails at line 56: 0 isn't a pointer

        7 tests, 7 suggested orders tried, 3 dependencies confirmed

        """,
    }
  })
}

test "find exits with 0 if nothing is confirmed, but mentions a test that's broken" with scenarios {
  with_tool(() => {
    expect find_in("")
      == CommandResult { stdout: "0 tests, 0 suggested orders tried, 0 dependencies confirmed\n" }
    expect find_in("test t; pop r0; end") == CommandResult {
      stdout: """
        alone: t fails at line 2: the stack is empty
        1 test, 0 suggested orders tried, 0 dependencies confirmed

        """,
    }
  })
}

test "harmless reads of leftovers are listed on request, and aren't confirmed" with scenarios {
  with_tool(() => {
    summary = "4 tests, 1 suggested order tried, 0 dependencies confirmed\n"
    expect find_in("""
      global g
      test a; store g, 1; end
      test reader; load r0, g; end
      test cleaner; store g, 0; end
      test tidy; store g, 5; store g, 0; end
      """)
      == CommandResult { stdout: summary }
    expect run_command("find s --unconfirmed") == CommandResult {
      stdout: "unconfirmed: reader reads g at line 6, left changed by a\n{summary}",
    }
  })
}

test "a test that puts back half of another's changes is the polluter" with scenarios {
  with_tool(() => {
    found = find_in("""
      global x; global y
      test both; store x, 1; store y, 1; end
      test tidy; store x, 0; end
      test victim; load r0, x; load r1, y; expect r0 == r1; end
      """)
    expect found == CommandResult {
      exit_code: 1,
      stdout: """
        confirmed: tidy pollutes victim
          variable: x, changed from 1 to 0 at line 8, read at line 11
          order:    both tidy victim
                    -> victim fails at line 13: 0 == 1 is false
          control:  both victim
                    -> victim passes

        3 tests, 3 suggested orders tried, 1 dependency confirmed

        """,
    }
  })
}

test "a lock that's left held is found, though its victim never ends" with scenarios {
  with_tool(() => {
    found = find_in("""
      limit {each(100, 1000)}; global lock
      test locks; store lock, 1; end
      test waits; wait:; load r0, lock; if r0 != 0 goto wait; end
      """)
    expect found == CommandResult {
      exit_code: 1,
      stdout: """
        confirmed: locks pollutes waits
          variable: lock, changed from 0 to 1 at line 4, read at line 8
          order:    locks waits
                    -> waits fails at line 8: it ran out of steps
          control:  waits
                    -> waits passes

        2 tests, 1 suggested order tried, 1 dependency confirmed

        """,
    }
  })
}

test "tests that differ only in their scratch blocks cost each victim one order" with scenarios {
  with_tool(() => {
    var text = """
      global cache
      func get; load r0, cache; if r0 != 0 goto hit; alloc r0, 1; store cache, r0; hit:; end
      """
    for n in 1..=9 {
      text.add("; test t{n}; alloc r1, {n}; call get; free r1; end")
    }

    expect find_in(text)
      == CommandResult { stdout: "9 tests, 9 suggested orders tried, 0 dependencies confirmed\n" }
  })
}

test "run replays each order that find prints, and both exit as they should" (seed: u64)
    with scenarios {
  with_tool(() => {
    text = random_suite(seed)
    reference = Reference.new(text)
    found = find_in(text)
    expect found.exit_code == if found.stdout.starts_with("confirmed: ") { 1 } else { 0 }

    lines = found.stdout.lines()
    for at, line in lines {
      names = (line.strip_prefix("  order:") else line.strip_prefix("  control:")) else continue
      order = words_of(names)
      outcomes = List.filled_by(order.size, last => reference.outcome(order[..last + 1]))
      expect lines[at + 1].trim() == "-> {outcomes[order.size - 1]}"
      expect run_command("run s {order.join(" ")}") == CommandResult {
        exit_code: if outcomes.all(outcome => outcome.ends_with(" passes")) { 0 } else { 1 },
        stdout: "{outcomes.join("\n")}\n",
      }
    }
  })
}

// How a heap word is named.

test "a route of nine indexes is shown whole, and one of ten by its ends" with scenarios {
  with_tool(() => {
    (depth, route) =
      each((9, "[1][2][3][4][5][6][7][8][9]"), (10, "[1][2][3][4]...2 more...[7][8][9][10]"))

    found = find_in("""
      global g
      setup; alloc r0, 11; store g, r0; set r1, 1
        more:; alloc r2, 11; store r0[r1], r2; set r0, r2; add r1, r1, 1; if r1 < {depth} goto more
      end
      func descend; load r0, g; set r1, 1
        more:; load r0, r0[r1]; add r1, r1, 1; if r1 < {depth} goto more
      end
      test a; call descend; store r0[r1], 1; end
      test b; call descend; load r0, r0[r1]; expect r0 == 0; end
      """)
    expect found.stdout.lines()[1].starts_with("  variable: g{route}, changed from 0 to 1")
  })
}

test "a freed block deep in a list is named by both ends of its route" with scenarios {
  with_tool(() => {
    found = find_in("""
      global list
      setup; more:; alloc r1, 2; store r1[1], r0; set r0, r1; add r2, r2, 1; if r2 < 21 goto more
        store list, r0; end
      func last; load r1, list; more:; set r0, r1; load r1, r0[1]; if r1 != 0 goto more; end
      test a; call last; free r0; end
      test b; call last; end
      """)
    expect found.stdout.lines()[1]
      == "  variable: the block at list[1][1][1][1]...12 more..."
        + "[1][1][1][1], freed at line 20, used at line 15"
  })
}

// Victims that only show when they're tried last.

test "a victim that sits between the tests that break it is tried last" with scenarios {
  with_tool(() => {
    found = find_in("""
      global mode; global cache
      test sets_mode; store mode, 1; end
      test reads_cache; load r0, cache; expect r0 == 0; end
      test warms_cache; load r0, mode; store cache, r0; end
      """)
    expect found == CommandResult {
      exit_code: 1,
      stdout: """
        confirmed: warms_cache pollutes reads_cache
          variable: cache, changed from 0 to 1 at line 12, read at line 7
          order:    sets_mode warms_cache reads_cache
                    -> reads_cache fails at line 8: 1 == 0 is false
          control:  sets_mode reads_cache
                    -> reads_cache passes

        3 tests, 1 suggested order tried, 1 dependency confirmed

        """,
    }
  })
}

test "a victim is tried last after all the others in reverse" with scenarios {
  with_tool(() => {
    found = find_in("""
      global mode; global cache
      test warms_cache; load r0, mode; store cache, r0; end
      test reads_cache; load r0, cache; expect r0 == 0; end
      test sets_mode; store mode, 1; end
      """)
    expect found == CommandResult {
      exit_code: 1,
      stdout: """
        confirmed: warms_cache pollutes reads_cache
          variable: cache, changed from 0 to 1 at line 5, read at line 8
          order:    sets_mode warms_cache reads_cache
                    -> reads_cache fails at line 9: 1 == 0 is false
          control:  sets_mode reads_cache
                    -> reads_cache passes

        3 tests, 1 suggested order tried, 1 dependency confirmed

        """,
    }
  })
}

test "trying a test last adds nothing to the count of suggested orders" with scenarios {
  with_tool(() => {
    found = find_in("""
      global requests; global offline; global strict
      func count_request; load r15, requests; add r15, r15, 1; store requests, r15; end
      test goes_offline; call count_request; store offline, 1; end
      test sends_mail; call count_request
        load r0, offline; load r1, strict; and r0, r0, r1; expect r0 == 0
      end
      test pings; call count_request; end
      test turns_strict; call count_request; store strict, 1; end
      """)
    expect found == CommandResult {
      exit_code: 1,
      stdout: """
        confirmed: turns_strict pollutes sends_mail
          variable: strict, changed from 0 to 1 at line 25, read at line 16
          order:    goes_offline turns_strict sends_mail
                    -> sends_mail fails at line 18: 1 == 0 is false
          control:  goes_offline sends_mail
                    -> sends_mail passes

        4 tests, 6 suggested orders tried, 1 dependency confirmed

        """,
    }
  })
}

test "a test that only passes last is a victim, with no alone or unconfirmed line" with scenarios {
  with_tool(() => {
    _ = find_in("""
      global user; global session
      test signs_up; store user, 42; end
      test shows_profile; load r0, session; expect r0 == 42; end
      test logs_in; load r0, user; store session, r0; end
      """)
    expect run_command("find --unconfirmed s") == CommandResult {
      exit_code: 1,
      stdout: """
        confirmed: shows_profile needs logs_in
          variable: session, changed from 0 to 42 at line 12, read at line 7
          order:    signs_up logs_in shows_profile
                    -> shows_profile passes
          control:  signs_up shows_profile
                    -> shows_profile fails at line 8: 0 == 42 is false

        unconfirmed: logs_in reads user at line 11, left changed by signs_up
        3 tests, 1 suggested order tried, 1 dependency confirmed

        """,
    }
  })
}

test "a test isn't a victim if its result only changes once it has run itself" with scenarios {
  with_tool(() => {
    found = find_in("""
      global draft; global sent
      test writes_draft; load r0, sent; expect r0 == 0; store draft, 1; end
      test sends_draft; load r0, draft; store sent, r0; end
      """)
    expect found
      == CommandResult { stdout: "2 tests, 1 suggested order tried, 0 dependencies confirmed\n" }
  })
}
