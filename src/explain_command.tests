// What `pollution explain` prints, and how it exits.
import server/scenarios { CommandResult, run_command, write_file }
import ./main { login, refused, with_tool, write_suite }

const cache_suite: Str = embed "../examples/cache.suite"
const shuffled: Str = embed "../examples/shuffled.txt"

const mail = """
  global requests; global retries = 3; global offline; global strict
  func count_request; load r15, requests; add r15, r15, 1; store requests, r15; end
  test goes_offline; store offline, 1; end
  test fails_fast; call count_request; store retries, 0; end
  test retries_patiently; load r0, retries; store retries, 10; store retries, r0; end
  test turns_strict; store strict, 1; call count_request; end
  test reconnects; store offline, 0; end
  test sends_mail; call count_request
    load r0, offline; expect r0 == 0; load r0, retries; expect r0 == 3
    load r0, strict; expect r0 == 0
  end
  """

test "if the victim passes, explain prints just its outcome" with scenarios {
  with_tool(() => {
    write_suite("mail", mail)
    expect run_command("explain mail sends_mail goes_offline reconnects sends_mail fails_fast")
      == CommandResult { stdout: "sends_mail passes\n" }
  })
}

test "explain refuses an order that lacks the victim or repeats a test" with scenarios {
  with_tool(() => {
    write_suite("mail", mail)
    expect run_command("explain mail sends_mail fails_fast reconnects fails_fast sends_mail")
      == refused("the order repeats fails_fast")
    expect run_command("explain mail sends_mail sends_mail reconnects reconnects")
      == refused("the order repeats reconnects")
    expect run_command("explain mail sends_mail reconnects")
      == refused("the order lacks sends_mail")
    expect run_command("explain mail sends_post") == refused("there's no test named sends_post")
  })
}

// The cure, and what's printed if there's none.

test "explain reports each test that has to be left out, and then the cure" with scenarios {
  with_tool(() => {
    write_suite("mail", mail)
    expect run_command("explain mail sends_mail") == CommandResult {
      exit_code: 1,
      stdout: """
        sends_mail fails at line 34: 0 == 3 is false

        confirmed: fails_fast pollutes sends_mail
          variable: retries, changed from 3 to 0 at line 15, read at line 33
          order:    fails_fast sends_mail
                    -> sends_mail fails at line 34: 0 == 3 is false
          control:  sends_mail
                    -> sends_mail passes

        confirmed: turns_strict pollutes sends_mail
          variable: strict, changed from 0 to 1 at line 23, read at line 35
          order:    turns_strict sends_mail
                    -> sends_mail fails at line 36: 1 == 0 is false
          control:  sends_mail
                    -> sends_mail passes

        cure: leave out fails_fast turns_strict

        """,
    }
  })
}

test "a victim that fails alone is cured from a start of the order" with scenarios {
  with_tool(() => {
    write_suite("login", login)
    expect run_command("explain login shows_profile") == CommandResult {
      exit_code: 1,
      stdout: """
        shows_profile fails at line 18: 0 == 42 is false

        confirmed: logs_out pollutes shows_profile
          variable: session, changed from 42 to 0 at line 14, read at line 17
          via:      logs_in: session, changed from 0 to 42 at line 11, read at line 17
          order:    logs_in logs_out shows_profile
                    -> shows_profile fails at line 18: 0 == 42 is false
          control:  logs_in shows_profile
                    -> shows_profile passes

        cure: leave out logs_out

        """,
    }
  })
}

test "a victim is cured from an order that it needs, if its polluter ran first" with scenarios {
  with_tool(() => {
    write_suite("login", login)
    expect run_command("explain login shows_profile shuts_down logs_in shows_profile")
      == CommandResult {
        exit_code: 1,
        stdout: """
          shows_profile fails at line 18: 0 == 42 is false

          confirmed: shuts_down pollutes shows_profile
            variable: the block at config, freed at line 22, used at line 10 by logs_in
            via:      logs_in: session, changed from 0 to 42 at line 11, read at line 17
            order:    shuts_down logs_in shows_profile
                      -> shows_profile fails at line 18: 0 == 42 is false
            control:  logs_in shows_profile
                      -> shows_profile passes

          cure: leave out shuts_down

          """,
      }
  })
}

test "with no cure, explain prints what the victim needs" with scenarios {
  with_tool(() => {
    write_suite("login", login)
    expect run_command("explain login shows_profile logs_out shows_profile logs_in")
      == CommandResult {
        exit_code: 1,
        stdout: """
          shows_profile fails at line 18: 0 == 42 is false

          confirmed: shows_profile needs logs_in
            variable: session, changed from 0 to 42 at line 11, read at line 17
            order:    logs_in shows_profile
                      -> shows_profile passes
            control:  shows_profile
                      -> shows_profile fails at line 18: 0 == 42 is false

          """,
      }
  })
}

test "with no cure and no need, explain prints how the victim fails alone" with scenarios {
  with_tool(() => {
    write_suite("s", "global g; test a; store g, 1; end; test b; load r0, g; expect r0 == 2; end")
    expect run_command("explain s b") == CommandResult {
      exit_code: 1,
      stdout: """
        b fails at line 7: 1 == 2 is false

        alone: b fails at line 7: 0 == 2 is false

        """,
    }
  })
}

// Which word each line names.

test "explain shows each leak of a chain, and not a harmless counter" with scenarios {
  with_tool(() => {
    write_file("cache", cache_suite)
    write_file(
      "shuffled",
      each(shuffled, "sets_mode pings\r\n\twarms_cache\n\nreads_cache\nclears_mode"),
    )
    expect run_command("explain --order shuffled cache reads_cache") == CommandResult {
      exit_code: 1,
      stdout: """
        reads_cache fails at line 24: 1 == 0 is false

        confirmed: warms_cache pollutes reads_cache
          variable: cache, changed from 0 to 1 at line 18, read at line 22
          via:      sets_mode: mode, changed from 0 to 1 at line 10, read at line 17 by warms_cache
          order:    sets_mode warms_cache reads_cache
                    -> reads_cache fails at line 24: 1 == 0 is false
          control:  sets_mode reads_cache
                    -> reads_cache passes

        cure: leave out warms_cache

        """,
    }
  })
}

// `io` advances two counters, and expects them to match.
const matched_counters = """
  global opened; global closed
  func io; load r0, opened; add r0, r0, 1; store opened, r0
    load r1, closed; add r1, r1, 1; store closed, r1; expect r0 == r1; end
  """

test "explain names the leak, and not one of two counters that have to match" with scenarios {
  with_tool(() => {
    write_suite(
      "s",
      """
        global mode; global cache; {matched_counters}
        test sets_mode; store mode, 1; call io; end
        test warms_cache; load r2, mode; call io; store cache, r2; end
        test v; load r0, cache; expect r0 == 0; end
        """,
    )
    expect run_command("explain s v") == CommandResult {
      exit_code: 1,
      stdout: """
        v fails at line 25: 1 == 0 is false

        confirmed: warms_cache pollutes v
          variable: cache, changed from 0 to 1 at line 21, read at line 24
          via:      sets_mode: mode, changed from 0 to 1 at line 15, read at line 19 by warms_cache
          order:    sets_mode warms_cache v
                    -> v fails at line 25: 1 == 0 is false
          control:  sets_mode v
                    -> v passes

        cure: leave out warms_cache

        """,
    }
  })
}

test "a leak that only the control reads is named before a matched counter" with scenarios {
  with_tool(() => {
    write_suite(
      "s",
      """
        global session; {matched_counters}
        test login; store session, 1; call io; end
        test logout; store session, 0; call io; end
        test v; load r2, session; call io; expect r2 == 1; end
        """,
    )
    expect run_command("explain s v") == CommandResult {
      exit_code: 1,
      stdout: """
        v fails at line 24: 0 == 1 is false

        confirmed: logout pollutes v
          variable: session, changed from 1 to 0 at line 18, read at line 22
          via:      login: session, changed from 0 to 1 at line 14, read at line 22
          order:    login logout v
                    -> v fails at line 24: 0 == 1 is false
          control:  login v
                    -> v passes

        cure: leave out logout

        """,
    }
  })
}

test "one of two counters that have to match is named if it's the leak" with scenarios {
  with_tool(() => {
    write_suite(
      "s",
      """
        {matched_counters}
        test leaks; load r0, opened; add r0, r0, 1; store opened, r0; end
        test v; call io; end
        """,
    )
    expect run_command("explain s v") == CommandResult {
      exit_code: 1,
      stdout: """
        v fails at line 10: 2 == 1 is false

        confirmed: leaks pollutes v
          variable: opened, changed from 0 to 1 at line 15, read at line 4
          order:    leaks v
                    -> v fails at line 10: 2 == 1 is false
          control:  v
                    -> v passes

        cure: leave out leaks

        """,
    }
  })
}

test "a word at the end of a list is named by both ends of its route" with scenarios {
  with_tool(() => {
    write_suite(
      "s",
      """
        global list
        setup; more:; alloc r1, 2; store r1[1], r0; set r0, r1; add r2, r2, 1
          if r2 < 10 goto more; store list, r0; end
        func last; load r1, list; more:; set r0, r1; load r1, r0[1]; if r1 != 0 goto more; end
        test marks_last; call last; store r0[0], 7; end
        test reads_last; call last; load r1, r0[0]; expect r1 == 0; end
        """,
    )
    expect run_command("explain s reads_last") == CommandResult {
      exit_code: 1,
      stdout: """
        reads_last fails at line 25: 7 == 0 is false

        confirmed: marks_last pollutes reads_last
          variable: list[1][1][1][1]...2 more...[1][1][1][0], changed from 0 to 7 at line 20, read at line 24
          order:    marks_last reads_last
                    -> reads_last fails at line 25: 7 == 0 is false
          control:  reads_last
                    -> reads_last passes

        cure: leave out marks_last

        """,
    }
  })
}
