// What `pollution find --grouped` prints, and how it exits.
import server/scenarios { CommandResult, run_command, write_file }
import ./main { with_tool, write_suite }

const retries_suite: Str = embed "../examples/retries.suite"

test "a polluter's reports are merged with --grouped, and only then" with scenarios {
  with_tool(() => {
    write_file("s", retries_suite)
    expect run_command("find --grouped s") == CommandResult {
      exit_code: 1,
      stdout: """
        confirmed: fails_fast pollutes 2 tests
          variable: retries, changed from 3 to 0 at line 3, read at line 6 by uploads
          order:    fails_fast uploads downloads
                    -> uploads fails at line 7: 0 == 3 is false
                    -> downloads fails at line 11: 0 > 0 is false
          control:  uploads downloads
                    -> uploads passes
                    -> downloads passes

        3 tests, 2 suggested orders tried, 2 dependencies confirmed

        """,
    }

    expect run_command("find s") == CommandResult {
      exit_code: 1,
      stdout: """
        confirmed: fails_fast pollutes uploads
          variable: retries, changed from 3 to 0 at line 3, read at line 6
          order:    fails_fast uploads
                    -> uploads fails at line 7: 0 == 3 is false
          control:  uploads
                    -> uploads passes

        confirmed: fails_fast pollutes downloads
          variable: retries, changed from 3 to 0 at line 3, read at line 10
          order:    fails_fast downloads
                    -> downloads fails at line 11: 0 > 0 is false
          control:  downloads
                    -> downloads passes

        3 tests, 2 suggested orders tried, 2 dependencies confirmed

        """,
    }
  })
}

test "find --grouped exits with 0 if nothing is confirmed" with scenarios {
  with_tool(() => {
    write_suite(
      "s",
      """
        global retries = 3
        test retries_patiently; load r0, retries; store retries, 10; store retries, r0; end
        test uploads; load r0, retries; expect r0 == 3; end
        test downloads; load r0, retries; expect r0 < 5; end
        """,
    )
    expect run_command("find --grouped s")
      == CommandResult { stdout: "3 tests, 0 suggested orders tried, 0 dependencies confirmed\n" }
  })
}

test "merged reports come first, and then what find prints of the rest" with scenarios {
  with_tool(() => {
    write_suite(
      "s",
      """
        global session; global locale; global offline
        test logs_in; store session, 42; end
        test shows_profile; load r0, session; expect r0 == 42; end
        test shows_cart; load r0, session; expect r0 != 0; end
        test speaks_french; store locale, 33; end
        test formats_date; load r0, locale; expect r0 == 0; end
        test logs_locale; load r0, locale; end
        test goes_offline; store offline, 1; end
        test pings; load r0, offline; expect r0 == 0; end
        test sends_mail; load r0, offline; expect r0 != 1; end
        test is_broken; expect 1 == 2; end
        """,
    )
    expect run_command("find --grouped --unconfirmed s") == CommandResult {
      exit_code: 1,
      stdout: """
        confirmed: goes_offline pollutes 2 tests
          variable: offline, changed from 0 to 1 at line 26, read at line 29 by pings
          order:    goes_offline pings sends_mail
                    -> pings fails at line 30: 1 == 0 is false
                    -> sends_mail fails at line 34: 1 != 1 is false
          control:  pings sends_mail
                    -> pings passes
                    -> sends_mail passes

        confirmed: shows_profile needs logs_in
          variable: session, changed from 0 to 42 at line 5, read at line 8
          order:    logs_in shows_profile
                    -> shows_profile passes
          control:  shows_profile
                    -> shows_profile fails at line 9: 0 == 42 is false

        confirmed: shows_cart needs logs_in
          variable: session, changed from 0 to 42 at line 5, read at line 12
          order:    logs_in shows_cart
                    -> shows_cart passes
          control:  shows_cart
                    -> shows_cart fails at line 13: 0 != 0 is false

        confirmed: speaks_french pollutes formats_date
          variable: locale, changed from 0 to 33 at line 16, read at line 19
          order:    speaks_french formats_date
                    -> formats_date fails at line 20: 33 == 0 is false
          control:  formats_date
                    -> formats_date passes

        unconfirmed: logs_locale reads locale at line 23, left changed by speaks_french
        alone: is_broken fails at line 37: 1 == 2 is false
        10 tests, 6 suggested orders tried, 5 dependencies confirmed

        """,
    }
  })
}

// The variable lines of a merged report.

test "each polluter gets a merged report, with a line for each variable" with scenarios {
  with_tool(() => {
    write_suite(
      "s",
      """
        global offline; global quota = 5; global requests
        func count_request; load r15, requests; add r15, r15, 1; store requests, r15; end
        test uploads; call count_request; load r0, quota; expect r0 > 0; end
        test goes_offline; call count_request; store offline, 1; end
        test pings; call count_request; load r0, offline; expect r0 == 0; end
        test shuts_down; call count_request; store offline, 2; store quota, 0; end
        test sends_mail; call count_request; load r0, offline; expect r0 == 0; end
        """,
    )
    expect run_command("find --grouped s") == CommandResult {
      exit_code: 1,
      stdout: """
        confirmed: goes_offline pollutes 2 tests
          variable: offline, changed from 0 to 1 at line 16, read at line 20 by pings
          order:    goes_offline pings sends_mail
                    -> pings fails at line 21: 1 == 0 is false
                    -> sends_mail fails at line 31: 1 == 0 is false
          control:  pings sends_mail
                    -> pings passes
                    -> sends_mail passes

        confirmed: shuts_down pollutes 3 tests
          variable: quota, changed from 5 to 0 at line 26, read at line 11 by uploads
          variable: offline, changed from 0 to 2 at line 25, read at line 20 by pings
          order:    shuts_down uploads pings sends_mail
                    -> uploads fails at line 12: 0 > 0 is false
                    -> pings fails at line 21: 2 == 0 is false
                    -> sends_mail fails at line 31: 2 == 0 is false
          control:  uploads pings sends_mail
                    -> uploads passes
                    -> pings passes
                    -> sends_mail passes

        5 tests, 10 suggested orders tried, 5 dependencies confirmed

        """,
    }
  })
}

test "a freed block is named once, and a merged victim may be a polluter too" with scenarios {
  with_tool(() => {
    write_suite(
      "s",
      """
        global config
        setup; alloc r0, 2; store r0[0], 20; store config, r0; end
        test drops_config; load r0, config; free r0; end
        test charges_tax; load r0, config; load r1, r0[0]; expect r1 == 20; end
        test has_no_discount; load r0, config; load r1, r0[1]; expect r1 == 0; end
        test shows_tax; load r0, config; load r1, r0[0]; expect r1 > 0; end
        test exports; load r0, config; store r0[0], 0; end
        """,
    )
    expect run_command("find --grouped s") == CommandResult {
      exit_code: 1,
      stdout: """
        confirmed: drops_config pollutes 4 tests
          variable: the block at config, freed at line 9, used at line 13 by charges_tax
          order:    drops_config charges_tax has_no_discount shows_tax exports
                    -> charges_tax fails at line 13: the block has been freed
                    -> has_no_discount fails at line 18: the block has been freed
                    -> shows_tax fails at line 23: the block has been freed
                    -> exports fails at line 28: the block has been freed
          control:  charges_tax has_no_discount shows_tax exports
                    -> charges_tax passes
                    -> has_no_discount passes
                    -> shows_tax passes
                    -> exports passes

        confirmed: exports pollutes 2 tests
          variable: config[0], changed from 20 to 0 at line 28, read at line 13 by charges_tax
          order:    exports charges_tax shows_tax
                    -> charges_tax fails at line 14: 0 == 20 is false
                    -> shows_tax fails at line 24: 0 > 0 is false
          control:  charges_tax shows_tax
                    -> charges_tax passes
                    -> shows_tax passes

        5 tests, 6 suggested orders tried, 6 dependencies confirmed

        """,
    }
  })
}

test "variables that look the same share a line of a merged report" with scenarios {
  // As b has no line, it joins even if a changes its word again.
  meddling = each("", "set r3, 1; call leaf; load r4, r0[0]; add r4, r4, r4; store r0[0], r4")
  with_tool(() => {
    write_suite(
      "s",
      """
        global g
        func wrap; set r2, 0; more:; alloc r1, 1; store r1[0], r0; set r0, r1
          add r2, r2, 1; if r2 < 5 goto more; end
        func unwrap; set r2, 0; more:; load r0, r0[0]; add r2, r2, 1; if r2 < 5 goto more; end
        func leaf; load r0, g; call unwrap; load r0, r0[r3]; call unwrap; end
        setup; alloc r3, 2; alloc r0, 1; call wrap; store r3[0], r0
          alloc r0, 1; call wrap; store r3[1], r0; set r0, r3; call wrap; store g, r0; end
        test p; more:; call leaf; store r0[0], 1; add r3, r3, 1; if r3 < 2 goto more; end
        test a; {meddling}; set r3, 0; call leaf; load r0, r0[0]; expect r0 == 0; end
        test b; set r3, 1; call leaf; load r0, r0[0]; expect r0 == 0; end
        """,
    )
    lines = run_command("find --grouped s").stdout.lines().map(line => copy line)
    expect lines[1].contains("...4 more...") and lines[1].ends_with(" by a")
    expect lines[2] == "  order:    p a b"
  })
}

// Which victims are merged.

test "a longer order isn't merged with its polluter's pairs" with scenarios {
  with_tool(() => {
    write_suite(
      "s",
      """
        global mode; global cache; global warm
        test sets_mode; store mode, 1; end
        test warms_cache; load r0, mode; store cache, r0; store warm, 1; end
        test reads_cache; load r0, cache; expect r0 == 0; end
        test starts_cold; load r0, warm; expect r0 == 0; end
        test times_cold_start; load r0, warm; expect r0 < 1; end
        """,
    )
    expect run_command("find --grouped s") == CommandResult {
      exit_code: 1,
      stdout: """
        confirmed: warms_cache pollutes 2 tests
          variable: warm, changed from 0 to 1 at line 10, read at line 17 by starts_cold
          order:    warms_cache starts_cold times_cold_start
                    -> starts_cold fails at line 18: 1 == 0 is false
                    -> times_cold_start fails at line 22: 1 < 1 is false
          control:  starts_cold times_cold_start
                    -> starts_cold passes
                    -> times_cold_start passes

        confirmed: warms_cache pollutes reads_cache
          variable: cache, changed from 0 to 1 at line 9, read at line 13
          order:    sets_mode warms_cache reads_cache
                    -> reads_cache fails at line 14: 1 == 0 is false
          control:  sets_mode reads_cache
                    -> reads_cache passes

        5 tests, 5 suggested orders tried, 3 dependencies confirmed

        """,
    }
  })
}

test "a victim isn't merged if it would read another value than the polluter's" with scenarios {
  with_tool(() => {
    write_suite(
      "s",
      """
        global x; global mode
        test p; store x, 1; store mode, 1; end
        test a; load r1, mode; store mode, 2; load r0, x; expect r0 == 0; store mode, r1; end
        test b; load r0, mode; expect r0 == 0; end
        """,
    )
    expect run_command("find --grouped s") == CommandResult {
      exit_code: 1,
      stdout: """
        confirmed: p pollutes a
          variable: x, changed from 0 to 1 at line 4, read at line 10
          order:    p a
                    -> a fails at line 11: 1 == 0 is false
          control:  a
                    -> a passes

        confirmed: p pollutes b
          variable: mode, changed from 0 to 1 at line 5, read at line 15
          order:    p b
                    -> b fails at line 16: 1 == 0 is false
          control:  b
                    -> b passes

        3 tests, 6 suggested orders tried, 2 dependencies confirmed

        """,
    }
  })
}

test "a victim isn't merged once another has given its word a new block" with scenarios {
  with_tool(() => {
    write_suite(
      "s",
      """
        global x; global config
        setup; alloc r0, 1; store config, r0; end
        test p; alloc r9, 1; store config, 0; store x, 1; end
        test a; alloc r1, 1; store config, r1; load r0, x; expect r0 == 0; end
        test b; load r0, config; load r1, r0[0]; load r0, x; expect r0 == 0; end
        """,
    )
    expect run_command("find --grouped s") == CommandResult {
      exit_code: 1,
      stdout: """
        confirmed: p pollutes a
          variable: x, changed from 0 to 1 at line 10, read at line 15
          order:    p a
                    -> a fails at line 16: 1 == 0 is false
          control:  a
                    -> a passes

        confirmed: p pollutes b
          variable: config, changed from pointer@2 to 0 at line 9, read at line 19
          order:    p b
                    -> b fails at line 20: 0 isn't a pointer
          control:  b
                    -> b passes

        3 tests, 7 suggested orders tried, 2 dependencies confirmed

        """,
    }
  })
}

test "a merge is tried again without a victim that gives the word a new block" with scenarios {
  with_tool(() => {
    write_suite(
      "s",
      """
        global config
        setup; alloc r0, 1; store config, r0; end
        test p; alloc r9, 1; store config, 0; end
        test a; load r0, config; alloc r1, 1; store config, r1; free r0; end
        test b; load r0, config; load r1, r0[0]; end
        test c; load r0, config; load r1, r0[0]; end
        """,
    )
    expect run_command("find --grouped s") == CommandResult {
      exit_code: 1,
      stdout: """
        confirmed: p pollutes 2 tests
          variable: config, changed from pointer@1 to 0 at line 8, read at line 17 by b
          order:    p b c
                    -> b fails at line 18: 0 isn't a pointer
                    -> c fails at line 22: 0 isn't a pointer
          control:  b c
                    -> b passes
                    -> c passes

        confirmed: p pollutes a
          variable: config, changed from pointer@1 to 0 at line 8, read at line 11
          order:    p a
                    -> a fails at line 14: 0 isn't a pointer
          control:  a
                    -> a passes

        4 tests, 5 suggested orders tried, 3 dependencies confirmed

        """,
    }
  })
}

test "a second try leaves out a victim that adds to a later one's counter" with scenarios {
  with_tool(() => {
    write_suite(
      "s",
      """
        global count; global x
        test p; store count, 10; store x, 1; end
        test resets; load r0, x; store x, 0; expect r0 == 0; end
        test a; load r0, count; add r0, r0, 1; store count, r0; expect r0 < 5; end
        test b; load r0, count; expect r0 < 5; end
        test c; load r0, x; expect r0 == 0; end
        test d; load r0, x; expect r0 == 0; end
        test e; load r0, x; expect r0 == 0; end
        """,
    )
    expect run_command("find --grouped s") == CommandResult {
      exit_code: 1,
      stdout: """
        confirmed: p pollutes 4 tests
          variable: count, changed from 0 to 10 at line 4, read at line 19 by b
          variable: x, changed from 0 to 1 at line 5, read at line 23 by c
          order:    p b c d e
                    -> b fails at line 20: 10 < 5 is false
                    -> c fails at line 24: 1 == 0 is false
                    -> d fails at line 28: 1 == 0 is false
                    -> e fails at line 32: 1 == 0 is false
          control:  b c d e
                    -> b passes
                    -> c passes
                    -> d passes
                    -> e passes

        confirmed: p pollutes resets
          variable: x, changed from 0 to 1 at line 5, read at line 8
          order:    p resets
                    -> resets fails at line 10: 1 == 0 is false
          control:  resets
                    -> resets passes

        confirmed: p pollutes a
          variable: count, changed from 0 to 10 at line 4, read at line 13
          order:    p a
                    -> a fails at line 16: 11 < 5 is false
          control:  a
                    -> a passes

        7 tests, 11 suggested orders tried, 6 dependencies confirmed

        """,
    }
  })
}
