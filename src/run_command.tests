// What `pollution run` prints, and how it exits.
import server/scenarios { CommandResult, run_command, write_file }
import ./main { login, with_tool, write_suite }

test "run takes the tests in the order that's given, or else in the suite's" with scenarios {
  with_tool(() => {
    expect run_command("run shop retries_by_default fails_fast")
      == CommandResult { stdout: "retries_by_default passes\nfails_fast passes\n" }
    expect run_command("run shop") == CommandResult {
      exit_code: 1,
      stdout: """
        fails_fast passes
        retries_patiently passes
        retries_by_default fails at line 33: 0 == 3 is false
        charges_tax passes
        exports_are_tax_free passes
        logs_in passes
        shows_profile passes

        """,
    }
  })
}

test "run takes its order from a file, with any white space between the names" with scenarios {
  with_tool(() => {
    write_suite("login", login)
    write_file(
      "order",
      each(
        "logs_in shows_profile\nlogs_out\nshows_profile\n",
        " logs_in\r\n\tshows_profile\u{b}logs_out\u{a0}\n\nshows_profile",
      ),
    )
    expect run_command("run --order order login") == CommandResult {
      exit_code: 1,
      stdout: """
        logs_in passes
        shows_profile passes
        logs_out passes
        shows_profile fails at line 18: 0 == 42 is false

        """,
    }
  })
}

test "run may be given the same test twice" with scenarios {
  with_tool(() => {
    write_file("s", "global g\ntest t\nload r0, g\nstore g, 1\nexpect r0 == 0\nend")
    expect run_command("run s t t")
      == CommandResult { exit_code: 1, stdout: "t passes\nt fails at line 5: 1 == 0 is false\n" }
  })
}

table Misstep | body: Str                       | message: Str {
  pointer     | "alloc r0, 1\nexpect r0 == 0"   | "pointer@0 == 0 is false"
  freed       | "alloc r0, 1\nfree r0\nfree r0" | "the block has been freed"
  bounds      | "alloc r0, 1\nload r0, r0[1]"   | "index 1 is outside a block of 1 word"
  null        | "free r0"                       | "0 isn't a pointer"
  sum         | "alloc r0, 1\nadd r0, r0, 1"    | "a pointer was used as a number"
  size        | "alloc r0, -1"                  | "a block can't have -1 words"
  divide      | "div r0, 1, 0"                  | "division by zero"
  stack       | "pop r0"                        | "the stack is empty"
  spin        | "again:\ngoto again"            | "it ran out of steps"
}

test "run gives the reason for each kind of fault" with scenarios {
  with_tool(
    () => for misstep in Misstep.all {
      write_file("s", "test t\n{misstep.body}\nend")
      line = misstep.body.lines().size + 1
      expect run_command("run s")
        == CommandResult { exit_code: 1, stdout: "t fails at line {line}: {misstep.message}\n" }
    }
  )
}

test "run goes on after each test that fails" with scenarios {
  with_tool(() => {
    write_suite(
      "s",
      """
        test wraps; add r0, 9223372036854775807, 1; expect r0 > 0; end
        test rounds; div r0, -7, 2; push r0; expect r0 == -3; end
        test pops; pop r0; end
        test divides; rem r1, 1, r0; end
        test overruns; alloc r0, 2; store r0[2], 1; end
        test mixes; alloc r0, 1; add r0, r0, 1; end
        test asks_for_nothing; alloc r0, 0; end
        """,
    )
    expect run_command("run s") == CommandResult {
      exit_code: 1,
      stdout: """
        wraps fails at line 3: -9223372036854775808 > 0 is false
        rounds passes
        pops fails at line 11: the stack is empty
        divides fails at line 14: division by zero
        overruns fails at line 18: index 2 is outside a block of 2 words
        mixes fails at line 22: a pointer was used as a number
        asks_for_nothing fails at line 25: a block can't have 0 words

        """,
    }
  })
}
