// These tests run the real main on a simulated computer.
import server/scenarios { CommandResult, run_command, start_command, write_file }

const shop: Str = embed "../examples/shop.suite"

fn with_tool(scene: fn()) {
  scenarios.run(main, autostart: false, files: [("shop", shop)], scene)
}

fn refused(message: Str) -> CommandResult {
  CommandResult { exit_code: 2, stderr: "pollution: {message}\n" }
}

test "run takes the tests in the order that's given, or else in the suite's" with scenarios {
  with_tool(() => {
    expect run_command("run shop retries_by_default fails_fast")
      == CommandResult { stdout: "retries_by_default passes\nfails_fast passes\n" }
    expect run_command("run shop") == CommandResult {
      exit_code: 1,
      stdout: """
        fails_fast passes
        retries_patiently passes
        retries_by_default fails at line 33: 0 == 3 is false
        charges_tax passes
        exports_are_tax_free passes
        logs_in passes
        shows_profile passes

        """,
    }
  })
}

table Misstep | body: Str                       | message: Str {
  pointer     | "alloc r0, 1\nexpect r0 == 0"   | "pointer@0 == 0 is false"
  freed       | "alloc r0, 1\nfree r0\nfree r0" | "the block has been freed"
  bounds      | "alloc r0, 1\nload r0, r0[1]"   | "index 1 is outside a block of 1 word"
  null        | "free r0"                       | "0 isn't a pointer"
  sum         | "alloc r0, 1\nadd r0, r0, 1"    | "a pointer was used as a number"
  size        | "alloc r0, -1"                  | "a block can't have -1 words"
  divide      | "div r0, 1, 0"                  | "division by zero"
  stack       | "pop r0"                        | "the stack is empty"
  spin        | "again:\ngoto again"            | "it ran out of steps"
}

test "each fault is explained" with scenarios {
  with_tool(
    () => for misstep in Misstep.all {
      write_file("s", "test t\n{misstep.body}\nend")
      line = misstep.body.lines().size + 1
      expect run_command("run s")
        == CommandResult { exit_code: 1, stdout: "t fails at line {line}: {misstep.message}\n" }
    }
  )
}

test "bad input exits with 2" with scenarios {
  with_tool(() => {
    write_file("typo", "test t\n  halt\nend")
    write_file("broken", "setup\n  pop r0\nend")
    expect run_command("run x") == refused("x: no such file or folder")
    expect run_command("run typo") == refused("typo:2: there's no instruction named halt")
    expect run_command("run broken") == refused("broken:2: the setup fails: the stack is empty")
    expect run_command("run shop logs_in logs_out") == refused("there's no test named logs_out")
    expect run_command("").exit_code == 2
  })
}

test "lost output exits with 3" with scenarios {
  with_tool(() => {
    process = start_command("run shop")
    process.close_output()
    expect process.wait_for_exit(1m) == 3
  })
}
