// These tests run the real main on a simulated computer. This file has the helpers, and tests what
// the commands share. Each command's own tests are in a file whose name ends in _command.tests.
import server/scenarios { CommandResult, run_command, start_command, write_file }
import ./reference { words_of }

const shop: Str = embed "../examples/shop.suite"

pub const login = """
  global config; global session
  setup; alloc r0, 1; store r0[0], 42; store config, r0; end
  test logs_in; load r0, config; load r1, r0[0]; store session, r1; end
  test logs_out; store session, 0; end
  test shows_profile; load r0, session; expect r0 == 42; end
  test shuts_down; load r0, config; free r0; end
  """

pub fn with_tool(scene: fn()) {
  scenarios.run(main, autostart: false, files: [("shop", shop)], scene)
}

// Writes a suite in which `;` may stand for a line break.
pub fn write_suite(path: Str, text: Str) { write_file(path, text.replace(";", "\n")) }

pub fn refused(message: Str) -> CommandResult {
  CommandResult { exit_code: 2, stderr: "pollution: {message}\n" }
}

test "bad input exits with 2" with scenarios {
  with_tool(() => {
    write_file("typo", "test t\n  halt\nend")
    write_file("broken", "setup\n  pop r0\nend")
    expect run_command("run x") == refused("x: no such file or folder")
    expect run_command("run typo") == refused("typo:2: there's no instruction named halt")
    expect run_command("run broken") == refused("broken:2: the setup fails: the stack is empty")
    expect run_command("run shop logs_in logs_out") == refused("there's no test named logs_out")
    expect run_command("").exit_code == 2
  })
}

test "find refuses a suite whose setup fails" with scenarios {
  with_tool(() => {
    write_suite("s", "setup; pop r0; end; test t; end")
    expect run_command("find s") == refused("s:2: the setup fails: the stack is empty")
  })
}

test "lost output exits with 3" with scenarios {
  with_tool(() => {
    process = start_command(each("run shop", "find shop", "explain shop logs_in"))
    process.close_output()
    expect process.wait_for_exit(1m) == 3
  })
}

test "only find takes --grouped" with scenarios {
  with_tool(() => {
    refusal = run_command(each("run --grouped shop", "explain --grouped shop logs_in"))
    expect refusal.exit_code == 2 and refusal.stdout == "" and refusal.stderr.contains("--grouped")
  })
}

test "a suite with a lone carriage return is refused, but one with CR LF is read" with scenarios {
  with_tool(() => {
    tests = "test a\r  store x, 1\rend\rtest b\r  load r0, x\r  expect r0 == 0\rend\r"
    write_file("old_mac", "# Two tests\rglobal x\r{tests}")
    start = "global x\r\ntest a\r\n  store x, 1\r\nend\r\ntest b\r\n  load r0, x  # still fresh?"
    write_file("stray", "{start}\r  expect r0 == 0\r\nend\r\n")
    write_file("windows", "# Two tests\r\n{start}\r\n  expect r0 == 0\r\nend\r\n")
    expect run_command("run windows")
      == CommandResult { exit_code: 1, stdout: "a passes\nb fails at line 8: 1 == 0 is false\n" }

    command = each("find", "run")
    message = "a carriage return (CR) has to be followed by a line feed (LF)"
    expect run_command("{command} old_mac") == refused("old_mac:1: {message}")
    expect run_command("{command} stray") == refused("stray:6: {message}")
  })
}

test "an order file has to be readable, name tests and be the only order" with scenarios {
  with_tool(() => {
    command = each("run shop", "explain shop logs_in")
    write_file("blank", each("", " \r\n\t"))
    write_file("typo", "logs_in logs_out")
    write_file("good", "logs_in")
    expect run_command("{command} --order x") == refused("x: no such file or folder")
    expect run_command("{command} --order blank") == refused("blank: it names no tests")
    expect run_command("{command} --order typo") == refused("there's no test named logs_out")
    expect run_command("{command} --order good logs_in")
      == refused("give either --order or tests, but not both")
  })
}

test "one byte order mark at the very start of an order file is ignored" with scenarios {
  with_tool(() => {
    write_suite("s", "global x; test p; store x, 1; end; test v; load r0, x; expect r0 == 0; end")
    write_file("order", "\u{feff}v\r\np\r\n")
    expect run_command("run --order order s") == CommandResult { stdout: "v passes\np passes\n" }

    write_file("order", "\u{feff}p\r\nv\r\n")
    expect run_command("explain --order order s v") == CommandResult {
      exit_code: 1,
      stdout: """
        v fails at line 7: 1 == 0 is false

        confirmed: p pollutes v
          variable: x, changed from 0 to 1 at line 3, read at line 6
          order:    p v
                    -> v fails at line 7: 1 == 0 is false
          control:  v
                    -> v passes

        cure: leave out p

        """,
    }

    write_file("order", "\u{feff}")
    expect run_command("run --order order s") == refused("order: it names no tests")
    write_file("order", each("\u{feff}\u{feff}v", " \u{feff}v", "p\n\u{feff}v"))
    expect run_command("run --order order s") == refused("there's no test named \u{feff}v")
  })
}

test "a counter that wraps at ten takes an order of ten tests" with scenarios {
  with_tool(() => {
    var text = "global slot; func log; load r0, slot; add r0, r0, 1; rem r0, r0, 10; store slot, r0"
    for n in 0..999 { text.add("; end; test t{n}; call log") }
    write_suite("s", "{text}; end; test v; load r0, slot; expect r0 < 9; end")
    output = run_command(each("find s", "explain s v")).stdout
    orders = output.lines().filter_map(line => line.strip_prefix("  order:"))
    expect orders.map(order => words_of(order).size) == [10]
  })
}
