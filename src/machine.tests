import ./helpers { boot }

// Returns the fault of a test with this body, or none if it passes.
fn fault_of(body: Str) -> Fault? {
  match boot("limit 100; global g; test t; {body}; end").outcomes([0])[0] {
    :passed => none
    :failed(_, fault) => fault
  }
}

fn computes(instruction: Str, expected: Int) -> Bool {
  fault_of("{instruction}; expect r0 == {expected}") is none
}

test "arithmetic wraps at 64 bits, and division rounds toward zero" {
  (lowest, highest) = (Int.min_value(), Int.max_value())
  expect computes("add r0, 2, 3", 5) and computes("add r0, {highest}, 1", lowest)
  expect computes("sub r0, 2, 3", -1) and computes("sub r0, {lowest}, 1", highest)
  expect computes("mul r0, -2, 3", -6) and computes("mul r0, {highest}, 2", -2)
  expect computes("div r0, -7, 2", -3) and computes("div r0, {lowest}, -1", lowest)
  expect computes("div r0, 7, -1", -7)
  expect computes("rem r0, -7, 2", -1) and computes("rem r0, {lowest}, -1", 0)
  expect computes("and r0, 12, 10", 8) and computes("or r0, 12, 10", 14)
  expect computes("xor r0, 12, 10", 6)
}

test "each relation compares numbers" {
  n = each(1, 2, 3)
  holding =
    ["==", "!=", "<", "<=", ">", ">="].map(symbol => fault_of("expect {n} {symbol} 2") is none)
  expect holding == [n == 2, n != 2, n < 2, n <= 2, n > 2, n >= 2]
}

test "a function can recurse, with the stack for its locals" {
  machine = boot("""
    func factorial
      set r1, 1; if r0 == 0 goto done
      push r0; sub r0, r0, 1; call factorial; pop r0; mul r1, r1, r0
    done:
    end
    test t; set r0, 10; call factorial; expect r1 == 3628800; ret; expect 0 == 1; end
    """)
  expect machine.outcomes([0]) == [:passed]
}

test "a test that misbehaves just fails" {
  expect fault_of("expect 1 > 2") == :expectation(:number(1), :greater, :number(2))
  expect fault_of("{each("div", "rem")} r0, 1, 0") == :divided_by_zero
  expect fault_of("set r0, 1; load r1, r0[0]") == :not_a_pointer(1)
  expect fault_of("free r0") == :not_a_pointer(0)
  expect fault_of("alloc r0, 1; add r0, r0, 1") == :not_a_number
  expect fault_of("alloc r0, 1; expect r0 <= r0") == :not_a_number
  expect fault_of("alloc r0, 1; store r0[r0], 1") == :not_a_number
  expect fault_of("alloc r0, 2; store r0[2], 1") == :bad_access(:out_of_bounds(2, 2))
  expect fault_of("alloc r0, 1; free r0; free r0") == :bad_access(:freed)
  expect fault_of("alloc r0, 0") == :bad_size(0)
  expect fault_of("pop r0") == :empty_stack
  expect fault_of("spin:; goto spin") == :out_of_steps
  expect fault_of("alloc r0, {Int.max_value()}") == :out_of_steps
}

test "each instruction takes a step, and so does each word that's allocated" {
  expect fault_of("alloc r0, 98") is none
  expect fault_of("alloc r0, 99") == :out_of_steps
}

test "a test may take a million steps if the suite sets no limit" {
  machine = boot("test fits; alloc r0, 999998; end; test too_long; alloc r0, 999999; end")
  expect machine.outcomes([0, 1]) == [:passed, :failed(6, :out_of_steps)]
}

test "the setup has the same limit as a test" {
  expect boot("limit 10; setup; alloc r0, 8; end") succeeds
  expect boot("limit 10; setup; alloc r0, 9; end") fails SetupFailed {
    line: 4,
    fault: :out_of_steps,
  }
}

test "a pointer equals only itself" {
  expect fault_of("alloc r0, 1; alloc r1, 1; expect r0 != r1; expect r0 == r0; expect r0 != 1")
    is none
}

test "memory passes from test to test, even from one that fails, but registers and stacks don't" {
  machine = boot("""
    global g
    test first; store g, 1; set r5, 1; push 1; expect 0 == 1; end
    test second; expect r5 == 0; load r0, g; expect r0 == 1; pop r0; end
    """)
  expect machine.outcomes([0, 1])[1] is :failed(_, :empty_stack)
  expect machine.outcomes([1])[0] is :failed(_, :expectation(:number(0), :equal, :number(1)))
}

test "what the setup builds is part of a fresh machine" {
  machine = boot("""
    global g
    setup; alloc r0, 2; store r0[1], 5; store g, r0; end
    test t; load r0, g; load r1, r0[1]; expect r1 == 5; store r0[1], 6; end
    """)
  expect machine.outcomes([0, 0]).map(outcome => outcome is :passed) == [true, false]
  expect machine.outcomes([0]) == [:passed]
  expect boot("setup; pop r0; end") fails SetupFailed { line: 2, fault: :empty_stack }
}
