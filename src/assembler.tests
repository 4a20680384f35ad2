import random
import ./random_suites { random_suite }
import ./suite { Condition }

fn operations(text: Str) -> List<Operation> {
  assemble(text).code.map(instruction => instruction.operation)
}

// Returns the line and the message with which the text is refused.
fn refusal(text: Str) -> Text {
  _ = assemble(text) catch e { return "{e.line}: {e.message}" }
  "accepted"
}

test "declarations are kept in order, and comments are skipped" {
  suite =
    assemble("# A suite\nlimit 50\nglobal a = -3 # three\r\nglobal b\n\nsetup\nend\ntest t\nend")
  expect suite.globals == [Global { name: "a", initial: -3 }, Global { name: "b", initial: 0 }]
  expect suite.tests == [Test { name: "t", entry: 1 }]
  expect suite.setup == 0 and suite.step_limit == 50
  expect suite.code.map(instruction => instruction.line) == [7, 9]
  expect assemble("") == Suite {}
}

test "a name can be used before it's defined, and each body has its own labels" {
  text = """
    test t
      if r1 <= -2 goto done
      call f
    done:
      store r3[r4], 7
    end
    func f
    done:
      load r15, late
      goto done
    end
    global early
    global late
    """
  expect operations(text) == [
    :branch(Condition { left: :register(1), relation: :at_most, right: :number(-2) }, 2),
    :call(4),
    :store(:element(3, :register(4)), :number(7)),
    :ret,
    :load(15, :global(1)),
    :jump(4),
    :ret,
  ]
}

test "a bad declaration is refused with its line" {
  expect refusal("load r0, x") == "1: expected global, test, func, setup or limit"
  expect refusal("global a\nglobal a") == "2: there's already a global named a"
  expect refusal("global r1") == "1: r1 is a register"
  expect refusal("global 1a") == "1: expected a name"
  expect refusal("global a = 9223372036854775808") == "1: expected a 64-bit number"
  expect refusal("global a 3") == "1: expected the end of the line"
  expect refusal("test t\nend\ntest t\nend") == "3: there's already a test named t"
  expect refusal("setup\nend\nsetup\nend") == "3: there's already a setup"
  expect refusal("limit 5\nlimit 5") == "2: there's already a limit"
  expect refusal("limit 0") == "1: the limit has to be from 1 to 1000000000"
  expect refusal("limit 9223372036854775807") == "1: the limit has to be from 1 to 1000000000"
  expect refusal("\ntest t\nret") == "2: this has no 'end'"
  expect refusal("test t\ntest u\nend") == "1: this has no 'end'"
  expect refusal("test t\nx:\nx:\nend") == "3: there's already a label named x"
  expect refusal("test t\nx:\nend\ntest u\ngoto x\nend") == "5: there's no label named x"
}

table BadInstruction | text: Str        | message: Str {
  unknown            | "halt"           | "there's no instruction named halt"
  register           | "set r16, 1"     | "expected a register from r0 to r15"
  comma              | "add r0, r1 r2"  | "expected ','"
  operand            | "push x"         | "expected a register or a 64-bit number"
  global             | "load r0, x"     | "there's no global named x"
  no_index           | "load r0, r1"    | "expected '['"
  bracket            | "store r1[0, 1"  | "expected ']'"
  function           | "call t"         | "there's no function named t"
  relation           | "expect r0 = 1"  | "expected ==, !=, <, <=, > or >="
  no_goto            | "if r0 < 1 done" | "expected 'goto'"
  extra              | "ret 1"          | "expected the end of the line"
}

test "a bad instruction is refused with its line" {
  bad = each(BadInstruction.all)
  expect refusal("test t\n{bad.text}\nend") == "2: {bad.message}"
}

test "however its lines end, a suite is read in full or is refused at its first lone CR" {
  var rng = random.new(1)
  for seed in 0..500 {
    plain = random_suite(u64(seed))
    var text = ""
    for line in plain.lines() {
      text.add(line + ["", " ", "#", " # é"][rng.below(4)] + ["\n", "\r\n"][rng.below(2)])
    }

    for _ in 0..rng.below(3) {
      at = if rng.below(8) == 0 { text.size } else { rng.below(text.size) }
      text.insert(text.first_bytes(at).size, "\r")
    }

    (before, after) = text.replace("\r\n", "\n").cut('\r')
    if after is none {
      expect assemble(text) == assemble(plain)
    } else {
      expect refusal(text)
        == "{before.count("\n") + 1}: a carriage return (CR) has to be followed by a line feed (LF)"
    }
  }
}
