// Turns a suite's text into a Suite. The first pass finds every name, so that the second can
// assemble an instruction that uses one before its definition.
import ./suite {
  Global, Instruction, Operation, Operator, Place, Register, StepLimit, Suite, Test, max_step_limit,
}
import ./tokens { SyntaxError, Tokens, register_named }

// The names of one kind, each with the position that it stands for.
type Names { kind: Str, positions: Map<Text, Size> = Map() }

fn Names.define(edit self, tokens: Tokens, name: Str, position: Size) {
  if @positions.has(name) { fail tokens.error("there's already a {@kind} named {name}") }
  @positions[name] = position
}

fn Names.resolve(self, tokens: Tokens, name: Str) -> Size {
  @positions.get(name) else fail tokens.error("there's no {@kind} named {name}")
}

// An instruction that has been read as far as its first word.
type Statement { mnemonic: Str, rest: Tokens }

// The body of a test, a function or the setup. Its labels are its own.
type Body { labels: Names = Names { kind: "label" }, statements: List<Statement> = [] }

type Outline {
  suite: Suite = Suite {},
  globals: Names = Names { kind: "global" },
  functions: Names = Names { kind: "function" },
  tests: Names = Names { kind: "test" },
  bodies: List<Body> = [],
  code_size: Size = 0,
  has_limit: Bool = false,
}

pub fn assemble(text: Str) -> Suite fails SyntaxError {
  var outline = read_outline(text)
  for body in outline.bodies {
    for statement in body.statements {
      var rest = copy statement.rest
      operation = read_operation(statement.mnemonic, edit rest, outline, body.labels)
      rest.finish()
      outline.suite.code.push(Instruction { operation, line: rest.line })
    }
  }

  take outline.suite
}

fn read_outline(text: Str) -> Outline {
  var outline = Outline {}, body = Body {}
  var opened_at: Size? = none
  for index, line in text.lines() {
    var tokens = Tokens.new(index + 1, line)

    // An editor may show this as a line break, but a comment would run on past it and hide code.
    if line.has('\r') {
      fail tokens.error("a carriage return (CR) has to be followed by a line feed (LF)")
    }

    if tokens.is_finished() { continue }
    word = tokens.name()
    if opened_at is none {
      outline.declare(word, edit tokens)
      tokens.finish()
      if word is "test" | "func" | "setup" { opened_at = tokens.line }
    } else if tokens.accept(":") {
      tokens.finish()
      body.labels.define(tokens, word, outline.code_size)
    } else if word is "test" | "func" | "setup" {
      break  // The open body lacks its end, which is reported below.
    } else {
      body.statements.push(Statement { mnemonic: word, rest: tokens })
      outline.code_size += 1
      if word == "end" {
        outline.bodies.push(replace(edit body, Body {}))
        opened_at = none
      }
    }
  }

  if opened_at is some(line) { fail SyntaxError { line, message: "this has no 'end'" } }
  outline
}

fn Outline.declare(edit self, keyword: Str, edit tokens: Tokens) {
  match keyword {
    "global" => {
      name = tokens.name()
      if register_named(name) is not none { fail tokens.error("{name} is a register") }
      initial = if tokens.accept("=") { tokens.number() } else { 0 }
      @globals.define(tokens, name, @suite.globals.size)
      @suite.globals.push(Global { name, initial })
    }
    "test" => {
      name = tokens.name()
      @tests.define(tokens, name, @suite.tests.size)
      @suite.tests.push(Test { name, entry: @code_size })
    }
    "func" => {
      name = tokens.name()
      @functions.define(tokens, name, @code_size)
    }
    "setup" => {
      if @suite.setup is not none { fail tokens.error("there's already a setup") }
      @suite.setup = @code_size
    }
    "limit" => {
      if @has_limit { fail tokens.error("there's already a limit") }
      @has_limit = true
      @suite.step_limit = StepLimit.of(tokens.number())
        else fail tokens.error("the limit has to be from 1 to {max_step_limit}")
    }
    else => fail tokens.error("expected global, test, func, setup or limit")
  }
}

table operator_named(mnemonic: Str) -> Operator? {
  "add" => :add
  "sub" => :sub
  "mul" => :mul
  "div" => :div
  "rem" => :rem
  "and" => :bit_and
  "or"  => :bit_or
  "xor" => :bit_xor
  else  => none
}

fn read_operation(
  mnemonic: Str,
  edit tokens: Tokens,
  outline: Outline,
  labels: Names,
) -> Operation {
  match mnemonic {
    "set" => :set(read_destination(edit tokens), tokens.operand())
    "load" => :load(read_destination(edit tokens), read_place(edit tokens, outline.globals))
    "store" => {
      place = read_place(edit tokens, outline.globals)
      tokens.symbol(",")
      :store(place, tokens.operand())
    }
    "alloc" => :alloc(read_destination(edit tokens), tokens.operand())
    "free" => :free(tokens.register())
    "push" => :push(tokens.operand())
    "pop" => :pop(tokens.register())
    "goto" => :jump(read_target(edit tokens, labels))
    "if" => {
      condition = tokens.condition()
      tokens.keyword("goto")
      :branch(condition, read_target(edit tokens, labels))
    }
    "call" => :call(read_target(edit tokens, outline.functions))
    "ret" | "end" => :ret
    "expect" => :check(tokens.condition())
    else => {
      operator =
        operator_named(mnemonic) else fail tokens.error("there's no instruction named {mnemonic}")

      destination = read_destination(edit tokens)
      left = tokens.operand()
      tokens.symbol(",")
      :compute(operator, destination, left, tokens.operand())
    }
  }
}

fn read_destination(edit tokens: Tokens) -> Register {
  register = tokens.register()
  tokens.symbol(",")
  register
}

fn read_target(edit tokens: Tokens, names: Names) -> Size {
  name = tokens.name()
  names.resolve(tokens, name)
}

fn read_place(edit tokens: Tokens, globals: Names) -> Place {
  name = tokens.name()
  register = register_named(name) else return :global(globals.resolve(tokens, name))
  tokens.symbol("[")
  index = tokens.operand()
  tokens.symbol("]")
  :element(register, index)
}
