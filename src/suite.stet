// A suite of tests, assembled for the invented machine. README.md describes the machine.

pub const register_count = 16
pub const default_step_limit = 1_000_000

// Each word that a test allocates takes a step, so this also keeps addresses from overflowing.
pub const max_step_limit = 1_000_000_000

pub type StepLimit = Int where 1 <= it <= max_step_limit
pub type Register = u8 where it < register_count
pub type Operand = register(Register) | number(Int)

// A position in a suite's tests.
pub type TestId = Size

pub type Operator = add | sub | mul | div | rem | bit_and | bit_or | bit_xor

pub table Relation | symbol: Str {
  equal            | "=="
  unequal          | "!="
  less             | "<"
  at_most          | "<="
  greater          | ">"
  at_least         | ">="
}

pub data Condition { left: Operand, relation: Relation, right: Operand }

// A word of memory: a global, or a word of the heap block that a register points to.
pub type Place = global(Size) | element(Register, Operand)

// The target of a jump, a branch or a call is a position in the suite's code.
pub type Operation =
  | set(Register, Operand)
  | compute(Operator, Register, Operand, Operand)
  | load(Register, Place)
  | store(Place, Operand)
  | alloc(Register, Operand)
  | free(Register)
  | push(Operand)
  | pop(Register)
  | jump(Size)
  | branch(Condition, Size)
  | call(Size)
  | ret
  | check(Condition)

pub data Instruction { operation: Operation, line: Size }
pub data Global { name: Text, initial: Int }
pub data Test { name: Text, entry: Size }

pub data Suite {
  globals: List<Global> = [],
  tests: List<Test> = [],
  setup: Size? = none,
  code: List<Instruction> = [],
  step_limit: StepLimit = default_step_limit,
}
