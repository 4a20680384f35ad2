// Runs one test's instructions. Its registers and stacks start empty, so memory is all that one
// test can pass to another.
import ./shadow { Address, Memory, Word, zero }
import ./suite { Condition, Operand, Operator, Place, Register, Relation, Suite, register_count }
import ./workspace { BadAccess, Location, Workspace }

pub type Fault =
  | expectation(Word, Relation, Word)
  | bad_access(BadAccess)
  | not_a_pointer(Int)
  | not_a_number
  | bad_size(Int)
  | divided_by_zero
  | empty_stack
  | out_of_steps

pub type Outcome = passed | failed(line: Size, fault: Fault)

type Processor {
  position: Size,
  steps_left: Int,
  line: Size = 0,
  registers: [Word; register_count] = [zero; register_count],
  stack: List<Word> = [],
  returns: List<Size> = [],
}

pub fn execute(suite: Suite, entry: Size, edit memory: Workspace<any Memory>) -> Outcome {
  claim terminates  // No test can loop or recurse forever.

  var processor = Processor { position: entry, steps_left: suite.step_limit }
  processor.run(suite, edit memory) catch e {
    return :failed(processor.line, match e {
      Fault(fault) => fault
      BadAccess(reason) => :bad_access(reason)
    })
  }

  :passed
}

inline fn Processor.run(edit self, suite: Suite, edit memory: Workspace<any Memory>) {
  loop {
    decreases @steps_left

    instruction = suite.code[@position]
    @position += 1
    @line = instruction.line
    @spend(1)
    match instruction.operation {
      :set(to, operand) => @registers[to] = @value(operand)
      :compute(operator, to, left, right) => {
        @registers[to] = :number(compute(operator, @number(left), @number(right)))
      }
      :load(to, place) => @registers[to] = memory.load(@locate(place, edit memory), @line)
      :store(place, operand) => memory.store(@locate(place, edit memory), @value(operand), @line)
      :alloc(to, operand) => {
        size = @number(operand)
        if size < 1 { fail Fault.bad_size(size) }
        @spend(size)  // This makes the step limit bound a test's memory too.
        @registers[to] = :pointer(memory.alloc(size))
      }
      :free(register) => memory.free(@pointer(register), @line)
      :push(operand) => @stack.push(@value(operand))
      :pop(to) => @registers[to] = @stack.pop() else fail Fault.empty_stack
      :jump(target) => @position = target
      :branch(condition, target) => if @holds(condition) { @position = target }
      :call(target) => {
        @returns.push(@position)
        @position = target
      }
      :ret => @position = @returns.pop() else return
      :check(condition) => if not @holds(condition) {
        fail Fault.expectation(@value(condition.left), condition.relation, @value(condition.right))
      }
    }
  }
}

inline fn Processor.spend(edit self, steps: Int) {
  if steps > @steps_left { fail Fault.out_of_steps }
  @steps_left -= steps
}

inline fn Processor.value(self, operand: Operand) -> Word {
  match operand {
    :register(register) => @registers[register]
    :number(number) => :number(number)
  }
}

inline fn Processor.number(self, operand: Operand) -> Int {
  :number(number) = @value(operand) else fail Fault.not_a_number
  number
}

inline fn Processor.pointer(self, register: Register) -> Address {
  match @registers[register] {
    :pointer(block) => block
    :number(number) => fail Fault.not_a_pointer(number)
  }
}

inline fn Processor.locate(self, place: Place, edit memory: Workspace<any Memory>) -> Location {
  match place {
    :global(index) => Location.global(index)
    :element(register, index) => memory.element(@pointer(register), @number(index), @line)
  }
}

// Pointers have no order. If they had, a test could tell which block was allocated first.
inline fn Processor.holds(self, condition: Condition) -> Bool {
  Condition { left, relation, right } = condition
  match relation {
    :equal => @value(left) == @value(right)
    :unequal => @value(left) != @value(right)
    :less => @number(left) < @number(right)
    :at_most => @number(left) <= @number(right)
    :greater => @number(left) > @number(right)
    :at_least => @number(left) >= @number(right)
  }
}

// The machine's arithmetic wraps at 64 bits, even when the lowest number is divided by -1.
inline fn compute(operator: Operator, left: Int, right: Int) -> Int {
  match operator {
    :add => left +% right
    :sub => left -% right
    :mul => left *% right
    :div | :rem if right == 0 => fail Fault.divided_by_zero
    :div => if right == -1 { 0 -% left } else { left / right }
    :rem => if right == -1 { 0 } else { left % right }
    :bit_and => left & right
    :bit_or => left | right
    :bit_xor => left ^ right
  }
}
