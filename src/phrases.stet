// How outcomes, variables and leaks are worded. report.stet lays these out in lines.
import ./leak { Leak }
import ./machine { Machine }
import ./processor { Fault, Outcome }
import ./shadow { Word }
import ./suite { TestId }
import ./variable { Variable }

// A long route, as through a linked list, is shown by this many indexes at each end.
const route_end_size = 4

fn word_text(word: Word) -> Text {
  match word {
    :number(number) => "{number}"
    :pointer(block) => "pointer@{block}"
  }
}

pub fn fault_text(fault: Fault) -> Text {
  match fault {
    :expectation(left, relation, right) =>
      "{word_text(left)} {relation.symbol} {word_text(right)} is false"
    :bad_access(:freed) => "the block has been freed"
    :bad_access(:out_of_bounds(index, size)) =>
      "index {index} is outside a block of {size.with_noun("word")}"
    :not_a_pointer(number) => "{number} isn't a pointer"
    :not_a_number => "a pointer was used as a number"
    :bad_size(size) => "a block can't have {size} words"
    :divided_by_zero => "division by zero"
    :empty_stack => "the stack is empty"
    :out_of_steps => "it ran out of steps"
  }
}

pub fn outcome_text(machine: Machine, test: TestId, outcome: Outcome) -> Text {
  match outcome {
    :passed => "{machine.name(test)} passes"
    :failed(line, fault) => "{machine.name(test)} fails at line {line}: {fault_text(fault)}"
  }
}

fn indexes_text(indexes: [Int]) -> Text { indexes.map(index => "[{index}]").join("") }

pub fn variable_text(machine: Machine, variable: Variable) -> Text {
  name = machine.suite.globals[variable.global].name
  hidden = variable.indexes.size - 2 * route_end_size
  route = if hidden <= 1 {
    name + indexes_text(variable.indexes)
  } else {
    start = indexes_text(variable.indexes.first_items(route_end_size))
    "{name}{start}...{hidden} more...{indexes_text(variable.indexes.last_items(route_end_size))}"
  }

  if variable.is_header { "the block at {route}" } else { route }
}

pub fn change_text(machine: Machine, leak: Leak) -> Text {
  name = variable_text(machine, leak.variable)
  if leak.variable.is_header { return "{name}, freed at line {leak.written_at}" }
  change = "from {word_text(leak.before)} to {word_text(leak.after)}"
  "{name}, changed {change} at line {leak.written_at}"
}

pub fn leak_text(machine: Machine, leak: Leak) -> Text {
  verb = if leak.variable.is_header { "used" } else { "read" }
  "{change_text(machine, leak)}, {verb} at line {leak.read_at}"
}
