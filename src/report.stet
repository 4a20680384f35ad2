// The words that the program prints.
import ./machine { Machine }
import ./processor { Fault, Outcome }
import ./shadow { Word }
import ./suite { TestId }

fn word_text(word: Word) -> Text {
  match word {
    :number(number) => "{number}"
    :pointer(block) => "pointer@{block}"
  }
}

pub fn fault_text(fault: Fault) -> Text {
  match fault {
    :expectation(left, relation, right) =>
      "{word_text(left)} {relation.symbol} {word_text(right)} is false"
    :bad_access(:freed) => "the block has been freed"
    :bad_access(:out_of_bounds(index, size)) =>
      "index {index} is outside a block of {size.with_noun("word")}"
    :not_a_pointer(number) => "{number} isn't a pointer"
    :not_a_number => "a pointer was used as a number"
    :bad_size(size) => "a block can't have {size} words"
    :divided_by_zero => "division by zero"
    :empty_stack => "the stack is empty"
    :out_of_steps => "it ran out of steps"
  }
}

pub fn outcome_text(machine: Machine, test: TestId, outcome: Outcome) -> Text {
  match outcome {
    :passed => "{machine.name(test)} passes"
    :failed(line, fault) => "{machine.name(test)} fails at line {line}: {fault_text(fault)}"
  }
}
