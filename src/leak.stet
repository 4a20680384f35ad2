// A change that one test left behind, and a later one read.
import ./shadow { Address, Trace, Word }
import ./variable { Variable, variable_at }

pub data Leak {
  variable: Variable,
  address: Address,
  before: Word,
  after: Word,
  written_at: Size,
  read_at: Size,
}

// The first trace has to have changed the word, and the second to have read it.
pub fn Leak.between(written: Trace, seen: Trace, address: Address) -> Leak {
  change = written.touches[address]
  Leak {
    variable: variable_at(seen, address),
    address,
    before: change.before,
    after: change.after,
    written_at: change.written_at else panic("a word only changes if it's written"),
    read_at: seen.touches[address].read_at else panic("each suspect was read"),
  }
}
