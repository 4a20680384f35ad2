// Names a word of memory by the way that a test reached it.
import ./shadow { Address, Trace }

// A global, and the indexes to follow from it, as in `config[2][0]`. With `is_header`, it stands
// for the block that this points to, whose header says whether it has been freed.
pub data Variable { global: Size, indexes: List<Int>, is_header: Bool }

// Names a word that's older than the test whose trace this is.
pub fn variable_at(trace: Trace, address: Address) -> Variable {
  // A test has to read a pointer to an older block before it can touch the block. So the first such
  // pointer always comes earlier in the trace, and following them back ends at a global.
  var found_at = Map<Address, Address>()
  for source, touch in trace.touches {
    if source == address { break }
    if touch.read_at is not none and touch.before is :pointer(block) and not found_at.has(block) {
      found_at[block] = source
    }
  }

  var at = address, indexes = List<Int>()
  while trace.touches[at].block is some(block) {
    if at != block { indexes.push(at - block - 1) }
    at = found_at[block]
  }

  indexes.reverse()
  Variable { global: at, indexes, is_header: trace.touches[address].block == address }
}
