// Names a word of memory by the way that a test reached it.
import ./shadow { Address, Trace }

// A global, and the indexes to follow from it, as in `config[2][0]`. With `is_header`, it stands
// for the block that this points to, whose header says whether it has been freed.
pub data Variable { global: Size, indexes: List<Int>, is_header: Bool }

// Returns the address that the name stands for, if it starts at a global and the test read each
// pointer on its route.
pub spec fn Variable.address_in(self, trace: Trace) -> Int? {
  if (try trace.touches.get(@global)).block is not none { return none }
  end = try follow(trace, @global, @indexes)
  if @is_header { pointer_read_at(trace, end) } else { end }
}

spec fn follow(trace: Trace, start: Int, indexes: [Int]) -> Int? {
  decreases indexes.size

  index = indexes.first() else return start
  block = try pointer_read_at(trace, start)
  follow(trace, block + 1 + index, indexes[1..])
}

spec fn pointer_read_at(trace: Trace, address: Int) -> Int? {
  touch = try trace.touches.get(try Address.of(address))
  if touch.read_at is not none and touch.before is :pointer(block) { block } else { none }
}

// Names a word that's older than the test whose trace this is.
pub fn variable_at(trace: Trace, address: Address) -> Variable {
  claim result.address_in(trace) == address

  // A test has to read a pointer to an older block before it can touch the block. So the first such
  // pointer always comes earlier in the trace, and following them back ends at a global.
  var found_at = Map<Address, Address>()
  for source, touch in trace.touches {
    invariant every block, holder in found_at { pointer_read_at(trace, holder) == block }

    if source == address { break }
    if touch.was_read() and touch.before is :pointer(block) and not found_at.has(block) {
      found_at[block] = source
    }
  }

  is_header = trace.touches[address].block == address
  end = if is_header { found_at[address] } else { address }
  var at = end, indexes = List<Int>()
  while trace.touches[at].block is some(block) {
    invariant follow(trace, at, indexes.reversed()) == end

    indexes.push(at - block - 1)
    at = found_at[block]
  }

  indexes.reverse()
  Variable { global: at, indexes, is_header }
}
