// The machine's memory between tests. It has two layers: the image that a fresh machine starts
// with, which never changes, and a sparse shadow table of the words that tests have changed since.
// So a fresh machine costs no more than an empty table.
//
// The globals have the lowest addresses. A heap block is a header word that holds its size, or 0
// once it's freed, and then its elements. Addresses are never reused.
import ./suite { TestId }

pub type Address = Size

// A test can't turn a pointer into a number or back, so it can't see where a block was put, and it
// can only reach a block by following pointers from a global.
pub type Word = number(Int) | pointer(Address)

pub const zero: Word = :number(0)

pub fn size_in(header: Word) -> Int {
  :number(size) = header else panic("a block's header holds a number")
  size
}

// What one test did to one word.
pub data Touch {
  block: Address?,  // This is none for a global.
  before: Word,
  after: Word,
  read_at: Size? = none,  // The line that first read `before`. Reading its own write doesn't count.
  written_at: Size? = none,  // The line that last wrote it, unless the block is new.
}

// Whether the test read the value that it found in the word.
pub fn Touch.was_read(self) -> Bool { @read_at is not none }

// What one test did to memory, in the order in which it first touched each word. The blocks that it
// allocated lie between `heap_start` and `heap_end`, and only the reachable ones have touches.
pub data Trace { touches: Map<Address, Touch>, heap_start: Address, heap_end: Address }

pub fn Trace.has_read(self, address: Address) -> Bool {
  @touches.get(address) is some(touch) and touch.was_read()
}

// Visits the table's entry for each word that the trace read, in any order. It goes through the
// smaller of the two, so that one large test doesn't slow the search for every other.
pub fn Trace.each_read_in<V>(self, entries: Map<Address, V>, visit: fn(Address, V)) {
  if entries.size <= @touches.size {
    for address, entry in entries {
      if @has_read(address) { visit(address, entry) }
    }
  } else {
    for address, touch in @touches {
      if touch.was_read() and entries.get(address) is some(entry) { visit(address, entry) }
    }
  }
}

pub data Leftover { value: Word, changed_by: TestId }

pub type Shadow { pub readonly leftovers: Map<Address, Leftover>, pub readonly heap_end: Address }

pub fn Shadow.new(take leftovers: Map<Address, Leftover>, heap_end: Address) -> Shadow {
  Shadow { leftovers, heap_end }
}

pub fn Shadow.fresh(image: [Word]) -> Shadow { Shadow { leftovers: Map(), heap_end: image.size } }

pub fn fresh_value(image: [Word], address: Address) -> Word {
  if address < image.size { image[address] } else { zero }
}

// What a test finds when it starts.
pub trait Memory {
  value(self, image: [Word], address: Address) -> Word uses nothing
  next_block(self) -> Address uses nothing  // The test's own blocks go from here on.
}

pub Shadow is Memory {
  fn value(self, image: [Word], address: Address) -> Word {
    leftover = @leftovers.get(address) else return fresh_value(image, address)
    leftover.value
  }

  fn next_block(self) -> Address { @heap_end }
}

// Whether each older word in the trace starts with the value that it has in this memory.
pub spec fn Trace.starts_from(self, image: [Word], start: any Memory) -> Bool {
  start.next_block() == @heap_start <= @heap_end and every address, touch in @touches {
    if address < @heap_start { touch.before == start.value(image, address) }
  }
}

pub fn Shadow.last_changer(self, address: Address) -> TestId? {
  @leftovers.get(address)?.changed_by
}

// Applies what a test did, and blames it for the words that it left changed.
pub fn Shadow.record(edit self, image: [Word], test: TestId, trace: Trace) {
  claim @heap_end == trace.heap_end

  // Each word ends up as the test left it.
  claim every address: Address {
    @value(image, address)
      == (trace.touches.get(address)?.after else (old self).value(image, address))
  }

  // A word that has its earlier value keeps its earlier blame. Any other is blamed on this test.
  claim every address: Address {
    if @value(image, address) == (old self).value(image, address) {
      @last_changer(address) == (old self).last_changer(address)
    } else {
      @last_changer(address) == test
    }
  }

  for address, touch in trace.touches {
    if touch.after != @value(image, address) {
      @leftovers[address] = Leftover { value: touch.after, changed_by: test }
    }
  }

  @heap_end = trace.heap_end
}

// Returns the memory as it would be if the trace were recorded.
pub fn Shadow.recorded(self, image: [Word], test: TestId, trace: Trace) -> Shadow {
  claim every address: Address {
    result.value(image, address) == (trace.touches.get(address)?.after else @value(image, address))
  }

  var shadow = copy self
  shadow.record(image, test, trace)
  shadow
}
