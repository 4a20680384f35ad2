// The memory that a running test sees. Its reads and writes of older words go through a table of
// touches, and its own blocks are kept in a plain list, so nothing else changes until its trace is
// recorded.
import ./shadow { Address, Memory, Touch, Trace, Word, size_in, zero }

pub type BadAccess = freed | out_of_bounds(index: Int, size: Int)

pub type Workspace<M: Memory> {
  image: [Word],
  start: read M,
  touches: Map<Address, Touch> = Map(),
  new_words: List<Word> = [],  // These have the addresses from `start.next_block()` on.
}
  // Each touch is of an older word, and starts from the value that the earlier tests left there.
  claim every address, touch in @touches {
    address < @start.next_block() and touch.before == @start.value(@image, address)
  }

// The claims below treat a workspace as one flat array of words, of which this is an item.
pub spec fn Workspace.word(self, address: Int) -> Word {
  if address < 0 { return zero }
  if address >= @start.next_block() {
    return @new_words.get(address - @start.next_block()) else zero
  }

  @touches.get(address)?.after else @start.value(@image, address)
}

spec fn Workspace.read_at(self, address: Address) -> Size? { @touches.get(address)?.read_at }
spec fn Workspace.written_at(self, address: Address) -> Size? { @touches.get(address)?.written_at }

// A word that a test may access, with the block that it's in, or none for a global.
pub type Location { block: Address?, address: Address }

pub fn Location.global(index: Size) -> Location { Location { block: none, address: index } }

fn header_of(block: Address) -> Location { Location { block, address: block } }

pub fn Workspace.new<M: Memory>(image: [Word], start: M) -> Workspace<M> {
  claim every address: Address {
    if address < start.next_block() { result.word(address) == start.value(image, address) }
  }

  Workspace { image, start }
}

pub inline fn Workspace.load(edit self, location: Location, line: Size) -> Word {
  claim result == (old self).word(location.address)
  claim every address: Address { @word(address) == (old self).word(address) }

  // A read is noted if it's the test's first use of an older word.
  claim every address: Address {
    if address == location.address
        and address < @start.next_block()
        and not (old @touches).has(address) {
      @read_at(address) == line
    } else {
      @read_at(address) == (old self).read_at(address)
    }
  }

  claim every address: Address { @written_at(address) == (old self).written_at(address) }

  if location.address >= @start.next_block() {
    return @new_words[location.address - @start.next_block()]
  }

  @touches.get_or_insert_by(location.address, () => {
    before = @start.value(@image, location.address)
    Touch { block: location.block, before, after: before, read_at: line }
  }).after
}

pub inline fn Workspace.store(edit self, location: Location, value: Word, line: Size) {
  claim every address: Address {
    @word(address) == if address == location.address { value } else { (old self).word(address) }
  }

  // Each write to an older word is noted, and is never taken for a read.
  claim every address: Address {
    if address == location.address and address < @start.next_block() {
      @written_at(address) == line
    } else {
      @written_at(address) == (old self).written_at(address)
    }
  }

  claim every address: Address { @read_at(address) == (old self).read_at(address) }

  if location.address >= @start.next_block() {
    @new_words[location.address - @start.next_block()] = value
    return
  }

  edit touch = @touches.get_or_insert_by(location.address, () => {
    before = @start.value(@image, location.address)
    Touch { block: location.block, before, after: before }
  })

  touch.after = value
  touch.written_at = line
}

pub fn Workspace.alloc(edit self, size: Size) -> Address {
  require size > 0

  // The block comes after every other, and is all zeros but for its header.
  claim result == @start.next_block() + old @new_words.size
  claim @new_words.size == old @new_words.size + 1 + size
  claim every address: Address {
    @word(address) == if address == result { :number(size) } else { (old self).word(address) }
  }

  block = @start.next_block() + @new_words.size
  @new_words.push(:number(size))
  @new_words.grow_by(size, zero)
  block
}

// The header is read like any other word, so a test that uses a block depends on whoever freed it.
inline fn Workspace.live_size(edit self, block: Address, line: Size) -> Int {
  size = size_in(@load(header_of(block), line))
  if size == 0 { fail BadAccess.freed }
  size
}

pub inline fn Workspace.element(edit self, block: Address, index: Int, line: Size) -> Location {
  size = @live_size(block, line)
  if not 0 <= index < size { fail BadAccess.out_of_bounds(index, size) }
  Location { block, address: block + 1 + index }
}

pub fn Workspace.free(edit self, block: Address, line: Size) {
  _ = @live_size(block, line)
  @store(header_of(block), zero, line)
}

// Whether the table has the new block's header and elements, but for those that are zero.
spec fn Workspace.has_block_in(self, touches: Map<Address, Touch>, block: Address) -> Bool {
  @word(block) is :number(size) and every address: Address {
    if block <= address <= block + size { @word(address) == zero or touches.has(address) }
  }
}

// Whether each new block that the table points to, or has the header of, is in it or is pending.
spec fn Workspace.loses_no_block(
  self,
  touches: Map<Address, Touch>,
  pending: [Address],
  current: Address?,
) -> Bool {
  every address, touch in touches {
    (if touch.after is :pointer(block) and block >= @start.next_block() {
      block == current or pending.has(block) or @has_block_in(touches, block)
    })
      and (if address >= @start.next_block() and touch.block == address {
        address == current or @has_block_in(touches, address)
      })
  }
}

// Ends the test. A new block outlives it only if an older word leads to it, and the only older
// words that can are those that the test wrote. So the search starts there, and not at every
// global.
pub fn Workspace.finish(take self) -> Trace {
  claim result.starts_from(@image, @start)

  // Nothing that the test did to an older word is lost.
  claim every address: Address {
    if address < result.heap_start { result.touches.get(address) == (old @touches).get(address) }
  }

  claim every address, touch in result.touches { touch.after == (old self).word(address) }

  // Nor is any word of a new block that a pointer in the trace leads to.
  claim every _, touch in result.touches {
    if touch.after is :pointer(block) and block >= result.heap_start {
      (old self).has_block_in(result.touches, block)
    }
  }

  heap_start = @start.next_block()
  var touches = take @touches, pending = List<Address>()
  for _, touch in touches {
    invariant every address, done in touches {
      if not _rest.has(address) and done.after is :pointer(block) and block >= heap_start {
        pending.has(block)
      }
    }

    if touch.after is :pointer(block) and block >= heap_start { pending.push(block) }
  }

  while pending.pop() is some(block) {
    invariant (old self).loses_no_block(touches, pending, none)

    if touches.get(block)?.block == block { continue }
    header = block - heap_start
    for offset, word in @new_words[header..header + 1 + size_in(@new_words[header])] {
      invariant (old self).loses_no_block(touches, pending, block)
      invariant every address: Address {
        if block <= address < block + offset {
          (old self).word(address) == zero or touches.has(address)
        }
      }

      if word == zero { continue }
      touches[block + offset] = Touch { block, before: zero, after: word }
      if word is :pointer(next) and next >= heap_start { pending.push(next) }
    }
  }

  Trace { touches, heap_start, heap_end: heap_start + @new_words.size }
}
