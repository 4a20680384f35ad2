// The memory that a running test sees. Its reads and writes of older words go through a table of
// touches, and its own blocks are kept in a plain list, so nothing else changes until its trace is
// recorded.
import ./shadow { Address, Shadow, Touch, Trace, Word, zero }

pub type BadAccess = freed | out_of_bounds(index: Int, size: Int)

pub type Workspace {
  image: [Word],
  shadow: read Shadow,
  touches: Map<Address, Touch> = Map(),
  new_words: List<Word> = [],  // These have the addresses from the shadow's `heap_end` on.
}

// A word that a test may access, with the block that it's in, or none for a global.
pub type Location { block: Address?, address: Address }

pub fn Location.global(index: Size) -> Location { Location { block: none, address: index } }

fn header_of(block: Address) -> Location { Location { block, address: block } }

pub fn Workspace.new(image: [Word], shadow: Shadow) -> Workspace { Workspace { image, shadow } }

pub inline fn Workspace.load(edit self, location: Location, line: Size) -> Word {
  if location.address >= @shadow.heap_end { return @new_words[location.address - @shadow.heap_end] }
  @touches.get_or_insert_by(location.address, () => {
    before = @shadow.value(@image, location.address)
    Touch { block: location.block, before, after: before, read_at: line }
  }).after
}

pub inline fn Workspace.store(edit self, location: Location, value: Word, line: Size) {
  if location.address >= @shadow.heap_end {
    @new_words[location.address - @shadow.heap_end] = value
    return
  }

  edit touch = @touches.get_or_insert_by(location.address, () => {
    before = @shadow.value(@image, location.address)
    Touch { block: location.block, before, after: before }
  })

  touch.after = value
  touch.written_at = line
}

pub fn Workspace.alloc(edit self, size: Size) -> Address {
  require size > 0

  block = @shadow.heap_end + @new_words.size
  @new_words.push(:number(size))
  @new_words.grow_by(size, zero)
  block
}

fn size_in(header: Word) -> Int {
  :number(size) = header else panic("a block's header holds a number")
  size
}

// The header is read like any other word, so a test that uses a block depends on whoever freed it.
inline fn Workspace.live_size(edit self, block: Address, line: Size) -> Int {
  size = size_in(@load(header_of(block), line))
  if size == 0 { fail BadAccess.freed }
  size
}

pub inline fn Workspace.element(edit self, block: Address, index: Int, line: Size) -> Location {
  size = @live_size(block, line)
  if not 0 <= index < size { fail BadAccess.out_of_bounds(index, size) }
  Location { block, address: block + 1 + index }
}

pub fn Workspace.free(edit self, block: Address, line: Size) {
  _ = @live_size(block, line)
  @store(header_of(block), zero, line)
}

// Ends the test. A new block outlives it only if an older word leads to it, and the only older
// words that can are those that the test wrote. So the search starts there, and not at every
// global.
pub fn Workspace.finish(take self) -> Trace {
  heap_start = @shadow.heap_end
  var touches = take @touches, pending = List<Address>()
  for _, touch in touches {
    if touch.after is :pointer(block) and block >= heap_start { pending.push(block) }
  }

  while pending.pop() is some(block) {
    if touches.has(block) { continue }
    header = block - heap_start
    for offset, word in @new_words[header..header + 1 + size_in(@new_words[header])] {
      if word == zero { continue }
      touches[block + offset] = Touch { block, before: zero, after: word }
      if word is :pointer(next) and next >= heap_start { pending.push(next) }
    }
  }

  Trace { touches, heap_start, heap_end: heap_start + @new_words.size }
}
