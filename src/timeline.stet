// A run of the whole suite with a gap where one test is left out, for trying that test last.
//
// A test does the same again if it finds the same values. So when the gap moves, only the tests
// that then find other values are run again. If the two tests that were left out both add 1 to a
// counter, those are just the tests between them.
import sorted { SortedMap, SortedSet }
import ./machine { Machine }
import ./shadow { Address, Memory, Trace, Word, fresh_value }
import ./suite { TestId }

// A place in the order.
type Position = Size

// A value for each word and position. A word's entries lie together, in the order of the run.
type Ledger = SortedMap<(Address, Position), Word>

// What a test did to one word.
data Access { address: Address, before: Word, after: Word, was_read: Bool }

pub type Timeline {
  machine: read Machine,
  order: [TestId],
  gap: Position,                      // This starts just past the end.
  accesses: List<List<Access>> = [],  // The words that were touched at each position.
  found: Ledger = SortedMap.new(),    // What each of those held before the test.
  changes: Ledger = SortedMap.new(),  // What the test left in it, if that was something else.
}

// Memory as the test at one position finds it.
type Snapshot { changes: read Ledger, position: Position, heap_start: Address }

Snapshot is Memory {
  fn value(self, image: [Word], address: Address) -> Word {
    (_, value) = @last_change(address) else return fresh_value(image, address)
    value
  }

  fn next_block(self) -> Address { @heap_start }
}

fn Snapshot.last_change(self, address: Address) -> (Position, Word)? {
  entry = try @changes.iter().less_than((address, @position)).descending().first()
  (changed, position) = entry.key
  if changed == address { (position, entry.value) } else { none }
}

// Each position has addresses of its own, as many as a test has steps to allocate. So a gap doesn't
// move the blocks after it, which would make every pointer to them look like a change.
fn Timeline.snapshot(self, position: Position) -> Snapshot {
  heap_start = @machine.image.size + position * @machine.suite.step_limit
  Snapshot { changes: @changes, position, heap_start }
}

pub fn Timeline.new(machine: Machine, order: [TestId]) -> Timeline {
  var timeline = Timeline { machine, order, gap: order.size }
  for position in 0..order.size {
    accesses = timeline.accesses_at(position)
    for access in accesses { timeline.enter(position, access) }
    timeline.accesses.push(accesses)
  }

  timeline
}

// Leaves out the test at this position, and puts back the one that was left out before.
pub fn Timeline.move_gap(edit self, gap: Position) {
  var stale = SortedSet.of([replace(edit @gap, gap), gap])
  while stale.pop_first() is some(position) and position < @order.size {
    current = @accesses_at(position)
    previous = replace(edit @accesses[position], current)
    (removed, added) = (lacking(previous, current), lacking(current, previous))
    for access in removed { @erase(position, access) }
    for access in added { @enter(position, access) }
    for access in removed + added {
      if @stale_after(position, access.address) is some(next) { _ = stale.add(next) }
    }
  }
}

fn lacking(these: [Access], others: [Access]) -> List<Access> {
  known = Set.of(others)
  these.filter(access => not known.has(access))
}

fn Timeline.accesses_at(self, position: Position) -> List<Access> {
  if position == @gap { return [] }
  accesses_in(@machine.probe(@snapshot(position), @order[position]).trace)
}

fn accesses_in(trace: Trace) -> List<Access> {
  trace.touches.map((address, touch) => {
    Access { address, before: touch.before, after: touch.after, was_read: touch.was_read() }
  })
}

fn Timeline.enter(edit self, position: Position, access: Access) {
  _ = @found.put((access.address, position), access.before)
  if access.after != access.before { _ = @changes.put((access.address, position), access.after) }
}

fn Timeline.erase(edit self, position: Position, access: Access) {
  _ = @found.remove((access.address, position))
  _ = @changes.remove((access.address, position))
}

// Returns the next position to touch the word, if it would now find another value there. Any later
// one is checked in its turn, once that one has run again.
fn Timeline.stale_after(self, position: Position, address: Address) -> Position? {
  entry = try @found.iter().greater_than((address, position)).first()
  (touched, next) = entry.key
  if touched != address { return none }
  if entry.value == @snapshot(next).value(@machine.image, address) { none } else { next }
}

// Runs the test that's left out after all the others. If its result isn't `passes_alone`, returns
// its history in that run, just as `Sweep.try_last` does.
pub fn Timeline.history_if_changed(self, passes_alone: Bool) -> List<TestId>? {
  last = @machine.probe(@snapshot(@order.size), @order[@gap])
  if (last.outcome is :passed) == passes_alone { return none }

  var history = Set<Position>(), pending = @sources(@order.size, accesses_in(last.trace))
  while pending.pop() is some(position) {
    if history.add(position) { pending.append(@sources(position, @accesses[position])) }
  }

  history.keys().sorted().map(position => @order[position])
}

fn Timeline.sources(self, position: Position, accesses: [Access]) -> List<Position> {
  accesses.filter_map(access => {
    if access.was_read { @snapshot(position).last_change(access.address)?.0 } else { none }
  })
}
