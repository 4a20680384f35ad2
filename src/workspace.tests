import ./shadow { Shadow }
import ./suite { TestId }

// There are two globals. The second points to a block of two words.
const image: [Word; 5] = [:number(7), :pointer(2), :number(2), :number(10), :number(20)]

fn run<E>(
  edit shadow: Shadow,
  test: TestId,
  body: fn(edit Workspace<Shadow>) fails E,
) -> ignorable Trace {
  var memory = Workspace.new(image, shadow)
  body(edit memory)
  trace = memory.finish()
  shadow.record(image, test, trace)
  trace
}

test "a word is blamed on the last test that left it changed" {
  var shadow = Shadow.fresh(image)
  run(edit shadow, 0, (edit memory) => memory.store(Location.global(0), :number(8), 1))
  expect shadow.last_changer(0) == 0 and shadow.last_changer(1) is none

  run(edit shadow, 1, (edit memory) => {
    saved = memory.load(Location.global(0), 1)
    memory.store(Location.global(0), :number(9), 2)
    memory.store(Location.global(0), saved, 3)
  })

  expect shadow.last_changer(0) == 0 and shadow.value(image, 0) == :number(8)

  run(edit shadow, 2, (edit memory) => memory.store(Location.global(0), :number(9), 1))
  expect shadow.last_changer(0) == 2 and shadow.leftovers.size == 1
}

test "a test that reads its own write hasn't read a leftover" {
  var shadow = Shadow.fresh(image)
  trace = run(edit shadow, 0, (edit memory) => {
    memory.store(Location.global(0), :number(8), 1)
    expect memory.load(Location.global(0), 2) == :number(8)
    expect memory.load(Location.global(1), 3) == :pointer(2)
    expect memory.load(Location.global(1), 4) == :pointer(2)
  })

  expect trace.touches[0].read_at is none and trace.touches[1].read_at == 3
}

test "only the new blocks that can be reached are recorded, even in a cycle" {
  var shadow = Shadow.fresh(image)
  run(edit shadow, 0, (edit memory) => {
    (lost, outer, inner) = (memory.alloc(1), memory.alloc(1), memory.alloc(1000))
    expect (lost, outer, inner) == (5, 7, 9)
    memory.store(memory.element(lost, 0, 1), :pointer(outer), 1)
    memory.store(memory.element(outer, 0, 2), :pointer(inner), 2)
    memory.store(memory.element(inner, 999, 3), :pointer(outer), 3)
    memory.store(memory.element(2, 1, 4), :pointer(outer), 4)
  })

  expect shadow.leftovers.keys().sorted() == [4, 7, 8, 9, 1009]
  expect shadow.value(image, 10) == zero and shadow.heap_end == 1010
}

test "a block can't be used out of bounds, or after any test has freed it" {
  var shadow = Shadow.fresh(image)
  run(edit shadow, 0, (edit memory) => {
    expect memory.element(2, 2, 1) fails :out_of_bounds(2, 2)
    expect memory.element(2, -1, 1) fails :out_of_bounds(-1, 2)
    dangling = memory.alloc(3)
    memory.store(Location.global(0), :pointer(dangling), 1)
    memory.free(dangling, 2)
    memory.free(2, 3)
  })

  run(edit shadow, 1, (edit memory) => {
    expect memory.element(2, 0, 1) fails :freed
    expect memory.free(5, 2) fails :freed
  })

  expect shadow.last_changer(2) == 0
}
