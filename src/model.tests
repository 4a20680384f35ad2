// Random suites, and a slow and obvious model of them. The model copies all of memory, and uses
// nothing of the real machine's.
//
// reference.tests is a second slow model, and each covers a gap of the other's. That one checks
// every printed line, but it reads a suite's text and runs its instructions, so it could misread
// them just as the real machine does. This one only tells passing from failing, but it has no
// parser, registers or steps. It writes a suite from a plan of what each test means to do, and
// performs the plan itself. finder.tests compares it with the verdicts.
import random

const global_count = 4
const block_size = 2

// A global, or a word of the block that it points to.
type Slot { global: Size, index: Size? }

type Action =
  | put(Slot, Int)
  | assign(to: Slot, from: Slot)
  | increment(Slot)
  | borrow(Slot)  // Changes the word, and then restores it.
  | make_block(Slot)
  | free_block(Slot)
  | stop_if_zero(Slot)
  | expect_not(Slot, Int)
  | expect_same(Slot, Slot)

pub type Plan { tests: List<List<Action>> }

// The first two globals start as numbers and the others as pointers, and most slots use them so.
fn random_slot(edit rng: random.Rng) -> Slot {
  match rng.below(10) {
    0..=4 => Slot { global: rng.below(2), index: none }
    5..=7 => Slot { global: 2 + rng.below(2), index: rng.below(block_size) }
    8 => Slot { global: 2 + rng.below(2), index: none }
    else => Slot { global: rng.below(global_count), index: rng.below(block_size) }
  }
}

fn random_action(edit rng: random.Rng) -> Action {
  slot = random_slot(edit rng)
  match rng.below(16) {
    0..=1 => :put(slot, rng.below(3))
    2..=3 => :assign(slot, random_slot(edit rng))
    4..=6 => :increment(slot)
    7 => :borrow(slot)
    8 => :make_block(slot)
    9 => :free_block(slot)
    10 => :stop_if_zero(slot)
    11..=14 => :expect_not(slot, rng.below(4))
    else => :expect_same(slot, random_slot(edit rng))
  }
}

pub fn Plan.random(seed: u64) -> Plan {
  var rng = random.new(seed)
  test_count = 2 + rng.below(7)
  tests = List.filled_by(test_count, _ => {
    action_count = 1 + rng.below(4)
    List.filled_by(action_count, _ => random_action(edit rng))
  })

  Plan { tests }
}

fn load_text(register: Str, slot: Slot) -> Text {
  index = slot.index else return "load {register}, g{slot.global}"
  "load r9, g{slot.global}\nload {register}, r9[{index}]"
}

fn store_text(slot: Slot, operand: Str) -> Text {
  index = slot.index else return "store g{slot.global}, {operand}"
  "load r9, g{slot.global}\nstore r9[{index}], {operand}"
}

fn action_text(action: Action) -> Text {
  match action {
    :put(slot, n) => store_text(slot, "{n}")
    :assign(to, from) => "{load_text("r0", from)}\n{store_text(to, "r0")}"
    :increment(slot) => "{load_text("r0", slot)}\nadd r0, r0, 1\n{store_text(slot, "r0")}"
    :borrow(slot) => "{load_text("r0", slot)}\n{store_text(slot, "77")}\n{store_text(slot, "r0")}"
    :make_block(slot) => "alloc r0, {block_size}\n{store_text(slot, "r0")}"
    :free_block(slot) => "{load_text("r0", slot)}\nfree r0"
    :stop_if_zero(slot) => "{load_text("r0", slot)}\nif r0 == 0 goto done"
    :expect_not(slot, n) => "{load_text("r0", slot)}\nexpect r0 != {n}"
    :expect_same(a, b) => "{load_text("r0", a)}\n{load_text("r1", b)}\nexpect r0 == r1"
  }
}

pub fn Plan.text(self) -> Text {
  var text = "setup\n{action_text(:make_block(Slot { global: 2, index: none }))}\n"
  text.add("{action_text(:make_block(Slot { global: 3, index: none }))}\nend\n")
  for global in 0..global_count { text.add("global g{global}\n") }
  for test, actions in @tests {
    text.add("test t{test}\n{actions.map(action_text).join("\n")}\ndone:\nend\n")
  }

  text
}

type Value = number(Int) | block(Size)
type Block { words: List<Value> = [:number(0), :number(0)], is_freed: Bool = false }
type Failed {}

type State {
  globals: List<Value> = [:number(0), :number(0), :block(0), :block(1)],
  blocks: List<Block> = [Block {}, Block {}],
}

fn State.live_block(self, value: Value) -> Size {
  :block(block) = value else fail Failed {}
  if @blocks[block].is_freed { fail Failed {} }
  block
}

fn State.get(self, slot: Slot) -> Value {
  index = slot.index else return @globals[slot.global]
  @blocks[@live_block(@globals[slot.global])].words[index]
}

fn State.set(edit self, slot: Slot, value: Value) {
  if slot.index is some(index) {
    block = @live_block(@globals[slot.global])
    @blocks[block].words[index] = value
  } else {
    @globals[slot.global] = value
  }
}

fn State.perform(edit self, actions: [Action]) {
  for action in actions {
    match action {
      :put(slot, n) => @set(slot, :number(n))
      :assign(to, from) => @set(to, @get(from))
      :increment(slot) => {
        :number(n) = @get(slot) else fail Failed {}
        @set(slot, :number(n + 1))
      }
      :borrow(slot) => _ = @get(slot)
      :make_block(slot) => {
        @blocks.push(Block {})
        @set(slot, :block(@blocks.size - 1))
      }
      :free_block(slot) => {
        block = @live_block(@get(slot))
        @blocks[block].is_freed = true
      }
      :stop_if_zero(slot) => if @get(slot) == :number(0) { return }
      :expect_not(slot, n) => if @get(slot) == :number(n) { fail Failed {} }
      :expect_same(a, b) => if @get(a) != @get(b) { fail Failed {} }
    }
  }
}

fn Plan.after(self, order: [Size]) -> State {
  var state = State {}
  for test in order {
    state.perform(@tests[test]) catch _ {}
  }

  state
}

// Whether the last test of the order passes.
pub fn Plan.passes(self, order: [Size]) -> Bool {
  var state = @after(order[..order.size - 1])
  state.perform(@tests[order[order.size - 1]]) catch _ { return false }
  true
}

// Whether the last test of the order left changed the word that the route then leads to, or with
// `is_header`, freed the block that this word points to.
pub fn Plan.changes(self, order: [Size], global: Size, indexes: [Int], is_header: Bool) -> Bool {
  before = @after(order[..order.size - 1])
  after = @after(order)
  var value = after.globals[global], earlier = before.globals[global]
  for index in indexes {
    :block(block) = value else return false
    value = after.blocks[block].words[index]
    earlier = before.blocks[block].words[index]
  }

  if not is_header { return value != earlier }
  value is :block(block) and after.blocks[block].is_freed and not before.blocks[block].is_freed
}
