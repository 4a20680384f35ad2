// A second machine, slow and obvious, that follows README.md and uses nothing of the real one's. It
// runs a suite straight from its text, keeps every word of every block in one table, and words its
// own outcomes. The text has to be valid, with no comments and with spaces around each relation.
// model.tests has a simpler model, and says why there are two.

type Value = number(Int) | block(Size)

// A block's `liveness` is 1 until it's freed.
type Cell = global(Text) | element(block: Size, index: Int) | liveness(block: Size)

type Memory { cells: Map<Cell, Value> = Map(), block_sizes: List<Int> = [] }

pub type Reference {
  lines: List<List<Text>>,  // Each line is split into words.
  pub readonly tests: List<Text> = [],
  limit: Int = 1_000_000,
  fresh: Memory = Memory {},
}

// One run of one test.
type Execution {
  memory: Memory,
  failure: Text? = none,
  steps: Int = 0,
  line: Size,
  registers: Map<Text, Value> = Map(),
  stack: List<Value> = [],
  callers: List<Size> = [],
  reads: Map<Cell, Size> = Map(),  // The line that first read each cell, unless it had written it.
  writes: Map<Cell, Size> = Map(),  // The line that last wrote each cell.
  routes: Map<Size, List<Text>> = Map(),  // The global and the indexes that first led to a block.
}

type Failed { reason: Text }

pub fn Reference.new(text: Str) -> Reference {
  spaced = text.replace(",", " ").replace("[", " ").replace("]", " ")
  var reference = Reference { lines: spaced.lines().map(words_of) }
  for words in copy reference.lines {
    match words {
      ["limit", steps] => reference.limit = number_in(steps)
      ["global", name] => reference.fresh.cells[:global(name)] = :number(0)
      ["global", name, "=", n] => reference.fresh.cells[:global(name)] = :number(number_in(n))
      ["test", name] => reference.tests.push(name)
      else => {}
    }
  }

  if reference.lines.any(words => words == ["setup"]) {
    setup = reference.execute(reference.fresh, ["setup"])
    expect setup.passed()
    reference.fresh = setup.memory
  }

  reference
}

pub fn words_of(line: Str) -> List<Text> { line.words().map(word => copy word) }

fn number_in(word: Str) -> Int { word.to_int() else panic("the suite is valid") }

// Returns the number of the first line below `start` that has just these words.
fn Reference.line_of(self, words: [Text], start: Size = 0) -> Size {
  start + 1 + (@lines[start..].find_where(line => line == words) else panic("the suite is valid"))
}

fn Reference.label_line(self, label: Str, from: Size) -> Size {
  previous_end = @lines[..from].find_last_where(words => words == ["end"]) else 0
  @line_of(["{label}:"], previous_end)
}

fn Reference.execute(self, take memory: Memory, heading: [Text]) -> Execution {
  var execution = Execution { memory, line: @line_of(heading) }
  execution.proceed(self) catch e { execution.failure = e.reason }
  execution
}

// Runs the order on a fresh machine, and returns the run of its last test.
fn Reference.run(self, order: [Text]) -> Execution {
  @execute(@after(order[..order.size - 1]), ["test", order[order.size - 1]])
}

fn Reference.after(self, order: [Text]) -> Memory {
  var memory = copy @fresh
  for test in order { memory = @execute(memory, ["test", test]).memory }
  memory
}

// Returns what the program should print for the order's last test.
pub fn Reference.outcome(self, order: [Text]) -> Text {
  (test, execution) = (order[order.size - 1], @run(order))
  reason = execution.failure else return "{test} passes"
  "{test} fails at line {execution.line}: {reason}"
}

pub fn Reference.passes(self, order: [Text]) -> Bool { @run(order).passed() }

// What a word has to do with the victim's failure, from least to most. It tips the victim if it
// brings the failure about along with the words that were read before it, and they don't without
// it. It causes or cures the failure if it does so by itself.
pub type Role = bystander | tips | causes | cures

// A word that the polluter left changed, and that the victim then read.
pub data Change { description: Text, role: Role }

// Returns the changes that pass from the order's last test but one to its last.
pub fn Reference.changes(self, order: [Text]) -> List<Change> {
  [.., polluter, victim] = order else panic("an order has a polluter and a victim")
  before = @after(order[..order.size - 2])
  writer = @execute(before, ["test", polluter])
  reader = @execute(writer.memory, ["test", victim])

  // This has the polluter's new blocks, and none of its changes.
  unchanged = writer.memory.taking(before.cells.keys(), before)
  changed = reader.reads.keys().filter(cell => unchanged.cells[cell] != writer.memory.cells[cell])
  (passing, failing) = if reader.passed() {
    (writer.memory, unchanged)
  } else {
    (unchanged, writer.memory)
  }

  roles = @roles(victim, changed, passing, failing, unchanged.taking(changed, passing))
  changed.map(cell => {
    (from, to) = (unchanged.show(unchanged.cells[cell]), unchanged.show(writer.memory.cells[cell]))
    what = if cell is :liveness(_) {
      "freed at line {writer.writes[cell]}, used"
    } else {
      "changed from {from} to {to} at line {writer.writes[cell]}, read"
    }

    Change {
      description: "{reader.name(cell)}, {what} at line {reader.reads[cell]}",
      role: roles.get(cell) else :bystander,
    }
  })
}

// Returns the role of each of the cells that the victim reads as it fails. `partial` starts with
// their passing values, and gets their failing ones in turn.
fn Reference.roles(
  self,
  victim: Text,
  cells: [Cell],
  passing: Memory,
  failing: Memory,
  take partial: Memory,
) -> Map<Cell, Role> {
  heading: List<Text> = ["test", victim]
  real = @execute(failing, heading)
  var roles = Map<Cell, Role>()
  for cell in real.reads.keys().filter(cell => cells.has(cell)) {
    had_failed = @execute(partial, heading).fails_like(real)
    partial.cells[cell] = failing.cells[cell]
    if not had_failed and @execute(partial, heading).fails_like(real) { roles[cell] = :tips }

    alone = @execute(passing.taking([cell], failing), heading)
    if alone.failure == real.failure and alone.line == real.line { roles[cell] = :causes }
    if @execute(failing.taking([cell], passing), heading).passed() { roles[cell] = :cures }
  }

  roles
}

fn Memory.taking(take self, cells: [Cell], from: Memory) -> Memory {
  for cell in cells { @cells[cell] = from.cells[cell] }
  self
}

// Describes the first word that the order's last test reads and that doesn't have its fresh value.
pub fn Reference.first_leftover(self, order: [Text]) -> Text? {
  (earlier, test) = (order[..order.size - 1], order[order.size - 1])
  memory = @after(earlier)
  reader = @run(order)
  for cell, line in reader.reads {
    value = memory.cells[cell]
    if value == @fresh.cells[cell] { continue }

    // Go back to the last time that it had another value. The test that ran next changed it.
    var at = earlier.size - 1
    while @after(earlier[..at]).cells[cell] == value { at -= 1 }
    return "{test} reads {reader.name(cell)} at line {line}, left changed by {earlier[at]}"
  }

  none
}

// Returns the cell that a merged order's last test knows by this name, straight after the polluter.
fn Reference.cell_named(self, order: [Text], name: Str) -> Cell {
  pair = @run([order[0], order[order.size - 1]])
  cells = pair.reads.keys()
  cells.first_where(it => pair.name(it) == name) else panic("the pair's report names it")
}

// Returns the line at which that test reads the cell in the merged order.
pub fn Reference.merged_read(self, order: [Text], name: Str) -> Size? {
  @run(order).reads.get(@cell_named(order, name))
}

// Whether that test finds any other value in the cell than the polluter left.
pub fn Reference.is_erased(self, order: [Text], name: Str) -> Bool {
  cell = @cell_named(order, name)
  @after(order[..order.size - 1]).cells[cell] != @after(order[..1]).cells[cell]
}

// Identifies a cell in any run. A block that a test made is known by that test, and by the number
// of words that it had made before.
type CellKey = fresh(Cell) | made(by: Text, offset: Int)

// One test's part in a run. `before` is the memory that it found.
type Turn { test: Text, before: Memory, execution: Execution }

// Runs an order. As the writer ends, the cell with this key gets back the value that it found.
fn Reference.turns(self, order: [Text], writer: Str, put_back: CellKey?) -> List<Turn> {
  var memory = copy @fresh, turns = List<Turn>()
  for test in order {
    turn = Turn { test, before: memory, execution: @execute(memory, ["test", test]) }
    memory = turn.execution.memory
    if test == writer {
      cells = turn.before.cells.keys().filter(cell => key_of(cell, turns) == put_back)
      memory = memory.taking(cells, turn.before)
    }

    turns.push(turn)
  }

  turns
}

fn key_of(cell: Cell, turns: [Turn]) -> CellKey {
  (block, offset) = match cell {
    :global(_) => return :fresh(cell)
    :liveness(block) => (block, 0)
    :element(block, index) => (block, 1 + index)
  }

  for turn in turns {
    (first, sizes) = (turn.before.block_sizes.size, turn.execution.memory.block_sizes)
    if first <= block < sizes.size {
      return :made(turn.test, sizes[first..block].sum(size => size + 1) + offset)
    }
  }

  :fresh(cell)
}

// Describes each of the writer's changes that a later test of the order reads.
fn Reference.reads_of(self, order: [Text], writer: Str) -> Map<CellKey, Text> {
  var lines = Map<CellKey, Text>()
  turns = @turns(order, writer, none)
  at = turns.find_where(turn => turn.test == writer) else return lines
  Turn { before, execution: wrote, .. } = turns[at]
  for cell, from in before.cells {
    to = wrote.memory.cells[cell]
    if from == to { continue }
    var later = turns[at + 1..]
    if later.find_where(turn => turn.before.cells[cell] != to) is some(end) { later = later[..end] }
    readers = later.filter(turn => turn.execution.reads.has(cell))
    reader =
      readers.first_where(turn => turn.test == order.last()) else readers.first() else continue

    what = if cell is :liveness(_) {
      "freed at line {wrote.writes[cell]}, used"
    } else {
      (old_text, new_text) = (wrote.memory.show(from), wrote.memory.show(to))
      "changed from {old_text} to {new_text} at line {wrote.writes[cell]}, read"
    }

    by = if reader.test == order.last() { "" } else { " by {reader.test}" }
    lines[key_of(cell, turns)] =
      "{reader.execution.name(cell)}, {what} at line {reader.execution.reads[cell]}{by}"
  }

  lines
}

// Whether each test ends as it would without the writer, if this cell is put back.
fn Reference.acts_like_leaving_out(self, order: [Text], writer: Str, key: CellKey) -> Bool {
  put_back = @turns(order, writer, key).filter(turn => turn.test != writer)
  left_out = @turns(order.filter(test => test != writer), writer, none)
  put_back.map(failing_line) == left_out.map(failing_line)
}

fn failing_line(turn: Turn) -> Size? {
  if turn.execution.passed() { none } else { turn.execution.line }
}

// A line that explain might print about a test, and what comes of putting its word back.
pub data Clue {
  line: Text,
  is_from_control: Bool,
  removes_problem: Bool,
  acts_like_leaving_out: Bool,
}

pub fn Reference.clues(self, order: [Text], control: [Text], writer: Str) -> List<Clue> {
  var lines = @reads_of(control, writer)
  in_order = @reads_of(order, writer)
  for key, line in in_order { lines[key] = line }
  lines.map((key, line) => {
    passes = [order, control].map(run => @turns(run, writer, key)[run.size - 1].execution.passed())
    Clue {
      line,
      is_from_control: not in_order.has(key),
      removes_problem: passes[0] or not passes[1],
      acts_like_leaving_out: [order, control].all(run => @acts_like_leaving_out(run, writer, key)),
    }
  })
}

fn Execution.passed(self) -> Bool { @failure is none }

fn Execution.fails_like(self, other: Execution) -> Bool {
  if @failure == "it ran out of steps" and @failure == other.failure { return true }
  not @passed() and @line == other.line
}

fn Execution.proceed(edit self, suite: Reference) {
  loop {
    @line += 1
    words = suite.lines[@line - 1]
    if words.is_empty() or words[0].ends_with(":") { continue }
    @spend(1, suite.limit)
    match words {
      ["ret"] | ["end"] => @line = @callers.pop() else return
      ["set", to, a] => @registers[to] = @value(a)
      ["load", to, name] => @registers[to] = @load(:global(name))
      ["load", to, block, index] => @registers[to] = @load(@element(block, index))
      ["store", name, a] => @store(:global(name), @value(a))
      ["store", block, index, a] => @store(@element(block, index), @value(a))
      ["alloc", to, a] => @registers[to] = @alloc(@number(a), suite.limit)
      ["free", register] => @store(:liveness(@live(@block(register))), :number(0))
      ["push", a] => @stack.push(@value(a))
      ["pop", to] => @registers[to] = @stack.pop() else fail Failed { reason: "the stack is empty" }
      ["goto", label] => @line = suite.label_line(label, @line)
      ["if", a, relation, b, "goto", label] => if @holds(a, relation, b) {
        @line = suite.label_line(label, @line)
      }
      ["call", name] => {
        @callers.push(@line)
        @line = suite.line_of(["func", name])
      }
      ["expect", a, relation, b] => if not @holds(a, relation, b) {
        (left, right) = (@memory.show(@value(a)), @memory.show(@value(b)))
        fail Failed { reason: "{left} {relation} {right} is false" }
      }
      [operator, to, a, b] => @registers[to] = :number(compute(operator, @number(a), @number(b)))
      else => panic("the suite is valid")
    }
  }
}

fn Execution.spend(edit self, steps: Int, limit: Int) {
  if i128(@steps) + steps > limit { fail Failed { reason: "it ran out of steps" } }
  @steps += steps
}

fn Execution.value(self, operand: Str) -> Value {
  if operand.to_int() is some(number) { return :number(number) }
  @registers.get(operand) else :number(0)
}

fn Execution.number(self, operand: Str) -> Int {
  :number(number) = @value(operand) else fail Failed { reason: "a pointer was used as a number" }
  number
}

fn Execution.block(self, register: Str) -> Size {
  :block(block) = @value(register)
    else fail Failed { reason: "{@number(register)} isn't a pointer" }
  block
}

fn Execution.holds(self, a: Str, relation: Str, b: Str) -> Bool {
  match relation {
    "==" => @value(a) == @value(b)
    "!=" => @value(a) != @value(b)
    "<" => @number(a) < @number(b)
    "<=" => @number(a) <= @number(b)
    ">" => @number(a) > @number(b)
    ">=" => @number(a) >= @number(b)
    else => panic("the suite is valid")
  }
}

fn compute(operator: Str, a: Int, b: Int) -> Int {
  if b == 0 and operator is "div" | "rem" { fail Failed { reason: "division by zero" } }
  match operator {
    "add" => Int.wrap(i128(a) + b)
    "sub" => Int.wrap(i128(a) - b)
    "mul" => Int.wrap(i128(a) * b)
    "div" => Int.wrap(i128(a) / b)
    "rem" => Int.wrap(i128(a) % b)
    "and" => a & b
    "or" => a | b
    "xor" => a ^ b
    else => panic("the suite is valid")
  }
}

fn Execution.alloc(edit self, size: Int, limit: Int) -> Value {
  if size < 1 { fail Failed { reason: "a block can't have {size} words" } }
  @spend(size, limit)
  block = @memory.block_sizes.size
  @memory.block_sizes.push(size)
  @store(:liveness(block), :number(1))
  for index in 0..size { @store(:element(block, index), :number(0)) }
  :block(block)
}

fn Execution.live(edit self, block: Size) -> Size {
  if @load(:liveness(block)) == :number(0) { fail Failed { reason: "the block has been freed" } }
  block
}

fn Execution.element(edit self, register: Str, operand: Str) -> Cell {
  (block, index) = (@block(register), @number(operand))
  size = @memory.block_sizes[@live(block)]
  if 0 <= index < size { return :element(block, index) }
  fail Failed { reason: "index {index} is outside a block of {size.with_noun("word")}" }
}

fn Execution.load(edit self, cell: Cell) -> Value {
  value = @memory.cells[cell]
  if not @writes.has(cell) and not @reads.has(cell) {
    @reads[cell] = @line
    if value is :block(block) and not @routes.has(block) { @routes[block] = @route(cell) }
  }

  value
}

fn Execution.store(edit self, cell: Cell, value: Value) {
  @memory.cells[cell] = value
  @writes[cell] = @line
}

fn Execution.route(self, cell: Cell) -> List<Text> {
  match cell {
    :global(name) => [name]
    :element(block, index) => @routes[block] + ["[{index}]"]
    :liveness(block) => @routes[block]
  }
}

fn Execution.name(self, cell: Cell) -> Text {
  var route = @route(cell)
  indexes = route.size - 1
  if indexes >= 10 {
    route = route[..5] + ["...{indexes - 8} more..."] + route.last_items(4)
  }

  if cell is :liveness(_) { "the block at {route.join("")}" } else { route.join("") }
}

// A pointer is shown as the number of words that were made before its block.
fn Memory.show(self, value: Value) -> Text {
  match value {
    :number(number) => "{number}"
    :block(block) => {
      globals = @cells.count((cell, _) => cell is :global(_))
      "pointer@{globals + @block_sizes[..block].sum(size => size + 1)}"
    }
  }
}
