// Chooses which of a test's changes to name, by running the victim with only some of them.
//
// `find` just asks for `word_for_find`. `explain` prefers a `deciding_word`, and otherwise asks for
// `fallback_for_explain`. Its whole order of preference is in link.stet.
//
// No test ever leaves such a memory, and it can fail the victim for a reason of its own, as when it
// has a list's new head but its old length. So a failure only counts if it's like the real one.
import ./machine { Machine, Run }
import ./processor { Outcome }
import ./shadow { Address, Shadow, Trace }
import ./suite { TestId }

// Trying every word by itself would take quadratic time for a victim that reads a large table.
const max_tried_singly = 32

// `written` is what the writer does when it runs from `start`.
pub data Experiment {
  machine: read Machine,
  start: read Shadow,
  written: read Trace,
  writer: TestId,
  between: [TestId],  // These run after the writer, and before the victim.
  victim: TestId,
  changes_fail: Bool,  // Whether the victim fails with all of the writer's changes.
}

// Returns the word behind the victim's failure. The suspects are the changes that the victim reads
// straight after the writer, and those have to change its result.
pub fn Experiment.word_for_find(self, suspects: [Address]) -> Address {
  claim suspects.has(result)

  if suspects is [only] { return only }

  // A victim that needs the writer may read fewer of them as it fails, or in another order.
  failing = @run_spoiling(_ => true)
  suspected = Set.of(suspects)
  candidates = failing.trace.touches.filter_map((address, touch) => {
    if touch.was_read() and suspected.has(address) { address } else { none }
  })

  @word_behind(failing.outcome, suspected, candidates)
}

// Returns a suitable word that changes the victim's result if it alone is put back. The suspects
// are the changes that any later test reads, in the order of those reads.
pub fn Experiment.deciding_word(self, suspects: [Address], suits: fn(Address) -> Bool) -> Address? {
  claim if result is some(word) { suspects.has(word) }

  for word in reverse suspects.last_items(max_tried_singly) {
    if @has_other_result(@run_keeping(address => address != word)) and suits(word) { return word }
  }

  none
}

// Returns the word behind the victim's failure, from the same suspects as `deciding_word`. Unlike
// in `find`, the writer's changes may make no difference to this run, and then there's none.
pub fn Experiment.fallback_for_explain(self, suspects: [Address]) -> Address? {
  claim if result is some(word) { suspects.has(word) }

  if not @has_other_result(@run_keeping(_ => false)) { return none }
  @word_behind(@run_spoiling(_ => true).outcome, Set.of(suspects), suspects)
}

// Whether each later test passes, or fails at the same line, just as it would without the writer,
// once this word is put back. With no word, all of the changes stay.
pub fn Experiment.acts_like_leaving_out(self, word: Address?) -> Bool {
  has_other_changes =
    @written.touches.any((address, touch) => address != word and touch.after != touch.before)

  not has_other_changes
    or @failing_lines(@memory_keeping(address => address != word)) == @failing_lines(@start)
}

// Runs the later tests from this memory, and returns the line at which each fails, if it does.
fn Experiment.failing_lines(self, take shadow: Shadow) -> List<Size?> {
  (@between + [@victim]).map(test => {
    if @machine.run(edit shadow, test).outcome is :failed(line, _) { some(line) } else { none }
  })
}

// Returns the candidate that has most to do with the failure. The candidates are some or all of the
// suspected words, in the order in which they're read.
fn Experiment.word_behind(
  self,
  failure: Outcome,
  suspected: Set<Address>,
  candidates: [Address],
) -> Address {
  claim candidates.has(result)

  // The best answer is a word that cures the failure by itself, or else one that causes it.
  latest = candidates.last_items(max_tried_singly)
  for word in reverse latest {
    if @run_spoiling(address => address != word).outcome is :passed { return word }
  }

  for word in reverse latest {
    if @run_spoiling(address => address == word).outcome == failure { return word }
  }

  // It takes several, so find one that brings the failure about along with those read before it.
  // Changes that aren't suspected are put back throughout.
  var too_few = 0, enough = candidates.size
  while enough - too_few > 1 {
    count = (too_few + enough) / 2
    spoiled = Set.of(candidates[..count])
    run = @run_keeping(address => suspected.has(address) and @keeps_change(spoiled.has(address)))
    if fail_alike(run.outcome, failure) { enough = count } else { too_few = count }
  }

  candidates[enough - 1]
}

// Whether the victim's result isn't the one that it has with all of the changes.
fn Experiment.has_other_result(self, run: Run) -> Bool {
  if @changes_fail { run.outcome is :passed } else { run.outcome is not :passed }
}

// A word is spoiled if it has the value that it has when the victim fails. That's its changed value
// if the writer pollutes the victim, but its old one if the victim needs the writer. Speaking of
// spoiled words lets one search serve both kinds of dependency.
fn Experiment.keeps_change(self, is_spoiled: Bool) -> Bool {
  if @changes_fail { is_spoiled } else { not is_spoiled }
}

// Runs the victim with just these words spoiled, of those that the writer changed.
fn Experiment.run_spoiling(self, is_spoiled: fn(Address) -> Bool) -> Run {
  @run_keeping(address => @keeps_change(is_spoiled(address)))
}

// Runs the victim with just these of the writer's changes to older words.
fn Experiment.run_keeping(self, is_kept: fn(Address) -> Bool) -> Run {
  var shadow = @memory_keeping(is_kept)
  for test in @between { _ = @machine.run(edit shadow, test) }
  @machine.probe(shadow, @victim)
}

// The writer's new blocks stay, since the changes that are kept may point to them.
fn Experiment.memory_keeping(self, is_kept: fn(Address) -> Bool) -> Shadow {
  kept = Trace {
    touches: @written.touches.filter(
      (address, _) => address >= @written.heap_start or is_kept(address)
    ),
    heap_start: @written.heap_start,
    heap_end: @written.heap_end,
  }

  @start.recorded(@machine.image, @writer, kept)
}

// A test that spins can run out of steps at any line of its loop.
fn fail_alike(one: Outcome, other: Outcome) -> Bool {
  match (one, other) {
    (:failed(_, :out_of_steps), :failed(_, :out_of_steps)) => true
    (:failed(line, _), :failed(other_line, _)) => line == other_line
    else => false
  }
}
