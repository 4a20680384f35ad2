// Chooses which of a polluter's changes to name, by running the victim with only some of them.
//
// No test ever leaves such a memory, and it can fail the victim for a reason of its own, as when it
// has a list's new head but its old length. So a failure only counts if it's like the real one.
import ./machine { Machine, Run }
import ./processor { Outcome }
import ./shadow { Address, Shadow, Trace }
import ./suite { TestId }

// Trying every word by itself would take quadratic time for a victim that reads a large table.
const max_tried_singly = 32

// `written` is what the polluter does when it runs from `start`.
pub data Experiment {
  machine: read Machine,
  start: read Shadow,
  written: read Trace,
  polluter: TestId,
  between: [TestId],  // These run after the polluter, and before the victim.
  victim: TestId,
  changes_fail: Bool,  // The victim fails with all the changes and passes with none, or vice versa.
}

// The suspects are the changes that the victim reads after the polluter.
pub fn Experiment.culprit(self, suspects: [Address]) -> Address {
  claim suspects.has(result)

  if suspects is [only] { return only }
  failing = @run_with(_ => @changes_fail)
  suspected = Set.of(suspects)
  candidates = failing.trace.touches.filter_map((address, touch) => {
    if touch.read_at is not none and suspected.has(address) { address } else { none }
  })

  @choose(suspected, candidates, failing.outcome)
}

// Returns a suitable word that changes the victim's result if it alone is put back. The suspects
// are the changes that any later test reads, in the order of those reads.
pub fn Experiment.decider(self, suspects: [Address], suits: fn(Address) -> Bool) -> Address? {
  claim if result is some(word) { suspects.has(word) }

  for word in reverse suspects.last_items(max_tried_singly) {
    passes = @run_with(address => address != word).outcome is :passed
    if passes == @changes_fail and suits(word) { return word }
  }

  none
}

// Whether each later test passes, or fails at the same line, just as it would without the polluter,
// once this word is put back. With no word, all of the changes stay.
pub fn Experiment.acts_like_leaving_out(self, word: Address?) -> Bool {
  has_other_changes =
    @written.touches.any((address, touch) => address != word and touch.after != touch.before)

  not has_other_changes
    or @failing_lines(@memory_with(address => address != word)) == @failing_lines(@start)
}

// Runs the later tests from this memory, and returns the line at which each fails, if it does.
fn Experiment.failing_lines(self, take shadow: Shadow) -> List<Size?> {
  (@between + [@victim]).map(test => {
    if @machine.run(edit shadow, test).outcome is :failed(line, _) { some(line) } else { none }
  })
}

// Returns one of those suspects that has a part in the victim's result. Returns none if that result
// is the same with all of the changes put back.
pub fn Experiment.contributor(self, suspects: [Address]) -> Address? {
  claim if result is some(word) { suspects.has(word) }

  if (@run_with(_ => false).outcome is :passed) != @changes_fail { return none }
  @choose(Set.of(suspects), suspects, @run_with(_ => @changes_fail).outcome)
}

fn Experiment.choose(
  self,
  suspected: Set<Address>,
  candidates: [Address],
  failure: Outcome,
) -> Address {
  claim candidates.has(result)

  // The best answer is a word that cures the failure by itself, or else one that causes it.
  latest = candidates.last_items(max_tried_singly)
  for word in reverse latest {
    if @run_with(address => (address != word) == @changes_fail).outcome is :passed { return word }
  }

  for word in reverse latest {
    outcome = @run_with(address => (address == word) == @changes_fail).outcome
    if outcome == failure { return word }
  }

  // It takes several, so find one that brings the failure about along with those read before it.
  var too_few = 0, enough = candidates.size
  while enough - too_few > 1 {
    count = (too_few + enough) / 2
    first = Set.of(candidates[..count])
    run = @run_with(address => suspected.has(address) and first.has(address) == @changes_fail)
    if fail_alike(run.outcome, failure) { enough = count } else { too_few = count }
  }

  candidates[enough - 1]
}

// Runs the victim with just these of the polluter's changes to older words.
fn Experiment.run_with(self, is_kept: fn(Address) -> Bool) -> Run {
  var shadow = @memory_with(is_kept)
  for test in @between { _ = @machine.run(edit shadow, test) }
  @machine.probe(shadow, @victim)
}

// The polluter's new blocks stay, since the changes that are kept may point to them.
fn Experiment.memory_with(self, is_kept: fn(Address) -> Bool) -> Shadow {
  kept = Trace {
    touches: @written.touches.filter(
      (address, _) => address >= @written.heap_start or is_kept(address)
    ),
    heap_start: @written.heap_start,
    heap_end: @written.heap_end,
  }

  @start.recorded(@machine.image, @polluter, kept)
}

// A test that spins can run out of steps at any line of its loop.
fn fail_alike(one: Outcome, other: Outcome) -> Bool {
  match (one, other) {
    (:failed(_, :out_of_steps), :failed(_, :out_of_steps)) => true
    (:failed(line, _), :failed(other_line, _)) => line == other_line
    else => false
  }
}
