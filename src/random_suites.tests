// The text of random suites that use the whole machine: nested and cyclic blocks of several sizes,
// loops, recursion, the stack and a step limit that's often reached. There are few words and few
// values, so that tests often meet each other's leftovers.
import random

// `tree` and `alias` share a block, which points back to `tree`'s. `list` is three blocks long.
const shared_part = """
  global a; global b = 2; global tree; global alias; global list
  setup
    alloc r0, 3; alloc r1, 2; alloc r2, 4; alloc r3, 1
    store r0[1], r1; store r0[2], 1; store r1[1], r2; store r2[1], r0; store r2[3], 2
    store tree, r0; store alias, r2; call prepend; call prepend; call prepend
  end
  func prepend; alloc r5, 2; load r6, list; store r5[1], r6; store list, r5; end
  func length; set r4, 0; load r5, list
    next:; if r5 == 0 goto done; add r4, r4, 1; load r5, r5[1]; goto next; done:
  end
  func total; load r4, a; load r5, b; add r4, r4, r5; load r6, tree
    load r5, r6[0]; add r4, r4, r5; load r5, r6[2]; add r4, r4, r5
  end
  func triangle; set r4, 0; if r0 > 0 goto next; ret
    next:; push r0; sub r0, r0, 1; call triangle; pop r0; add r4, r4, r0
  end
  """

// A place is a global and the indexes to follow from it.
const number_places: List<Text> = [
  "a", "a", "a", "b", "b", "b", "tree 0", "tree 2", "tree 1 0", "tree 1 1 0", "alias 0", "alias 3",
  "alias 1 0", "list 0", "list 1 1 0",
]

const pointer_places: List<Text> = ["tree", "tree 1", "tree 1 1", "alias", "list", "list 1", "a"]

// N is a place that starts with a number and P one that mostly starts with a pointer. Each is the
// same throughout a phrase, and M and Q are others of their kinds. K is a small number, X any
// number, O an operator, R a relation and L the phrase's own label.
const phrases: List<Text> = [
  "store N, K",
  "store N, K; store M, K",
  "load r0, N; store M, r0",
  "load r0, N; add r0, r0, 1; store N, r0",
  "load r0, N; add r0, r0, 1; store N, r0; expect r0 != K",
  "load r0, N; load r1, M; O r0, r0, r1; store N, r0",
  "load r0, N; O r0, X, r0; O r0, r0, X; expect r0 R X",
  "load r0, N; expect r0 != K",
  "load r0, N; expect r0 R K",
  "load r0, N; load r1, M; add r0, r0, r1; expect r0 != K",
  "load r0, N; load r1, M",
  "load r0, N; if r0 R K goto L; store M, K; L:",
  "load r0, N; if r0 != K goto L; ret; L:",
  "load r0, N; push r0; store N, 77; pop r1; store N, r1",
  "load r0, N; store N, 77; load r1, M; expect r1 != K; store N, r0",
  "load r0, N; if r0 == K goto L; push 1; L:; pop r0",
  "L:; load r0, N; if r0 == 3 goto L",
  "load r0, N; call triangle; store M, r4",
  "load r0, N; alloc r1, r0; store P, r1",
  "load r0, P; load r1, N; load r1, r0[r1]",
  "load r0, P; set r1, 2; L:; sub r1, r1, 1; store r0[r1], K; if r1 > 0 goto L",
  "load r0, P; store Q, r0",
  "load r0, P; load r1, Q; expect r0 != r1",
  "load r0, P; free r0",
  "load r0, P; alloc r1, 3; store P, r1; store r1[0], K; store P, r0",
  "alloc r0, 4; alloc r1, 1; alloc r2, 2; store r0[1], r2; store r2[1], r0; store r2[0], K; store P, r0",
  "alloc r0, 2; alloc r1, 2; store r0[1], r1; store P, r0; free r1",
  "store a, K; store b, K; load r0, tree; store r0[0], K; store r0[2], K",
  "store b, K; load r0, tree; store r0[2], K; store a, K; store a, K; call total; expect r4 != 9",
  "call total; rem r4, r4, 3; expect r4 R 1",
  "call total; expect r4 < 7",
  "load r0, N; add r0, r0, 1; store N, r0; expect r0 < 4",
  "call prepend",
  "call length; expect r4 != K",
]

fn pick(edit rng: random.Rng, choices: [Text]) -> Text { choices[rng.below(choices.size)] }

// A suite uses just a few places and phrases, or its tests would seldom build on each other.
type Vocabulary { numbers: List<Text>, pointers: List<Text>, phrases: List<Text> }

// Returns the instructions that lead to a place, and then how the last one spells it.
fn route(place: Str) -> (Text, Text) {
  var steps = "", spelling = ""
  for word in place.words() {
    if not spelling.is_empty() { steps.add("load r9, {spelling}; ") }
    spelling = if spelling.is_empty() { copy word } else { "r9[{word}]" }
  }

  (steps, spelling)
}

fn random_phrase(edit rng: random.Rng, vocabulary: Vocabulary, label: Str) -> Text {
  routes = [vocabulary.numbers, vocabulary.numbers, vocabulary.pointers, vocabulary.pointers].map(
    choices => route(pick(edit rng, choices))
  )

  var text = ""
  for instruction in pick(edit rng, vocabulary.phrases).split(';') {
    var filled = ""
    for byte in instruction.bytes {
      if "NMPQ".find(byte) is some(at) {
        text.add(routes[at].0)
        filled.add(routes[at].1)
        continue
      }

      filled.add(match byte {
        'K' => "{rng.below(5)}"
        'X' => pick(edit rng, ["-1", "0", "3", "-7", "{Int.min_value()}", "{Int.max_value()}"])
        'O' => pick(edit rng, ["add", "sub", "mul", "div", "rem", "and", "or", "xor"])
        'R' => pick(edit rng, ["==", "!=", "<", "<=", ">", ">="])
        'L' => copy label
        else => "{Char(byte)}"
      })
    }

    text.add("{filled}; ")
  }

  text
}

pub fn random_suite(seed: u64, max_tests: Int = 7) -> Text {
  var rng = random.new(seed)
  vocabulary = Vocabulary {
    numbers: List.filled_by(2 + rng.below(3), _ => pick(edit rng, number_places)),
    pointers: List.filled_by(2, _ => pick(edit rng, pointer_places)),
    phrases: List.filled_by(3 + rng.below(8), _ => pick(edit rng, phrases)),
  }

  var text = "limit {50 + rng.below(40)}; {shared_part}\n"
  for test in 0..2 + rng.below(max_tests - 1) {
    text.add("test t{test}; ")
    for phrase in 0..1 + rng.below(3) { text.add(random_phrase(edit rng, vocabulary, "l{phrase}")) }
    text.add("end\n")
  }

  text.replace(";", "\n")
}

// A suite whose tests pass values along a row of places and count their runs. It takes several
// tests to change another's result, and one may undo or repeat what an earlier one did.
pub fn relay_suite(seed: u64) -> Text {
  var rng = random.new(seed), text = "limit 90; {shared_part}\n"
  places: List<Text> = ["a", "tree 0", "alias 0", "list 0"]
  for test in 0..3 + rng.below(6) {
    text.add("test t{test}; ")
    for phrase in 0..1 + rng.below(2) {
      (at, label) = (rng.below(places.size - 1), "l{phrase}")
      ((to_here, here), (to_next, next)) = (route(places[at]), route(places[at + 1]))
      text.add(match rng.below(12) {
        0..=1 => "store a, {rng.below(3)}"
        2..=4 => "{to_here}load r0, {here}; {to_next}store {next}, r0"
        5..=6 => "{to_next}load r0, {next}; expect r0 {pick(edit rng, ["==", "==", "!="])} 0"
        7 => "{to_here}load r0, {here}; if r0 != 0 goto {label}; "
          + "{to_next}store {next}, 0; {label}:"
        8 => "call prepend; call length; expect r4 != {6 + rng.below(2)}"
        else => "load r0, b; add r0, r0, 1; store b, r0; expect r0 != {5 + rng.below(4)}"
      })

      text.add("; ")
    }

    text.add("end\n")
  }

  text.replace(";", "\n")
}

const session_phrases: List<Text> = [
  "load r0, tree; load r0, r0[2]; store a, r0",
  "load r0, tree; load r0, r0[2]; store a, r0; load r1, list; store r1[0], r0",
  "load r0, tree; load r0, r0[2]; load r1, list; store r1[0], r0",
  "load r0, list; load r0, r0[0]; store a, r0",
  "load r0, a; store a, 0",
  "load r0, list; load r1, r0[0]; store r0[0], 0",
  "load r0, tree; store r0[2], 0",
  "load r0, tree; free r0",
  "call prepend",
  "alloc r0, 2",
  "load r0, a; expect r0 == 1",
  "load r0, list; load r0, r0[0]; expect r0 == 1",
  "load r0, list; load r0, r0[0]; load r1, a; or r0, r0, r1; expect r0 == 1",
]

// A suite in which many tests fail alone, and need others that may be broken or undone in turn.
// Half of them also add to a harmless counter.
pub fn session_suite(seed: u64) -> Text {
  var rng = random.new(seed), text = "limit 90; {shared_part}\n"
  for test in 0..4 + rng.below(6) {
    text.add("test t{test}; ")
    if rng.below(2) == 0 { text.add("load r0, b; add r0, r0, 1; store b, r0; ") }
    text.add("{pick(edit rng, session_phrases)}; end\n")
  }

  text.replace(";", "\n")
}

// One counter is a global. The other is in a block that `reopen` replaces, so that it can move.
const ledger = """
  global opened; global closed
  func reopen; load r7, closed; if r7 == 0 goto new; load r7, r7[0]
    new:; alloc r8, 1; store r8[0], r7; store closed, r8
  end
  func leak; load r8, opened; add r8, r8, 1; store opened, r8; end
  func io; load r8, closed; if r8 != 0 goto open; call reopen
    open:; load r7, r8[0]; add r7, r7, 1; store r8[0], r7
    call leak; expect r7 == r8
  end
  """

// A relay or a session suite, most of whose tests also advance two counters that have to match.
// A few advance only one.
pub fn ledger_suite(seed: u64) -> Text {
  var rng = random.new(~seed), text = ledger.replace(";", "\n"), is_in_tests = false
  plain = if rng.below(2) == 0 { relay_suite(seed) } else { session_suite(seed) }
  calls: List<Text> = ["", "", "call io", "call io", "call reopen", "call leak"]
  for line in plain.lines() {
    if is_in_tests and line.trim() == "end" { text.add("\n{pick(edit rng, calls)}") }
    text.add("\n{line}")
    if line.starts_with("test ") {
      text.add("\n{pick(edit rng, calls)}")
      is_in_tests = true
    }
  }

  text
}

// A suite most of whose tests advance a counter that wraps. A few read it, or a saved copy of it.
pub fn wrapping_suite(seed: u64) -> Text {
  var rng = random.new(seed)
  slots = 3 + rng.below(4)
  var text = """
    global slot; global saved; global count
    func log; load r0, slot; add r0, r0, 1; rem r0, r0, {slots}; store slot, r0; end
    """
  for test in 0..8 + rng.below(20) {
    body = match rng.below(16) {
      0 => "load r0, slot; store saved, r0"
      1 => "load r0, slot; if r0 != 0 goto done; store saved, 1; done:"
      2 => "load r0, saved; expect r0 {pick(edit rng, ["== 1", "!= 2"])}"
      3..=4 => "load r0, slot; expect r0 {pick(edit rng, ["==", "!=", "!="])} {slots - 1}"
      5..=8 => "call log; load r0, count; add r0, r0, 1; store count, r0"
      else => "call log"
    }

    text.add("; test t{test}; {body}; end")
  }

  text.replace(";", "\n")
}

const victim_phrases: List<Text> = [
  "load r0, N; expect r0 < 7",
  "load r0, N; expect r0 < 7",
  "load r0, N; expect r0 < 7; load r0, M; expect r0 != 5",
  "load r0, N; store N, K; expect r0 < 7",
  "load r0, N; store M, K; expect r0 < 7",
  "load r0, N; expect r0 < 7; store M, 7",
  "load r0, N; add r0, r0, 2; store N, r0; expect r0 < 7",
  "load r0, M; store M, 5; load r1, N; expect r1 < 7; store M, r0",
  "load r0, M; expect r0 != 5; load r0, N; expect r0 < 7",
  "load r0, M; if r0 != 5 goto L; load r0, N; L:; load r0, N; expect r0 < 7",
]

// A suite in which a few tests pollute most of the others, and those often disturb each other.
pub fn crowded_suite(seed: u64) -> Text {
  var rng = random.new(seed), text = "limit 90; {shared_part}\n"
  numbers = List.filled_by(3, _ => pick(edit rng, number_places))
  victims = Vocabulary { numbers, pointers: pointer_places, phrases: victim_phrases }
  polluters = Vocabulary { ..victims, phrases: ["store N, 7; store M, 8"] }
  for test in 0..4 + rng.below(6) {
    vocabulary = if rng.below(4) == 0 { polluters } else { victims }
    text.add("test t{test}; {random_phrase(edit rng, vocabulary, "l")}end\n")
  }

  text.replace(";", "\n")
}

const replacing_phrases: List<Text> = [
  "store P, 0; store N, 7",
  "alloc r0, 1; store P, r0; store N, 7",
  "load r0, P; load r1, r0[1]",
  "load r0, P; load r1, r0[1]; load r0, N; expect r0 < 7",
  "alloc r1, 2; store P, r1; load r0, N; expect r0 < 7",
  "load r0, P; alloc r1, 2; store P, r1; load r1, r0[1]",
]

// A suite in which some tests spoil a pointer, and some of their victims give it a new block.
pub fn replacing_suite(seed: u64) -> Text {
  var rng = random.new(seed), text = "{shared_part}\n"
  vocabulary = Vocabulary {
    numbers: ["a"],
    pointers: ["alias", "list"],
    phrases: replacing_phrases,
  }

  for test in 0..4 + rng.below(8) {
    text.add("test t{test}; {random_phrase(edit rng, vocabulary, "l")}end\n")
  }

  text.replace(";", "\n")
}

// Adds blocks that no test can reach, at the start of some tests and before some other blocks.
pub fn with_unused_blocks(text: Str, seed: u64) -> Text {
  var rng = random.new(~seed), padded = "", starts_test = false
  for line in text.lines() {
    if (starts_test or line.contains("alloc ")) and rng.below(2) == 0 {
      padded.add("alloc r15, {1 + rng.below(3)}\n{pick(edit rng, ["", "free r15"])}\n")
    }

    padded.add("{line}\n")
    starts_test = line.starts_with("test ")
  }

  padded
}
