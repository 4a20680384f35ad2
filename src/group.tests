import ./finder { find }
import ./helpers { boot }
import ./phrases { outcome_text }
import ./printed { PrintedFindings, PrintedReport }
import ./random_suites { crowded_suite, random_suite, replacing_suite, with_unused_blocks }
import ./reference { Reference }
import ./report { findings_text }

// The polluter takes up lines 4 to 7.
const start = "global x; global y; global lock; test p; store x, 10; store y, 10; end"

// Describes each victim in p's group, with the line of its read if it names a variable.
fn merged(tests: Str) -> List<Text> {
  machine = boot("{start}\n{tests}")
  groups = find_groups(machine, find(machine))
  group = groups.first_where(it => machine.name(it.polluter) == "p") else return []
  group.members.map(member => {
    outcome = outcome_text(machine, member.victim, member.outcome)
    if member.leak is some(leak) { "{outcome}, read at {leak.read_at}" } else { outcome }
  })
}

test "a variable is named by the first of its victims" {
  expect merged("""
    test a; load r0, x; expect r0 == 0; end
    test b; load r0, y; expect r0 == 0; end
    test c; load r0, x; expect r0 == 0; end
    """)
    == [
      "a fails at line 10: 10 == 0 is false, read at 9",
      "b fails at line 14: 10 == 0 is false, read at 13",
      "c fails at line 18: 10 == 0 is false",
    ]
}

test "a victim isn't merged if it would pass in the order, or fail in the control" {
  ending = each("store x, 0; expect r0 == 0", "expect r0 == 0; store x, 1")
  expect merged("""
    test a; load r0, y; expect r0 == 0; end
    test b; load r0, x; {ending}; end
    test c; load r0, x; expect r0 == 0; end
    """)
      .map(line => line[..1])
    == ["a", "b"]
}

test "one victim doesn't make a group" {
  expect merged("""
    test a; load r0, x; store x, 0; expect r0 == 0; end
    test b; load r0, x; store x, 0; expect r0 == 0; end
    """)
    == []
}

test "a victim that's left out leaves nothing behind for the next" {
  expect merged("""
    test a; load r0, x; store x, 0; expect r0 == 0; end
    test b; load r0, x; store y, 0; expect r0 == 0; end
    test c; load r0, y; expect r0 == 0; end
    """)
      .map(line => line[..1])
    == ["a", "c"]
}

test "victims that add to a polluted counter are merged, if the one that names it comes first" {
  tests: List<Str> = [
    "test a; load r0, y; add r0, r0, 1; store y, r0; load r0, x; expect r0 == 0; end",
    "test b; load r0, y; add r0, r0, 1; store y, r0; expect r0 < 5; end",
    "test c; load r0, y; expect r0 < 5; end",
  ]

  expect merged(tests.join(";")) == []
  expect merged("{tests[1]}; {tests[0]}; {tests[2]}") == [
    "b fails at line 12: 11 < 5 is false, read at 9",
    "a fails at line 19: 10 == 0 is false, read at 18",
    "c fails at line 23: 12 < 5 is false",
  ]
}

// If it fails, it leaves the lock held.
const locker = "test a; store lock, 1; load r0, x; expect r0 == 0; store lock, 0; end"

test "a victim that fails before it reads its variable is merged only if that's already named" {
  waits = "{locker}; test b; load r0, lock; expect r0 == 0"
  expect merged("{waits}; load r0, y; expect r0 == 0; end") == []
  expect merged("{waits}; load r0, x; expect r0 == 0; end")
    == ["a fails at line 11: 10 == 0 is false, read at 10", "b fails at line 16: 1 == 0 is false"]
}

test "a read's line is the one in the merged order" {
  expect merged("""
    {locker}
    test b; load r0, lock; if r0 == 0 goto open; load r0, y; open:; load r0, y; expect r0 == 0; end
    """)[1]
    == "b fails at line 20: 10 == 0 is false, read at 17"
}

test "a change that an earlier victim has erased isn't named" {
  expect merged("""
    test a; store y, {each(0, 5)}; store lock, 1; load r0, x; expect r0 == 0; store lock, 0; end
    test b; load r0, y; expect r0 < 10; load r0, lock; expect r0 == 0; end
    """)
    == []
}

test "a victim that would keep several later ones out is left out itself, unless it's last" {
  ending = each(
    "store x, 0; expect r0 == 0",
    "store x, -1; expect r0 == 0",
    "expect r0 == 0; store lock, 1",
  )
  checks = "load r0, x; expect r0 < 10; load r0, lock; expect r0 == 0"
  expect merged("""
    test a; {checks}; end
    test b; load r0, x; {ending}; end
    test c; load r0, y; expect r0 == 0; end
    test d; {checks}; end
    test e; {checks}; end
    test f; load r0, x; {ending}; end
    """)
      .map(line => line[..1])
    == ["a", "c", "d", "e", "f"]
}

// The rest of this file works out what --grouped should print, from what's printed without it and
// from runs of the reference machine.

// A "pollutes" report with an order of two tests. `change` is its variable, less the read's line.
data Pair { text: Text, polluter: Text, victim: Text, change: Text }

fn Pair.from_report(report: PrintedReport) -> Pair? {
  if not report.heading.contains(" pollutes ") { return none }
  [polluter, victim] = report.order else return none
  Pair { text: report.text, polluter, victim, change: report.variable.cut_last(' ').0 }
}

fn Pair.name(self) -> Str { @change.cut(',').0 }

// Returns the merged report as README.md and NOTES.md describe it, or none if it wouldn't be true.
fn merged_text(reference: Reference, pairs: [Pair]) -> Text? {
  control: List<Text> = pairs.map(pair => pair.victim)
  order = [pairs[0].polluter] + control
  var variables = "", failures = "", passes = ""
  for at, pair in pairs {
    if reference.passes(order[..at + 2]) or not reference.passes(control[..at + 1]) { return none }
    failures.add("\n            -> {reference.outcome(order[..at + 2])}")
    passes.add("\n            -> {reference.outcome(control[..at + 1])}")
    if pairs[..at].any(earlier => earlier.change == pair.change) { continue }
    line = try reference.merged_read(order[..at + 2], pair.name())
    if reference.is_erased(order[..at + 2], pair.name()) { return none }
    variables.add("\n  variable: {pair.change} {line} by {pair.victim}")
  }

  "confirmed: {order[0]} pollutes {control.size} tests{variables}"
    + "\n  order:    {order.join(" ")}{failures}\n  control:  {control.join(" ")}{passes}"
}

fn taken_in_turn(reference: Reference, pairs: [Pair]) -> List<Pair> {
  var taken = List<Pair>()
  for pair in pairs {
    if merged_text(reference, taken + [pair]) is not none { taken.push(pair) }
  }

  taken
}

// Returns the pairs that get a second try. `all_pairs` has those of every polluter.
fn second_try(reference: Reference, pairs: [Pair], all_pairs: [Pair]) -> List<Pair> {
  first = pairs.first() else return []
  kept = second_try(reference, pairs[1..], all_pairs)
  disturbs = kept.any(later => {
    all_pairs.any(pair => pair.polluter == first.victim and pair.victim == later.victim)
      or reference.is_erased([first.polluter, first.victim, later.victim], later.name())
  })

  if disturbs { kept } else { [first] + kept }
}

// How many of a polluter's pairs were merged. `more` is more than taking them in turn would give.
type Merged = nothing | part | more | whole

// Checks all that --grouped prints, and says what became of each polluter that has several pairs.
fn check_grouped(text: Str) -> List<Merged> {
  (machine, reference) = (boot(text), Reference.new(text))
  verdicts = find(machine)
  groups = find_groups(machine, verdicts)
  plain = PrintedFindings.parse(findings_text(machine, verdicts, [], true))
  var rest: List<Text> = plain.reports.map(report => report.text) + [plain.ending]
  all_pairs = plain.reports.filter_map(report => Pair.from_report(report))
  var reports = List<Text>(), kinds = List<Merged>()
  for polluter in reference.tests {
    pairs = all_pairs.filter(pair => pair.polluter == polluter)
    if pairs.size < 2 { continue }
    first = taken_in_turn(reference, pairs)
    second = taken_in_turn(reference, second_try(reference, pairs, all_pairs))
    is_more = second.size > first.size
    taken = if is_more { second } else { first }
    if taken.size < 2 {
      kinds.push(:nothing)
      continue
    }

    reports.push(merged_text(reference, taken) else panic("the merged report isn't true"))
    rest.retain(paragraph => not taken.any(pair => pair.text == paragraph))
    kinds.push(if is_more { :more } else if taken.size < pairs.size { :part } else { :whole })
  }

  expect findings_text(machine, verdicts, groups, true) == (reports + rest).join("\n\n")
  kinds
}

test "each dependency is shown once, and merged reports are true of the reference" (seed: u64) {
  _ = check_grouped(random_suite(seed))
  _ = check_grouped(crowded_suite(seed))
}

test "merged reports agree on enough suites to meet every kind many times" {
  set_time_limit(120s)
  var kinds = List<Merged>()
  for seed in u64(0)..2000 {
    kinds.append(check_grouped(random_suite(seed, max_tests: 10)))
    kinds.append(check_grouped(crowded_suite(seed)))
  }

  expect Merged.all.filter(kind => kinds.count(it => it == kind) < 100) == []
}

fn merged_orders(text: Str) -> List<List<TestId>> {
  machine = boot(text)
  find_groups(machine, find(machine)).map(group => [group.polluter] + group.victims())
}

test "unused blocks never affect what's merged, though the victims replace pointers" {
  set_time_limit(120s)
  var kinds = List<Merged>()
  for seed in u64(0)..1000 {
    text = replacing_suite(seed)
    padded = with_unused_blocks(text, seed)
    expect merged_orders(padded) == merged_orders(text)
    kinds.append(check_grouped(padded))
  }

  expect Merged.all.filter(kind => kinds.count(it => it == kind) < 25) == []
}
