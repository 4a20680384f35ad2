# Test Pollution Finder

Some tests pass alone and fail when the whole suite runs. `pollution` runs a suite on a small invented
machine, records which test last changed each word of memory, and tries the orders that reads of those
leftovers suggest. It reports the polluter, its victim, the variable and a short order that shows it.

    stet build -o tmp/pollution
    tmp/pollution find examples/shop.suite

The first of that suite's three reports is:

    confirmed: fails_fast pollutes retries_by_default
      variable: retries, changed from 3 to 0 at line 21, read at line 32
      order:    fails_fast retries_by_default
                -> retries_by_default fails at line 33: 0 == 3 is false
      control:  retries_by_default
                -> retries_by_default passes

The control is the same order without the polluter. A test that only passes after another is reported
as `shows_profile needs logs_in`. To replay any order on a fresh machine, pass it to `run`, which
takes the whole suite if you name no tests:

    tmp/pollution run examples/shop.suite fails_fast retries_by_default

For a long order, give `--order FILE` in place of the tests, with white space between their names.

An order is short in that the problem goes away without any one of its other tests, or without any
stretch of them that ends just before the polluter. It needn't be the shortest that shows the problem.

`find --unconfirmed` also lists the tests that read a leftover but kept their result.

The exit code is 1 if `find` confirms a dependency, a test fails in `run` or the victim fails in
`explain`. It's 2 for a bad command line, order or suite, 3 if output was lost, and otherwise 0.

## Showing a polluter's victims together

`find --grouped` merges the "pollutes" reports that have the same polluter and an order of two tests,
so that there's one order to hand to `run`:

    confirmed: fails_fast pollutes 2 tests
      variable: retries, changed from 3 to 0 at line 3, read at line 6 by uploads
      order:    fails_fast uploads downloads
                -> uploads fails at line 7: 0 == 3 is false
                -> downloads fails at line 11: 0 > 0 is false
      control:  uploads downloads
                -> uploads passes
                -> downloads passes

The victims are in the suite's order, and each variable is shown once, with its first victim. Merged
reports come first. The other reports, the last lines and the exit code are as without the option.

Victims can disturb each other, as when one puts the variable back or pollutes the next. Then only
those that one order does show are merged, and the rest keep their own reports. NOTES.md has the rule.

On four cores, 100,000 small tests with 30 polluters of the same 300 victims take under a second.

## Explaining a failure

`find` tries orders of its own. To learn why a test failed in the order that it really ran in, give
`explain` that victim and then the order, as for `run`. It has to have the victim, and no test twice.

    tmp/pollution explain examples/shop.suite retries_by_default
    tmp/pollution explain --order shuffled.txt cache.suite reads_cache

It prints the victim's outcome, which is all if it passes. Otherwise it goes on:

    reads_cache fails at line 24: 1 == 0 is false

    confirmed: warms_cache pollutes reads_cache
      variable: cache, changed from 0 to 1 at line 18, read at line 22
      via:      sets_mode: mode, changed from 0 to 1 at line 10, read at line 17 by warms_cache
      order:    sets_mode warms_cache reads_cache
                -> reads_cache fails at line 24: 1 == 0 is false
      control:  sets_mode reads_cache
                -> reads_cache passes

    cure: leave out warms_cache

Without the cure's tests the victim passes in your order, and with any one put back it fails. Each of
them gets a report, whose short order is drawn from yours. A `via:` line shows why another test is
needed there: a change that it left, and a read of it in the order or else in the control. The reader
is the victim, unless the line ends with "by". Each line prefers a word that, once it's put back, makes
the later tests end just as they would without the test that changed it.

There's a cure just when the victim would pass alone, or straight after some start of your order, or
in one of its "needs" orders from `find` whose tests all ran before it in that sequence. Otherwise
you get its "needs" reports, or else its `alone:` line.

On four cores, an order of 100,000 small tests that share a counter, with 30 polluters, takes under
3 s. These shapes are slower:
- The cure is large. Each of its tests takes a few runs of the order, so 1,000 polluters among 100,000
  tests take 10 to 15 s, and 5,000 among 10,000 take 5 s.
- Many more tests would fail the victim, but others clean up after them. If a third of those 100,000
  do, that takes 5 s, or 14 s if each test also changes a global of its own.
- The reports' orders are long. That's cubic: 1,000 tests that drain a pool of 500 take 11 s, or
  25 s if they share a counter too.
- The victim fails alone, is slow, and shares a word such as a counter with the rest. It's then run
  after each test until it passes. One that spins for 1,000,000 steps takes 26 s after 5,000 tests.
- The victim passes after no start of the order. The whole suite is then searched as by `find`, but for
  that victim only, so it's slow if the victim needs a long order.

## Writing a suite

    # A comment runs to the end of its line.
    limit 5000              # Optional: the steps that a test may take, 1,000,000 by default
    global retries = 3      # A global without a value starts at 0.
    global config

    setup                   # Optional: what this builds is part of a fresh machine.
      alloc r0, 2
      store config, r0
    end

    func read_rate
      load r0, config
      load r0, r0[1]
    end

    test rate_is_zero       # A test passes if it reaches its end, or returns.
      call read_rate
      expect r0 == 0
    end

Lines end in LF or CR LF, and a suite with any other CR is refused.

A word holds a 64-bit number or a pointer to a heap block. Each test starts with its registers, `r0`
to `r15`, at 0 and its stack empty. Globals and the heap carry over, even from a test that fails.
Below, R is a register, and A and B are registers or decimal numbers.

| Instruction | What it does |
|-|-|
| `set R, A` | Copies a value. |
| `add R, A, B` | Also `sub`, `mul`, `div`, `rem`, `and`, `or` and `xor`. They wrap, and `div` rounds toward 0. |
| `load R, name` and `store name, A` | Read and write a global. |
| `load R, R[A]` and `store R[A], B` | Read and write a word of a block, counted from 0. |
| `alloc R, A` and `free R` | Make a block of A zeros, and free one. |
| `push A` and `pop R` | Use the stack. |
| `label:` and `goto label` | Jump within a body. A label has a line to itself. |
| `if A < B goto label` | Also `<=`, `>`, `>=`, `==` and `!=`. Only the last two take pointers. |
| `call name` and `ret` | Call a function, which shares its caller's registers, and return early. |
| `expect A < B` | Fails the test unless the comparison holds. |

A test also fails if it mixes up numbers and pointers, uses a block that's freed or too short, asks
for a block of no words, divides by 0, pops an empty stack or runs out of steps. Each instruction is a
step, and so are `end` and each word allocated. The limit can be up to 1,000,000,000.

## How `find` searches

1. Each test runs alone. If one changes a word that another reads, that pair is worth trying, and one
   run settles all the suspects that leave the victim the same values, whatever scratch blocks they
   used. This finds every dependency between two tests, whatever their places in the suite.
2. The suite runs forward and backward. If a test's result changes, the shadow table leads back to the
   tests behind it, and that order is shrunk until it's short.
3. Each test that has no report yet is tried last: after all the others in the suite's order, and then
   in reverse. If its result changes, that order is shrunk in the same way. Two kinds of test are
   passed over. One changes its result when it runs twice in a row on a fresh machine. The other, for
   one direction, has the same result as alone when it's run again after the whole suite.
4. Each suspicion is confirmed by two runs from a fresh machine.

So a dependency that takes three or more tests can still be missed, with exit code 0. That happens if
it needs some other order, or a test between them undoes it, or its victim is passed over in step 3.

On four cores, 100,000 small tests with 1,000 polluters take under a second, even if they all share a
counter or a cache. If most of them aren't passed over in step 3, the time still grows in step with
the suite: under a second with one counter, and 7 s with a mix of six shared words. If more than 32
are tried last in one direction, that takes about 100 bytes for each word that each test touches.
If they all advance a counter that wraps at ten, and a victim fails on nine, `find` and `explain` each
print an order of ten tests in under a second.

These shapes are slower:
- Many tests read a word that many change, and few of them leave memory alike. That's quadratic: 5,000
  tests that each leave one global a different value take 2 s.
- Many victims need a longer order, and share a word such as a counter with the rest. That's quadratic
  too, and 5,000 take 1.5 s, or 6 s if they only show when they're tried last.
- Many tests are tried last, and leaving out each changes what the later tests read in a way of its
  own, as when each adds a different amount to a running total. That's quadratic: 5,000 take 4 s.
- The orders are long. That's cubic: 1,000 tests that drain a pool of 500 take 13 s, and twice as
  many with twice the pool take eight times as long.
- A victim depends on a counter that wraps, and also on one test far into the suite. The tests before
  that one may all stay in the order. That's quadratic: 10,000 take 22 s, as they do in `explain`.
- One test changes a large table, and many victims each read their own part of it. That's quadratic:
  5,000 take 7 s.

## What's proved, and what's only tested

Proved of what `find`'s search returns, for any suite on which it finishes:
- Every test is run alone, and its outcome there is the one that `run` works out.
- Every dependency has two orders that differ only by the polluter, in which the victim passes once
  and fails once, with the outcomes that `run` works out for those orders. This holds because both
  are run for each dependency.
- The variable is a word that the polluter left with another value than it found, so a test that
  restores a value isn't blamed for it. The victim then read that change. The values and lines are
  from the reported order, and a name such as `config[0]` follows pointers that the victim read.
- Without any one of the other tests in a reported order, the victim has the result that it has alone.
  So it has without any stretch of them that ends just before the polluter.
- A test whose result changes when the whole suite runs forward or backward gets a report, though
  not always of each cause, or of the one in that run. If the search couldn't make one it would stop
  with a panic, and that it never does is only tested.

All of that holds for reports from step 3 too, but which tests get one there is only tested.

Proved of what `--grouped` makes of those dependencies:
- Each is either merged or keeps its own report, and never both. None is merged twice or made up, and
  only "pollutes" reports with an order of two tests are merged.
- A polluter has at most one merged report, with two victims or more. Each fails in its order and
  passes in its control, with the outcomes that `run` works out. This holds because both are run.
- A variable that's named is the one from its victim's own report, and that victim reads the word in
  the merged order, at the line and with the value that are stated. That needn't be why it fails
  there, since an earlier victim may have left other changes.

Merging nothing would meet all of that. Which reports are merged is only tested.

Proved of what `explain` works out, for any order on which it finishes:
- The victim's outcome is the one that it has in that order. A cure is looked for just when it fails.
- The victim passes without the cure's tests, which is checked by a run on every call. It fails if any
  one of them is put back.
- Each of those tests has a report, whose control is its order without that test. The victim fails in
  the order and passes in the control, with the outcomes that `run` works out. This holds because
  both are run. Without any one of the order's other tests, or any stretch that ends just before the
  polluter, that's no longer so.
- The polluter has a `variable:` line, and each of those other tests a `via:` line. It names a word
  that the test left with another value than it found, and a later read of that change, in the order
  or in the control. The name, values and line numbers are from that run.
- A victim that gets no cure fails alone, and its "needs" reports hold as `find`'s do.

Proved of the machine:
- To a running test, memory acts as one flat array: a load gives the last value stored. Of the words
  that are older than the test, the last write is noted with its line, and so is the first read,
  unless the test had written the word by then.
- When a test ends, its writes to older words are kept, and so are the nonzero words of each new block
  that those lead to. The shadow table blames it for exactly the words whose values then differ.
- A test's instructions always come to an end.

The proofs start once the suite and any order have been read and the setup has run. They stop before
anything is turned into text or an exit code. They don't say what an instruction does, so an order is
proved to reproduce on this program's own machine, and only tested to do so on the one that's
described above.

Only tested, on thousands of random suites with nested and cyclic blocks, loops, recursion and step
limits. What's printed is compared with a second, plain machine that runs a suite from its text
(src/reference.tests):
- The assembler, the setup and the instructions: each outcome, with its line and its reason.
- That no pair of tests is missed, that no order repeats a test, and that the variable is chosen as
  NOTES.md says. The proof would allow any change that the victim read, even a harmless one.
- That a test with no other report gets one just when its result changes as it's tried last and it
  isn't passed over, and that the order comes from that run. The faster way of trying many tests
  last (src/timeline.stet) is compared with whole runs.
- The wording and order of the reports, the `unconfirmed:` and `alone:` lines, and the counts of tests
  and dependencies. A few such suites go through the whole command, for its exit codes.
- That `--grouped` merges just the victims that NOTES.md says, and the same ones if tests allocate
  unused blocks. Their sequence, which of them get a `variable:` line, and all of its wording.
- That `explain` gives a cure in each case that's listed above and no other, and otherwise prints just
  what `find` does about the victim. That its cure and its orders are drawn from the given order, in
  sequence, with the polluter just before a victim that passes alone. Which word and which read each
  line names, including that a word is preferred if it acts like leaving its test out, and all of its
  wording.

Random line ends check that a lone CR is refused. Examples check the other errors for a bad suite or
order, the count of suggested orders, and when a victim of a pair gets a longer order too. That the
search as a whole neither crashes nor hangs is only tested, on damaged, random and large suites, and
for `explain` and `--grouped` on random and large ones.
