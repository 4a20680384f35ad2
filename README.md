# Test Pollution Finder

Some tests pass alone and fail when the whole suite runs, because an earlier test left something behind
in memory. That earlier test is the *polluter*, and the one that it breaks is its *victim*. The
`pollution` command finds such dependencies, and confirms each one by changing the order of the tests.

The tests run on a small invented machine, whose memory is made of *words*. A word holds a 64-bit number
or a pointer to a block of words on the heap, and each global variable is one word. The command records
which test last changed each word, and tries the orders that reads of those leftovers suggest.

## Finding dependencies

Build the command, and then give `find` a suite:

    stet build -o tmp/pollution
    tmp/pollution find examples/shop.suite

The first of that suite's three reports is:

    confirmed: fails_fast pollutes retries_by_default
      variable: retries, changed from 3 to 0 at line 21, read at line 32
      order:    fails_fast retries_by_default
                -> retries_by_default fails at line 33: 0 == 3 is false
      control:  retries_by_default
                -> retries_by_default passes

The `variable:` line names the word that the polluter left changed and the victim read. The order shows
the problem, and the control is the same order without the polluter. The order is short, in that the
problem goes away without any one of its other tests, or without any stretch of them that ends just
before the polluter. It needn't be the shortest that shows the problem.

A test that only passes after another is a victim too, and its report says `shows_profile needs
logs_in`. A test that fails alone and is nobody's victim gets an `alone:` line. With `--unconfirmed`,
`find` also lists the tests that read a leftover but kept their result.

To replay any order on a fresh machine, pass it to `run`, which takes the whole suite if you name no
tests:

    tmp/pollution run examples/shop.suite fails_fast retries_by_default

For a long order, give `--order FILE` in place of the tests, with white space between their names.

The exit code is 1 if `find` confirms a dependency, a test fails in `run` or the victim fails in
`explain`. It's 2 for a bad command line, order or suite, 3 if output was lost, and otherwise 0.

## Writing a suite

A suite is a text file in the machine's assembly language:

    # A comment runs to the end of its line.
    limit 5000              # Optional: the steps that a test may take, 1,000,000 by default
    global retries = 3      # A global without a value starts at 0.
    global config

    setup                   # Optional: what this builds is part of a fresh machine.
      alloc r0, 2
      store config, r0
    end

    func read_rate
      load r0, config
      load r0, r0[1]
    end

    test rate_is_zero       # A test passes if it reaches its end, or returns.
      call read_rate
      expect r0 == 0
    end

Lines end in LF or CR LF, and a suite with any other CR is refused.

Each test starts with its registers, `r0` to `r15`, at 0 and its stack empty. Globals and the heap
carry over, even from a test that fails. Below, R is a register, and A and B are registers or decimal
numbers.

| Instruction | What it does |
|-|-|
| `set R, A` | Copies a value. |
| `add R, A, B` | Also `sub`, `mul`, `div`, `rem`, `and`, `or` and `xor`. They wrap, and `div` rounds toward 0. |
| `load R, name` and `store name, A` | Read and write a global. |
| `load R, R[A]` and `store R[A], B` | Read and write a word of a block, counted from 0. |
| `alloc R, A` and `free R` | Make a block of A zeros, and free one. |
| `push A` and `pop R` | Use the stack. |
| `label:` and `goto label` | Jump within a body. A label has a line to itself. |
| `if A < B goto label` | Also `<=`, `>`, `>=`, `==` and `!=`. Only the last two take pointers. |
| `call name` and `ret` | Call a function, which shares its caller's registers, and return early. |
| `expect A < B` | Fails the test unless the comparison holds. |

A test also fails if it mixes up numbers and pointers, uses a block that's freed or too short, asks
for a block of no words, divides by 0, pops an empty stack or runs out of steps. Each instruction is a
step, and so are `end` and each word allocated. The limit can be up to 1,000,000,000.

## Showing a polluter's victims together

`find --grouped` merges the "pollutes" reports that have the same polluter and an order of two tests,
so that there's one order to hand to `run`:

    tmp/pollution find --grouped examples/retries.suite

That suite's two reports become this one:

    confirmed: fails_fast pollutes 2 tests
      variable: retries, changed from 3 to 0 at line 3, read at line 6 by uploads
      order:    fails_fast uploads downloads
                -> uploads fails at line 7: 0 == 3 is false
                -> downloads fails at line 11: 0 > 0 is false
      control:  uploads downloads
                -> uploads passes
                -> downloads passes

The victims are in the suite's order, and each variable is shown once, with its first victim. Merged
reports come first. The other reports, the last lines and the exit code are as without the option.

Victims can disturb each other, as when one puts the variable back or pollutes the next. Then only
those that one order does show are merged, and the rest keep their own reports. NOTES.md has the rule.

## Explaining a failure

`find` tries orders of its own. To learn why a test failed in the order that it really ran in, give
`explain` that victim and then the order, as for `run`. The order has to have the victim, and no test
twice. The first of these uses the suite's own order, and the second takes one from a file:

    tmp/pollution explain examples/shop.suite retries_by_default
    tmp/pollution explain --order examples/shuffled.txt examples/cache.suite reads_cache

If the victim passes, `explain` just says so. Otherwise it looks for a *cure*, which is a set of tests
to leave out. The second command prints:

    reads_cache fails at line 24: 1 == 0 is false

    confirmed: warms_cache pollutes reads_cache
      variable: cache, changed from 0 to 1 at line 18, read at line 22
      via:      sets_mode: mode, changed from 0 to 1 at line 10, read at line 17 by warms_cache
      order:    sets_mode warms_cache reads_cache
                -> reads_cache fails at line 24: 1 == 0 is false
      control:  sets_mode reads_cache
                -> reads_cache passes

    cure: leave out warms_cache

Without the cure's tests the victim passes in your order, and with any one put back it fails. Each of
them gets a report, whose short order is drawn from yours. A `via:` line shows why another test is
needed there: a change that it left, and a read of it in the order or else in the control. The reader
is the victim, unless the line ends with "by". Each line prefers a word that, once it's put back, makes
the later tests end just as they would without the test that changed it.

There's a cure just when one of these is true of the victim:
- It passes alone.
- It passes straight after some start of your order, which has to end before the victim.
- It passes in one of its "needs" orders from `find`, whose tests all ran before it in that sequence.

Otherwise you get its "needs" reports as `find` prints them, or else its `alone:` line.

## How `find` searches

1. Each test runs alone. If one changes a word that another reads, that pair is worth trying, and one
   run settles all the suspects that leave the victim the same values, whatever scratch blocks they
   used. This finds every dependency between two tests, whatever their places in the suite.
2. The suite runs forward and backward. If a test's result changes, the record of which test last
   changed each word, called the shadow table, leads back to the tests behind it. That order is then
   shrunk until it's short.
3. Each test that has no report yet is tried last: after all the others in the suite's order, and then
   in reverse. If its result changes, that order is shrunk in the same way. Two kinds of test are
   passed over. One changes its result when it runs twice in a row on a fresh machine. The other, for
   one direction, has the same result as alone when it's run again after the whole suite.
4. Each suspicion is confirmed by two runs from a fresh machine.

So a dependency that takes three or more tests can still be missed, with exit code 0. That happens if
it needs some other order, or a test between them undoes it, or its victim is passed over in step 3.

## What's proved, and what's only tested

`stet prove` checks the proofs, and `stet test --scripts` runs the tests.

The following is proved of what `find`'s search returns, for any suite on which it finishes:
- Every test is run alone, and its outcome there is the one that `run` works out.
- Every dependency has two orders that differ only by the polluter, in which the victim passes once
  and fails once, with the outcomes that `run` works out for those orders. This holds because both
  are run for each dependency.
- The variable is a word that the polluter left with another value than it found, so a test that
  restores a value isn't blamed for it. The victim then read that change. The values and lines are
  from the reported order, and a name such as `config[0]` follows pointers that the victim read.
- Without any one of the other tests in a reported order, the victim has the result that it has alone.
  So it has without any stretch of them that ends just before the polluter.
- A test whose result changes when the whole suite runs forward or backward gets a report, though
  not always of each cause, or of the one in that run. If the search couldn't make one it would stop
  with a panic, and that it never does is only tested.

All of that holds for reports from step 3 too, but which tests get one there is only tested.

The following is proved of what `--grouped` makes of those dependencies:
- Each is either merged or keeps its own report, and never both. None is merged twice or made up, and
  only "pollutes" reports with an order of two tests are merged.
- A polluter has at most one merged report, with two victims or more. Each fails in its order and
  passes in its control, with the outcomes that `run` works out. This holds because both are run.
- A variable that's named is the one from its victim's own report, and that victim reads the word in
  the merged order, at the line and with the value that are stated. That needn't be why it fails
  there, since an earlier victim may have left other changes.

Merging nothing would meet all of that. Which reports are merged is only tested.

The following is proved of what `explain` works out, for any order on which it finishes:
- The victim's outcome is the one that it has in that order. A cure is looked for just when it fails.
- The victim passes without the cure's tests, which is checked by a run on every call. It fails if any
  one of them is put back.
- Each of those tests has a report, whose control is its order without that test. The victim fails in
  the order and passes in the control, with the outcomes that `run` works out. This holds because
  both are run. Without any one of the order's other tests, or any stretch that ends just before the
  polluter, that's no longer so.
- The polluter has a `variable:` line, and each of those other tests a `via:` line. It names a word
  that the test left with another value than it found, and a later read of that change, in the order
  or in the control. The name, values and line numbers are from that run.
- A victim that gets no cure fails alone, and its "needs" reports hold as `find`'s do.

The following is proved of the machine:
- To a running test, memory acts as one flat array: a load gives the last value stored. Of the words
  that are older than the test, the last write is noted with its line, and so is the first read,
  unless the test had written the word by then.
- When a test ends, its writes to older words are kept, and so are the nonzero words of each new block
  that those lead to. The shadow table blames it for exactly the words whose values then differ.
- A test's instructions always come to an end.

The proofs start once the suite and any order have been read and the setup has run. They stop before
anything is turned into text or an exit code. They don't say what an instruction does, so an order is
proved to reproduce on this program's own machine, and only tested to do so on the one that's
described above.

The rest is only tested. Most of those tests take thousands of random suites, with nested and cyclic
blocks, loops, recursion and step limits. They compare what's printed with a second, plain machine that
runs a suite from its text (src/reference.tests), and check these things:
- The assembler, the setup and the instructions give the right outcome, with its line and its reason.
- No pair of tests is missed, no order repeats a test, and the variable is chosen as NOTES.md says. The
  proof would allow any change that the victim read, even a harmless one.
- A test with no other report gets one just when its result changes as it's tried last and it isn't
  passed over, and the order comes from that run. The faster way of trying many tests last
  (src/timeline.stet) is compared with whole runs.
- The reports have the right wording and sequence. The `unconfirmed:` and `alone:` lines are right, and
  so are the counts of tests and dependencies. A few such suites go through the whole command, for its
  exit codes.
- `--grouped` merges just the victims that NOTES.md says, and the same ones if tests allocate unused
  blocks. Their sequence, their `variable:` lines and all of the wording are right.
- `explain` gives a cure in each case that's listed above and no other, and otherwise prints just what
  `find` does about the victim. Its cure and its orders are drawn from the given order, in sequence,
  with the polluter just before a victim that passes alone. Each line names the right word and read, in
  the right wording, and prefers a word that acts like leaving its test out.

Random line ends check that a lone CR is refused. Examples check the other errors for a bad suite or
order, the count of suggested orders, and when a victim of a pair gets a longer order too. That the
search as a whole neither crashes nor hangs is only tested, on damaged, random and large suites, and
for `explain` and `--grouped` on random and large ones.

## Speed and memory

On four cores, 100,000 small tests that share a counter take `find` under a second with 1,000 polluters.
With 30 polluters, they take `find --grouped` under a second too, and `explain` under 3 s. These shapes
are slower. Many of them take quadratic time, and long orders take cubic time.

| Shape of suite | Command | Time |
|-|-|-|
| 30,000 tests each fill three slots of a cache of 64. | `find` | 10 s |
| 5,000 tests each leave a different value in one global that they read. | `find` | 2 s |
| 10,000 tests each pollute their own word of a table, which one victim checks. | `find` | 25 s |
| One test changes a large table, and 5,000 victims each read their own part. | `find` | 7 s |
| Three polluters have 300 victims that spin until the default step limit. | `find` | 8 s |
| 5,000 victims share a counter, and need orders of three or more tests. | `find` | 1.5 to 6 s |
| 100,000 tests share six words, and most have to be tried last. | `find` | 7 s |
| 5,000 tests are tried last, and each adds a different amount to a total. | `find` | 4 s |
| The orders are long, as when 1,000 tests drain a pool of 500. | both | 11 to 25 s |
| A victim depends on a counter that wraps, and on one test far into 10,000. | both | 22 s |
| The cure is large, with 1,000 polluters among 100,000 tests. | `explain` | 10 to 15 s |
| A third of 100,000 tests would fail the victim, but others clean up after them. | `explain` | 5 to 14 s |
| The victim spins until the default limit when alone, and shares a counter with 5,000 tests. | `explain` | 26 s |

If the victim passes after no start of the order, `explain` also searches for it as `find` does.

Memory grows with what tests leave behind: 10,000 tests that share a lazily filled table of 1,024 words
take `find` 760 MB. Trying more than 32 tests last takes about 100 bytes for each word that each test
touches. Only the step limit bounds one test's memory. At a hundredth of the highest limit, a test that
keeps growing a linked list takes 0.4 GB in `run` and 1 GB in `find`.
