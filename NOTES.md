# Notes

## Open questions about the spec
- **Should the second try of `--grouped` keep a victim that only erases a change that's already named?**
  Say that `a` names a counter and adds to it, and `b` then fails on it with no line of its own. We
  count `a` as erasing `b`'s change, as it leaves another value. So if some third victim forces a
  second try, `a` is left out of it, and the merge can be smaller than it might be.

## Rules that must always hold
1. A dependency is called confirmed only when two actual runs give the victim different results.
2. Every printed order reproduces its stated outcome from a fresh machine.
3. A test that restores a value before finishing isn't blamed for changing it, on any line.
4. The variable that's named is one that the polluter left changed, and that the victim then read. In
   `explain`, the reader may be another later test, and the same goes for the test on a `via:` line.
   In a merged report, the victim that a line names reads the polluter's value in the merged order.
5. No victim is missed whose result changes after one other test, or when the whole suite runs
   forward or backward. Nor is one whose result changes when it's moved to the end of the suite,
   forward or backward, unless it's of the two kinds that README.md says are passed over.
6. A printed order is short: without any one of its other tests, the problem goes away. So it does
   without any stretch of tests that ends just before the polluter. In a "pollutes" report from
   `explain`, the problem is that the order fails and its control passes. A merged order is exempt:
   it's short if it has just the polluter and its victims.
7. No suite can crash or hang the finder. A test that misbehaves just fails. (A suite can still need
   more memory than the computer has, which ends the program with 102.)
8. A cure works: in the given order without its tests, the victim passes, and with any one put back,
   it fails.
9. With `--grouped`, each dependency that `find` reports is shown exactly once, and no other is.

## Other rules
- A result is passing or failing. A test that fails in two orders, for two different reasons, is
  simply broken, and isn't called a victim.
- A test that only passes after another one is a victim too. The report says "needs" in place of
  "pollutes".
- The step limit is the only bound on a test's memory: at the highest, one test can take about 8 GB on
  each core.
- To restore a value is to put back the one that the test found, and not the fresh one. If `both` sets
  x and y, `tidy` resets just x, and the victim expects them to be equal, the report is that `tidy`
  pollutes it, in the order `both tidy victim`.
- To restore a pointer is to put back the same pointer. An equal copy of its block counts as a change.
- In `find`'s order of three or more tests, the one just before the victim is called the polluter,
  though all of them are needed.
- A victim gets a report for each test that pollutes it single-handed, and at most one longer order
  for each direction of the suite. It gets no longer order from a run in which it read a reported
  variable as its polluter left it, or whose tests shrink to just such a polluter. So one cause can
  hide another: search again after mending those that are reported.
- A test that's tried last gets at most one report: from the suite's order if that changes its result,
  or else from the reverse. A test whose result only changes if it has itself run earlier gets none.
- A suite may be slow so that no victim is missed when it's tried last. README.md lists that shape.
- Each of `find`'s reports names one variable. It's a word that cures the victim's failure by itself,
  or else one that causes that very failure by itself, of the last 32 changed words that the failing
  run read. If there's neither, it's one that brings about a failure at the same line along with
  those read before it. So others may be needed too.
- A heap word is named by the route that first led its reader to the block, as in `config[0]`, even
  if it then used another pointer to that block. A route of ten or more indexes is shown by its first
  and last four. Freeing a shared block counts as changing it.
- Reports are sorted by the victim's place in the suite, and are the same on every run. A victim's
  pairs are sorted by the polluter's place.
- A test that fails alone and is nobody's victim gets an `alone:` line, and doesn't affect `find`'s
  exit code.
- `--unconfirmed` gives one line for a test that isn't a victim: the first leftover that it reads in
  the forward run, or else in the backward one.
- The count of suggested orders leaves out the runs of each test alone, the two runs of the whole
  suite, all that it takes to try a test last and shrink that order, the extra runs to cut out a
  stretch and shrink again, and the runs that confirm a dependency and find its variable.
- Tests that differ only in their scratch blocks count as one suspect once the suite's tests, each
  run alone, leave some word pointing to more than eight new addresses. That affects only the count.
- `run` may be given the same test twice, but `find` never repeats a test in an order. `explain`
  refuses an order that does, even after the victim.
- A setup that fails makes the suite a bad one, with exit code 2. It has the same step limit as a test.
- A name has ASCII letters, digits and underscores, and doesn't start with a digit.
- A line ends at LF or CR LF. Any other CR makes the suite a bad one, even in a comment or at the end
  of the file. The message gives the line of the first, counted by LF.

## Other rules of `find --grouped`
- A merged report's outcomes, and the lines of its reads, are from its own order. So a victim may fail
  there in another way than it does straight after the polluter.
- Each victim keeps the variable of its own report, under the same name.
- Victims join in the suite's order. One is left out if it would pass in the order or fail in the
  control. One whose `variable:` line would be printed is also left out unless it would read that
  word with the value that the polluter left. An earlier victim erases the change by leaving any
  other value there, whatever the control has. So an unused block never affects what's merged.
- If any is left out, the merge is tried again without the victims that pollute a later one or erase
  its variable's change, whether or not that one would get a line. That's used if it has more
  victims. A still larger merge may exist.
- Victims that disturb each other, and so are left out, keep their own reports. They don't get a
  second merged one.

## Other rules of `explain`
- A cure is given just when the victim would pass alone, or straight after some start of the order,
  or in one of its "needs" orders from `find` whose tests all ran before it in that sequence. A start
  of the order ends before the victim.
- A cure has no needless test, but there may be a smaller one. The same input gives the same cure.
- A report's order is drawn from the given one, in its sequence. If the victim passes alone, the
  polluter comes just before it. So of a chain of leaks, the cure has the last test and not the first.
- A `variable:` or `via:` line names a word that removes the problem if it alone is put back as its
  test ends. The last 32 changed words that the order reads are tried, and then the control's. If
  there's none, the word is chosen as in `find`, from the run whose result the test changes.
- Of the words that remove the problem, the first that acts like leaving its test out is preferred:
  each later test passes, or fails at the same line, just as it would without that test, both in the
  order and in the control. A "needs" report is printed as by `find`, with its variable.
- A line's word is chosen before its read. A word that removes the problem is named even if only the
  control reads it, and the order reads some other change of that test's. If the order reads that
  same word, its read is shown, though it may be a harmless one.
- The line's read is from the order if that reads the change, and otherwise from the control. It's
  the victim's if that run has one, or else the first. The values and the name are from that run too.
- A heap word is the same word in both runs if one test allocated it, at the same place among the
  words that it allocated.
- A block that a test allocated isn't named as its change, but the word that leads to the block is.
- The names in an `--order` file are separated by any of Unicode's white space. It has no comments.
  One byte order mark is ignored, at the very start of the file.
